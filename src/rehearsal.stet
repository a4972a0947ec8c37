// Plays a collector who walks and serves at their estimated pace, to show how a plan would go.
part waiting

import error
import io
import tasks
import unix { Process }
import ./day
import ./route { Refusal, Worker }
import ./shift { Search, Shift }
import ./ward { Lane }
import ./wording

// A process that loses more of the day than this gives a misleading picture of it.
const max_lost_time = 10m

type Actor {
  mine: Shift,

  // What the day's clock would show if this process had lost no time. It moves on by the estimate
  // for each piece of work, and by each wait for a stretch. All other time is lost.
  due: Moment,
}

fn Actor.say(self, line: Str) { io.write_stdout("{@mine.name}: {line}\n") }

fn sleep(real_time: Duration) {
  if tasks.sleep(real_time) is not :woke { fail error.other("the rehearsal was interrupted") }
}

fn Actor.spend(edit self, seconds: Int) {
  sleep(@mine.day.real_time(seconds * 1s))
  @due += seconds * 1s
}

// Waiting isn't lost time.
fn Actor.excuse_time_since(edit self, began: Moment) { @due += @mine.day.now() - began }

fn Actor.warn_if_behind(self) {
  if @mine.day.now() - @due > max_lost_time {
    io.print_error("rounds: {wording.fell_behind(@mine.name)}")
  }
}

// Late lanes are unbegun, and at the far end. So the next is late just if all that are left are.
fn is_next_lane_late(mine: Shift) -> Bool {
  stretch = mine.stretch()
  late = route.late_lanes(mine.holding.route.lanes, stretch, mine.day.now())
  stretch.has_work() and late.size == stretch.end - stretch.first_unfinished()
}

type Step = go_home | search | finish(Lane) | unload | walk_to(Lane)

fn next_step(mine: Shift) -> Step {
  if is_next_lane_late(mine) { return :go_home }
  stretch = mine.stretch()
  lane = mine.holding.route.next_lane(stretch) else return :search
  if stretch.is_serving { return :finish(lane) }

  Worker { load, collector, .. } = stretch.worker
  if load > 0 and load + lane.kg > collector.cart_kg { :unload } else { :walk_to(lane) }
}

fn Actor.finish(edit self, lane: Lane) {
  @spend(@mine.stretch().worker.collector.seconds_to_serve(lane))
  @mine.report(:done(none))
}

fn Actor.unload(edit self) {
  @spend(@mine.stretch().worker.collector.unload_minutes * 60)
  @mine.report(:cart(0))
  @say("Emptied the cart.")
}

// They begin the lane as they reach it, unless it became late on the way, or a helper took it.
fn Actor.walk_to(edit self, lane: Lane) {
  worker = @mine.stretch().worker
  @spend(worker.collector.seconds_to_walk(worker.place, lane.place))
  if is_next_lane_late(@mine) { return }
  @mine.report(:begin) catch Refusal.nothing_left { return }
  @say(wording.progress(@mine.holding.route, @mine.stretch(), @mine.day.now()))
}

// Works until nothing more can come on offer, or it's time to go home.
fn Actor.work(edit self) {
  loop {
    invariant day.Day.save never failed

    @mine.refresh()
    match next_step(@mine) {
      :go_home => return @say("Going home.")
      :finish(lane) => @finish(lane)
      :unload => @unload()
      :walk_to(lane) => @walk_to(lane)
      :search => {
        outcome = @wait_for_stretch()
        @say(wording.search(outcome, @mine.holding.route, @mine.stretch()))
        match outcome {
          :taken | :locked_out => {}
          :needs_room => @unload()
          :nothing | :needs_time | :unreadable => return
        }
      }
    }
  }
}

// Returns the shift as it ended.
pub fn run(take mine: Shift) -> Shift {
  claim before day.Day.save(_, _, _, _) { day.Day.save never failed }

  // This is when the day was opened, unless an earlier process of theirs has done some work.
  due = mine.stretch().worker.since
  var actor = Actor { mine, due }
  actor.work() catch e {
    actor.warn_if_behind()
    fail e
  }

  actor.warn_if_behind()
  actor.mine
}
