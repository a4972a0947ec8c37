// Plays a collector who walks and serves at their estimated pace, to show how a plan would go.
import error
import io
import tasks
import unix { Process }
import ./day
import ./route { Refusal }
import ./shift { Search, Shift }
import ./wording

// A process that loses more of the day than this gives a misleading picture of it.
const max_lost_time = 10m

fn say(mine: Shift, line: Str) { io.write_stdout("{mine.name}: {line}\n") }

fn sleep(real_time: Duration) {
  if tasks.sleep(real_time) is not :woke { fail error.other("the rehearsal was interrupted") }
}

// Here and below, `due` is what the day's clock would show if this process had lost no time.
fn spend(mine: Shift, edit due: Moment, seconds: Int) {
  sleep(mine.day.real_time(seconds * 1s))
  due += seconds * 1s
}

fn unload(edit mine: Shift, edit due: Moment) {
  spend(mine, edit due, mine.stretch().worker.collector.unload_minutes * 60)
  mine.report(:cart(0))
  say(mine, "Emptied the cart.")
}

// Late lanes are unbegun, and at the far end. So the next is late just if all that are left are.
fn is_next_lane_late(mine: Shift) -> Bool {
  stretch = mine.stretch()
  late = route.late_lanes(mine.holding.route.lanes, stretch, mine.day.now())
  stretch.has_work() and late.size == stretch.end - stretch.first_unfinished()
}

// Takes the next step in the collector's stretch, and returns false if none is left.
fn advance(edit mine: Shift, edit due: Moment) -> Bool {
  worker = copy mine.stretch().worker
  lane = copy mine.holding.route.next_lane(mine.stretch()) else return false
  if mine.stretch().is_serving {
    spend(mine, edit due, worker.collector.seconds_to_serve(lane))
    mine.report(:done(none))
  } else if worker.load > 0 and worker.load + lane.kg > worker.collector.cart_kg {
    unload(edit mine, edit due)
  } else {
    spend(mine, edit due, worker.collector.seconds_to_walk(worker.place, lane.place))
    if is_next_lane_late(mine) { return true }                      // They fell behind on the way.
    mine.report(:begin) catch Refusal.nothing_left { return true }  // It was taken during the walk.
    say(mine, wording.position(mine.holding.route, mine.stretch(), mine.day.now()))
  }

  true
}

fn is_shift_over(mine: Shift) -> Bool {
  mine.stretch().worker.shift_end is some(end) and end <= mine.day.now()
}

// Nobody on duty had lanes left, in any route as it was read. Routes are read one at a time, so
// that can miss someone who moves to an earlier one, but then the next Lull has more stretches.
data Lull { stretch_count: Int }

fn find_lull(today: day.Day) -> Lull? {
  var stretch_count = 0
  for name in today.crew() {
    loaded = today.load(name) catch _ { continue }  // The search warns of it.
    if not today.situation(loaded).on_duty.is_empty() { return none }
    stretch_count += loaded.stretches.size
  }

  Lull { stretch_count }
}

fn processor_time() -> Duration { Process.read_clock(:thread) / 1000 * 1us }

// The real time between searches that each cost this much. It's long enough that a whole crew who
// wait use about one core between them, or they'd make those at work fall behind.
fn pause_between_searches(today: day.Day, cost: Duration) -> Duration {
  max(min(today.real_time(1m), 1s), cost * today.most_on_duty())
}

// Searches until there may be a stretch, the shift is over, or nobody on duty has lanes left.
fn wait_for_stretch(edit mine: Shift, edit due: Moment) -> Search {
  require not mine.stretch().has_work()

  var earlier: Lull? = none
  loop {
    invariant day.Day.save never called and not mine.stretch().has_work()

    (began, used) = (mine.day.now(), processor_time())
    outcome = mine.look_for_stretch()
    if outcome is :taken | :needs_room | :locked_out or is_shift_over(mine) { return outcome }

    // The lull has to span a whole search, since the last to go home may have left lanes behind.
    lull = find_lull(mine.day)
    if lull is none {
      sleep(pause_between_searches(mine.day, processor_time() - used))
    }

    due += mine.day.now() - began  // Waiting isn't lost time.
    if lull is not none and lull == earlier { return outcome }
    earlier = lull
  }
}

// Works until nothing more can come on offer, or it's time to go home.
fn work(edit mine: Shift, edit due: Moment) {
  loop {
    invariant day.Day.save never failed

    mine.refresh()
    if is_next_lane_late(mine) { return say(mine, "Going home.") }
    if advance(edit mine, edit due) { continue }

    outcome = wait_for_stretch(edit mine, edit due)
    say(mine, wording.search(outcome, mine.holding.route, mine.stretch()))
    match outcome {
      :taken | :locked_out => {}
      :needs_room => unload(edit mine, edit due)
      :nothing | :needs_time | :unreadable => return
    }
  }
}

fn warn_if_behind(mine: Shift, due: Moment) {
  if mine.day.now() - due > max_lost_time {
    io.print_error("rounds: {wording.fell_behind(mine.name)}")
  }
}

pub fn run(edit mine: Shift) {
  claim before day.Day.save(_, _, _, _) { day.Day.save never failed }

  // This is when the day was opened, unless an earlier process of theirs has done some work.
  var due = mine.stretch().worker.since
  work(edit mine, edit due) catch e {
    warn_if_behind(mine, due)
    fail e
  }

  warn_if_behind(mine, due)
}
