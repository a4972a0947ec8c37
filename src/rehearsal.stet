// Plays a collector who walks and serves at their estimated pace, to show how a plan would go.
import error
import io
import tasks
import ./day
import ./route { Refusal }
import ./shift { Shift }
import ./wording

fn say(mine: Shift, line: Str) {
  io.write_stdout("{mine.stretch().worker.collector.name}: {line}\n")
}

fn spend(mine: Shift, seconds: Int) {
  if tasks.sleep(mine.day.real_time(Duration.from_seconds(seconds))) is not :woke {
    fail error.other("the rehearsal was interrupted")
  }
}

fn unload(edit mine: Shift) {
  spend(mine, mine.stretch().worker.collector.unload_minutes * 60)
  mine.report(:cart(0))
  say(mine, "Emptied the cart.")
}

// Late lanes are unbegun, and at the far end. So the next is late just if all that are left are.
fn is_next_lane_late(mine: Shift) -> Bool {
  stretch = mine.stretch()
  late = route.late_lanes(mine.route.lanes, stretch, mine.day.now())
  stretch.has_work() and late.size == stretch.end - stretch.first_unfinished()
}

// Takes the next step in the collector's stretch, and returns false if none is left.
fn advance(edit mine: Shift) -> Bool {
  worker = copy mine.stretch().worker
  lane = copy mine.route.next_lane(mine.stretch()) else return false
  if mine.stretch().is_serving {
    spend(mine, worker.collector.seconds_to_serve(lane))
    mine.report(:done(none))
  } else if worker.load > 0 and worker.load + lane.kg > worker.collector.cart_kg {
    unload(edit mine)
  } else {
    spend(mine, worker.collector.seconds_to_walk(worker.place, lane.place))
    if is_next_lane_late(mine) { return true }                      // They fell behind on the way.
    mine.report(:begin) catch Refusal.nothing_left { return true }  // It was taken during the walk.
    say(mine, wording.position(mine.route, mine.stretch(), mine.day.now()))
  }

  true
}

// Works until nothing is worth taking, or it's time to go home.
pub fn run(edit mine: Shift) {
  claim before day.Day.save(_, _, _, _) { day.Day.save never failed }

  loop {
    invariant day.Day.save never failed

    mine.refresh()
    if is_next_lane_late(mine) { return say(mine, "Going home.") }
    if advance(edit mine) { continue }

    outcome = mine.look_for_stretch()
    say(mine, wording.search(outcome, mine.route, mine.stretch()))
    match outcome {
      :taken | :locked_out => {}
      :needs_room => unload(edit mine)
      :nothing | :needs_time | :unreadable => return
    }
  }
}
