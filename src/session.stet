// The conversation with a collector, who reports on standard input, a line at a time.
import error
import file_watch { TreeWatch }
import io
import streams
import system
import tasks
import ./day
import ./route { Refusal }
import ./shift { Report, Shift }
import ./ward { Households, Kilograms, MoreHouseholds, ShiftMinutes }
import ./wording

const usage = "type begin, done, done HOUSEHOLDS, also HOUSEHOLDS LANE, cart KG, empty, "
  + "stay MINUTES, look or quit"

type Request = report(Report) | also(MoreHouseholds, lane: Text) | look | quit

fn parse(line: [u8]) -> Request? {
  text = (try line.utf8()).lower_ascii()
  words = text.words().list()
  match words {
    ["begin"] => :report(:begin)
    ["done"] => :report(:done(none))
    ["done", count] => :report(:done(try Households.of(try count.to_int())))
    ["also", count, _, ..] => :also(try MoreHouseholds.of(try count.to_int()), words[2..].join(" "))
    ["cart", kg] => :report(:cart(try Kilograms.of(try kg.to_int())))
    ["empty"] => :report(:cart(0))
    ["stay", minutes] => :report(:stay(try ShiftMinutes.of(try minutes.to_int())))
    ["look"] | [] => :look
    ["quit"] => :quit
    else => none
  }
}

fn say(line: Str) { io.write_stdout("{line}\n") }

fn tell_progress(mine: Shift) {
  say(wording.progress(mine.holding.route, mine.stretch(), mine.day.now()))
}

// Returns true if there was anything to tell.
fn tell_losses(edit mine: Shift) -> Bool {
  mine.refresh()
  losses = mine.take_losses()
  for taken in losses { say(wording.loss(mine.holding.route, taken)) }
  not losses.is_empty()
}

// Says what to do next. A search happens only here, just after the collector has been heard from,
// so that no stretch goes to someone who has walked away from their terminal.
fn guide(edit mine: Shift) {
  _ = tell_losses(edit mine)
  if not mine.stretch().has_work() {
    outcome = mine.look_for_stretch()
    say(wording.search(outcome, mine.holding.route, mine.stretch()))
  }

  tell_progress(mine)
}

// There's no search, since the line may have been meant to say that the cart is full, or to quit.
fn refuse(edit mine: Shift, reason: Str) {
  say("No: {reason}.")
  _ = tell_losses(edit mine)
  tell_progress(mine)
}

// Returns false if the collector is leaving.
fn answer(edit mine: Shift, line: [u8]) -> Bool {
  // A line that's refused changes nothing.
  claim if parse returned none
      or Shift.report failed Refusal(_)
      or Shift.revisit failed Refusal(_) {
    day.Day.save never called
  }

  // A collector is told only a count that has been saved.
  claim before wording.new_count(lane, served) { Shift.revisit returned ((lane, served)) }

  match parse(line) {
    some(:report(report)) => {
      mine.report(report) catch Refusal(why) {
        refuse(edit mine, why.message)
        return true
      }

      if report is :stay(minutes) { say("Your shift ends in {minutes} min.") }
    }
    some(:also(households, lane_name)) => {
      (lane, served) = mine.revisit(lane_name, households) catch Refusal(why) {
        refuse(edit mine, why.message)
        return true
      }

      say(wording.new_count(lane, served))
    }
    some(:look) => {}
    some(:quit) => return false
    none => {
      refuse(edit mine, usage)
      return true
    }
  }

  guide(edit mine)
  true
}

// The work doesn't depend on the watch, and a large crew can use up the kernel's supply of them.
fn warn_unwatched(cause: io.Error) {
  Log.line("rounds: you'll hear of a split only when you next type: {cause}")
}

// Waits until this route's file has changed, and returns false if the wait ends before that.
fn wait_for_change(edit watch: TreeWatch?, route_name: Str) -> Bool {
  while edit watch is some(open) {
    changes = open.next() catch e {
      warn_unwatched(e)
      break
    }

    if (changes else return false).any(change => day.touches(change, route_name)) { return true }
  }

  watch = none
  _ = tasks.sleep(forever)
  false
}

pub fn run(edit mine: Shift) {
  claim before day.Day.save(_, _, _, _) { day.Day.save never failed }

  var watch: TreeWatch? = mine.day.watch_routes() catch e {
    warn_unwatched(e)
    none
  }

  guide(edit mine)
  var lines = streams.LineReader.new(system.no_limit), has_ended = false
  while not has_ended {
    invariant day.Day.save never failed

    (has_changed, input) =
      tasks.race(() => wait_for_change(edit watch, mine.holding.route_name), () => Stdin.read(4096))
    if has_changed and tell_losses(edit mine) { tell_progress(mine) }

    var typed = List<u8>()
    match take input {
      :ok(bytes) => typed = bytes
      :closed => has_ended = true
      :timed_out | :canceled => continue
      :failed(reason) => fail error.other("can't read standard input: {reason}")
      :malformed => fail error.other("can't read standard input")
    }

    while lines.next_from_buffer(edit typed, has_ended) {
      if not answer(edit mine, lines.line()) { return }
    }
  }
}
