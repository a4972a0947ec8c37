// The conversation with a collector, who reports on standard input, a line at a time.
import io
import ./route { Refusal }
import ./shift { Report, Shift }
import ./ward { Households, Kilograms }
import ./wording

const usage = "type begin, done, done HOUSEHOLDS, cart KG, empty, look or quit"

type Request = report(Report) | look | quit

fn parse(line: [u8]) -> Request? {
  text = (try line.utf8()).lower_ascii()
  match text.words().list() {
    ["begin"] => :report(:begin)
    ["done"] => :report(:done(none))
    ["done", count] => :report(:done(try Households.of(try count.to_int())))
    ["cart", kg] => :report(:cart(try Kilograms.of(try kg.to_int())))
    ["empty"] => :report(:cart(0))
    ["look"] | [] => :look
    ["quit"] => :quit
    else => none
  }
}

fn say(line: Str) { io.write_stdout("{line}\n") }

// Says what to do next. A search happens only here, just after the collector has been heard from,
// so that no stretch goes to someone who has walked away from their terminal.
fn guide(edit mine: Shift) {
  mine.refresh()
  if not mine.stretch().has_work() {
    outcome = mine.look_for_stretch()
    say(wording.search(outcome, mine.route, mine.stretch()))
  }

  say(wording.position(mine.route, mine.stretch()))
}

// Returns false if the collector is leaving.
fn answer(edit mine: Shift, line: [u8]) -> Bool {
  match parse(line) {
    some(:report(report)) => mine.report(report) catch Refusal(why) { say("No: {why.message}.") }
    some(:look) => {}
    some(:quit) => return false
    none => say("No: {usage}.")
  }

  guide(edit mine)
  true
}

pub fn run(edit mine: Shift) {
  guide(edit mine)
  var input = io.stdin()
  while input.read_line() is some(line) and answer(edit mine, line) {}
}
