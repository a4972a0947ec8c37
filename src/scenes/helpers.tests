// What the tests in this folder share. They run the real main on a simulated machine.
import sim
import server/scenarios {
  CommandResult, HostProcess, becomes_true, read_file, run_command, start_command, write_file,
}
import ../main
import ../samples
import ../ward { Lane }

// Everyone takes a minute for each household, and a second for each metre.
pub const crew = """
  name,cart_kg,x,y,metres_per_minute
  asha,100,0,0,60
  bala,100,120,0,60
  chhaya,100,180,0,60
  """

// Asha has the long route, Bala has the short one, and Chhaya has no lanes.
pub const long_route = """
  First,10,10,0,0
  Second,10,10,60,0
  Third,10,10,120,0
  Fourth,10,10,180,0
  """

pub const short_route = "Market,5,30,120,0"

const route_heading = "lane,households,kg,x,y\n"

pub const usage = "No: type begin, done, done HOUSEHOLDS, also HOUSEHOLDS LANE, cart KG, empty, "
  + "stay MINUTES, look or quit."

pub fn fell_behind(name: Str) -> Text {
  "rounds: {name} fell behind the rehearsal's clock, so start sooner or use a lower speed\n"
}

// What tests draw their inputs from.
pub type Who = asha | bala | chhaya
pub type Minutes = Int where 0 <= it <= 60
pub type Digit = Int where 0 <= it <= 9
pub type FewLanes = List<(Digit, Digit)> where 1 <= it.size <= 3  // Each one's place and load.

// Lanes of ten households, whose places are in minutes' walks, and loads in tens of kilograms.
pub fn drawn_lanes(lanes: [(Digit, Digit)]) -> List<Lane> {
  lanes.map(((x, kg)) => samples.lane(x * 60, kg: kg * 10))
}

pub fn with_plan(scene: fn()) {
  (ashas, balas) = (route_heading + long_route, route_heading + short_route)
  files: [(Str, [u8])] = [
    ("plan/crew.csv", crew),
    ("plan/routes/asha.csv", ashas),
    ("plan/routes/bala.csv", balas),
    ("plan/routes/chhaya.csv", route_heading),
  ]

  scenarios.run(main.main, autostart: false, files: files, scene)
}

pub fn with_day(scene: fn()) {
  with_plan(() => {
    expect run_command("open day plan")
      == CommandResult { stdout: "Opened a day of 45 households for a crew of 3.\n" }
    scene()
  })
}

// Asha has served 6 of the 10 households of First, and is in Second. Bala is in Market.
pub fn with_households_left(scene: fn()) {
  with_day(() => {
    _ = work("asha", "begin\ndone 6\nbegin\n")
    _ = work("bala", "begin\n")
    scene()
  })
}

pub fn write_route(name: Str, rows: Str) {
  write_file("plan/routes/{name}.csv", route_heading + rows)
}

// The lanes are named asha-1, asha-2 and so on.
pub fn write_numbered_route(name: Str, lanes: [Lane]) {
  var rows = ""
  for at, Lane { households, kg, place, .. } in lanes {
    rows.add("{name}-{at + 1},{households},{kg},{place.x},{place.y}\n")
  }

  write_route(name, rows)
}

pub fn open_plan(folder: Str = "day", rehearse: Int? = none) {
  option = if rehearse is some(speed) { " --rehearse {speed}" } else { "" }
  expect run_command("open {folder} plan{option}").exit_code == 0
}

// Runs a collector's process on these lines, and returns what it printed.
pub fn work(name: Str, lines: Str) -> Text {
  result = run_command("work day {name}", input: lines)
  expect result.exit_code == 0 and result.stderr == ""
  result.stdout
}

// Starts a collector's process, which stays on duty, and waits for its first answer.
pub fn on_duty(name: Str, folder: Str = "day", timeout: Duration = 1s) -> HostProcess {
  process = start_command("work {folder} {name}")
  expect becomes_true(timeout, () => process.stdout() != "")
  process
}

// Types a line, and waits for the answer.
pub fn type_line(process: HostProcess, line: Str) {
  heard = process.stdout().size
  process.type_text("{line}\n")
  expect becomes_true(1s, () => process.stdout().size > heard)
}

pub fn kill_and_wait(process: HostProcess) {
  process.signal(:kill)
  _ = process.wait_for_exit(1s)
}

// A collector's row of the record: served, own, for others, nobody home and unserved.
pub fn credit(name: Str) -> Text {
  record = run_command("record day").stdout
  row = record.lines().first_where(line => line.starts_with(name)) else panic("{name} has a row")
  row.words().list()[1..].join(" ")
}

pub fn squeezed_lines(command: Str) -> List<Text> {
  run_command(command).stdout.lines().map(line => line.words().list().join(" "))
}

pub fn saved_route(name: Str) -> Text {
  read_file("day/routes/{name}.json") else panic("the day is open")
}

pub fn replace_saved_route(name: Str, text: Str) { write_file("day/routes/{name}.json", text) }

pub fn damage_saved_route(name: Str) { replace_saved_route(name, "junk\n") }

pub fn edit_saved_route(name: Str, before: Str, after: Str) {
  saved = saved_route(name)
  expect saved.contains(before)
  replace_saved_route(name, saved.replace(before, after))
}

// Runs `first`, and pauses its process just before that file operation while `second` runs, for
// `timeout` at the longest. `second` isn't run if `first` ends sooner. It has to end before the
// `last` operation that a test tries, so that none is left out.
pub fn pause_at<A, B>(
  operation: Int,
  last: Int?,
  timeout: Duration,
  first: concurrent fn() -> A,
  second: concurrent fn() -> B,
) -> (A, B?) {
  results = sim.pause_at_file_operation(operation, timeout, first, _ => second())
  if operation == last { expect results.1 is none }
  results
}

// Each of two collectors types their lines. In one run after another, either is paused at each of
// their file operations while the other works, or else ends first. Returns what each was told.
pub fn work_interleaved(
  a: (Str, Str),
  b: (Str, Str),
  last: Int,
  timeout: Duration,
) -> List<(Text, Text)> {
  ((paused, paused_lines), (other, other_lines)) = each((a, b), (b, a))
  (first, second) = pause_at(
    each(1..=last),
    last,
    timeout,
    () => work(paused, paused_lines),
    () => work(other, other_lines),
  )

  [(paused, first), (other, second else work(other, other_lines))]
}
