import cli
import error
import io
import system
import ./day
import ./plan
import ./record
import ./route
import ./session
import ./shift

// Lets waste collectors who finish early take a stretch of a neighbor's round.
type Command =
  | open(day: cli.File, plan: cli.File)  // make the folder DAY from the crew and routes in PLAN
  | work(day: cli.File, name: Text)      // go on duty, and report each lane on standard input
  | record(day: cli.File)                // print the households credited to each collector

Command is cli.Cli

// Whatever is saved keeps every lane, begun lane and credit of the route that was just read.
claim before day.Day.save(_, name, now) {
  last day.Day.load(_, name) returned was and route.keeps_work(was, now)
}

claim never uses files except [
  files.read,
  day.create,
  day.Day.save,
  day.Day.report_for_duty,
  io.lock,
]

fn open_day(folder: Path, plan_folder: Path) {
  now = Clock.now()
  routes = plan.read(plan_folder, now)
  day.create(folder, now, routes)

  households = routes.values().sum(planned => planned.lanes.sum(lane => lane.households))
  Console.print(
    "Opened a day of {households.with_noun("household", "households")} for a crew of {routes.size}."
  )
}

fn go_on_duty(take today: day.Day, name: Str) {
  var mine = shift.start(today, name)
  session.run(edit mine)
  if mine.has_met_unreadable_route {
    fail error.other("a route couldn't be read during the shift")
  }
}

fn run(command: Command) {
  match command {
    :open(folder, plan_folder) => open_day(folder.path(), plan_folder.path())
    :work(folder, name) => go_on_duty(day.open(folder.path()), name)
    :record(folder) => io.write_stdout(record.credits(day.open(folder.path()).load_all()))
  }
}

fn main() -> u8 {
  command = cli.read<Command>("rounds") catch e { return cli.report(e) }
  run(command) catch e { return io.report(1, "rounds: {system.unquoted_line("{e}")}") }
  0
}
