import cli
import error
import file_watch
import io
import system
import zone
import ./day
import ./plan
import ./record
import ./rehearsal
import ./route
import ./session
import ./shift
import ./status
import ./turns
import ./wording

// Lets waste collectors who finish early take a stretch of a neighbor's round.
type Command =
  // make the folder DAY from the crew and routes in PLAN
  | open(day: cli.File, plan: cli.File, OpenOptions)
  | work(day: cli.File, name: Text)  // go on duty, and report each lane on standard input
  | status(day: cli.File)            // print who holds which lanes, and the time that they need
  | record(day: cli.File)            // print each collector's credit, and the splits
  | lanes(day: cli.File)             // print the record of every lane, as CSV

data OpenOptions {
  rehearse: day.Speed?,  // have each collector's process work by itself, N times faster than life
}

Command is cli.Cli
OpenOptions is cli.Cli

// A day begins with one stretch for each collector.
claim before day.create(_, _, routes, _) { turns.is_new_day(routes) }

// Whatever is saved keeps every lane, begun lane and credit of the route that was just read.
claim before day.Day.save(_, name, now, _) inside day.Day.change {
  last day.Day.load(_, name) returned was and route.keeps_work(was, now)
}

// A save moves a boundary only by a fair split, judged by the time and duties that were just read.
claim before day.Day.save(_, name, now, _) inside day.Day.change {
  last day.Day.load(_, name) returned was
    and (route.keeps_boundaries(was, now)
      or (last day.Day.situation(_, was) returned situation
        and route.is_fair_split(was, now, situation)))
}

// A save that adds to a finished lane reopens none, and leaves everyone's cart and work alone.
claim before day.Day.save(_, name, now, _) inside day.Day.change {
  last day.Day.load(_, name) returned was
    and (route.keeps_visits(was, now) or route.keeps_progress(was, now))
}

// A save that failed may still have happened, so a process that has had one saves nothing more.
claim before day.Day.save(_, _, _, _) { day.Day.save never failed }

// Each of these three claims whose stretch it changes, and how.
claim never uses day.Day.change except [shift.Shift.report, shift.Shift.revisit, shift.Shift.settle]

// A file is opened to write only so that it can be locked.
claim never uses io.Folder.open_to_write except [day.Day.change, day.Day.report_for_duty]
claim never uses io.File.lock except [day.Day.change]

// Once a day is made, only `Day.save` writes a route, so the claims above cover every change to
// one. The others in this list only read, lock or sync.
claim never uses files except [
  files.read,
  day.create,
  day.Day.save,
  day.Day.report_for_duty,
  io.Folder.open_to_edit,
  io.Folder.open_to_write,
  io.File.lock,
  io.Folder.sync,
]

// A process opens one day, once.
claim before day.open(_) { day.open never called }

// From then on, it reaches that day's files only through the folder that it holds open. So it
// stays with that day, whatever later takes the folder's name. The watch only wakes it.
claim never uses files except [
  plan.read,
  system.time_zone,
  day.create,
  day.open,
  day.Day.watch_routes,
  file_watch.TreeWatch.next,
  io.Folder.read,
  io.Folder.stat,
  io.Folder.save,
  io.Folder.sync,
  io.Folder.open,
  io.Folder.open_to_write,
  io.File.lock,
  Disk.lock,
  Disk.is_locked,
]

fn open_day(folder: Path, plan_folder: Path, options: OpenOptions) {
  now = Clock.now()
  routes = plan.read(plan_folder, now)
  day.create(folder, now, routes, options.rehearse)

  households = routes.values().sum(planned => planned.lanes.sum(lane => lane.households))
  Console.print(
    "Opened a day of {households.with_noun("household", "households")} for a crew of {routes.size}."
  )

  for lane in plan.lanes_too_heavy_to_take(routes) {
    io.print_error("rounds: {wording.too_heavy(lane)}")
  }
}

fn go_on_duty(take today: day.Day, name: Str) {
  var mine = shift.start(today, name)
  if mine.day.is_rehearsal() { mine = rehearsal.run(mine) } else { session.run(edit mine) }
  if mine.has_warned_of_a_route() {
    fail error.other("a route couldn't be read during the shift")
  }
}

fn local_zone() -> zone.Zone { zone.local(system.time_zone()) }

fn print_record(routes: Map<Text, route.Route>) {
  splits = record.splits(routes, local_zone())
  io.write_stdout(record.credits(routes) + if splits.is_empty() { "" } else { "\n{splits}" })
}

fn run(command: Command) {
  match command {
    :open(folder, plan_folder, options) => open_day(folder.path(), plan_folder.path(), options)
    :work(folder, name) => go_on_duty(day.open(folder.path()), name)
    :status(folder) => io.write_stdout(status.table_of(day.open(folder.path())))
    :record(folder) => print_record(day.open(folder.path()).load_all())
    :lanes(folder) =>
      io.write_stdout(record.lanes(day.open(folder.path()).load_all(), local_zone()))
  }
}

fn main() -> u8 {
  command = cli.read<Command>("rounds") catch e { return cli.report(e) }
  run(command) catch e { return io.report(1, "rounds: {system.unquoted_line("{e}")}") }
  0
}
