// The folder that a day's processes share.
//
//   day.json           when the day was opened, and who is in the crew
//   routes/NAME.json   NAME's route, with whatever stretches others have taken from it
//   locks/NAME.route   locked by whoever is changing that route
//   locks/NAME.duty    locked by NAME's process for as long as it runs
import error
import file_trees
import file_watch { TreeWatch }
import io
import json { Json }
import system
import unix
import ./route { Route, Situation }

// How many times faster than life a rehearsal's clock runs.
pub type Speed = Int where it >= 1

data Settings { opened: Moment, crew: List<Text>, rehearsal: Speed? = none }

Settings is Json { is_saved = true }

// The folder is held open, since `path` may come to name another day while a process runs.
pub type Day { folder: io.Folder, path: Path, settings: Settings }

// The folder appears whole or not at all, and never in place of one that exists.
pub fn create(folder: Path, opened: Moment, routes: Map<Text, Route>, rehearsal: Speed?) {
  settings = Settings { opened, crew: routes.keys(), rehearsal }
  options = system.TreeOptions { max_total_bytes: system.no_limit, mode: 0o666 }
  file_trees.save_tree_with(folder, options, (edit tree) => {
    tree.add_file("day.json", add => add(json.encode(settings)))
    for name, planned in routes {
      tree.add_file("routes/{name}.json", add => add(json.encode(planned)))
      tree.add_file("locks/{name}.route", _ => {})
      tree.add_file("locks/{name}.duty", _ => {})
    }
  }) catch e {
    fail error.other("can't open the day: {e}")
  }
}

fn read_saved<T: Json + Owned>(folder: io.Folder, file: Str) -> T {
  saved = folder.read(file)
  json.decode_saved<T>(saved) catch e { fail error.other("{folder.name_of(file)} is damaged: {e}") }
}

pub fn open(path: Path) -> Day {
  folder = io.Folder.open_to_edit(path)
  settings = read_saved<Settings>(folder, "day.json")
  Day { folder, path, settings }
}

pub fn Day.crew(self) -> [Text] { @settings.crew }

fn route_file(name: Str) -> Text { "routes/{name}.json" }

fn lock_file(name: Str) -> Text { "locks/{name}.route" }

// Needs no lock, since a save replaces the whole file in one step.
pub fn Day.load(self, name: Str) -> Route {
  claim if succeeds {
    any read_saved<Route>(folder, file) returned saved {
      folder == @folder and file == route_file(name) and saved == result
    }
  }

  read_saved<Route>(@folder, route_file(name))
}

// This changes whenever the route is saved.
pub fn Day.stamp(self, name: Str) -> io.Stat? { @folder.stat(route_file(name)) }

pub fn Day.load_all(self) -> Map<Text, Route> {
  claim if succeeds {
    every name in @settings.crew { result.has(name) }
  }

  var routes = Map<Text, Route>()
  for name in @crew() { routes[name] = @load(name) }
  routes
}

pub fn Day.is_rehearsal(self) -> Bool { @settings.rehearsal is not none }

fn Day.speed(self) -> Speed { @settings.rehearsal else 1 }

// The time by the day's own clock, which all its processes share.
pub fn Day.now(self) -> Moment {
  @settings.opened + (Clock.now() - @settings.opened) * @speed()
}

pub fn Day.real_time(self, on_the_day: Duration) -> Duration { on_the_day / @speed() }

// Another process held a route's lock for the whole wait. Nothing was changed.
pub data StillLocked {}

// Every change to a route goes through here. Nobody holds two routes' locks, so there can be no
// deadlock.
pub fn Day.change<E>(
  self,
  name: Str,
  wait: Duration,
  change: fn(edit Route) fails E | StillLocked | io.Error | error.Error,
) -> Route {
  // The route is read only once its own lock is held, with everyone else kept out.
  claim io.Folder.open_to_write.calls.size <= 1 and io.File.lock.calls.size <= 1
  claim before io.Folder.open_to_write(folder, file) {
    folder == @folder and file == lock_file(name)
  }

  claim before io.File.lock(file, _, is_shared) {
    io.Folder.open_to_write returned (file) and not is_shared
  }

  claim before Day.load(today, loaded) {
    today == self and loaded == name and io.File.lock returned _
  }

  // It's saved once, to the same route. A save borrows the lock, so that's still held.
  claim before Day.save(today, saved, _, held) {
    today == self and saved == name and io.File.lock(held) returned _ and Day.save never called
  }

  // The caller is told of no change that wasn't saved.
  claim if succeeds {
    last Day.load returned was and (result == was or Day.save(changed: result) returned _)
  }

  lock = @folder.open_to_write(lock_file(name), durable: false)
  lock.lock(wait) catch io.Error { reason: :busy, .. } { fail StillLocked {} }

  was = @load(name)
  var changed = copy was
  change(edit changed)
  if changed != was { @save(name, changed, lock) }
  changed
}

fn Day.save(self, name: Str, changed: Route, _held: io.File) {
  claim never uses files except [io.Folder.save]
  claim before io.Folder.save(folder, file, saved, _, is_durable) {
    folder == @folder and file == route_file(name) and json.spells(saved, changed) and is_durable
  }

  claim if succeeds { io.Folder.save returned _ }

  @folder.save(route_file(name), json.encode(changed))
}

// A process may be paused or die in a save, between the rename and the sync. Others can then read a
// route that a power cut would take back, until this is called.
pub fn Day.sync_routes(self) { @folder.sync("routes") }

pub fn Day.watch_routes(self) -> TreeWatch { file_watch.watch_tree("{@path}/routes", []) }

// Whether something that `watch_routes` reported may have changed this route.
pub fn touches(change: unix.Change, name: Str) -> Bool {
  change.kind is :events_lost or change.name == "{name}.json".bytes
}

// The kernel releases this lock however the process ends, so it's never stale. It's a range lock
// and not an flock, because others can ask about one of those without taking it.
pub type Duty { file: io.File }

pub fn Day.report_for_duty(self, name: Str) -> Duty {
  if not @settings.crew.has(name) { fail error.other("{name} isn't in the day's crew") }

  file = @folder.open_to_write("locks/{name}.duty", durable: false)
  match Disk.lock(file.handle, 0, 1, :exclusive) {
    :done => {}
    :failed(:busy) => fail error.other("{name} is already on duty in another process")
    :failed(reason) => fail file.error(reason)
  }

  // What this process is about to read and show has to outlast a power cut.
  @sync_routes()
  Duty { file }
}

fn Day.is_on_duty(self, name: Str) -> Bool {
  file = @folder.open("locks/{name}.duty")
  match Disk.is_locked(file.handle, 0, 1) {
    :locked => true
    :unlocked => false
    :failed(reason) => fail file.error(reason)
  }
}

// How many processes may be running. One whose lock can't be asked about counts too.
pub fn Day.most_on_duty(self) -> Int {
  @crew().count(name => @is_on_duty(name) catch _ { true })
}

// The time, and who is on duty among those with work left on this route.
pub fn Day.situation(self, current: Route) -> Situation {
  claim if succeeds { last Day.now returned now and result.now == now }

  // Nobody with work left is taken to be absent, or at work, without asking the kernel.
  claim if succeeds {
    every stretch in current.stretches {
      name = stretch.holder()
      not stretch.has_work() or Day.is_on_duty(name: name) returned (result.on_duty.has(name))
    }
  }

  var on_duty = Set<Text>()
  for stretch in current.stretches {
    name = stretch.holder()
    if stretch.has_work() and @is_on_duty(name) { _ = on_duty.add(name) }
  }

  Situation { now: @now(), on_duty }
}
