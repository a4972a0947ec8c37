import io
import json
import system { FakeDisk }
import tasks
import unix { FakeProcess }
import ./samples { collector, east, lane }
import ./ward

with Fs, Disk, FileInfo, FileControl = FakeDisk.new(), Process = FakeProcess.new()

// The route that a plan would give this collector, who starts at `x`.
fn planned(
  name: Str,
  lanes: [Lane] = [],
  x: ward.Coordinate = 0,
  cart_kg: ward.CartSize = 100,
  shift: Duration? = none,
) -> Route {
  now = Clock.now()
  Route.new(collector(name, cart_kg), east(x), lanes, now, shift.map(length => now + length))
}

fn open_day(routes: [Route], rehearsal: day.Speed? = none) {
  by_name = Map.of(routes, given => (copy given.planned_collector().name, copy given))
  day.create("day", Clock.now(), by_name, rehearsal)
}

fn on_duty(name: Str) -> Shift { start(day.open("day"), name) }

// Runs `waiter` beside `holder`, who has this route's lock from before either starts until it ends.
fn while_locked<T>(route_name: Str, waiter: fn() -> T, holder: fn()) -> T {
  lock = io.open_to_write("day/locks/{route_name}.route")
  lock.lock()
  (result, _) = tasks.all(
    () => waiter(),
    () => {
      holder()
      lock.unlock()
    },
  )

  result
}

// Saves a route as whoever holds its lock would.
fn save_route(name: Str, changed: Route) { io.save("day/routes/{name}.json", json.encode(changed)) }

fn unfinished_stretches(name: Str) -> Int {
  day.open("day").load_all().values().sum(loaded => {
    loaded.stretches.count(stretch => stretch.has_work() and stretch.holder() == name)
  })
}

test "a power cut can't give back a lost stretch to someone who has taken another" {
  // Bala is far from his one lane, and Chhaya, who has none, stands next to it. Asha is absent.
  open_day([
    planned("asha", [lane(9000)]),
    planned("bala", [lane(0)], x: 5000),
    planned("chhaya", cart_kg: 10),
  ])
  var bala = on_duty("bala"), chhaya = on_duty("chhaya")

  (leads, _) = chhaya.survey()
  balas = leads.first_where(lead => lead.route_name == "bala") else panic("his lane is on offer")

  // At one of these, Chhaya's process ends with her split in the file, but not yet synced.
  failing_change = each(0..=8)
  Fs.failing_changes = [failing_change]
  is_settled = (chhaya.settle(balas, none) is :taken) catch _ { false }
  if failing_change == 8 { expect not Fs.failing_changes.is_empty() }  // So none was left out.
  Fs.failing_changes = []
  bala.refresh()
  if is_settled or bala.stretch().has_work() { return }

  last_change = each(0..=8)
  Disk.power_loss_after = last_change
  outcome = bala.look_for_stretch() catch _ { Search.nothing }
  if last_change == 8 { expect outcome is :taken }
  Disk.restart(each(0..40))
  expect unfinished_stretches("bala") <= 1
}

// Dev has no lanes. Of the two absent owners, Asha's lane is the further from him.
fn two_owners_and_dev(shift: Duration? = none) -> List<Route> {
  [planned("asha", [lane(900)]), planned("bala", [lane(100)]), planned("dev", shift: shift)]
}

test "a helper waits two seconds for a lock, and then tries another route" {
  open_day(two_owners_and_dev())
  var dev = on_duty("dev")
  _lock = io.lock("day/locks/bala.route")
  began = Clock.now()
  expect dev.look_for_stretch() == :taken and dev.holding.route_name == "asha"
  expect 2s <= Clock.now() - began < 3s
}

test "a helper who's locked out of every route is told so, and takes nothing" {
  open_day(two_owners_and_dev())
  var dev = on_duty("dev")
  _locks = (io.lock("day/locks/asha.route"), io.lock("day/locks/bala.route"))
  expect dev.look_for_stretch() == :locked_out
  expect unfinished_stretches("dev") == 0
}

test "a helper keeps waiting for a lock for as long as others are saving the route" {
  open_day(two_owners_and_dev())
  var dev = on_duty("dev")
  outcome = while_locked(
    "bala",
    () => dev.look_for_stretch(),
    () => {
      var balas = day.open("day").load("bala")
      for load in [1, 10, 100, 10, 1] {
        _ = tasks.sleep(1.5s)
        balas.set_load(0, load)
        save_route("bala", balas)
      }
    },
  )

  expect outcome == :taken and dev.holding.route_name == "bala"
}

// Asha and Bala are absent. Chhaya and Dev, who have no lanes, stand at the start of Asha's.
fn two_owners_and_rivals(ashas: [Lane], balas: [Lane], chhayas_cart: ward.CartSize) -> List<Route> {
  [
    planned("asha", ashas),
    planned("bala", balas),
    planned("chhaya", cart_kg: chhayas_cart),
    planned("dev"),
  ]
}

// Dev looks for a stretch, and while he waits for its lock, Chhaya takes one from Asha.
fn look_and_be_beaten(edit dev: Shift) -> Search {
  chhaya = on_duty("chhaya")
  while_locked(
    "asha",
    () => dev.look_for_stretch(),
    () => {
      _ = tasks.sleep(1s)
      var ashas = chhaya.day.load("asha")
      expect ashas.split(chhaya.stretch().worker, chhaya.day.situation(ashas)) is not none
      save_route("asha", ashas)
    },
  )
}

test "a helper who's beaten to one absent owner goes to the next" {
  open_day(two_owners_and_rivals([lane(0), lane(60)], [lane(500)], 100))
  var dev = on_duty("dev")
  expect look_and_be_beaten(edit dev) == :taken
  expect dev.stretch().handover?.from == "bala"
}

test "a helper who's beaten to the far end takes what's left, if that's the best there is" {
  // What's left is still the nearest, or else Bala's lane is nearer but stays locked.
  open_day(two_owners_and_rivals([lane(60, kg: 80), lane(0, kg: 30)], [lane(each(500, 30))], 30))
  var dev = on_duty("dev")
  _lock = io.lock("day/locks/bala.route")
  expect look_and_be_beaten(edit dev) == :taken
  expect dev.holding.route_name == "asha" and (dev.stretch().first, dev.stretch().end) == (0, 1)
}

test "a helper who's beaten to the one lane that fits is told to empty their cart" {
  open_day(two_owners_and_rivals([lane(0, kg: 60), lane(0, kg: 30)], [], 30))
  var dev = on_duty("dev")
  dev.report(:cart(70))
  expect look_and_be_beaten(edit dev) == :needs_room
}

test "a helper isn't told that nothing is left when a route can't be read" {
  open_day(two_owners_and_dev())
  var dev = on_duty("dev")
  for name in ["asha", "bala"] { Fs.files["day/routes/{name}.json"] = [] }
  expect dev.look_for_stretch() == :unreadable and dev.has_warned_of_a_route()
}

test "a helper is told to empty their cart only if there would still be time" {
  // Bala's lane would take Dev 700 seconds, after 600 to unload.
  (shift, outcome) =
    each((1300s, Search.needs_room), (1299s, Search.needs_time), (0s, Search.needs_time))
  open_day(two_owners_and_dev(shift: shift))
  var dev = on_duty("dev")
  dev.report(:cart(100))
  expect dev.look_for_stretch() == outcome
}

test "a short shift isn't blamed while some route can't be read" {
  open_day(two_owners_and_dev(shift: 5m))
  var dev = on_duty("dev")
  Fs.files["day/routes/{each("asha", "bala")}.json"] = []
  expect dev.look_for_stretch() == :unreadable
}

test "a helper takes nothing if their shift runs short while they wait for the lock" {
  open_day(two_owners_and_dev(shift: 700s))
  var dev = on_duty("dev")
  outcome = while_locked("bala", () => dev.look_for_stretch(), () => { _ = tasks.sleep(1.5s) })

  expect outcome == :needs_time and unfinished_stretches("dev") == 0
}

test "a rehearsal's clock runs faster from when the day was opened" {
  opened = Clock.now()
  open_day(two_owners_and_dev(), rehearsal: 60)
  dev = on_duty("dev")
  _ = tasks.sleep(dev.day.real_time(2h))
  expect 2m <= Clock.now() - opened < 2m + 1s
  expect 2h <= dev.day.now() - opened < 2h + 1m
}

test "a collector hears once of each stretch that's taken from them, and of no other" {
  open_day([planned("asha", List.filled(8, lane(0))), planned("bala"), planned("chhaya")])
  var asha = on_duty("asha")

  // Bala takes half, and goes off duty, so that Chhaya takes his lanes and not Asha's.
  var bala = on_duty("bala")
  expect bala.look_for_stretch() == :taken
  _ = take bala
  var chhaya = on_duty("chhaya")
  expect chhaya.look_for_stretch() == :taken and chhaya.stretch().handover?.from == "bala"

  asha.refresh()
  expect asha.take_losses().map(taken => "{taken.holder()}") == ["bala"]
  expect asha.take_losses().is_empty()

  // A new process doesn't bring up old news.
  var bala_again = on_duty("bala")
  expect bala_again.take_losses().is_empty()
  expect bala_again.look_for_stretch() == :taken and bala_again.take_losses().is_empty()
}

test "a rehearsal that's left running credits nothing to a real day of the same name" {
  open_day(two_owners_and_dev(), rehearsal: 60)
  var dev = on_duty("dev")
  io.remove_tree("day")
  open_day(two_owners_and_dev())
  fresh = day.open("day").load_all()

  is_stopped = {
    _ = dev.look_for_stretch()
    dev.report(:begin)
    dev.report(:done(none))
    false
  } catch _ {
    true
  }

  expect day.open("day").load_all() == fresh
  expect is_stopped
}

test "a revisit waits for its route's lock for as long as it takes" {
  open_day(two_owners_and_dev())
  var dev = on_duty("dev"), bala = on_duty("bala")
  bala.report(:begin)
  bala.report(:done(2))
  began = Clock.now()
  (_, served) =
    while_locked("bala", () => dev.revisit("Lane 100", 3), () => { _ = tasks.sleep(1h) })

  expect served == 5 and Clock.now() - began >= 1h
}
