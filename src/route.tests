import ./samples { collector, east, lane }

const dawn = Moment.epoch()

fn two_lanes() -> Route {
  Route.new(collector("asha"), east(0), [lane(100, kg: 70), lane(200, kg: 70)], dawn)
}

test "a collector works through the lanes in order" {
  var route = two_lanes()
  route.begin(0, dawn + 2m)
  expect route.stretches[0].worker.place == east(100)
  route.finish(0, none, dawn + 12m)
  expect route.next_lane(route.stretches[0])?.name == "Lane 200"
  route.begin(0, dawn + 14m)
  route.finish(0, 7, dawn + 20m)
  expect route.stretches[0].visits == [
    Visit { households: 10, finished: dawn + 12m },
    Visit { households: 7, finished: dawn + 20m },
  ]
  expect route.next_lane(route.stretches[0]) is none
  expect route.begin(0, dawn + 21m) fails :nothing_left
}

test "steps out of order are refused" {
  var route = two_lanes()
  expect route.finish(0, none, dawn) fails :not_serving
  route.begin(0, dawn)
  expect route.begin(0, dawn) fails :already_serving
  expect route.finish(0, 11, dawn) fails :too_many
}

test "a cart stays full until it's said to be emptied" {
  var route = two_lanes()
  for load in [70, 100] {
    route.begin(0, dawn)
    route.finish(0, none, dawn)
    expect route.stretches[0].worker.load == load
  }

  expect route.set_load(0, 101) fails :overloaded
  route.set_load(0, 5)
  expect route.stretches[0].worker.load == 5
}

test "a finished lane gains households until it has none left, and nothing else changes" {
  var route = two_lanes()
  route.begin(0, dawn)
  route.finish(0, 6, dawn + 10m)
  route.begin(0, dawn + 12m)
  was = copy route.stretches[0]

  revisits = [
    Revisit { by_name: "asha", households: 3 },
    Revisit { by_name: "bala", households: 1 },
  ]
  expect route.revisit(0, revisits[0]) == 9
  expect route.revisit(0, Revisit { by_name: "asha", households: 2 }) fails :too_many_more
  expect route.revisit(0, revisits[1]) == 10
  expect route.revisit(0, revisits[1]) fails :too_many_more
  expect route.stretches
    == [Stretch { ..was, visits: [Visit { households: 6, finished: dawn + 10m, revisits }] }]
}

test "a lane that's waiting or begun can't be revisited" {
  var route = two_lanes()
  route.begin(0, dawn)
  expect route.revisit(each(0, 1), Revisit { by_name: "asha", households: 1 }) fails :not_finished
}

// Four lanes of ten minutes and 10 kg each, a minute's walk apart.
fn four_lanes() -> Route {
  Route.new(collector("asha"), east(0), [lane(0), lane(60), lane(120), lane(180)], dawn)
}

fn helper_at(x: ward.Coordinate, load: Kilograms = 0, name: Str = "bala") -> Worker {
  Worker { collector: collector(name), turn: 0, place: east(x), load, since: dawn }
}

fn everyone(now: Moment = dawn) -> Situation {
  Situation { now, on_duty: Set.of(["asha", "bala", "chhaya"]) }
}

fn nobody() -> Situation { Situation { now: dawn, on_duty: Set() } }

fn Route.bounds(self) -> List<(Int, Int)> { @stretches.map(s => (Int(s.first), Int(s.end))) }

test "a helper who's close by takes half" {
  var route = four_lanes()
  expect route.split(helper_at(120), everyone())?.seconds_saved == 22 * 60
  expect route.bounds() == [(0, 2), (2, 4)]
  expect route.stretches[1].worker.turn == 1
  expect route.stretches[1].handover == Handover {
    from: "asha",
    at: dawn,
    lane_count: 2,
    seconds_saved: 22 * 60,
    was_owner_absent: false,
  }
}

test "a revisit goes to the stretch that finished the lane" {
  var route = four_lanes()
  _ = route.split(helper_at(120), everyone())
  route.begin(1, dawn)
  route.finish(1, 0, dawn)
  revisit = Revisit { by_name: "asha", households: 10 }
  expect route.revisit(each(0, 1, 3), revisit) fails :not_finished
  expect route.revisit(2, revisit) == 10 and route.stretches[1].visits[0].served() == 10
}

test "a longer walk means a shorter stretch, and then none" {
  expect four_lanes().best_offer(helper_at(180 + 20 * 60), everyone())?.cut == 3
  expect four_lanes().best_offer(helper_at(180 + 33 * 60 - 1), everyone())?.seconds_saved == 1
  expect four_lanes().best_offer(helper_at(180 + 33 * 60), everyone()) is none
}

test "a fuller cart means a shorter stretch, and then none" {
  expect four_lanes().best_offer(helper_at(120, 80), everyone())?.cut == 2
  expect four_lanes().best_offer(helper_at(120, 81), everyone())?.cut == 3
  expect four_lanes().best_offer(helper_at(120, 91), everyone()) is none
}

fn helper_until(shift_end: Moment) -> Worker { Worker { ..helper_at(180), shift_end } }

test "a shorter shift means a shorter stretch, and then none" {
  // The last two lanes take the helper 22 minutes, and the last one 10.
  situation = each(everyone(), nobody())
  for (left, cut) in [(22m, 2), (22m - 999ms, 2), (22m - 1s, 3), (10m, 3)] {
    expect four_lanes().best_offer(helper_until(dawn + left), situation)?.cut == cut
  }

  for left in [10m - 1s, 0s, -9000h] {
    expect four_lanes().best_offer(helper_until(dawn + left), situation) is none
  }
}

test "a helper's time is counted from the search, and not from their last report" {
  expect four_lanes().best_offer(helper_until(dawn + 22m), everyone(dawn + 12m))?.cut == 3
}

test "an absent owner loses all that fits, but not a begun lane" {
  var route = four_lanes()
  expect route.best_offer(helper_at(9000), nobody())?.cut == 0
  expect route.best_offer(helper_at(9000, 70), nobody())?.cut == 1
  route.begin(0, dawn)
  expect route.split(helper_at(0), nobody())?.cut == 1
  expect route.split(helper_at(0, name: "chhaya"), everyone())?.index == 1
  expect route.stretches[0].end == 1
}

test "an absent owner is helped before one who's at work" {
  var route = four_lanes()
  _ = route.split(helper_at(180, 90), everyone())
  without_bala = Situation { now: dawn, on_duty: Set.of(["asha"]) }
  expect route.best_offer(helper_at(0, name: "chhaya"), everyone())?.index == 0
  expect route.best_offer(helper_at(0, name: "chhaya"), without_bala)?.index == 1
}

test "time that has passed shortens only the lane that's under way" {
  var route = four_lanes()
  route.begin(0, dawn)
  for (passed, minutes) in [(-1h, 43), (0s, 43), (4m, 39), (10m, 33), (9000h, 33)] {
    expect seconds_left(route.lanes, route.stretches[0], 4, dawn + passed) == minutes * 60
  }
}

fn Route.late_count(self, now: Moment) -> Int { late_lanes(@lanes, @stretches[0], now).size }

test "a lane is late if it would be finished after the shift, and not just at its end" {
  var route = four_lanes()
  expect route.late_count(dawn + 9000h) == 0
  for (shift, count) in [(24h, 0), (43m, 0), (43m - 1s, 1), (21m, 2), (10m, 3), (0s, 4), (-1h, 4)] {
    route.set_shift_end(0, dawn + shift)
    expect route.late_count(dawn) == count
  }
}

test "lanes become late as their holder falls behind, but a begun lane never does" {
  var route = four_lanes()
  route.set_shift_end(0, dawn + 43m - 300ms)
  route.begin(0, dawn)
  for (passed, count) in [(-1h, 0), (0s, 0), (800ms, 0), (10m, 0), (10m + 1s, 1), (9000h, 3)] {
    expect route.late_count(dawn + passed) == count
  }
}

test "a holder with late lanes is a day later, until a split leaves them none" {
  var route = four_lanes()
  route.set_shift_end(0, dawn + 21m)

  // The helper is 100 minutes from the last lane, and Asha would have needed 43 in all.
  relieved = route.best_offer(helper_at(6180), everyone())
  expect relieved?.cut == 2 and relieved?.seconds_saved == 86_400 + (43 - 122) * 60
  eased = route.best_offer(helper_at(6180, load: 90), everyone())
  expect eased?.cut == 3 and eased?.seconds_saved == 11 * 60
}

test "the end of a shift puts every lane on offer but the begun one, which can be reported" {
  var route = four_lanes()
  route.begin(0, dawn)
  route.set_shift_end(0, dawn)
  expect route.split(helper_at(9000), everyone(dawn + 1h))?.cut == 1
  expect route.stretches[0].worker.shift_end == dawn
  route.finish(0, none, dawn + 2h)
}

test "an empty route has nothing to offer" {
  expect Route.new(collector("asha"), east(0), [], dawn).best_offer(helper_at(0), nobody()) is none
}

// A plain model of the search, which loads the cart a kilogram at a time and tries every cut.
type Small = Int where 0 <= it <= 9
data SmallLane { x: Small, y: Small, households: Small, kg: Small }
type SmallShift = Int where 0 <= it <= 120  // In tens of seconds, as all the model's times are.
data SmallWorker { x: Small, cart: Small, load: Small, pace: Small, shift: SmallShift? }

fn SmallLane.lane(self) -> Lane {
  Lane { name: "", households: @households, kg: @kg, place: Place { x: @x * 50, y: @y * 50 } }
}

fn SmallWorker.worker(self, name: Str) -> Worker {
  person = Collector { ..collector(name, @cart * 4 + 9), seconds_per_household: 30 + @pace * 10 }
  shift_end = @shift.map(tens => dawn + tens * 10s)
  Worker { collector: person, turn: 0, place: east(@x * 50), load: @load, since: dawn, shift_end }
}

fn model_seconds(worker: Worker, lanes: [Lane]) -> Int {
  var seconds = 0, here = worker.place, load: Int = worker.load
  for stop in lanes {
    seconds += (stop.place.x - here.x).abs() + (stop.place.y - here.y).abs()
    seconds += stop.households * worker.collector.seconds_per_household
    here = stop.place
    for _ in 0..stop.kg {
      if load == worker.collector.cart_kg { (load, seconds) = (0, seconds + 600) }
      load += 1
    }
  }

  seconds
}

fn model_overruns(worker: Worker, lanes: [Lane]) -> Bool {
  worker.shift_end is some(end) and dawn + model_seconds(worker, lanes) * 1s > end
}

test "the boundary is where a plain model puts it" (
  small_lanes: List<SmallLane>,
  small_owner: SmallWorker,
  small_helper: SmallWorker,
  has_begun: Bool,
  is_absent: Bool,
) {
  lanes = small_lanes.map(small => small.lane())
  helper = small_helper.worker("bala")
  var owner = small_owner.worker("asha"), first_free = 0
  var route = Route.new(owner.collector, owner.place, lanes, dawn, owner.shift_end)
  route.set_load(0, owner.load)
  if has_begun and not lanes.is_empty() {
    route.begin(0, dawn)
    (owner.place, first_free) = (lanes[0].place, 1)
  }

  var late = List<Int>()
  for at in first_free..lanes.size {
    if model_overruns(owner, lanes[..at + 1]) { late.push(at) }
  }

  expect late_lanes(lanes, route.stretches[0], dawn) == late.map(at => copy lanes[at])

  // Each choice is the pair's finish and the number of lanes taken, and the first is no split.
  var choices = List<(Int, Int)>()
  for cut in reverse first_free..=lanes.size {
    if lanes[cut..].sum(stop => stop.kg) + helper.load > helper.collector.cart_kg { continue }
    if model_overruns(helper, lanes[cut..]) { continue }
    is_put_off = if is_absent { cut > 0 } else { late.any(at => at < cut) }
    owners = model_seconds(owner, lanes[..cut]) + if is_put_off { 86_400 } else { 0 }
    choices.push((max(owners, model_seconds(helper, lanes[cut..])), lanes.size - cut))
  }

  (finish, taken) = choices.sorted()[0]
  offer = route.split(helper, if is_absent { nobody() } else { everyone() })
  if taken == 0 {
    expect offer is none
  } else {
    expect offer?.seconds_saved == choices[0].0 - finish
    expect offer?.is_owner_short_of_time == (not is_absent and not late.is_empty())
    expect route.bounds() == [(0, lanes.size - taken), (lanes.size - taken, lanes.size)]
  }
}
