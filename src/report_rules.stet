// What the claims about a collector's report mean. None of this is in the built program.
part of route

// Stretch `index` is all that may differ.
spec fn changes_only(was: Route, now: Route, index: Int) -> Bool {
  0 <= index < was.stretches.size
    and now.lanes == was.lanes
    and now.stretches.size == was.stretches.size
    and every i in 0..was.stretches.size { i == index or now.stretches[i] == was.stretches[i] }
}

// The collector has reached their next lane. Their load is as it was.
pub spec fn has_begun(was: Route, now: Route, index: Int, at: Moment) -> Bool {
  if not changes_only(was, now, index) { return false }
  before = was.stretches[index]
  lane = was.lanes.get(before.first + before.visits.size) else return false
  worker = Worker { ..before.worker, place: lane.place, since: at }
  not before.is_serving and now.stretches[index] == Stretch { ..before, worker, is_serving: true }
}

// The begun lane is credited once, and its expected load goes into the cart, up to full.
pub spec fn has_finished(
  was: Route,
  now: Route,
  index: Int,
  served: Households?,
  at: Moment,
) -> Bool {
  if not changes_only(was, now, index) { return false }
  (before, after) = (was.stretches[index], now.stretches[index])
  lane = was.lanes.get(before.first + before.visits.size) else return false
  worker = Worker { ..before.worker, load: after.worker.load, since: at }
  before.is_serving
    and after == Stretch { ..before, worker, visits: after.visits, is_serving: false }
    and after.visits
      == before.visits + [Visit { households: served else lane.households, finished: at }]
    and after.worker.load == min(before.worker.load + lane.kg, before.worker.collector.cart_kg)
}

pub spec fn count_of(visit: Visit) -> Int {
  visit.households + visit.revisits.sum(revisit => revisit.households)
}

// The lane is finished, and this many of its households have been served.
pub spec fn has_count(current: Route, lane: Int, served: Int) -> Bool {
  any stretch in current.stretches {
    stretch.visits.get(lane - stretch.first) is some(visit) and count_of(visit) == served
  }
}

// The finished lane has gained this revisit, and nothing else has changed.
pub spec fn has_revisited(was: Route, now: Route, lane: Int, revisit: Revisit) -> Bool {
  any index in 0..was.stretches.size {
    changes_only(was, now, index)
      and gains_revisit(was.stretches[index], now.stretches[index], lane, revisit)
  }
}

spec fn gains_revisit(was: Stretch, now: Stretch, lane: Int, revisit: Revisit) -> Bool {
  at = lane - was.first
  if not (0 <= at < was.visits.size and now.visits.size == was.visits.size) { return false }
  (before, after) = (was.visits[at], now.visits[at])
  now == Stretch { ..was, visits: now.visits }
    and (every i in 0..was.visits.size { i == at or now.visits[i] == was.visits[i] })
    and after == Visit { ..before, revisits: after.revisits }
    and after.revisits == before.revisits + [revisit]
}

// Every lane that was finished is recorded just as it was.
pub spec fn keeps_visits(was: Route, now: Route) -> Bool {
  now.stretches.size >= was.stretches.size and every index, stretch in was.stretches {
    every i, visit in stretch.visits { now.stretches[index].visits.get(i) == visit }
  }
}

// Everyone has the same cart, place and times, and the same lanes finished, begun and waiting.
pub spec fn keeps_progress(was: Route, now: Route) -> Bool {
  keeps_boundaries(was, now) and every index, before in was.stretches {
    after = now.stretches[index]
    after.worker == before.worker
      and after.visits.size == before.visits.size
      and after.is_serving == before.is_serving
  }
}

// The cart holds what its collector says, and nothing else has changed.
pub spec fn has_set_load(was: Route, now: Route, index: Int, load: Kilograms) -> Bool {
  if not changes_only(was, now, index) { return false }
  before = was.stretches[index]
  now.stretches[index] == Stretch { ..before, worker: Worker { ..before.worker, load } }
}

// The shift ends when its collector says, and nothing else has changed.
pub spec fn has_set_shift_end(was: Route, now: Route, index: Int, end: Moment) -> Bool {
  if not changes_only(was, now, index) { return false }
  before = was.stretches[index]
  now.stretches[index] == Stretch { ..before, worker: Worker { ..before.worker, shift_end: end } }
}
