// One route file: its lanes in order, and who holds which stretch of them.
//
// A lane never leaves its route. Only the boundaries between stretches move, so that every change
// is a change to one file, and needs one lock and one save.
part report_rules, splitting, split_rules

import json { Json }
import ./ward { Collector, Households, Kilograms, Lane, MoreHouseholds, Place }

// A collector as last heard from. The stretch that has their highest `turn` is their present one.
pub data Worker {
  collector: Collector,
  turn: Size,
  place: Place,
  load: Kilograms,
  since: Moment,  // When they began the lane that they're in, or set out for the next.
  shift_end: Moment? = none,
}

// A finished lane. `households` leaves out those where nobody was home at the time.
pub data Visit { households: Households, finished: Moment, revisits: List<Revisit> = [] }

// What one `also` saves: more households of a finished lane were served afterwards, by this
// collector, who needn't be the lane's.
pub data Revisit { by_name: Text, households: MoreHouseholds }

pub fn Visit.served(self) -> Int { @households + @revisits.sum(revisit => revisit.households) }

// The lanes `first..end`. They're worked in order, so `visits[i]` is the visit to lane `first + i`.
pub data Stretch {
  worker: Worker,
  first: Size,
  end: Size,
  visits: List<Visit> = [],
  is_serving: Bool = false,
  handover: Handover? = none,  // None for the stretch that the plan gave.
}

// How a stretch came to its collector. The size is what was taken, before any later split.
pub data Handover {
  from: Text,
  at: Moment,
  lane_count: Size,
  seconds_saved: Int,
  was_owner_absent: Bool,
  was_owner_short_of_time: Bool = false,  // They were on duty, and had late lanes.
}

// The name of the collector whose stretch this is.
pub fn Stretch.holder(self) -> Str {
  // Other claims use this too, so it has its own.
  claim result == @worker.collector.name

  @worker.collector.name
}

pub fn Stretch.first_unfinished(self) -> Int { @first + @visits.size }

pub fn Stretch.first_unbegun(self) -> Int {
  @first_unfinished() + if @is_serving { 1 } else { 0 }
}

pub fn Stretch.has_work(self) -> Bool { @first_unfinished() < @end }

pub type Route { pub readonly lanes: List<Lane>, pub readonly stretches: List<Stretch> }
  // A stretch includes every lane that its collector has begun.
  claim every stretch in @stretches { stretch.first_unbegun() <= stretch.end <= @lanes.size }

  // Every lane, and so every household, belongs to exactly one stretch.
  // allow(slow-guard): a route has only one stretch for each cartful that a helper took.
  claim every lane in 0..@lanes.size {
    @stretches.count(stretch => stretch.first <= lane and lane < stretch.end) == 1
  }

  // No more households are credited than a lane has.
  claim every stretch in @stretches {
    every i, visit in stretch.visits {
      visit.households + visit.revisits.sum(revisit => revisit.households)
        <= @lanes[stretch.first + i].households
    }
  }

  // No cart is recorded to hold more than it can.
  claim every stretch in @stretches { stretch.worker.load <= stretch.worker.collector.cart_kg }

  // The first stretch is the route's own collector's, and every other one was handed over.
  claim @stretches.size >= 1
    and every i, stretch in @stretches { (stretch.handover is none) == (i == 0) }

  // A handover was of one or more of this route's lanes.
  claim every stretch in @stretches {
    if stretch.handover is some(handover) {
      1 <= handover.lane_count <= @lanes.size - stretch.first
    }
  }

  claim every method { keeps_work(old self, self) }

pub Route is Json { is_saved = true }

// No lane is added or lost, a lane that was begun stays with its collector, and no credit changes,
// not even from "own" to "for others". No stretch grows, so one that's finished stays finished.
pub spec fn keeps_work(was: Route, now: Route) -> Bool {
  now.lanes == was.lanes
    and now.stretches.size >= was.stretches.size
    and every i in 0..was.stretches.size { continues(was.stretches[i], now.stretches[i]) }
}

spec fn continues(was: Stretch, now: Stretch) -> Bool {
  now.worker.collector == was.worker.collector
    and now.worker.turn == was.worker.turn
    and now.handover == was.handover
    and now.first == was.first
    and now.end <= was.end
    and now.end >= was.first + was.visits.size + (if was.is_serving { 1 } else { 0 })
    and (not was.is_serving or now.is_serving or now.visits.size > was.visits.size)
    and now.visits.size >= was.visits.size
    and every i in 0..was.visits.size { keeps_credit(was.visits[i], now.visits[i]) }
}

// A finished lane may gain revisits, and that's all.
spec fn keeps_credit(was: Visit, now: Visit) -> Bool {
  now.households == was.households
    and now.finished == was.finished
    and now.revisits.size >= was.revisits.size
    and every i in 0..was.revisits.size { now.revisits[i] == was.revisits[i] }
}

pub table Refusal | message: Str {
  already_serving | "finish this lane first"
  nothing_left    | "you have no lane left to begin"
  not_serving     | "you haven't begun a lane"
  too_many        | "the lane doesn't have that many households"
  overloaded      | "your cart doesn't hold that much"
  no_such_lane    | "there's no such lane"
  lane_unreadable | "there's no such lane in the routes that could be read"
  not_finished    | "that lane isn't finished"
  too_many_more   | "that lane doesn't have that many left to serve"
}

pub fn Route.new(
  owner: Collector,
  start: Place,
  take lanes: List<Lane>,
  now: Moment,
  shift_end: Moment? = none,
) -> Route {
  // The owner holds every lane, and sets out with an empty cart.
  claim result.lanes == old lanes and result.stretches.size == 1
  claim result.stretches[0] == Stretch {
    worker: Worker { collector: owner, turn: 0, place: start, load: 0, since: now, shift_end },
    first: 0,
    end: result.lanes.size,
  }

  worker = Worker { collector: owner, turn: 0, place: start, load: 0, since: now, shift_end }
  stretch = Stretch { worker, first: 0, end: lanes.size }
  Route { lanes, stretches: [stretch] }
}

// The collector that the plan gave this route to, whoever holds its lanes now.
pub fn Route.planned_collector(self) -> read Collector { @stretches[0].worker.collector }

// The lane that the stretch's collector is in, or else the one to go to.
pub fn Route.next_lane(self, stretch: Stretch) -> read Lane? {
  if stretch.has_work() { @lanes[stretch.first_unfinished()] } else { none }
}

pub fn Route.find_lane(self, name: Str) -> Size? {
  var finder = ward.LaneFinder.new(name)
  finder.find_better(@lanes)
}

pub fn Route.begin(edit self, index: Size, now: Moment) {
  require index < @stretches.size
  spec was = (old @stretches)[index]
  claim succeeds == (not was.is_serving and was.first + was.visits.size < was.end)
  claim if fails { self == old self } else { has_begun(old self, self, index, now) }

  edit stretch = @stretches[index]
  if stretch.is_serving { fail Refusal.already_serving }
  if not stretch.has_work() { fail Refusal.nothing_left }

  stretch.is_serving = true
  stretch.worker.place = @lanes[stretch.first_unfinished()].place
  stretch.worker.since = now
}

// Ends the begun lane, and credits `served` households, or all of them if that's none.
pub fn Route.finish(edit self, index: Size, served: Households?, now: Moment) {
  require index < @stretches.size
  spec was = (old @stretches)[index]
  claim succeeds
    == (was.is_serving and (served else 0) <= @lanes[was.first_unfinished()].households)
  claim if fails { self == old self } else { has_finished(old self, self, index, served, now) }

  edit stretch = @stretches[index]
  if not stretch.is_serving { fail Refusal.not_serving }
  lane = @lanes[stretch.first_unfinished()]
  households = served else lane.households
  if households > lane.households { fail Refusal.too_many }

  stretch.visits.push(Visit { households, finished: now })
  stretch.is_serving = false
  stretch.worker.since = now

  // A cart that should have overflowed counts as full until its collector says otherwise. To guess
  // that it was emptied could give them a stretch that doesn't fit.
  stretch.worker.load = min(stretch.worker.load + lane.kg, stretch.worker.collector.cart_kg)
}

// Credits more households of a finished lane to whoever served them, and returns its new count.
pub fn Route.revisit(edit self, lane: Size, revisit: Revisit) -> Int {
  require lane < @lanes.size
  claim succeeds == any stretch in old @stretches {
    stretch.visits.get(lane - stretch.first) is some(visit)
      and count_of(visit) + revisit.households <= @lanes[lane].households
  }

  claim if fails { self == old self } else { has_revisited(old self, self, lane, revisit) }
  claim if succeeds { has_count(self, lane, result) }

  index = @stretches.find_where(stretch => stretch.first <= lane < stretch.first_unfinished())
    else fail Refusal.not_finished
  edit stretch = @stretches[index]
  edit visit = stretch.visits[lane - stretch.first]
  served = visit.served() + revisit.households
  if served > @lanes[lane].households { fail Refusal.too_many_more }

  visit.revisits.push(revisit)
  served
}

pub fn Route.set_load(edit self, index: Size, load: Kilograms) {
  require index < @stretches.size
  claim succeeds == (load <= (old @stretches)[index].worker.collector.cart_kg)
  claim if fails { self == old self } else { has_set_load(old self, self, index, load) }

  edit worker = @stretches[index].worker
  if load > worker.collector.cart_kg { fail Refusal.overloaded }
  worker.load = load
}

pub fn Route.set_shift_end(edit self, index: Size, end: Moment) {
  require index < @stretches.size
  claim has_set_shift_end(old self, self, index, end)

  @stretches[index].worker.shift_end = end
}
