// What the claims about the record's numbers mean. None of this is in the built program.
part of tally

type Column = own | for_others | nobody_home | unserved

spec fn amount(credit: Credit, column: Column) -> Int {
  match column {
    :own => credit.own
    :for_others => credit.for_others
    :nobody_home => credit.nobody_home
    :unserved => credit.unserved
  }
}

spec fn cell(tally: Tally, name: Str, column: Column) -> Int {
  if tally.by_name.get(name) is some(credit) { amount(credit, column) } else { 0 }
}

spec fn counted(credit: Credit) -> Int {
  credit.own + credit.for_others + credit.nobody_home + credit.unserved
}

// In each column, the collectors' rows add up to the total.
spec fn rows_add_up(tally: Tally) -> Bool {
  rows = tally.by_name.values()
  tally.total.own == rows.sum(row => row.own)
    and tally.total.for_others == rows.sum(row => row.for_others)
    and tally.total.nobody_home == rows.sum(row => row.nobody_home)
    and tally.total.unserved == rows.sum(row => row.unserved)
}

spec fn households_in(lanes: [Lane]) -> Int { lanes.sum(lane => lane.households) }

spec fn held(lanes: [Lane], stretch: Stretch) -> Int {
  if stretch.first <= stretch.end <= lanes.size {
    households_in(lanes[stretch.first..stretch.end])
  } else {
    0
  }
}

spec fn share(route: Route, stretches: [Stretch], name: Str, column: Column) -> Int {
  stretches.sum(stretch => due_to(route, stretch, name, column))
}

// What a stretch adds to this collector's row, whether or not it's theirs.
spec fn due_to(route: Route, stretch: Stretch, name: Str, column: Column) -> Int {
  revisited = stretch.visits.sum(visit => revisited_by(visit.revisits, name))
  credited(route, name, revisited, column)
    + if stretch.holder() == name { due(route, stretch, column) } else { 0 }
}

spec fn revisited_by(revisits: [Revisit], name: Str) -> Int {
  revisits.sum(revisit => if revisit.by_name == name { revisit.households } else { 0 })
}

// What a column gains from households that this collector served on this route.
spec fn credited(route: Route, name: Str, served: Int, column: Column) -> Int {
  if column == (if is_planned_for(route, name) { :own } else { :for_others }) { served } else { 0 }
}

// A new day gives each route's first stretch to the collector that it's named for, and no save
// changes whose a stretch is.
spec fn is_planned_for(route: Route, name: Str) -> Bool {
  route.stretches.first()?.holder() == name
}

// All that this collector has served on this route, in whichever stretches, and by revisits.
spec fn served_by(route: Route, name: Str) -> Int {
  route.stretches.sum(stretch => {
    is_holder = stretch.holder() == name
    stretch.visits.sum(visit => revisited_by(visit.revisits, name))
      + if is_holder { stretch.visits.sum(visit => visit.households) } else { 0 }
  })
}

spec fn due(route: Route, stretch: Stretch, column: Column) -> Int {
  next = stretch.first + stretch.visits.size
  if not (next <= stretch.end <= route.lanes.size) { return 0 }
  served = stretch.visits.sum(visit => visit.households)
  is_own = is_planned_for(route, stretch.holder())
  match column {
    :own => if is_own { served } else { 0 }
    :for_others => if is_own { 0 } else { served }
    :nobody_home =>
      households_in(route.lanes[stretch.first..next]) - stretch.visits.sum(visit => count_of(visit))
    :unserved => households_in(route.lanes[next..stretch.end])
  }
}

// The totals don't add up by way of a negative number, as they would if a credit were too large.
pub proof fn nothing_due_is_negative(route: Route, index: Size) {
  require index < route.stretches.size
  claim every column: Column { due(route, route.stretches[index], column) >= 0 }
}

proof fn only_the_planned_collector_has_own(route: Route) {
  claim every name: Text {
    share(route, route.stretches, name, :own)
      == if is_planned_for(route, name) { served_by(route, name) } else { 0 }
  }
}

// The households of the first `count` lanes that are in this stretch.
spec fn held_before(lanes: [Lane], stretch: Stretch, count: Int) -> Int {
  end = min(stretch.end, count)
  if stretch.first <= end <= lanes.size { households_in(lanes[stretch.first..end]) } else { 0 }
}

proof fn stretches_hold_every_household(route: Route) {
  claim route.stretches.sum(stretch => held(route.lanes, stretch)) == households_in(route.lanes)

  stretches_hold_first_lanes(route, route.lanes.size)
}

proof fn stretches_hold_first_lanes(route: Route, count: Int) {
  require 0 <= count <= route.lanes.size
  claim route.stretches.sum(stretch => held_before(route.lanes, stretch, count))
    == households_in(route.lanes[..count])

  if count > 0 {
    stretches_hold_first_lanes(route, count - 1)
    one_more_lane(route.lanes, route.stretches, count - 1)
  }
}

// A lane's households are added once for each stretch that has it.
proof fn one_more_lane(lanes: [Lane], stretches: [Stretch], lane: Int) {
  require 0 <= lane < lanes.size
  claim stretches.sum(stretch => held_before(lanes, stretch, lane + 1))
    == stretches.sum(stretch => held_before(lanes, stretch, lane))
      + lanes[lane].households * stretches.count(
        stretch => stretch.first <= lane and lane < stretch.end
      )
}
