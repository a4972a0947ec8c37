// The numbers in the day's record.
part tally_rules

import ./route { Revisit, Route, Stretch, count_of }
import ./ward { Lane }

// Households by what became of them.
pub data Credit { own: Int = 0, for_others: Int = 0, nobody_home: Int = 0, unserved: Int = 0 }

pub data Tally { by_name: Map<Text, Credit>, total: Credit }

fn Credit.add_served(edit self, route: Route, name: Str, served: Int) {
  if name == route.planned_collector().name { @own += served } else { @for_others += served }
}

// Households that were revisited are no longer "nobody home", but this credits them to nobody.
fn Credit.add(edit self, route: Route, stretch: Stretch) {
  claim every column: Column {
    amount(self, column) == amount(old self, column) + due(route, stretch, column)
  }

  @add_served(route, stretch.holder(), stretch.visits.sum(visit => visit.households))

  next = stretch.first_unfinished()
  served = stretch.visits.sum(visit => visit.served())
  @nobody_home += route.lanes[stretch.first..next].sum(lane => lane.households) - served
  @unserved += route.lanes[next..stretch.end].sum(lane => lane.households)
}

fn Tally.new(crew: [Text]) -> Tally {
  claim result.total == Credit {} and every _, row in result.by_name { row == Credit {} }

  Tally { by_name: Map.of(crew, name => (name, Credit {})), total: Credit {} }
}

// Each revisit is credited to whoever made it.
fn Tally.add_revisits(edit self, route: Route, revisits: [Revisit]) {
  claim counted(@total) == counted(old @total) + revisits.sum(revisit => revisit.households)
  claim if rows_add_up(old self) { rows_add_up(self) }
  claim every name: Text {
    every column: Column {
      cell(self, name, column)
        == cell(old self, name, column)
          + credited(route, name, revisited_by(revisits, name), column)
    }
  }

  for done, revisit in revisits {
    invariant every name: Text {
      every column: Column {
        cell(self, name, column)
          == cell(old self, name, column)
            + credited(route, name, revisited_by(revisits[..done], name), column)
      }
    }

    Revisit { by_name, households } = revisit
    @by_name.get_or_insert(by_name, Credit {}).add_served(route, by_name, households)
    @total.add_served(route, by_name, households)
  }
}

fn Tally.add_stretch(edit self, route: Route, stretch: Stretch) {
  proved require stretch.first_unfinished() <= stretch.end <= route.lanes.size
  claim counted(@total) == counted(old @total) + held(route.lanes, stretch)
  claim if rows_add_up(old self) { rows_add_up(self) }
  claim every name: Text {
    every column: Column {
      cell(self, name, column)
        == cell(old self, name, column) + due_to(route, stretch, name, column)
    }
  }

  @by_name.get_or_insert(stretch.holder(), Credit {}).add(route, stretch)
  @total.add(route, stretch)

  spec before = self
  for done, visit in stretch.visits {
    invariant counted(@total)
      == counted(before.total)
        + stretch.visits[..done].sum(each => count_of(each))
        - stretch.visits[..done].sum(each => each.households)
    invariant if rows_add_up(old self) { rows_add_up(self) }
    invariant every name: Text {
      every column: Column {
        revisited = stretch.visits[..done].sum(each => revisited_by(each.revisits, name))
        cell(self, name, column)
          == cell(before, name, column) + credited(route, name, revisited, column)
      }
    }

    @add_revisits(route, visit.revisits)
  }
}

fn Tally.add(edit self, route: Route) {
  claim counted(@total) == counted(old @total) + households_in(route.lanes)
  claim if rows_add_up(old self) { rows_add_up(self) }
  claim every name: Text {
    every column: Column {
      cell(self, name, column)
        == cell(old self, name, column) + share(route, route.stretches, name, column)
    }
  }

  for done, stretch in route.stretches {
    invariant counted(@total)
      == counted(old @total) + route.stretches[..done].sum(each => held(route.lanes, each))
    invariant every name: Text {
      every column: Column {
        cell(self, name, column)
          == cell(old self, name, column) + share(route, route.stretches[..done], name, column)
      }
    }

    @add_stretch(route, stretch)
  }

  proof stretches_hold_every_household(route)
}

pub fn of(routes: Map<Text, Route>) -> Tally {
  // Every household of the plan is counted once.
  claim counted(result.total) == routes.values().sum(route => households_in(route.lanes))

  // A collector's row has what's due from their own stretches and revisits, and nothing else.
  claim every name: Text {
    every column: Column {
      cell(result, name, column)
        == routes.values().sum(route => share(route, route.stretches, name, column))
    }
  }

  // A collector's "own" is all that they served on the route of their name, and nothing else.
  spec is_as_planned = every name, route in routes { is_planned_for(route, name) }
  claim if is_as_planned {
    every name, route in routes { cell(result, name, :own) == served_by(route, name) }
  }

  claim rows_add_up(result)

  var tally = Tally.new(routes.keys())
  for _, route in routes {
    invariant rows_add_up(tally)
    invariant every name: Text {
      every column: Column {
        cell(tally, name, column)
            + _rest.entry_list().sum(left => share(left.value, left.value.stretches, name, column))
          == routes.values().sum(each => share(each, each.stretches, name, column))
      }
    }

    invariant if is_as_planned {
      every name, planned in routes {
        cell(tally, name, :own) == if _rest.has(name) { 0 } else { served_by(planned, name) }
      }
    }

    proof only_the_planned_collector_has_own(route)
    tally.add(route)
  }

  tally
}
