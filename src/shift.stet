// What one collector's process does to the day's files. This file has the process's state, and each
// of its four jobs is a part.
part starting, start_rules, reporting, revisiting, searching, search_rules

import error
import system
import ./choice { Lead }
import ./day { Day, Duty, StillLocked }
import ./route { Offer, Refusal, Revisit, Route, Situation, Stretch, Worker }
import ./turns
import ./ward { Households, Kilograms, Lane, MoreHouseholds, ShiftMinutes }

// A collector on duty. Their present stretch is number `index` of the route of `route_name`.
pub type Shift {
  pub readonly day: Day,
  name: Text,
  _duty: Duty,
  pub readonly route_name: Text,
  index: Size,
  pub readonly route: Route,  // As last read. A helper may have moved the boundary since.
  stretches_seen: Size = 0,   // How many of its stretches `take_losses` has been through.
  pub readonly has_met_unreadable_route: Bool = false,
  warned_of: Set<Text> = Set(),  // The routes that a search couldn't read.
}
  claim is_held_by(@route, @index, @name)

  // A process never leaves a stretch that still has work.
  claim every method {
    @name == old @name
      and if (old self).stretch().has_work() {
        @route_name == old @route_name and @index == old @index
      }
  }

spec fn is_held_by(current: Route, index: Int, name: Str) -> Bool {
  current.stretches.get(index) is some(stretch) and stretch.worker.collector.name == name
}

// Stretch `index` of the route of `route_name`.
type Holding { route_name: Text, index: Size, route: Route } where index < route.stretches.size

fn Holding.worker(self) -> read Worker { @route.stretches[@index].worker }

// Stretches are never removed or renumbered, so this fails only if someone has replaced the file.
fn check_holder(loaded: Route, index: Size, name: Str) {
  if loaded.stretches.get(index)?.worker.collector.name != name {
    fail error.other("{name}'s stretch is missing from its route file")
  }
}

pub fn Shift.stretch(self) -> read Stretch { @route.stretches[@index] }

pub fn Shift.refresh(edit self) {
  loaded = @day.load(@route_name)
  check_holder(loaded, @index, @name)
  @route = loaded
}

// The stretches that helpers have taken from this collector since the last call.
pub fn Shift.take_losses(edit self) -> List<Stretch> {
  var losses = List<Stretch>()
  for index in @stretches_seen..@route.stretches.size {
    if @route.stretches[index].handover?.from == @name { losses.push(@route.stretches[index]) }
  }

  @stretches_seen = @route.stretches.size
  losses
}
