// What one collector's process does to the day's files. This file has the process's state, and each
// of its four jobs is a part.
part starting, start_rules, reporting, revisiting, searching, search_rules, reading

import error
import ./choice { Lead }
import ./day { Day, Duty, StillLocked }
import ./route { Offer, Refusal, Revisit, Route, Situation, Stretch, Worker }
import ./turns
import ./ward { Households, Kilograms, Lane, LaneFinder, MoreHouseholds, ShiftMinutes }

// Stretch `index` of the route of `route_name`, as that was last read. A helper may have moved the
// boundary since.
pub data Holding { route_name: Text, index: Size, route: Route } where index < route.stretches.size

fn Holding.stretch(self) -> read Stretch { @route.stretches[@index] }

// A collector on duty.
pub type Shift {
  pub readonly day: Day,
  pub readonly name: Text,
  _duty: Duty,
  pub readonly holding: Holding,  // Their present stretch.
  stretches_seen: Size = 0,  // How many of its route's stretches `take_losses` has been through.
  warned_of: Set<Text> = Set(),  // The unreadable routes that they've been warned of.
}
  claim is_held_by(@holding.route, @holding.index, @name)

  // A process never leaves a stretch that still has work.
  claim every method {
    @name == old @name
      and if (old self).stretch().has_work() {
        @holding.route_name == old @holding.route_name and @holding.index == old @holding.index
      }
  }

spec fn is_held_by(current: Route, index: Int, name: Str) -> Bool {
  current.stretches.get(index) is some(stretch) and stretch.holder() == name
}

// Stretches are never removed or renumbered, so this fails only if someone has replaced the file.
fn check_holder(loaded: Route, index: Size, name: Str) {
  if loaded.stretches.get(index)?.holder() != name {
    fail error.other("{name}'s stretch is missing from its route file")
  }
}

pub fn Shift.stretch(self) -> read Stretch { @holding.stretch() }

pub fn Shift.refresh(edit self) {
  loaded = @day.load(@holding.route_name)
  check_holder(loaded, @holding.index, @name)
  @holding.route = loaded
}

// The stretches that helpers have taken from this collector since the last call.
pub fn Shift.take_losses(edit self) -> List<Stretch> {
  stretches = @holding.route.stretches
  var losses = List<Stretch>()
  for index in @stretches_seen..stretches.size {
    if stretches[index].handover?.from == @name { losses.push(stretches[index]) }
  }

  @stretches_seen = stretches.size
  losses
}
