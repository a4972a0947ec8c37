// Which route a helper goes to next, among those that had a stretch for them when last read.
import ./route { Offer, Rank }

// A route, and what it offered when it was last read.
pub data Lead { route_name: Text, row_in_crew: Size, offer: Offer, was_passed_over: Bool = false }

// Lower is better. A tie between offers goes to the route that comes first in the crew.
pub fn Lead.rank(self) -> (Rank, Size) { (@offer.rank(), @row_in_crew) }

// Whether to take the `fresh` offer that this route has under its lock, or go on to the next best.
pub fn Lead.accepts(self, fresh: Offer, runner_up: Lead?) -> Bool {
  rival = runner_up else return true
  has_fallen_behind = Lead { ..self, offer: fresh }.rank() > rival.rank()
  not (has_fallen_behind and @may_be_passed_over(fresh))
}

// Offers change all the time, so a helper who always went on to a better one might never settle.
// A route is passed over a second time only if it has stopped being urgent.
fn Lead.may_be_passed_over(self, fresh: Offer) -> Bool {
  not @was_passed_over or (@offer.is_urgent() and not fresh.is_urgent())
}

// The most times that a search may yet read this route under its lock: once each time that it's
// passed over, and once more to take its offer or rule it out.
pub spec fn reads_left(lead: Lead) -> Int {
  first_pass = if lead.was_passed_over { 0 } else { 1 }

  // An offer that isn't urgent now may be by its first pass, and can then stop being so.
  second_pass = if lead.offer.is_urgent() or not lead.was_passed_over { 1 } else { 0 }
  first_pass + second_pass + 1
}

// Whatever has changed, a helper never takes from an owner who's at work and in time, while they
// know of one who's absent or has late lanes.
pub proof fn urgent_lanes_come_first(chosen: Lead, fresh: Offer, runner_up: Lead) {
  require chosen.rank() <= runner_up.rank() and chosen.accepts(fresh, runner_up)
  require runner_up.offer.is_owner_absent or runner_up.offer.is_owner_short_of_time
  claim fresh.is_owner_absent or fresh.is_owner_short_of_time
}
