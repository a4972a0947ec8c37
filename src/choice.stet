// Which route a helper goes to next, among those that had a stretch for them when last read.
import ./route { Offer }

// `position` is the route's in the crew.
pub data Lead { route_name: Text, position: Size, offer: Offer, was_passed_over: Bool = false }

// Lower is better.
pub fn Lead.rank(self) -> ((Bool, Int), Int) { (@offer.rank(), @position) }

// Whether to take what this route offers under its lock, or go on to the next best lead. Offers
// change all the time, so a route is passed over a second time only if it has stopped being urgent.
pub fn Lead.accepts(self, fresh: Offer, runner_up: Lead?) -> Bool {
  rival = runner_up else return true
  Lead { ..self, offer: fresh }.rank() <= rival.rank()
    or (@was_passed_over and (fresh.is_urgent() or not @offer.is_urgent()))
}

// The most times that a search may yet read this route.
pub spec fn tries_left(lead: Lead) -> Int {
  if not lead.was_passed_over { 3 } else if lead.offer.is_urgent() { 2 } else { 1 }
}

// Whatever has changed, a helper never takes from an owner who's at work and in time, while they
// know of one who's absent or has late lanes.
pub proof fn urgent_lanes_come_first(chosen: Lead, fresh: Offer, runner_up: Lead) {
  require chosen.rank() <= runner_up.rank() and chosen.accepts(fresh, runner_up)
  require runner_up.offer.is_owner_absent or runner_up.offer.is_owner_short_of_time
  claim fresh.is_owner_absent or fresh.is_owner_short_of_time
}
