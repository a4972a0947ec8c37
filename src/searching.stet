// A helper's search of all the routes for a stretch to take.
part of shift

// A lock is held for one save. A helper who has seen none for this long tries the next route.
const patience = 2s

// Where routes give different reasons for having no stretch, the first of these is told.
pub type Search =
  | taken
  | locked_out  // There may be one, but its route stayed locked.
  | needs_room  // There would be a stretch to take once the cart was emptied.
  | unreadable  // There may be one in a route that couldn't be read.
  | needs_time  // There would be one if the cart were empty and the shift had no end.
  | nothing

fn first_of(a: Search, b: Search) -> Search {
  if Int(a) <= Int(b) { a } else { b }
}

// Looks through the routes once without locking them, and then settles with the most promising
// owner. If that offer has fallen behind another meanwhile, it goes on to that one.
pub fn Shift.look_for_stretch(edit self) -> Search {
  // A stretch never grows, so one that's finished in an old copy of the route is still finished.
  require not @stretch().has_work()

  // It takes one stretch at most, and doesn't hide a save that failed.
  claim before Day.save(_, _, _, _) { Day.save never called }
  claim if succeeds { Day.save never failed }

  // However the clock and the rest of the crew move meanwhile, it reads each route once in the
  // survey, and three more times at most (`choice.reads_left`).
  claim Day.load.calls.size <= 4 * (old self).day.crew().size

  // It gives up only once every route has been ruled out.
  spec helper = (old self).stretch().worker
  claim if succeeds {
    Day.save returned _
      or every name in (old self).day.crew() { is_ruled_out(name, helper) or was_turned_away(name) }
  }

  var (leads, otherwise) = @survey()
  while leads.find_min_by(lead => lead.rank()) is some(best) {
    invariant Day.save never called and not @stretch().has_work()
    invariant Day.load.calls.size + leads.sum(lead => choice.reads_left(lead))
      <= 4 * (old self).day.crew().size

    invariant every name in (old self).day.crew() {
      is_ruled_out(name, helper)
        or was_turned_away(name)
        or leads.any(lead => lead.route_name == name)
    }

    chosen = leads.remove(best)
    runner_up = leads.min_by(lead => lead.rank())
    match @settle(chosen, runner_up) {
      :taken => return :taken
      :queued => leads.push(chosen)
      :passed_over(offer) => leads.push(Lead { ..chosen, offer, was_passed_over: true })
      :lacks(reason) => otherwise = first_of(otherwise, reason)
    }
  }

  otherwise
}

// The routes that have an offer, and what to tell the collector of the others.
fn Shift.survey(edit self) -> (List<Lead>, Search) {
  helper = @stretch().worker
  var leads = List<Lead>(), otherwise = Search.nothing
  for row_in_crew, route_name in @day.crew() {
    // Each route so far is a lead, unless it has been ruled out.
    invariant every name in @day.crew()[..row_in_crew] {
      is_ruled_out(name, helper) or leads.any(lead => lead.route_name == name)
    }

    loaded = read_route(@day, route_name, :searching, @name) catch unreadable {
      unreadable.warn(@day, edit @warned_of)
      otherwise = first_of(otherwise, :unreadable)
      continue
    }

    situation = @day.situation(loaded)
    if loaded.best_offer(helper, situation) is some(offer) {
      leads.push(Lead { route_name, row_in_crew, offer })
    } else {
      otherwise = first_of(otherwise, why_no_offer(loaded, helper, situation))
    }
  }

  (leads, otherwise)
}

fn why_no_offer(current: Route, helper: Worker, situation: Situation) -> Search {
  proved require current.best_offer(helper, situation) is none

  if current.best_offer(helper.unloaded(), situation) is not none { return :needs_room }
  if helper.shift_end is none { return :nothing }
  unhindered = Worker { ..helper, load: 0, shift_end: none }
  if current.best_offer(unhindered, situation) is none { :nothing } else { :needs_time }
}

// What came of going to one route for its stretch.
type Settlement =
  | taken
  | queued              // Its lock stayed busy, but isn't stuck, since others saved it meanwhile.
  | passed_over(Offer)  // It has this offer now, which has fallen behind another route's.
  | lacks(Search)       // It's ruled out, for this reason.

// The clock, the owner or another helper may have moved first, so the boundary is worked out
// afresh.
fn Shift.settle(edit self, chosen: Lead, runner_up: Lead?) -> Settlement {
  proved require not @stretch().has_work()

  // A stretch goes only to this collector, with the load, place and shift of their finished one.
  claim before Day.save(_, _, now, _) {
    last Day.load returned was
      and now.stretches.size == was.stretches.size + 1
      and route.carries_over((old self).stretch().worker, now)
  }

  // It's from the route that they chose, on terms that they accept.
  claim before Day.save(_, name, now, _) {
    name == chosen.route_name
      and last Route.split returned some(offer)
      and chosen.accepts(offer, runner_up)
      and now.stretches.last() is some(given)
      and (given.first, given.end) == (offer.cut, offer.end)
      and given.handover?.was_owner_absent == offer.is_owner_absent
      and given.handover?.was_owner_short_of_time == offer.is_owner_short_of_time
  }

  // From then on, the process follows the new stretch, and the route's earlier splits aren't news.
  claim if succeeds and result is :taken {
    Day.save(name: @holding.route_name, changed: @holding.route) returned _
      and @holding.index == @holding.route.stretches.size - 1
      and @stretches_seen == @holding.route.stretches.size
  }

  // Otherwise nothing has changed, unless a file failed, which ends the process.
  claim if succeeds and result is not :taken { Day.save never called and @holding == old @holding }

  // A helper is turned away only if the route stays locked, or has nothing for them.
  claim if succeeds and result is :queued | :lacks(_) {
    is_ruled_out(chosen.route_name, (old self).stretch().worker)
  }

  // A helper is given one stretch at a time.
  claim before Day.save(_, _, _, _) { Day.save never called }

  // Their stretch may be finished only because of someone else's split. If a power cut undid that
  // one and kept this one, they'd have two.
  claim before Day.save(_, _, _, _) { Day.sync_routes returned _ }

  stamp = @day.stamp(chosen.route_name)
  @day.sync_routes()
  helper = @stretch().worker
  var settlement = Settlement.taken
  settled = @day.change(chosen.route_name, patience, (edit locked) => {
    situation = @day.situation(locked)
    var divided = copy locked
    match divided.split(helper, situation) {
      some(offer) if chosen.accepts(offer, runner_up) => locked = divided
      some(offer) => settlement = :passed_over(offer)
      none => settlement = :lacks(why_no_offer(locked, helper, situation))
    }
  }) catch StillLocked(_) {
    return if @day.stamp(chosen.route_name) != stamp { :queued } else { :lacks(:locked_out) }
  }

  if settlement is not :taken { return settlement }

  @stretches_seen = settled.stretches.size
  index = settled.stretches.size - 1
  @holding = Holding { route_name: chosen.route_name, index, route: settled }
  :taken
}
