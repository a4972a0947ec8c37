// What one collector's process does to the day's files.
part search_rules, start_rules

import error
import system
import ./choice { Lead }
import ./day { Day, Duty, StillLocked }
import ./route { Offer, Refusal, Revisit, Route, Situation, Stretch, Worker }
import ./turns
import ./ward { Households, Kilograms, Lane, MoreHouseholds, ShiftMinutes }

// A lock is held for one save. A helper who has seen none for this long tries the next route.
const patience = 2s

// A collector on duty. Their present stretch is number `index` of the route of `route_name`.
pub type Shift {
  pub readonly day: Day,
  name: Text,
  _duty: Duty,
  pub readonly route_name: Text,
  index: Size,
  pub readonly route: Route,  // As last read. A helper may have moved the boundary since.
  stretches_seen: Size = 0,   // How many of its stretches `take_losses` has been through.
  pub readonly has_met_unreadable_route: Bool = false,
  warned_of: Set<Text> = Set(),  // The routes that a search couldn't read.
}
  claim is_held_by(@route, @index, @name)

  // A process never leaves a stretch that still has work.
  claim every method {
    @name == old @name
      and if (old self).stretch().has_work() {
        @route_name == old @route_name and @index == old @index
      }
  }

spec fn is_held_by(current: Route, index: Int, name: Str) -> Bool {
  current.stretches.get(index) is some(stretch) and stretch.worker.collector.name == name
}

pub type Report = begin | done(Households?) | cart(Kilograms) | stay(ShiftMinutes)

// The report is all that has changed, and it's recorded against stretch `index`.
spec fn records(report: Report, was: Route, now: Route, index: Int) -> Bool {
  stretch = now.stretches.get(index) else return false
  match report {
    :begin => route.has_begun(was, now, index, stretch.worker.since)
    :done(served) => route.has_finished(was, now, index, served, stretch.worker.since)
    :cart(load) => route.has_set_load(was, now, index, load)
    :stay(_) =>
      stretch.worker.shift_end is some(end) and route.has_set_shift_end(was, now, index, end)
  }
}

// Goes on duty, and carries on from wherever this collector's last process stopped.
pub fn start(take today: Day, name: Str) -> Shift {
  // A process acts for the collector whose duty lock it took before it read anything.
  claim before Day.load(_, _) { Day.report_for_duty(name: name) returned _ }
  claim if succeeds { result.name == name }

  // It follows a stretch that has work, which can only be the latest, or else it reads every route
  // and finds the latest.
  claim if succeeds {
    result.stretch().has_work()
      or ((every member in result.day.crew() { Day.load(name: member) returned _ })
        and every Day.load returned loaded { turns.is_latest_in(loaded, result.stretch().worker) })
  }

  duty = today.report_for_duty(name)
  Holding { route_name, index, route: loaded } = find_present_stretch(today, name)
  stretches_seen = loaded.stretches.size
  Shift { day: today, name, _duty: duty, route_name, index, route: loaded, stretches_seen }
}

// Stretch `index` of the route of `route_name`.
type Holding { route_name: Text, index: Size, route: Route } where index < route.stretches.size

fn Holding.worker(self) -> read Worker { @route.stretches[@index].worker }

// The stretch where this collector has work, or else their latest. Only the holder of their duty
// lock gives them a stretch, so none appears during this.
fn find_present_stretch(today: Day, name: Str) -> Holding {
  claim if succeeds { is_held_by(result.route, result.index, name) }

  // No failure keeps them from work that's in a route that can be read.
  claim (succeeds and result.route.stretches[result.index].has_work())
    or ((every member in today.crew() { Day.load(name: member) called }) and has_seen_no_work(name))

  // It's a finished stretch only if every route was read, and none has a later one.
  claim if succeeds and not result.route.stretches[result.index].has_work() {
    (every member in today.crew() { Day.load(name: member) returned _ })
      and every Day.load returned loaded { is_latest_in(loaded, result, name) }
  }

  var latest: Holding? = none, failure: error.Error? = none
  own_first = ["{name}"] + today.crew().filter(other => other != name)
  prove every member in today.crew() { own_first.has(member) }
  for done, route_name in own_first {
    invariant every tried in own_first[..done] {
      Day.load(name: tried) called and (failure is not none or Day.load(name: tried) returned _)
    }

    invariant has_seen_no_work(name)
    invariant if latest is some(held) { is_held_by(held.route, held.index, name) }
    invariant every Day.load returned earlier {
      failure is not none or is_latest_in(earlier, latest, name)
    }

    loaded = {
      found = today.load(route_name)
      if route_name == name { check_holder(found, 0, name) }
      found
    } catch e {
      if failure is none { failure = error.other("{e}") }
      continue
    }

    spec before = latest
    for index, stretch in loaded.stretches {
      invariant if latest is some(held) { is_held_by(held.route, held.index, name) }
      invariant turn_of(latest) >= turn_of(before)
      invariant every passed in loaded.stretches[..index] {
        passed.worker.collector.name != name
          or (not passed.has_work() and passed.worker.turn <= turn_of(latest))
      }

      if stretch.worker.collector.name != name { continue }
      if stretch.has_work() { return Holding { route_name, index, route: loaded } }
      if latest is some(rival) and rival.worker().turn >= stretch.worker.turn { continue }
      latest = Holding { route_name, index, route: loaded }
    }
  }

  // They may have work in a route that couldn't be read, and a search would then give them more.
  if failure is some(first) { fail first }
  latest else panic("a collector's own route has a stretch of theirs")
}

// Stretches are never removed or renumbered, so this fails only if someone has replaced the file.
fn check_holder(loaded: Route, index: Size, name: Str) {
  if loaded.stretches.get(index)?.worker.collector.name != name {
    fail error.other("{name}'s stretch is missing from its route file")
  }
}

pub fn Shift.stretch(self) -> read Stretch { @route.stretches[@index] }

// Fails with a `route.Refusal` if the report doesn't suit the route as it is now.
pub fn Shift.report(edit self, report: Report) {
  // What's saved is just what this collector reported, and goes to a stretch of their own.
  claim before Day.save(_, route_name, now, _) {
    route_name == old @route_name
      and last Day.load(_, route_name) returned was
      and is_held_by(was, old @index, old @name)
      and records(report, was, now, old @index)
  }

  // A lane is begun or finished at the time on the day's clock.
  claim before Day.save(_, _, now, _) {
    report is :cart(_) | :stay(_)
      or (last Day.now returned at and now.stretches.get(old @index)?.worker.since == at)
  }

  // A shift's new end is counted from that time too.
  claim before Day.save(_, _, now, _) {
    if report is :stay(minutes) {
      last Day.now returned at
        and now.stretches.get(old @index)?.worker.shift_end == at + minutes * 1m
    }
  }

  // A report that's accepted has been recorded.
  claim if succeeds {
    last Day.load returned was and records(report, was, @route, @index)
  }

  // It saves once at most, and doesn't hide a save that failed.
  claim before Day.save(_, _, _, _) { Day.save never called }
  claim if succeeds { Day.save never failed }
  claim if fails route.Refusal { Day.save never called }

  @route = @day.change(@route_name, forever, (edit locked) => {
    check_holder(locked, @index, @name)
    match report {
      :begin => locked.begin(@index, @day.now())
      :done(served) => locked.finish(@index, served, @day.now())
      :cart(load) => locked.set_load(@index, load)
      :stay(minutes) => locked.set_shift_end(@index, @day.now() + minutes * 1m)
    }
  })
}

// Reports more households of a finished lane, on any route, and returns the lane and its new count.
// Fails with a `route.Refusal` if there's no such lane, or the report doesn't suit it.
pub fn Shift.revisit(edit self, lane_name: Str, households: MoreHouseholds) -> (Lane, Int) {
  spec made = Revisit { by_name: old @name, households }

  // What's saved is just what this collector reported, in their name, against the lane they named.
  claim before Day.save(_, route_name, now, _) {
    last Day.load(_, route_name) returned was
      and last Route.find_lane(was, lane_name) returned some(lane)
      and route.has_revisited(was, now, lane, made)
  }

  // The count that they're told has been saved.
  claim if succeeds {
    last Day.save(_, _, now, _) returned _
      and last Route.find_lane(_, lane_name) returned some(lane)
      and now.lanes.get(lane) == result.0
      and route.has_count(now, lane, result.1)
  }

  // It saves once at most, and doesn't hide a save that failed.
  claim before Day.save(_, _, _, _) { Day.save never called }
  claim if succeeds { Day.save never failed }
  claim if fails Refusal { Day.save never called }

  route_name = @find_route_of(lane_name)
  var lane: Size = 0, served = 0
  saved = @day.change(route_name, forever, (edit locked) => {
    lane = locked.find_lane(lane_name) else fail Refusal.no_such_lane
    served = locked.revisit(lane, Revisit { by_name: @name, households })
  })

  (saved.lanes[lane], served)
}

// This needs no lock, since a lane never leaves its route. No two lanes of a day share a spelling,
// so a route that can't be read matters only if no other has the lane.
fn Shift.find_route_of(edit self, lane_name: Str) -> Text {
  var failures = List<Text>(), spelled_otherwise: Text? = none
  for name in [@route_name] + @day.crew().filter(other => other != @route_name) {
    loaded = {
      found = @day.load(name)
      check_holder(found, 0, name)
      found
    } catch e {
      failures.push("{e}")
      continue
    }

    lane = loaded.find_lane(lane_name) else continue
    if loaded.lanes[lane].is_spelled(lane_name) { return name }
    if spelled_otherwise is none { spelled_otherwise = name }
  }

  if spelled_otherwise is some(route_name) { return route_name }
  if failures.is_empty() { fail Refusal.no_such_lane }
  for failure in failures {
    Log.line("rounds: passing over a route: {system.unquoted_line(failure)}")
  }

  @has_met_unreadable_route = true
  fail Refusal.lane_unreadable
}

pub fn Shift.refresh(edit self) {
  loaded = @day.load(@route_name)
  check_holder(loaded, @index, @name)
  @route = loaded
}

// The stretches that helpers have taken from this collector since the last call.
pub fn Shift.take_losses(edit self) -> List<Stretch> {
  var losses = List<Stretch>()
  for index in @stretches_seen..@route.stretches.size {
    if @route.stretches[index].handover?.from == @name { losses.push(@route.stretches[index]) }
  }

  @stretches_seen = @route.stretches.size
  losses
}

// Where routes give different reasons for having no stretch, the first of these is told.
pub type Search =
  | taken
  | locked_out  // There may be one, but its route stayed locked.
  | needs_room  // There would be a stretch to take once the cart was emptied.
  | unreadable  // There may be one in a route that couldn't be read.
  | needs_time  // There would be one if the cart were empty and the shift had no end.
  | nothing

fn first_of(a: Search, b: Search) -> Search {
  if Int(a) <= Int(b) { a } else { b }
}

// Looks through the routes once without locking them, and then settles with the most promising
// owner. If that offer has fallen behind another meanwhile, it goes on to that one.
pub fn Shift.look_for_stretch(edit self) -> Search {
  // A stretch never grows, so one that's finished in an old copy of the route is still finished.
  require not @stretch().has_work()

  // It takes one stretch at most, and doesn't hide a save that failed.
  claim before Day.save(_, _, _, _) { Day.save never called }
  claim if succeeds { Day.save never failed }

  // However the clock and the rest of the crew move meanwhile, its work is a few reads of each
  // route.
  claim Day.load.calls.size <= 4 * (old self).day.crew().size

  // It gives up only once every route has been ruled out.
  spec helper = (old self).stretch().worker
  claim if succeeds {
    Day.save returned _
      or every name in (old self).day.crew() { is_ruled_out(name, helper) or was_turned_away(name) }
  }

  var (leads, otherwise) = @survey()
  while leads.find_min_by(lead => lead.rank()) is some(best) {
    invariant Day.save never called and not @stretch().has_work()
    invariant Day.load.calls.size + leads.sum(lead => choice.tries_left(lead))
      <= 4 * (old self).day.crew().size

    invariant every name in (old self).day.crew() {
      is_ruled_out(name, helper)
        or was_turned_away(name)
        or leads.any(lead => lead.route_name == name)
    }

    chosen = leads.remove(best)
    runner_up = leads.min_by(lead => lead.rank())
    stamp = @day.stamp(chosen.route_name)
    settlement = @settle(chosen, runner_up) catch StillLocked(_) {
      // If the route has been saved meanwhile, the lock isn't stuck. There's a queue for it.
      if @day.stamp(chosen.route_name) != stamp {
        leads.push(chosen)
        continue
      }

      Settlement.lacks(:locked_out)
    }

    match settlement {
      :taken => return :taken
      :passed_over(offer) => leads.push(Lead { ..chosen, offer, was_passed_over: true })
      :lacks(reason) => otherwise = first_of(otherwise, reason)
    }
  }

  otherwise
}

// The routes that have an offer, and what to tell the collector of the others.
fn Shift.survey(edit self) -> (List<Lead>, Search) {
  helper = @stretch().worker
  var leads = List<Lead>(), otherwise = Search.nothing
  for position, route_name in @day.crew() {
    // Each route so far is a lead, unless it has been ruled out.
    invariant every name in @day.crew()[..position] {
      is_ruled_out(name, helper) or leads.any(lead => lead.route_name == name)
    }

    loaded = @day.load(route_name) catch e {
      // A rehearsing collector searches again and again as they wait, so they're warned only once.
      if @warned_of.add(route_name) or not @day.is_rehearsal() {
        Log.line("rounds: passing over a route: {e}")
      }

      @has_met_unreadable_route = true
      otherwise = first_of(otherwise, :unreadable)
      continue
    }

    situation = @day.situation(loaded)
    if loaded.best_offer(helper, situation) is some(offer) {
      leads.push(Lead { route_name, position, offer })
    } else {
      otherwise = first_of(otherwise, why_no_offer(loaded, helper, situation))
    }
  }

  (leads, otherwise)
}

fn why_no_offer(current: Route, helper: Worker, situation: Situation) -> Search {
  proved require current.best_offer(helper, situation) is none

  if current.best_offer(helper.unloaded(), situation) is not none { return :needs_room }
  if helper.shift_end is none { return :nothing }
  unhindered = Worker { ..helper, load: 0, shift_end: none }
  if current.best_offer(unhindered, situation) is none { :nothing } else { :needs_time }
}

type Settlement = taken | passed_over(Offer) | lacks(Search)

// The clock, the owner or another helper may have moved first, so the boundary is worked out
// afresh.
fn Shift.settle(edit self, chosen: Lead, runner_up: Lead?) -> Settlement {
  proved require not @stretch().has_work()

  // A stretch goes only to this collector, with the load, place and shift of their finished one.
  claim before Day.save(_, _, now, _) {
    last Day.load returned was
      and now.stretches.size == was.stretches.size + 1
      and route.carries_over((old self).stretch().worker, now)
  }

  // It's from the route that they chose, on terms that they accept.
  claim before Day.save(_, name, now, _) {
    name == chosen.route_name
      and last Route.split returned some(offer)
      and chosen.accepts(offer, runner_up)
      and now.stretches.last() is some(given)
      and (given.first, given.end) == (offer.cut, offer.end)
      and given.handover?.was_owner_absent == offer.is_owner_absent
      and given.handover?.was_owner_short_of_time == offer.is_owner_short_of_time
  }

  // From then on, the process follows the new stretch, and the route's earlier splits aren't news.
  claim if succeeds and result is :taken {
    Day.save(name: @route_name, changed: @route) returned _
      and @index == @route.stretches.size - 1
      and @stretches_seen == @route.stretches.size
  }

  // Otherwise nothing has changed, unless a file failed, which ends the process.
  claim if fails StillLocked or (succeeds and result is not :taken) {
    Day.save never called
      and @route_name == old @route_name
      and @index == old @index
      and @route == old @route
  }

  // A helper is turned away only if the route stays locked, or has nothing for them.
  claim if fails StillLocked or (succeeds and result is :lacks(_)) {
    is_ruled_out(chosen.route_name, (old self).stretch().worker)
  }

  // A helper is given one stretch at a time.
  claim before Day.save(_, _, _, _) { Day.save never called }

  // Their stretch may be finished only because of someone else's split. If a power cut undid that
  // one and kept this one, they'd have two.
  claim before Day.save(_, _, _, _) { Day.sync_routes returned _ }

  @day.sync_routes()
  helper = @stretch().worker
  var settlement = Settlement.taken
  settled = @day.change(chosen.route_name, patience, (edit locked) => {
    situation = @day.situation(locked)
    var divided = copy locked
    match divided.split(helper, situation) {
      some(offer) if chosen.accepts(offer, runner_up) => locked = divided
      some(offer) => settlement = :passed_over(offer)
      none => settlement = :lacks(why_no_offer(locked, helper, situation))
    }
  })

  if settlement is not :taken { return settlement }

  (@route_name, @index, @route) = (chosen.route_name, settled.stretches.size - 1, settled)
  @stretches_seen = @route.stretches.size
  :taken
}
