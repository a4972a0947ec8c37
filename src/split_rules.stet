// What the claims about a split mean. None of this is in the built program.
part of route

// Every lane is in the stretch that it was in.
pub spec fn keeps_boundaries(was: Route, now: Route) -> Bool {
  now.stretches.size == was.stretches.size and every i in 0..was.stretches.size {
    now.stretches[i].first == was.stretches[i].first
      and now.stretches[i].end == was.stretches[i].end
  }
}

// One split is all that has changed, and it's a fair one for the helper as they're now recorded.
pub spec fn is_fair_split(was: Route, now: Route, situation: Situation) -> Bool {
  any index in 0..was.stretches.size { is_fair_split_of(was, now, index, situation) }
}

spec fn is_fair_split_of(was: Route, now: Route, index: Int, situation: Situation) -> Bool {
  count = was.stretches.size
  if not (0 <= index < count and now.stretches.size == count + 1) { return false }
  (whole, kept, taken) = (was.stretches[index], now.stretches[index], now.stretches[count])
  handover = taken.handover else return false

  // The helper gets the far end, all unbegun, and the owner keeps the rest.
  begun = whole.visits.size + if whole.is_serving { 1 } else { 0 }
  if not (whole.first + begun <= taken.first < taken.end <= was.lanes.size) { return false }

  lanes = was.lanes[taken.first..taken.end]
  alone = owner_finish(was.lanes, whole, whole.end, situation)
  together =
    max(owner_finish(was.lanes, kept, kept.end, situation), helper_finish(lanes, taken.worker))

  now.lanes == was.lanes
    and taken.end == whole.end
    and kept == Stretch { ..whole, end: taken.first }
    and (every i in 0..count { i == index or now.stretches[i] == was.stretches[i] })
    and taken.visits.is_empty()
    and not taken.is_serving
    and fits(lanes, taken.worker)
    and fits_shift(lanes, taken.worker, situation.now)
    // Each of the two is expected to finish before the owner would have done alone.
    and together < alone
    // The record of the split is true.
    and handover.from == whole.holder()
    and handover.at == situation.now
    and handover.lane_count == lanes.size
    and handover.seconds_saved == alone - together
    and handover.was_owner_absent == not situation.on_duty.has(handover.from)
    and handover.was_owner_short_of_time == has_late_lanes(was.lanes, whole, whole.end, situation)
}

// The route's last stretch has the helper's place, load and end of shift, and is their next turn.
pub spec fn carries_over(helper: Worker, now: Route) -> Bool {
  stretch = now.stretches.last() else return false
  taken = stretch.worker
  taken.collector == helper.collector
    and taken.place == helper.place
    and taken.load == helper.load
    and taken.shift_end == helper.shift_end
    and taken.turn == helper.turn + 1
}

// The lanes are unbegun, they fit in the helper's cart and shift, and the pair would finish
// earlier.
spec fn is_allowed(
  lanes: [Lane],
  stretch: Stretch,
  cut: Int,
  helper: Worker,
  situation: Situation,
) -> Bool {
  stretch.first_unbegun() <= cut < stretch.end <= lanes.size
    and fits(lanes[cut..stretch.end], helper)
    and fits_shift(lanes[cut..stretch.end], helper, situation.now)
    and pair_finish(lanes, stretch, cut, helper, situation)
      < owner_finish(lanes, stretch, stretch.end, situation)
}

// The split is allowed, and the offer describes it rightly.
spec fn is_true_offer(route: Route, offer: Offer, helper: Worker, situation: Situation) -> Bool {
  stretch = route.stretches.get(offer.index) else return false
  is_allowed(route.lanes, stretch, offer.cut, helper, situation)
    and offer.end == stretch.end
    and offer.is_owner_absent == not situation.on_duty.has(stretch.holder())
    and offer.is_owner_short_of_time == has_late_lanes(route.lanes, stretch, stretch.end, situation)
    and offer.metres_away == ward.metres_between(helper.place, route.lanes[offer.cut].place)
    and offer.seconds_saved
      == owner_finish(route.lanes, stretch, stretch.end, situation)
        - pair_finish(route.lanes, stretch, offer.cut, helper, situation)
}

// No allowed cut of the offer's stretch has the pair finish earlier, and one that ties takes more.
spec fn is_best_cut(route: Route, offer: Offer, helper: Worker, situation: Situation) -> Bool {
  stretch = route.stretches.get(offer.index) else return false
  finish = pair_finish(route.lanes, stretch, offer.cut, helper, situation)
  every cut in 0..route.lanes.size {
    if is_allowed(route.lanes, stretch, cut, helper, situation) {
      other = pair_finish(route.lanes, stretch, cut, helper, situation)
      finish < other or (finish == other and cut <= offer.cut)
    }
  }
}

// An owner who's absent or has late lanes is never passed over for one who's at work and in time.
// Among those, no split of this stretch would save more time than the offer does.
spec fn is_no_better(
  lanes: [Lane],
  stretch: Stretch,
  offer: Offer,
  helper: Worker,
  situation: Situation,
) -> Bool {
  offer.is_owner_absent or offer.is_owner_short_of_time or every cut in 0..lanes.size {
    if is_allowed(lanes, stretch, cut, helper, situation) {
      situation.on_duty.has(stretch.holder())
        and not has_late_lanes(lanes, stretch, stretch.end, situation)
        and owner_finish(lanes, stretch, stretch.end, situation)
            - pair_finish(lanes, stretch, cut, helper, situation)
          <= offer.seconds_saved
    }
  }
}

spec fn can_split(lanes: [Lane], stretch: Stretch, helper: Worker, situation: Situation) -> Bool {
  any cut in 0..lanes.size { is_allowed(lanes, stretch, cut, helper, situation) }
}

spec fn fits(lanes: [Lane], helper: Worker) -> Bool {
  helper.load + lanes.sum(lane => lane.kg) <= helper.collector.cart_kg
}

spec fn fits_shift(lanes: [Lane], helper: Worker, now: Moment) -> Bool {
  is_in_shift(helper, now.micros(), helper_finish(lanes, helper))
}

// The shift has no end, or the work isn't a whole second over it.
spec fn is_in_shift(worker: Worker, start_micros: Int, seconds: Int) -> Bool {
  end = worker.shift_end else return true
  start_micros + seconds * 1_000_000 - end.micros() < 1_000_000
}

spec fn pair_finish(
  lanes: [Lane],
  stretch: Stretch,
  cut: Int,
  helper: Worker,
  situation: Situation,
) -> Int {
  if not (0 <= cut <= stretch.end <= lanes.size) { return 0 }
  max(owner_finish(lanes, stretch, cut, situation), helper_finish(lanes[cut..stretch.end], helper))
}

spec fn helper_finish(taken: [Lane], helper: Worker) -> Int {
  ward.expected_work(helper.collector, helper.place, helper.load, taken)
}

spec fn owner_finish(lanes: [Lane], stretch: Stretch, end: Int, situation: Situation) -> Int {
  if not (stretch.first + stretch.visits.size < end <= lanes.size) { return 0 }

  is_absent = not situation.on_duty.has(stretch.holder())
  work_left(lanes, stretch, end, situation.now)
    + if is_absent or has_late_lanes(lanes, stretch, end, situation) { 86_400 } else { 0 }
}

spec fn work_left(lanes: [Lane], stretch: Stretch, end: Int, now: Moment) -> Int {
  next = stretch.first + stretch.visits.size
  if not (next < end <= lanes.size) { return 0 }

  owner = stretch.worker
  ward.expected_work(owner.collector, owner.place, owner.load, lanes[next..end])
    - micros_spent(stretch, lanes[next], now) / 1_000_000
}

spec fn micros_spent(stretch: Stretch, next: Lane, now: Moment) -> Int {
  owner = stretch.worker
  step = if stretch.is_serving {
    owner.collector.seconds_to_serve(next)
  } else {
    owner.collector.seconds_to_walk(owner.place, next.place)
  }

  min(max(now.micros() - owner.since.micros(), 0), step * 1_000_000)
}

// The lane is unbegun, and a holder who's on duty is estimated to finish it after their shift.
spec fn is_late(lanes: [Lane], stretch: Stretch, lane: Int, now: Moment) -> Bool {
  next = stretch.first + stretch.visits.size
  if not (next + (if stretch.is_serving { 1 } else { 0 }) <= lane < lanes.size) { return false }

  owner = stretch.worker
  work = ward.expected_work(owner.collector, owner.place, owner.load, lanes[next..lane + 1])
  not is_in_shift(owner, now.micros() - micros_spent(stretch, lanes[next], now), work)
}

proof fn lanes_after_a_late_one_are_late(lanes: [Lane], stretch: Stretch, now: Moment) {
  claim every later in 0..lanes.size {
    every lane in 0..later {
      if is_late(lanes, stretch, lane, now) { is_late(lanes, stretch, later, now) }
    }
  }
}

// If any lane before `end` is late, the last one is.
spec fn has_late_lanes(lanes: [Lane], stretch: Stretch, end: Int, situation: Situation) -> Bool {
  situation.on_duty.has(stretch.holder()) and is_late(lanes, stretch, end - 1, situation.now)
}

// Someone who has to leave now is expected at no more doors, beyond the lane that they're in.
pub proof fn after_a_shift_every_unbegun_lane_is_late(
  lanes: [Lane],
  stretch: Stretch,
  lane: Int,
  now: Moment,
) {
  require stretch.worker.shift_end is some(end) and end <= now
  require stretch.first_unbegun() <= lane < lanes.size and lanes[lane].households > 0
  claim is_late(lanes, stretch, lane, now)
}
