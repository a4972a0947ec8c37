// When a helper may take the far end of a stretch, and where the boundary goes.
part of route

// An owner who's off duty, or has late lanes, is expected to finish tomorrow. With "never", taking
// only a part of their stretch couldn't bring the pair's finish earlier.
const put_off_seconds = 24 * 60 * 60

// The facts of the moment that an estimate depends on.
pub data Situation { now: Moment, on_duty: Set<Text> }

pub fn Situation.is_absent(self, stretch: Stretch) -> Bool { not @on_duty.has(stretch.holder()) }

// The lanes `cut..end` at the far end of stretch `index`, which a helper could take.
pub data Offer {
  index: Size,
  cut: Size,
  end: Size,
  is_owner_absent: Bool,
  is_owner_short_of_time: Bool,
  metres_away: Int,
  seconds_saved: Int,
}

// Nobody else is going to serve these lanes today, or not all of them.
pub fn Offer.is_urgent(self) -> Bool { @is_owner_absent or @is_owner_short_of_time }

// Offers are compared by priority, and then by cost. Lower is better in both.
pub data Rank { priority: Int, cost: Int }

pub Rank is Ordered

const urgent_priority = 1
const ordinary_priority = 2

// The nearest of the urgent offers is best, and after those the one that saves most time.
pub fn Offer.rank(self) -> Rank {
  if @is_urgent() {
    Rank { priority: urgent_priority, cost: @metres_away }
  } else {
    Rank { priority: ordinary_priority, cost: -@seconds_saved }
  }
}

// Whether work that takes `seconds` from `start` is done by the end of the shift. Estimates are in
// whole seconds, so a part of one over doesn't count.
fn Worker.is_in_time(self, start: Moment, seconds: Int) -> Bool {
  claim result == is_in_shift(self, start.micros(), seconds)

  end = @shift_end else return true
  seconds <= (end - start).micros().ceil_div(1_000_000)
}

// The helper as they'd be with an empty cart, having spent that much of their shift on it.
pub fn Worker.unloaded(self) -> Worker {
  shift_end = @shift_end.map(end => end - @collector.unload_minutes * 1m)
  Worker { ..self, load: 0, shift_end }
}

// Time that has passed only shortens the step that's under way. The clock may have been set back.
fn Stretch.time_spent(self, next: Lane, now: Moment) -> Duration {
  claim result.micros() == micros_spent(self, next, now)

  Worker { collector, place, since, .. } = @worker
  step = if @is_serving {
    collector.seconds_to_serve(next)
  } else {
    collector.seconds_to_walk(place, next.place)
  }

  (now - since).clamp(0s, step * 1s)
}

// How long the stretch's collector would still have to work, if it ended at `end`.
pub fn seconds_left(lanes: [Lane], stretch: Stretch, end: Int, now: Moment) -> Int {
  require stretch.first_unfinished() <= end <= lanes.size
  claim result == work_left(lanes, stretch, end, now)

  left = lanes[stretch.first_unfinished()..end]
  next = left.first() else return 0
  Worker { collector, place, load, .. } = stretch.worker
  collector.seconds_to_finish(place, load, left) - stretch.time_spent(next, now).seconds()
}

// Whether the stretch's collector, if they're on duty, would finish this lane after their shift.
fn is_past_shift(lanes: [Lane], stretch: Stretch, lane: Int, now: Moment) -> Bool {
  require stretch.first_unbegun() <= lane < lanes.size
  claim result == is_late(lanes, stretch, lane, now)

  Worker { collector, place, load, shift_end, .. } = stretch.worker
  if shift_end is none { return false }
  left = lanes[stretch.first_unfinished()..lane + 1]
  start = now - stretch.time_spent(left[0], now)
  not stretch.worker.is_in_time(start, collector.seconds_to_finish(place, load, left))
}

// The late lanes of a stretch whose collector is on duty.
pub fn late_lanes(lanes: [Lane], stretch: Stretch, now: Moment) -> [Lane] {
  require stretch.first_unbegun() <= stretch.end <= lanes.size
  claim result.size <= stretch.end and result == lanes[stretch.end - result.size..stretch.end]
  claim every lane in 0..stretch.end {
    is_late(lanes, stretch, lane, now) == (lane >= stretch.end - result.size)
  }

  proof lanes_after_a_late_one_are_late(lanes, stretch, now)
  first = stretch.first_unbegun()
  in_time =
    (stretch.end - first).partition_point(at => not is_past_shift(lanes, stretch, first + at, now))
  lanes[first + in_time..stretch.end]
}

// Whether the stretch would have late lanes, if it ended at `end`. Its last lane would be one.
fn is_short_of_time(lanes: [Lane], stretch: Stretch, end: Int, situation: Situation) -> Bool {
  require end <= lanes.size
  claim result == has_late_lanes(lanes, stretch, end, situation)

  end > stretch.first_unbegun()
    and is_past_shift(lanes, stretch, end - 1, situation.now)
    and not situation.is_absent(stretch)
}

// When the stretch's collector would finish, if it ended at `end`.
fn owner_seconds(lanes: [Lane], stretch: Stretch, end: Int, situation: Situation) -> Int {
  require stretch.first_unfinished() <= end <= lanes.size
  claim result == owner_finish(lanes, stretch, end, situation)

  if end == stretch.first_unfinished() { return 0 }
  is_put_off = situation.is_absent(stretch) or is_short_of_time(lanes, stretch, end, situation)
  seconds_left(lanes, stretch, end, situation.now) + if is_put_off { put_off_seconds } else { 0 }
}

// When the later of the two would finish, if the helper took the stretch's lanes from `cut` on.
// It's none if the helper's shift would end first.
fn pair_seconds(
  lanes: [Lane],
  stretch: Stretch,
  cut: Int,
  helper: Worker,
  situation: Situation,
) -> Int? {
  require stretch.first_unfinished() <= cut <= stretch.end <= lanes.size
  claim (result is not none) == fits_shift(lanes[cut..stretch.end], helper, situation.now)
  claim if result is some(seconds) {
    seconds == pair_finish(lanes, stretch, cut, helper, situation)
  }

  helping = helper.collector.seconds_to_finish(helper.place, helper.load, lanes[cut..stretch.end])
  if not helper.is_in_time(situation.now, helping) { return none }
  max(owner_seconds(lanes, stretch, cut, situation), helping)
}

// The first lane from which the rest of the stretch is unbegun, and fits in the helper's cart.
fn earliest_cut(lanes: [Lane], stretch: Stretch, helper: Worker) -> Int {
  require stretch.first_unbegun() <= stretch.end <= lanes.size
  claim stretch.first_unbegun() <= result <= stretch.end
  claim every cut in stretch.first_unbegun()..stretch.end {
    fits(lanes[cut..stretch.end], helper) == (cut >= result)
  }

  var cut: Int = stretch.end, room = helper.collector.cart_kg - helper.load
  while cut > stretch.first_unbegun() and lanes[cut - 1].kg <= room {
    invariant room
      == helper.collector.cart_kg - helper.load - lanes[cut..stretch.end].sum(lane => lane.kg)

    cut -= 1
    room -= lanes[cut].kg
  }

  cut
}

// Of the cuts that are allowed, the one that brings the pair's finish earliest.
fn Route.offer_in(self, index: Size, helper: Worker, situation: Situation) -> Offer? {
  require index < @stretches.size
  spec owned = @stretches[index]
  claim if result is some(offer) {
    offer.index == index and is_true_offer(self, offer, helper, situation)
  }

  // No allowed cut is overlooked, and none is better.
  claim every cut in 0..@lanes.size {
    if is_allowed(@lanes, owned, cut, helper, situation) {
      result is some(offer)
        and pair_finish(@lanes, owned, offer.cut, helper, situation)
          <= pair_finish(@lanes, owned, cut, helper, situation)
    }
  }

  // Of two that tie, it's the one that takes less.
  claim if result is some(offer) {
    every cut in offer.cut + 1..owned.end {
      if fits_shift(@lanes[cut..owned.end], helper, situation.now) {
        pair_finish(@lanes, owned, offer.cut, helper, situation)
          < pair_finish(@lanes, owned, cut, helper, situation)
      }
    }
  }

  stretch = @stretches[index]
  alone = owner_seconds(@lanes, stretch, stretch.end, situation)
  var best_cut: Int = stretch.end, best_seconds = alone
  for cut in reverse earliest_cut(@lanes, stretch, helper)..stretch.end {
    invariant best_seconds
      == if best_cut == stretch.end {
        alone
      } else {
        pair_finish(@lanes, stretch, best_cut, helper, situation)
      }

    invariant every later in cut..stretch.end {
      if fits_shift(@lanes[later..stretch.end], helper, situation.now) {
        best_seconds <= pair_finish(@lanes, stretch, later, helper, situation)
      }
    }

    seconds = pair_seconds(@lanes, stretch, cut, helper, situation) else continue
    if seconds < best_seconds { (best_cut, best_seconds) = (cut, seconds) }
  }

  if best_cut == stretch.end { return none }

  Offer {
    index,
    cut: best_cut,
    end: stretch.end,
    is_owner_absent: situation.is_absent(stretch),
    is_owner_short_of_time: is_short_of_time(@lanes, stretch, stretch.end, situation),
    metres_away: ward.metres_between(helper.place, @lanes[best_cut].place),
    seconds_saved: alone - best_seconds,
  }
}

pub fn Route.best_offer(self, helper: Worker, situation: Situation) -> Offer? {
  claim if result is some(offer) { is_true_offer(self, offer, helper, situation) }
  claim if result is some(offer) { is_best_cut(self, offer, helper, situation) }

  claim if result is none {
    every stretch in @stretches { not can_split(@lanes, stretch, helper, situation) }
  }

  claim if result is some(offer) {
    every stretch in @stretches { is_no_better(@lanes, stretch, offer, helper, situation) }
  }

  var best: Offer? = none
  for index in 0..@stretches.size {
    invariant every stretch in @stretches[..index] {
      if best is some(rival) {
        is_no_better(@lanes, stretch, rival, helper, situation)
      } else {
        not can_split(@lanes, stretch, helper, situation)
      }
    }

    offer = @offer_in(index, helper, situation) else continue
    if best is some(rival) and rival.rank() <= offer.rank() { continue }
    best = offer
  }

  best
}

// Gives the helper the best stretch that's on offer, as this route's last stretch. It takes no
// Offer, because one that was worked out before the route was locked may be stale.
pub fn Route.split(edit self, helper: Worker, situation: Situation) -> Offer? {
  // A helper is turned away only if no split is allowed, and then nothing changes.
  claim if result is none {
    self == old self
      and every stretch in @stretches { not can_split(@lanes, stretch, helper, situation) }
  }

  claim if result is some(offer) { is_fair_split_of(old self, self, offer.index, situation) }

  // They get just the lanes of the offer that's returned, and no other split would be better.
  claim if result is some(offer) {
    given = @stretches[@stretches.size - 1]
    given.first == offer.cut
      and given.end == offer.end
      and given.handover?.was_owner_absent == offer.is_owner_absent
      and given.handover?.was_owner_short_of_time == offer.is_owner_short_of_time
      and is_true_offer(old self, offer, helper, situation)
      and is_best_cut(old self, offer, helper, situation)
      and every stretch in old @stretches {
        is_no_better(@lanes, stretch, offer, helper, situation)
      }
  }

  // The helper sets out now, from where they are, with what's in their cart and the same shift.
  claim if result is not none {
    carries_over(helper, self) and @stretches[@stretches.size - 1].worker.since == situation.now
  }

  // Nobody is given a lane, only to be told that it's past their shift.
  claim if result is not none {
    given = @stretches[@stretches.size - 1]
    every lane in given.first..given.end { not is_late(@lanes, given, lane, situation.now) }
  }

  offer = try @best_offer(helper, situation)
  edit owned = @stretches[offer.index]
  taken = Stretch {
    worker: Worker { ..helper, turn: helper.turn + 1, since: situation.now },
    first: offer.cut,
    end: owned.end,
    handover: Handover {
      from: owned.holder(),
      at: situation.now,
      lane_count: owned.end - offer.cut,
      seconds_saved: offer.seconds_saved,
      was_owner_absent: offer.is_owner_absent,
      was_owner_short_of_time: offer.is_owner_short_of_time,
    },
  }

  proof lanes_after_a_late_one_are_late(@lanes, taken, situation.now)
  owned.end = offer.cut
  @stretches.push(taken)
  offer
}
