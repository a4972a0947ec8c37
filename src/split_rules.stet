// What the claims about a split mean. None of this is in the built program.
part of route

// The lanes are unbegun, they fit in the helper's cart, and the pair would finish earlier.
spec fn is_allowed(
  lanes: [Lane],
  stretch: Stretch,
  cut: Int,
  helper: Worker,
  situation: Situation,
) -> Bool {
  stretch.first_unbegun() <= cut < stretch.end <= lanes.size
    and fits(lanes[cut..stretch.end], helper)
    and pair_finish(lanes, stretch, cut, helper, situation)
      < owner_finish(lanes, stretch, stretch.end, situation)
}

spec fn can_split(lanes: [Lane], stretch: Stretch, helper: Worker, situation: Situation) -> Bool {
  any cut in 0..lanes.size { is_allowed(lanes, stretch, cut, helper, situation) }
}

spec fn fits(lanes: [Lane], helper: Worker) -> Bool {
  helper.load + lanes.sum(lane => lane.kg) <= helper.collector.cart_kg
}

spec fn pair_finish(
  lanes: [Lane],
  stretch: Stretch,
  cut: Int,
  helper: Worker,
  situation: Situation,
) -> Int {
  if not (0 <= cut <= stretch.end <= lanes.size) { return 0 }
  max(owner_finish(lanes, stretch, cut, situation), helper_finish(lanes[cut..stretch.end], helper))
}

spec fn helper_finish(taken: [Lane], helper: Worker) -> Int {
  ward.expected_work(helper.collector, helper.place, helper.load, taken)
}

spec fn owner_finish(lanes: [Lane], stretch: Stretch, end: Int, situation: Situation) -> Int {
  next = stretch.first + stretch.visits.size
  if not (next < end <= lanes.size) { return 0 }

  owner = stretch.worker
  step = if stretch.is_serving {
    owner.collector.seconds_to_serve(lanes[next])
  } else {
    owner.collector.seconds_to_walk(owner.place, lanes[next].place)
  }

  ward.expected_work(owner.collector, owner.place, owner.load, lanes[next..end])
    - min(max((situation.now - owner.since).seconds(), 0), step)
    + if situation.on_duty.has(owner.collector.name) { 0 } else { 86_400 }
}
