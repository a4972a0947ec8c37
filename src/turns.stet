// Why a collector has unfinished lanes in one stretch at most, over all the routes. None of this is
// in the built program.
//
// No process sees every route at one moment, so no claim on the code can say this. The lemmas here
// show that it follows from what the code does claim of each save, if saves take effect one at a
// time and a collector has one process.
import ./route { Route, Worker }

// This worker's collector has had no later turn on this route.
pub spec fn is_latest_in(current: Route, worker: Worker) -> Bool {
  every stretch in current.stretches {
    stretch.holder() != worker.collector.name or stretch.worker.turn <= worker.turn
  }
}

pub spec fn is_latest(routes: Map<Text, Route>, worker: Worker) -> Bool {
  every _, current in routes { is_latest_in(current, worker) }
}

// Each of a collector's stretches has its own turn, and all but the latest are finished.
pub spec fn is_orderly(routes: Map<Text, Route>) -> Bool {
  every name, current in routes {
    every index, stretch in current.stretches {
      (not stretch.has_work() or is_latest(routes, stretch.worker))
        and is_only_with_turn(routes, name, index, stretch.worker)
    }
  }
}

spec fn is_only_with_turn(routes: Map<Text, Route>, name: Str, index: Int, worker: Worker) -> Bool {
  every other_name, current in routes {
    every other_index, other in current.stretches {
      if other.holder() == worker.collector.name and other.worker.turn == worker.turn {
        other_name == name and other_index == index
      }
    }
  }
}

// Each route is one stretch, held by the collector that it's named for.
pub spec fn is_new_day(routes: Map<Text, Route>) -> Bool {
  every name, planned in routes {
    planned.stretches.size == 1 and planned.stretches[0].holder() == name
  }
}

pub proof fn a_new_day_is_orderly(routes: Map<Text, Route>) {
  require is_new_day(routes)
  claim is_orderly(routes)
}

// Stretch `index` of route `name` is its collector's latest, as a process's own always is.
spec fn is_followed(routes: Map<Text, Route>, name: Str, index: Int) -> Bool {
  routes.get(name) is some(current)
    and current.stretches.get(index) is some(stretch)
    and is_latest(routes, stretch.worker)
}

// Route `name` has been saved, keeping its work, and the others are as they were.
spec fn is_save(was: Map<Text, Route>, now: Map<Text, Route>, name: Str) -> Bool {
  was.has(name)
    and now.has(name)
    and route.keeps_work(was[name], now[name])
    and every other: Text { other == name or now.get(other) == was.get(other) }
}

// A process goes by its own copy of its route, which may be some saves old.
pub proof fn a_finished_stretch_stays_finished(was: Route, now: Route, index: Size) {
  require route.keeps_work(was, now) and index < was.stretches.size
  require not was.stretches[index].has_work()
  claim not now.stretches[index].has_work()
}

// A report keeps the day orderly, and every process on its collector's latest stretch.
pub proof fn a_report_keeps_order(was: Map<Text, Route>, now: Map<Text, Route>, name: Text) {
  require is_orderly(was) and is_save(was, now, name)
  require now[name].stretches.size == was[name].stretches.size
  claim is_orderly(now)
  claim every worker: Worker {
    if is_latest(was, worker) { is_latest(now, worker) }
  }
}

// So does a split, by a helper whose latest stretch is finished. Their latest is then the new one.
pub proof fn a_split_keeps_order(
  was: Map<Text, Route>,
  now: Map<Text, Route>,
  name: Text,
  helpers_route: Text,
  helpers_index: Size,
) {
  require is_orderly(was) and is_save(was, now, name)
  require now[name].stretches.size == was[name].stretches.size + 1
  require is_followed(was, helpers_route, helpers_index)

  spec finished = was[helpers_route].stretches[helpers_index]

  require not finished.has_work() and route.carries_over(finished.worker, now[name])

  claim is_orderly(now)
  claim is_followed(now, name, now[name].stretches.size - 1)
  claim every worker: Worker {
    if worker.collector.name != finished.holder() and is_latest(was, worker) {
      is_latest(now, worker)
    }
  }
}

// A process that follows its collector's latest stretch leaves no lane of theirs unworked.
pub proof fn only_the_latest_has_work(routes: Map<Text, Route>, name: Text, index: Size) {
  require is_orderly(routes) and is_followed(routes, name, index)

  spec collector = routes[name].stretches[index].holder()
  claim every other_name, current in routes {
    every other_index, other in current.stretches {
      if other.holder() == collector and other.has_work() {
        other_name == name and other_index == index
      }
    }
  }
}
