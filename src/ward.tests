import ./samples { collector, east, lane }

test "a walk follows the streets, and its time is rounded up" {
  corner = Place { x: -30, y: 40 }
  expect metres_between(east(0), corner) == 70
  brisk = Collector { ..collector("asha"), metres_per_minute: 90 }
  expect brisk.seconds_to_walk(corner, east(0)) == 47
}

test "an estimate adds up the walks and the households" {
  asha = collector("asha")
  expect asha.seconds_to_finish(east(0), 0, []) == 0
  expect asha.seconds_to_finish(east(0), 0, [lane(100), lane(40, 5)]) == 100 + 600 + 60 + 300
}

test "a cart is unloaded only when it would overflow" {
  asha = collector("asha")
  expect asha.seconds_to_finish(east(0), 100, []) == 0
  expect asha.seconds_to_finish(east(0), 90, [lane(0)]) == 600
  expect asha.seconds_to_finish(east(0), 91, [lane(0)]) == 600 + 600
  expect asha.seconds_to_finish(east(0), 0, [lane(0, kg: 201)]) == 600 + 2 * 600
}

test "more lanes never take less time" (worker: Collector, lanes: List<Lane>, extra: Lane) {
  shorter = worker.seconds_to_finish(east(0), 0, lanes)
  expect 0 <= shorter <= worker.seconds_to_finish(east(0), 0, lanes + [extra])
}
