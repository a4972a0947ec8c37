import ./samples { collector, east, lane }

test "a walk follows the streets, and its time is rounded up" {
  corner = Place { x: -30, y: 40 }
  expect metres_between(east(0), corner) == 70
  brisk = Collector { ..collector("asha"), metres_per_minute: 90 }
  expect brisk.seconds_to_walk(corner, east(0)) == 47
}

test "an estimate adds up the walks and the households" {
  asha = collector("asha")
  expect asha.seconds_to_finish(east(0), 0, []) == 0
  expect asha.seconds_to_finish(east(0), 0, [lane(100), lane(40, 5)]) == 100 + 600 + 60 + 300
}

test "a cart is unloaded only when it would overflow" {
  asha = collector("asha")
  expect asha.seconds_to_finish(east(0), 100, []) == 0
  expect asha.seconds_to_finish(east(0), 90, [lane(0)]) == 600
  expect asha.seconds_to_finish(east(0), 91, [lane(0)]) == 600 + 600
  expect asha.seconds_to_finish(east(0), 0, [lane(0, kg: 201)]) == 600 + 2 * 600
}

test "more lanes never take less time" (worker: Collector, lanes: List<Lane>, extra: Lane) {
  shorter = worker.seconds_to_finish(east(0), 0, lanes)
  expect 0 <= shorter <= worker.seconds_to_finish(east(0), 0, lanes + [extra])
}

test "of lanes with the same key, the one that's spelled as typed wins, or else the first" {
  (other, pasted, typed) = (lane(1), Lane { ..lane(2), name: "Lane\u{a0}2" }, lane(2))
  var finder = LaneFinder.new("lane  2")
  expect finder.find_better([other]) is none
  expect finder.find_better([other, pasted, pasted]) == 1 and not finder.is_done()
  expect finder.find_better([pasted]) is none
  expect finder.find_better([pasted, typed]) == 1 and finder.is_done()
  expect finder.find_better([typed]) is none
}
