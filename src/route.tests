import ./samples { collector, east, lane }

const dawn = Moment.epoch()

fn two_lanes() -> Route {
  Route.new(collector("asha"), east(0), [lane(100, kg: 70), lane(200, kg: 70)], dawn)
}

test "a collector works through the lanes in order" {
  var route = two_lanes()
  route.begin(0, dawn + 2m)
  expect route.stretches[0].worker.place == east(100)
  route.finish(0, none, dawn + 12m)
  expect route.next_lane(route.stretches[0])?.name == "Lane 200"
  route.begin(0, dawn + 14m)
  route.finish(0, 7, dawn + 20m)
  expect route.stretches[0].visits == [
    Visit { households: 10, finished: dawn + 12m },
    Visit { households: 7, finished: dawn + 20m },
  ]
  expect route.next_lane(route.stretches[0]) is none
  expect route.begin(0, dawn + 21m) fails :nothing_left
}

test "steps out of order are refused" {
  var route = two_lanes()
  expect route.finish(0, none, dawn) fails :not_serving
  route.begin(0, dawn)
  expect route.begin(0, dawn) fails :already_serving
  expect route.finish(0, 11, dawn) fails :too_many
}

test "a cart stays full until it's said to be emptied" {
  var route = two_lanes()
  for load in [70, 100] {
    route.begin(0, dawn)
    route.finish(0, none, dawn)
    expect route.stretches[0].worker.load == load
  }

  expect route.set_load(0, 101) fails :overloaded
  route.set_load(0, 5)
  expect route.stretches[0].worker.load == 5
}
