// What a collector is told.
import ./route { Route, Stretch }
import ./ward

// Where the collector stands, and what to do next.
pub fn position(current: Route, stretch: Stretch) -> Text {
  cart = "cart {stretch.worker.load}/{stretch.worker.collector.cart_kg} kg"
  lane = current.next_lane(stretch) else return "No lanes left, {cart}."

  what = "{lane.name} ({lane.households.with_noun("household", "households")}, {lane.kg} kg)"
  left = "{lane_count(stretch.end - stretch.first_unfinished())} left, {cart}"
  if stretch.is_serving { return "Serving: {what}. {left}." }
  "Next: {what}, {ward.metres_between(stretch.worker.place, lane.place)} m away. {left}."
}

fn lane_count(count: Int) -> Text { count.with_noun("lane", "lanes") }
