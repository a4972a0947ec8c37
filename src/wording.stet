// What a collector is told.
import ./route { Route, Stretch }
import ./shift { Search }
import ./ward

// Where the collector stands, and what to do next.
pub fn position(current: Route, stretch: Stretch) -> Text {
  cart = "cart {stretch.worker.load}/{stretch.worker.collector.cart_kg} kg"
  lane = current.next_lane(stretch) else return "No lanes left, {cart}."

  what = "{lane.name} ({lane.households.with_noun("household", "households")}, {lane.kg} kg)"
  left = "{lane_count(stretch.end - stretch.first_unfinished())} left, {cart}"
  if stretch.is_serving { return "Serving: {what}. {left}." }
  "Next: {what}, {ward.metres_between(stretch.worker.place, lane.place)} m away. {left}."
}

// `current` and `stretch` are the collector's, after the search.
pub fn search(outcome: Search, current: Route, stretch: Stretch) -> Text {
  match outcome {
    :taken => {
      handover = stretch.handover else panic("a stretch that was taken says from whom")
      "Took {lanes(current, stretch.first, stretch.end)} from {handover.from}."
    }
    :needs_room => "Nothing worth taking fits your cart. Empty it, and there's a stretch to take."
    :locked_out => "A route with a stretch to take is locked. Look again in a moment."
    :unreadable => "Nothing is worth taking in the routes that could be read."
    :nothing => "Nothing is worth taking now."
  }
}

// Names the lanes `first..end`, of which there's at least one.
fn lanes(current: Route, first: Int, end: Int) -> Text {
  if end - first == 1 { return "1 lane, {current.lanes[first].name}," }
  "{end - first} lanes, {current.lanes[first].name} to {current.lanes[end - 1].name},"
}

fn lane_count(count: Int) -> Text { count.with_noun("lane", "lanes") }
