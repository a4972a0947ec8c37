// The sentences that collectors and supervisors read.
import ./route { Handover, Route, Stretch }
import ./shift { Search }
import ./ward { Lane }

// Where the collector stands, and what to do next.
pub fn progress(current: Route, stretch: Stretch, now: Moment) -> Text {
  cart = "cart {stretch.worker.load}/{stretch.worker.collector.cart_kg} kg"
  lane = current.next_lane(stretch) else return "No lanes left, {cart}."

  what = "{lane.name} ({lane.households.with_noun("household", "households")}, {lane.kg} kg)"
  left = "{lane_count(stretch.end - stretch.first_unfinished())} left, {cart}"
  late = route.late_lanes(current.lanes, stretch, now)
  warning = if late.is_empty() { "" } else { " Past your shift: {span(late)}." }
  if stretch.is_serving { return "Serving: {what}. {left}.{warning}" }
  "Next: {what}, {ward.metres_between(stretch.worker.place, lane.place)} m away. {left}.{warning}"
}

// `current` and `stretch` are the collector's, after the search.
pub fn search(outcome: Search, current: Route, stretch: Stretch) -> Text {
  match outcome {
    :taken => "Took {taken_lanes(current, stretch)}, from {handover_of(stretch).from}."
    :needs_room => "Nothing worth taking fits your cart. Empty it, and there's a stretch to take."
    :needs_time => "Nothing worth taking fits in your shift."
    :locked_out => "A route with a stretch to take is locked. Look again in a moment."
    :unreadable => "Nothing is worth taking in the routes that could be read."
    :nothing => "Nothing is worth taking now."
  }
}

pub fn new_count(lane: Lane, served: Int) -> Text {
  "Served in {lane.name}: {served} of {lane.households}."
}

pub fn loss(current: Route, taken: Stretch) -> Text {
  "{taken.holder()} took {taken_lanes(current, taken)}, from you."
}

pub fn split(current: Route, taken: Stretch) -> Text {
  handover = handover_of(taken)
  gain = if handover.was_owner_absent {
    "who was off duty"
  } else if handover.was_owner_short_of_time {
    "who was short of time"
  } else {
    "to finish {minutes(handover.seconds_saved)} earlier"
  }

  "{taken.holder()} took {taken_lanes(current, taken)}, from {handover.from}, {gain}."
}

pub fn short_of_time(name: Str, late: [Lane]) -> Text {
  "{name} is short of time for {span(late)}."
}

pub fn too_heavy(lane: Lane) -> Text {
  "{lane.name} ({lane.kg} kg) fits no other collector's cart, "
    + "so nobody can take it or the lanes before it"
}

pub fn fell_behind(name: Str) -> Text {
  "{name} fell behind the rehearsal's clock, so start sooner or use a lower speed"
}

pub fn minutes(seconds: Int) -> Text { "{seconds.ceil_div(60)} min" }

fn handover_of(taken: Stretch) -> read Handover {
  taken.handover else panic("a stretch that was taken says from whom")
}

// The lanes that were handed over, even if some have been taken again since.
fn taken_lanes(current: Route, taken: Stretch) -> Text {
  span(current.lanes[taken.first..taken.first + handover_of(taken).lane_count])
}

fn span(lanes: [Lane]) -> Text {
  require not lanes.is_empty()

  if lanes.size == 1 { return "1 lane, {lanes[0].name}" }
  "{lanes.size} lanes, {lanes[0].name} to {lanes[lanes.size - 1].name}"
}

fn lane_count(count: Int) -> Text { count.with_noun("lane", "lanes") }
