// Who holds the work that's left.
import unicode
import ./day { Day }
import ./route
import ./wording

pub fn table_of(today: Day) -> Text {
  var rows: List<List<Text>> = [
    ["route", "collector", "state", "at lane", "lanes left", "cart", "time left"],
  ]
  var warnings = ""
  for route_name, current in today.load_all() {
    situation = today.situation(current)
    for stretch in current.stretches.sorted_by(part => part.first) {
      lane = current.next_lane(stretch) else continue
      (state, time_left) = if situation.is_absent(stretch) {
        ("off duty", "-")
      } else {
        seconds = route.seconds_left(current.lanes, stretch, stretch.end, situation.now)
        (if stretch.is_serving { "serving" } else { "walking" }, wording.minutes(seconds))
      }

      collector = stretch.worker.collector
      lanes_left = "{stretch.end - stretch.first_unfinished()}"
      cart = "{stretch.worker.load}/{collector.cart_kg} kg"
      rows.push([route_name, collector.name, state, lane.name, lanes_left, cart, time_left])

      if situation.is_absent(stretch) { continue }
      late = route.late_lanes(current.lanes, stretch, situation.now)
      if not late.is_empty() {
        warnings.add("{wording.short_of_time(collector.name, late)}\n")
      }
    }
  }

  if rows.size == 1 { return "Every lane is done.\n" }
  unicode.format_table(rows, [:left, :left, :left, :left, :right, :right, :right])
    + if warnings.is_empty() { "" } else { "\n{warnings}" }
}
