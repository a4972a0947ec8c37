// What `also` does: it adds a `Revisit` to a finished lane, on whichever route has that lane.
part of shift

// Reports more households of a finished lane, and returns the lane and its new count.
// Fails with a `route.Refusal` if there's no such lane, or the report doesn't suit it.
pub fn Shift.revisit(edit self, lane_name: Str, households: MoreHouseholds) -> (Lane, Int) {
  spec made = Revisit { by_name: old @name, households }

  // What's saved is just what this collector reported, in their name, against the lane they named.
  claim before Day.save(_, route_name, now, _) {
    last Day.load(_, route_name) returned was
      and last Route.find_lane(was, lane_name) returned some(lane)
      and route.has_revisited(was, now, lane, made)
  }

  // The count that they're told has been saved.
  claim if succeeds {
    last Day.save(_, _, now, _) returned _
      and last Route.find_lane(_, lane_name) returned some(lane)
      and now.lanes.get(lane) == result.0
      and route.has_count(now, lane, result.1)
  }

  // It saves once at most, and doesn't hide a save that failed.
  claim before Day.save(_, _, _, _) { Day.save never called }
  claim if succeeds { Day.save never failed }
  claim if fails Refusal { Day.save never called }

  route_name = @find_route_of(lane_name)
  var lane: Size = 0, served = 0
  saved = @day.change(route_name, forever, (edit locked) => {
    lane = locked.find_lane(lane_name) else fail Refusal.no_such_lane
    served = locked.revisit(lane, Revisit { by_name: @name, households })
  })

  (saved.lanes[lane], served)
}

// This needs no lock, since a lane never leaves its route.
fn Shift.find_route_of(edit self, lane_name: Str) -> Text {
  var finder = LaneFinder.new(lane_name), found_in: Text? = none, passed_over = List<Unreadable>()
  present = @holding.route_name
  for route_name in [present] + @day.crew().filter(other => other != present) {
    loaded = read_route(@day, route_name, :revisiting, @name) catch unreadable {
      passed_over.push(unreadable)
      continue
    }

    if finder.find_better(loaded.lanes) is not none { found_in = route_name }
    if finder.is_done() { break }
  }

  if found_in is some(route_name) { return route_name }
  if passed_over.is_empty() { fail Refusal.no_such_lane }
  for unreadable in passed_over { unreadable.warn(@day, edit @warned_of) }
  fail Refusal.lane_unreadable
}
