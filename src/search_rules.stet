// What the claims about a search mean. None of this is in the built program.
part of shift

// The route couldn't be read, stayed locked, or was read and had no stretch for this helper.
spec fn is_ruled_out(name: Str, helper: Worker) -> Bool {
  Day.load(name: name) failed
    or Day.change(name: name) failed
    or any Day.load(_, route_name) returned loaded {
      route_name == name and why_no_offer(loaded, helper) called
    }
}

// `Shift.settle` claims that such a route is ruled out too.
spec fn was_turned_away(name: Str) -> Bool {
  any Shift.settle(_, chosen, _) returned :lacks(_) { chosen.route_name == name }
}
