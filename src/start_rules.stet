// What the claims about a process's start mean. None of this is in the built program.
part of shift

spec fn turn_of(held: Holding?) -> Int {
  if held is some(found) { found.stretch().worker.turn } else { -1 }
}

spec fn is_latest_in(loaded: Route, held: Holding?, name: Str) -> Bool {
  every stretch in loaded.stretches {
    stretch.holder() != name or stretch.worker.turn <= turn_of(held)
  }
}

// No route that was read has work for this collector, unless it's a file put in place of their own.
spec fn has_seen_no_work(name: Str) -> Bool {
  every Day.load(_, route_name) returned loaded {
    (route_name == name and not is_held_by(loaded, 0, name))
      or every stretch in loaded.stretches { stretch.holder() != name or not stretch.has_work() }
  }
}
