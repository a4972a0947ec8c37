// Going on duty, and finding the stretch that the collector's last process left.
part of shift

// Goes on duty, and carries on from wherever this collector's last process stopped.
pub fn start(take today: Day, name: Str) -> Shift {
  // A process acts for the collector whose duty lock it took before it read anything.
  claim before Day.load(_, _) { Day.report_for_duty(name: name) returned _ }
  claim if succeeds { result.name == name }

  // It follows a stretch that has work, which can only be the latest, or else it reads every route
  // and finds the latest.
  claim if succeeds {
    result.stretch().has_work()
      or ((every member in result.day.crew() { Day.load(name: member) returned _ })
        and every Day.load returned loaded { turns.is_latest_in(loaded, result.stretch().worker) })
  }

  duty = today.report_for_duty(name)
  holding = find_present_stretch(today, name)
  stretches_seen = holding.route.stretches.size
  Shift { day: today, name, _duty: duty, holding, stretches_seen }
}

// The stretch where this collector has work, or else their latest. Only the holder of their duty
// lock gives them a stretch, so none appears during this.
fn find_present_stretch(today: Day, name: Str) -> Holding {
  claim if succeeds { is_held_by(result.route, result.index, name) }

  // No failure keeps them from work that's in a route that can be read.
  claim (succeeds and result.stretch().has_work())
    or ((every member in today.crew() { Day.load(name: member) called }) and has_seen_no_work(name))

  // It's a finished stretch only if every route was read, and none has a later one.
  claim if succeeds and not result.stretch().has_work() {
    (every member in today.crew() { Day.load(name: member) returned _ })
      and every Day.load returned loaded { is_latest_in(loaded, result, name) }
  }

  var latest: Holding? = none, failure: Unreadable? = none
  own_first = ["{name}"] + today.crew().filter(other => other != name)
  prove every member in today.crew() { own_first.has(member) }
  for done, route_name in own_first {
    invariant every tried in own_first[..done] {
      Day.load(name: tried) called and (failure is not none or Day.load(name: tried) returned _)
    }

    invariant has_seen_no_work(name)
    invariant if latest is some(held) { is_held_by(held.route, held.index, name) }
    invariant every Day.load returned earlier {
      failure is not none or is_latest_in(earlier, latest, name)
    }

    loaded = read_route(today, route_name, :starting, name) catch unreadable {
      if failure is none { failure = unreadable }
      continue
    }

    spec before = latest
    for index, stretch in loaded.stretches {
      invariant if latest is some(held) { is_held_by(held.route, held.index, name) }
      invariant turn_of(latest) >= turn_of(before)
      invariant every passed in loaded.stretches[..index] {
        passed.holder() != name or (not passed.has_work() and passed.worker.turn <= turn_of(latest))
      }

      if stretch.holder() != name { continue }
      if stretch.has_work() { return Holding { route_name, index, route: loaded } }
      if latest is some(rival) and rival.stretch().worker.turn >= stretch.worker.turn { continue }
      latest = Holding { route_name, index, route: loaded }
    }
  }

  // They may have work in a route that couldn't be read, and a search would then give them more.
  if failure is some(first) { fail error.other(first.reason) }
  latest else panic("a collector's own route has a stretch of theirs")
}
