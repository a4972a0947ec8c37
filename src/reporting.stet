// A collector's reports about their own stretch.
part of shift

pub type Report = begin | done(Households?) | cart(Kilograms) | stay(ShiftMinutes)

// The report is all that has changed, and it's recorded against stretch `index`.
spec fn records(report: Report, was: Route, now: Route, index: Int) -> Bool {
  stretch = now.stretches.get(index) else return false
  match report {
    :begin => route.has_begun(was, now, index, stretch.worker.since)
    :done(served) => route.has_finished(was, now, index, served, stretch.worker.since)
    :cart(load) => route.has_set_load(was, now, index, load)
    :stay(_) =>
      stretch.worker.shift_end is some(end) and route.has_set_shift_end(was, now, index, end)
  }
}

// Fails with a `route.Refusal` if the report doesn't suit the route as it is now.
pub fn Shift.report(edit self, report: Report) {
  // What's saved is just what this collector reported, and goes to a stretch of their own.
  claim before Day.save(_, route_name, now, _) {
    route_name == old @holding.route_name
      and last Day.load(_, route_name) returned was
      and is_held_by(was, old @holding.index, old @name)
      and records(report, was, now, old @holding.index)
  }

  // A lane is begun or finished at the time on the day's clock.
  claim before Day.save(_, _, now, _) {
    report is :cart(_) | :stay(_)
      or (last Day.now returned at and now.stretches.get(old @holding.index)?.worker.since == at)
  }

  // A shift's new end is counted from that time too.
  claim before Day.save(_, _, now, _) {
    if report is :stay(minutes) {
      last Day.now returned at
        and now.stretches.get(old @holding.index)?.worker.shift_end == at + minutes * 1m
    }
  }

  // A report that's accepted has been recorded.
  claim if succeeds {
    last Day.load returned was and records(report, was, @holding.route, @holding.index)
  }

  // It saves once at most, and doesn't hide a save that failed.
  claim before Day.save(_, _, _, _) { Day.save never called }
  claim if succeeds { Day.save never failed }
  claim if fails route.Refusal { Day.save never called }

  @holding.route = @day.change(@holding.route_name, forever, (edit locked) => {
    check_holder(locked, @holding.index, @name)
    match report {
      :begin => locked.begin(@holding.index, @day.now())
      :done(served) => locked.finish(@holding.index, served, @day.now())
      :cart(load) => locked.set_load(@holding.index, load)
      :stay(minutes) => locked.set_shift_end(@holding.index, @day.now() + minutes * 1m)
    }
  })
}
