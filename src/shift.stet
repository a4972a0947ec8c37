// What one collector's process does to the day's files.
import error
import ./day { Day, Duty }
import ./route { Route, Stretch }
import ./ward { Households, Kilograms }

// A collector on duty. Their present stretch is number `index` of the route of `route_name`.
pub type Shift {
  pub readonly day: Day,
  name: Text,
  _duty: Duty,
  route_name: Text,
  index: Size,
  pub readonly route: Route,  // As last read. A helper may have moved the boundary since.
}

pub type Report = begin | done(Households?) | cart(Kilograms)

// Goes on duty, and carries on from wherever this collector's last process stopped.
pub fn start(take today: Day, name: Str) -> Shift {
  duty = today.report_for_duty(name)
  own = today.load(name)
  check_holder(own, 0, name)
  Shift { day: today, name, _duty: duty, route_name: name, index: 0, route: own }
}

// Stretches are never removed or renumbered, so this fails only if someone has replaced the file.
fn check_holder(loaded: Route, index: Size, name: Str) {
  if loaded.stretches.get(index)?.worker.collector.name != name {
    fail error.other("{name}'s stretch is missing from its route file")
  }
}

pub fn Shift.stretch(self) -> read Stretch { @route.stretches[@index] }

// Fails with a `route.Refusal` if the report doesn't suit the route as it is now.
pub fn Shift.report(edit self, report: Report) {
  @route = @day.change(@route_name, forever, (edit locked) => {
    check_holder(locked, @index, @name)
    match report {
      :begin => locked.begin(@index, @day.now())
      :done(served) => locked.finish(@index, served, @day.now())
      :cart(load) => locked.set_load(@index, load)
    }
  })
}
