// How the three jobs that go through every route read one, and pass over one that can't be read.
//
// What each then does is a rule of its own (NOTES.md):
// - A start never warns. It fails, unless it finds the collector's unfinished lanes.
// - `also` warns only if no other route has the lane.
// - A search warns at once, since any route might have had the best stretch.
part of shift

type Job = starting | revisiting | searching

// Whether a file that holds someone else's route counts as unreadable. If not, it's used as it is.
table refuses_wrong_route(job: Job, is_own_file: Bool) -> Bool {
  // A start relies on the collector's own file to have a stretch of theirs.
  :starting   | true  => true
  :starting   | false => false
  // `also` would find the lane in a copy of its route, and save the count there.
  :revisiting | _     => true
  // A search goes by the stretches in a file, whoever that file is named for.
  :searching  | _     => false
}

type Unreadable { route_name: Text, reason: LogLine }

// Reads a route for a job of the collector `name`. It fails only with `Unreadable`.
fn read_route(today: Day, route_name: Str, job: Job, name: Str) -> Route {
  {
    loaded = today.load(route_name)
    if refuses_wrong_route(job, route_name == name) { check_holder(loaded, 0, route_name) }
    loaded
  } catch e {
    fail Unreadable { route_name, reason: "{e}" }
  }
}

fn Unreadable.warn(self, today: Day, edit warned_of: Set<Text>) {
  // A rehearsing collector searches again and again as they wait, so they're warned only once.
  if warned_of.add(@route_name) or not today.is_rehearsal() {
    Log.line("rounds: passing over a route: {@reason}")
  }
}

pub fn Shift.has_warned_of_a_route(self) -> Bool { not @warned_of.is_empty() }
