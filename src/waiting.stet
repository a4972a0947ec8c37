// How a rehearsing collector who has no lanes left waits on duty for a stretch.
part of rehearsal

// Searches until there may be a stretch, the shift is over, or nobody on duty has lanes left.
fn Actor.wait_for_stretch(edit self) -> Search {
  require not @mine.stretch().has_work()

  var lookout = Lookout {}
  loop {
    invariant day.Day.save never called and not @mine.stretch().has_work()

    round = Round.begin(@mine.day)
    outcome = @mine.look_for_stretch()
    if not should_wait(@mine, outcome) { return outcome }

    crew = lookout.check(@mine.day)
    if crew is :at_work { sleep(round.pause(@mine.day)) }
    @excuse_time_since(round.began)
    if crew is :finished { return outcome }
  }
}

// Whether the search left them nothing to do but wait, and their shift has time for that.
fn should_wait(mine: Shift, outcome: Search) -> Bool {
  is_shift_over = mine.stretch().worker.shift_end is some(end) and end <= mine.day.now()
  outcome is :nothing | :needs_time | :unreadable and not is_shift_over
}

// One search and the look at the crew after it. It began at these times, on the day's clock and on
// the processor's.
type Round { began: Moment, processor_began: Duration }

fn processor_time() -> Duration { Process.read_clock(:thread) / 1000 * 1us }

fn Round.begin(today: day.Day) -> Round {
  Round { began: today.now(), processor_began: processor_time() }
}

// The real time until the next round. It's long enough that a whole crew who wait use about one
// core between them, or they'd make those at work fall behind.
fn Round.pause(self, today: day.Day) -> Duration {
  cost = processor_time() - @processor_began
  max(min(today.real_time(1m), 1s), cost * today.most_on_duty())
}

// Finds out, after each search, whether a stretch may yet come on offer.
type Lookout { last_lull: Lull? = none }

type Crew =
  | at_work   // Someone on duty has lanes left.
  | in_lull   // Nobody has, but the last to go home may have left lanes behind during the search.
  | finished  // The same lull has spanned a whole search.

fn Lookout.check(edit self, today: day.Day) -> Crew {
  earlier = replace(edit @last_lull, find_lull(today))
  if @last_lull is none { :at_work } else if @last_lull == earlier { :finished } else { :in_lull }
}

// Nobody on duty had lanes left, in any route as it was read. Routes are read one at a time, so
// that can miss someone who moves to an earlier one, but then the next Lull has more stretches.
data Lull { stretch_count: Int }

fn find_lull(today: day.Day) -> Lull? {
  var stretch_count = 0
  for name in today.crew() {
    loaded = today.load(name) catch _ { continue }  // The search warns of it.
    if not today.situation(loaded).on_duty.is_empty() { return none }
    stretch_count += loaded.stretches.size
  }

  Lull { stretch_count }
}
