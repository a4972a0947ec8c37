# Notes

## Open questions about the spec
- **What is an absent owner's estimated finish?** If it were "never", taking part of their route
  could not bring the pair's finish earlier, and nobody could cover a route of more than one
  cartful. So a collector whose process isn't running is estimated to come back in 24 hours. There
  is no grace period: one who starts late, or is restarting, counts as absent meanwhile. They can
  lose their whole route. The alternative is a grace period.
- **How long should an overdue collector be trusted?** For as long as their process runs, they're
  expected to end that walk or lane now. So someone who's stuck, or has left the terminal on, keeps
  their last lane from an idle helper. The first walk is timed from `open`, so on a day that's
  opened early it counts as over. The alternative is to treat a long silence as an absence, and to
  time that walk from going on duty.
- **Should a helper be asked before they're given a stretch?** They aren't: it comes with their last
  `done`, or as their process starts, before they can correct their load or quit. It's theirs even
  if they then say that the cart is full. If they quit, it waits for someone's next search, and its
  old owner isn't told. The alternative is an offer that they have to accept.
- **Whose is a lane that was begun by someone who then went home?** It stays theirs, since a begun
  lane is never taken. The record shows its households as unserved, and nobody else can report it.
- **May a stretch come from the middle of a route?** No: it always runs to the far end of what the
  owner has left, so both keep a connected walk. So a last lane that fits nobody's cart keeps
  helpers from the lanes before it, and an absent owner's whole route then goes unserved.
- **Is a cart emptied partway through a lane?** The estimate assumes so, but a rehearsal empties it
  only between lanes. With a 100 kg cart, three lanes of 60 kg are estimated at one trip and
  rehearsed with two, and a lane of 350 kg at three and with none. Either could follow the other.
- **May crew.csv carry other columns, such as a phone number?** No: the plan is refused, since any
  of them could be a misspelt optional column, whose default would then go into every estimate.
- **Should one collector's trouble hold up another?** A helper who's suspended while holding a
  route's lock stops its owner's reports, until they're resumed or killed. The alternative is a time
  limit on reports.

## Rules that must always hold
1. Every unserved household belongs to exactly one collector's route, at all times.
2. A lane that I have begun is never taken from me.
3. I am never given a stretch that doesn't fit in my cart, going by its recorded load.
4. A split happens only if it brings the pair's estimated finish earlier.
5. A split takes one connected stretch from the far end, and the owner keeps the rest.
6. Every household served is credited once, to whoever served it, and the credit is never lost.
7. However I restart, I have unfinished lanes in one stretch at most, over all the routes, and my
   process follows it.
8. In the record, served, nobody home and unserved add up to the plan's households.
9. Every lane written in a plan is in the day, or the plan is refused.
10. Households of my own route are never credited to me as "for others", nor anyone else's as "own".

## Other rules
- A helper goes first to the nearest stretch of an absent owner, and otherwise to the one that
  brings its pair's finish forward the most. Any gain counts, even a second. If that stretch has
  changed by the time they hold its lock, they look at the routes again.
- The boundary goes where the pair would finish earliest. On a tie, the helper takes less.
- A helper walks the stretch in the route's order, and others may take from it in turn.
- One's own route is the one that the plan gave, so its lanes count as "own" even when taken back.
- A search happens only when a process starts or its collector types a line that's accepted, so that
  nobody who has walked away is given work.
- Walks follow the x and y axes. Someone who's overdue is expected to end that walk or lane now.
- A finished lane adds its whole expected load to the cart, up to full, even if the cart was emptied
  partway or some were out. It stays there until `empty` or `cart`.
- Households where nobody was home stay against the collector who called, uncredited, and aren't
  offered again that day. `begin` and `done` can't be undone.
- A line that's refused prints "No:" and the reason, changes nothing, and doesn't affect the exit
  code. A failure to save ends the process with 1, and the next one shows whether it was saved.
- A collector has one process at a time. It waits for its own route's lock for as long as it takes,
  as when the holder is suspended. A helper waits 2 seconds, and then tries another route.
- A search passes over a route that can't be read, warns, and exits with 1 at the end. The reports
  fail instead.
- A collector with unfinished lanes in a route that can be read starts there, with no warning,
  whichever other routes can't be read, even their own. With no such lanes, `work` fails if any route
  can't be read. At a start, their own file counts as unreadable if it holds someone else's route.
- A plan is refused if a collector or a lane's name appears twice (ignoring case), a collector has no
  route file, or a route file has no collector. An absent collector stays in the plan.
- An optional column that's there needs a value in every row. A route's file may have other columns,
  and either file may have empty ones with no heading. Those are passed over.
- A line break in a cell is an LF or a CR, even a CR on its own. Nothing else ends a line of a plan.
- A plan's numbers go up to 100,000 households or kg, 10,000 km, 10 km a minute, and a day for a
  household or an unloading.
- `open` never replaces a folder. A day is real or a rehearsal for good, and a rehearsal's clock runs
  from `open`. A rehearsing process reads no input, and ends once nothing is worth taking.
- A process stays with the day that it started on, even if another takes the folder's name. If the
  folder is renamed, it carries on there. If it's removed, the process ends with 1.
- A day's folder may be reached through a link, but no link inside it is followed. A link in a plan
  can't lead out of the plan.
- Times are in the machine's zone, or the one in TZ.
- Where the kernel has no inotify instance left, or the day's folder is renamed, a process warns,
  and its collector hears of a split when they next type.
