# Notes

## Open questions about the spec
- Should a rehearsal make up the time that the machine's own delays cost? A helper with 120 minutes
  in a city of 3,500 routes is to serve "about 110" one-minute lanes at `--rehearse 3000`. He's
  given about 107, but his saves take about 10 minutes of the day, so he serves 90 to 100 and warns
  that he fell behind. At 600 he serves 114. For now nothing is made up, since that gap is to stay.

## Rules that must always hold
1. Every unserved household belongs to exactly one collector's route, at all times.
2. A lane that I have begun is never taken from me.
3. I am never given a stretch that doesn't fit in my cart, going by its recorded load.
4. A split happens only if it brings the pair's estimated finish earlier. That estimate is 24 hours
   later for a holder who's absent or has late lanes.
5. A split takes one connected stretch from the far end, and the owner keeps the rest.
6. Every household served is credited once, to whoever served it, and the credit is never lost.
7. However I restart, I have unfinished lanes in one stretch at most, over all the routes, and my
   process follows it.
8. In the record, served, nobody home and unserved add up to the plan's households.
9. Every lane written in a plan is in the day, or the plan is refused.
10. Households of my own route are never credited to me as "for others", nor anyone else's as "own".
11. I am never given a stretch that I'm estimated to finish after my shift ends.
12. The end that I last gave is the one that counts, however I restart and whichever route I'm on.
13. The end of a shift never takes a begun lane from me, or stops me from reporting it.
14. Once I'm told "Served in", the new count lasts, however I restart.
15. `also` never reopens a finished lane, or changes what's recorded in my cart.
16. If an unlocked route has a stretch for me all through my search, I'm given a stretch.
17. In a rehearsal, I don't leave for want of a stretch while my shift lasts and someone on duty has
    lanes left.
18. `open` and `also` agree on which names mean the same lane.

## Other rules
- A collector whose process isn't running is absent, with no grace period, and is estimated to come
  back in 24 hours. So one who starts late, or is restarting, can lose their whole route.
- A stretch is given without asking, with a helper's last `done` or as their process starts. It's
  theirs even if they then say that the cart is full. If they quit, it waits for someone's search.
- A begun lane stays with whoever began it, even if they go home. Nobody else can report it.
- A helper goes first to the nearest stretch of an owner who's absent or has late lanes, and
  otherwise to the one that brings its pair's finish forward the most. Any gain counts, even a
  second.
- A search reads every route once, and the choice goes by the routes as they were last read. A
  helper takes what the chosen route offers once they hold its lock, unless that has fallen behind
  the next best. If they then come back to that route, they pass it over again only if it no longer
  has a stretch for them from an owner who's absent or has late lanes.
- Of the boundaries that the helper's cart and shift allow, it goes where the pair would finish
  earliest. On a tie, the helper takes less.
- Estimates are in whole seconds, so a finish that's less than a second after the end of a shift is
  exactly at the end, and in time. `stay 21` allows a stretch of 21 minutes.
- For "Empty it, and there's a stretch to take", the `unload_minutes` come off the helper's own
  shift, and the owners are taken as they are now.
- Lanes can become late just because time passes. Their holder sees that in their next line.
- "Nothing worth taking fits in your shift" is said only if every route could be read, and none
  stayed locked.
- A helper walks the stretch in the route's order, and others may take from it in turn.
- One's own route is the one that the plan gave, so its lanes count as "own" even when taken back.
- On a real day, a search happens only when a process starts or its collector types a line that's
  accepted, so that nobody who has walked away is given work.
- Walks follow the x and y axes, and a collector's first is timed from `open`. Someone who's overdue
  is expected to end that walk or lane now, for as long as their process runs.
- The estimate has a cart emptied whenever it overflows, even partway through a lane. A rehearsal
  empties it only between lanes, so the two can count trips differently.
- A finished lane adds its whole expected load to the cart, up to full, even if the cart was emptied
  partway or some were out. It stays there until `empty` or `cart`.
- Households where nobody was home stay against the collector who called, uncredited, until someone
  reports them with `also`. They aren't offered again that day. `begin`, `done` and `also` can't be
  undone.
- `also` credits whoever typed it, even on a lane that someone else finished.
- A day that's already saved may have two lanes whose names now mean the same. `also` then goes to
  the one that's spelled as typed, but for case and extra plain spaces, or else to the first it
  finds.
- `also` passes over a route that can't be read, or whose file
  holds someone else's route. If no other has the lane, it's refused with "there's no such lane in
  the routes that could be read", and the process warns, and exits with 1 at the end.
- A line that's refused prints "No:" and the reason, changes nothing, and doesn't affect the exit
  code. A failure to save ends the process with 1, and the next one shows whether it was saved.
- A collector has one process at a time. It waits for its own route's lock for as long as it takes,
  as when the holder is suspended, and so does `also` for the lock of its lane's route. A helper
  waits 2 seconds, and then tries another route, unless someone has saved this one meanwhile.
- A search passes over a route that can't be read, warns, and exits with 1 at the end. The reports
  fail instead.
- A collector with unfinished lanes in a route that can be read starts there, with no warning,
  whichever other routes can't be read, even their own. With no such lanes, `work` fails if any
  route can't be read. Their own file counts as unreadable here if it holds someone else's route.
- A plan is refused if a collector (ignoring case) or a lane's name appears twice, a collector has
  no route file, or a route file has no collector. An absent collector stays in the plan.
- An optional column that's there needs a value in every row. A route's file may have other columns,
  and either file may have empty ones with no heading. Those are passed over.
- A line break in a cell is an LF or a CR, even a CR on its own. Nothing else ends a line of a plan.
- A plan's numbers go up to 100,000 households or kg, 10,000 km, 10 km a minute, and a day for a
  household or an unloading.
- Once a day is open, `open` warns of each lane that's heavier than every other collector's empty
  cart, in the order of the crew and then of the route. A crew of one gets no warning.
- `open` never replaces a folder. A day is real or a rehearsal for good, and a rehearsal's clock
  runs from `open`. A rehearsing process reads no input.
- A rehearsing collector who waits searches once a minute of the day, or once a real second if
  that's sooner. In a large crew it's less often, so that their searches use about one core in all.
  They don't unload until that would gain them a stretch, and don't wait for lanes in a route that
  can't be read. They're warned of each such route once.
- A rehearsing process that's started again counts its lost time from when its collector last began
  or finished a lane, or was given a stretch. One that fell behind warns even if it ends in a
  failure.
- A rehearsing collector finishes a begun lane. They go home if the next one is late, either before
  they unload or walk to it, or as they reach it.
- A process stays with the day that it started on, even if another takes the folder's name. If the
  folder is renamed, it carries on there. If it's removed, the process ends with 1.
- A day's folder may be reached through a link, but no link inside it is followed. A link in a plan
  can't lead out of the plan.
- Times are in the machine's zone, or the one in TZ.
- Where the kernel has no inotify instance left, or the day's folder is renamed, a process warns,
  and its collector hears of a split when they next type.
