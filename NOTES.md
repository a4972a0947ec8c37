# Notes
README.md explains the words that are used here.

## Rules that must always hold
1. Every unserved household belongs to exactly one collector's route, at all times.
2. A lane that I have begun is never taken from me, and I can report it even after my shift ends.
3. I am never given a stretch that doesn't fit in my cart, going by its recorded load, or that I'm
   estimated to finish after my shift ends.
4. A split takes one connected stretch from the far end, and the owner keeps the rest.
5. A split happens only if it brings the pair's estimated finish earlier. That estimate is 24 hours
   later for a holder who's absent or has late lanes.
6. If an unlocked route has a stretch for me all through my search, I'm given a stretch.
7. However I restart, I have unfinished lanes in one stretch at most, over all the routes, and my
   process follows it.
8. The end of shift that I last gave is the one that counts, however I restart and whichever route
   I'm on.
9. Every household served is credited once, to whoever served it, and the credit is never lost. So
   once I'm told "Served in", the new count lasts, however I restart.
10. Households of my own route are never credited to me as "for others", nor anyone else's as "own".
11. Every lane written in a plan is in the day, or the plan is refused.
12. In the record, served, nobody home and unserved add up to the plan's households.
13. `also` never reopens a finished lane, or changes what's recorded in my cart.
14. `open` and `also` agree on which names mean the same lane.
15. In a rehearsal, I don't leave for want of a stretch while my shift lasts and someone on duty has
    lanes left.

## Other rules
### Plans
- A plan is refused if a collector appears twice (ignoring case) or has no route file, or if a route
  file has no collector. An absent collector stays in the plan.
- An optional column that's there needs a value in every row. A route's file may have other columns,
  and either file may have empty ones with no heading. Those are passed over.
- A line break in a cell is an LF or a CR, even a CR on its own. Nothing else ends a line of a plan.
- A plan's numbers go up to 100,000 households or kg, 10,000 km, 10 km a minute, and a day for a
  household or an unloading.
- The warnings of lanes that are too heavy come once the day is open, in the order of the crew and
  then of the route. A crew of one gets none.

### The day's folder
- `open` never replaces a folder, and a day is real or a rehearsal for good.
- If the folder is renamed, a process carries on there. If it's removed, the process ends with 1.
- The folder may be reached through a link, but no link inside it is followed. A link in a plan
  can't lead out of the plan.
- Where the kernel has no inotify instance left, or the folder is renamed, a process warns, and its
  collector hears of a split when they next type.
- A collector has one process at a time. A report or an `also` waits for its route's lock for as
  long as it takes. A helper waits 2 seconds, and then tries another route, unless someone has saved
  this one meanwhile.
- Times are in the machine's zone, or the one in TZ.

### Reports
- A line that's refused prints "No:" and the reason, and doesn't affect the exit code. A failure to
  save ends the process with 1, and the next one shows whether it was saved.
- `begin`, `done` and `also` can't be undone.
- A begun lane stays with whoever began it, even if they go home. Nobody else can report it.
- A finished lane adds its whole expected load to the cart, up to full, even if the cart was emptied
  partway or some were out. It stays there until `empty` or `cart`.
- Households where nobody was home stay against the collector who called, uncredited, until someone
  reports them with `also`. They aren't offered again that day.
- A day that an older build saved may have two lanes whose names now mean the same. `also` then goes
  to the one that's spelled as typed, but for case and extra plain spaces, or else to the first it
  finds.

### Searches
- On a real day, a search happens only when a process starts or its collector types a line that's
  accepted, so that nobody who has walked away is given work. The stretch is given without asking,
  and is theirs even if they then say that the cart is full. If they quit, it waits for someone's
  search.
- An absence has no grace period, so one who starts late, or is restarting, can lose their whole
  route.
- A helper goes first to the nearest stretch of a holder who's absent or has late lanes, and
  otherwise to the one that brings its pair's finish forward the most. Any gain counts, even a
  second.
- A search reads every route once, and the choice goes by the routes as they were last read. A
  helper takes what the chosen route offers once they hold its lock, unless that has fallen behind
  the next best. If they then come back to that route, they pass it over again only if it no longer
  has a stretch for them from a holder who's absent or has late lanes.
- A helper walks the stretch in the route's order, and others may take from it in turn.
- For "Empty it, and there's a stretch to take", the `unload_minutes` come off the helper's own
  shift, and the holders are taken as they are now. "Nothing worth taking fits in your shift" is
  said only if every route could be read, and none stayed locked.

### Estimates
- Estimates are in whole seconds, so a finish that's less than a second after the end of a shift is
  exactly at the end, and in time. `stay 21` allows a stretch of 21 minutes.
- Walks follow the x and y axes, and a collector's first is timed from `open`. Someone who's overdue
  is expected to end that walk or lane now, for as long as their process runs. So lanes can become
  late just because time passes, and their holder sees that in their next line.
- The estimate has a cart emptied whenever it overflows, even partway through a lane. A rehearsal
  empties it only between lanes, so the two can count trips differently.

### Routes that can't be read
A route that can't be read stops `status`, `record` and `lanes`, and a running process whose stretch
is in it. Otherwise `work` passes over it as this table says, and once it has warned of one, it
exits with 1 at the end.

| When | It warns | If the other routes don't have what's wanted | A file that holds someone else's route |
|-|-|-|-|
| A process starts | Never | With no unfinished lanes in them, `work` fails. | Can't be read, if it's the collector's own file. |
| `also` | Only if no other route has the lane | It's refused with "there's no such lane in the routes that could be read". | Can't be read. |
| A search | Each time, but in a rehearsal once for each route | The helper gets no stretch, and a rehearsing one doesn't wait for that route's lanes. | Is searched like any other. |

### Rehearsals
- A rehearsal makes up no lost time, and the warning is all that's done about it. A process that's
  started again counts its lost time from when its collector last began or finished a lane, or was
  given a stretch. One that fell behind warns even if it ends in a failure.
- A rehearsing process reads no input.
- A collector who waits searches once a minute of the day, or once a real second if that's sooner.
  In a large crew it's less often, so that their searches use about one core in all. They don't
  unload until that would gain them a stretch.
- A collector finishes a begun lane. They go home if the next one is late, either before they unload
  or walk to it, or as they reach it.
