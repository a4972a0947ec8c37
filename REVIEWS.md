# Reviews

## 2027-01-09, at 0e8f7c6
Two bugs, neither of which loses saved work. The spec's three rules and the ticket's two all held.

Tried on the built program:
- About 75 odd plans: stray quotes, line ends, byte-order marks, repeated and missing columns, and
  names that are long, in Devanagari, or like numbers or formulas. No lane was dropped.
- Six days of eight real processes, typing random reports, `stay` and `also` in broken pieces, with
  kills on three of them. Every count told and every begun lane lasted, and the record added up.
- `also` at its limits, on another's lane, behind a held lock, and on a day saved by the older build.
- A day renamed, removed, reached through a link, or inside another day or its plan. Route files
  cut short or replaced. Closed input, full output, a 100 MB line, and time zones.
- Rehearsals with absences, shifts and the highest speed. A search takes 0.4 s on a route of 10,000
  weightless lanes, and 6.5 s on one of 40,000.

### Bugs
**1. A rehearsal leaves households unserved that the plan has time for.**

    crew.csv                         routes/asha.csv          routes/bala.csv
    name,cart_kg,x,y,shift_minutes   lane,households,kg,x,y   lane,households,kg,x,y
    asha,100,0,0,50                  A1,10,60,0,0             B1,5,5,3000,0
    bala,100,3000,0,480              A2,10,60,0,0
                                     A3,10,60,0,0

    rounds open day plan --rehearse 600
    for name in asha bala; do rounds work day $name & done; wait
    rounds record day

- Right: none unserved. README.md says "What's unserved in the record afterwards is what the plan
  has no time for", and bala needs 70 minutes for A3, with 475 left.
- Seen: bala ends at minute 5 with "Nothing is worth taking now." A3 is late by minute 25, asha goes
  home, and the record has 10 unserved, with no warning. Run again, bala takes A3 and serves it.
  Each step follows a line of NOTES.md, but the planner is told that the crew is too small.

**2. `also` can't find a lane that has a no-break space inside its name,** as a name that's pasted
from a web page or a document may.

    printf 'name,cart_kg,x,y\nasha,100,0,0\n' > plan/crew.csv
    printf 'lane,households,kg,x,y\nTambat \302\240Ali,22,10,0,0\n' > plan/routes/asha.csv
    rounds open day plan
    printf 'begin\ndone 2\nalso 20 Tambat Ali\n' | rounds work day asha

- Right: it's accepted, with 22 of 22. The name is matched "ignoring case and extra spaces", and the
  same character is ignored at either end of a name.
- Seen: "No: there's no such lane.", so the 20 stay under "nobody home". It's the same if that's the
  only space, when the name on the screen looks just like what was typed. And `open` accepts both
  spellings in one plan, so a lane that's listed twice counts as 44 households.

### Gaps for the owner to decide
README.md or NOTES.md names each of these. Each was tried, and could hurt a user.
- **`also` on another's lane credits whoever types it.** asha types `done 2` for 22, and bala types
  `also 20 A1`. `record` then gives asha 2 and bala 20 for good, while `lanes` gives asha 22. The
  ticket has them "count like the rest of that lane's households". This is NOTES.md's open question.
- **A rehearsal's shifts run from `open`.** With the README's `--rehearse 3000` and a shift of 240
  minutes, a `work` that's typed 5 seconds later says only "Going home.", and all is unserved.
- **A rehearsal falls behind by the machine's own delays,** about 2 minutes in 300 at that speed. So
  two 10-minute lanes in a 20-minute shift leave one unserved, though exactly at the end is in time.
- **A replaced route file isn't noticed.** With asha.json copied over bala.json, `record` shows 80
  households for a plan of 40, and exits with 0, though `work` and `also` call such a file
  unreadable. An older copy put back reopens a finished lane, even under a running process.
- **One damaged route stops `record` for the whole crew,** and no command mends it.
- **A lane that's begun by someone who then goes home** can't be reported by whoever serves it, even
  with `also`.
- **`also` waits in silence for another route's lock,** for as long as that's held. Meanwhile its
  collector can't report their own lanes.
