# Reviews

## 2027-01-09, at 0e8f7c6
Two bugs, neither of which loses saved work. The spec's three rules and the ticket's two all held.

Tried on the built program:
- About 75 odd plans: stray quotes, line ends, byte-order marks, repeated and missing columns, and
  names that are long, in Devanagari, or like numbers or formulas. No lane was dropped.
- Six days of eight real processes, typing random reports, `stay` and `also` in broken pieces, with
  kills on three of them. Every count told and every begun lane lasted, and the record added up.
- `also` at its limits, on another's lane, behind a held lock, and on a day saved by the older build.
- A day renamed, removed, reached through a link, or inside another day or its plan. Route files
  cut short or replaced. Closed input, full output, a 100 MB line, and time zones.
- Rehearsals with absences, shifts and the highest speed. A search takes 0.4 s on a route of 10,000
  weightless lanes, and 6.5 s on one of 40,000.

### Bugs
**1. A rehearsal leaves households unserved that the plan has time for.**

    crew.csv                         routes/asha.csv          routes/bala.csv
    name,cart_kg,x,y,shift_minutes   lane,households,kg,x,y   lane,households,kg,x,y
    asha,100,0,0,50                  A1,10,60,0,0             B1,5,5,3000,0
    bala,100,3000,0,480              A2,10,60,0,0
                                     A3,10,60,0,0

    rounds open day plan --rehearse 600
    for name in asha bala; do rounds work day $name & done; wait
    rounds record day

- Right: none unserved. README.md says "What's unserved in the record afterwards is what the plan
  has no time for", and bala needs 70 minutes for A3, with 475 left.
- Seen: bala ends at minute 5 with "Nothing is worth taking now." A3 is late by minute 25, asha goes
  home, and the record has 10 unserved, with no warning. Run again, bala takes A3 and serves it.
  Each step follows a line of NOTES.md, but the planner is told that the crew is too small.

**2. `also` can't find a lane that has a no-break space inside its name,** as a name that's pasted
from a web page or a document may.

    printf 'name,cart_kg,x,y\nasha,100,0,0\n' > plan/crew.csv
    printf 'lane,households,kg,x,y\nTambat \302\240Ali,22,10,0,0\n' > plan/routes/asha.csv
    rounds open day plan
    printf 'begin\ndone 2\nalso 20 Tambat Ali\n' | rounds work day asha

- Right: it's accepted, with 22 of 22. The name is matched "ignoring case and extra spaces", and the
  same character is ignored at either end of a name.
- Seen: "No: there's no such lane.", so the 20 stay under "nobody home". It's the same if that's the
  only space, when the name on the screen looks just like what was typed. And `open` accepts both
  spellings in one plan, so a lane that's listed twice counts as 44 households.

### Gaps for the owner to decide
README.md or NOTES.md names each of these. Each was tried, and could hurt a user.
- **`also` on another's lane credits whoever types it.** asha types `done 2` for 22, and bala types
  `also 20 A1`. `record` then gives asha 2 and bala 20 for good, while `lanes` gives asha 22. The
  ticket has them "count like the rest of that lane's households". This is NOTES.md's open question.
- **A rehearsal's shifts run from `open`.** With the README's `--rehearse 3000` and a shift of 240
  minutes, a `work` that's typed 5 seconds later says only "Going home.", and all is unserved.
- **A rehearsal falls behind by the machine's own delays,** about 2 minutes in 300 at that speed. So
  two 10-minute lanes in a 20-minute shift leave one unserved, though exactly at the end is in time.
- **A replaced route file isn't noticed.** With asha.json copied over bala.json, `record` shows 80
  households for a plan of 40, and exits with 0, though `work` and `also` call such a file
  unreadable. An older copy put back reopens a finished lane, even under a running process.
- **One damaged route stops `record` for the whole crew,** and no command mends it.
- **A lane that's begun by someone who then goes home** can't be reported by whoever serves it, even
  with `also`.
- **`also` waits in silence for another route's lock,** for as long as that's held. Meanwhile its
  collector can't report their own lanes.

## 2027-01-09, at c3a69f9
This looked where the review above didn't. It found two more bugs, both in a large city, and neither
loses saved work. The code hasn't changed, so the two above are still open. Times are on 4 cores.

Tried on the built program, with nothing wrong unless it's listed below:
- A real terminal: Ctrl-C, Ctrl-Z, Ctrl-S, `bg` and `fg`, a hang-up halfway through a line, and
  seven signals.
- 1,416 generated plans that put padding, byte-order marks or odd quotes before two ditto marks.
  None lost a lane. Also ragged rows, odd numbers, misspelt headings, and 23 odd collectors' names.
- A limit on file size during `open` and a save, mixed umasks, paths with `.` and `..`, links in a
  plan, stray files in routes/, and deleted lock files.
- Whole crews of 30 to 1,000 real processes in rehearsal, and up to 200 helpers who search at once.

### Bugs
Both start from this city, which is the size of the one in test/large.sh:

    mkdir -p plan/routes; h=lane,households,kg,x,y
    echo name,cart_kg,x,y,shift_minutes > plan/crew.csv
    for i in $(seq 3500); do
      echo c$i,150,$((i * 300)),0,480 >> plan/crew.csv
      (echo $h; seq -f "C$i-%g,20,15,$((i * 300)),0" 15) > plan/routes/c$i.csv
    done

**3. Helpers who search at the same time wait minutes for a stretch, on a real day.** Here 200
relief collectors start from one depot, while the others aren't on duty.

    for i in $(seq 200); do
      echo r$i,150,0,0,1440 >> plan/crew.csv; echo $h > plan/routes/r$i.csv
    done
    rounds open day plan
    for i in $(seq 200); do sleep 300 | rounds work day r$i & done

- Right: each is told of a stretch within seconds. Started one after another, all 200 have theirs
  in 11.5 s.
- Seen: half wait over 125 s and the last 170 s, with nothing printed. Each does get a stretch. In a
  like city, 50 helpers took 10 s, 100 took 42 s and 200 took 151 s, so it grows as the square.

**4. A rehearsing helper can search for their whole shift, and take nothing,** though an absent
owner's lanes are where they stand.

    sed -i '1a asha,150,0,0,480\nbala,150,0,0,120' plan/crew.csv
    (echo $h; seq -f A%g,1,1,0,0 200) > plan/routes/asha.csv; echo $h > plan/routes/bala.csv
    rounds open day plan --rehearse 3000 && rounds work day bala

- Right: bala takes about 110 of asha's one-minute lanes. README.md says that what's unserved "is
  what the plan has no time for". With asha's row moved to the end of crew.csv, bala takes 106 to
  108, and at `--rehearse 600`, 117.
- Seen, in five runs of five: bala is silent for the 120 minutes, says "Nothing worth taking fits in
  your shift.", and exits with 0, having served nobody. A slower speed or faster machine may hide it.

### Gaps for the owner to decide
- **A rehearsal that the machine can't keep up with doesn't say so.** This is the delay listed
  above, but it can be far more than 2 minutes in 300. With 1,000 collectors, a tenth absent, shifts
  of 300 minutes and the README's `--rehearse 3000`, three runs left 52,133 to 58,041 of 180,327
  households unserved. At `--rehearse 200` the same plan left none. Bugs 3 and 4 may add to this. A
  crew of 500 left none at 3000.
- **Coming back only to type `also` can take a neighbor's whole round.** bala has finished and gone,
  and asha's process is down for a moment. `printf 'also 8 B1\nquit\n' | rounds work day bala` gives
  him all her lanes, 3 km away, and he's then off duty with them. She gets them back as she
  restarts. NOTES.md has both rules: a search as a process starts, and no grace period.
- **A process that's suspended with Ctrl-Z stays on duty.** `status` shows it as serving, so its
  lanes aren't offered as an absent owner's are.
- **Deleting a lock file isn't noticed,** though someone who's told "already on duty" may well try
  it. Without locks/asha.duty, a second process of asha's starts. Once that ends, she counts as
  absent while her first still runs, and a helper takes her round. And while the file of anyone with
  work left is missing, `status` and any helper's search end with 1, for the whole crew.
- **A route that's misnamed or in a subfolder is passed over in silence,** as routes/z.csv.txt and
  routes/north/z.csv are, if z isn't in crew.csv either. NOTES.md's rule 9 has every lane of a plan
  in the day, or the plan refused.
- **A link that stays inside the plan is refused if it leaves routes/,** as routes/asha.csv to
  ../asha-monday.csv does, with "access is denied" and advice to edit package.stet. NOTES.md rules
  out only links that lead out of the plan.
