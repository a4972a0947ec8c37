#!/bin/sh
# Rehearses a ward of 40 real processes with uneven routes. Four collectors are absent, and the rest
# are killed twice along the way. Each lane has to be served exactly once.
set -eu
. "$(dirname "$0")/city.sh"

write_plan seconds_per_household '
  for (c = 1; c <= 44; c++) {
    x = c % 7 * 200
    collector("c" c, 80 + c % 5 * 20, x, c * 20, 40 + c % 4 * 15)
    for (l = 1; l <= c * 7 % 25; l++) lane(5 + (c + l) % 20, 5 + c * l % 30, x + l * 10, c * 20)
  }'
"$PROGRAM" open day plan --rehearse 3000

start_crew() {
  crew=
  for number in $(seq 40); do
    "$PROGRAM" work day "c$number" >> "c$number.out" &
    crew="$crew $!"
  done
}

for _ in 1 2; do
  start_crew
  sleep 1
  kill -9 $crew 2> /dev/null || true  # Some may have finished.
  wait
done

start_crew
for process in $crew; do wait "$process"; done

"$PROGRAM" status day | grep 'Every lane is done'
"$PROGRAM" record day | grep -c ' took '

# The record has each planned lane once, with all its households served.
"$PROGRAM" lanes day | tail -n +2 > lanes
tail -q -n +2 plan/routes/*.csv | cut -d, -f1,2 | sort > planned
cut -d, -f2,6 lanes | sort | diff planned -

# Nobody was told to serve a lane that's credited to someone else.
awk -F, '{ print $4 ": Serving: " $2 }' lanes | sort > credited
cat c*.out | grep Serving | cut -d' ' -f1-3 | sort > told
comm -23 told credited | diff /dev/null -
