#!/bin/sh
# Rehearses large crews against the real clock. It takes about two minutes, so it isn't in test/.
# Run it in an empty folder, with the built program's full path in PROGRAM. To run just one part,
# name it: `crews`, which needs a machine that keeps up, or `helper`, which allows for its delays.
set -eu
. "$(dirname "$0")/../test/city.sh"

fail() {
  echo "FAILED: $*" >&2
  exit 1
}

open_day() {
  rm -rf "$1"
  folder=$1
  shift
  "$PROGRAM" open "$folder" plan "$@" > /dev/null || fail "$folder couldn't be opened"
}

# Rehearses $1 collectors at speed $2, with 12 lanes each, 300-minute shifts and a tenth absent.
# Sets `behind` to the number who warned that they fell behind.
rehearse_crew() {
  write_plan shift_minutes '
    for (c = 0; c < '"$1"'; c++) {
      x = c % 30 * 300
      y = int(c / 30) * 300
      collector("c" c, 150, x, y, 300)
      for (l = 1; l <= 12; l++) lane(5 + c * l % 19, 5 + (c + l) * 7 % 20, x + l * 20, y)
    }'
  open_day day --rehearse "$2"
  for number in $(seq 0 $(($1 - 1))); do
    [ $((number % 10)) = 0 ] || "$PROGRAM" work day "c$number" &
  done > told 2> warnings
  wait
  behind=$(grep -c "fell behind the rehearsal's clock" warnings || true)
}

check_all_served() {
  rehearse_crew "$1" "$2"
  [ "$("$PROGRAM" status day)" = 'Every lane is done.' ] ||
    fail "a crew of $1 at speed $2 left lanes unserved, and $behind of them fell behind the clock"
  echo "A crew of $1 at speed $2 served every lane."
}

check_crews() {
  check_all_served 100 3000
  check_all_served 1000 200

  # No machine keeps up with this.
  rehearse_crew 1000 100000
  [ "$behind" = 900 ] || fail "at speed 100000, $behind of 900 warned that they fell behind"
  echo "At speed 100000, all 900 warned that they fell behind."
}

# All times below are in microseconds.
minute=60000000

now() { date +%s%6N; }

# The last time that's saved under the key $2 in the file $1.
saved_time() { date -d "$(grep -o "\"$2\":\"[^\"]*" "$1" | tail -n 1 | cut -d'"' -f4)" +%s%6N; }

# Raises `reading` and `saving` to what the machine now takes to read the city, and to save asha's
# route. They're timed on a real day, by commands that neither search nor rehearse.
time_machine() {
  began=$(now)
  "$PROGRAM" status real > /dev/null || fail "the real day couldn't be read"
  took=$(($(now) - began))
  [ "$took" -le "$reading" ] || reading=$took

  began=$(now)
  seq -f 'cart %g' 50 | "$PROGRAM" work real asha > /dev/null || fail "asha's reports failed"
  took=$((($(now) - began) / 50))
  [ "$took" -le "$saving" ] || saving=$took
}

# Rehearses bala at speed $1, and works out what he has to be given and to serve. A busy machine
# varies a lot, so he's allowed four times what it took for the same work just before or after.
rehearse_helper() {
  reading=0 saving=0
  time_machine
  open_day day --rehearse "$1"
  started=$(now)
  "$PROGRAM" work day bala > told 2> warnings || fail "bala's process failed: $(cat warnings)"
  ended=$(now)
  time_machine

  # His shift runs from when the day was opened. A search reads the city, and syncs as a save does.
  opened=$(saved_time day/day.json opened)
  left=$((120 * minute - (started - opened + 4 * (reading + saving)) * $1))
  least_given=$((left / minute))

  # A lane takes a minute, and a save to begin it and another to finish it.
  least_served=$((left / (minute + 4 * 2 * saving * $1)))
}

# bala has 120 minutes, and stands at an absent owner's one-minute lanes in a city of 3,500 routes.
check_helper() {
  write_plan shift_minutes '
    collector("asha", 150, 0, 0, 480)
    lanes(200, 1, 1, 0, 0, 0)
    collector("bala", 150, 0, 0, 120)'"$city"
  open_day real

  # If the machine's delays take half of his shift, there's too little left to judge him by.
  for speed in 3000 600 120; do
    rehearse_helper $speed
    [ "$least_served" -lt 60 ] || break
    echo "At speed $speed, the machine left bala time for only $least_served lanes."
  done
  [ "$least_served" -ge 60 ] || fail "the machine is too slow to judge bala at any speed"

  given=$(sed -n '1s/^bala: Took \([0-9]*\) lanes, .* to asha-200, from asha\.$/\1/p' told)
  [ -n "$given" ] || fail "bala wasn't given asha's last lanes, but told: $(head -n 1 told)"
  [ "$given" -ge "$least_given" ] ||
    fail "bala was given $given lanes, but the machine left him time for $least_given"

  # Less than a second over the end of a shift is in time.
  taken_at=$(saved_time day/routes/asha.json at)
  minutes_left=$(((opened + 120 * minute - taken_at + 999999) / minute))
  [ "$given" = "$minutes_left" ] ||
    fail "bala was given $given lanes when he had $minutes_left minutes left"

  served=$("$PROGRAM" record day | awk '$1 == "bala" { print $2 }')
  [ "$served" -ge "$least_served" ] ||
    fail "bala served $served lanes, but the machine left him time for $least_served"
  [ "$served" -le "$given" ] || fail "bala served $served lanes, but was given only $given"
  [ "$served" = "$given" ] || [ $(((ended - opened) * speed)) -gt $((119 * minute)) ] ||
    fail "bala went home after $served of his $given lanes, with time for another"
  echo "At speed $speed, bala was given $given lanes (at least $least_given)," \
    "and served $served (at least $least_served)."
}

for part in ${*:-crews helper}; do "check_$part"; done
