#!/bin/sh
# Rehearses large crews against the real clock. It takes two minutes, and needs a quiet machine, so
# it isn't in test/. Run it in an empty folder, with the built program's full path in PROGRAM.
set -eu
. "$(dirname "$0")/../test/city.sh"

# Rehearses $1 collectors at speed $2, with 12 lanes each, 300-minute shifts and a tenth absent.
rehearse_crew() {
  write_plan shift_minutes '
    for (c = 0; c < '"$1"'; c++) {
      x = c % 30 * 300
      y = int(c / 30) * 300
      collector("c" c, 150, x, y, 300)
      for (l = 1; l <= 12; l++) lane(5 + c * l % 19, 5 + (c + l) * 7 % 20, x + l * 20, y)
    }'
  rm -rf day
  "$PROGRAM" open day plan --rehearse "$2"
  for number in $(seq 0 $(($1 - 1))); do
    [ $((number % 10)) = 0 ] || "$PROGRAM" work day "c$number" &
  done > told 2> warnings
  wait
}

rehearse_crew 100 3000
"$PROGRAM" status day | grep 'Every lane is done'
rehearse_crew 1000 200
"$PROGRAM" status day | grep 'Every lane is done'

# No machine keeps up with this.
rehearse_crew 1000 100000
[ "$(grep -c "fell behind the rehearsal's clock" warnings)" = 900 ]

# A helper with 120 minutes stands at an absent owner's one-minute lanes, in a city of 3,500 routes.
write_plan shift_minutes '
  collector("asha", 150, 0, 0, 480)
  lanes(200, 1, 1, 0, 0, 0)
  collector("bala", 150, 0, 0, 120)'"$city"
rm -rf day

# He loses about 25 minutes to the machine at this speed.
"$PROGRAM" open day plan --rehearse 3000
"$PROGRAM" work day bala | grep -E 'Took 1[01][0-9] lanes, .* to asha-200, from asha'
"$PROGRAM" record day | grep -E '^bala +(8[5-9]|9[0-9]|1[01][0-9]) '
