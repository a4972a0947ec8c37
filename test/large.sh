#!/bin/sh
# Runs each command on a city of 3,500 collectors and a million households. One route has 10,000
# weightless lanes, which is the search's worst case, since every cut fits in the cart. Another has
# the largest numbers that a plan may hold.
set -eu
. "$(dirname "$0")/city.sh"

write_plan '' '
  for (c = 1; c <= 3500; c++) {
    collector("c" c, 150, 900000 + c, 0)
    lanes(15, 20, 15, 900000 + c, 20, 20)
  }
  collector("long", 150, 0, 0)
  lanes(10000, 1, 0, 0, 20, 20)
  collector("heavy", 1, -10000000, 0)
  lanes(1000, 100000, 100000, -10000000, 20, 20)
  collector("helper", 100000, 0, 0)'

"$PROGRAM" open day plan
printf 'begin\ndone\n' | "$PROGRAM" work day helper | grep 'Took .* to long-10000, from long'
printf 'begin\ndone\n' | "$PROGRAM" work day heavy | grep 'cart 1/1 kg'
[ "$("$PROGRAM" status day | wc -l)" = 3504 ]
"$PROGRAM" record day | grep -x '(all)  *100001  *100000  *1  *0  *100959999'
[ "$("$PROGRAM" lanes day | wc -l)" = 63501 ]

# Each `also` looks through every route, and one has the largest number that may be typed.
printf 'begin\ndone 0\n' | "$PROGRAM" work day heavy > /dev/null
printf 'also 100000 HEAVY-2\nalso 1 nowhere\n' | "$PROGRAM" work day c1 > c1.out
grep -x 'Served in heavy-2: 100000 of 100000.' c1.out
grep -x "No: there's no such lane." c1.out
"$PROGRAM" record day | grep -x 'c1  *100000  *0  *100000  *0  *300'

# The heavy lanes just filled the helper's cart. With a smaller one, each of them is warned of.
sed -i 's/^helper,100000,/helper,99999,/' plan/crew.csv
"$PROGRAM" open tuesday plan 2> warnings
[ "$(grep -c "^rounds: heavy-.* fits no other collector's cart" warnings)" = 1000 ]
[ "$(wc -l < warnings)" = 1000 ]

# The same city, with shifts. The helper would need over a day to reach the far end of any route.
sed -i '1s/$/,shift_minutes/; 2,$s/$/,1440/' plan/crew.csv
"$PROGRAM" open wednesday plan 2> warnings
mkfifo keys
"$PROGRAM" work wednesday long < keys > long.out &
exec 3> keys
echo 'stay 0' >&3
for _ in $(seq 600); do
  if grep -q 'Past your shift: 10000 lanes, long-1 to long-10000' long.out; then break; fi
  sleep 0.1
done
"$PROGRAM" status wednesday | grep -x 'long is short of time for 10000 lanes, long-1 to long-10000.'
"$PROGRAM" work wednesday helper < /dev/null | grep 'Nothing worth taking fits in your shift'
exec 3>&-
wait
