#!/bin/sh
# Starts 200 relief collectors from one depot, in a city of 3,500 absent owners. Started together,
# they take no more than twice as long as one after another, and share out the same stretches.
set -eu
. "$(dirname "$0")/city.sh"

write_plan shift_minutes "$city"'
  for (r = 1; r <= 200; r++) collector("r" r, 150, 0, 0, 1440)'

# Prints the milliseconds until every helper of day $1 has been answered, starting $2 at a time.
# They stay on duty until then, since this holds their input open.
time_helpers() {
  "$PROGRAM" open "$1" plan > /dev/null
  : > "$1.out"
  mkfifo "$1.keys"
  exec 3<> "$1.keys"
  began=$(date +%s%N)
  for number in $(seq 200); do
    "$PROGRAM" work "$1" "r$number" < "$1.keys" >> "$1.out" 2>> "$1.err" 3>&- &
    [ $((number % $2)) = 0 ] || continue
    for _ in $(seq 30000); do
      if [ "$(grep -c -E '^(Next|No lanes)' "$1.out")" -ge "$number" ]; then break; fi
      sleep 0.01
    done
  done

  echo $((($(date +%s%N) - began) / 1000000))
  exec 3>&-
  wait
}

in_turn=$(time_helpers monday 1)
together=$(time_helpers tuesday 200)
echo "one after another: $in_turn ms, together: $together ms"
[ "$together" -le $((2 * in_turn)) ]

grep '^Took' monday.out | sort > taken
[ "$(wc -l < taken)" = 200 ]
grep '^Took' tuesday.out | sort | diff taken -
