#!/bin/sh
# Tries the built program, $PROGRAM, against the kernel's own locks and inotify.
set -eu

owner=
trap '[ -z "$owner" ] || kill -9 "$owner"' EXIT

# Waits up to 20 seconds for a file to have some text.
wait_for() {
  for _ in $(seq 200); do
    if grep -qF -- "$2" "$1"; then return; fi
    sleep 0.1
  done
  echo "expected '$2' in $1, but got: $(cat "$1")"
  exit 1
}

mkdir -p plan/routes
printf '%s\n' name,cart_kg,x,y asha,100,0,0 बाळा,100,120,0 > plan/crew.csv
printf '%s\n' lane,households,kg,x,y A,10,10,0,0 B,10,10,60,0 C,10,10,120,0 D,10,10,180,0 \
  > plan/routes/asha.csv
printf '%s\n' lane,households,kg,x,y > plan/routes/बाळा.csv

"$PROGRAM" --help | grep -i usage
"$PROGRAM" open day plan
if "$PROGRAM" open day plan; then exit 1; fi

mkfifo keys
: > asha.out
"$PROGRAM" work day asha < keys > asha.out &
owner=$!
exec 3> keys
echo begin >&3
wait_for asha.out 'Serving: A'
if "$PROGRAM" work day asha < /dev/null; then exit 1; fi

# A helper doesn't move the boundary while someone else holds the route's lock.
flock day/locks/asha.route "$PROGRAM" work day बाळा < /dev/null | grep 'is locked'

# Without typing anything, the owner hears of the split.
printf 'begin\ndone\nbegin\ndone\n' > lines
"$PROGRAM" work day बाळा < lines | grep 'Took 2 lanes, C to D, from asha'
wait_for asha.out 'बाळा took 2 lanes, C to D, from you'

# A killed owner is off duty at once, and keeps the lane that they began.
"$PROGRAM" status day | grep 'asha  *serving  *A'
kill -9 "$owner"
wait "$owner" || true
owner=
"$PROGRAM" status day | grep 'asha  *off duty  *A'
printf 'begin\ndone\n' | "$PROGRAM" work day बाळा | grep 'Nothing is worth taking'
echo 'done 9' | "$PROGRAM" work day asha

"$PROGRAM" record day > record
grep -x 'asha  *9  *9  *0  *1  *0' record
grep -x 'बाळा  *30  *0  *30  *0  *0' record

# Two processes at once report 200 more households of a lane that has 150 left.
printf '%s\n' lane,households,kg,x,y A,150,10,0,0 > plan/routes/asha.csv
"$PROGRAM" open tuesday plan
printf 'begin\ndone 0\n' | "$PROGRAM" work tuesday asha
seq 100 | sed 's/.*/also 1 a/' > lines
"$PROGRAM" work tuesday asha < lines > asha.out &
owner=$!
"$PROGRAM" work tuesday बाळा < lines > helper.out
wait "$owner"
owner=

# Each count was told once, and each collector is credited with those that they were told.
seq 150 | sed 's/.*/Served in A: & of 150./' | sort > counts
grep -h '^Served' asha.out helper.out | sort | diff counts -
ashas=$(grep -c '^Served' asha.out)
"$PROGRAM" record tuesday > record
grep -x "asha  *$ashas  *$ashas  *0  *0  *0" record
grep -x "बाळा  *$((150 - ashas))  *0  *$((150 - ashas))  *0  *0" record
