#!/bin/sh
# Tries the commands of the built program, $PROGRAM, on a real disk.
set -eu

mkdir -p plan/routes
printf 'name,cart_kg,x,y\nasha,100,0,0\n' > plan/crew.csv
printf 'lane,households,kg,x,y\nFirst,10,10,0,0\n' > plan/routes/asha.csv

"$PROGRAM" open day plan
"$PROGRAM" record day | grep -x 'asha  *0  *0  *0  *0  *10'
"$PROGRAM" --help | grep -i usage
if "$PROGRAM" open day plan; then exit 1; fi
