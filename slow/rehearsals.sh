#!/bin/sh
# Rehearses large crews against the real clock. It takes two minutes, and needs a quiet machine, so
# it isn't in test/. Run it in an empty folder, with the built program's full path in PROGRAM.
set -eu

# Rehearses $1 collectors at speed $2, with 12 lanes each, 300-minute shifts and a tenth absent.
rehearse_crew() {
  rm -rf plan day
  mkdir -p plan/routes
  awk -v count="$1" 'BEGIN {
    print "name,cart_kg,x,y,shift_minutes" > "plan/crew.csv"
    for (c = 0; c < count; c++) {
      x = c % 30 * 300
      y = int(c / 30) * 300
      print "c" c ",150," x "," y ",300" > "plan/crew.csv"
      file = "plan/routes/c" c ".csv"
      print "lane,households,kg,x,y" > file
      for (l = 1; l <= 12; l++) {
        print "c" c "-" l "," 5 + c * l % 19 "," 5 + (c + l) * 7 % 20 "," x + l * 20 "," y > file
      }
      close(file)
    }
  }'
  "$PROGRAM" open day plan --rehearse "$2"
  for number in $(seq 0 $(($1 - 1))); do
    [ $((number % 10)) = 0 ] || "$PROGRAM" work day "c$number" &
  done > told 2> warnings
  wait
}

rehearse_crew 100 3000
"$PROGRAM" status day | grep 'Every lane is done'
rehearse_crew 1000 200
"$PROGRAM" status day | grep 'Every lane is done'

# No machine keeps up with this.
rehearse_crew 1000 100000
[ "$(grep -c "fell behind the rehearsal's clock" warnings)" = 900 ]

# A helper with 120 minutes stands at an absent owner's one-minute lanes, in a city of 3,500 routes.
rm -rf plan day
mkdir -p plan/routes
header=lane,households,kg,x,y
printf '%s\n' name,cart_kg,x,y,shift_minutes asha,150,0,0,480 bala,150,0,0,120 > plan/crew.csv
(echo $header; seq -f A%g,1,1,0,0 200) > plan/routes/asha.csv
echo $header > plan/routes/bala.csv
for c in $(seq 3500); do
  echo "c$c,150,$((c * 300)),0,480" >> plan/crew.csv
  (echo $header; seq -f "C$c-%g,20,15,$((c * 300)),0" 15) > "plan/routes/c$c.csv"
done

# He loses about 25 minutes to the machine at this speed.
"$PROGRAM" open day plan --rehearse 3000
"$PROGRAM" work day bala | grep -E 'Took 1[01][0-9] lanes, .* to A200, from asha'
"$PROGRAM" record day | grep -E '^bala +(8[5-9]|9[0-9]|1[01][0-9]) '
