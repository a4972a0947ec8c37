# Writes the plans for the scripts that need a large one. They read this file with `.`.

# Writes a new plan/, by running the awk statements $2. $1 is the crew's optional column, or empty.
# The statements may call:
#   collector(name, cart_kg, x, y, optional)   adds one to the crew, with an empty route
#   lane(households, kg, x, y)                 adds a lane to that route, named NAME-1, NAME-2, ...
#   lanes(count, households, kg, x, y, step)   adds like lanes, each `step` metres north of the last
write_plan() {
  rm -rf plan
  mkdir -p plan/routes
  awk -v column="$1" '
    function collector(name, cart_kg, x, y, optional) {
      print name "," cart_kg "," x "," y (column ? "," optional : "") > "plan/crew.csv"
      if (route_file) close(route_file)
      route_file = "plan/routes/" name ".csv"
      owner = name
      lane_count = 0
      print "lane,households,kg,x,y" > route_file
    }

    function lane(households, kg, x, y) {
      lane_count++
      print owner "-" lane_count "," households "," kg "," x "," y > route_file
    }

    function lanes(count, households, kg, x, y, step,  at) {
      for (at = 0; at < count; at++) lane(households, kg, x, y + at * step)
    }

    BEGIN {
      print "name,cart_kg,x,y" (column ? "," column : "") > "plan/crew.csv"
      '"$2"'
    }'
}

# Statements for a city of 3,500 routes and a million households, 300 metres apart, with shifts.
city='
  for (c = 1; c <= 3500; c++) {
    collector("c" c, 150, c * 300, 0, 480)
    lanes(15, 20, 15, c * 300, 0, 0)
  }'
