// Reads the plan for a day: a folder with crew.csv, and routes/NAME.csv for each collector.
import csv
import error
import format
import io
import system
import unicode
import ./route { Route }
import ./turns
import ./ward {
  CartSize, Collector, Coordinate, Households, Kilograms, Lane, Place, ServingTime, ShiftMinutes,
  UnloadingTime, WalkingSpeed,
}

// It becomes part of a file's name, and is typed on a command line.
type CollectorName = Text
  where is_printable(it)
      and not it.contains("/")
      and not it.starts_with(".")
      and not it.starts_with("-"),
    "has to be printable, with no slash, and no dot or dash at its start"

type LaneName = Text
  where is_printable(it) and not ward.lane_key(it).is_empty(), "has to be printable, and not blank"

fn is_printable(name: Str) -> Bool {
  not name.is_blank() and not name.char_list().any(char => char.is_unsafe_to_print())
}

data CrewRow {
  name: CollectorName,
  cart_kg: CartSize,
  x: Coordinate,
  y: Coordinate,
  seconds_per_household: ServingTime = 60,
  metres_per_minute: WalkingSpeed = 50,
  unload_minutes: UnloadingTime = 15,
  shift_minutes: ShiftMinutes?,
  other_columns: format.Flat<Map<Text, Text>>,
}

// CrewRow can't tell a blank cell from a missing column, so this is read too, to refuse a blank.
data FilledShiftCell { shift_minutes: ShiftMinutes = 0 }

data LaneRow { lane: LaneName, households: Households, kg: Kilograms, x: Coordinate, y: Coordinate }

CrewRow is csv.Csv
FilledShiftCell is csv.Csv
LaneRow is csv.Csv

// The line where the first cell with a line break starts. Any other mistake ends the search, and is
// left for the reader of the whole file to report.
fn find_line_break_in_cell(text: Str) -> Int? {
  for index, line in text.lines() {
    _ = csv.rows(line, ',') catch e {
      return if e.kind is :unclosed_quote { index + 1 } else { none }
    }

    if line.has('\r') { return index + 1 }  // It's inside quotes, or the line wouldn't be valid.
  }

  none
}

fn read_rows<Row: csv.Csv + Owned>(path: Path) -> List<Row> {
  text = io.read_text(path)

  // CSV allows such a cell, but two stray quotes would then hide the rows between them.
  if find_line_break_in_cell(text) is some(line) {
    fail error.other(
      "{path.display()}: a quote isn't closed, on line {line} (a cell can't hold a line break)"
    )
  }

  options = csv.RecordOptions {
    allow_missing: [
      "seconds_per_household", "metres_per_minute", "unload_minutes", "shift_minutes",
    ],
    trim_cells: true,
  }

  csv.decode<Row>(text, ',', options) catch e {
    fail error.other("{path.display()}: {system.unquoted_line("{e}")}")
  }
}

// Any other column may be a misspelling of an optional one, whose default would then be used. A
// route's columns are all required, so a misspelling there is refused anyway.
fn read_crew(path: Path) -> List<CrewRow> {
  rows = read_rows<CrewRow>(path)
  for row in rows {
    column = row.other_columns.value.keys().first() else continue
    known = csv.column_names<CrewRow>().join(", ")
    fail error.other(
      "{path.display()}: {system.unquoted_line("the column \"{column}\" isn't one of {known}")}"
    )
  }

  _ = read_rows<FilledShiftCell>(path)
  rows
}

// Returns each collector's name and route, in the crew's order.
pub fn read(folder: Path, now: Moment) -> Map<Text, Route> {
  claim if succeeds { turns.is_new_day(result) }

  var routes = Map<Text, Route>(), crew_keys = Set<Text>(), lane_owners = Map<Text, Text>()
  for row in read_crew("{folder}/crew.csv") {
    CrewRow { name, cart_kg, x, y, seconds_per_household, metres_per_minute, unload_minutes, .. } =
      row
    if not crew_keys.add(unicode.name_key(name)) { fail error.other("{name} is in the crew twice") }

    var lanes = List<Lane>()
    for line in read_rows<LaneRow>("{folder}/routes/{name}.csv") {
      key = ward.lane_key(line.lane)
      if lane_owners.get(key) is some(other) {
        fail error.other("the lane {line.lane} is listed twice: for {other} and for {name}")
      }

      lane_owners[key] = name
      place = Place { x: line.x, y: line.y }
      lanes.push(Lane { name: line.lane, households: line.households, kg: line.kg, place })
    }

    owner = Collector { name, cart_kg, seconds_per_household, metres_per_minute, unload_minutes }
    shift_end = row.shift_minutes.map(minutes => now + minutes * 1m)
    routes[name] = Route.new(owner, Place { x, y }, lanes, now, shift_end)
  }

  // The households of a route that was passed over would belong to nobody.
  for file in io.list_names("{folder}/routes") {
    (name, some(extension)) = file.cut_last('.') else continue
    if file.starts_with(".") or extension.lower_ascii() != "csv" { continue }
    if extension != "csv" or not routes.has(name) {
      fail error.other("the route {file} belongs to nobody in crew.csv")
    }
  }

  routes
}

// The lanes that are heavier than every other collector's empty cart, in the order of the crew and
// then of the route. A crew of one has none, since there's nobody to help anyway.
pub fn lanes_too_heavy_to_take(routes: Map<Text, Route>) -> List<Lane> {
  carts = routes.values().map(planned => planned.planned_collector().cart_kg).sorted().reversed()
  [largest, second, ..] = carts else return []

  var heavy = List<Lane>()
  for _, planned in routes {
    largest_other = if planned.planned_collector().cart_kg == largest { second } else { largest }
    heavy.append(planned.lanes.filter(lane => lane.kg > largest_other))
  }

  heavy
}
