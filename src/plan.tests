import system { FakeDisk }
import ./route { Situation }
import ./samples { collector, east }

const lane_header = "lane,households,kg,x,y\n"

fn disk_with_plan() -> FakeDisk {
  var disk = FakeDisk.new()
  disk.files["plan/crew.csv"] = copy "name,cart_kg,x,y\nasha,100,5,-5\nबाळा,80,0,0\n".bytes
  disk.files["plan/routes/asha.csv"] = concat([lane_header, "\"Peth, north\", 12, 9, 40, -3\r\n"])
  disk.files["plan/routes/बाळा.csv"] = copy lane_header.bytes
  disk
}

with Fs, Disk, FileInfo, FileControl = disk_with_plan()

fn complaint_about(file: Str, text: Str) -> Text {
  Fs.files["plan/{file}"] = copy text.bytes
  _ = read("plan", Moment.epoch()) catch e { return "{e}" }
  "none"
}

test "a plan gives each collector a route, which may be empty" {
  routes = read("plan", Moment.epoch())
  expect routes.keys() == ["asha", "बाळा"]
  expect routes.get("asha")?.lanes
    == [Lane { name: "Peth, north", households: 12, kg: 9, place: Place { x: 40, y: -3 } }]
  expect routes.values()[0].stretches[0].worker.place == Place { x: 5, y: -5 }
  expect routes.values()[0].stretches[0].worker.collector == Collector {
    name: "asha",
    cart_kg: 100,
    seconds_per_household: 60,
    metres_per_minute: 50,
    unload_minutes: 15,
  }

  expect routes.values()[1].lanes.is_empty()
}

test "a lane can't be on two routes" {
  expect complaint_about("routes/बाळा.csv", "{lane_header}\"peth,  North\",1,1,0,0\n")
    == `the lane "peth,  North" is listed twice: for asha and for "बाळा"`
}

test "a lane can't be listed again with another kind of space" {
  Fs.files["plan/routes/asha.csv"] = concat([lane_header, "Tambat\u{a0}Ali,22,10,0,0\n"])
  expect complaint_about("routes/बाळा.csv", "{lane_header}Tambat Ali,22,10,0,0\n").contains("twice")
}

test "a lane's name can't be only spaces and characters that are ignored" {
  name = each("\u{200b}", "\u{ad}", "\u{a0}\u{ad}\u{2060} \u{200c}\u{200d}\u{feff}")
  expect complaint_about("routes/asha.csv", "{lane_header}A1,10,10,0,0\n{name},22,10,50,0\n")
    == `"plan/routes/asha.csv": lane: has to be printable, and not blank, on line 3`
}

test "a route can't be left without a collector" {
  file = each("chhaya.csv", "asha.CSV")
  expect complaint_about("routes/{file}", lane_header)
    == "the route {file} belongs to nobody in crew.csv"
}

test "a mistake in the crew is refused" {
  (row, expected) = each(
    ("Asha,100,0,0", `"Asha" is in the crew twice`),
    ("chhaya,100,0,0", "no such file"),
    ("../x,100,0,0", "no slash"),
    ("-x,100,0,0", "no dot or dash"),
    (" ,100,0,0", "printable"),
    ("a\u{1b}b,100,0,0", "printable"),
    ("chhaya,0,0,0", "cart_kg"),
  )
  expect complaint_about("crew.csv", "name,cart_kg,x,y\nasha,100,0,0\n{row}\n").contains(expected)
}

test "a bad number is reported with its file, line and column" {
  expect complaint_about("routes/asha.csv", "{lane_header}A,1,1,0,0\nB,1,-1,0,0\n")
    == `"plan/routes/asha.csv": kg: must be 0 to 100000, on line 3`
}

test "each optional column is used, wherever it stands" {
  Fs.files["plan/crew.csv"] = copy """
    unload_minutes, name,metres_per_minute,cart_kg,x,y,seconds_per_household
    7,asha,35,100,0,0,80
    0,बाळा,1,80,0,0,1
    """.bytes
  expect read("plan", Moment.epoch()).values()[0].stretches[0].worker.collector == Collector {
    name: "asha",
    cart_kg: 100,
    seconds_per_household: 80,
    metres_per_minute: 35,
    unload_minutes: 7,
  }
}

fn shift_ends(opened: Moment) -> List<Moment?> {
  read("plan", opened).values().map(planned => planned.stretches[0].worker.shift_end)
}

test "a shift is counted from the opening, and has no end without the column" {
  opened = Moment.epoch() + 7h
  expect shift_ends(opened) == [none, none]
  Fs.files["plan/crew.csv"] =
    copy "name,cart_kg,x,y,shift_minutes\nasha,100,0,0,1440\n,,,,\nबाळा,80,0,0,0\n".bytes
  expect shift_ends(opened) == [opened + 24h, opened]
}

test "a shift that's out of range, or blank for one collector, is refused" {
  (cell, reason) = each(
    ("1441", "must be 0 to 1440"),
    ("-1", "must be 0 to 1440"),
    (" ", "is empty, but must be a whole number"),
  )
  crew = "name,cart_kg,x,y,shift_minutes\nasha,100,0,0,600\nबाळा,80,0,0,{cell}\n"
  expect complaint_about("crew.csv", crew)
    == "\"plan/crew.csv\": shift_minutes: {reason}, on line 3"
}

test "a misspelt optional column is refused" {
  column = each("unload_minute", "Unload_Minutes", "meters_per_minute", "seconds per household", "")
  expect complaint_about("crew.csv", "name,cart_kg,x,y,{column}\nasha,100,0,0,5\nबाळा,80,0,0,\n")
    == "\"plan/crew.csv\": the column \"{column}\" isn't one of name, cart_kg, x, y, "
      + "seconds_per_household, metres_per_minute, unload_minutes, shift_minutes"
}

test "an optional column can't be given twice, or left blank for someone" {
  (columns, cells) = each(
    ("unload_minutes, unload_minutes", "5,6"),
    ("unload_minutes", ""),
    ("shift_minutes, shift_minutes", "5,6"),
    ("shift_minutes", ""),
  )
  crew = "name,cart_kg,x,y,{columns}\nasha,100,0,0,{cells}\nबाळा,80,0,0,{cells}\n"
  expect complaint_about("crew.csv", crew).starts_with(`"plan/crew.csv": `)
}

test "what can't be a mistake is passed over" {
  (file, text) = each(
    ("crew.csv", "name,cart_kg,x,y,,\nasha,100,0,0,,\nबाळा,80,0,0,,\n"),
    ("routes/asha.csv", "lane,households,kg,x,y,notes\nA,1,1,0,0,a dog\n"),
    ("routes/README", ""),
    ("routes/notes.txt", ""),
    ("routes/.~lock.asha.csv", ""),
  )
  expect complaint_about(file, text) == "none"
}

// What people type in a spare column, whether or not it's valid CSV.
table Note | text: Str   | is_whole_cell: Bool {
  empty    | ""          | true
  plain    | "dogs"      | true
  quoted   | `"a, b"`    | true
  doubled  | `"5"" gap"` | true
  ditto    | `"`         | false
  opening  | `"dogs`     | false
  closing  | `dogs"`     | false
}

table Ending | text: Str {
  lf         | "\n"
  crlf       | "\r\n"
  cr         | "\r"
}

type NotedLines = List<(Note, Ending)> where 1 <= it.size <= 5

test "every lane that's written is in the day, or the plan is refused" (lines: NotedLines) {
  var text = "", written = List<Text>()
  for at, (note, ending) in lines {
    if at > 0 { written.push("A{at}") }
    text.add(if at == 0 { "lane,households,kg,x,y" } else { "A{at},1,1,0,0" })
    text.add(",{note.text}{ending.text}")
  }

  Fs.files["plan/routes/asha.csv"] = copy text.bytes
  is_sound = lines.all(((note, ending)) => note.is_whole_cell and ending != :cr)
  routes = read("plan", Moment.epoch()) catch _ {
    expect not is_sound
    return
  }

  expect routes.values()[0].lanes.map(lane => copy lane.name) == written
  expect is_sound
}

test "a line break in any cell is refused, with the line where that cell starts" {
  (file, lines) = each(
    ("crew.csv", ["name,cart_kg,x,y,,", "asha,100,0,0,,", "", "बाळा,80,0,0,,"]),
    ("routes/asha.csv", ["lane,households,kg,x,y,notes", "A,1,1,0,0,", "", "B,1,1,0,0,dogs"]),
  )
  (broken_line, broken_column, ending) = (each(0, 1, 3), each(0..6), each("\n", "\r\n"))
  var edited = lines.map(line => line.split(',').map(cell => "{cell}"))
  edit cell = edited[broken_line][broken_column]
  cell = "\"{cell}{each(Ending.all).text}\""

  expect complaint_about(file, edited.map(cells => cells.join(",")).join(ending))
    == "\"plan/{file}\": a quote isn't closed, on line {broken_line + 1} "
      + "(a cell can't hold a line break)"
}

test "a ditto mark is blamed on its own line, whatever quotes come later" {
  later = each(Note.all).text
  text = "lane,households,kg,x,y,notes\nA,1,1,0,0,\"\nB,1,1,0,0,\nC,1,1,0,0,{later}\n"
  expect complaint_about("routes/asha.csv", text).contains("a quote isn't closed, on line 2")
}

// There are few weights, so that carts tie and lanes just fill them.
type Weight = Int where 1 <= it <= 5
type Crew = List<(Weight, List<Weight>)> where it.size <= 4  // Each one's cart and lanes.

fn routes_of(crew: Crew) -> Map<Text, Route> {
  var routes = Map<Text, Route>()
  for number, (cart_kg, loads) in crew {
    lanes = List.filled_by(loads.size, at => Lane {
      name: "{number}-{at}",
      households: 1,
      kg: loads[at],
      place: east(0),
    })

    routes["{number}"] = Route.new(collector("{number}", cart_kg), east(0), lanes, Moment.epoch())
  }

  routes
}

test "a lane is too heavy just if there are other carts, and it fits none" (crew: Crew) {
  var expected = List<Text>()
  for number, (_, loads) in crew {
    var others = copy crew
    _ = others.remove(number)
    for at, kg in loads {
      if not others.is_empty() and others.all(((cart_kg, _)) => kg > cart_kg) {
        expected.push("{number}-{at}")
      }
    }
  }

  expect lanes_too_heavy_to_take(routes_of(crew)).map(lane => copy lane.name) == expected
}

test "helpers can take all of an absent owner's lanes after the last too heavy one" (crew: Crew) {
  routes = routes_of(crew)
  if routes.size < 2 { return }
  heavy = lanes_too_heavy_to_take(routes)
  for name, planned in routes {
    helpers = routes.filter_map((other, theirs) => if other == name {
      none
    } else {
      copy theirs.stretches[0].worker
    })

    everyone_else = Situation {
      now: Moment.epoch(),
      on_duty: Set.of(routes.keys().filter(other => other != name)),
    }

    var divided = copy planned
    while helpers.any(helper => divided.split(helper, everyone_else) is not none) {}
    expect divided.stretches[0].end
      == (planned.lanes.find_last_where(lane => heavy.has(lane)) else -1) + 1
  }
}
