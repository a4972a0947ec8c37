// These tests run the real main on a simulated machine.
import server/scenarios { CommandResult, check_all_or_nothing, read_file, run_command, write_file }

// Everyone takes a minute for each household, and a second for each metre.
const crew = """
  name,cart_kg,x,y,metres_per_minute
  asha,100,0,0,60
  bala,100,120,0,60
  chhaya,100,180,0,60
  """

const long_route = """
  lane,households,kg,x,y
  First,10,10,0,0
  Second,10,10,60,0
  Third,10,10,120,0
  Fourth,10,10,180,0
  """

const short_route = "lane,households,kg,x,y\nMarket,5,30,120,0"

fn with_plan(scene: fn()) {
  files: [(Str, [u8])] = [
    ("plan/crew.csv", crew),
    ("plan/routes/asha.csv", long_route),
    ("plan/routes/bala.csv", short_route),
    ("plan/routes/chhaya.csv", "lane,households,kg,x,y"),
  ]

  scenarios.run(main, autostart: false, files: files, scene)
}

fn with_day(scene: fn()) {
  with_plan(() => {
    expect run_command("open day plan")
      == CommandResult { stdout: "Opened a day of 45 households for a crew of 3.\n" }
    scene()
  })
}

test "a new day has everyone unserved" with scenarios {
  with_day(() => {
    expect run_command("record day").stdout == """
      collector  served  own  for others  nobody home  unserved
      asha            0    0           0            0        40
      bala            0    0           0            0         5
      chhaya          0    0           0            0         0
      (all)           0    0           0            0        45

      """
  })
}

test "a day can't be opened twice" with scenarios {
  with_day(() => {
    expect run_command("open day plan") == CommandResult {
      exit_code: 1,
      stderr: "rounds: can't open the day: \"day\": it already exists\n",
    }
  })
}

test "whatever fails, a day is opened whole or not at all" with scenarios {
  with_plan(() => check_all_or_nothing("open day plan", reads: ["record day"]))
}

test "a route file that leaves a lane to nobody is refused" with scenarios {
  with_day(() => {
    saved = read_file("day/routes/asha.json") else panic("the day is open")
    write_file("day/routes/asha.json", saved.replace(`"end":4`, `"end":3`))
    result = run_command("record day")
    expect result.exit_code == 1 and result.stdout == ""
    expect result.stderr.contains(`"day/routes/asha.json" is damaged`)
  })
}
