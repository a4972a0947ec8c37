// Opening a day from a plan.
import server/scenarios { CommandResult, check_all_or_nothing, run_command, write_file }
import ./helpers { long_route, short_route, with_day, with_plan, write_route }

// Asha's four lanes, with the same note in the rows of A2 and A3.
fn route_with_notes(first_note: Str, repeated_note: Str) -> Text {
  """
    lane,households,kg,x,y,notes
    A1,10,10,0,0,{first_note}
    A2,20,10,50,0,{repeated_note}
    A3,30,10,100,0,{repeated_note}
    A4,40,10,150,0,

    """
}

fn warning_of(lane: Str) -> Text {
  "rounds: {lane} fits no other collector's cart, so nobody can take it or the lanes before it\n"
}

test "a new day has everyone unserved" with scenarios {
  with_day(() => {
    expect run_command("record day").stdout == """
      collector  served  own  for others  nobody home  unserved
      asha            0    0           0            0        40
      bala            0    0           0            0         5
      chhaya          0    0           0            0         0
      (all)           0    0           0            0        45

      """
  })
}

test "a day can't be opened twice" with scenarios {
  with_day(() => {
    expect run_command("open day plan") == CommandResult {
      exit_code: 1,
      stderr: "rounds: can't open the day: \"day\": it already exists\n",
    }
  })
}

test "whatever fails, a day is opened whole or not at all" with scenarios {
  with_plan(() => check_all_or_nothing("open day plan", reads: ["record day"]))
}

test "a plan whose ditto marks would hide a lane is refused" with scenarios {
  with_plan(() => {
    write_file("plan/routes/asha.csv", route_with_notes("dogs", `"`))
    expect run_command("open day plan") == CommandResult {
      exit_code: 1,
      stderr: `rounds: "plan/routes/asha.csv": a quote isn't closed, on line 3 `
        + "(a cell can't hold a line break)\n",
    }

    expect run_command("record day").stderr.contains(`"day": no such file or folder`)
  })
}

test "a plan may have quoted cells and CRLF line endings" with scenarios {
  with_plan(() => {
    quoted = route_with_notes(`"dogs, two"`, "\"\"\"\"")
    write_file("plan/routes/asha.csv", quoted.replace("\n", "\r\n"))
    expect run_command("open day plan")
      == CommandResult { stdout: "Opened a day of 105 households for a crew of 3.\n" }
  })
}

test "a plan with a shift of more than a day is refused" with scenarios {
  with_plan(() => {
    write_file(
      "plan/crew.csv",
      "name,cart_kg,x,y,shift_minutes\nasha,100,0,0,600\nbala,100,0,0,1441",
    )
    expect run_command("open day plan") == CommandResult {
      exit_code: 1,
      stderr: "rounds: \"plan/crew.csv\": shift_minutes: must be 0 to 1440, on line 3\n",
    }
  })
}

test "the planner is warned of each lane that no other cart can hold" with scenarios {
  with_plan(() => {
    write_file("plan/crew.csv", "name,cart_kg,x,y\nbala,100,0,0\nasha,150,0,0\nchhaya,20,0,0")
    write_route("asha", "A1,10,101,0,0\nA2,20,100,50,0\nA3,30,110,100,0")
    write_route("bala", "B1,40,150,0,50\n\"पेठ, north\",0,1500,0,0")
    expect run_command("open day plan") == CommandResult {
      stdout: "Opened a day of 100 households for a crew of 3.\n",
      stderr: warning_of("पेठ, north (1500 kg)")
        + warning_of("A1 (101 kg)")
        + warning_of("A3 (110 kg)"),
    }
  })
}

test "there's no warning of a heavy lane unless the day opens" with scenarios {
  with_day(() => {
    write_route("asha", long_route.replace(",10,10,", ",10,110,"))
    expect run_command("open day plan").stderr
      == "rounds: can't open the day: \"day\": it already exists\n"

    write_route("dev", short_route)
    expect run_command("open tuesday plan").stderr
      == "rounds: the route dev.csv belongs to nobody in crew.csv\n"
  })
}
