// These tests run the real main on a simulated machine.
import unix { Watch }
import server/scenarios {
  CommandResult, becomes_true, check_all_or_nothing, run_command, wait, write_file,
}
import ./scenes/helpers {
  credit, edit_saved_route, kill_and_wait, long_route, on_duty, saved_route, short_route, with_day,
  with_plan, work, write_route,
}

test "a new day has everyone unserved" with scenarios {
  with_day(() => {
    expect run_command("record day").stdout == """
      collector  served  own  for others  nobody home  unserved
      asha            0    0           0            0        40
      bala            0    0           0            0         5
      chhaya          0    0           0            0         0
      (all)           0    0           0            0        45

      """
  })
}

test "a day can't be opened twice" with scenarios {
  with_day(() => {
    expect run_command("open day plan") == CommandResult {
      exit_code: 1,
      stderr: "rounds: can't open the day: \"day\": it already exists\n",
    }
  })
}

test "whatever fails, a day is opened whole or not at all" with scenarios {
  with_plan(() => check_all_or_nothing("open day plan", reads: ["record day"]))
}

// Asha's four lanes, with the same note in the rows of A2 and A3.
fn route_with_notes(first_note: Str, repeated_note: Str) -> Text {
  """
    lane,households,kg,x,y,notes
    A1,10,10,0,0,{first_note}
    A2,20,10,50,0,{repeated_note}
    A3,30,10,100,0,{repeated_note}
    A4,40,10,150,0,

    """
}

test "a plan whose ditto marks would hide a lane is refused" with scenarios {
  with_plan(() => {
    write_file("plan/routes/asha.csv", route_with_notes("dogs", `"`))
    expect run_command("open day plan") == CommandResult {
      exit_code: 1,
      stderr: `rounds: "plan/routes/asha.csv": a quote isn't closed, on line 3 `
        + "(a cell can't hold a line break)\n",
    }

    expect run_command("record day").stderr.contains(`"day": no such file or folder`)
  })
}

test "a plan may have quoted cells and CRLF line endings" with scenarios {
  with_plan(() => {
    quoted = route_with_notes(`"dogs, two"`, "\"\"\"\"")
    write_file("plan/routes/asha.csv", quoted.replace("\n", "\r\n"))
    expect run_command("open day plan")
      == CommandResult { stdout: "Opened a day of 105 households for a crew of 3.\n" }
  })
}

fn warning_of(lane: Str) -> Text {
  "rounds: {lane} fits no other collector's cart, so nobody can take it or the lanes before it\n"
}

test "the planner is warned of each lane that no other cart can hold" with scenarios {
  with_plan(() => {
    write_file("plan/crew.csv", "name,cart_kg,x,y\nbala,100,0,0\nasha,150,0,0\nchhaya,20,0,0")
    write_route("asha", "A1,10,101,0,0\nA2,20,100,50,0\nA3,30,110,100,0")
    write_route("bala", "B1,40,150,0,50\n\"पेठ, north\",0,1500,0,0")
    expect run_command("open day plan") == CommandResult {
      stdout: "Opened a day of 100 households for a crew of 3.\n",
      stderr: warning_of("पेठ, north (1500 kg)")
        + warning_of("A1 (101 kg)")
        + warning_of("A3 (110 kg)"),
    }
  })
}

test "there's no warning of a heavy lane unless the day opens" with scenarios {
  with_day(() => {
    write_route("asha", long_route.replace(",10,10,", ",10,110,"))
    expect run_command("open day plan").stderr
      == "rounds: can't open the day: \"day\": it already exists\n"

    write_route("dev", short_route)
    expect run_command("open tuesday plan").stderr
      == "rounds: the route dev.csv belongs to nobody in crew.csv\n"
  })
}

test "a collector reports each lane, and a new process carries on" with scenarios {
  with_day(() => {
    expect work("asha", "begin\ndone\nbegin\n") == """
      Next: First (10 households, 10 kg), 0 m away. 4 lanes left, cart 0/100 kg.
      Serving: First (10 households, 10 kg). 4 lanes left, cart 0/100 kg.
      Next: Second (10 households, 10 kg), 60 m away. 3 lanes left, cart 10/100 kg.
      Serving: Second (10 households, 10 kg). 3 lanes left, cart 10/100 kg.

      """

    expect work("asha", "done 7\r\ncart 55\n Empty\nquit\nbegin") == """
      Serving: Second (10 households, 10 kg). 3 lanes left, cart 10/100 kg.
      Next: Third (10 households, 10 kg), 60 m away. 2 lanes left, cart 20/100 kg.
      Next: Third (10 households, 10 kg), 60 m away. 2 lanes left, cart 55/100 kg.
      Next: Third (10 households, 10 kg), 60 m away. 2 lanes left, cart 0/100 kg.

      """

    expect credit("asha") == "17 17 0 3 20"
  })
}

test "a line that's refused changes nothing" with scenarios {
  with_day(() => {
    _ = work("asha", "begin\n")
    saved = saved_route("asha")
    line = each(
      "begin",
      "done 11",
      "done -1",
      "done 1 2",
      "cart 101",
      "cart",
      "dance",
      "stay",
      "stay -1",
      "stay 1441",
      "stay 1.5",
      "stay 4 0",
    )
    expect work("asha", line).lines()[1].starts_with("No: ")
    expect saved_route("asha") == saved
  })
}

test "a collector has one process at a time, until it ends in any way" with scenarios {
  with_day(() => {
    first = on_duty("asha")
    expect run_command("work day asha") == CommandResult {
      exit_code: 1,
      stderr: "rounds: \"asha\" is already on duty in another process\n",
    }

    kill_and_wait(first)
    expect work("asha", "").starts_with("Next: First")
    expect run_command("work day dev")
      == CommandResult { exit_code: 1, stderr: "rounds: \"dev\" isn't in the day's crew\n" }
  })
}

test "whatever fails, a finished lane is credited once" with scenarios {
  with_day(() => {
    _ = work("asha", "begin\n")
    check_all_or_nothing("work day asha", input: "done\n", reads: ["record day"])
  })
}

test "one who finishes takes the far half, and is credited for it" with scenarios {
  with_day(() => {
    _ = on_duty("asha")
    expect work("bala", "begin\ndone\nbegin\n") == """
      Next: Market (5 households, 30 kg), 0 m away. 1 lane left, cart 0/100 kg.
      Serving: Market (5 households, 30 kg). 1 lane left, cart 0/100 kg.
      Took 2 lanes, Third to Fourth, from asha.
      Next: Third (10 households, 10 kg), 0 m away. 2 lanes left, cart 30/100 kg.
      Serving: Third (10 households, 10 kg). 2 lanes left, cart 30/100 kg.

      """

    expect work("bala", "done 9\n").starts_with("Serving: Third")
    expect credit("bala") == "14 5 9 1 10"
    expect credit("asha") == "0 0 0 0 20"
  })
}

test "an owner hears of a split at once, and can't begin a lane that's gone" with scenarios {
  with_day(() => {
    _ = on_duty("bala")
    asha = on_duty("asha")
    _ = work("chhaya", "")
    expect becomes_true(1s, () => asha.stdout().ends_with("""
      chhaya took 2 lanes, Third to Fourth, from you.
      Next: First (10 households, 10 kg), 0 m away. 2 lanes left, cart 0/100 kg.

      """))

    _ = work("chhaya", "begin\ndone\nbegin\n")
    asha.type_text("begin\ndone\nbegin\ndone\nbe")
    asha.type_text("gin\n")
    expect becomes_true(5s, () => asha.stdout().contains("No: you have no lane left to begin."))
    expect credit("asha") == "20 20 0 0 0"
  })
}

test "an owner who can't watch the files hears of a split when they next type" with scenarios {
  with_day(() => {
    _ = on_duty("bala")
    Watch.open.answer_next(:failed(:too_many))
    asha = on_duty("asha")
    expect asha.stderr().contains("only when you next type")
    _ = work("chhaya", "")
    asha.type_text("\n")
    expect becomes_true(1s, () => asha.stdout().contains("chhaya took 2 lanes"))
  })
}

test "an owner who loses every lane is given no more until they type" with scenarios {
  with_day(() => {
    // Bala is an hour's walk from his lane, so he loses it although he's on duty.
    edit_saved_route("bala", `"turn":0,"place":{"x":120`, `"turn":0,"place":{"x":3720`)
    asha = on_duty("asha")
    bala = on_duty("bala")
    expect work("chhaya", "").starts_with("Took 1 lane, Market, from bala.")
    kill_and_wait(asha)
    wait(1h)
    expect bala.stdout().ends_with("from you.\nNo lanes left, cart 0/100 kg.\n")

    bala.type_text("\n")
    expect becomes_true(1s, () => bala.stdout().contains("Took "))
  })
}

test "a helper with a full cart is told to empty it" with scenarios {
  with_day(() => {
    _ = on_duty("asha")
    expect work("bala", "begin\ncart 65\ndone\n").ends_with("""
      Nothing worth taking fits your cart. Empty it, and there's a stretch to take.
      No lanes left, cart 95/100 kg.

      """)
    expect work("bala", "empty\n").contains("Took 2 lanes")
  })
}

test "a helper whose line is refused isn't given a stretch for it" with scenarios {
  with_day(() => {
    // Chhaya is too far away to help anyone who's at work.
    edit_saved_route("chhaya", `"x":180`, `"x":9000`)
    asha = on_duty("asha")
    _ = on_duty("bala")
    chhaya = on_duty("chhaya")
    kill_and_wait(asha)

    chhaya.type_text(each("cart 140\n", "cart 9O\n", "qiut\n", "done\n"))
    wait(1s)
    expect chhaya.stdout().contains("No: ") and not chhaya.stdout().contains("Took ")
    expect credit("chhaya") == "0 0 0 0 0"

    chhaya.type_text("look\n")
    expect becomes_true(1s, () => chhaya.stdout().contains("Took 4 lanes"))
  })
}

test "a killed owner is covered for, but keeps the lane that they began" with scenarios {
  with_day(() => {
    _ = on_duty("bala")
    asha = on_duty("asha")
    asha.type_text("begin\n")
    expect becomes_true(1s, () => asha.stdout().contains("Serving"))
    kill_and_wait(asha)

    expect work("chhaya", "").starts_with("Took 3 lanes, Second to Fourth, from asha.")
    expect work("asha", "done\n").contains("Took 3 lanes, Second to Fourth, from chhaya.")
    expect credit("asha") == "10 10 0 0 30"
  })
}

test "a late starter's own households are their own, even when taken back" with scenarios {
  with_day(() => {
    _ = work("bala", "begin\ndone\nbegin\ndone\n")
    expect work("asha", "begin\ndone 7\n").starts_with("Took 3 lanes, Second to Fourth, from bala.")
    expect credit("asha") == "7 7 0 3 20"
    expect credit("bala") == "15 5 10 0 0"
  })
}

test "of two absent owners, the nearer is helped first" with scenarios {
  with_day(() => {
    expect work("chhaya", "").starts_with("Took 1 lane, Market, from bala.")
  })
}

test "whatever fails, a split happens whole or not at all" with scenarios {
  with_day(() => {
    _ = work("bala", "begin\n")  // This leaves one stretch to take, so there's one right outcome.
    check_all_or_nothing("work day chhaya", reads: ["lanes day"])
  })
}

test "the status and the record show a split" with scenarios {
  with_day(() => {
    asha = on_duty("asha")
    asha.type_text("begin\n")
    expect becomes_true(1s, () => asha.stdout().contains("Serving"))
    _ = work("bala", "begin\ndone 4\n")

    expect run_command("status day").stdout == """
      route  collector  state     at lane  lanes left       cart  time left
      asha   asha       serving   First             2   0/100 kg     21 min
      asha   bala       off duty  Third             2  30/100 kg          -

      """

    expect run_command("TZ=IST-5:30 record day").stdout == """
      collector  served  own  for others  nobody home  unserved
      asha            0    0           0            0        20
      bala            4    4           0            1        20
      chhaya          0    0           0            0         0
      (all)           4    4           0            1        40

      14:30  bala took 2 lanes, Third to Fourth, from asha, to finish 22 min earlier.

      """

    expect run_command("lanes day").stdout == """
      route,lane,households,collector,state,served,finished
      asha,First,10,asha,begun,0,
      asha,Second,10,asha,waiting,0,
      asha,Third,10,bala,waiting,0,
      asha,Fourth,10,bala,waiting,0,
      bala,Market,5,bala,done,4,2027-03-01 09:00:00

      """
  })
}

test "the record lists the splits in order, each as it was made" with scenarios {
  with_day(() => {
    _ = work("chhaya", "begin\ndone\n")
    wait(5m)
    _ = work("bala", "")
    expect run_command("record day").stdout.ends_with("""

      09:00  chhaya took 1 lane, Market, from bala, who was off duty.
      09:00  chhaya took 4 lanes, First to Fourth, from asha, who was off duty.
      09:05  bala took 4 lanes, First to Fourth, from chhaya, who was off duty.

      """)
  })
}

test "a plan with a shift of more than a day is refused" with scenarios {
  with_plan(() => {
    write_file(
      "plan/crew.csv",
      "name,cart_kg,x,y,shift_minutes\nasha,100,0,0,600\nbala,100,0,0,1441",
    )
    expect run_command("open day plan") == CommandResult {
      exit_code: 1,
      stderr: "rounds: \"plan/crew.csv\": shift_minutes: must be 0 to 1440, on line 3\n",
    }
  })
}
