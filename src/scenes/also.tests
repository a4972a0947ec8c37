// Households that come out late, and are reported with `also`.
import server/scenarios { check_concurrent, run_command, write_file }
import ./helpers {
  credit, open_plan, saved_route, usage, with_households_left, with_plan, work, work_interleaved,
  write_route,
}

fn firsts_count() -> Text {
  row = run_command("lanes day").stdout.lines()[1]
  row.split(',').get(5) else panic("a lane's row has its count")
}

test "a collector adds households to finished lanes, over several processes" with scenarios {
  with_plan(() => {
    write_file("plan/crew.csv", "name,cart_kg,x,y\nasha,100,0,0\nbala,100,100,0\nchhaya,100,0,0")
    write_route("asha", "A1,10,10,0,0\nTambat Ali,22,10,50,0")
    write_route("bala", "B1,10,10,100,0")
    open_plan()

    next = "Next: Tambat Ali (22 households, 10 kg), 50 m away. 1 lane left, cart 10/100 kg."
    serving = "Serving: Tambat Ali (22 households, 10 kg). 1 lane left, cart 10/100 kg."
    typed = "begin\ndone 6\nalso 2 A1\nalso 3 A1\n"
      + "begin\nalso 1 Tambat Ali\nalso 1 Z9\nalso 0 A1\nalso 1\nalso 1 a1\n"
    expect work("asha", typed) == """
      Next: A1 (10 households, 10 kg), 0 m away. 2 lanes left, cart 0/100 kg.
      Serving: A1 (10 households, 10 kg). 2 lanes left, cart 0/100 kg.
      {next}
      Served in A1: 8 of 10.
      {next}
      No: that lane doesn't have that many left to serve.
      {next}
      {serving}
      No: that lane isn't finished.
      {serving}
      No: there's no such lane.
      {serving}
      {usage}
      {serving}
      {usage}
      {serving}
      Served in A1: 9 of 10.
      {serving}

      """
    expect [credit("asha"), credit("bala"), credit("(all)")]
      == ["9 9 0 1 22", "0 0 0 0 10", "9 9 0 1 32"]

    helping = "Next: B1 (10 households, 10 kg), 50 m away. 1 lane left, cart 20/100 kg."
    expect work("asha", "done 2\nalso 20 tambat  ali\nalso 1 Tambat Ali\nalso 1 A1\n") == """
      {serving}
      Took 1 lane, B1, from bala.
      {helping}
      Served in Tambat Ali: 22 of 22.
      {helping}
      No: that lane doesn't have that many left to serve.
      {helping}
      Served in A1: 10 of 10.
      {helping}

      """
  })
}

test "households of someone else's lane are credited to whoever served them" with scenarios {
  with_households_left(() => {
    expect work("bala", "also 3 first\n").lines()[1] == "Served in First: 9 of 10."
    expect [credit("asha"), credit("bala")] == ["6 6 0 1 30", "3 0 3 0 5"]
    expect run_command("lanes day").stdout.contains("\nasha,First,10,asha,done,9,")
  })
}

test "an also that's refused says why, and changes nothing" with scenarios {
  with_households_left(() => {
    saved = saved_route("asha")
    (line, told) = each(
      ("also 5 First", "No: that lane doesn't have that many left to serve."),
      ("also 100000 First", "No: that lane doesn't have that many left to serve."),
      ("also 11 Second", "No: that lane isn't finished."),
      ("also 1 Third", "No: that lane isn't finished."),
      ("also 1 Firs", "No: there's no such lane."),
      ("also 1 First Second", "No: there's no such lane."),
      ("also 100001 First", usage),
      ("also -1 First", usage),
      ("also 1.5 First", usage),
      ("also First", usage),
      ("also 1  ", usage),
      ("also", usage),
    )
    expect work(each("asha", "bala"), line).lines()[1] == told
    expect saved_route("asha") == saved
  })
}

test "whatever fails, a count that was told lasts, and nothing else changes" with scenarios {
  set_time_limit(120s)
  with_households_left(() => {
    (name, status) = (each("asha", "bala"), run_command("status day").stdout)
    told = simulate(() => run_command("work day {name}", input: "also 1 First\n")).stdout
    scenarios.power_loss()
    expect firsts_count() == "7" or (firsts_count() == "6" and not told.contains("Served in"))
    expect run_command("status day").stdout == status
  })
}

test "two collectors can't both be credited with a lane's last households" with scenarios {
  set_time_limit(120s)
  with_households_left(() => {
    typed = "also 3 First\n"
    check_concurrent(
      "work day asha",
      "work day bala",
      reads: ["record day"],
      first_input: typed,
      second_input: typed,
    )
  })
}

test "an also and another change to its route both last, wherever either is paused" with scenarios {
  set_time_limit(120s)
  with_households_left(() => {
    adder = ("bala", "also 3 First\n")
    (rival, row) = each((("asha", "done\n"), "16 16 0 1 20"), (("chhaya", ""), "0 0 0 0 20"))
    _ = work_interleaved(adder, rival, last: 80, timeout: 1s)  // That's within a helper's patience.
    expect firsts_count() == "9" and credit("bala") == "3 0 3 0 5" and credit(rival.0) == row
  })
}
