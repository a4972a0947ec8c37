// The ends of shifts, and the lanes that a collector has no time for.
import server/scenarios {
  CommandResult, becomes_true, check_all_or_nothing, run_command, wait, write_file,
}
import ./helpers {
  credit, kill_and_wait, on_duty, open_plan, squeezed_lines, type_line, usage, with_day, with_plan,
  work, write_route,
}

// Asha has three lanes, of 10, 20 and 30 minutes and a minute apart. Bala has none.
fn with_shifts(balas_row: Str, scene: fn()) {
  with_plan(() => {
    write_file(
      "plan/crew.csv",
      "name,cart_kg,x,y,shift_minutes\nasha,100,0,0,600\n{balas_row}\nchhaya,100,0,0,600\n",
    )
    write_route("asha", "A1,10,10,0,0\nA2,20,10,50,0\nA3,30,10,100,0\n")
    write_route("bala", "")
    expect run_command("open day plan")
      == CommandResult { stdout: "Opened a day of 60 households for a crew of 3.\n" }
    scene()
  })
}

test "a helper is given what's left of their shift, counted from the opening" with scenarios {
  with_shifts("bala,100,0,0,62", () => {
    (waited, told) = each(
      (0m, "Took 3 lanes, A1 to A3, from asha."),
      (1m, "Took 2 lanes, A2 to A3, from asha."),
      (30m, "Took 1 lane, A3, from asha."),
      (31m, "Nothing worth taking fits in your shift."),
    )
    wait(waited)
    expect work("bala", "").lines()[0] == told
  })
}

test "a helper takes another owner's stretch if the nearest doesn't fit their shift"
    with scenarios {
  with_plan(() => {
    write_file(
      "plan/crew.csv",
      "name,cart_kg,x,y,shift_minutes\nasha,100,0,0,600\nbala,100,0,0,600\nchhaya,100,180,0,9",
    )
    write_route("asha", "Near,10,10,180,0")
    open_plan()
    expect work("chhaya", "").starts_with("Took 1 lane, Market, from bala.")
  })
}

test "a collector can stay longer than planned, and is then given a stretch" with scenarios {
  with_shifts("bala,100,0,0,0", () => {
    expect work("bala", "stay 31\nstay 1441\n Stay 32\n") == """
      Nothing worth taking fits in your shift.
      No lanes left, cart 0/100 kg.
      Your shift ends in 31 min.
      Nothing worth taking fits in your shift.
      No lanes left, cart 0/100 kg.
      {usage}
      No lanes left, cart 0/100 kg.
      Your shift ends in 32 min.
      Took 1 lane, A3, from asha.
      Next: A3 (30 households, 10 kg), 100 m away. 1 lane left, cart 0/100 kg.

      """
  })
}

test "the end that was given last lasts through new stretches and restarts" with scenarios {
  with_day(() => {
    // Bala says this on his own route, and goes on to Asha's. Her last lane takes him 11 minutes.
    expect work("bala", "stay 1440\nbegin\nstay 11\ndone\n").contains("Took 1 lane, Fourth")
    wait(5m)
    expect work("bala", "begin\ndone\n").contains("Nothing worth taking fits in your shift.")
    expect work("bala", "stay 11\nbegin\nstay 0\n").contains("Took 1 lane, Third")
    wait(1h)
    expect work("bala", "done\n").contains("Nothing worth taking fits in your shift.")
    expect credit("bala") == "25 5 20 0 0"
  })
}

test "whatever fails, a new end of shift is saved whole or not at all" with scenarios {
  with_day(() => {
    _ = work("bala", "begin\n")
    check_all_or_nothing("work day bala", input: "stay 0\n")
  })
}

test "a helper shortens and lengthens their shift, over several processes" with scenarios {
  with_shifts("bala,100,0,0,45", () => {
    next = "Next: A3 (30 households, 10 kg), 100 m away. 1 lane left, cart 0/100 kg."
    expect work("bala", "stay 10\nstay 1441\nbegin\ndone\n") == """
      Took 1 lane, A3, from asha.
      {next}
      Your shift ends in 10 min.
      {next} Past your shift: 1 lane, A3.
      {usage}
      {next} Past your shift: 1 lane, A3.
      Serving: A3 (30 households, 10 kg). 1 lane left, cart 0/100 kg.
      Nothing worth taking fits in your shift.
      No lanes left, cart 10/100 kg.

      """

    expect work("bala", "stay 28\n") == """
      Nothing worth taking fits in your shift.
      No lanes left, cart 10/100 kg.
      Your shift ends in 28 min.
      Took 1 lane, A2, from asha.
      Next: A2 (20 households, 10 kg), 50 m away. 1 lane left, cart 10/100 kg.

      """

    expect work("bala", "begin\ncart 95\nstay 20\ndone\nstay 30\nempty\n") == """
      Next: A2 (20 households, 10 kg), 50 m away. 1 lane left, cart 10/100 kg.
      Serving: A2 (20 households, 10 kg). 1 lane left, cart 10/100 kg.
      Serving: A2 (20 households, 10 kg). 1 lane left, cart 95/100 kg.
      Your shift ends in 20 min.
      Serving: A2 (20 households, 10 kg). 1 lane left, cart 95/100 kg.
      Nothing worth taking fits in your shift.
      No lanes left, cart 100/100 kg.
      Your shift ends in 30 min.
      Nothing worth taking fits your cart. Empty it, and there's a stretch to take.
      No lanes left, cart 100/100 kg.
      Took 1 lane, A1, from asha.
      Next: A1 (10 households, 10 kg), 50 m away. 1 lane left, cart 0/100 kg.

      """
  })
}

test "the status says who is short of time, among those on duty" with scenarios {
  with_day(() => {
    (bala, asha) = (on_duty("bala"), on_duty("asha"))
    type_line(bala, "stay 4")
    type_line(asha, "begin\nstay 25")
    expect run_command("status day").stdout == """
      route  collector  state    at lane  lanes left      cart  time left
      asha   asha       serving  First             4  0/100 kg     43 min
      bala   bala       walking  Market            1  0/100 kg      5 min

      asha is short of time for 2 lanes, Third to Fourth.
      bala is short of time for 1 lane, Market.

      """

    expect asha.stdout().ends_with("cart 0/100 kg. Past your shift: 2 lanes, Third to Fourth.\n")
    kill_and_wait(asha)
    type_line(bala, "begin")
    expect squeezed_lines("status day")[1..]
      == ["asha asha off duty First 4 0/100 kg -", "bala bala serving Market 1 0/100 kg 5 min"]
  })
}

test "a distant helper takes the lanes that their holder has no time for" with scenarios {
  with_shifts("bala,100,5000,0,600", () => {
    asha = on_duty("asha")
    expect work("bala", "").starts_with("Nothing is worth taking now.")
    type_line(asha, "stay 15")
    expect work("bala", "").starts_with("Took 2 lanes, A2 to A3, from asha.")
    expect becomes_true(1s, () => asha.stdout().ends_with("""
      bala took 2 lanes, A2 to A3, from you.
      Next: A1 (10 households, 10 kg), 0 m away. 1 lane left, cart 0/100 kg.

      """))
    expect run_command("record day").stdout
      .ends_with("\n09:00  bala took 2 lanes, A2 to A3, from asha, who was short of time.\n")
  })
}

test "a helper can put a stretch that they've just been given back on offer" with scenarios {
  with_shifts("bala,100,0,0,600", () => {
    bala = on_duty("bala")
    type_line(bala, "stay 0")
    expect work("chhaya", "").starts_with("Took 3 lanes, A1 to A3, from bala.")
    type_line(bala, "look")
    expect becomes_true(
      1s,
      () => bala.stdout().contains("Nothing worth taking fits in your shift."),
    )
    expect credit("bala") == "0 0 0 0 0"
  })
}

test "of owners who are absent or short of time, the nearest is helped first" with scenarios {
  with_day(() => {
    // Bala's lane is nearer to Chhaya than Asha's first, though Asha has far more left.
    for name in each("asha", "bala", "asha bala").words() { type_line(on_duty(name), "stay 0") }
    expect work("chhaya", "").starts_with("Took 1 lane, Market, from bala.")
  })
}
