// Taking a stretch, and hearing that one was taken.
import unix { Watch }
import server/scenarios { becomes_true, check_all_or_nothing, wait }
import ./helpers { credit, edit_saved_route, kill_and_wait, on_duty, with_day, work }

test "one who finishes takes the far half, and is credited for it" with scenarios {
  with_day(() => {
    _ = on_duty("asha")
    expect work("bala", "begin\ndone\nbegin\n") == """
      Next: Market (5 households, 30 kg), 0 m away. 1 lane left, cart 0/100 kg.
      Serving: Market (5 households, 30 kg). 1 lane left, cart 0/100 kg.
      Took 2 lanes, Third to Fourth, from asha.
      Next: Third (10 households, 10 kg), 0 m away. 2 lanes left, cart 30/100 kg.
      Serving: Third (10 households, 10 kg). 2 lanes left, cart 30/100 kg.

      """

    expect work("bala", "done 9\n").starts_with("Serving: Third")
    expect credit("bala") == "14 5 9 1 10"
    expect credit("asha") == "0 0 0 0 20"
  })
}

test "whatever fails, a split happens whole or not at all" with scenarios {
  with_day(() => {
    _ = work("bala", "begin\n")  // This leaves one stretch to take, so there's one right outcome.
    check_all_or_nothing("work day chhaya", reads: ["lanes day"])
  })
}

test "a helper with a full cart is told to empty it" with scenarios {
  with_day(() => {
    _ = on_duty("asha")
    expect work("bala", "begin\ncart 65\ndone\n").ends_with("""
      Nothing worth taking fits your cart. Empty it, and there's a stretch to take.
      No lanes left, cart 95/100 kg.

      """)
    expect work("bala", "empty\n").contains("Took 2 lanes")
  })
}

test "a helper whose line is refused isn't given a stretch for it" with scenarios {
  with_day(() => {
    // Chhaya is too far away to help anyone who's at work.
    edit_saved_route("chhaya", `"x":180`, `"x":9000`)
    asha = on_duty("asha")
    _ = on_duty("bala")
    chhaya = on_duty("chhaya")
    kill_and_wait(asha)

    chhaya.type_text(each("cart 140\n", "cart 9O\n", "qiut\n", "done\n"))
    wait(1s)
    expect chhaya.stdout().contains("No: ") and not chhaya.stdout().contains("Took ")
    expect credit("chhaya") == "0 0 0 0 0"

    chhaya.type_text("look\n")
    expect becomes_true(1s, () => chhaya.stdout().contains("Took 4 lanes"))
  })
}

test "of two absent owners, the nearer is helped first" with scenarios {
  with_day(() => {
    expect work("chhaya", "").starts_with("Took 1 lane, Market, from bala.")
  })
}

test "a killed owner is covered for, but keeps the lane that they began" with scenarios {
  with_day(() => {
    _ = on_duty("bala")
    asha = on_duty("asha")
    asha.type_text("begin\n")
    expect becomes_true(1s, () => asha.stdout().contains("Serving"))
    kill_and_wait(asha)

    expect work("chhaya", "").starts_with("Took 3 lanes, Second to Fourth, from asha.")
    expect work("asha", "done\n").contains("Took 3 lanes, Second to Fourth, from chhaya.")
    expect credit("asha") == "10 10 0 0 30"
  })
}

test "an owner hears of a split at once, and can't begin a lane that's gone" with scenarios {
  with_day(() => {
    _ = on_duty("bala")
    asha = on_duty("asha")
    _ = work("chhaya", "")
    expect becomes_true(1s, () => asha.stdout().ends_with("""
      chhaya took 2 lanes, Third to Fourth, from you.
      Next: First (10 households, 10 kg), 0 m away. 2 lanes left, cart 0/100 kg.

      """))

    _ = work("chhaya", "begin\ndone\nbegin\n")
    asha.type_text("begin\ndone\nbegin\ndone\nbe")
    asha.type_text("gin\n")
    expect becomes_true(5s, () => asha.stdout().contains("No: you have no lane left to begin."))
    expect credit("asha") == "20 20 0 0 0"
  })
}

test "an owner who can't watch the files hears of a split when they next type" with scenarios {
  with_day(() => {
    _ = on_duty("bala")
    Watch.open.answer_next(:failed(:too_many))
    asha = on_duty("asha")
    expect asha.stderr().contains("only when you next type")
    _ = work("chhaya", "")
    asha.type_text("\n")
    expect becomes_true(1s, () => asha.stdout().contains("chhaya took 2 lanes"))
  })
}

test "an owner who loses every lane is given no more until they type" with scenarios {
  with_day(() => {
    // Bala is an hour's walk from his lane, so he loses it although he's on duty.
    edit_saved_route("bala", `"turn":0,"place":{"x":120`, `"turn":0,"place":{"x":3720`)
    asha = on_duty("asha")
    bala = on_duty("bala")
    expect work("chhaya", "").starts_with("Took 1 lane, Market, from bala.")
    kill_and_wait(asha)
    wait(1h)
    expect bala.stdout().ends_with("from you.\nNo lanes left, cart 0/100 kg.\n")

    bala.type_text("\n")
    expect becomes_true(1s, () => bala.stdout().contains("Took "))
  })
}
