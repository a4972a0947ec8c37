// Rehearsals: working a stretch, going home, waiting for a stretch, and falling behind.
import json
import tasks
import server/scenarios {
  CommandResult, becomes_true, run_command, start_command, wait, write_file,
}
import ../route
import ../samples
import ./helpers {
  Digit, FewLanes, Minutes, Who, credit, crew, damage_saved_route, drawn_lanes, fell_behind,
  kill_and_wait, long_route, on_duty, open_plan, pause_at, saved_route, with_plan, work,
  write_numbered_route, write_route,
}

fn rehearse(names: [Str]) -> List<CommandResult> {
  tasks.map(names, name => run_command("work day {name}"))
}

// Opens a rehearsal in which Asha has these lanes and this shift, and the others have no lanes.
fn with_rehearsed_shift(minutes: Int, lanes: Str, scene: fn()) {
  with_plan(() => {
    write_file(
      "plan/crew.csv",
      "name,cart_kg,x,y,shift_minutes\nasha,100,0,0,{minutes}\nbala,100,0,0,30\nchhaya,100,0,0,0",
    )
    write_route("asha", lanes)
    write_route("bala", "")
    open_plan(rehearse: 100)
    scene()
  })
}

// Opens a rehearsal in which Asha's last lane becomes late as she unloads, after Bala is done.
fn with_lane_that_becomes_late(balas_shift: Int, scene: fn()) {
  with_plan(() => {
    write_file(
      "plan/crew.csv",
      "name,cart_kg,x,y,shift_minutes\n"
        + "asha,100,0,0,50\nbala,100,3000,0,{balas_shift}\nchhaya,100,0,0,0",
    )
    write_numbered_route("asha", List.filled(3, samples.lane(0, households: 10, kg: 60)))
    write_numbered_route("bala", [samples.lane(3000, households: 5, kg: 5)])
    open_plan(rehearse: 60)
    scene()
  })
}

// Asha and Bala have these lanes, and Chhaya has none. One second is a minute of the day.
fn open_drawn_rehearsal(ashas: FewLanes, balas: [(Digit, Digit)], shift_minutes: [Int]) {
  write_file(
    "plan/crew.csv",
    """
      name,cart_kg,x,y,metres_per_minute,shift_minutes
      asha,100,{ashas[0].0 * 60},0,60,{shift_minutes[0]}
      bala,100,{(balas.first()?.0 else 0) * 60},0,60,{shift_minutes[1]}
      chhaya,100,3000,0,60,{shift_minutes[2]}
      """,
  )
  write_numbered_route("asha", drawn_lanes(ashas))
  write_numbered_route("bala", drawn_lanes(balas))
  open_plan(rehearse: 60)
}

fn saved_stretches(name: Str) -> List<route.Stretch> {
  json.decode_saved<route.Route>(saved_route(name)).stretches
}

// Working a stretch.

test "a rehearsal covers an absent collector, a cartful at a time" with scenarios {
  with_plan(() => {
    write_route("asha", long_route.replace(",10,10,", ",10,45,"))
    open_plan(rehearse: 600)
    expect rehearse(["bala"])[0].stdout == """
      bala: Serving: Market (5 households, 30 kg). 1 lane left, cart 0/100 kg.
      bala: Took 1 lane, Fourth, from asha.
      bala: Serving: Fourth (10 households, 45 kg). 1 lane left, cart 30/100 kg.
      bala: Nothing worth taking fits your cart. Empty it, and there's a stretch to take.
      bala: Emptied the cart.
      bala: Took 2 lanes, Second to Third, from asha.
      bala: Serving: Second (10 households, 45 kg). 2 lanes left, cart 0/100 kg.
      bala: Serving: Third (10 households, 45 kg). 1 lane left, cart 45/100 kg.
      bala: Nothing worth taking fits your cart. Empty it, and there's a stretch to take.
      bala: Emptied the cart.
      bala: Took 1 lane, First, from asha.
      bala: Serving: First (10 households, 45 kg). 1 lane left, cart 0/100 kg.
      bala: Nothing is worth taking now.

      """

    expect credit("bala") == "45 5 40 0 0"
    expect run_command("status day").stdout == "Every lane is done.\n"
  })
}

test "a rehearsal covers an absent collector at its usual speed too" with scenarios {
  with_plan(() => {
    write_file("plan/crew.csv", "name,cart_kg,x,y\nasha,100,0,0\nbala,100,0,0\nchhaya,100,0,0")
    write_route("asha", "A1,5,45,0,0\nA2,5,45,50,0\nA3,5,45,100,0")
    write_route("bala", "B1,5,30,0,0")
    open_plan(rehearse: 3000)
    result = run_command("work day bala")
    expect result.exit_code == 0 and result.stdout == """
      bala: Serving: B1 (5 households, 30 kg). 1 lane left, cart 0/100 kg.
      bala: Took 1 lane, A3, from asha.
      bala: Serving: A3 (5 households, 45 kg). 1 lane left, cart 30/100 kg.
      bala: Nothing worth taking fits your cart. Empty it, and there's a stretch to take.
      bala: Emptied the cart.
      bala: Took 2 lanes, A1 to A2, from asha.
      bala: Serving: A1 (5 households, 45 kg). 2 lanes left, cart 0/100 kg.
      bala: Serving: A2 (5 households, 45 kg). 1 lane left, cart 45/100 kg.
      bala: Nothing is worth taking now.

      """
  })
}

test "a rehearsal empties a cart only if that makes room for the next lane" with scenarios {
  with_plan(() => {
    write_route("asha", "A,1,150,0,0\nB,1,60,0,0\nC,1,40,0,0")
    write_route("bala", "")
    open_plan(rehearse: 600)
    expect rehearse(["asha"])[0].stdout == """
      asha: Serving: A (1 household, 150 kg). 3 lanes left, cart 0/100 kg.
      asha: Emptied the cart.
      asha: Serving: B (1 household, 60 kg). 2 lanes left, cart 0/100 kg.
      asha: Serving: C (1 household, 40 kg). 1 lane left, cart 60/100 kg.
      asha: Nothing is worth taking now.

      """
  })
}

test "a rehearsal carries on if a lane is taken during the walk to it" with scenarios {
  with_plan(() => {
    write_file("plan/crew.csv", crew.replace("bala,100,120", "bala,100,3720"))
    write_route("asha", "")
    open_plan(rehearse: 600)
    bala = start_command("work day bala")
    wait(1s)
    expect rehearse(["chhaya"])[0].stdout.starts_with("chhaya: Took 1 lane, Market, from bala.")
    expect bala.wait_for_exit(1m) == 0 and bala.stdout() == "bala: Nothing is worth taking now.\n"
  })
}

test "a helper is given a stretch, though the clock moves its boundary as they search"
    with scenarios {
  with_plan(() => {
    rows: List<Str> = ["asha,150,0,0,480", "bala,150,0,0,120", "chhaya,150,300,0,480"]
    write_file(
      "plan/crew.csv",
      "name,cart_kg,x,y,shift_minutes\n{each(rows, rows.reversed()).join("\n")}",
    )
    write_numbered_route("asha", List.filled(200, samples.lane(0, households: 1, kg: 1)))
    write_route("bala", "")
    write_numbered_route("chhaya", List.filled(15, samples.lane(300, households: 20, kg: 15)))
    open_plan(rehearse: 600)

    // Each sync takes two minutes of the day, which is two of Asha's lanes.
    scenarios.set_disk_fault(:slow(200ms))
    told = run_command("work day bala").stdout.lines()[0]
    expect told.starts_with("bala: Took 11") and told.ends_with("to asha-200, from asha.")
  })
}

test "whatever fails, a crew that starts again serves every household once" with scenarios {
  set_time_limit(120s)
  with_plan(() => {
    open_plan(rehearse: 600)
    simulate(() => { _ = rehearse(["asha", "bala", "chhaya"]) })
    expect rehearse(["asha", "bala", "chhaya"]).all(result => result.exit_code == 0)
    expect credit("(all)").starts_with("45 ") and credit("(all)").ends_with(" 0 0")
  })
}

test "a rehearsal leaves nobody unserved, if one collector has time for all of it" (
  ashas: FewLanes,
  balas: FewLanes,
  ashas_shift: Minutes,
  balas_shift: Minutes,
) with scenarios {
  set_time_limit(120s)
  with_plan(() => {
    open_drawn_rehearsal(ashas, balas, [ashas_shift, balas_shift, 1440])
    expect rehearse(["asha", "bala", "chhaya"]).all(result => result.exit_code == 0)
    expect run_command("status day").stdout == "Every lane is done.\n"
  })
}

// Going home.

test "a rehearsing collector goes home when their next lane is late" with scenarios {
  with_rehearsed_shift(240, "A1,1,10,0,0\nA2,1,10,0,0\nA3,300,10,50,0\nA4,1,10,100,0", () => {
    late = "Past your shift: 2 lanes, A3 to A4."
    expect run_command("work day asha") == CommandResult {
      stdout: """
        asha: Serving: A1 (1 household, 10 kg). 4 lanes left, cart 0/100 kg. {late}
        asha: Serving: A2 (1 household, 10 kg). 3 lanes left, cart 10/100 kg. {late}
        asha: Going home.

        """,
    }

    expect work("bala", "") == """
      bala: Took 1 lane, A4, from asha.
      bala: Serving: A4 (1 household, 10 kg). 1 lane left, cart 0/100 kg.
      bala: Nothing worth taking fits in your shift.

      """
    expect run_command("record day").stdout.ends_with("from asha, who was off duty.\n")
    expect credit("(all)") == "3 2 1 0 300"
  })
}

test "a rehearsing collector doesn't unload for a late lane, or begin one" with scenarios {
  // The second lane is late from the start. Or else Asha sets out ten minutes late, on a walk
  // of 20.
  (lanes, delay, served) = each(("A1,1,90,0,0\nA2,20,90,0,0", 0s, 1), ("A1,10,10,1000,0", 6s, 0))
  with_rehearsed_shift(35, lanes, () => {
    wait(delay)
    result = run_command("work day asha")
    expect result.exit_code == 0
    expect result.stderr == if delay == 0s { "" } else { fell_behind("asha") }
    told = result.stdout.lines()
    expect told.size == served + 1 and told.last() == "asha: Going home."
    expect credit("asha").starts_with("{served} ")
  })
}

test "a rehearsing collector finishes a begun lane, even after their shift" with scenarios {
  with_rehearsed_shift(35, "A1,10,10,0,0\nA2,10,10,0,0", () => {
    asha = on_duty("asha")
    kill_and_wait(asha)
    wait(1m)
    expect run_command("work day asha")
      == CommandResult { stdout: "asha: Going home.\n", stderr: fell_behind("asha") }
    expect credit("asha") == "10 10 0 0 10"
  })
}

// Waiting for a stretch.

test "a rehearsing collector waits, and takes a lane that becomes late" with scenarios {
  with_lane_that_becomes_late(480, () => {
    expect rehearse(["asha", "bala"])[1] == CommandResult {
      stdout: """
        bala: Serving: bala-1 (5 households, 5 kg). 1 lane left, cart 0/100 kg.
        bala: Took 1 lane, asha-3, from asha.
        bala: Serving: asha-3 (10 households, 60 kg). 1 lane left, cart 5/100 kg.
        bala: Nothing is worth taking now.

        """,
    }

    expect credit("(all)") == "35 25 10 0 0"
  })
}

test "a rehearsing collector waits until their shift is over, and only then says why"
    with scenarios {
  with_lane_that_becomes_late(30, () => {
    (_, bala) = (start_command("work day asha"), start_command("work day bala"))
    wait(29s)
    expect bala.exit_code() is none and bala.stdout().lines().size == 1
    expect bala.wait_for_exit(3s) == 0
    expect bala.stdout().lines()[1..] == ["bala: Nothing worth taking fits in your shift."]
  })
}

test "a rehearsing collector doesn't wait for lanes whose holder is off duty" with scenarios {
  with_rehearsed_shift(600, "A1,500,10,0,0", () => {
    bala = start_command("work day bala")
    expect bala.wait_for_exit(1s) == 0
    expect bala.stdout() == "bala: Nothing worth taking fits in your shift.\n"
  })
}

test "a rehearsing collector who waits is warned once of a damaged route" with scenarios {
  with_lane_that_becomes_late(30, () => {
    damage_saved_route("chhaya")
    bala = rehearse(["asha", "bala"])[1]
    expect bala.stdout.ends_with("Nothing is worth taking in the routes that could be read.\n")
    expect bala.exit_code == 1 and bala.stderr.count("passing over a route") == 1
  })
}

test "a rehearsing collector takes what the last to leave left, whenever that is" with scenarios {
  set_time_limit(120s)
  with_lane_that_becomes_late(480, () => {
    asha = on_duty("asha")
    _ = pause_at(
      each(1..=200),
      last: none,  // He searches for as long as she's on duty.
      timeout: 1s,
      () => work("bala", ""),
      () => kill_and_wait(asha),
    )

    expect credit("bala") == "25 5 20 0 0"
  })
}

test "a rehearsing collector stays if the work moves to a route that they've just read"
    with scenarios {
  set_time_limit(120s)
  with_plan(() => {
    // Chhaya's cart can't hold any lane, and Asha or Bala is on duty throughout.
    write_file("plan/crew.csv", crew.replace("chhaya,100", "chhaya,1"))
    open_plan(rehearse: 1)
    bala = on_duty("bala")
    (exit_code, _) = pause_at(
      each(1..=200),
      last: none,  // She searches for as long as anyone's on duty.
      timeout: 1s,
      () => start_command("work day chhaya").wait_for_exit(5s),
      () => {
        _ = on_duty("asha")
        kill_and_wait(bala)
      },
    )

    expect exit_code is none
  })
}

type Shifts = [Minutes; 3]

test "nobody leaves a rehearsal for want of a stretch, while their shift lasts and others work" (
  ashas: FewLanes,
  balas: FewLanes,
  shifts: Shifts,
) with scenarios {
  set_time_limit(120s)
  with_plan(() => {
    open_drawn_rehearsal(ashas, balas, shifts.map(minutes => Int(minutes)))
    opened = saved_stretches("chhaya")[0].worker.since
    endings = tasks.map(Who.all, who => (work(who.name, ""), opened + (Clock.now() - opened) * 60))
    stretches = Who.all.flat_map(who => saved_stretches(who.name))
    for at, (told, left) in endings {
      if told.ends_with("Going home.\n") or left >= opened + shifts[at] * 1m { continue }

      // Nobody was between getting a stretch and finishing a lane of it, to within a minute.
      for stretch in stretches {
        finished = stretch.visits.last()?.finished else continue
        expect not ((stretch.handover?.at else opened) + 1m < left < finished)
      }
    }

    // The reason for finding nothing is a last word.
    for (told, _) in endings {
      for line in told.lines().reversed()[1..] {
        expect not line.contains("Nothing") or line.contains("Empty it")
      }
    }
  })
}

// Falling behind the clock.

test "a rehearsing collector who starts after their shift says that they fell behind"
    with scenarios {
  with_plan(() => {
    write_file(
      "plan/crew.csv",
      "name,cart_kg,x,y,shift_minutes\nasha,100,0,0,240\nbala,100,0,0,240\nchhaya,100,0,0,240",
    )
    open_plan(rehearse: 3000)
    wait(5s)
    expect run_command("work day asha")
      == CommandResult { stdout: "asha: Going home.\n", stderr: fell_behind("asha") }
  })
}

type LateSeconds = Int where 0 <= it <= 15
type SyncMilliseconds = Int where 0 <= it <= 600

test "a rehearsing collector warns just if they end over 10 minutes later than their work needs" (
  lanes: FewLanes,
  late: LateSeconds,
  sync_delay: SyncMilliseconds,
) with scenarios {
  set_time_limit(120s)
  with_plan(() => {
    open_drawn_rehearsal(lanes, [], [1440, 0, 0])
    opened = saved_stretches("asha")[0].worker.since
    wait(late * 1s)
    scenarios.set_disk_fault(:slow(sync_delay * 1ms))
    result = run_command("work day asha")

    var needed = result.stdout.count("Emptied the cart.") * 15m
    for at, (x, _) in lanes { needed += 10m + (x - lanes[max(at - 1, 0)].0).abs() * 1m }
    lost = (Clock.now() - opened) * 60 - needed
    expect result.exit_code == 0 and result.stdout.count("Serving") == lanes.size
    if lost > 10m + 5s { expect result.stderr == fell_behind("asha") }
    if lost <= 10m { expect result.stderr == "" }
  })
}

test "time that's lost before a wait and after it adds up, without the wait" with scenarios {
  with_lane_that_becomes_late(480, () => {
    // Bala starts 6 minutes late, and waits from minute 11 to 15. He then makes seven syncs.
    (sync_delay, warning) = each((100ms, ""), (700ms, fell_behind("bala")))
    asha = start_command("work day asha")
    wait(6s)
    bala = start_command("work day bala")
    wait(8s)
    scenarios.set_disk_fault(:slow(sync_delay))
    expect asha.wait_for_exit(1m) == 0 and bala.wait_for_exit(5m) == 0
    expect bala.stdout().contains("Took 1 lane") and bala.stderr() == warning
  })
}

test "a rehearsing collector who's restarted at once hasn't lost the time that they worked"
    with scenarios {
  with_rehearsed_shift(600, "A1,60,10,0,0\nA2,60,10,0,0", () => {
    asha = start_command("work day asha")
    expect becomes_true(1m, () => asha.stdout().contains("Serving: A2"))
    kill_and_wait(asha)
    expect work("asha", "") == "asha: Nothing is worth taking now.\n"
  })
}

test "a rehearsing collector who fell behind says so even if their process fails" with scenarios {
  with_rehearsed_shift(600, "A1,60,10,0,0", () => {
    wait(7s)
    asha = on_duty("asha")
    damage_saved_route("asha")
    expect asha.wait_for_exit(1m) == 1
    expect asha.stderr().starts_with(fell_behind("asha")) and asha.stderr().contains("is damaged")
  })
}
