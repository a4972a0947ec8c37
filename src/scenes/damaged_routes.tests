// Route files that can't be read, break a rule, or hold someone else's route.
import server/scenarios { CommandResult, run_command }
import ./helpers {
  Who, credit, damage_saved_route, edit_saved_route, on_duty, open_plan, replace_saved_route,
  saved_route, type_line, with_day, with_households_left, with_plan, work, write_route,
}
import ./model { Steps, play }

// Starts a collector's process while these routes are damaged, and then mends them.
fn start_with_damage(who: Who, damaged: [Who]) -> CommandResult {
  saved = damaged.map(owner => saved_route(owner.name))
  for owner in damaged { damage_saved_route(owner.name) }
  result = run_command("work day {who.name}")
  for at, owner in damaged { replace_saved_route(owner.name, saved[at]) }
  result
}

test "a route file that leaves a lane to nobody is refused" with scenarios {
  with_day(() => {
    edit_saved_route("asha", `"end":4`, `"end":3`)
    result = run_command("record day")
    expect result.exit_code == 1 and result.stdout == ""
    expect result.stderr.contains(`"day/routes/asha.json" is damaged`)
  })
}

test "a route file with more in a cart than it holds is refused" with scenarios {
  with_day(() => {
    edit_saved_route("asha", `"load":0`, `"load":101`)
    result = run_command("record day")
    expect result.exit_code == 1 and result.stderr.contains(`"day/routes/asha.json" is damaged`)
  })
}

test "a route file with more revisits than a lane has households is refused" with scenarios {
  with_households_left(() => {
    _ = work("asha", "also 4 First\n")
    edit_saved_route("asha", `"households":4}`, `"households":5}`)
    result = run_command("record day")
    expect result.exit_code == 1 and result.stderr.contains("is damaged: breaks a rule")
  })
}

test "a route file whose handover names lanes that it lacks is refused" with scenarios {
  with_day(() => {
    _ = work("bala", "begin\ndone\n")
    edit_saved_route("asha", `"lane_count":4`, "\"lane_count\":{each(0, 5)}")
    result = run_command("record day")
    expect result.exit_code == 1 and result.stderr.contains(`"day/routes/asha.json" is damaged`)
  })
}

test "a route file that has lost a helper's handover is refused" with scenarios {
  with_day(() => {
    _ = work("bala", "begin\ndone\n")
    saved = saved_route("asha")
    (before, some(_)) = saved.cut_text(`,"handover":{`) else panic("bala has taken a stretch")
    replace_saved_route("asha", before + `,"handover":null}]}`)
    result = run_command("record day")
    expect result.exit_code == 1 and result.stderr.contains("is damaged: breaks a rule")
  })
}

test "nothing is recorded against a stretch that isn't the collector's" with scenarios {
  with_day(() => {
    asha = on_duty("asha")
    balas = saved_route("bala")
    replace_saved_route("asha", balas)
    asha.type_text("begin\n")
    expect asha.wait_for_exit(1s) == 1
    expect asha.stderr().contains("stretch is missing from its route file")
    expect run_command("work day asha", input: "begin\n").exit_code == 1
    expect saved_route("asha") == balas
  })
}

test "a helper restarts in their lane, whichever other route is damaged" with scenarios {
  with_day(() => {
    expect work("bala", "begin\ndone\nbegin\n")
      .contains("Took 4 lanes, First to Fourth, from asha.")
    damage_saved_route(each("bala", "chhaya"))
    expect work("bala", "done\n") == """
      Serving: First (10 households, 10 kg). 4 lanes left, cart 30/100 kg.
      Next: Second (10 households, 10 kg), 60 m away. 3 lanes left, cart 40/100 kg.

      """

    // Asha has lost her lanes, and may have others in the damaged route.
    refused = run_command(each("work day asha", "status day", "record day", "lanes day"))
    expect refused.exit_code == 1 and refused.stdout == "" and refused.stderr.contains("is damaged")
  })
}

test "a helper whose own route file was replaced carries on in the true one" with scenarios {
  with_day(() => {
    _ = work("bala", "begin\ndone\nbegin\n")
    ashas = saved_route("asha")
    replace_saved_route("bala", ashas)
    expect work("bala", "done\n").contains("Next: Second")
    expect saved_route("bala") == ashas
  })
}

test "whichever routes are damaged, a collector starts just if their lanes can be read" (
  steps: Steps,
) with scenarios {
  set_time_limit(120s)
  with_plan(() => {
    model = play(steps)
    for who in Who.all {
      next = model.unfinished(who).first()
      for bits in 1..8 {
        damaged = Who.all.filter(route => (bits >> Int(route)) & 1 == 1)
        result = start_with_damage(who, damaged)
        if next is some(lane) and not damaged.has(lane.route) {
          expect result == CommandResult { stdout: work(who.name, "") }
          expect result.stdout.contains(": {lane.name} (")
        } else {
          blamed = if damaged.has(who) { who } else { damaged[0] }
          expect result.exit_code == 1 and result.stdout == ""
          expect result.stderr.starts_with("rounds: \"day/routes/{blamed.name}.json\" is damaged")
        }
      }
    }

    // None of those starts has given anyone a second stretch.
    model.check_reports([false; 3])
  })
}

test "a damaged route doesn't stop work on the others" with scenarios {
  with_day(() => {
    replace_saved_route("chhaya", "")
    result = run_command("work day bala", input: "begin\ndone\n")
    expect result.exit_code == 1 and result.stdout.contains("Took 4 lanes")
    expect result.stderr.contains("passing over a route")
  })
}

test "a helper who restarts hears of a damaged route when a search meets it" with scenarios {
  with_day(() => {
    _ = work("chhaya", "begin\n")
    chhayas = saved_route("chhaya")
    damage_saved_route("chhaya")
    result = run_command("work day chhaya", input: "done\n")
    expect result.stdout.starts_with("Serving: Market") and result.stdout.contains("Took 4 lanes")
    expect result.exit_code == 1 and result.stderr.starts_with("rounds: passing over a route")

    replace_saved_route("chhaya", chhayas)
    expect work("chhaya", "").starts_with("Next: First")
    expect credit("chhaya") == "5 0 5 0 40"
  })
}

test "a damaged route matters to an also only if no other has the lane" with scenarios {
  with_plan(() => {
    write_route("chhaya", "Temple,9,10,180,0")
    open_plan()
    _ = work("asha", "begin\n")
    _ = work("chhaya", "begin\ndone 1\n")

    // Bala's file is read before Chhaya's, and may even be a copy of it.
    chhayas = saved_route("chhaya")
    replace_saved_route("bala", each("junk\n", chhayas))
    expect work("asha", "also 2 Temple\n").contains("Served in Temple: 3 of 9.")
    expect saved_route("chhaya") != chhayas

    result = run_command("work day asha", input: "also 1 Market\ndone\n")
    expect result.stdout.lines()[1] == "No: there's no such lane in the routes that could be read."
    expect result.stdout.contains("Next: Second") and result.exit_code == 1
    expect result.stderr.starts_with("rounds: passing over a route: ")
  })
}

test "on a real day, each search and each also warns again of every damaged route" with scenarios {
  with_day(() => {
    // Chhaya is too far away to help anyone who's at work.
    edit_saved_route("chhaya", `"x":180`, `"x":9000`)
    _ = (on_duty("asha"), on_duty("bala"))
    chhaya = on_duty("chhaya")
    for name in ["asha", "bala"] { damage_saved_route(name) }
    for line in ["look", "also 1 First", "look", "also 1 First"] { type_line(chhaya, line) }
    chhaya.close_input()
    expect chhaya.wait_for_exit(1s) == 1

    warnings = ["asha", "bala"].map(name => {
      "rounds: passing over a route: \"day/routes/{name}.json\" is damaged"
    })

    lines = chhaya.stderr().lines().map(line => "{line}")
    expect lines[0].starts_with(warnings[0]) and lines[1].starts_with(warnings[1])
    expect lines
      == List.filled(4, copy lines[..2]).flat_map(pair => copy pair)
        + ["rounds: a route couldn't be read during the shift"]
  })
}

test "a start and a search read another's file as it is, even if it holds the wrong route"
    with scenarios {
  with_day(() => {
    replace_saved_route("asha", saved_route("bala"))
    expect work("chhaya", "").starts_with("Took 1 lane, Market, from bala.")
    expect saved_route("asha").contains("chhaya")
  })
}
