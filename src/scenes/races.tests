// Collectors who split a route at the same time, or while their day is moved.
import sim
import tasks
import server/scenarios { main_host, run_command, write_file }
import ../samples
import ./helpers {
  Digit, FewLanes, credit, drawn_lanes, on_duty, open_plan, pause_at, squeezed_lines, with_day,
  with_plan, work, work_interleaved, write_numbered_route, write_route,
}

const two_lanes = "begin\ndone\nbegin\ndone\n"

type Operation = Int where 1 <= it <= 80

// Checks the record against what each collector was told: no lane was given to two of them, and
// each is credited with just the lanes that they were told to serve.
fn check_credits(transcripts: [(Text, Text)]) {
  var served_lanes = Set<Text>(), total = 0
  for (name, transcript) in transcripts {
    var households = 0
    lines = transcript.lines()
    for at, line in lines {
      lane = (line.strip_prefix("Serving: ") else continue).cut(' ').0

      // News of a split is followed by a reminder of the lane that they're already in.
      is_after_news = lines.get(at - 1)?.ends_with("from you.") == true
      if is_after_news and lines[..at].any(earlier => earlier.starts_with("Serving: {lane} ")) {
        continue
      }

      expect served_lanes.add(lane)
      households += if lane == "Market" { 5 } else { 10 }
    }

    expect credit(name).starts_with("{households} ")
    total += households
  }

  expect credit("(all)").ends_with(" 0 {45 - total}")
}

// The first line that Dev is told on this day, which is what his search found.
fn devs_search(folder: Str) -> Text { run_command("work {folder} dev").stdout.lines()[0] }

fn rename_folder(from: Path, to: Path) {
  outcome = main_host().edit_disk(disk => {
    with Fs = edit disk { Fs.rename(:path(from), :path(to)) }
  })

  expect outcome is :done
}

test "an owner and a helper agree, wherever one of them is paused" with scenarios {
  set_time_limit(120s)
  with_day(() => {
    _ = work("bala", "begin\n")

    // The pause is past a helper's patience, but ends before an owner logs that it's waiting.
    told = work_interleaved(("asha", two_lanes), ("chhaya", two_lanes), last: 120, timeout: 5s)
    check_credits(told)
  })
}

test "a new end of shift and a split both last, wherever either is paused" with scenarios {
  set_time_limit(120s)
  with_day(() => {
    _ = work("bala", "begin\n")
    owner = ("asha", "stay 0\n")
    helper = ("chhaya", "begin\ndone\n")
    check_credits(work_interleaved(owner, helper, last: 120, timeout: 5s))
    told = work("asha", "").lines()[0]
    expect told.contains("Past your shift") or told == "Nothing worth taking fits in your shift."
  })
}

test "three collectors at once share the lanes out" with scenarios {
  set_time_limit(120s)
  with_day(() => {
    names: [Str] = ["asha", "bala", "chhaya"]
    transcripts = simulate(only: [:slow], () => tasks.map(names, name => work(name, two_lanes)))
    check_credits([("asha", transcripts[0]), ("bala", transcripts[1]), ("chhaya", transcripts[2])])
  })
}

test "a search finds what it would just before someone else's move, or just after" (
  ashas: FewLanes,
  balas: FewLanes,
  chhayas_cart: Digit,
  is_rival_an_owner: Bool,
  operation: Operation,
) with scenarios {
  set_time_limit(120s)
  with_plan(() => {
    write_file(
      "plan/crew.csv",
      """
        name,cart_kg,x,y,metres_per_minute
        asha,100,{ashas[0].0 * 60},0,60
        bala,100,{balas[0].0 * 60},0,60
        chhaya,{chhayas_cart * 10 + 10},0,0,60
        dev,100,0,0,60
        """,
    )
    write_numbered_route("asha", drawn_lanes(ashas))
    write_numbered_route("bala", drawn_lanes(balas))
    write_route("dev", "")
    for folder in ["before", "after", "during"] { open_plan(folder) }

    // Either Asha comes on duty after all, or Chhaya looks for a stretch too.
    rival = if is_rival_an_owner { "asha" } else { "chhaya" }
    _ = on_duty(rival, "after", 10s)
    in_turn = [devs_search("before"), devs_search("after")]
    (found, _) = pause_at(
      operation,
      last: 80,
      timeout: 1m,
      () => devs_search("during"),
      () => on_duty(rival, "during", 10s),
    )

    expect in_turn.has(found)
  })
}

test "helpers who search together take the same stretches as in turn, for little more work"
    with scenarios {
  set_time_limit(120s)
  with_plan(() => {
    var rows = "name,cart_kg,x,y\n"
    for number in 1..=40 {
      rows.add("c{number},150,{number * 300},0\n")
      write_numbered_route(
        "c{number}",
        List.filled(3, samples.lane(number * 300, households: 20, kg: 75)),
      )
    }

    relief = List.filled_by(12, at => "r{at}")
    for name in relief + ["asha", "bala", "chhaya"] {
      rows.add("{name},150,0,0\n")
      write_route(name, "")
    }

    write_file("plan/crew.csv", rows)
    for folder in ["in_turn", "together"] { open_plan(folder) }

    // A save takes longer than a search, so all have chosen before the first has a stretch.
    scenarios.set_disk_fault(:slow(20ms))
    at_first = sim.file_operations()
    in_turn = relief.map(name => copy on_duty(name, "in_turn", 10s).stdout().lines()[0])
    halfway = sim.file_operations()
    together = tasks.map(relief, name => copy on_duty(name, "together", 10s).stdout().lines()[0])
    expect together.sorted() == in_turn.sorted()
    expect sim.file_operations() - halfway <= 2 * (halfway - at_first)
  })
}

test "a process keeps to one day, whenever another takes the folder's name" with scenarios {
  set_time_limit(120s)
  with_day(() => {
    open_plan("tuesday")
    (result, swap) = pause_at(
      each(1..=120),
      last: 120,
      timeout: 1m,
      () => run_command("work day chhaya", input: "begin\ndone 3\n"),
      () => {
        rename_folder("day", "monday")
        rename_folder("tuesday", "day")
      },
    )

    if swap is none { return }

    // A watch can't be set up on a folder that moves meanwhile, and she's warned of that.
    expect result.exit_code == 0
    expect result.stderr.lines().all(line => line.contains("only when you next type"))

    // All of her work is in the day that she opened, and the other is as new.
    records = [squeezed_lines("record day"), squeezed_lines("record monday")]
    expect records.any(lines => lines[4..] == ["(all) 0 0 0 0 45"])
    expect records.any(lines => lines[3] == "chhaya 3 0 3 2 40")
  })
}
