// A collector who reports their own lanes.
import server/scenarios { CommandResult, check_all_or_nothing, run_command }
import ./helpers { credit, kill_and_wait, on_duty, saved_route, with_day, work }

test "a collector reports each lane, and a new process carries on" with scenarios {
  with_day(() => {
    expect work("asha", "begin\ndone\nbegin\n") == """
      Next: First (10 households, 10 kg), 0 m away. 4 lanes left, cart 0/100 kg.
      Serving: First (10 households, 10 kg). 4 lanes left, cart 0/100 kg.
      Next: Second (10 households, 10 kg), 60 m away. 3 lanes left, cart 10/100 kg.
      Serving: Second (10 households, 10 kg). 3 lanes left, cart 10/100 kg.

      """

    expect work("asha", "done 7\r\ncart 55\n Empty\nquit\nbegin") == """
      Serving: Second (10 households, 10 kg). 3 lanes left, cart 10/100 kg.
      Next: Third (10 households, 10 kg), 60 m away. 2 lanes left, cart 20/100 kg.
      Next: Third (10 households, 10 kg), 60 m away. 2 lanes left, cart 55/100 kg.
      Next: Third (10 households, 10 kg), 60 m away. 2 lanes left, cart 0/100 kg.

      """

    expect credit("asha") == "17 17 0 3 20"
  })
}

test "a line that's refused changes nothing" with scenarios {
  with_day(() => {
    _ = work("asha", "begin\n")
    saved = saved_route("asha")
    line = each(
      "begin",
      "done 11",
      "done -1",
      "done 1 2",
      "cart 101",
      "cart",
      "dance",
      "stay",
      "stay -1",
      "stay 1441",
      "stay 1.5",
      "stay 4 0",
    )
    expect work("asha", line).lines()[1].starts_with("No: ")
    expect saved_route("asha") == saved
  })
}

test "a collector has one process at a time, until it ends in any way" with scenarios {
  with_day(() => {
    first = on_duty("asha")
    expect run_command("work day asha") == CommandResult {
      exit_code: 1,
      stderr: "rounds: \"asha\" is already on duty in another process\n",
    }

    kill_and_wait(first)
    expect work("asha", "").starts_with("Next: First")
    expect run_command("work day dev")
      == CommandResult { exit_code: 1, stderr: "rounds: \"dev\" isn't in the day's crew\n" }
  })
}

test "whatever fails, a finished lane is credited once" with scenarios {
  with_day(() => {
    _ = work("asha", "begin\n")
    check_all_or_nothing("work day asha", input: "done\n", reads: ["record day"])
  })
}
