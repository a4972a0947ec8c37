// A collector who reports their own lanes.
import server/scenarios { CommandResult, check_all_or_nothing, run_command, write_file }
import ./helpers {
  credit, damage_saved_route, kill_and_wait, on_duty, saved_route, with_day, with_plan, work,
  write_route,
}

test "a collector reports each lane, and a new process carries on" with scenarios {
  with_day(() => {
    expect work("asha", "begin\ndone\nbegin\n") == """
      Next: First (10 households, 10 kg), 0 m away. 4 lanes left, cart 0/100 kg.
      Serving: First (10 households, 10 kg). 4 lanes left, cart 0/100 kg.
      Next: Second (10 households, 10 kg), 60 m away. 3 lanes left, cart 10/100 kg.
      Serving: Second (10 households, 10 kg). 3 lanes left, cart 10/100 kg.

      """

    expect work("asha", "done 7\r\ncart 55\n Empty\nquit\nbegin") == """
      Serving: Second (10 households, 10 kg). 3 lanes left, cart 10/100 kg.
      Next: Third (10 households, 10 kg), 60 m away. 2 lanes left, cart 20/100 kg.
      Next: Third (10 households, 10 kg), 60 m away. 2 lanes left, cart 55/100 kg.
      Next: Third (10 households, 10 kg), 60 m away. 2 lanes left, cart 0/100 kg.

      """

    expect credit("asha") == "17 17 0 3 20"
  })
}

test "a line that's refused changes nothing" with scenarios {
  with_day(() => {
    _ = work("asha", "begin\n")
    saved = saved_route("asha")
    line = each(
      "begin",
      "done 11",
      "done -1",
      "done 1 2",
      "cart 101",
      "cart",
      "dance",
      "stay",
      "stay -1",
      "stay 1441",
      "stay 1.5",
      "stay 4 0",
    )
    expect work("asha", line).lines()[1].starts_with("No: ")
    expect saved_route("asha") == saved
  })
}

test "a collector has one process at a time, until it ends in any way" with scenarios {
  with_day(() => {
    first = on_duty("asha")
    expect run_command("work day asha") == CommandResult {
      exit_code: 1,
      stderr: "rounds: \"asha\" is already on duty in another process\n",
    }

    kill_and_wait(first)
    expect work("asha", "").starts_with("Next: First")
    expect run_command("work day dev")
      == CommandResult { exit_code: 1, stderr: "rounds: \"dev\" isn't in the day's crew\n" }
  })
}

test "whatever fails, a finished lane is credited once" with scenarios {
  with_day(() => {
    _ = work("asha", "begin\n")
    check_all_or_nothing("work day asha", input: "done\n", reads: ["record day"])
  })
}

test "each refusal gives its reason, as a crew of three works and a route is damaged"
    with scenarios {
  with_plan(() => {
    write_file("plan/crew.csv", "name,cart_kg,x,y\nasha,100,0,0\nbala,100,0,0\nchhaya,50,400,0\n")
    write_route("asha", "A1,10,10,0,0\nA2,20,30,50,0\nA3,30,40,100,0")
    write_route("bala", "B1,8,20,300,0")
    expect run_command("open day plan")
      == CommandResult { stdout: "Opened a day of 68 households for a crew of 3.\n" }

    // Of the two absent owners, Bala is the nearer to Chhaya.
    expect work("chhaya", "done\nbegin\nbegin\ndone 9\ncart 51\ndone 5\nbegin\nquit\nempty\n")
      == """
        Took 1 lane, B1, from bala.
        Next: B1 (8 households, 20 kg), 100 m away. 1 lane left, cart 0/50 kg.
        No: you haven't begun a lane.
        Next: B1 (8 households, 20 kg), 100 m away. 1 lane left, cart 0/50 kg.
        Serving: B1 (8 households, 20 kg). 1 lane left, cart 0/50 kg.
        No: finish this lane first.
        Serving: B1 (8 households, 20 kg). 1 lane left, cart 0/50 kg.
        No: the lane doesn't have that many households.
        Serving: B1 (8 households, 20 kg). 1 lane left, cart 0/50 kg.
        No: your cart doesn't hold that much.
        Serving: B1 (8 households, 20 kg). 1 lane left, cart 0/50 kg.
        Nothing worth taking fits your cart. Empty it, and there's a stretch to take.
        No lanes left, cart 20/50 kg.
        No: you have no lane left to begin.
        No lanes left, cart 20/50 kg.

        """

    expect work("asha", "begin\nalso 2 b1\nlook\n\n") == """
      Next: A1 (10 households, 10 kg), 0 m away. 3 lanes left, cart 0/100 kg.
      Serving: A1 (10 households, 10 kg). 3 lanes left, cart 0/100 kg.
      Served in B1: 7 of 8.
      Serving: A1 (10 households, 10 kg). 3 lanes left, cart 0/100 kg.
      Serving: A1 (10 households, 10 kg). 3 lanes left, cart 0/100 kg.
      Serving: A1 (10 households, 10 kg). 3 lanes left, cart 0/100 kg.

      """

    expect run_command("status day").stdout == """
      route  collector  state     at lane  lanes left      cart  time left
      asha   asha       off duty  A1                3  0/100 kg          -

      """

    damage_saved_route("bala")
    result = run_command("work day asha", input: "also 1 B1\ndone\nbegin\ndone\nbegin\ndone\n")
    expect result.exit_code == 1 and result.stderr.contains("passing over a route")
    expect result.stdout == """
      Serving: A1 (10 households, 10 kg). 3 lanes left, cart 0/100 kg.
      No: there's no such lane in the routes that could be read.
      Serving: A1 (10 households, 10 kg). 3 lanes left, cart 0/100 kg.
      Next: A2 (20 households, 30 kg), 50 m away. 2 lanes left, cart 10/100 kg.
      Serving: A2 (20 households, 30 kg). 2 lanes left, cart 10/100 kg.
      Next: A3 (30 households, 40 kg), 50 m away. 1 lane left, cart 40/100 kg.
      Serving: A3 (30 households, 40 kg). 1 lane left, cart 40/100 kg.
      Nothing is worth taking in the routes that could be read.
      No lanes left, cart 80/100 kg.

      """
  })
}
