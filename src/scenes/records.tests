// What `status`, `record` and `lanes` print.
import server/scenarios { becomes_true, run_command, wait }
import ./helpers { credit, on_duty, with_day, work }

test "the status and the record show a split" with scenarios {
  with_day(() => {
    asha = on_duty("asha")
    asha.type_text("begin\n")
    expect becomes_true(1s, () => asha.stdout().contains("Serving"))
    _ = work("bala", "begin\ndone 4\n")

    expect run_command("status day").stdout == """
      route  collector  state     at lane  lanes left       cart  time left
      asha   asha       serving   First             2   0/100 kg     21 min
      asha   bala       off duty  Third             2  30/100 kg          -

      """

    expect run_command("TZ=IST-5:30 record day").stdout == """
      collector  served  own  for others  nobody home  unserved
      asha            0    0           0            0        20
      bala            4    4           0            1        20
      chhaya          0    0           0            0         0
      (all)           4    4           0            1        40

      14:30  bala took 2 lanes, Third to Fourth, from asha, to finish 22 min earlier.

      """

    expect run_command("lanes day").stdout == """
      route,lane,households,collector,state,served,finished
      asha,First,10,asha,begun,0,
      asha,Second,10,asha,waiting,0,
      asha,Third,10,bala,waiting,0,
      asha,Fourth,10,bala,waiting,0,
      bala,Market,5,bala,done,4,2027-03-01 09:00:00

      """
  })
}

test "the record lists the splits in order, each as it was made" with scenarios {
  with_day(() => {
    _ = work("chhaya", "begin\ndone\n")
    wait(5m)
    _ = work("bala", "")
    expect run_command("record day").stdout.ends_with("""

      09:00  chhaya took 1 lane, Market, from bala, who was off duty.
      09:00  chhaya took 4 lanes, First to Fourth, from asha, who was off duty.
      09:05  bala took 4 lanes, First to Fourth, from chhaya, who was off duty.

      """)
  })
}

test "a late starter's own households are their own, even when taken back" with scenarios {
  with_day(() => {
    _ = work("bala", "begin\ndone\nbegin\ndone\n")
    expect work("asha", "begin\ndone 7\n").starts_with("Took 3 lanes, Second to Fourth, from bala.")
    expect credit("asha") == "7 7 0 3 20"
    expect credit("bala") == "15 5 10 0 0"
  })
}
