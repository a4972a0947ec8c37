// Days that older builds saved, written out as those builds wrote them.
import server/scenarios { CommandResult, run_command, write_file }
import ../main
import ./helpers { fell_behind, work }

// A worker as a route file has them, with a 100 kg cart and the default pace.
fn saved_worker(
  name: Str,
  turn: Int,
  x: Int,
  load: Int,
  since: Str,
  shift_end: Str? = none,
) -> Text {
  shift = if shift_end is some(end) { ",\"shift_end\":\"2027-01-04T{end}:00Z\"" } else { "" }
  """
    \{"collector":\{"name":"{name}","cart_kg":100,"seconds_per_household":60,
      "metres_per_minute":50,"unload_minutes":15},
     "turn":{turn},"place":\{"x":{x},"y":0},"load":{load},"since":"2027-01-04T{since}:00Z"{shift}}
    """
}

fn route_with_no_lanes(name: Str) -> Text {
  """
    \{"lanes":[],"stretches":[\{"worker":{saved_worker(name, 0, 0, 0, "07:00")},"first":0,"end":0,
     "visits":[],"is_serving":false}]}
    """
}

fn with_saved_routes(ashas: Str, balas: Str, scene: fn()) {
  files: [(Str, [u8])] = [
    ("day/day.json", `{"opened":"2027-01-04T07:00:00Z","crew":["asha","bala"]}`),
    ("day/routes/asha.json", ashas),
    ("day/routes/bala.json", balas),
    ("day/locks/asha.route", ""),
    ("day/locks/asha.duty", ""),
    ("day/locks/bala.route", ""),
    ("day/locks/bala.duty", ""),
  ]

  scenarios.run(main.main, autostart: false, files: files, scene)
}

// A day from before shifts had ends. Asha has taken two of her lanes back, and has one left.
fn with_saved_day(scene: fn()) {
  ashas = """
    \{"lanes":[
      \{"name":"A1","households":10,"kg":10,"place":\{"x":0,"y":0}},
      \{"name":"A2","households":20,"kg":10,"place":\{"x":50,"y":0}},
      \{"name":"A3","households":30,"kg":10,"place":\{"x":100,"y":0}}],
     "stretches":[
      \{"worker":{saved_worker("asha", 0, 0, 0, "07:00")},"first":0,"end":0,
       "visits":[],"is_serving":false},
      \{"worker":{saved_worker("bala", 1, 0, 10, "07:15")},"first":0,"end":1,
       "visits":[\{"households":10,"finished":"2027-01-04T07:15:00Z"}],"is_serving":false,
       "handover":\{"from":"asha","at":"2027-01-04T07:05:00Z","lane_count":3,
        "seconds_saved":86400,"was_owner_absent":true}},
      \{"worker":{saved_worker("asha", 1, 50, 10, "07:50")},"first":1,"end":3,
       "visits":[\{"households":15,"finished":"2027-01-04T07:50:00Z"}],"is_serving":false,
       "handover":\{"from":"bala","at":"2027-01-04T07:30:00Z","lane_count":2,
        "seconds_saved":86400,"was_owner_absent":true}}]}
    """
  with_saved_routes(ashas, route_with_no_lanes("bala"), scene)
}

test "a day that's already saved credits lanes taken back as one's own" with scenarios {
  with_saved_day(() => {
    expect run_command("record day").stdout == """
      collector  served  own  for others  nobody home  unserved
      asha           15   15           0            5        30
      bala           10    0          10            0         0
      (all)          25   15          10            5        30

      07:05  bala took 3 lanes, A1 to A3, from asha, who was off duty.
      07:30  asha took 2 lanes, A2 to A3, from bala, who was off duty.

      """
  })
}

test "in a day that's already saved, a shift has no end until it's given one" with scenarios {
  with_saved_day(() => {
    next = "Next: A3 (30 households, 10 kg), 50 m away. 1 lane left, cart 10/100 kg."
    expect work("asha", "stay 0\nbegin\ndone\n") == """
      {next}
      Your shift ends in 0 min.
      {next} Past your shift: 1 lane, A3.
      Serving: A3 (30 households, 10 kg). 1 lane left, cart 10/100 kg.
      Nothing is worth taking now.
      No lanes left, cart 20/100 kg.

      """
  })
}

test "a day that's already saved takes more households, at the same finishing time" with scenarios {
  ashas = """
    \{"lanes":[
      \{"name":"A1","households":40,"kg":10,"place":\{"x":0,"y":0}},
      \{"name":"A2","households":20,"kg":10,"place":\{"x":50,"y":0}}],
     "stretches":[
      \{"worker":{saved_worker("asha", 0, 0, 0, "07:01")},"first":0,"end":1,
       "visits":[],"is_serving":true},
      \{"worker":{saved_worker("bala", 1, 50, 20, "07:32")},"first":1,"end":2,
       "visits":[\{"households":15,"finished":"2027-01-04T07:32:00Z"}],"is_serving":false,
       "handover":\{"from":"asha","at":"2027-01-04T07:10:00Z","lane_count":1,
        "seconds_saved":1260,"was_owner_absent":false}}]}
    """
  balas = """
    \{"lanes":[\{"name":"B1","households":10,"kg":10,"place":\{"x":100,"y":0}}],
     "stretches":[\{"worker":{saved_worker("bala", 0, 100, 10, "07:10")},"first":0,"end":1,
       "visits":[\{"households":7,"finished":"2027-01-04T07:10:00Z"}],"is_serving":false}]}
    """
  with_saved_routes(ashas, balas, () => {
    idle = "Nothing is worth taking now.\nNo lanes left, cart 20/100 kg.\n"
    expect work("bala", "also 4 A2\nalso 3 B1\n")
      == "{idle}Served in A2: 19 of 20.\n{idle}Served in B1: 10 of 10.\n{idle}"

    expect run_command("record day").stdout == """
      collector  served  own  for others  nobody home  unserved
      asha            0    0           0            0        40
      bala           29   10          19            1         0
      (all)          29   10          19            1        40

      07:10  bala took 1 lane, A2, from asha, to finish 21 min earlier.

      """

    expect run_command("lanes day").stdout == """
      route,lane,households,collector,state,served,finished
      asha,A1,40,asha,begun,0,
      asha,A2,20,bala,done,19,2027-01-04 07:32:00
      bala,B1,10,bala,done,10,2027-01-04 07:10:00

      """
  })
}

test "a saved day credits each also to whoever typed it, on another's lane" with scenarios {
  ashas = """
    \{"lanes":[
      \{"name":"A1","households":10,"kg":10,"place":\{"x":0,"y":0}},
      \{"name":"A2","households":20,"kg":10,"place":\{"x":50,"y":0}}],
     "stretches":[
      \{"worker":{saved_worker("asha", 0, 0, 10, "07:10", shift_end: "07:15")},"first":0,"end":1,
       "visits":[\{"households":6,"finished":"2027-01-04T07:10:00Z",
        "revisits":[\{"by_name":"bala","households":3}]}],"is_serving":false},
      \{"worker":{saved_worker("bala", 1, 50, 10, "07:26")},"first":1,"end":2,
       "visits":[\{"households":15,"finished":"2027-01-04T07:26:00Z",
        "revisits":[\{"by_name":"asha","households":1}]}],"is_serving":false,
       "handover":\{"from":"asha","at":"2027-01-04T07:05:00Z","lane_count":1,
        "seconds_saved":86700,"was_owner_absent":false,"was_owner_short_of_time":true}}]}
    """
  with_saved_routes(ashas, route_with_no_lanes("bala"), () => {
    expect run_command("record day").stdout == """
      collector  served  own  for others  nobody home  unserved
      asha            7    7           0            1         0
      bala           18    0          18            4         0
      (all)          25    7          18            5         0

      07:05  bala took 1 lane, A2, from asha, who was short of time.

      """
  })
}

test "a rehearsal that's already saved, and long over, says that it fell behind" with scenarios {
  ashas = """
    \{"lanes":[\{"name":"A1","households":10,"kg":10,"place":\{"x":0,"y":0}}],
     "stretches":[\{"worker":{saved_worker("asha", 0, 0, 0, "07:00", shift_end: "11:00")},
      "first":0,"end":1,"visits":[],"is_serving":false}]}
    """
  with_saved_routes(ashas, "", () => {
    write_file("day/day.json", `{"opened":"2027-01-04T07:00:00Z","crew":["asha"],"rehearsal":2}`)
    expect run_command("work day asha")
      == CommandResult { stdout: "asha: Going home.\n", stderr: fell_behind("asha") }
  })
}
