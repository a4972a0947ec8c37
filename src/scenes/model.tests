// A plain model of a whole day, which follows what each collector types and is told.
import server/scenarios { HostProcess, run_command, wait }
import ./helpers {
  Minutes, Who, kill_and_wait, long_route, on_duty, open_plan, squeezed_lines, with_plan,
  write_route,
}

type HomeCount = Int where 0 <= it <= 11
type Weight = Int where 0 <= it <= 101
type LaneNumber = Int where 0 <= it <= 4
type Latecomers = Int where 1 <= it <= 4

pub type Action =
  | begin
  | done(HomeCount)
  | serve_lane
  | serve_few(Latecomers)
  | also(Latecomers, LaneNumber)
  | cart(Weight)
  | stay(Minutes)
  | dawdle(Minutes)
  | look
  | go_home

pub type Steps = List<(Who, Action)> where it.size <= 24
type LaneState = waiting | begun | done

pub data ModelLane {
  route: Who,
  name: Text,
  households: Int,
  kg: Int,
  x: Int,
  holder: Who,
  state: LaneState = :waiting,
  served: [Int; 3] = [0; 3],  // By each collector.
}

pub data Model {
  lanes: List<ModelLane>,
  loads: [Int; 3] = [0; 3],
  places: [Int; 3] = [0, 120, 180],
  set_out: [Moment; 3],  // When each one's walk or lane began.
  shift_ends: [Moment?; 3] = [none; 3],
}

fn Model.new() -> Model {
  var lanes = List<ModelLane>()
  for at, name in ["First", "Second", "Third", "Fourth"] {
    lanes.push(ModelLane { route: :asha, name, households: 10, kg: 35, x: at * 60, holder: :asha })
  }

  lanes.push(ModelLane {
    route: :bala,
    name: "Market",
    households: 5,
    kg: 30,
    x: 120,
    holder: :bala,
  })

  Model { lanes, set_out: [Clock.now(); 3] }
}

pub fn Model.unfinished(self, who: Who) -> List<ModelLane> {
  @lanes.filter(lane => lane.holder == who and lane.state != :done)
}

// The lanes that a collector on duty hasn't begun, and would finish after their shift.
fn Model.late_lanes(self, who: Who, now: Moment) -> List<Text> {
  shift_end = @shift_ends[Int(who)] else return []
  var late = List<Text>(), time = now, x = @places[Int(who)], load = @loads[Int(who)]
  for at, lane in @unfinished(who) {
    (walk, serving) = ((lane.x - x).abs() * 1s, lane.households * 1m)
    if at > 0 {
      time += walk + serving
    } else if lane.state == :begun {
      time = max(@set_out[Int(who)] + serving, now)
    } else {
      time = max(@set_out[Int(who)] + walk, now) + serving
    }

    (x, load) = (lane.x, load + lane.kg)
    if load > 100 { (load, time) = (load - 100, time + 15m) }
    if lane.state == :waiting and time - shift_end >= 1s { late.push(lane.name) }
  }

  late
}

fn model_span(names: [Text]) -> Text? {
  (first, last) = (try names.first(), try names.last())
  if names.size == 1 { "1 lane, {first}." } else { "{names.size} lanes, {first} to {last}." }
}

// Returns false if the line has to be refused.
fn Model.report(edit self, who: Who, line: Str, now: Moment) -> Bool {
  edit load = @loads[Int(who)]
  (word, rest) = line.cut(' ')
  number = rest?.to_int()
  if word == "look" { return true }
  if line.words().list() is ["also", count, name] {
    more = count.to_int() else panic("the model types a number")
    edit named = @lanes.first_where(lane => lane.name == name) else return false
    if named.state != :done or named.served.sum() + more > named.households { return false }
    named.served[Int(who)] += more
    return true
  }

  if word == "stay" and number is some(minutes) {
    @shift_ends[Int(who)] = now + minutes * 1m
    return true
  }

  if word == "cart" and number is some(kg) {
    if kg <= 100 { load = kg }
    return kg <= 100
  }

  edit lane =
    @lanes.first_where(next => next.holder == who and next.state != :done) else return false
  if word == "begin" {
    if lane.state != :waiting { return false }
    (lane.state, @places[Int(who)]) = (:begun, lane.x)
  } else {
    served = number else lane.households
    if lane.state != :begun or served > lane.households { return false }
    (lane.state, lane.served[Int(who)], load) = (:done, served, min(load + lane.kg, 100))
  }

  @set_out[Int(who)] = now
  true
}

// The model doesn't choose a split. It checks each one that's announced, and follows it.
fn Model.follow_splits(edit self, who: Who, told: Str, now: Moment) {
  for line in told.lines() {
    words =
      (line.strip_prefix("Took ") else continue).replace(",", "").words().map(word => "{word}")
    count = words[0].to_int() else panic("a split says how many lanes")
    first = @lanes.find_where(lane => lane.name == words[2]) else panic("and names the first")
    owner = @lanes[first].holder
    taken = copy @lanes[first..first + count]

    expect line.ends_with("from {owner.name}.") and @unfinished(who).is_empty()
    expect taken.all(lane => lane.state == :waiting)
    expect @unfinished(owner).last_items(count) == taken
    expect @loads[Int(who)] + taken.sum(lane => lane.kg) <= 100
    for edit lane in @lanes[first..first + count] { lane.holder = who }
    @set_out[Int(who)] = now
    expect @late_lanes(who, now).is_empty()
  }
}

fn Model.check_position(self, who: Who, told: Str, now: Moment) {
  position = told.lines().last() else panic("every line is answered")
  expect position.cut_text(" Past your shift: ").1.map(span => "{span}")
    == model_span(@late_lanes(who, now))
}

// The row of the record for these collectors together.
fn Model.credit(self, names: [Who]) -> Text {
  var own = 0, for_others = 0, nobody_home = 0, unserved = 0
  for who in names {
    for lane in @lanes {
      if lane.route == who {
        own += lane.served[Int(who)]
      } else {
        for_others += lane.served[Int(who)]
      }

      if lane.holder != who { continue }
      left = lane.households - lane.served.sum()
      if lane.state == :done { nobody_home += left } else { unserved += left }
    }
  }

  "{own + for_others} {own} {for_others} {nobody_home} {unserved}"
}

pub fn Model.check_reports(self, is_on_duty: [Bool]) {
  expect run_command("lanes day").stdout.lines()[1..].map(row => "{row.cut_last(',').0}")
    == @lanes.map(lane => {
      ModelLane { route, name, households, holder, state, served, .. } = lane
      "{route.name},{name},{households},{holder.name},{state.name},{served.sum()}"
    })

  record = squeezed_lines("record day")
  expect record[4] == "(all) {@credit(Who.all)}"
  status = squeezed_lines("status day")
  for who in Who.all {
    expect record[1 + Int(who)] == "{who.name} {@credit([who])}"

    // The status has a row for each stretch with work left, so a collector has one at most.
    rows = status[1..].filter(row => row.words().get(1) == who.name)
    left = @unfinished(who)
    expect rows.size == min(left.size, 1)
    prefix = "{who.name} is short of time for "
    expect status
        .filter_map(row => row.strip_prefix(prefix).map(span => "{span}"))
        .first()
        .map(span => "{span}")
      == if is_on_duty[Int(who)] { model_span(@late_lanes(who, Clock.now())) } else { none }

    next = left.first() else continue
    doing = if next.state == :begun { "serving" } else { "walking" }
    state = if is_on_duty[Int(who)] { doing } else { "off duty" }
    cart = "{@loads[Int(who)]}/100 kg"
    expect rows[0].starts_with(
      "{next.route.name} {who.name} {state} {next.name} {left.size} {cart}"
    )
  }
}

// Opens a day, plays these steps, and sends everyone home.
pub fn play(steps: [(Who, Action)]) -> Model {
  write_route("asha", long_route.replace(",10,10,", ",10,35,"))
  open_plan()
  var model = Model.new(), processes: List<HostProcess?> = [none, none, none]
  for (who, action) in steps {
    edit process = processes[Int(who)]
    if process is none {
      now = Clock.now()
      started = on_duty(who.name)
      wait(1s)
      model.follow_splits(who, started.stdout(), now)
      model.check_position(who, started.stdout(), now)
      process = started
    }

    running = process else panic("it has been started")
    lines: List<Text> = match action {
      :begin => ["begin"]
      :done(count) => ["done {count}"]
      :serve_lane => ["begin", "done"]
      :serve_few(count) => ["begin", "done {count}"]
      :also(count, lane) => ["also {count} {model.lanes[lane].name}"]
      :cart(kg) => ["cart {kg}"]
      :stay(minutes) => ["stay {minutes}"]
      :look => ["look"]
      :dawdle(_) | :go_home => []
    }

    for line in lines {
      (heard, now) = (running.stdout().size, Clock.now())
      running.type_text("{line}\n")
      wait(1s)
      told = running.stdout()[heard..]
      expect told.starts_with("No: ") != model.report(who, line, now)
      model.follow_splits(who, told, now)
      model.check_position(who, told, now)
    }

    if action is :dawdle(minutes) { wait(minutes * 1m) }
    if action is :go_home {
      kill_and_wait(running)
      process = none
    }

    model.check_reports(processes.map(each_process => each_process is not none))
  }

  for process in processes {
    running = process else continue
    kill_and_wait(running)
  }

  model
}

test "the reports agree with a plain model, whatever the crew does" (steps: Steps) with scenarios {
  set_time_limit(120s)
  with_plan(() => { _ = play(steps) })
}

test "a new process carries on with the latest of several stretches" with scenarios {
  // Chhaya's second stretch is in a file that's read before her first.
  with_plan(() => {
    _ = play([
      (:chhaya, :serve_lane),
      (:chhaya, :go_home),
      (:chhaya, :serve_lane),
      (:chhaya, :serve_lane),
      (:chhaya, :go_home),
      (:chhaya, :look),
      (:chhaya, :cart(30)),
      (:chhaya, :go_home),
      (:chhaya, :begin),
      (:chhaya, :done(7)),
    ])
  })
}

test "an owner and a helper add to each other's lanes, as the model has it" with scenarios {
  with_plan(() => {
    model = play([
      (:asha, :serve_few(2)),
      (:bala, :serve_few(1)),
      (:bala, :serve_few(3)),
      (:asha, :also(2, 4)),
      (:bala, :also(4, 0)),
      (:bala, :go_home),
      (:asha, :also(1, 2)),
      (:bala, :also(2, 2)),
      (:bala, :also(3, 4)),
      (:chhaya, :also(2, 4)),
    ])

    expect model.lanes.map(lane => lane.served.sum()) == [6, 0, 6, 0, 5]
  })
}
