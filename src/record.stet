// The day's record. It's worked out from the routes, so it can't disagree with them.
import csv
import unicode
import zone { Zone }
import ./route { Route, Stretch }
import ./wording

// Households by what became of them.
pub data Credit { own: Int = 0, for_others: Int = 0, nobody_home: Int = 0, unserved: Int = 0 }

fn Credit.add(edit self, route: Route, stretch: Stretch) {
  served = stretch.visits.sum(visit => visit.households)
  if stretch.handover is none { @own += served } else { @for_others += served }

  next = stretch.first_unfinished()
  @nobody_home += route.lanes[stretch.first..next].sum(lane => lane.households) - served
  @unserved += route.lanes[next..stretch.end].sum(lane => lane.households)
}

fn Credit.row(self, name: Str) -> List<Text> {
  [name, "{@own + @for_others}", "{@own}", "{@for_others}", "{@nobody_home}", "{@unserved}"]
}

pub fn credits(routes: Map<Text, Route>) -> Text {
  var by_name = Map.of(routes.keys(), name => (name, Credit {})), total = Credit {}
  for _, route in routes {
    for stretch in route.stretches {
      by_name.get_or_insert(stretch.worker.collector.name, Credit {}).add(route, stretch)
      total.add(route, stretch)
    }
  }

  var rows: List<List<Text>> = [
    ["collector", "served", "own", "for others", "nobody home", "unserved"],
  ]
  for name, credit in by_name { rows.push(credit.row(name)) }
  rows.push(total.row("(all)"))
  unicode.format_table(rows, [:left, :right, :right, :right, :right, :right])
}

// A line for each split, the earliest first.
pub fn splits(routes: Map<Text, Route>, local: Zone) -> Text {
  var lines = List<(Moment, Text)>()
  for _, route in routes {
    for stretch in route.stretches {
      handover = stretch.handover else continue
      lines.push(
        (handover.at, "{local.format("%H:%M", handover.at)}  {wording.split(route, stretch)}\n")
      )
    }
  }

  lines.sorted().map(line => line.1).join("")
}

// A CSV with a row for each lane.
pub fn lanes(routes: Map<Text, Route>, local: Zone) -> Text {
  var sheet = csv.Writer.for_people(',', line_ending: :lf)
  sheet.write_row(["route", "lane", "households", "collector", "state", "served", "finished"])
  for route_name, route in routes {
    for stretch in route.stretches.sorted_by(part => part.first) {
      for index in stretch.first..stretch.end {
        lane = route.lanes[index]
        (state, served, finished) = match stretch.visits.get(index - stretch.first) {
          some(visit) =>
            ("done", visit.households, local.format("%Y-%m-%d %H:%M:%S", visit.finished))
          none => (if index < stretch.first_unbegun() { "begun" } else { "waiting" }, 0, "")
        }

        holder = stretch.worker.collector.name
        sheet.write_row([
          route_name,
          lane.name,
          "{lane.households}",
          holder,
          state,
          "{served}",
          finished,
        ])
      }
    }
  }

  sheet.take_text()
}
