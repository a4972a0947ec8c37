// The day's record. It's worked out from the routes, so it can't disagree with them.
import csv
import unicode
import zone { Zone }
import ./route { Route }
import ./tally { Credit, Tally }
import ./wording

fn row(name: Str, credit: Credit) -> List<Text> {
  Credit { own, for_others, nobody_home, unserved } = credit
  [name, "{own + for_others}", "{own}", "{for_others}", "{nobody_home}", "{unserved}"]
}

pub fn credits(routes: Map<Text, Route>) -> Text {
  Tally { by_name, total } = tally.of(routes)
  var rows: List<List<Text>> = [
    ["collector", "served", "own", "for others", "nobody home", "unserved"],
  ]
  for name, credit in by_name { rows.push(row(name, credit)) }
  rows.push(row("(all)", total))
  unicode.format_table(rows, [:left, :right, :right, :right, :right, :right])
}

// A line for each split, the earliest first.
pub fn splits(routes: Map<Text, Route>, local: Zone) -> Text {
  var lines = List<(Moment, Text)>()
  for _, route in routes {
    for stretch in route.stretches {
      handover = stretch.handover else continue
      lines.push(
        (handover.at, "{local.format("%H:%M", handover.at)}  {wording.split(route, stretch)}\n")
      )
    }
  }

  lines.sorted().map(line => line.1).join("")
}

// A CSV with a row for each lane.
pub fn lanes(routes: Map<Text, Route>, local: Zone) -> Text {
  var sheet = csv.Writer.for_people(',', line_ending: :lf)
  sheet.write_row(["route", "lane", "households", "collector", "state", "served", "finished"])
  for route_name, route in routes {
    for stretch in route.stretches.sorted_by(part => part.first) {
      for index in stretch.first..stretch.end {
        lane = route.lanes[index]
        (state, served, finished) = match stretch.visits.get(index - stretch.first) {
          some(visit) => ("done", visit.served(), local.format("%Y-%m-%d %H:%M:%S", visit.finished))
          none => (if index < stretch.first_unbegun() { "begun" } else { "waiting" }, 0, "")
        }

        holder = stretch.holder()
        sheet.write_row([
          route_name,
          lane.name,
          "{lane.households}",
          holder,
          state,
          "{served}",
          finished,
        ])
      }
    }
  }

  sheet.take_text()
}
