// An absent owner's stretch at this distance.
fn urgent(metres_away: Int) -> Offer {
  Offer {
    index: 0,
    cut: 0,
    end: 1,
    is_owner_absent: true,
    is_owner_short_of_time: false,
    metres_away,
    seconds_saved: 86_400,
  }
}

fn ordinary(seconds_saved: Int) -> Offer {
  Offer { ..urgent(0), is_owner_absent: false, seconds_saved }
}

fn lead(row_in_crew: Size, offer: Offer) -> Lead {
  Lead { route_name: "{row_in_crew}", row_in_crew, offer }
}

test "an offer that has changed is taken just if it's still the best, and a tie goes by the crew" {
  chosen = lead(1, urgent(10))
  expect chosen.accepts(ordinary(1), none)
  expect chosen.accepts(urgent(49), lead(0, urgent(50)))
  expect chosen.accepts(urgent(50), lead(2, urgent(50)))
  expect not chosen.accepts(urgent(50), lead(0, urgent(50)))
  expect not chosen.accepts(urgent(51), lead(2, urgent(50)))
  expect not chosen.accepts(ordinary(59), lead(2, ordinary(60)))
}

test "a route is passed over again only if it has stopped being urgent" {
  near = Lead { ..lead(0, urgent(10)), was_passed_over: true }
  expect near.accepts(urgent(900), lead(1, urgent(50)))
  expect not near.accepts(ordinary(900), lead(1, urgent(50)))
  expect Lead { ..near, offer: ordinary(90) }.accepts(ordinary(1), lead(1, ordinary(60)))
}
