import ./route { Situation }
import ./samples { collector, east, lane }

const dawn = Moment.epoch()

// Of Asha's two lanes of ten households, she has served 6 in the first, and Bala 5 in the second.
fn shared_route() -> Route {
  var ashas = Route.new(collector("asha"), east(0), [lane(0), lane(60)], dawn)
  bala = Route.new(collector("bala"), east(60), [], dawn).stretches[0].worker
  ashas.begin(0, dawn)
  _ = ashas.split(bala, Situation { now: dawn, on_duty: Set() })
  ashas.begin(1, dawn)
  ashas.finish(0, 6, dawn)
  ashas.finish(1, 5, dawn)
  ashas
}

fn tally_after(revisited: Size, by_name: Str) -> Tally {
  var ashas = shared_route()
  _ = ashas.revisit(revisited, Revisit { by_name, households: 3 })
  of(Map.of_pairs([("asha", ashas)]))
}

test "a collector's revisit counts like the rest of their lane" {
  expect tally_after(0, "asha").by_name["asha"] == Credit { own: 9, nobody_home: 1 }
  expect tally_after(1, "bala").by_name["bala"] == Credit { for_others: 8, nobody_home: 2 }
}

test "a revisit to someone else's lane is credited to whoever made it" {
  by_bala = tally_after(0, "bala")
  expect by_bala.by_name["asha"] == Credit { own: 6, nobody_home: 1 }
  expect by_bala.by_name["bala"] == Credit { for_others: 8, nobody_home: 5 }
  expect by_bala.total == Credit { own: 6, for_others: 8, nobody_home: 6 }

  by_asha = tally_after(1, "asha")
  expect by_asha.by_name["asha"] == Credit { own: 9, nobody_home: 4 }
  expect by_asha.by_name["bala"] == Credit { for_others: 5, nobody_home: 2 }
  expect by_asha.total == Credit { own: 9, for_others: 5, nobody_home: 6 }
}
