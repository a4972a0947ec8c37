// Values for tests, chosen so that times can be worked out by hand.
import ./ward { Collector, Coordinate, Households, Kilograms, CartSize, Lane, Place }

// Takes a minute for each household, a second for each metre and ten minutes to unload.
pub fn collector(name: Str, cart_kg: CartSize = 100) -> Collector {
  Collector { name, cart_kg, seconds_per_household: 60, metres_per_minute: 60, unload_minutes: 10 }
}

pub fn east(x: Coordinate) -> Place { Place { x, y: 0 } }

pub fn lane(x: Coordinate, households: Households = 10, kg: Kilograms = 10) -> Lane {
  Lane { name: "Lane {x}", households, kg, place: east(x) }
}
