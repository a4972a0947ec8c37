// Lanes, the collectors who serve them, and how long the work is expected to take.
import unicode

// The upper bounds are far beyond any real round. They keep the estimates from overflowing.
pub type Households = Int where 0 <= it <= 100_000
pub type MoreHouseholds = Households where it >= 1
pub type Kilograms = Int where 0 <= it <= 100_000
pub type Coordinate = Int where -10_000_000 <= it <= 10_000_000
pub type CartSize = Kilograms where it >= 1
pub type ServingTime = Int where 1 <= it <= 86_400
pub type WalkingSpeed = Int where 1 <= it <= 10_000
pub type UnloadingTime = Int where 0 <= it <= 1440
pub type ShiftMinutes = Int where 0 <= it <= 1440

// Metres east and north of any point that the whole ward agrees on.
pub data Place { x: Coordinate, y: Coordinate }

// A collector enters and leaves a lane at its `place`. `kg` is the load that's expected there.
pub data Lane { name: Text, households: Households, kg: Kilograms, place: Place }

// A soft hyphen, or a space or joiner of no width. They come with pasted text, and aren't typed.
fn is_ignored(char: Char) -> Bool {
  char is '\u{ad}' | '\u{200b}'..='\u{200d}' | '\u{2060}' | '\u{feff}'
}

// Two names mean the same lane if they differ only in case, in the kind or number of spaces, or in
// characters that are ignored. A blank name's key is empty.
pub fn lane_key(name: Str) -> Text {
  seen = unicode.split_where(name, is_ignored).join("")
  unicode.name_key(unicode.words(seen).join(" "))
}

// Whether the names differ only in case or in extra plain spaces.
fn Lane.is_spelled(self, name: Str) -> Bool {
  unicode.name_key(@name.words().list().join(" "))
    == unicode.name_key(name.words().list().join(" "))
}

// Finds the lane that a typed name means, in one route or in several in turn. Older builds told
// more names apart, so a day that one saved may have two lanes with the same key. So that both can
// still be named, the one that's spelled as typed wins, or else the first that's found.
pub type LaneFinder { name: Text, key: Text, best: Find = :nothing }

type Find = nothing | same_key | same_spelling

pub fn LaneFinder.new(name: Str) -> LaneFinder { LaneFinder { name, key: lane_key(name) } }

// The best of these lanes, if it wins over any that was found before.
pub fn LaneFinder.find_better(edit self, lanes: [Lane]) -> Size? {
  if @is_done() { return none }
  first = try lanes.find_where(lane => lane_key(lane.name) == @key)
  if lanes.find_where(lane => lane.is_spelled(@name)) is some(spelled) {
    @best = :same_spelling
    return spelled
  }

  if @best is :same_key { return none }
  @best = :same_key
  first
}

// No two lanes of a day share a spelling, so there's no need to look further.
pub fn LaneFinder.is_done(self) -> Bool { @best is :same_spelling }

pub data Collector {
  name: Text,
  cart_kg: CartSize,
  seconds_per_household: ServingTime,
  metres_per_minute: WalkingSpeed,
  unload_minutes: UnloadingTime,  // To the feeder point and back.
}

// A cart follows the streets, so this goes along the two axes and not as the crow flies.
pub fn metres_between(a: Place, b: Place) -> Int { (a.x - b.x).abs() + (a.y - b.y).abs() }

pub fn Collector.seconds_to_walk(self, from: Place, to: Place) -> Int {
  // The fewest whole seconds in which they cover the distance.
  spec metres = max(from.x - to.x, to.x - from.x) + max(from.y - to.y, to.y - from.y)
  claim (result - 1) * @metres_per_minute < metres * 60 <= result * @metres_per_minute

  (metres_between(from, to) * 60).ceil_div(@metres_per_minute)
}

pub fn Collector.seconds_to_serve(self, lane: Lane) -> Int {
  lane.households * @seconds_per_household
}

// The time to walk to each of `lanes` in turn and serve it, with a trip to unload whenever the cart
// overflows. The last cartful's trip doesn't count, since no household waits for it.
pub fn Collector.seconds_to_finish(self, start: Place, load: Kilograms, lanes: [Lane]) -> Int {
  claim result == expected_work(self, start, load, lanes)

  var seconds = 0, here = start, kg: Int = load
  for done, lane in lanes {
    // The three variables describe the collector just after the lanes that are done.
    invariant seconds == time_on_foot(self, start, lanes[..done])
    invariant here == last_place(start, lanes[..done])

    // No trip has been taken off `kg`. The trips are counted from it at the end.
    invariant kg == load + lanes[..done].sum(each_lane => each_lane.kg)

    seconds += @seconds_to_walk(here, lane.place) + @seconds_to_serve(lane)
    here = lane.place
    kg += lane.kg
  }

  trips = if kg == 0 { 0 } else { (kg - 1) / @cart_kg }
  seconds + trips * @unload_minutes * 60
}

// The same estimate for claims, in arithmetic that can't overflow.
pub spec fn expected_work(collector: Collector, start: Place, load: Int, lanes: [Lane]) -> Int {
  cartfuls = (load + lanes.sum(lane => lane.kg)).ceil_div(collector.cart_kg)
  time_on_foot(collector, start, lanes) + max(cartfuls - 1, 0) * collector.unload_minutes * 60
}

spec fn time_on_foot(collector: Collector, start: Place, lanes: [Lane]) -> Int {
  last = lanes.last() else return 0
  earlier = lanes[..lanes.size - 1]
  time_on_foot(collector, start, earlier)
    + collector.seconds_to_walk(last_place(start, earlier), last.place)
    + collector.seconds_to_serve(last)
}

spec fn last_place(start: Place, lanes: [Lane]) -> Place {
  if lanes.size == 0 { start } else { lanes[lanes.size - 1].place }
}
