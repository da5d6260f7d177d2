// How far the robot can get between two times.
import ./rings { Point }
import ./survey { Tolerance, TopSpeed }

// A place on the map, at a time.
pub data Spot { time: F64, east: F64, north: F64 }

// The least and the greatest time, east and north of some spots.
pub data Bounds { low: Spot, high: Spot }

pub data Pace { top_speed: TopSpeed, tolerance: Tolerance }

pub fn Spot.point(self) -> Point { Point { east: @east, north: @north } }

pub fn Bounds.around(spots: [Spot]) -> Bounds {
  var low = spots[0], high = spots[0]
  for Spot { time, east, north } in spots {
    low = Spot {
      time: min(low.time, time),
      east: min(low.east, east),
      north: min(low.north, north),
    }

    high = Spot {
      time: max(high.time, time),
      east: max(high.east, east),
      north: max(high.north, north),
    }
  }

  Bounds { low, high }
}

pub fn Bounds.hold(self, spot: Spot) -> Bool {
  @low.time <= spot.time <= @high.time
    and @low.east <= spot.east <= @high.east
    and @low.north <= spot.north <= @high.north
}

// The reach between two times that are this many seconds apart.
pub fn Pace.reach(self, seconds: F64) -> F64 { @top_speed * seconds + 2.0 * @tolerance }

// Whether two spots are within reach of each other. Either may be the earlier.
pub fn Pace.joins(self, a: Spot, b: Spot) -> Bool {
  length(apart(a.east, b.east), apart(a.north, b.north)) <= @reach(apart(a.time, b.time))
}

// Whether anything inside the bounds is within reach of the spot.
pub fn Pace.may_join(self, bounds: Bounds, spot: Spot) -> Bool {
  east = nearest(spot.east, bounds.low.east, bounds.high.east)
  north = nearest(spot.north, bounds.low.north, bounds.high.north)
  @joins(Spot { time: bounds.low.time, east, north }, spot)
    or @joins(Spot { time: bounds.high.time, east, north }, spot)
}

fn nearest(to: F64, low: F64, high: F64) -> F64 {
  if to < low { low } else if high < to { high } else { to }
}

// Unlike `abs` and `hypot`, these two can be proved to keep numbers in order despite rounding.
fn apart(a: F64, b: F64) -> F64 {
  if a < b { b - a } else if b < a { a - b } else { 0.0 }
}

fn length(east: F64, north: F64) -> F64 { (east * east + north * north).sqrt() }

pub proof fn joins_both_ways(pace: Pace, a: Spot, b: Spot) {
  claim pace.joins(a, b) == pace.joins(b, a)
}

// Even with rounding, `may_join` misses nothing.
pub proof fn bounds_miss_nothing(pace: Pace, bounds: Bounds, inside: Spot, spot: Spot) {
  require bounds.hold(inside), pace.joins(inside, spot)
  claim pace.may_join(bounds, spot)

  Bounds { low, high } = bounds
  gaps_keep_order(spot.east, low.east, inside.east, high.east)
  gaps_keep_order(spot.north, low.north, inside.north, high.north)
  gaps_keep_order(spot.time, low.time, inside.time, high.time)
  lengths_keep_order(
    apart(nearest(spot.east, low.east, high.east), spot.east),
    apart(nearest(spot.north, low.north, high.north), spot.north),
    apart(inside.east, spot.east),
    apart(inside.north, spot.north),
  )
  reaches_keep_order(pace, apart(inside.time, spot.time), apart(low.time, spot.time))
  reaches_keep_order(pace, apart(inside.time, spot.time), apart(high.time, spot.time))
}

proof fn gaps_keep_order(to: F64, low: F64, inside: F64, high: F64) {
  require low <= inside <= high
  claim 0.0 <= apart(nearest(to, low, high), to) <= apart(inside, to)
  claim apart(inside, to) <= apart(low, to) or apart(inside, to) <= apart(high, to)
}

proof fn reaches_keep_order(pace: Pace, short: F64, long: F64) {
  claim if 0.0 <= short <= long { pace.reach(short) <= pace.reach(long) }
}

proof fn lengths_keep_order(east: F64, north: F64, more_east: F64, more_north: F64) {
  require 0.0 <= east <= more_east, 0.0 <= north <= more_north
  claim length(east, north) <= length(more_east, more_north)

  squares_keep_order(east, more_east)
  squares_keep_order(north, more_north)  // The same goes for both sides.
  roots_keep_order(east * east, north * north, more_east * more_east, more_north * more_north)
}

proof fn squares_keep_order(less: F64, more: F64) {
  require 0.0 <= less <= more
  claim 0.0 <= less * less <= more * more

  if more < F64.infinity() { prove less * less <= less * more <= more * more }
}

proof fn roots_keep_order(a: F64, b: F64, more_a: F64, more_b: F64) {
  require 0.0 <= a <= more_a, 0.0 <= b <= more_b
  claim (a + b).sqrt() <= (more_a + more_b).sqrt()

  prove a + b <= more_a + b <= more_a + more_b
}
