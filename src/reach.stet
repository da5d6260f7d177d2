// How far the robot can get between two times.
import ./rings { Point }
import ./survey { Tolerance, TopSpeed }

// A place on the map, at a time.
pub data Spot { time: F64, east: F64, north: F64 }

// The least and the greatest time, east and north of some spots.
pub data Bounds { low: Spot, high: Spot }

pub data Pace { top_speed: TopSpeed, tolerance: Tolerance }

pub fn Spot.point(self) -> Point { Point { east: @east, north: @north } }

pub fn Bounds.around(spots: [Spot]) -> Bounds {
  var low = spots[0], high = spots[0]
  for Spot { time, east, north } in spots {
    low = Spot {
      time: min(low.time, time),
      east: min(low.east, east),
      north: min(low.north, north),
    }

    high = Spot {
      time: max(high.time, time),
      east: max(high.east, east),
      north: max(high.north, north),
    }
  }

  Bounds { low, high }
}

pub fn Bounds.hold(self, spot: Spot) -> Bool {
  @low.time <= spot.time <= @high.time
    and @low.east <= spot.east <= @high.east
    and @low.north <= spot.north <= @high.north
}

// The reach between two times that are this many seconds apart.
pub fn Pace.reach(self, seconds: F64) -> F64 { @top_speed * seconds + 2.0 * @tolerance }

// Whether two spots are within reach of each other. Either may be the earlier.
pub fn Pace.joins(self, a: Spot, b: Spot) -> Bool {
  length(apart(a.east, b.east), apart(a.north, b.north)) <= @reach(apart(a.time, b.time))
}

// Whether anything inside the bounds is within reach of the spot.
pub fn Pace.may_join(self, bounds: Bounds, spot: Spot) -> Bool {
  east = min(max(spot.east, bounds.low.east), bounds.high.east)
  north = min(max(spot.north, bounds.low.north), bounds.high.north)
  @joins(Spot { time: bounds.low.time, east, north }, spot)
    or @joins(Spot { time: bounds.high.time, east, north }, spot)
}

// Unlike `abs` and `hypot`, these two can be proved to keep numbers in order despite rounding.
fn apart(a: F64, b: F64) -> F64 {
  if a < b { b - a } else if b < a { a - b } else { 0.0 }
}

fn length(east: F64, north: F64) -> F64 { (east * east + north * north).sqrt() }
