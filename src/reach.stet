// How far the robot can get between two times.
import ./rings { Point }
import ./survey { Tolerance, TopSpeed }

// A place on the map, at a time.
pub data Spot { time: F64, east: F64, north: F64 }

pub data Pace { top_speed: TopSpeed, tolerance: Tolerance }

pub fn Spot.point(self) -> Point { Point { east: @east, north: @north } }

// The reach between two times that are this many seconds apart.
pub fn Pace.reach(self, seconds: F64) -> F64 { @top_speed * seconds + 2.0 * @tolerance }

// Whether two spots are within reach of each other. Either may be the earlier.
pub fn Pace.joins(self, a: Spot, b: Spot) -> Bool {
  length(apart(a.east, b.east), apart(a.north, b.north)) <= @reach(apart(a.time, b.time))
}

// Unlike `abs` and `hypot`, these two can be proved to keep numbers in order despite rounding.
fn apart(a: F64, b: F64) -> F64 {
  if a < b { b - a } else if b < a { a - b } else { 0.0 }
}

fn length(east: F64, north: F64) -> F64 { (east * east + north * north).sqrt() }
