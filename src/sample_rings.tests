// Builds and compares the points and rings that several modules' tests share.
import ./rings { Point, Ring }

pub fn at(east: F64, north: F64) -> Point { Point { east, north } }

pub fn ring(east: F64, north: F64, ranges: [F64], drop: F64 = 0.0) -> Ring {
  Ring { center: Point { east, north }, drop, ranges }
}

// The ring of a beacon that's 60 m deeper than the robot, with a range that's `error` too long.
pub fn heard(center: Point, robot: Point, error: F64 = 0.0) -> Ring {
  Ring { center, drop: 60.0, ranges: [center.distance(robot).hypot(60.0) + error] }
}

pub fn are_near(found: [Point], expected: [Point], within: F64 = 0.001) -> Bool {
  found.size == expected.size
    and expected.all(point => found.any(other => other.distance(point) <= within))
}

pub fn worst_miss(all: [Ring], point: Point) -> F64 {
  all.map(ring => ring.misfit(point).abs()).max() else panic("there's a ring")
}
