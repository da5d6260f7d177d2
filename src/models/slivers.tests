// A slow, plain model of the regions between beacons that are almost in line. It works out, a row
// of the map at a time, whether there's a place that every ping allows.
import random { Rng }
import ../rings { Point, Ring }
import ../sample_rings { at, heard }

// Good pings for a robot that's between some beacons and almost in line with them. Its regions are
// then long slivers that run north and south, and nearly touch.
pub fn almost_in_line(edit rng: Rng, pings_each: Int) -> List<Ring> {
  robot = at(0.0, 60.0 * rng.float() - 30.0)
  var all = List<Ring>()
  for i in 0..rng.between(3, 5) {
    side = if i % 2 == 0 { 1.0 } else { -1.0 }
    center = at(side * 150.0 * (F64(i + 1) + rng.float()), 40.0 * rng.float() - 20.0)
    for _ in 0..pings_each {
      error = (1.98 * rng.float() - 0.99).cbrt()  // Most are near the edge of the tolerance.
      all.push(heard(center, robot, error))
    }
  }

  all
}

// Whether every ping agrees on some place between those beacons that's this far north.
pub fn is_row_allowed(all: [Ring], north: F64, tolerance: F64) -> Bool {
  var west = -1000.0, east = 1000.0
  for ring in all {
    aside = (north - ring.center.north).hypot(ring.drop)
    ends = [-tolerance, tolerance].map(more => {
      along = ((ring.ranges[0] + more).powi(2) - aside.powi(2)).sqrt()
      ring.center.east - along.copysign(ring.center.east)
    })

    west = max(west, min(ends[0], ends[1]))
    east = min(east, max(ends[0], ends[1]))
  }

  west <= east
}

// Whether every ping agrees somewhere on each of many rows from one place to another.
pub fn share_a_sliver(all: [Ring], a: Point, b: Point) -> Bool {
  List
    .filled_by(1000, i => a.north + (b.north - a.north) * F64(i) / 1000.0)
    .all(north => is_row_allowed(all, north, 1.0))
}
