// A slow, plain model of where beacons agree, which looks at every half metre of a small map and
// fits nothing.
import ../rings { Point, Ring }
import ../sample_rings { at }

pub type Cell = (Int, Int)

pub fn middle_of(cell: Cell) -> Point { at(F64(cell.0) / 2.0, F64(cell.1) / 2.0) }

pub fn beacons_within(all: [Ring], point: Point, tolerance: F64) -> Int {
  var beacons = List<Point>()
  for ring in all {
    distance =
      (point.east - ring.center.east).hypot(point.north - ring.center.north).hypot(ring.drop)
    if ring.ranges.any(range => (range - distance).abs() <= tolerance) {
      beacons.push_unique(ring.center)
    }
  }

  beacons.size
}

// The cells that a robot could drift to from these points, while this many beacons nearly agree.
pub fn regions_around(points: [Point], all: [Ring], votes: Int, cells: [Cell]) -> Set<Cell> {
  var pending = cells.filter(cell => points.any(point => point.distance(middle_of(cell)) <= 1.5))
  var reached = Set.of(pending)
  while pending.pop() is some((column, row)) {
    for step in 0..9 {
      next = (column + step % 3 - 1, row + step / 3 - 1)
      if not reached.has(next) and beacons_within(all, middle_of(next), 1.5) >= votes {
        reached.add(next)
        pending.push(next)
      }
    }
  }

  reached
}
