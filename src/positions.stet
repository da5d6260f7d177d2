// Finds every position that the most beacons agree on.
import ./rings { Point, Ring }

// Two places that are within the tolerance of each other count as one.
pub fn are_separate(a: Point, b: Point, tolerance: F64) -> Bool { a.distance(b) > tolerance }

pub fn agrees(ring: Ring, point: Point, tolerance: F64) -> Bool {
  ring.misfit(point).abs() <= tolerance
}

// Returns the positions best fit first. There are none unless two separate beacons agree.
pub fn locate(all: [Ring], tolerance: F64) -> List<Point> {
  var best = List<Point>(), most = 2
  for i, a in all {
    for b in all[..i] {
      if not are_separate(a.center, b.center, tolerance) { continue }
      for start in rings.crossings(a, b, tolerance) {
        point = settle(all, start, most, tolerance) else continue
        votes = support(all, point, tolerance)
        if votes > most {
          best.clear()
          most = votes
        }

        if votes == most { best.push(point) }
      }
    }
  }

  one_of_each(best.sorted_by(point => roughness(all, point, tolerance)), tolerance)
}

// Fits as many rings as it can near `start`, giving up the farthest first, but keeps `fewest`.
fn settle(all: [Ring], start: Point, fewest: Int, tolerance: F64) -> Point? {
  nearest = all.sorted_by(ring => ring.misfit(start).abs())
  for count in reverse fewest..=nearest.size {
    if rings.fit(nearest[..count], start, tolerance) is some(point) { return point }
  }

  none
}

// Counts the beacons that agree with a point. Pings from one place on the map have one vote between
// them, so that a beacon's echoes can't outvote the others.
fn support(all: [Ring], point: Point, tolerance: F64) -> Int {
  centers = all.filter(ring => agrees(ring, point, tolerance)).map(ring => ring.center)
  one_of_each(centers, tolerance).size
}

fn roughness(all: [Ring], point: Point, tolerance: F64) -> F64 {
  all.filter(ring => agrees(ring, point, tolerance)).sum(ring => ring.misfit(point).powi(2))
}

// Keeps each point that's separate from all those kept before it.
fn one_of_each(points: [Point], tolerance: F64) -> List<Point> {
  // A point is only left out if one that's kept is within the tolerance of it.
  claim every point in points {
    any other in result {
      identical(other, point) or not are_separate(point, other, tolerance)
    }
  }

  claim every i in 0..result.size {
    every j in 0..i { are_separate(result[i], result[j], tolerance) }
  }

  var kept = List<Point>()
  for point in points {
    if kept.all(other => are_separate(point, other, tolerance)) { kept.push(point) }
  }

  kept
}
