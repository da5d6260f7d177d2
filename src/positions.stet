// Finds every position that the most beacons agree on.
import ./rings { Overlap, Point, Ring }

// Two places that are within the tolerance of each other count as one.
pub fn are_separate(a: Point, b: Point, tolerance: F64) -> Bool { a.distance(b) > tolerance }

pub fn agrees(ring: Ring, point: Point, tolerance: F64) -> Bool {
  claim if tolerance < F64.infinity() {
    result == any range in ring.ranges { (range - ring.distance(point)).abs() <= tolerance }
  }

  ring.misfit(point).abs() <= tolerance
}

pub spec fn are_all_separate(points: [Point], tolerance: F64) -> Bool {
  every i in 0..points.size {
    every j in 0..i { are_separate(points[i], points[j], tolerance) }
  }
}

// Each kept point is one of the points, and each of those is kept or is close to one that is.
spec fn stand_for(kept: [Point], points: [Point], tolerance: F64) -> Bool {
  (every one in kept {
    any point in points { identical(one, point) }
  })
    and every point in points {
      any one in kept {
        identical(one, point) or not are_separate(point, one, tolerance)
      }
    }
}

pub spec fn is_fixed_by_two(all: [Ring], point: Point, tolerance: F64) -> Bool {
  any a in all {
    any b in all {
      are_separate(a.center, b.center, tolerance)
        and agrees(a, point, tolerance)
        and agrees(b, point, tolerance)
    }
  }
}

// Returns the positions best fit first. There are none unless two separate beacons agree.
pub fn locate(all: [Ring], tolerance: F64) -> List<Point> {
  claim are_all_separate(result, tolerance)
  claim every point in result { is_fixed_by_two(all, point, tolerance) }
  claim every point in result {
    have_votes(result, support(all, point, tolerance), all, tolerance)
  }

  claim every overlap in all_overlaps(all, tolerance) {
    every corner in overlap.corners() { is_matched(corner, result, all, tolerance) }
  }

  // Merging invents no position, and only drops one for another that's within the tolerance.
  claim stand_for(result, best_fits(all, tolerance), tolerance)

  one_of_each(
    best_fits(all, tolerance).sorted_by(point => roughness(all, point, tolerance)),
    tolerance,
  )
}

// The points with the most votes so far, and how many each has.
type Leaders { points: List<Point> = [], votes: Int = 2 }

fn Leaders.offer(edit self, point: Point, votes: Int) {
  if votes > @votes {
    @points.clear()
    @votes = votes
  }

  if votes == @votes { @points.push(point) }
}

spec fn Leaders.are_counted_right(self, all: [Ring], tolerance: F64) -> Bool {
  have_votes(@points, @votes, all, tolerance) and (@points.size > 0 or @votes == 2)
}

// A place with this many votes is no position, or has no more than the leaders.
spec fn Leaders.equal_or_beat(self, votes: Int) -> Bool {
  votes < 2 or (@points.size > 0 and votes <= @votes)
}

spec fn have_votes(points: [Point], votes: Int, all: [Ring], tolerance: F64) -> Bool {
  votes >= 2 and every point in points { support(all, point, tolerance) == votes }
}

// If two beacons agree on this place, at least as many agree on the first of the points.
spec fn is_matched(place: Point, points: [Point], all: [Ring], tolerance: F64) -> Bool {
  votes = support(all, place, tolerance)
  votes < 2 or (points.size > 0 and support(all, points[0], tolerance) >= votes)
}

// Returns the points that the most beacons agree on. One place is usually listed many times.
fn best_fits(all: [Ring], tolerance: F64) -> List<Point> {
  claim every point in result {
    have_votes(result, support(all, point, tolerance), all, tolerance)
  }

  claim every overlap in all_overlaps(all, tolerance) {
    every corner in overlap.corners() { is_matched(corner, result, all, tolerance) }
  }

  overlaps = all_overlaps(all, tolerance)
  var best = Leaders {}
  var votes_inside = List.filled(overlaps.size, 0)  // of each overlap's own fit, if that's in it
  for at, overlap in overlaps {
    point = settle(all, overlap.start(), best.votes, tolerance) else continue
    votes = support(all, point, tolerance)
    best.offer(point, votes)
    if overlap.holds(point) { votes_inside[at] = votes }
  }

  // Those fits can miss a place, if a bad ping or a beacon's echoes draw them away from it. But a
  // region where some rings all agree has a corner of one of their overlaps on its edge.
  for at, overlap in overlaps {
    invariant best.are_counted_right(all, tolerance)

    corners = overlap.corners()
    for i, corner in corners {
      invariant best.are_counted_right(all, tolerance)
      invariant every votes in votes_inside { best.equal_or_beat(votes) }
      invariant every done in overlaps[..at] {
        every other in done.corners() { best.equal_or_beat(support(all, other, tolerance)) }
      }

      invariant every other in corners[..i] { best.equal_or_beat(support(all, other, tolerance)) }

      votes = support(all, corner, tolerance)
      if votes < best.votes or votes <= votes_inside[at] { continue }
      agreed =
        all.filter(ring => agrees(ring, corner, tolerance)).map(ring => ring.narrowed_to(corner))
      if votes == best.votes {
        if best.points.any(point => overlap.holds(point)) { continue }
        if best.points.any(point => are_joined(agreed, point, corner, tolerance)) { continue }
      }

      point = refit(agreed, overlap, corner, tolerance)
      fitted = support(all, point, tolerance)
      if fitted >= votes { best.offer(point, fitted) } else { best.offer(corner, votes) }
    }
  }

  best.points
}

fn all_overlaps(all: [Ring], tolerance: F64) -> List<Overlap> {
  var found = List<Overlap>()
  for i, a in all {
    for b in all[..i] {
      if are_separate(a.center, b.center, tolerance) {
        found.append(rings.overlaps(a, b, tolerance))
      }
    }
  }

  found
}

// Whether the rings that agree on a corner also agree on a point, in the same region of the map.
// Halfway to a mirror image, they don't.
fn are_joined(agreed: [Ring], point: Point, corner: Point, tolerance: F64) -> Bool {
  halfway = point.halfway_to(corner)
  agreed.all(ring => agrees(ring, point, tolerance) and agrees(ring, halfway, tolerance))
}

// Returns a point in the overlap that suits the rings that agree on this corner of it.
fn refit(agreed: [Ring], overlap: Overlap, corner: Point, tolerance: F64) -> Point {
  if rings.fit(agreed, corner, tolerance) is some(point) and overlap.holds(point) { return point }
  corner
}

// Fits as many rings as it can near `start`, giving up the farthest first, but keeps `fewest`.
fn settle(all: [Ring], start: Point, fewest: Int, tolerance: F64) -> Point? {
  nearest = all.sorted_by(ring => ring.misfit(start).abs())
  for count in reverse fewest..=nearest.size {
    if rings.fit(nearest[..count], start, tolerance) is some(point) { return point }
  }

  none
}

// Counts the beacons that agree with a point. Pings from one place on the map have one vote between
// them, so that a beacon's echoes can't outvote the others.
fn support(all: [Ring], point: Point, tolerance: F64) -> Int {
  claim if result >= 2 { is_fixed_by_two(all, point, tolerance) }

  var centers = List<Point>()
  for ring in all {
    invariant every center in centers {
      any other in all {
        identical(center, other.center) and agrees(other, point, tolerance)
      }
    }

    if agrees(ring, point, tolerance) { centers.push_unique(ring.center) }
  }

  most_apart(centers.sorted_by(center => center.east), tolerance)
}

// Returns the most of these places that are all separate from each other. It's quickest if they're
// in order across the map, since then it seldom has a choice to try.
fn most_apart(places: [Point], tolerance: F64) -> Int {
  claim 0 <= result <= places.size
  claim if result >= 2 {
    any a in places {
      any b in places { are_separate(a, b, tolerance) }
    }
  }

  first = places.first() else return 0
  others = places[1..]
  far = others.filter(place => are_separate(place, first, tolerance))
  with_first = 1 + most_apart(far, tolerance)

  // Leaving the first out only pays if that makes room for two of its neighbours.
  near = others.filter(place => not are_separate(place, first, tolerance))
  if not near.any(a => near.any(b => are_separate(a, b, tolerance))) { return with_first }
  max(with_first, most_apart(others, tolerance))
}

// Orders the fits. One that leaves out a ping is worse, however closely it suits the others.
fn roughness(all: [Ring], point: Point, tolerance: F64) -> (Int, F64) {
  agreed = all.filter(ring => agrees(ring, point, tolerance))
  (all.size - agreed.size, agreed.sum(ring => ring.misfit(point).powi(2)))
}

// Keeps each point that's separate from all those kept before it.
fn one_of_each(points: [Point], tolerance: F64) -> List<Point> {
  claim stand_for(result, points, tolerance) and are_all_separate(result, tolerance)

  var kept = List<Point>()
  for point in points {
    if kept.all(other => are_separate(point, other, tolerance)) { kept.push(point) }
  }

  kept
}
