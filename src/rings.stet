// The geometry of corrected ranges. At the robot's known depth, a range is a ring around a beacon.

// A place on the map, in metres.
pub data Point { east: F64, north: F64 }

// What one ping allows. `drop` is the difference in depth between the beacon and the robot, and
// `ranges` has a straight-line range for each direct path that takes the ping's time, ascending.
pub data Ring { center: Point, drop: F64, ranges: List<F64> } where ranges.size > 0

pub fn Point.distance(self, other: Point) -> F64 {
  (@east - other.east).hypot(@north - other.north)
}

// The straight line from the beacon to a robot at this point.
pub fn Ring.distance(self, point: Point) -> F64 {
  east = point.east - @center.east
  north = point.north - @center.north
  (east * east + north * north + @drop * @drop).sqrt()
}

// How much longer the ping's nearest range is than the distance to this point. It's measured along
// the slant, since above a beacon a tiny error in range is a large one on the map.
pub fn Ring.misfit(self, point: Point) -> F64 {
  distance = @distance(point)
  next = @ranges.partition_point(range => range < distance)
  longer = @ranges[min(next, @ranges.size - 1)] - distance
  shorter = @ranges[max(next - 1, 0)] - distance
  if longer.abs() < shorter.abs() { longer } else { shorter }
}

// A range that's no longer than the drop puts the robot straight above or below the beacon.
fn Ring.radius(self, range: F64) -> F64 {
  if range <= @drop { 0.0 } else { ((range - @drop) * (range + @drop)).sqrt() }
}

// How far apart two pings' rings stay on the map, if each range may be off by `slack`. It's 0 if
// they meet.
pub fn gap(a: Ring, b: Ring, slack: F64) -> F64 {
  var least = F64.infinity()
  for range_a in a.ranges {
    for range_b in b.ranges { least = min(least, gap_at(a, range_a, b, range_b, slack)) }
  }

  least
}

fn gap_at(a: Ring, range_a: F64, b: Ring, range_b: F64, slack: F64) -> F64 {
  baseline = a.center.distance(b.center)
  outer_a = a.radius(range_a + slack)
  outer_b = b.radius(range_b + slack)
  apart = baseline - outer_a - outer_b
  nested = max(a.radius(range_a - slack) - outer_b, b.radius(range_b - slack) - outer_a) - baseline
  max(max(apart, nested), 0.0)
}

// Returns a point on each side of the baseline wherever two pings' rings cross, or come within the
// tolerance of crossing. These are only starting points for a fit.
pub fn crossings(a: Ring, b: Ring, tolerance: F64) -> List<Point> {
  require a.center != b.center

  baseline = a.center.distance(b.center)
  east = (b.center.east - a.center.east) / baseline
  north = (b.center.north - a.center.north) / baseline
  var points = List<Point>()
  for range_a in a.ranges {
    for range_b in b.ranges {
      if gap_at(a, range_a, b, range_b, tolerance) > 0.0 { continue }
      square_a = a.radius(range_a).powi(2)
      along = (square_a - b.radius(range_b).powi(2) + baseline * baseline) / (2.0 * baseline)

      // A fit that starts on a line of beacons can't leave it, so never start there.
      aside = max(square_a - along * along, tolerance * tolerance).sqrt()
      for side in [aside, -aside] {
        points.push(Point {
          east: a.center.east + along * east - side * north,
          north: a.center.north + along * north + side * east,
        })
      }
    }
  }

  points
}

// Returns a point near `start` that's within the tolerance of every ring, if there is one.
//
// That's the least-squares point, unless it misses a ring by too much. Then the rings that it
// misses most get more weight, which moves it toward the smallest worst miss (Lawson's algorithm).
pub fn fit(rings: [Ring], start: Point, tolerance: F64) -> Point? {
  var weights = List.filled(rings.size, 1.0 / F64(rings.size)), point = start
  for _ in 0..100 {
    point = descend(rings, weights, point)
    if rings.all(ring => ring.misfit(point).abs() <= tolerance) { return point }

    // If even the least weighted mean is too large, no point near here can do.
    if cost(rings, weights, point) > tolerance * tolerance { return none }
    for i, ring in rings { weights[i] *= ring.misfit(point).abs() + tolerance / 100.0 }
    total = weights.sum()
    for edit weight in weights { weight /= total }
  }

  none
}

fn cost(rings: [Ring], weights: [F64], point: Point) -> F64 {
  var total = 0.0
  for i, ring in rings { total += weights[i] * ring.misfit(point).powi(2) }
  total
}

// Goes downhill to the nearest minimum of the cost, to within a hundredth of a millimetre.
fn descend(rings: [Ring], weights: [F64], start: Point) -> Point {
  var point = start, least = cost(rings, weights, start)
  for _ in 0..100 {
    var (east, north) = newton_step(rings, weights, point)
    loop {
      if east.abs() + north.abs() < 1e-5 { return point }
      next = Point { east: point.east + east, north: point.north + north }
      next_cost = cost(rings, weights, next)
      if next_cost < least {
        point = next
        least = next_cost
        break
      }

      east /= 2.0
      north /= 2.0
    }
  }

  point
}

// Newton's step, without the cost's negative curvature, which could throw the point over to its
// mirror image and lose one of the two.
fn newton_step(rings: [Ring], weights: [F64], point: Point) -> (F64, F64) {
  ridge = 1e-12  // This keeps the matrix invertible when all the rings run the same way.
  var xx = ridge, xy = 0.0, yy = ridge, pull_x = 0.0, pull_y = 0.0
  for i, ring in rings {
    distance = ring.distance(point)
    if distance == 0.0 { continue }  // On the beacon itself, no direction is downhill.
    x = (point.east - ring.center.east) / distance
    y = (point.north - ring.center.north) / distance
    misfit = ring.misfit(point)
    bend = max(-misfit, 0.0) / distance
    xx += weights[i] * (x * x * (1.0 - bend) + bend)
    xy += weights[i] * x * y * (1.0 - bend)
    yy += weights[i] * (y * y * (1.0 - bend) + bend)
    pull_x += weights[i] * misfit * x
    pull_y += weights[i] * misfit * y
  }

  determinant = xx * yy - xy * xy
  ((yy * pull_x - xy * pull_y) / determinant, (xx * pull_y - xy * pull_x) / determinant)
}
