// Fits a point to rings, by going downhill on the sum of their squared misfits, which is its cost.
import ./rings { Point, Ring }

// Returns a point near `start` that's within the tolerance of every ring, if there is one.
//
// That's the least-squares point, unless it misses a ring by too much. Then the rings that it
// misses most get more weight, which moves it toward the smallest worst miss (Lawson's algorithm).
pub fn fit(all: [Ring], start: Point, tolerance: F64) -> Point? {
  var weights = List.filled(all.size, 1.0 / F64(all.size)), point = start
  for _ in 0..100 {
    point = descend(all, weights, point)
    if all.all(ring => ring.misfit(point).abs() <= tolerance) { return point }

    // If even the least weighted mean is too large, no point near here can do.
    if cost(all, weights, point) > tolerance * tolerance { return none }
    for i, ring in all { weights[i] *= ring.misfit(point).abs() + tolerance / 100.0 }
    total = weights.sum()
    for edit weight in weights { weight /= total }
  }

  none
}

fn cost(all: [Ring], weights: [F64], point: Point) -> F64 {
  var total = 0.0
  for i, ring in all { total += weights[i] * ring.misfit(point).powi(2) }
  total
}

// Goes downhill to the nearest minimum of the cost, until a step is under a hundredth of a
// millimetre. Near a line of beacons the cost is so flat that this takes thousands of steps.
fn descend(all: [Ring], weights: [F64], start: Point) -> Point {
  var point = start, least = cost(all, weights, start)
  loop {
    var (east, north) = newton_step(all, weights, point)
    loop {
      if east.abs() + north.abs() < 1e-5 { return point }
      next = Point { east: point.east + east, north: point.north + north }
      next_cost = cost(all, weights, next)
      if next_cost < least {
        point = next
        least = next_cost
        break
      }

      east /= 2.0
      north /= 2.0
    }
  }
}

// Newton's step, without the cost's negative curvature, which could throw the point over to its
// mirror image and lose one of the two.
fn newton_step(all: [Ring], weights: [F64], point: Point) -> (F64, F64) {
  ridge = 1e-12  // This keeps the matrix invertible when all the rings run the same way.
  var xx = ridge, xy = 0.0, yy = ridge, pull_x = 0.0, pull_y = 0.0
  for i, ring in all {
    distance = ring.distance(point)
    if distance == 0.0 { continue }  // On the beacon itself, no direction is downhill.
    x = (point.east - ring.center.east) / distance
    y = (point.north - ring.center.north) / distance
    misfit = ring.misfit(point)
    bend = max(-misfit, 0.0) / distance
    xx += weights[i] * (x * x * (1.0 - bend) + bend)
    xy += weights[i] * x * y * (1.0 - bend)
    yy += weights[i] * (y * y * (1.0 - bend) + bend)
    pull_x += weights[i] * misfit * x
    pull_y += weights[i] * misfit * y
  }

  determinant = xx * yy - xy * xy
  ((yy * pull_x - xy * pull_y) / determinant, (xx * pull_y - xy * pull_x) / determinant)
}
