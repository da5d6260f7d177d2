// Fits a point to rings, by going downhill on the sum of their squared misfits, which is its cost.
import ./rings { Circle, Point, Ring }

// Returns the least-squares fit that lies downhill from `start`.
pub fn least_squares(all: [Ring], start: Point) -> Point { descend(all, equal_weights(all), start) }

// Returns a point near `start` that's within the tolerance of every ring, if there is one.
//
// That's the least-squares point, unless it misses a ring by too much. Then the rings that it
// misses most get more weight, which moves it toward the smallest worst miss (Lawson's algorithm).
pub fn fit(all: [Ring], start: Point, tolerance: F64) -> Point? {
  var weights = equal_weights(all), point = start
  for _ in 0..100 {
    point = descend(all, weights, point)
    if all.all(ring => ring.misfit(point).abs() <= tolerance) { return point }

    // If even the least weighted mean is too large, no point near here can do.
    if cost(terms_at(point, all, weights), point) > tolerance * tolerance { return none }
    for i, ring in all { weights[i] *= ring.misfit(point).abs() + tolerance / 100.0 }
    total = weights.sum()
    for edit weight in weights { weight /= total }
  }

  none
}

fn equal_weights(all: [Ring]) -> List<F64> { List.filled(all.size, 1.0 / F64(all.size)) }

// What one ping adds to the cost.
type Term { circle: Circle, weight: F64 }

fn terms_at(point: Point, all: [Ring], weights: [F64]) -> List<Term> {
  List.filled_by(all.size, i => Term { circle: all[i].circle_nearest(point), weight: weights[i] })
}

fn cost(terms: [Term], point: Point) -> F64 {
  terms.sum(term => term.weight * (term.circle.range - term.circle.distance(point)).powi(2))
}

// Goes downhill to a minimum of the cost. Each ping keeps its range all the way down, and only then
// takes a nearer one, so that straying past another range doesn't lose this one's fit.
fn descend(all: [Ring], weights: [F64], start: Point) -> Point {
  var point = start, terms = terms_at(start, all, weights)
  loop {
    while step_down(terms, point) is some(lower) { point = lower }
    nearest = terms_at(point, all, weights)
    if not cost(nearest, point) < cost(terms, point) { return point }
    terms = nearest
  }
}

// Returns a point with a lower cost, unless the step to it is under a hundredth of a millimetre.
fn step_down(terms: [Term], point: Point) -> Point? {
  here = cost(terms, point)
  var (east, north) = newton_step(terms, point)
  while east.abs() + north.abs() >= 1e-5 {
    next = Point { east: point.east + east, north: point.north + north }
    if cost(terms, next) < here { return next }
    east /= 2.0
    north /= 2.0
  }

  none
}

// Newton's step, without the cost's negative curvature, which could throw the point over to its
// mirror image and lose one of the two.
fn newton_step(terms: [Term], point: Point) -> (F64, F64) {
  ridge = 1e-12  // This keeps the matrix invertible when all the rings run the same way.
  var xx = ridge, xy = 0.0, yy = ridge, pull_x = 0.0, pull_y = 0.0
  for Term { circle, weight } in terms {
    distance = circle.distance(point)
    if distance == 0.0 { continue }  // On the beacon itself, no direction is downhill.
    x = (point.east - circle.center.east) / distance
    y = (point.north - circle.center.north) / distance
    misfit = circle.range - distance
    bend = max(-misfit, 0.0) / distance
    xx += weight * (x * x * (1.0 - bend) + bend)
    xy += weight * x * y * (1.0 - bend)
    yy += weight * (y * y * (1.0 - bend) + bend)
    pull_x += weight * misfit * x
    pull_y += weight * misfit * y
  }

  determinant = xx * yy - xy * xy
  ((yy * pull_x - xy * pull_y) / determinant, (xx * pull_y - xy * pull_x) / determinant)
}
