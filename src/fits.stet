// Fits a point to rings, by going downhill on the sum of their squared misfits, which is its cost.
import ./rings { Circle, Point, Ring }

// Returns the least-squares fit that lies downhill from `start`.
pub fn least_squares(all: [Ring], start: Point) -> Point { descend(all, equal_weights(all), start) }

// The weights only close in on the smallest worst miss, so the search for a stand-in has to give up
// at some point. Only trial supports this number: in 75,000 generated fixes, ten times as many
// rounds changed the positions of 1 by over a metre, and a tenth as many changed those of 89.
const most_rounds = 100

// One part in this many of the tolerance is added to each miss, so that a ring that's met exactly
// doesn't lose its weight for good. Any small share would do that, and this one isn't derived. But
// it decides where stand-ins land: ten times more or less moved 1 to 2 in 100 of those fixes.
const parts_of_tolerance = 100.0

// Returns a point near `start` that's within the tolerance of every ring, if there is one.
//
// That's the least-squares point, unless it misses a ring by too much. Then the rings that it
// misses most get more weight, which moves it toward the smallest worst miss (Lawson's algorithm).
pub fn stand_in_near(all: [Ring], start: Point, tolerance: F64) -> Point? {
  var weights = equal_weights(all), point = start
  for _ in 0..most_rounds {
    point = descend(all, weights, point)
    if all.all(ring => ring.agrees(point, tolerance)) { return point }

    // If even the least weighted mean is too large, no point near here can do.
    if cost(terms_at(point, all, weights), point) > tolerance * tolerance { return none }
    for i, ring in all {
      weights[i] *= ring.misfit(point).abs() + tolerance / parts_of_tolerance
    }

    total = weights.sum()
    for edit weight in weights { weight /= total }
  }

  none
}

fn equal_weights(all: [Ring]) -> List<F64> { List.filled(all.size, 1.0 / F64(all.size)) }

// What one ping adds to the cost.
type Term { circle: Circle, weight: F64 }

fn terms_at(point: Point, all: [Ring], weights: [F64]) -> List<Term> {
  List.filled_by(all.size, i => Term { circle: all[i].circle_nearest(point), weight: weights[i] })
}

fn cost(terms: [Term], point: Point) -> F64 {
  terms.sum(term => term.weight * (term.circle.range - term.circle.distance(point)).powi(2))
}

// Goes downhill to a minimum of the cost. Each ping keeps its range all the way down, and only then
// takes a nearer one, so that straying past another range doesn't lose this one's fit.
fn descend(all: [Ring], weights: [F64], start: Point) -> Point {
  var point = start, terms = terms_at(start, all, weights)
  loop {
    while step_down(terms, point) is some(lower) { point = lower }
    nearest = terms_at(point, all, weights)
    if not cost(nearest, point) < cost(terms, point) { return point }
    terms = nearest
  }
}

// A descent ends once its steps are shorter than this, in metres. It's a thousandth of the least
// tolerance.
const shortest_step = 1e-5

// Returns a point with a lower cost, unless the step to it is too short.
fn step_down(terms: [Term], point: Point) -> Point? {
  here = cost(terms, point)
  var step = step_in_a_bowl(terms, point) else step_in_a_valley(terms, point)
  while step.across.abs() + step.along.abs() >= shortest_step {
    next = step.taken_from(point)
    if cost(terms, next) < here { return next }
    step.across /= 2.0
    step.along /= 2.0
  }

  none
}

// A step goes some metres along a curve, and some across it. `east` and `north` make up one metre
// across it.
type Step { east: F64, north: F64, curvature: F64, across: F64, along: F64 }

// A step that follows no curve. Any direction would do for "across", so it's east, which makes
// "along" north.
fn Step.straight(east: F64, north: F64) -> Step {
  Step { east: 1.0, north: 0.0, curvature: 0.0, across: east, along: north }
}

fn Step.taken_from(self, point: Point) -> Point {
  across = @across - @curvature * @along * @along / 2.0
  Point {
    east: point.east + across * @east - @along * @north,
    north: point.north + across * @north + @along * @east,
  }
}

// The next two numbers tell a bowl from a valley, by how much the cost curves up in its flattest
// direction. Neither is derived, and only trial supports them: making either ten times larger or
// smaller changed the positions of at most 19 in 75,000 generated fixes by over a metre.

// Two rings make it curve this much if they cross at 3.6 degrees.
const least_bowl_stiffness = 0.001

// It also has to curve this many times as much as the rings' own curves could add or take away,
// since a straight step doesn't follow those. At a tenth of this, those fixes took half as long
// again.
const curve_margin = 4.0

// Newton's step, without the cost's negative curvature. It's none unless the rings cross at a few
// degrees or more, and widely enough for their own curves not to matter. The weights add up to 1.
fn step_in_a_bowl(terms: [Term], point: Point) -> Step? {
  ridge = 1e-12  // This keeps the matrix invertible when all the rings run the same way.
  var xx = ridge, xy = 0.0, yy = ridge, pull_x = 0.0, pull_y = 0.0, curves = 0.0
  for Term { circle, weight } in terms {
    distance = circle.distance(point)
    if distance == 0.0 { return none }
    x = (point.east - circle.center.east) / distance
    y = (point.north - circle.center.north) / distance
    misfit = circle.range - distance
    bend = max(-misfit, 0.0) / distance
    xx += weight * (x * x * (1.0 - bend) + bend)
    xy += weight * x * y * (1.0 - bend)
    yy += weight * (y * y * (1.0 - bend) + bend)
    pull_x += weight * misfit * x
    pull_y += weight * misfit * y
    curves += weight * misfit.abs() / distance
  }

  determinant = xx * yy - xy * xy
  flattest = determinant / (xx + yy)  // This is from half to all of the lesser eigenvalue.
  if flattest < least_bowl_stiffness + curve_margin * curves { return none }
  east = (yy * pull_x - xy * pull_y) / determinant
  north = (xx * pull_y - xy * pull_x) / determinant
  Step.straight(east, north)
}

// Returns one metre in the direction in which the cost curves up the most.
fn across_the_valley(terms: [Term], point: Point) -> (F64, F64) {
  var cosine = 0.0, sine = 0.0  // These are in proportion to those of twice the angle.
  for Term { circle, weight } in terms {
    distance = circle.distance(point)
    if distance == 0.0 { continue }
    (east, north) = (point.east - circle.center.east, point.north - circle.center.north)
    share = weight * circle.range / distance.powi(3)
    cosine += share * (east * east - north * north)
    sine += share * 2.0 * east * north
  }

  angle = sine.atan2(cosine) / 2.0
  (angle.cos(), angle.sin())
}

// How the cost changes in one direction: how fast it falls, and how much it curves up.
type Slope { pull: F64 = 0.0, stiffness: F64 = 0.0 }

fn Slope.levels_out_within(self, metres: F64) -> Bool { @pull.abs() < @stiffness * metres }

// Where the cost curves down, this is the longest step even if nothing pulls. So a descent doesn't
// come to rest on the ridge between a position and its mirror image.
fn Slope.step(self, longest: F64) -> F64 {
  if @levels_out_within(longest) { @pull / @stiffness } else { longest.copysign(@pull) }
}

// Where rings run nearly the same way, the cost has a narrow valley that curves with them, and a
// straight step would soon climb its side. This is Newton's step across the valley and along it.
fn step_in_a_valley(terms: [Term], point: Point) -> Step {
  (east, north) = across_the_valley(terms, point)
  var across = Slope {}, along = Slope {}, bend = 0.0, smallest = F64.infinity()
  for Term { circle, weight } in terms {
    distance = circle.distance(point)
    if distance == 0.0 { continue }  // On the beacon itself, no direction is downhill.
    (to_east, to_north) = (point.east - circle.center.east, point.north - circle.center.north)
    x = (to_east * east + to_north * north) / distance
    y = (to_north * east - to_east * north) / distance
    misfit = circle.range - distance
    across.pull += weight * misfit * x
    along.pull += weight * misfit * y
    across.stiffness += weight * (circle.range * x * x - misfit) / distance
    along.stiffness += weight * (circle.range * y * y - misfit) / distance
    bend += weight * circle.range * x / (distance * distance)
    smallest = min(smallest, max(distance, circle.range))
  }

  // The slopes say little about places that are far round the smallest ring. The centimetre lets a
  // descent pass a beacon whose range is all but nothing.
  longest = smallest / 4.0 + 0.01
  curvature = if across.levels_out_within(longest) { bend / across.stiffness } else { 0.0 }

  // This makes it the stiffness of the valley's floor. That of its side can be much less, which
  // would throw the point over to its mirror image, or much more, which would make it crawl.
  along.stiffness += curvature * across.pull
  Step { east, north, curvature, across: across.step(longest), along: along.step(longest) }
}
