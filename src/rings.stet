// The geometry of corrected ranges. At the robot's known depth, a range is a ring around a beacon.

// A place on the map, in metres.
pub data Point { east: F64, north: F64 }

// What one ping allows. `drop` is the difference in depth between the beacon and the robot, and
// `ranges` has a straight-line range for each direct path that takes the ping's time, ascending.
pub data Ring { center: Point, drop: F64, ranges: List<F64> }
  where ranges.size > 0 and ranges.is_sorted()

pub fn Point.distance(self, other: Point) -> F64 {
  (@east - other.east).hypot(@north - other.north)
}

// Places that only differ by rounding nearly always have the same one of these.
pub fn Point.to_millimetres(self) -> (Int, Int) {
  (
    (1000.0 * @east).round().to_int() else panic("a fit is within range of a beacon"),
    (1000.0 * @north).round().to_int() else panic("a fit is within range of a beacon"),
  )
}

// Two places that are within the tolerance of each other count as one.
pub fn are_separate(a: Point, b: Point, tolerance: F64) -> Bool { a.distance(b) > tolerance }

// The straight line from the beacon to a robot at this point.
pub fn Ring.distance(self, point: Point) -> F64 { slant(@center, @drop, point) }

fn slant(center: Point, drop: F64, point: Point) -> F64 {
  east = point.east - center.east
  north = point.north - center.north
  (east * east + north * north + drop * drop).sqrt()
}

// How much longer the ping's nearest range is than the distance to this point. It's measured along
// the slant, since above a beacon a tiny error in range is a large one on the map.
pub fn Ring.misfit(self, point: Point) -> F64 {
  claim any range in @ranges { identical(result, range - @distance(point)) }
  claim every range in @ranges { not (range - @distance(point)).abs() < result.abs() }

  distance = @distance(point)
  @range_nearest(distance) - distance
}

// Whether the ping allows a robot at this point.
pub fn Ring.agrees(self, point: Point, tolerance: F64) -> Bool {
  claim if tolerance < F64.infinity() {
    result == any range in @ranges { (range - @distance(point)).abs() <= tolerance }
  }

  is_tolerated(@misfit(point), tolerance)
}

pub fn is_tolerated(misfit: F64, tolerance: F64) -> Bool { misfit.abs() <= tolerance }

fn Ring.range_nearest(self, distance: F64) -> F64 {
  claim any range in @ranges { identical(result, range) }
  claim every range in @ranges { not (range - distance).abs() < (result - distance).abs() }

  next = @ranges.partition_point(range => range < distance)
  longer = @ranges[min(next, @ranges.size - 1)]
  shorter = @ranges[max(next - 1, 0)]
  prove every i in 0..@ranges.size {
    every j in 0..i { @ranges[j] <= @ranges[i] }
  }

  prove every range in @ranges[..next] { not (range - distance).abs() < (shorter - distance).abs() }
  prove every range in @ranges[next..] { not (range - distance).abs() < (longer - distance).abs() }
  if (longer - distance).abs() < (shorter - distance).abs() { longer } else { shorter }
}

// One of a ping's ranges.
pub data Circle { center: Point, drop: F64, range: F64 }

pub fn Ring.circle(self, range: F64) -> Circle { Circle { center: @center, drop: @drop, range } }

pub fn Ring.circle_nearest(self, point: Point) -> Circle {
  @circle(@range_nearest(@distance(point)))
}

pub fn Circle.distance(self, point: Point) -> F64 { slant(@center, @drop, point) }

// The radius on the map, if the range were `more` metres longer. A range that's no longer than the
// drop puts the robot straight above or below the beacon.
pub fn Circle.radius(self, more: F64) -> F64 {
  range = @range + more
  if range <= @drop { 0.0 } else { ((range - @drop) * (range + @drop)).sqrt() }
}

// Returns the radii on the map at which the ping begins or ceases to be within `slack` of a range.
pub fn Ring.limits(self, slack: F64) -> List<F64> {
  var radii = List<F64>()
  for range in @ranges {
    inner = @circle(range).radius(-slack)
    if radii.last() is some(outer) and inner <= outer { _ = radii.pop() } else { radii.push(inner) }
    radii.push(@circle(range).radius(slack))
  }

  radii.filter(radius => radius > 0.0)
}

// How far apart two pings' rings stay on the map, if each range may be off by `slack`. It's 0 if
// they meet.
pub fn gap(a: Ring, b: Ring, slack: F64) -> F64 {
  var least = F64.infinity()
  for range_a in a.ranges {
    for range_b in b.ranges {
      least = min(least, gap_at(a.circle(range_a), b.circle(range_b), slack))
    }
  }

  least
}

pub fn gap_at(a: Circle, b: Circle, slack: F64) -> F64 {
  baseline = a.center.distance(b.center)
  outer_a = a.radius(slack)
  outer_b = b.radius(slack)
  apart = baseline - outer_a - outer_b
  nested = max(a.radius(-slack) - outer_b, b.radius(-slack) - outer_a) - baseline
  max(max(apart, nested), 0.0)
}

// Beacons are in line if they're within this many metres of one. Rounding moves the largest
// coordinates by about a hundredth of that.
const line_rounding = 1e-7

// If the rings' beacons make one line, but for rounding, returns the point's reflection in it.
pub fn mirror_image(all: [Ring], point: Point) -> Point? {
  first = (try all.first()).center
  farthest = (try all.max_by(ring => ring.center.distance(first))).center
  if farthest == first { return none }
  line = Baseline.between(first, farthest)
  if all.any(ring => line.aside(ring.center).abs() > line_rounding) { return none }
  Baseline { ..line, from: point }.point(0.0, -2.0 * line.aside(point))
}

// The line from one beacon to another. `east` and `north` make up one metre along it.
pub type Baseline { from: Point, length: F64, east: F64, north: F64 }

pub fn Baseline.between(from: Point, to: Point) -> Baseline {
  length = from.distance(to)
  Baseline {
    from,
    length,
    east: (to.east - from.east) / length,
    north: (to.north - from.north) / length,
  }
}

pub fn Baseline.point(self, along: F64, aside: F64) -> Point {
  Point {
    east: @from.east + along * @east - aside * @north,
    north: @from.north + along * @north + aside * @east,
  }
}

// How far a point is to the left of the line.
fn Baseline.aside(self, point: Point) -> F64 {
  (point.north - @from.north) * @east - (point.east - @from.east) * @north
}

// How far along the line the circles with these radii around its two ends cross.
pub fn Baseline.along(self, near: F64, far: F64) -> F64 {
  (near * near - far * far + @length * @length) / (2.0 * @length)
}
