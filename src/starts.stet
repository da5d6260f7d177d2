// Chooses where fits start. A fit only goes downhill, so a best fit is only found if some start is
// on its slope.
import ./regions { Regions }
import ./rings { Baseline, Point, Ring, are_separate }

// These reach nearly every best fit. `on_edges` has a point from each piece of a region's edge.
pub fn usual(regions: Regions, on_edges: [Point]) -> List<Point> {
  on_edges + of_each_pair(regions, (a, b) => crossings(a, b, regions.tolerance))
}

// A long region may have several best fits, such as a position and a mirror image that's close by,
// and the usual starts may all be on one's slope. These are there for the others.
pub fn extra(regions: Regions) -> List<Point> {
  of_each_pair(regions, (a, b) => patch_vertices(a, b, regions.tolerance))
    + regions.on_long_curves()
}

// Gathers points from every two pings whose beacons are separate.
fn of_each_pair(regions: Regions, points_of: fn(Ring, Ring) -> List<Point>) -> List<Point> {
  var found = List<Point>()
  for i, a in regions.all {
    for b in regions.all[..i] {
      if are_separate(a.center, b.center, regions.tolerance) { found.append(points_of(a, b)) }
    }
  }

  found
}

// Returns a point on each side of their baseline wherever two pings' rings cross, or come within
// the tolerance of crossing.
fn crossings(a: Ring, b: Ring, tolerance: F64) -> List<Point> {
  require a.center != b.center

  baseline = Baseline.between(a.center, b.center)
  var found = List<Point>()
  for range_a in a.ranges {
    for range_b in b.ranges {
      if rings.gap_at(a.circle(range_a), b.circle(range_b), tolerance) > 0.0 { continue }
      radius = a.circle(range_a).radius(0.0)
      along = baseline.along(radius, b.circle(range_b).radius(0.0))

      // A fit that starts on a line of beacons only finds one side of it, so never start there.
      aside = max(radius * radius - along * along, tolerance * tolerance).sqrt()
      found.extend([baseline.point(along, aside), baseline.point(along, -aside)])
    }
  }

  found
}

// A range's strip of the map is where it's the ping's nearest, and is within the tolerance. These
// are its radii.
type Strip { inner: F64, outer: F64 }

// A strip's edges are taken this many metres inside it, so that rounding can't take a point out.
const strip_inset = 1e-5

fn strips_of(ring: Ring, tolerance: F64) -> List<Strip> {
  List.filled_by(ring.ranges.size, at => Strip {
    inner: strip_edge(ring, at, -1, tolerance),
    outer: strip_edge(ring, at, 1, tolerance),
  })
}

fn strip_edge(ring: Ring, at: Int, side: Int, tolerance: F64) -> F64 {
  range = ring.ranges[at]
  halfway = ring.ranges.get(at + side).map(other => (other - range).abs() / 2.0) else tolerance
  ring.circle(range).radius(F64(side) * (min(halfway, tolerance) - strip_inset))
}

// A patch that's short and all but straight is taken to hold one fit, which its crossing leads to.
// The next two numbers say which patches those are. Neither is derived, and only trial supports
// them: in 75,000 generated fixes, making either ten times larger or smaller lost no position.

// A patch is short if it spans fewer tolerances than this, as it does where rings cross at about
// 30 degrees or more.
const short_patch_tolerances = 10.0

// It's all but straight if it fits this many times into the smaller radius, so that its edges turn
// through less than 6 degrees.
const patches_in_a_radius = 10.0

// Returns the vertices of the patches where two pings' strips overlap. A long patch can hold two
// fits, and each lies downhill from the vertices at its own end.
fn patch_vertices(a: Ring, b: Ring, tolerance: F64) -> List<Point> {
  require a.center != b.center

  // Where a ping has several ranges, a crossing may be outside the strip that its fit is in. A
  // patch is then only passed over if all of it counts as one place.
  has_single_ranges = a.ranges.size == 1 and b.ranges.size == 1
  short = if has_single_ranges { short_patch_tolerances * tolerance } else { tolerance }
  baseline = Baseline.between(a.center, b.center)
  others = strips_of(b, tolerance)
  var found = List<Point>()
  for strip in strips_of(a, tolerance) {
    for other in others {
      patch = vertices_of(strip, other, baseline)
      straight = min(strip.inner, other.inner) / patches_in_a_radius
      if is_closed_within(patch, min(short, straight)) { continue }
      for Vertex { along, aside } in patch {
        found.extend([baseline.point(along, aside), baseline.point(along, -aside)])
      }
    }
  }

  found
}

// Where the edges of two strips cross: how far along their baseline, and how far to either side.
type Vertex { along: F64, aside: F64 }

// `near` is around the baseline's start, and `far` is around its end.
fn vertices_of(near: Strip, far: Strip, baseline: Baseline) -> List<Vertex> {
  var found = List<Vertex>()
  for radius in [near.inner, near.outer] {
    for other in [far.inner, far.outer] {
      along = baseline.along(radius, other)
      if along.abs() <= radius {
        found.push(Vertex { along, aside: (radius * radius - along * along).sqrt() })
      }
    }
  }

  found
}

// A patch with fewer than four vertices runs across the baseline, into its own mirror image.
fn is_closed_within(patch: [Vertex], metres: F64) -> Bool {
  patch.size == 4
    and patch.all(
      a => patch.all(b => (a.along - b.along).abs() + (a.aside - b.aside).abs() < metres)
    )
}
