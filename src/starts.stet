// Chooses where fits start. A fit only goes downhill, so a best fit is only found if some start is
// on its slope.
import ./regions { Regions }
import ./rings { Point, Ring, are_separate }

// These reach nearly every best fit. `on_edges` has a point from each piece of a region's edge.
pub fn usual(regions: Regions, on_edges: [Point]) -> List<Point> {
  on_edges + of_each_pair(regions, (a, b) => rings.crossings(a, b, regions.tolerance))
}

// A long region may have several best fits, such as a position and a mirror image that's close by,
// and the usual starts may all be on one's slope. These are there for the others.
pub fn extra(regions: Regions) -> List<Point> {
  of_each_pair(regions, (a, b) => rings.corners(a, b, regions.tolerance)) + regions.on_long_curves()
}

// Gathers points from every two pings whose beacons are separate.
fn of_each_pair(regions: Regions, points_of: fn(Ring, Ring) -> List<Point>) -> List<Point> {
  var found = List<Point>()
  for i, a in regions.all {
    for b in regions.all[..i] {
      if are_separate(a.center, b.center, regions.tolerance) { found.append(points_of(a, b)) }
    }
  }

  found
}
