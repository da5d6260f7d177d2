// Goes downhill from each start to a least-squares fit. That's a best fit if the start's pings
// still agree there. If it misses one of them, a nearby point that doesn't may stand in for it.
import ./fits
import ./lists { with_new }
import ./regions { Regions }
import ./rings { Point, Ring, are_separate }
import ./starts

// A point that may become a position.
pub data Candidate { point: Point, region: Size }

// `fit` is the least-squares fit that lies downhill from `start`, for the pings that agree there.
// `region` is the start's, and the fit may be in another, or in none.
type Descent { start: Point, region: Size, fit: Point }

// Descents from one region to one fit have the same ending.
type Ending = (Size, (Int, Int))

fn Descent.ending(self) -> Ending { (@region, @fit.to_millimetres()) }

// `on_edges` has a point from each piece of a region's edge.
pub fn best_fits_and_stand_ins(regions: Regions, on_edges: [Point]) -> List<Candidate> {
  descents = with_new(
    descents_from(starts.usual(regions, on_edges), regions),
    descents_from(starts.extra(regions), regions),
    descent => descent.ending(),
  )

  // A fit that misses one of its pings has at most one stand-in, however often it's reached.
  var found = List<Candidate>(), missed = Set<Ending>()
  for descent in descents {
    if regions.keeps_every_ping(descent.start, descent.fit) {
      if descent.candidate_at(descent.fit, regions) is some(best_fit) { found.push(best_fit) }
    } else if missed.add(descent.ending()) and descent.stand_in(regions) is some(stand_in) {
      found.push(stand_in)
    }
  }

  found
}

// Starts that are in no region are left out.
fn descents_from(points: [Point], regions: Regions) -> List<Descent> {
  points.filter_map(start => Descent {
    start,
    region: try regions.of_point(start),
    fit: fits.least_squares(regions.rings_at(start), start),
  })
}

// A point where another ping agrees too is no fit of them all. Its region has descents of its own.
fn Descent.candidate_at(self, point: Point, regions: Regions) -> Candidate? {
  if not regions.have_the_same_pings(@start, point) { return none }
  Candidate { point, region: try regions.of_point(point) }
}

// Returns a point near the fit that all of its pings agree with.
fn Descent.stand_in(self, regions: Regions) -> Candidate? {
  (agreed, tolerance) = (regions.rings_at(@start), regions.tolerance)
  point = try fits.stand_in_near(agreed, @fit, tolerance)
  if leads_to(@fit, point, agreed, tolerance) { return @candidate_at(point, regions) }

  // Weighting the pings can slide the point over to another fit, even if this one only just misses.
  edge = try regions.nearest_in(@region, @fit)
  if are_separate(edge, @fit, tolerance) or not leads_to(@fit, edge, agreed, tolerance) {
    return none
  }

  @candidate_at(edge, regions)
}

// Whether a point is on the slope down to a fit that misses a ping, or to its exact mirror image.
fn leads_to(fit: Point, point: Point, agreed: [Ring], tolerance: F64) -> Bool {
  end = fits.least_squares(agreed, point)
  image = rings.mirror_image(agreed, end) else end
  agreed.any(ring => not ring.agrees(end, tolerance))
    and not (are_separate(end, fit, tolerance) and are_separate(image, fit, tolerance))
}
