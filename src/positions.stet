// Finds every position that the most beacons agree on.
import ./edges { Edge }
import ./fits
import ./regions { Regions }
import ./rings { Point, Ring, are_separate }
import ./votes { is_fixed_by_two, leaders, votes_at }

pub spec fn are_all_separate(points: [Point], tolerance: F64) -> Bool {
  every i in 0..points.size {
    every j in 0..i { are_separate(points[i], points[j], tolerance) }
  }
}

// Each kept point is one of the points, and each of those is kept or is close to one that is.
spec fn stand_for(kept: [Point], points: [Point], tolerance: F64) -> Bool {
  (every one in kept {
    any point in points { identical(one, point) }
  })
    and every point in points {
      any one in kept {
        identical(one, point) or not are_separate(point, one, tolerance)
      }
    }
}

// Returns the positions best fit first. There are none unless two separate beacons agree.
pub fn locate(all: [Ring], tolerance: F64) -> List<Point> {
  claim are_all_separate(result, tolerance)
  claim every point in result { is_fixed_by_two(all, point, tolerance) }
  claim every point in result {
    have_votes(result, votes_at(all, point, tolerance), all, tolerance)
  }

  claim outvote_the_edges(result, all, edges.of(all, tolerance), tolerance)

  // Merging invents no position, and only drops one for another that's within the tolerance.
  claim stand_for(result, best_fits(all, tolerance), tolerance)

  one_of_each(
    best_fits(all, tolerance).sorted_by(point => roughness(all, point, tolerance)),
    tolerance,
  )
}

spec fn have_votes(points: [Point], votes: Int, all: [Ring], tolerance: F64) -> Bool {
  votes >= 2 and every point in points { votes_at(all, point, tolerance) == votes }
}

// If two beacons agree on any piece of an edge, at least as many agree on the first of the points.
spec fn outvote_the_edges(points: [Point], all: [Ring], outline: [Edge], tolerance: F64) -> Bool {
  every at in 0..outline.size {
    every piece in edges.pieces(outline, at) {
      votes = votes_at(all, piece.point, tolerance)
      votes < 2 or (points.size > 0 and votes_at(all, points[0], tolerance) >= votes)
    }
  }
}

type Place { point: Point, region: Size }

// Returns points in every region that the most beacons agree on. One place is usually listed many
// times.
fn best_fits(all: [Ring], tolerance: F64) -> List<Point> {
  claim every point in result {
    have_votes(result, votes_at(all, point, tolerance), all, tolerance)
  }

  claim outvote_the_edges(result, all, edges.of(all, tolerance), tolerance)

  outline = edges.of(all, tolerance)
  best = leaders(all, outline, tolerance)
  if best.pieces.is_empty() { return [] }

  map = Regions(all, tolerance, outline, best.pieces).with_mirror_images_joined()
  prove any at in 0..best.pieces.size { map.of_piece(at) is not none }
  var on_edges = List<Place>()
  for at, piece in best.pieces {
    invariant every place in on_edges { votes_at(all, place.point, tolerance) == best.votes }
    invariant on_edges.size > 0 or every done in 0..at { map.of_piece(done) is none }

    if map.of_piece(at) is some(region) { on_edges.push(Place { point: piece.point, region }) }
  }

  fitted = fitted_places(all, map, on_edges, tolerance)
    .filter(place => votes_at(all, place.point, tolerance) == best.votes)
  spares = on_edges.sorted_by(place => roughness(all, place.point, tolerance))
  points = with_spares(fitted, spares).map(place => place.point)
  prove every point in points { votes_at(all, point, tolerance) == best.votes }
  with_mirror_images(points, best.votes, all, map, tolerance)
}

// Adds the exact mirror images that are missing, if they have the votes.
fn with_mirror_images(
  points: [Point],
  votes: Int,
  all: [Ring],
  map: Regions,
  tolerance: F64,
) -> List<Point> {
  proved require have_votes(points, votes, all, tolerance)
  claim have_votes(result, votes, all, tolerance) and result.size >= points.size

  images = points
    .filter_map(point => map.mirror_image(point))
    .filter(image => votes_at(all, image, tolerance) == votes)
  with_new(points, images, point => millimetres(point))
}

// A region may have several best fits, such as a position and a mirror image that's close by. The
// corners and curves are only there for those that the other starts miss.
fn fitted_places(all: [Ring], map: Regions, on_edges: [Place], tolerance: F64) -> List<Place> {
  crossings = of_each_pair(all, tolerance, (a, b) => rings.crossings(a, b, tolerance))
  corners = of_each_pair(all, tolerance, (a, b) => rings.corners(a, b, tolerance))
  descents = with_new(
    descents_from(on_edges.map(place => place.point) + crossings, map),
    descents_from(corners + map.on_long_curves(), map),
    descent => descent.ending(),
  )

  // A fit that misses one of its pings has at most one stand-in, however often it's reached.
  var places = List<Place>(), missed = Set<Ending>()
  for descent in descents {
    if regions.keeps_every_ping(all, descent.start.point, descent.fit, tolerance) {
      if descent.place_at(descent.fit, map) is some(place) { places.push(place) }
    } else if missed.add(descent.ending()) and descent.stand_in(map, tolerance) is some(place) {
      places.push(place)
    }
  }

  places
}

// `fit` is the least-squares fit that lies downhill from `start`, for the pings that agree there.
type Descent { start: Place, fit: Point }

// Starts that are in no region are left out.
fn descents_from(starts: [Point], map: Regions) -> List<Descent> {
  starts.filter_map(point => Descent {
    start: Place { point, region: try map.of_point(point) },
    fit: fits.least_squares(map.rings_at(point), point),
  })
}

// Descents from one region to one fit have the same ending.
type Ending = (Size, (Int, Int))

fn Descent.ending(self) -> Ending { (@start.region, millimetres(@fit)) }

fn millimetres(point: Point) -> (Int, Int) {
  (
    (1000.0 * point.east).round().to_int() else panic("a fit is within range of a beacon"),
    (1000.0 * point.north).round().to_int() else panic("a fit is within range of a beacon"),
  )
}

// Adds each of the others, unless one of the items has its key.
fn with_new<T: Copy, K: Key + Copy>(items: [T], others: [T], key: fn(T) -> K) -> List<T> {
  claim result.size >= items.size
  claim every one in result {
    (any item in items { identical(one, item) }) or any other in others { identical(one, other) }
  }

  known = Set.of(items.map(key))
  items + others.filter(other => not known.has(key(other)))
}

// A point where another ping agrees too is no fit of them all. Its region has descents of its own.
fn Descent.place_at(self, point: Point, map: Regions) -> Place? {
  if not map.have_the_same_pings(@start.point, point) { return none }
  Place { point, region: try map.of_point(point) }
}

// Returns a place near the fit that all of its pings agree with.
fn Descent.stand_in(self, map: Regions, tolerance: F64) -> Place? {
  agreed = map.rings_at(@start.point)
  point = try fits.fit(agreed, @fit, tolerance)
  if leads_to(@fit, point, agreed, tolerance) { return @place_at(point, map) }

  // Weighting the pings can slide the point over to another fit, even if this one only just misses.
  edge = try map.nearest_in(@start.region, @fit)
  if are_separate(edge, @fit, tolerance) or not leads_to(@fit, edge, agreed, tolerance) {
    return none
  }

  @place_at(edge, map)
}

// Whether a point is on the slope down to a fit that misses a ping, or to its exact mirror image.
fn leads_to(fit: Point, point: Point, agreed: [Ring], tolerance: F64) -> Bool {
  end = fits.least_squares(agreed, point)
  image = rings.mirror_image(agreed, end) else end
  agreed.any(ring => not ring.agrees(end, tolerance))
    and not (are_separate(end, fit, tolerance) and are_separate(image, fit, tolerance))
}

// Every fit may be drawn away from a region, to a better one. It then gets its first spare.
fn with_spares(fitted: [Place], spares: [Place]) -> List<Place> {
  claim if spares.size > 0 { result.size > 0 }
  claim every spare in spares {
    any place in result { place.region == spare.region }
  }

  claim every fit in fitted {
    any place in result { identical(place, fit) }
  }

  claim every place in result {
    (any fit in fitted { identical(place, fit) }) or any spare in spares { identical(place, spare) }
  }

  var places = copy fitted, taken = Set.of(fitted.map(fit => fit.region))
  for spare in spares {
    invariant every region in taken {
      any place in places { place.region == region }
    }

    if taken.has(spare.region) { continue }
    taken.add(spare.region)
    places.push(spare)
  }

  places
}

// Gathers points from every two pings whose beacons are separate.
fn of_each_pair(
  all: [Ring],
  tolerance: F64,
  points_of: fn(Ring, Ring) -> List<Point>,
) -> List<Point> {
  var found = List<Point>()
  for i, a in all {
    for b in all[..i] {
      if are_separate(a.center, b.center, tolerance) { found.append(points_of(a, b)) }
    }
  }

  found
}

// Orders the fits. One that leaves out a ping is worse, however closely it suits the others.
fn roughness(all: [Ring], point: Point, tolerance: F64) -> (Int, F64) {
  var left_out = 0, squares = 0.0
  for ring in all {
    misfit = ring.misfit(point)
    if rings.is_tolerated(misfit, tolerance) { squares += misfit.powi(2) } else { left_out += 1 }
  }

  (left_out, squares)
}

// Keeps each point that's separate from all those kept before it.
fn one_of_each(points: [Point], tolerance: F64) -> List<Point> {
  claim stand_for(result, points, tolerance) and are_all_separate(result, tolerance)

  var kept = List<Point>()
  for point in points {
    if kept.all(other => are_separate(point, other, tolerance)) { kept.push(point) }
  }

  kept
}
