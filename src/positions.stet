// Finds every position that the most beacons agree on. The steps are:
//
// 1. Cut the edges of what each ping allows into pieces (edges.stet).
// 2. Keep the pieces that have the most votes (votes.stet), and join them into the regions that
//    they bound (regions.stet).
// 3. Choose starts in those regions (starts.stet), and go downhill from each to a best fit, or to a
//    stand-in for a fit that misses a ping (descents.stet, with the arithmetic in fits.stet).
// 4. Give a spare, on its edge, to each region that's still empty.
// 5. Add the mirror images across a line of beacons.
// 6. Put all these candidates in order, and merge those that aren't separate.
import ./descents { Candidate }
import ./edges { Edge }
import ./lists { with_new }
import ./regions { Regions }
import ./rings { Point, Ring, are_separate }
import ./votes { is_fixed_by_two, leaders, votes_at }

pub spec fn are_all_separate(points: [Point], tolerance: F64) -> Bool {
  every i in 0..points.size {
    every j in 0..i { are_separate(points[i], points[j], tolerance) }
  }
}

// Each kept point is one of the points, and each of those is kept or is close to one that is.
spec fn stand_for(kept: [Point], points: [Point], tolerance: F64) -> Bool {
  (every one in kept {
    any point in points { identical(one, point) }
  })
    and every point in points {
      any one in kept {
        identical(one, point) or not are_separate(point, one, tolerance)
      }
    }
}

// Returns the positions, with the least rough first. There are none unless two separate beacons
// agree.
pub fn locate(all: [Ring], tolerance: F64) -> List<Point> {
  claim are_all_separate(result, tolerance)
  claim every point in result { is_fixed_by_two(all, point, tolerance) }
  claim every point in result {
    have_votes(result, votes_at(all, point, tolerance), all, tolerance)
  }

  claim outvote_the_edges(result, all, edges.of(all, tolerance), tolerance)

  // Merging invents no position, and only drops one for another that's within the tolerance.
  claim stand_for(result, candidates(all, tolerance), tolerance)

  one_of_each(
    candidates(all, tolerance).sorted_by(point => roughness(all, point, tolerance)),
    tolerance,
  )
}

spec fn have_votes(points: [Point], votes: Int, all: [Ring], tolerance: F64) -> Bool {
  votes >= 2 and every point in points { votes_at(all, point, tolerance) == votes }
}

// If two beacons agree on any piece of an edge, at least as many agree on the first of the points.
spec fn outvote_the_edges(points: [Point], all: [Ring], outline: [Edge], tolerance: F64) -> Bool {
  every at in 0..outline.size {
    every piece in edges.pieces(outline, at) {
      votes = votes_at(all, piece.point, tolerance)
      votes < 2 or (points.size > 0 and votes_at(all, points[0], tolerance) >= votes)
    }
  }
}

// Returns best fits, stand-ins, spares and mirror images, so that every region that the most
// beacons agree on has some. One place is usually listed many times.
fn candidates(all: [Ring], tolerance: F64) -> List<Point> {
  claim every point in result {
    have_votes(result, votes_at(all, point, tolerance), all, tolerance)
  }

  claim outvote_the_edges(result, all, edges.of(all, tolerance), tolerance)

  outline = edges.of(all, tolerance)
  best = leaders(all, outline, tolerance)
  if best.pieces.is_empty() { return [] }

  regions = Regions(all, tolerance, outline, best.pieces).with_mirror_images_joined()
  prove any at in 0..best.pieces.size { regions.of_piece(at) is not none }
  var on_edges = List<Candidate>()
  for at, piece in best.pieces {
    invariant every one in on_edges { votes_at(all, one.point, tolerance) == best.votes }
    invariant on_edges.size > 0 or every done in 0..at { regions.of_piece(done) is none }

    if regions.of_piece(at) is some(region) {
      on_edges.push(Candidate { point: piece.point, region })
    }
  }

  fitted = descents.best_fits_and_stand_ins(regions, on_edges.map(one => one.point))
    .filter(one => votes_at(all, one.point, tolerance) == best.votes)
  spares = on_edges.sorted_by(one => roughness(all, one.point, tolerance))
  points = with_spares(fitted, spares).map(one => one.point)
  prove every point in points { votes_at(all, point, tolerance) == best.votes }
  with_mirror_images(points, best.votes, regions)
}

// Every fit may be drawn away from a region, to a better one. It then gets its first spare.
fn with_spares(fitted: [Candidate], spares: [Candidate]) -> List<Candidate> {
  claim if spares.size > 0 { result.size > 0 }
  claim every spare in spares {
    any one in result { one.region == spare.region }
  }

  claim every fit in fitted {
    any one in result { identical(one, fit) }
  }

  claim every one in result {
    (any fit in fitted { identical(one, fit) }) or any spare in spares { identical(one, spare) }
  }

  var found = copy fitted, taken = Set.of(fitted.map(fit => fit.region))
  for spare in spares {
    invariant every region in taken {
      any one in found { one.region == region }
    }

    if taken.has(spare.region) { continue }
    taken.add(spare.region)
    found.push(spare)
  }

  found
}

// Adds the exact mirror images that are missing, if they have the votes.
fn with_mirror_images(points: [Point], votes: Int, regions: Regions) -> List<Point> {
  proved require have_votes(points, votes, regions.all, regions.tolerance)
  claim have_votes(result, votes, regions.all, regions.tolerance) and result.size >= points.size

  images = points
    .filter_map(point => regions.mirror_image(point))
    .filter(image => votes_at(regions.all, image, regions.tolerance) == votes)
  with_new(points, images, point => point.to_millimetres())
}

// Orders the candidates. One that leaves out a ping is worse, however closely it suits the others.
fn roughness(all: [Ring], point: Point, tolerance: F64) -> (Int, F64) {
  var left_out = 0, squares = 0.0
  for ring in all {
    misfit = ring.misfit(point)
    if rings.is_tolerated(misfit, tolerance) { squares += misfit.powi(2) } else { left_out += 1 }
  }

  (left_out, squares)
}

// Keeps each point that's separate from all those kept before it.
fn one_of_each(points: [Point], tolerance: F64) -> List<Point> {
  claim stand_for(result, points, tolerance) and are_all_separate(result, tolerance)

  var kept = List<Point>()
  for point in points {
    if kept.all(other => are_separate(point, other, tolerance)) { kept.push(point) }
  }

  kept
}
