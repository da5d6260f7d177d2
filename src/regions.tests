import ./sample_rings { ring }

// Returns the region of each place, and how many there are on which two pings or more agree.
fn regions_of(all: [Ring], places: [(F64, F64)]) -> (List<Size?>, Int) {
  outline = edges.of(all, 1.0)
  var pieces = List<Piece>()
  for at in 0..outline.size {
    pieces.append(edges.pieces(outline, at).filter(piece => pings_at(all, piece.point, 1.0) >= 2))
  }

  regions = Regions(all, 1.0, outline, pieces)
  numbers = List.filled_by(pieces.size, at => regions.of_piece(at)).filter_map(region => region)
  (places.map(((east, north)) => regions.of_point(Point { east, north })), Set.of(numbers).size)
}

test "mirror images are one region exactly when the rings agree between them" {
  (range, expected) = each((30.999, 1), (31.001, 2))
  places = [(30.0, 7.0), (30.0, 0.5), (30.0, -7.0), (30.0, 12.0), (0.0, 31.0)]
  (found, count) = regions_of([ring(0.0, 0.0, [range]), ring(60.0, 0.0, [range])], places)
  [some(north), some(tip), some(south), none, none] = found else panic("the last two are outside")
  expect count == expected and tip == north and (south == north) == (expected == 1)
}

test "a patch is no region if it borders on one that suits another ping too" {
  all = [ring(0.0, 0.0, [50.0]), ring(60.0, 0.0, [50.0]), ring(60.0, 0.0, [51.0])]
  (found, count) = regions_of(all, [(29.6, 40.3), (30.05, 40.0), (30.7, 39.5)])
  expect count == 2 and found is [some(_), none, none]
}

test "an echo that's too late to share a patch has regions of its own" {
  all = [ring(0.0, 0.0, [50.0]), ring(60.0, 0.0, [50.0]), ring(60.0, 0.0, [52.1])]
  expect regions_of(all, []).1 == 4
}

test "a region with a hole is one region" {
  (found, count) =
    regions_of([ring(0.0, 0.0, [100.0], 100.0), ring(5.0, 0.0, [3.0])], [(5.0, 2.1), (5.0, -3.9)])
  expect count == 1 and found is [some(_), some(_)]
}

test "a patch is no region if a better one lies wholly inside it" {
  all = [
    ring(0.0, 0.0, [100.0], 100.0),
    ring(2.0, 0.0, [100.0], 100.0),
    ring(2.0, 0.0, [99.1], 100.0),
  ]
  (found, count) = regions_of(all, [(2.0, 0.0), (-10.0, 0.0)])
  expect count == 1 and found is [some(_), none]
}

test "edges that just touch neither split a region nor hide it from a point" {
  east = F64(each(1..40))
  all = [
    ring(0.0, 0.0, [east + 2.0]),
    ring(211.0, 0.0, [east + 213.0]),
    ring(577.0, 0.0, [east + 579.0]),
  ]
  (found, count) = regions_of(all, [(-east - 2.0, 0.0)])
  expect count == 1 and found is [some(_)]
}

test "an echo that's late by just twice the tolerance has regions of its own" {
  all = [ring(0.0, 0.0, [50.0]), ring(60.0, 0.0, [50.0]), ring(60.0, 0.0, [52.0])]
  expect regions_of(all, []).1 == 4
}

test "a region's nearest point is on a side, or else at a corner" {
  all = [ring(0.0, 0.0, [49.0]), ring(60.0, 0.0, [49.0])]
  outline = edges.of(all, 1.0)
  pieces = List.filled_by(outline.size, at => edges.pieces(outline, at)).flatten()
  regions = Regions(all, 1.0, outline, pieces)
  north = regions.of_point(Point { east: 30.0, north: 38.7 }) else panic("the rings cross there")
  (from, to) = each(
    (Point { east: 30.0, north: 90.0 }, Point { east: 30.0, north: 40.0 }),
    (Point { east: 62.0, north: 78.46 }, Point { east: 31.0, north: 39.23 }),
  )
  expect regions.nearest_in(north, from) is some(point) and point.distance(to) < 0.001
}
