// Tells which places lie in the same region. A region is a connected patch of the map on which the
// same pings agree, and which doesn't border on a patch where another ping agrees as well.
import graph { UnionFind }
import math { tau }
import ./edges { Corner, Edge, Piece }
import ./rings { Point, Ring }

// `numbers` has each piece's region. Regions are known by numbers, which only serve to tell them
// apart.
pub type Regions {
  all: [Ring],
  tolerance: F64,
  edges: [Edge],
  pieces: [Piece],
  numbers: List<Size?>,
}

// The pieces are in order of edge and angle. With each there has to be every other on which its
// pings agree.
pub fn Regions.new(all: [Ring], tolerance: F64, outline: [Edge], pieces: [Piece]) -> Regions {
  claim if pieces.size > 0 {
    any at in 0..pieces.size { result.of_piece(at) is not none }
  }

  pings = pieces.map(piece => pings_at(all, piece.point, tolerance))

  // Of the pieces that end at a corner, the best has every ping that the others do.
  var best = Map<Corner, Size>()
  for at, piece in pieces {
    invariant every done in 0..at { is_matched(pieces[done].ends, pings[done], best, pings) }

    for i, corner in piece.ends {
      invariant every done in 0..at { is_matched(pieces[done].ends, pings[done], best, pings) }
      invariant is_matched(piece.ends[..i], pings[at], best, pings)

      if pings[at] > pings[best.get_or_insert(corner, at)] { best[corner] = at }
    }
  }

  // Only pieces with equal pings are joined, and none with the most is bettered. So the patch of
  // such a piece is a region.
  spec most = pings.max() else 0
  var joined = UnionFind(), bettered = List<Size>()
  for at, piece in pieces {
    invariant joins_equals(joined, pings)
    invariant every one in bettered { one < pings.size and pings[one] < most }

    for corner in piece.ends {
      invariant joins_equals(joined, pings)
      invariant every one in bettered { one < pings.size and pings[one] < most }

      other = best[corner]
      if pings[other] > pings[at] { bettered.push(at) } else { _ = joined.union(at, other) }
    }
  }

  patches = joined.labels(pieces.size)
  lesser = Set.of(bettered.map(at => patches[at]))
  numbers: List<Size?> =
    List.filled_by(pieces.size, at => if lesser.has(patches[at]) { none } else { patches[at] })
  prove every at in 0..pieces.size {
    if pings[at] == most { numbers[at] is not none }
  }

  Regions { all, tolerance, edges: outline, pieces, numbers }
}

// Gives a region and its exact mirror image one number, since what's found in one serves for both.
pub fn Regions.with_mirror_images_joined(take self) -> Regions {
  claim result.numbers.size == @numbers.size
  claim every at, number in @numbers { (result.numbers[at] is none) == (number is none) }

  var joined = UnionFind()
  for at, piece in @pieces {
    region = @numbers[at] else continue
    image = @mirror_image(piece.point) else continue
    if @of_point(image) is some(other) { _ = joined.union(region, other) }
  }

  labels = joined.labels(@pieces.size)
  Regions { ..self, numbers: @numbers.map(number => number.map(region => labels[region])) }
}

// If the beacons that agree on a point are in line, returns the place across that line from it.
pub fn Regions.mirror_image(self, point: Point) -> Point? {
  rings.mirror_image(@rings_at(point), point)
}

// Each of the corners has a best piece, with at least this many pings.
spec fn is_matched(corners: [Corner], least: Int, best: Map<Corner, Size>, pings: [Int]) -> Bool {
  every corner in corners {
    best.get(corner) is some(at) and at < pings.size and pings[at] >= least
  }
}

spec fn joins_equals(joined: UnionFind, pings: [Int]) -> Bool {
  every at in 0..pings.size {
    first = joined.smallest_in_set(at)
    0 <= first < pings.size and pings[first] == pings[at]
  }
}

fn pings_at(all: [Ring], point: Point, tolerance: F64) -> Int {
  all.count(ring => ring.misfit(point).abs() <= tolerance)
}

// Returns the rings that agree with a point.
pub fn Regions.rings_at(self, point: Point) -> List<Ring> {
  @all.filter(ring => ring.misfit(point).abs() <= @tolerance)
}

// Returns the region of one of the pieces, by its index.
pub fn Regions.of_piece(self, at: Int) -> Size? { @numbers[at] }

// Nothing changes on the way from a point to its nearest edge, so they're in the same patch, unless
// the edge's own ping only begins to agree there.
pub fn Regions.of_point(self, point: Point) -> Size? {
  nearest = try @edges.find_min_by(edge => edge.distance(point))
  angle = @edges[nearest].angle_of(point)
  at = try (piece_at(@pieces, nearest, angle) else piece_at(@pieces, nearest, angle + tau))
  pings = pings_at(@all, @pieces[at].point, @tolerance)
  if pings == pings_at(@all, point, @tolerance) { @numbers[at] } else { none }
}

fn piece_at(pieces: [Piece], edge: Int, angle: F64) -> Size? {
  at = try Size.of(pieces.partition_point(piece => (piece.edge, piece.from) <= (edge, angle)) - 1)
  if pieces[at].edge == edge and angle <= pieces[at].to { at } else { none }
}
