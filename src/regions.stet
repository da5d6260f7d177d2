// Tells which places lie in the same region. A region is a connected patch of the map on which the
// same pings agree, and which doesn't border on a patch where another ping agrees as well.
import graph { UnionFind }
import math { tau }
import ./edges { Corner, Edge, Piece }
import ./rings { Point, Ring }

// `pings` is how many agree along the piece. Regions are known by numbers, which only serve to
// tell them apart.
type Border { piece: Piece, pings: Int, region: Size? }

pub type Regions { all: [Ring], tolerance: F64, edges: [Edge], borders: List<Border> }

// The pieces are in order of edge and angle. With each there has to be every other on which its
// pings agree.
pub fn Regions.new(all: [Ring], tolerance: F64, outline: [Edge], pieces: [Piece]) -> Regions {
  claim if pieces.size > 0 {
    any at in 0..pieces.size { result.of_piece(at) is not none }
  }

  pings = pieces.map(piece => pings_at(all, piece.point, tolerance))

  // Of the pieces that end at a corner, the best has every ping that the others do.
  var best = Map<Corner, Size>()
  for at, piece in pieces {
    invariant every done in 0..at { is_matched(pieces[done].ends, pings[done], best, pings) }

    for i, corner in piece.ends {
      invariant every done in 0..at { is_matched(pieces[done].ends, pings[done], best, pings) }
      invariant is_matched(piece.ends[..i], pings[at], best, pings)

      if pings[at] > pings[best.get_or_insert(corner, at)] { best[corner] = at }
    }
  }

  // Only pieces with equal pings are joined, and none with the most is bettered. So the patch of
  // such a piece is a region.
  spec most = pings.max() else 0
  var joined = UnionFind(), bettered = List<Size>()
  for at, piece in pieces {
    invariant joins_equals(joined, pings)
    invariant every one in bettered { one < pings.size and pings[one] < most }

    for corner in piece.ends {
      invariant joins_equals(joined, pings)
      invariant every one in bettered { one < pings.size and pings[one] < most }

      other = best[corner]
      if pings[other] > pings[at] { bettered.push(at) } else { _ = joined.union(at, other) }
    }
  }

  patches = joined.labels(pieces.size)
  lesser = Set.of(bettered.map(at => patches[at]))
  borders = List.filled_by(pieces.size, at => Border {
    piece: pieces[at],
    pings: pings[at],
    region: if lesser.has(patches[at]) { none } else { patches[at] },
  })

  prove every at in 0..pieces.size {
    if pings[at] == most { borders[at].region is not none }
  }

  Regions { all, tolerance, edges: outline, borders }
}

// Each of the corners has a best piece, with at least this many pings.
spec fn is_matched(corners: [Corner], least: Int, best: Map<Corner, Size>, pings: [Int]) -> Bool {
  every corner in corners {
    best.get(corner) is some(at) and at < pings.size and pings[at] >= least
  }
}

spec fn joins_equals(joined: UnionFind, pings: [Int]) -> Bool {
  every at in 0..pings.size {
    first = joined.smallest_in_set(at)
    0 <= first < pings.size and pings[first] == pings[at]
  }
}

fn pings_at(all: [Ring], point: Point, tolerance: F64) -> Int {
  all.count(ring => ring.misfit(point).abs() <= tolerance)
}

// Returns the rings that agree with a point.
pub fn Regions.rings_at(self, point: Point) -> List<Ring> {
  @all.filter(ring => ring.misfit(point).abs() <= @tolerance)
}

// Returns the region of one of the pieces, by its index.
pub fn Regions.of_piece(self, at: Int) -> Size? { @borders[at].region }

// Nothing changes on the way from a point to its nearest edge, so they're in the same patch, unless
// the edge's own ping only begins to agree there.
pub fn Regions.of_point(self, point: Point) -> Size? {
  nearest = try @edges.find_min_by(edge => edge.distance(point))
  angle = @edges[nearest].angle_of(point)
  border = try (@border_at(nearest, angle) else @border_at(nearest, angle + tau))
  if border.pings == pings_at(@all, point, @tolerance) { border.region } else { none }
}

fn Regions.border_at(self, edge: Int, angle: F64) -> Border? {
  after =
    @borders.partition_point(border => (border.piece.edge, border.piece.from) <= (edge, angle))
  border = try @borders.get(after - 1)
  if border.piece.edge == edge and angle <= border.piece.to { border } else { none }
}
