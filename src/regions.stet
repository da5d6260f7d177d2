// Tells which places lie in the same region. A region is a connected patch of the map on which the
// same pings agree, and which doesn't border on a patch where another ping agrees as well.
import graph { UnionFind }
import math { tau }
import ./edges { Corner, Edge, Piece }
import ./rings { Point, Ring }

// `numbers` has each piece's region. Regions are known by numbers, which only serve to tell them
// apart.
pub type Regions {
  pub readonly all: [Ring],
  pub readonly tolerance: F64,
  edges: [Edge],
  pieces: [Piece],
  numbers: List<Size?>,
}

// The pieces are in order of edge and angle. With each there has to be every other on which its
// pings agree.
pub fn Regions.new(all: [Ring], tolerance: F64, outline: [Edge], pieces: [Piece]) -> Regions {
  claim identical(result.all, all) and identical(result.tolerance, tolerance)
  claim if pieces.size > 0 {
    any at in 0..pieces.size { result.of_piece(at) is not none }
  }

  pings = pieces.map(piece => pings_at(all, piece.point, tolerance))

  var meeting = Map<Corner, List<Size>>()
  for at, piece in pieces {
    for corner in piece.ends { meeting.get_or_insert(corner, []).push(at) }
  }

  // Only pieces with equal pings are joined, and none with the most is bettered. So the patch of
  // such a piece is a region.
  spec most = pings.max() else 0
  var joined = UnionFind(), bettered = List<Size>()
  for at, piece in pieces {
    invariant joins_equals(joined, pings)
    invariant every one in bettered { one < pings.size and pings[one] < most }

    // Where three edges meet or two just touch, rounding can cut off a speck of a piece from the
    // corners of its patch. It still lies on another of the patch's pieces.
    at_corners = meeting[piece.ends[0]] + meeting[piece.ends[1]]
    for other in at_corners + pieces_nearest(outline, pieces, piece.point) {
      invariant joins_equals(joined, pings)
      invariant every one in bettered { one < pings.size and pings[one] < most }

      if not keeps_every_ping(all, piece.point, pieces[other].point, tolerance) { continue }
      if pings[other] > pings[at] { bettered.push(at) }
      if pings[other] == pings[at] { _ = joined.union(at, other) }
    }
  }

  patches = joined.labels(pieces.size)
  lesser = Set.of(bettered.map(at => patches[at]))
  numbers: List<Size?> =
    List.filled_by(pieces.size, at => if lesser.has(patches[at]) { none } else { patches[at] })
  prove every at in 0..pieces.size {
    if pings[at] == most { numbers[at] is not none }
  }

  Regions { all, tolerance, edges: outline, pieces, numbers }
}

// Gives a region and its exact mirror image one number, since what's found in one serves for both.
pub fn Regions.with_mirror_images_joined(take self) -> Regions {
  claim identical(result.all, @all) and identical(result.tolerance, @tolerance)
  claim result.numbers.size == @numbers.size
  claim every at in 0..@numbers.size { (result.of_piece(at) is none) == (@of_piece(at) is none) }

  var joined = UnionFind()
  for at, piece in @pieces {
    region = @numbers[at] else continue
    image = @mirror_image(piece.point) else continue
    if @of_point(image) is some(other) { _ = joined.union(region, other) }
  }

  labels = joined.labels(@pieces.size)
  Regions { ..self, numbers: @numbers.map(number => number.map(region => labels[region])) }
}

// If the beacons that agree on a point are in line, returns the place across that line from it.
pub fn Regions.mirror_image(self, point: Point) -> Point? {
  rings.mirror_image(@rings_at(point), point)
}

// Returns the rings that agree with a point.
pub fn Regions.rings_at(self, point: Point) -> List<Ring> {
  @all.filter(ring => ring.agrees(point, @tolerance))
}

spec fn joins_equals(joined: UnionFind, pings: [Int]) -> Bool {
  every at in 0..pings.size {
    first = joined.smallest_in_set(at)
    0 <= first < pings.size and pings[first] == pings[at]
  }
}

fn pings_at(all: [Ring], point: Point, tolerance: F64) -> Int {
  all.count(ring => ring.agrees(point, tolerance))
}

// Whether each ping that agrees at one point agrees at the other.
fn keeps_every_ping(all: [Ring], from: Point, to: Point, tolerance: F64) -> Bool {
  all.all(ring => ring.agrees(to, tolerance) or not ring.agrees(from, tolerance))
}

pub fn Regions.keeps_every_ping(self, from: Point, to: Point) -> Bool {
  keeps_every_ping(@all, from, to, @tolerance)
}

pub fn Regions.have_the_same_pings(self, a: Point, b: Point) -> Bool {
  @all.all(ring => ring.agrees(a, @tolerance) == ring.agrees(b, @tolerance))
}

// Returns the region of one of the pieces, by its index.
pub fn Regions.of_piece(self, at: Int) -> Size? { @numbers[at] }

// Nothing changes on the way from a point to its nearest edge, so they're in the same patch, unless
// the edge's own ping only begins to agree there.
pub fn Regions.of_point(self, point: Point) -> Size? {
  nearest = pieces_nearest(@edges, @pieces, point)
  @numbers[try nearest.first_where(at => @have_the_same_pings(point, @pieces[at].point))]
}

// Returns points along the pieces that curve a long way round, where a region may have no corners.
pub fn Regions.on_long_curves(self) -> List<Point> {
  @pieces.flat_map(piece => @edges[piece.edge].points_along(piece))
}

// Returns the point on a region's edge that's nearest to another point.
pub fn Regions.nearest_in(self, region: Size, point: Point) -> Point? {
  var near = List<Point>()
  for at, piece in @pieces {
    if @numbers[at] == region { near.push(@edges[piece.edge].nearest_on(piece, point)) }
  }

  near.min_by(other => other.distance(point))
}

// Returns those of the pieces that are as near to a point as any edge is. Where edges touch, there
// are several, and rounding can't tell which is the nearest.
fn pieces_nearest(outline: [Edge], pieces: [Piece], point: Point) -> List<Size> {
  distances = outline.map(edge => edge.distance(point))
  least = distances.min() else return []
  var found = List<Size>()
  for edge, distance in distances {
    if distance > least + edges.inset { continue }
    angle = outline[edge].angle_of(point)
    at = piece_at(pieces, edge, angle) else piece_at(pieces, edge, angle + tau) else continue
    found.push(at)
  }

  found
}

fn piece_at(pieces: [Piece], edge: Int, angle: F64) -> Size? {
  at = try Size.of(pieces.partition_point(piece => (piece.edge, piece.from) <= (edge, angle)) - 1)
  if pieces[at].edge == edge and angle <= pieces[at].to { at } else { none }
}
