// Cuts the edges of what each ping allows into pieces, wherever they cross. The same pings agree
// all along a piece, and every patch of the map on which some pings agree is bounded by such
// pieces. So one point from each piece stands for the whole map.
import math { tau }
import ./rings { Point, Ring }

pub data Edge { center: Point, radius: F64 }

// Where two edges cross, by their indexes: on the left of the line from the first one's center to
// the second's.
pub type Corner = (Int, Int)

// Runs anticlockwise along an edge, between two angles from the east. `from` is from 0 to tau.
pub data Piece { edge: Int, from: F64, to: F64, ends: [Corner; 2], point: Point }

// Edges lie this far inside the tolerance, so that rounding can't put their points outside it.
pub const inset = 1e-6

pub fn of(all: [Ring], tolerance: F64) -> List<Edge> {
  var edges = List<Edge>(), beacons = List<Point>()
  for ring in all {
    beacons.push_unique(ring.center)
    for radius in ring.limits(tolerance - inset) {
      edges.push_unique(Edge { center: ring.center, radius })
    }
  }

  // A wide circle through each beacon cuts all of its edges, and every edge around it. That joins
  // up the pieces where one edge lies inside another without crossing it.
  widest = edges.map(edge => edge.radius).max() else return edges
  radius = widest + 1.0
  for beacon in beacons {
    edges.push(Edge { center: Point { ..beacon, east: beacon.east + radius }, radius })
  }

  edges
}

// Returns the pieces of one edge, in order of angle.
pub fn pieces(edges: [Edge], at: Int) -> List<Piece> {
  edge = edges[at]
  var cuts = List<(F64, Corner)>()
  for i, other in edges {
    spread = edge.spread_to(other) else continue
    bearing = edge.angle_of(other.center)
    cuts.push(((bearing + spread).floor_mod(tau), (at, i)))
    cuts.push(((bearing - spread).floor_mod(tau), (i, at)))
  }

  cuts.sort_by(cut => cut.0)
  List.filled_by(cuts.size, i => {
    (from, start) = cuts[i]
    (to, end) = if i + 1 < cuts.size { cuts[i + 1] } else { (cuts[0].0 + tau, cuts[0].1) }

    // It's off the middle, which is often on a line of beacons. Edges may touch there without
    // crossing, and a fit that starts there only finds one side of the line.
    point = edge.point_at(from + 0.43 * (to - from))
    Piece { edge: at, from, to, ends: [start, end], point }
  })
}

// If the edges cross, returns the angle at this one's center from the other's to each crossing.
fn Edge.spread_to(self, other: Edge) -> F64? {
  apart = @center.distance(other.center)
  if not (@radius - other.radius).abs() < apart < @radius + other.radius { return none }
  along = (apart + (@radius - other.radius) * (@radius + other.radius) / apart) / 2.0
  (along / @radius).clamp(-1.0, 1.0).acos()  // Rounding can pass 1.
}

pub fn Edge.angle_of(self, point: Point) -> F64 {
  (point.north - @center.north).atan2(point.east - @center.east).floor_mod(tau)
}

// This is called for every edge at every start of a fit, and `hypot` takes several times as long.
pub fn Edge.distance(self, point: Point) -> F64 {
  (east, north) = (point.east - @center.east, point.north - @center.north)
  ((east * east + north * north).sqrt() - @radius).abs()
}

// Returns a point for every half radian that one of this edge's pieces turns through.
pub fn Edge.points_along(self, piece: Piece) -> List<Point> {
  var points = List<Point>(), angle = piece.from + 0.5
  while angle < piece.to {
    points.push(@point_at(angle))
    angle += 0.5
  }

  points
}

// Returns the point on one of this edge's pieces that's nearest to another point.
pub fn Edge.nearest_on(self, piece: Piece, point: Point) -> Point {
  angle = piece.from + (@angle_of(point) - piece.from).floor_mod(tau)
  if angle <= piece.to { return @point_at(angle) }
  @point_at(if angle - piece.to < piece.from + tau - angle { piece.to } else { piece.from })
}

fn Edge.point_at(self, angle: F64) -> Point {
  Point { east: @center.east + @radius * angle.cos(), north: @center.north + @radius * angle.sin() }
}
