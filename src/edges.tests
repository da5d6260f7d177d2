import ./sample_rings { ring }

fn all_pieces(edges: [Edge]) -> List<Piece> {
  List.filled_by(edges.size, at => pieces(edges, at)).flat_map(of_one => of_one)
}

test "a ping's edges are just inside the tolerance, even far from the origin" {
  heard = ring(each(0.0, 9e6), 7e6, [each(50.0, 2e5)], 14.0)
  edges = of([heard], 2.0)
  for at in 0..2 {
    expect pieces(edges, at).size == 2
    expect pieces(edges, at).all(piece => 1.99999 < heard.misfit(piece.point).abs() < 2.0)
  }
}

test "a ring that's wholly within the tolerance of another has a piece that both allow" {
  (disc, small) = (ring(0.0, 0.0, [100.0], 100.0), ring(5.0, 0.0, [3.0]))
  expect all_pieces(of(each([disc, small], [small, disc]), 1.0))
    .any(piece => [disc, small].all(heard => heard.misfit(piece.point).abs() <= 1.0))
}

test "a ping that's repeated exactly adds no edges" {
  heard = ring(0.0, 0.0, [50.0])
  expect of([heard, heard, heard], 1.0) == of([heard], 1.0)
}

type Metres = Int where 0 <= it <= 12

test "pieces meet at their corners, and the same pings agree all along each" (
  drawn: [(Metres, Metres, Metres); 3],
) {
  // Uneven scales keep the edges from just touching.
  all = drawn.map(((east, north, range)) => {
    ring(1.013 * F64(east), 0.971 * F64(north), [2.5 + F64(range)], 3.0)
  })

  edges = of(all, 1.1)
  var corners = Map<Corner, Point>(), turned = 0.0
  for piece in all_pieces(edges) {
    edge = edges[piece.edge]
    turned += piece.to - piece.from
    for i, angle in [piece.from, piece.to] {
      end = edge.point_at(angle)
      expect corners.get_or_insert(piece.ends[i], end).distance(end) < 1e-5
    }

    for share in [0.01, 0.99] {
      other = edge.point_at(piece.from + share * (piece.to - piece.from))
      for heard in all {
        (here, there) = (heard.misfit(piece.point).abs(), heard.misfit(other).abs())
        expect max(here, there) < 1.10001 or min(here, there) > 1.09999
      }
    }
  }

  expect turned.is_near(tau * F64(edges.size), 1e-9)
}
