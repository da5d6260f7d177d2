// Counts the beacons that agree on a place, and finds where on the map the most of them do.
import ./edges { Edge, Piece }
import ./rings { Point, Ring, are_separate }

pub spec fn is_fixed_by_two(all: [Ring], point: Point, tolerance: F64) -> Bool {
  any a in all {
    any b in all {
      are_separate(a.center, b.center, tolerance)
        and a.agrees(point, tolerance)
        and b.agrees(point, tolerance)
    }
  }
}

// Counts the beacons that agree with a point. Pings from one place on the map have one vote between
// them, so that a beacon's echoes can't outvote the others.
pub fn votes_at(all: [Ring], point: Point, tolerance: F64) -> Int {
  claim if result >= 2 { is_fixed_by_two(all, point, tolerance) }
  claim result <= all.count(ring => ring.agrees(point, tolerance))

  var centers = List<Point>()
  for at, ring in all {
    invariant centers.size <= all[..at].count(other => other.agrees(point, tolerance))
    invariant every center in centers {
      any other in all {
        identical(center, other.center) and other.agrees(point, tolerance)
      }
    }

    if ring.agrees(point, tolerance) { centers.push_unique(ring.center) }
  }

  most_apart(centers.sorted_by(center => center.east), tolerance)
}

// Returns the most of these places that are all separate from each other. It's quickest if they're
// in order across the map, since then it seldom has a choice to try.
fn most_apart(places: [Point], tolerance: F64) -> Int {
  claim 0 <= result <= places.size
  claim if result >= 2 {
    any a in places {
      any b in places { are_separate(a, b, tolerance) }
    }
  }

  first = places.first() else return 0
  others = places[1..]
  far = others.filter(place => are_separate(place, first, tolerance))
  with_first = 1 + most_apart(far, tolerance)

  // Leaving the first out only pays if that makes room for two of its neighbours.
  near = others.filter(place => not are_separate(place, first, tolerance))
  if not near.any(a => near.any(b => are_separate(a, b, tolerance))) { return with_first }
  max(with_first, most_apart(others, tolerance))
}

// The pieces with the most votes so far, and how many each has.
pub data Leaders { pieces: List<Piece> = [], votes: Int = 2 }

fn Leaders.offer(edit self, piece: Piece, votes: Int) {
  if votes > @votes {
    @pieces.clear()
    @votes = votes
  }

  if votes == @votes { @pieces.push(piece) }
}

spec fn Leaders.are_counted_right(self, all: [Ring], tolerance: F64) -> Bool {
  @votes >= 2
    and (@pieces.size > 0 or @votes == 2)
    and every piece in @pieces { votes_at(all, piece.point, tolerance) == @votes }
}

// Each of the pieces has too few votes for a position, or no more than the leaders.
spec fn Leaders.equal_or_beat(self, others: [Piece], all: [Ring], tolerance: F64) -> Bool {
  every piece in others {
    votes = votes_at(all, piece.point, tolerance)
    votes < 2 or (@pieces.size > 0 and votes <= @votes)
  }
}

// Returns the pieces of the edges that have the most votes, if any has two or more.
pub fn leaders(all: [Ring], outline: [Edge], tolerance: F64) -> Leaders {
  claim result.are_counted_right(all, tolerance)
  claim every at in 0..outline.size {
    result.equal_or_beat(edges.pieces(outline, at), all, tolerance)
  }

  var best = Leaders {}
  for at in 0..outline.size {
    pieces = edges.pieces(outline, at)
    for i, piece in pieces {
      invariant best.are_counted_right(all, tolerance)
      invariant every done in 0..at {
        best.equal_or_beat(edges.pieces(outline, done), all, tolerance)
      }

      invariant best.equal_or_beat(pieces[..i], all, tolerance)

      // Pings are much quicker to count than votes.
      if all.count(ring => ring.agrees(piece.point, tolerance)) < best.votes { continue }
      best.offer(piece, votes_at(all, piece.point, tolerance))
    }
  }

  best
}
