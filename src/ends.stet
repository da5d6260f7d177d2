// Finds the longest track that a position can extend, without trying every earlier position.
//
// Looking back through the latest fixes wouldn't do. If `top_speed` is too low, or a mirror image
// is far off, nothing may be within reach for hours.
import ./reach { Bounds, Pace, Spot }

// Where a track ends, and how many positions it takes.
pub data End { spot: Spot, size: Int }

// A k-d tree over the map and time. An end is kept in the half whose bounds hold it, or else in
// `own`.
pub type Ends { longest: Int = 0, own: List<End> = [], halves: List<Half> = [] }

type Half { bounds: Bounds, ends: Ends }

const spots_in_a_leaf = 16

// Returns an empty tree, shaped for ends at these spots. Its shape only affects its speed.
pub fn Ends.new(spots: [Spot], pace: Pace) -> Ends {
  if spots.size <= spots_in_a_leaf { return Ends {} }
  (lower, upper) = halved(spots, pace)
  if lower.is_empty() or upper.is_empty() { return Ends {} }
  Ends {
    halves: [
      Half { bounds: Bounds.around(lower), ends: Ends(lower, pace) },
      Half { bounds: Bounds.around(upper), ends: Ends(upper, pace) },
    ],
  }
}

// Cuts across the middle of the spots' longest side.
fn halved(spots: [Spot], pace: Pace) -> (List<Spot>, List<Spot>) {
  bounds = Bounds.around(spots)
  (low, high) = (in_metres(bounds.low, pace), in_metres(bounds.high, pace))
  var axis = 0
  for other in 1..3 {
    if high[other] - low[other] > high[axis] - low[axis] { axis = other }
  }

  middle = (low[axis] + high[axis]) / 2.0
  (
    spots.filter(spot => in_metres(spot, pace)[axis] < middle),
    spots.filter(spot => in_metres(spot, pace)[axis] >= middle),
  )
}

fn in_metres(spot: Spot, pace: Pace) -> [F64; 3] {
  [spot.time * pace.top_speed, spot.east, spot.north]
}

pub fn Ends.add(edit self, end: End) {
  @longest = max(@longest, end.size)
  match @halves.find_where(half => half.bounds.hold(end.spot)) {
    some(at) => @halves[at].ends.add(end)
    none => @own.push(end)
  }
}

// Returns the size of the longest track that ends within reach of the spot, or `at_least` if that's
// more.
pub fn Ends.longest_within_reach(self, spot: Spot, pace: Pace, at_least: Int = 0) -> Int {
  var most = at_least
  for end in @own {
    if end.size > most and pace.joins(end.spot, spot) { most = end.size }
  }

  // What's found in the more promising half usually saves searching the other.
  [a, b] = @halves else return most
  if a.ends.longest >= b.ends.longest {
    b.search(spot, pace, a.search(spot, pace, most))
  } else {
    a.search(spot, pace, b.search(spot, pace, most))
  }
}

fn Half.search(self, spot: Spot, pace: Pace, at_least: Int) -> Int {
  if @ends.longest <= at_least or not pace.may_join(@bounds, spot) { return at_least }
  @ends.longest_within_reach(spot, pace, at_least)
}
