// Finds the longest track that a position can extend, without trying every earlier position.
//
// Looking back through the latest fixes wouldn't do. If `top_speed` is too low, or a mirror image
// is far off, nothing may be within reach for hours.
import ./reach { Bounds, Pace, Spot }

// Where a track ends, and how many positions it takes.
pub data End { spot: Spot, size: Int }

// A k-d tree over the map and time. An end is kept in the half whose bounds hold it, or else in
// `own`.
pub type Ends { longest: Int = 0, own: List<End> = [], halves: List<Half> = [] }
  claim @halves.size == 0 or @halves.size == 2
  claim every end: End {
    if @has(end) { end.size <= @longest }
  }

type Half { bounds: Bounds, ends: Ends }
  claim every end: End {
    if @ends.has(end) { @bounds.hold(end.spot) }
  }

pub spec fn Ends.has(self, end: End) -> Bool {
  (any own in @own { identical(own, end) })
    or (@halves.size == 2 and (@halves[0].ends.has(end) or @halves[1].ends.has(end)))
}

pub spec fn Ends.has_none_longer(self, size: Int, spot: Spot, pace: Pace) -> Bool {
  every end: End {
    if @has(end) and pace.joins(end.spot, spot) { end.size <= size }
  }
}

pub spec fn Ends.has_one_of(self, size: Int, spot: Spot, pace: Pace) -> Bool {
  any end: End {
    @has(end) and pace.joins(end.spot, spot) and end.size == size
  }
}

const spots_in_a_leaf = 16

// Returns an empty tree, shaped for ends at these spots. Its shape only affects its speed.
pub fn Ends.new(spots: [Spot], pace: Pace) -> Ends {
  claim every end: End { not result.has(end) }

  if spots.size <= spots_in_a_leaf { return Ends {} }
  (lower, upper) = halved(spots, pace)
  if lower.is_empty() or upper.is_empty() { return Ends {} }
  Ends {
    halves: [
      Half { bounds: Bounds.around(lower), ends: Ends(lower, pace) },
      Half { bounds: Bounds.around(upper), ends: Ends(upper, pace) },
    ],
  }
}

// Cuts across the middle of the spots' longest side.
fn halved(spots: [Spot], pace: Pace) -> (List<Spot>, List<Spot>) {
  bounds = Bounds.around(spots)
  (low, high) = (in_metres(bounds.low, pace), in_metres(bounds.high, pace))
  var axis = 0
  for other in 1..3 {
    if high[other] - low[other] > high[axis] - low[axis] { axis = other }
  }

  middle = (low[axis] + high[axis]) / 2.0
  (
    spots.filter(spot => in_metres(spot, pace)[axis] < middle),
    spots.filter(spot => in_metres(spot, pace)[axis] >= middle),
  )
}

fn in_metres(spot: Spot, pace: Pace) -> [F64; 3] {
  [spot.time * pace.top_speed, spot.east, spot.north]
}

pub fn Ends.add(edit self, end: End) {
  claim every other: End {
    @has(other) == ((old self).has(other) or identical(other, end))
  }

  @longest = max(@longest, end.size)
  match @halves.find_where(half => half.bounds.hold(end.spot)) {
    some(at) => @halves[at].ends.add(end)
    none => @own.push(end)
  }
}

// Returns the size of the longest track that ends within reach of the spot, or `at_least` if that's
// more.
pub fn Ends.longest_within_reach(self, spot: Spot, pace: Pace, at_least: Int = 0) -> Int {
  claim result >= at_least and @has_none_longer(result, spot, pace)
  claim result == at_least or @has_one_of(result, spot, pace)

  var most = at_least
  for end in @own {
    if end.size > most and pace.joins(end.spot, spot) { most = end.size }
  }

  if @halves.is_empty() { return most }
  prove every half in @halves {
    every end: End {
      if half.ends.has(end) and pace.joins(end.spot, spot) { pace.may_join(half.bounds, spot) }
    }
  } by {
    reach.bounds_miss_nothing(pace, half.bounds, end.spot, spot)
  }

  // What's found in the more promising half usually saves searching the other.
  order = if @halves[0].ends.longest >= @halves[1].ends.longest { [0, 1] } else { [1, 0] }
  for i, at in order {
    invariant most >= at_least and (most == at_least or @has_one_of(most, spot, pace))
    invariant every end in @own {
      if pace.joins(end.spot, spot) { end.size <= most }
    }

    invariant i < 1 or @halves[order[0]].ends.has_none_longer(most, spot, pace)
    invariant i < 2 or @halves[order[1]].ends.has_none_longer(most, spot, pace)

    half = @halves[at]
    if half.ends.longest > most and pace.may_join(half.bounds, spot) {
      most = half.ends.longest_within_reach(spot, pace, most)
    }
  }

  most
}
