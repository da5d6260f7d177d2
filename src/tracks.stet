// Follows the robot from fix to fix, and finds what all of the best tracks agree on. There may be
// exponentially many, so they're measured and never listed.
import ./ends { End, Ends }
import ./reach { Pace, Spot }
import ./rings { Point }

// A fix's time and positions.
pub data Stop { time: F64, points: List<Point> }

pub type State = settled | open | lost

// What the best tracks make of one fix. `ruled_out` has an item for each of its positions.
pub data Verdict { state: State, ruled_out: List<Bool> }

pub fn Stop.spot(self, at: Int) -> Spot {
  Spot { time: @time, east: @points[at].east, north: @points[at].north }
}

fn Stop.spots(self) -> List<Spot> { List.filled_by(@points.size, at => @spot(at)) }

pub fn judge(stops: [Stop], launch: Spot?, pace: Pace) -> List<Verdict> {
  ranks = ranks_in_best_tracks(stops, launch, pace)

  // Every best track takes one position of each rank, so they all take one that has no rival.
  sharing = count_each(ranks)
  ranks.map(row => {
    state: State = if row.any(item => item is some(rank) and sharing.get(rank) == 1) {
      :settled
    } else if row.all(item => item is none) {
      :lost
    } else {
      :open
    }

    Verdict { state, ruled_out: row.map(item => item is none) }
  })
}

fn count_each(ranks: [List<Int?>]) -> Map<Int, Int> {
  var counts = Map<Int, Int>()
  for row in ranks {
    for item in row {
      if item is some(rank) { counts.increment(rank) }
    }
  }

  counts
}

// For each position of each fix, returns where it comes in the best tracks that take it, counting
// from 1, or none if none does. It's the same in them all, or two could be spliced into a longer
// one.
fn ranks_in_best_tracks(stops: [Stop], launch: Spot?, pace: Pace) -> List<List<Int?>> {
  up_to = longest_tracks(stops, launch, pace)
  onward = longest_tracks(stops.reversed(), none, pace).reversed()
  var most = 0
  for row in up_to {
    for size in row { most = max(most, size) }
  }

  List.filled_by(stops.size, fix => List.filled_by(stops[fix].points.size, at => {
    rank = up_to[fix][at]
    if rank > 0 and rank + onward[fix][at] - 1 >= most { some(rank) } else { none }
  }))
}

// For each position of each fix, returns the size of the longest track that ends there. That's 0 if
// no track from the launch gets there.
fn longest_tracks(stops: [Stop], launch: Spot?, pace: Pace) -> List<List<Int>> {
  var earlier = Ends(stops.flat_map(stop => stop.spots()), pace), sizes = List<List<Int>>()
  for stop in stops {
    row = List.filled_by(stop.points.size, at => {
      spot = stop.spot(at)
      before = earlier.longest_within_reach(spot, pace)
      if before > 0 or can_start_at(spot, launch, pace) { before + 1 } else { 0 }
    })

    // These are added afterward, so that no track takes two positions from one fix.
    for at, size in row { earlier.add(End { spot: stop.spot(at), size }) }
    sizes.push(row)
  }

  sizes
}

fn can_start_at(spot: Spot, launch: Spot?, pace: Pace) -> Bool {
  pace.joins(launch else return true, spot)
}
