// Follows the robot from fix to fix, and finds what all of the best tracks agree on. There may be
// exponentially many, so they're measured and never listed.
part proofs/tracks

import ./ends { End, Ends }
import ./reach { Pace, Spot }
import ./rings { Point }

// A fix's time and positions.
pub data Stop { time: F64, points: List<Point> }

pub type State = settled | open | lost

// What the best tracks make of one fix. `ruled_out` has an item for each of its positions.
pub data Verdict { state: State, ruled_out: List<Bool> }

pub fn Stop.spot(self, at: Int) -> Spot {
  Spot { time: @time, east: @points[at].east, north: @points[at].north }
}

fn Stop.spots(self) -> List<Spot> { List.filled_by(@points.size, at => @spot(at)) }

// One position of one fix.
pub spec data Pick { fix: Int, at: Int }

pub spec data Track { picks: List<Pick> }

spec fn Pick.is_in(self, stops: [Stop]) -> Bool {
  0 <= @fix < stops.size and 0 <= @at < stops[@fix].points.size
}

spec fn Pick.spot(self, stops: [Stop]) -> Spot {
  require @is_in(stops)

  point = stops[@fix].points[@at]
  Spot { time: stops[@fix].time, east: point.east, north: point.north }
}

spec fn Pick.leads_to(self, next: Pick, stops: [Stop], pace: Pace) -> Bool {
  @is_in(stops)
    and next.is_in(stops)
    and @fix < next.fix
    and pace.joins(@spot(stops), next.spot(stops))
}

spec fn Track.is_valid(self, stops: [Stop], launch: Spot?, pace: Pace) -> Bool {
  first = @picks.first() else return true
  first.is_in(stops)
    and (if launch is some(start) { pace.joins(start, first.spot(stops)) })
    and every i in 1..@picks.size { @picks[i - 1].leads_to(@picks[i], stops, pace) }
}

spec fn Track.is_best(self, stops: [Stop], launch: Spot?, pace: Pace) -> Bool {
  @is_valid(stops, launch, pace) and every other: Track {
    if other.is_valid(stops, launch, pace) { other.picks.size <= @picks.size }
  }
}

spec fn all_best_take(pick: Pick, stops: [Stop], launch: Spot?, pace: Pace) -> Bool {
  every track: Track {
    if track.is_best(stops, launch, pace) { track.picks.has(pick) }
  }
}

// No best track takes a position that's ruled out, or one from a lost fix. They all take the same
// one from a settled fix.
pub spec fn is_no_guess(
  verdict: Verdict,
  fix: Int,
  stops: [Stop],
  launch: Spot?,
  pace: Pace,
) -> Bool {
  verdict.ruled_out.size == stops[fix].points.size
    and (every at, is_out in verdict.ruled_out {
      every track: Track {
        if track.is_best(stops, launch, pace) and track.picks.has(Pick { fix, at }) {
          not is_out and verdict.state != :lost
        }
      }
    })
    and if verdict.state == :settled {
      any at in 0..verdict.ruled_out.size { all_best_take(Pick { fix, at }, stops, launch, pace) }
    }
}

pub fn judge(stops: [Stop], launch: Spot?, pace: Pace) -> List<Verdict> {
  claim result.size == stops.size
  claim every fix, verdict in result { is_no_guess(verdict, fix, stops, launch, pace) }

  ranks = ranks_in_best_tracks(stops, launch, pace)

  // Every best track takes one position of each rank, so they all take one that has no rival.
  sharing = count_each(ranks)
  prove every fix, row in ranks {
    every at, item in row {
      if item is some(rank) and sharing.get(rank) == 1 {
        all_best_take(Pick { fix, at }, stops, launch, pace)
      }
    }
  } by {
    prove every track: Track {
      if track.is_best(stops, launch, pace) { track.picks.has(Pick { fix, at }) }
    } by {
      all_take_the_unrivalled(track, Pick { fix, at }, ranks, sharing)
    }
  }

  ranks.map(row => {
    state: State = if row.any(item => item is some(rank) and sharing.get(rank) == 1) {
      :settled
    } else if row.all(item => item is none) {
      :lost
    } else {
      :open
    }

    Verdict { state, ruled_out: row.map(item => item is none) }
  })
}

fn count_each(ranks: [List<Int?>]) -> Map<Int, Int> {
  claim show_rivals(result, ranks, ranks.size, 0)

  var counts = Map<Int, Int>()
  for fix, row in ranks {
    for at, item in row {
      invariant show_rivals(counts, ranks, fix, at)

      if item is some(rank) { counts.increment(rank) }
    }
  }

  counts
}

// For each position of each fix, returns where it comes in the best tracks that take it, counting
// from 1, or none if none does. It's the same in them all, or two could be spliced into a longer
// one.
fn ranks_in_best_tracks(stops: [Stop], launch: Spot?, pace: Pace) -> List<List<Int?>> {
  claim result.size == stops.size and is_shaped(result, stops)
  claim every track: Track {
    if track.is_best(stops, launch, pace) { track.has_every_rank(result) }
  }

  up_to = longest_tracks(stops, launch, pace)
  backward = longest_tracks(stops.reversed(), none, pace)
  onward = backward.reversed()
  proof reversed_sizes_count_down(backward, stops, pace)
  most = up_to.map(row => row.max() else 0).max() else 0

  prove every track: Track {
    if track.is_best(stops, launch, pace) {
      most <= track.picks.size and every i, pick in track.picks {
        size_at(up_to, pick) == i + 1 and size_at(onward, pick) >= track.picks.size - i
      }
    }
  } by {
    prove every fix, row in up_to {
      every at, size in row {
        if size > 0 { size <= track.picks.size }
      }
    } by {
      some_track_ends_at(Pick { fix, at }, up_to, stops, launch, pace)
    }

    prove every i, pick in track.picks {
      size_at(up_to, pick) == i + 1 and size_at(onward, pick) >= track.picks.size - i
    } by {
      sizes_cover_the_way_on(track, i, up_to, onward, stops, launch, pace)
    }
  }

  List.filled_by(stops.size, fix => List.filled_by(stops[fix].points.size, at => {
    rank = up_to[fix][at]
    if rank > 0 and rank + onward[fix][at] - 1 >= most { some(rank) } else { none }
  }))
}

// For each position of each fix, returns the size of the longest track that ends there. That's 0 if
// no track from the launch gets there.
fn longest_tracks(stops: [Stop], launch: Spot?, pace: Pace) -> List<List<Int>> {
  claim result.size == stops.size and are_sizes(result, stops, launch, pace)

  var earlier = Ends(stops.flat_map(stop => stop.spots()), pace), sizes = List<List<Int>>()
  for fix, stop in stops {
    invariant sizes.size == fix and are_sizes(sizes, stops, launch, pace)
    invariant has_the_ends(earlier, sizes, stops, fix, 0)

    row = List.filled_by(stop.points.size, at => {
      spot = stop.spot(at)
      before = earlier.longest_within_reach(spot, pace)
      if before > 0 or can_start_at(spot, launch, pace) { before + 1 } else { 0 }
    })

    prove every at, size in row {
      is_size_for(size, Pick { fix, at }, sizes, stops, launch, pace)
    }

    sizes.push(row)

    // These are added afterward, so that no track takes two positions from one fix.
    for at, size in sizes[fix] {
      invariant has_the_ends(earlier, sizes, stops, fix, at)

      earlier.add(End { spot: stop.spot(at), size })
    }
  }

  sizes
}

fn can_start_at(spot: Spot, launch: Spot?, pace: Pace) -> Bool {
  pace.joins(launch else return true, spot)
}
