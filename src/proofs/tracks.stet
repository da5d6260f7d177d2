// Why the sizes of the longest tracks to and from each position say what the best tracks take.
part of tracks

spec fn is_shaped<T: Exact>(rows: [List<T>], stops: [Stop]) -> Bool {
  rows.size <= stops.size and every fix, row in rows { row.size == stops[fix].points.size }
}

// The size that's listed for a position, or 0 if there's no such position.
spec fn size_at(sizes: [List<Int>], pick: Pick) -> Int {
  if 0 <= pick.fix < sizes.size and 0 <= pick.at < sizes[pick.fix].size {
    sizes[pick.fix][pick.at]
  } else {
    0
  }
}

// `size` is one more than the greatest that's listed for a position that leads here. If there's
// none, it says whether a track can start here.
spec fn is_size_for(
  size: Int,
  pick: Pick,
  sizes: [List<Int>],
  stops: [Stop],
  launch: Spot?,
  pace: Pace,
) -> Bool {
  can_start = can_start_at(pick.spot(stops), launch, pace)
  size >= (if can_start { 1 } else { 0 })
    and (every from: Pick {
      if from.leads_to(pick, stops, pace) and size_at(sizes, from) > 0 {
        size > size_at(sizes, from)
      }
    })
    and (size != 1 or can_start)
    and (size <= 1 or any from: Pick {
      from.leads_to(pick, stops, pace) and size_at(sizes, from) == size - 1
    })
}

spec fn are_sizes(sizes: [List<Int>], stops: [Stop], launch: Spot?, pace: Pace) -> Bool {
  is_shaped(sizes, stops) and every pick: Pick {
    if pick.is_in(stops) and pick.fix < sizes.size {
      is_size_for(size_at(sizes, pick), pick, sizes, stops, launch, pace)
    }
  }
}

// The tree has an end for each position that's listed, and no other.
spec fn has_the_ends(tree: Ends, sizes: [List<Int>], stops: [Stop], fix: Int, at: Int) -> Bool {
  (every pick: Pick {
    if pick.is_before(fix, at, stops) { tree.has(end_at(pick, sizes, stops)) }
  })
    and every end: End {
      if tree.has(end) {
        any pick: Pick {
          pick.is_before(fix, at, stops) and identical(end, end_at(pick, sizes, stops))
        }
      }
    }
}

spec fn Pick.is_before(self, fix: Int, at: Int, stops: [Stop]) -> Bool {
  @is_in(stops) and @comes_before(fix, at)
}

spec fn end_at(pick: Pick, sizes: [List<Int>], stops: [Stop]) -> End {
  End { spot: pick.spot(stops), size: size_at(sizes, pick) }
}

// Each step of a track lowers the size that's listed, which is never below 1.
spec fn count_down(sizes: [List<Int>], stops: [Stop], pace: Pace) -> Bool {
  (every pick: Pick {
    if pick.is_in(stops) { size_at(sizes, pick) >= 1 }
  })
    and every from: Pick {
      every to: Pick {
        if from.leads_to(to, stops, pace) { size_at(sizes, from) > size_at(sizes, to) }
      }
    }
}

proof fn reversed_sizes_count_down(sizes: [List<Int>], stops: [Stop], pace: Pace) {
  require sizes.size == stops.size, are_sizes(sizes, stops.reversed(), none, pace)
  claim count_down(sizes.reversed(), stops, pace)

  prove every pick: Pick {
    if pick.is_in(stops) {
      pick.mirrored(stops).is_in(stops.reversed())
        and identical(pick.mirrored(stops).spot(stops.reversed()), pick.spot(stops))
        and size_at(sizes.reversed(), pick) == size_at(sizes, pick.mirrored(stops))
        and size_at(sizes.reversed(), pick) >= 1
    }
  } by {
    prove pick.mirrored(stops).is_in(stops.reversed())
  }

  prove every from: Pick {
    every to: Pick {
      if from.leads_to(to, stops, pace) {
        size_at(sizes.reversed(), from) > size_at(sizes.reversed(), to)
      }
    }
  } by {
    reach.joins_both_ways(pace, from.spot(stops), to.spot(stops))
    prove to.mirrored(stops).leads_to(from.mirrored(stops), stops.reversed(), pace)
  }
}

// The same position, if the fixes are reversed.
spec fn Pick.mirrored(self, stops: [Stop]) -> Pick { Pick { fix: stops.size - 1 - @fix, at: @at } }

proof fn some_track_ends_at(
  pick: Pick,
  sizes: [List<Int>],
  stops: [Stop],
  launch: Spot?,
  pace: Pace,
) {
  require are_sizes(sizes, stops, launch, pace), size_at(sizes, pick) > 0
  claim any track: Track {
    track.is_valid(stops, launch, pace)
      and track.picks.size == size_at(sizes, pick)
      and track.picks[track.picks.size - 1] == pick
  }

  decreases size_at(sizes, pick)

  if size_at(sizes, pick) == 1 {
    prove Track { picks: [pick] }.is_valid(stops, launch, pace)
  } else {
    prove every from: Pick {
      if from.leads_to(pick, stops, pace) and size_at(sizes, from) == size_at(sizes, pick) - 1 {
        any track: Track {
          track.is_valid(stops, launch, pace)
            and track.picks.size == size_at(sizes, pick)
            and track.picks[track.picks.size - 1] == pick
        }
      }
    } by {
      some_track_ends_at(from, sizes, stops, launch, pace)
      prove every track: Track {
        if track.is_valid(stops, launch, pace) and track.picks.last() == from {
          Track { picks: track.picks + [pick] }.is_valid(stops, launch, pace)
        }
      }
    }
  }
}

proof fn sizes_cover_the_way_there(
  track: Track,
  i: Int,
  sizes: [List<Int>],
  stops: [Stop],
  launch: Spot?,
  pace: Pace,
) {
  require sizes.size == stops.size, are_sizes(sizes, stops, launch, pace)
  require track.is_valid(stops, launch, pace), 0 <= i < track.picks.size
  claim size_at(sizes, track.picks[i]) >= i + 1
  decreases i

  if i > 0 {
    sizes_cover_the_way_there(track, i - 1, sizes, stops, launch, pace)
  }
}

proof fn sizes_cover_the_way_on(
  track: Track,
  i: Int,
  up_to: [List<Int>],
  onward: [List<Int>],
  stops: [Stop],
  launch: Spot?,
  pace: Pace,
) {
  require up_to.size == stops.size,
    are_sizes(up_to, stops, launch, pace),
    count_down(onward, stops, pace)
  require track.is_best(stops, launch, pace), 0 <= i < track.picks.size
  claim size_at(up_to, track.picks[i]) == i + 1
  claim size_at(onward, track.picks[i]) >= track.picks.size - i
  decreases track.picks.size - i

  sizes_cover_the_way_there(track, i, up_to, stops, launch, pace)
  if i + 1 < track.picks.size {
    sizes_cover_the_way_on(track, i + 1, up_to, onward, stops, launch, pace)
  } else {
    some_track_ends_at(track.picks[i], up_to, stops, launch, pace)
  }
}

spec fn rank_at(ranks: [List<Int?>], pick: Pick) -> Int? {
  if 0 <= pick.fix < ranks.size and 0 <= pick.at < ranks[pick.fix].size {
    ranks[pick.fix][pick.at]
  } else {
    none
  }
}

// Each of the track's positions has its own place in it as its rank, and there are no other ranks.
spec fn Track.has_every_rank(self, ranks: [List<Int?>]) -> Bool {
  (every i, pick in @picks { rank_at(ranks, pick) is some(rank) and rank == i + 1 })
    and every pick: Pick {
      if rank_at(ranks, pick) is some(rank) { 1 <= rank <= @picks.size }
    }
}

// Of the positions before this one, no two share a rank whose count is 1.
spec fn show_rivals(counts: Map<Int, Int>, ranks: [List<Int?>], fix: Int, at: Int) -> Bool {
  (every _, count in counts { count >= 1 }) and every pick: Pick {
    if pick.comes_before(fix, at) and rank_at(ranks, pick) is some(rank) {
      counts.has(rank) and every other: Pick {
        if other.comes_before(fix, at) and other != pick and rank_at(ranks, other) == rank {
          counts.get(rank) != 1
        }
      }
    }
  }
}

spec fn Pick.comes_before(self, fix: Int, at: Int) -> Bool {
  @fix < fix or (@fix == fix and @at < at)
}

proof fn all_take_the_unrivalled(
  track: Track,
  pick: Pick,
  ranks: [List<Int?>],
  counts: Map<Int, Int>,
) {
  require track.has_every_rank(ranks), show_rivals(counts, ranks, ranks.size, 0)
  claim if rank_at(ranks, pick) is some(rank) and counts.get(rank) == 1 { track.picks.has(pick) }

  if rank_at(ranks, pick) is some(rank) { prove rank_at(ranks, track.picks[rank - 1]) == rank }
}
