import random

// Whole numbers make many spots tie, lie on the bounds, and be exactly the reach apart.
test "the tree finds what trying every end does" (seed: u64) {
  var rng = random.new(seed)
  side = each(1, 6, 40)
  pace = Pace { top_speed: each(0.01, 1.0), tolerance: 0.5 }
  spots = List.filled_by(100, _ => Spot {
    time: F64(rng.below(20)),
    east: F64(rng.below(side)),
    north: F64(rng.below(side)),
  })

  // Some ends are at spots that the tree wasn't shaped for.
  var tree = Ends(spots[10..], pace), added = List<End>()
  for spot in spots {
    within_reach = added.filter(end => pace.joins(end.spot, spot))
    expect tree.longest_within_reach(spot, pace) == (within_reach.map(end => end.size).max() else 0)
    added.push(End { spot, size: rng.below(100) })
    tree.add(added[added.size - 1])
  }
}

test "spots that can't be told apart make one leaf" {
  pace = Pace { top_speed: 1.0, tolerance: 1.0 }
  expect Ends(List.filled(100, Spot { time: 1.0, east: 2.0, north: 3.0 }), pace).halves.is_empty()
}
