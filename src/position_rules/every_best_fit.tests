// Rule 4 of NOTES.md: every best fit has a position, even where a region holds several.
import random
import ../models/valleys { by_a_line, fits_among, rows_of }
import ../positions { locate }
import ../rings { Point, Ring }
import ../sample_rings { are_near, at, ring }

test "a second best fit stays, though the ridge beside it is only 20 cm away" {
  all = [
    ring(254.27951, 0.525133, [254.190172], drop: 0.0),
    ring(471.487752, -0.56239, [472.743263], drop: 25.0),
    ring(650.206569, -0.747419, [651.756441], drop: 50.0),
    ring(859.615382, 0.386616, [859.827506], drop: 25.0),
  ]
  expect are_near(locate(all, 1.0), [at(0.153, 11.651), at(0.028, -4.595)], 0.01)
}

test "both best fits are found in a region that runs all the way round a beacon" {
  all = [
    ring(0.828, 1.382, [50.988], drop: 50.0),
    ring(2.707, 1.496, [49.479], drop: 50.0),
    ring(2.546, 2.677, [49.468], drop: 50.0),
    ring(1.417, 1.07, [2.895], drop: 0.0),
    ring(1.363, 1.639, [3.031], drop: 0.0),
  ]
  expect are_near(locate(all, 1.0), [at(4.34, 1.62), at(-1.46, 1.97)], 0.05)
}

// Expects a position at each least-squares fit of the chosen ranges that every ping agrees with,
// unless another of a ping's ranges is as near there. The margins allow for the height of a row.
fn expect_every_best_fit(found: [Point], all: [Ring], chosen: [Ring]) {
  for fit in fits_among(rows_of(chosen)) {
    near_ranges = List.filled_by(all.size, i => all[i].ranges.count(range => {
      (range - all[i].distance(fit.floor)).abs() < chosen[i].misfit(fit.floor).abs() + 0.1
    }))

    if fit.worst < 0.95 and near_ranges.all(count => count == 1) {
      expect found.any(point => point.distance(fit.floor) <= 1.25)
    }
  }
}

test "every best fit near a line of beacons has a position" (seed: u32) {
  set_time_limit(120s)
  var rng = random.new(seed)
  for _ in 0..50 {
    all = by_a_line(edit rng, 1.0)
    expect_every_best_fit(locate(all, 1.0), all, all)
  }
}

test "every best fit has a position, whichever of their close paths the pings took" (seed: u32) {
  set_time_limit(120s)
  var rng = random.new(seed)
  all = by_a_line(edit rng, each(0.0, 20.0)).map(ring => {
    Ring { ..ring, ranges: [ring.ranges[0], ring.ranges[0] + 2.0 * rng.float()] }
  })

  found = locate(all, 1.0)
  for choice in 0..1 << all.size {
    chosen =
      List.filled_by(all.size, i => Ring { ..all[i], ranges: [all[i].ranges[(choice >> i) % 2]] })
    expect_every_best_fit(found, all, chosen)
  }
}
