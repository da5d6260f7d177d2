// Rule 5 of NOTES.md: in a region with a best fit, each position is a fit or stands in for one. And
// a patch that borders on a better one is no region, so it has no position.
import random
import ../models/slivers { almost_in_line, share_a_sliver }
import ../models/valleys {
  by_a_line, downhill_from, fits_among, is_a_fit, rows_of, with_round_numbers,
}
import ../positions { locate }
import ../rings { Point, Ring }
import ../sample_rings { are_near, at, ring, worst_miss }

test "a fit in a flat valley gives no position on its way to the bottom" {
  all = [
    ring(0.0, 0.0, [603.0], drop: 60.0),
    ring(100.0, 0.0, [504.34], drop: 60.0),
    ring(200.0, 0.0, [404.61], drop: 60.0),
  ]
  expect are_near(locate(all, 1.0), [at(600.2, 9.78), at(600.2, -9.78)], 0.01)
}

test "a wide patch that the beacons agree on is still one position" {
  // The robot is all but straight above the second beacon, whose ring is then a disc.
  all = [
    ring(0.0, 0.0, [300.0], drop: 0.0),
    ring(300.0, 0.0, [100.0], drop: 100.0),
    ring(600.0, 9.0, [300.0], drop: 0.0),
  ]
  expect locate(all, 1.0).size == 1
}

test "a fit that misses a ping has no stand-in on the slope of another, 90 m away" {
  all = [
    ring(0.1, -0.29, [684.09], drop: 10.0),
    ring(87.93, 30.31, [775.36], drop: 0.0),
    ring(239.92, 80.31, [937.08], drop: 10.0),
    ring(492.01, 165.18, [1201.38], drop: 10.0),
  ]
  expect are_near(locate(all, 1.0), [at(-664.077, -162.544)])
}

test "a fit that misses a ping by a centimetre keeps its own stand-in" {
  all = [
    ring(0.34, -0.31, [434.79], drop: 200.0),
    ring(111.83, 122.68, [551.15], drop: 5.0),
    ring(334.69, 368.76, [884.6], drop: 5.0),
    ring(454.75, 500.18, [1061.03], drop: 5.0),
    ring(624.73, 687.57, [1329.57], drop: 200.0),
  ]
  fit = at(-271.836, -273.763)
  expect worst_miss(all, fit) > 1.0 and locate(all, 1.0)[0].distance(fit) < 0.1
}

test "in a region with a best fit, each position is a fit or stands in for one" (seed: u32) {
  set_time_limit(120s)
  var rng = random.new(seed)
  for _ in 0..40 {
    for all in [
      with_round_numbers(edit rng),
      by_a_line(edit rng, 0.0),
      by_a_line(edit rng, 1.0),
      by_a_line(edit rng, 5.0),
    ] {
      rows = rows_of(all)
      listed = fits_among(rows)
      best = listed.filter(fit => fit.worst < 0.95)
      stand_ins = locate(all, 1.0).filter(point => {
        not is_a_fit(all, point)
          and downhill_from(point, rows).floor.north.abs() < 100.0  // The model's rows end there.
          and best.any(fit => share_a_sliver(all, fit.floor, point))
      })

      expect stand_ins.size <= listed.size - best.size
      expect stand_ins.all(point => downhill_from(point, rows).worst >= 0.95)
    }
  }
}

test "a good ping isn't left out by a second position at the end of a region" {
  all: List<Ring> = [
    ring(143.4, -0.4, [2248.302], drop: 5.0),
    ring(58.2, 1.6, [2332.752], drop: 5.0),
    ring(-489.1, -1.3, [2881.224], drop: 40.0),
    ring(58.2, 1.6, [2332.097], drop: 5.0),
  ]
  found = locate(each(all, all.reversed()), 5.0)
  expect not found.is_empty() and found.all(point => worst_miss(all, point) <= 5.0)
}

// Whether the ping agrees all along the straight line between two places.
fn agrees_along(ring: Ring, from: Point, to: Point) -> Bool {
  (east, north) = (to.east - from.east, to.north - from.north)
  toward = (ring.center.east - from.east) * east + (ring.center.north - from.north) * north
  share = (toward / (east * east + north * north)).clamp(0.0, 1.0)
  closest = at(from.east + share * east, from.north + share * north)
  [from, closest, to].all(point => ring.misfit(point).abs() <= 1.0)
}

test "no position leaves out a ping that it could gain without losing any on the way" (seed: u32) {
  set_time_limit(120s)
  var rng = random.new(seed)
  for _ in 0..5 {
    all = almost_in_line(edit rng, 2)
    found = locate(all, 1.0)
    for from in found {
      agreed = all.filter(ring => ring.misfit(from).abs() <= 1.0)
      for to in found {
        if all.count(ring => ring.misfit(to).abs() <= 1.0) > agreed.size {
          expect not agreed.all(ring => agrees_along(ring, from, to))
        }
      }
    }
  }
}
