import ./models/marching { march }
import ./paths
import ./waters { DepthStep, SpeedStep, channel, depth_at, fjord, layered, water_of }

test "uniform water and a channel's axis have no shadows" {
  sea = water_of([(0.0, 1500.0), (100.0, 1500.0)])
  expect between(sea, 100.0, each(0.0, 99.999, 100.0), 1e7).is_empty()
  expect between(channel(), 40.0, 40.0, 1e7).is_empty()
}

// In one gradient, rays are circles around the height at which the speed would be 0. This is how
// far across the map one goes from a depth to the seabed that it grazes, at 120 m and 1474 m/s.
fn grazing_distance(depth: F64) -> F64 {
  radius = 1474.0 / 0.2
  (radius.powi(2) - (radius - (120.0 - depth)).powi(2)).sqrt()
}

test "a shadow begins where the ray that grazes the seabed arrives" {
  sea = water_of([(0.0, 1450.0), (120.0, 1474.0)])
  edge = grazing_distance(100.0) + grazing_distance(20.0)
  [shadow] = between(sea, 100.0, 20.0, 5000.0) else panic("there's one shadow")
  expect shadow.from.is_near(edge, 0.05) and shadow.to == 5000.0
  expect between(sea, 100.0, 20.0, edge - 1.0).is_empty()

  // A shadow that's 5 cm wide is listed, and a narrower one isn't.
  expect between(sea, 100.0, 20.0, edge + 0.06).size == 1
  expect between(sea, 100.0, 20.0, edge + 0.04).is_empty()
}

// Such a cast has a band of rays for each metre, and the sieve has to keep all that light the map.
test "a speed at every metre of one gradient gives the same shadow, however wide the map" {
  sea = water_of(List.filled_by(121, i => (F64(i), 1450.0 + 0.2 * F64(i))))
  (from, to) = each((100.0, 20.0), (31.0, 97.0), (110.0, 112.0), (60.5, 60.5))
  edge = grazing_distance(from) + grazing_distance(to)
  [shadow] = between(sea, from, to, each(1.1, 3.0) * edge) else panic("there's one shadow")
  expect shadow.from.is_near(edge, 0.05)
  expect between(sea, from, to, each(0.6, 0.99) * edge).is_empty()
}

test "a finely sampled channel has the shadows of the same water in three layers" {
  samples = channel().samples
  fine = water_of(List.filled_by(51, i => {
    depth = 2.0 * F64(i)
    below = samples[1..].count(sample => sample.depth < depth) + 1
    (upper, lower) = (samples[below - 1], samples[below])
    gradient = (lower.speed - upper.speed) / (lower.depth - upper.depth)
    (depth, upper.speed + gradient * (depth - upper.depth))
  }))

  (from, to) = each((95.0, 20.0), (60.0, 5.0), (90.0, 85.0))
  (found, expected) = (between(fine, from, to, 6000.0), between(channel(), from, to, 6000.0))
  expect found.size == expected.size and not found.is_empty()
  for i, shadow in found {
    expect shadow.from.is_near(expected[i].from, 0.12) and shadow.to.is_near(expected[i].to, 0.12)
  }
}

test "a channel lights distant zones, with shadows between them" {
  found = between(channel(), 95.0, 20.0, 6000.0)
  expect found.size >= 2 and found[0].to < found[1].from
}

test "a zone that's dozens of swings along a channel is lit too" {
  sea = channel()
  found = between(sea, 95.0, 20.0, 100_000.0)
  arrivals = paths.taking(sea, 95.0, 20.0, 60.0)
  expect arrivals.any(path => path.turns > 50)
  expect arrivals.all(path => not found.any(shadow => shadow.from < path.across < shadow.to))
}

test "lighting splits, trims and removes shadows" {
  var darkness = Darkness { shadows: [Shadow { from: 0.0, to: 100.0 }], resolution: 0.05 }
  for (from, to) in [(10.0, 20.0), (30.0, 40.0), (50.0, 60.0), (15.0, 55.0), (90.0, 200.0)] {
    darkness.light(from, to)
  }

  expect darkness.shadows == [Shadow { from: 0.0, to: 10.0 }, Shadow { from: 60.0, to: 90.0 }]
}

type Tenths = Int where 1 <= it <= 25

test "no path ends in a shadow" (
  speeds: [SpeedStep; 6],
  from: DepthStep,
  to: DepthStep,
  tenths: Tenths,
) {
  set_time_limit(120s)
  sea = layered(speeds)
  found = between(sea, depth_at(from), depth_at(to), 4000.0)
  for path in paths.taking(sea, depth_at(from), depth_at(to), F64(tenths) / 10.0) {
    expect not found.any(shadow => shadow.from + 0.05 < path.across < shadow.to - 0.05)
  }
}

test "the slowest direct path ends at the edge of the shadow, when it is marched" {
  sea = fjord()
  [shadow] = between(sea, 118.0, 6.0, 3000.0) else panic("there's one shadow")
  var lit = 0.1, dark = 2.0
  for _ in 0..30 {
    seconds = (lit + dark) / 2.0
    if paths.taking(sea, 118.0, 6.0, seconds).is_empty() { dark = seconds } else { lit = seconds }
  }

  last = paths.taking(sea, 118.0, 6.0, lit - 1e-4)[0]
  marched =
    march(sea.samples, 118.0, last.degrees.to_radians(), last.seconds) else panic("it's direct")
  expect marched.end.across.is_near(shadow.from, 0.2)
}

type Hundreds = Int where 1 <= it <= 20

test "a place that's clear of the shadows has a path to near it" (
  speeds: [SpeedStep; 6],
  from: DepthStep,
  to: DepthStep,
  hundreds: Hundreds,
) {
  set_time_limit(120s)
  sea = layered(speeds)
  across = 100.0 * F64(hundreds)
  found = between(sea, depth_at(from), depth_at(to), 4000.0)
  if found.any(shadow => shadow.from - 10.0 < across < shadow.to + 10.0) { return }

  // Try a time for about every 5 m, from quicker than any path in this water to slower than any.
  range = across.hypot(depth_at(from) - depth_at(to))
  var seconds = range / 1510.0, is_reached = false
  while seconds < (range + 10.0) / 1400.0 and not is_reached {
    is_reached = paths.taking(sea, depth_at(from), depth_at(to), seconds)
      .any(path => path.across.is_near(across, 10.0))
    seconds += 0.003
  }

  expect is_reached
}
