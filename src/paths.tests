import ./models/marching { march }
import ./waters { DepthStep, SpeedStep, channel, depth_at, fjord, layered, water_of }

test "in uniform water the range is the speed times the time" {
  sea = water_of([(0.0, 1500.0), (30.0, 1500.0), (100.0, 1500.0)])
  (from, to) = each((90.0, 10.0), (0.0, 100.0), (50.0, 50.0), (50.0, 50.001), (0.0, 0.0))
  seconds = each(0.07, 2.0, 150.0)
  [path] = taking(sea, from, to, seconds) else panic("there's one path")
  expect path.range.is_near(1500.0 * seconds, 1e-4) and path.length.is_near(path.range, 1e-6)
}

// In a single gradient g, sound takes acosh(1 + (g r)^2 / (2 c1 c2)) / g to cover a range r.
test "one gradient gives the textbook's range, with or without a turn" {
  sea = water_of([(0.0, 1450.0), (500.0, 1550.0)])
  (range, turns) = each((80.5, 0), (700.0, 0), (3000.0, 1))
  seconds = (1.0 + (0.2 * range).powi(2) / (2.0 * 1454.0 * 1470.0)).acosh() / 0.2
  [path] = taking(sea, 100.0, 20.0, seconds) else panic("there's one path")
  expect path.range.is_near(range, 1e-4) and path.turns == turns
  expect (path.degrees > 0.0) == (turns == 1)
}

test "a path that would dip under the seabed or over the surface isn't found" {
  seconds = (1.0 + (0.2 * 3000.0).powi(2) / (2.0 * 1454.0 * 1470.0)).acosh() / 0.2
  deepest = taking(water_of([(0.0, 1450.0), (500.0, 1550.0)]), 100.0, 20.0, seconds)[0].deepest
  (bottom, count) = each((deepest + 0.01, 1), (deepest - 0.01, 0))
  rising = water_of([(0.0, 1450.0), (bottom, 1450.0 + 0.2 * bottom)])
  expect taking(rising, 100.0, 20.0, seconds).size == count
  falling = water_of([(0.0, 1450.0 + 0.2 * bottom), (bottom, 1450.0)])
  expect taking(falling, bottom - 100.0, bottom - 20.0, seconds).size == count
}

test "the last check rejects a path that leaves the water" {
  path = vertical(fjord(), 120.0, 0.0)
  expect path.stays_in(fjord())
  expect not Path { ..path, shallowest: -0.001 }.stays_in(fjord())
  expect not Path { ..path, deepest: each(120.001, F64.nan()) }.stays_in(fjord())
}

test "the last check rejects a path that takes another time" {
  path = vertical(fjord(), 120.0, 0.0)
  expect path.takes(path.seconds + each(-1e-6, 0.0, 1e-6))
  expect not path.takes(path.seconds + each(-3e-6, 3e-6, F64.nan()))
}

test "ranges within a centimetre of one that's kept are listed as one" {
  path = vertical(fjord(), 120.0, 0.0)
  found = [130.012, 130.0, 130.024, 130.006, 130.0].map(range => Path { ..path, range })
  expect distinct_ranges(found).map(kept => kept.range) == [130.0, 130.012, 130.024]
}

test "a robot in the fresh layer is in shadow beyond a certain range" {
  expect taking(fjord(), 118.0, 2.0, 0.5).size == 1
  expect taking(fjord(), 118.0, 2.0, 1.0).is_empty()
}

test "nothing is quicker than the vertical path" {
  path = vertical(fjord(), 118.0, 2.0)
  expect path.range == 116.0 and path.across == 0.0 and path.degrees == -90.0
  expect taking(fjord(), 118.0, 2.0, path.seconds - 1e-6).is_empty()
  expect taking(fjord(), 118.0, 2.0, path.seconds).map(each_path => each_path.across) == [0.0]
}

test "a sound channel has several paths, and its axis has a level one" {
  found = taking(channel(), 40.0, 40.0, 3.0)
  expect found.size > 5 and found.any(path => path.turns > 4)
  expect found.any(path => path.range.is_near(1460.0 * 3.0, range_resolution))

  // Ever flatter rays crowd in on the level path's range, and none that's distinct is skipped.
  expect found[1].range - found[0].range < 0.02
}

// A swing takes 2 k x and covers 2 k c sinh(x), where k adds up the inverses of the two gradients.
test "a path with many swings about a channel's axis has the textbook's range" {
  found = taking(channel(), 40.0, 40.0, 5.0)
  for swings in [5.0, 30.0, 150.0] {
    range = 7.0 * swings * 1460.0 * (5.0 / (7.0 * swings)).sinh()
    expect found.any(path => path.range.is_near(range, 0.01))
  }
}

test "a path that turns less than a micrometre into a layer arrives, when it's marched" {
  sea = layered([6, 0, 3, 4, 0, 0])
  path = taking(sea, 15.0, 15.0, 0.6).first_where(path => 20.0 < path.deepest < 20.000001)
    else panic("one just passes the sample at 20 m")
  marched = march(sea.samples, 15.0, path.degrees.to_radians(), 0.6) else panic("it's direct")
  expect marched.end.depth.is_near(15.0, 0.01) and marched.end.across.is_near(path.across, 0.01)
}

test "a path that skims up to the surface stays in the water, when it's marched" {
  sea = layered([6, 6, 0, 1, 0, 0])
  [path] = taking(sea, 22.5, 0.0, 2.7) else panic("there's one path")
  marched = march(sea.samples, 22.5, path.degrees.to_radians(), 2.7 - 1e-6) else panic("direct")
  expect marched.end.depth.is_near(0.0, 1e-5) and marched.end.across.is_near(path.across, 0.01)
}

type Tenths = Int where 1 <= it <= 30

test "every path that's found stays in the water and arrives, when it's marched" (
  speeds: [SpeedStep; 6],
  from: DepthStep,
  to: DepthStep,
  tenths: Tenths,
) {
  set_time_limit(120s)
  sea = layered(speeds)
  seconds = F64(tenths) / 10.0
  for path in taking(sea, depth_at(from), depth_at(to), seconds) {
    expect path.seconds.is_near(seconds, time_resolution)
    if path.degrees == 0.0 { continue }  // A march can't balance on an axis. See the tests above.

    // Stopping just short lets a path end on the surface or the seabed.
    marched = march(sea.samples, depth_at(from), path.degrees.to_radians(), path.seconds - 1e-6)
      else panic("the path left the water")
    expect marched.end.depth.is_near(depth_at(to), 0.01)
    expect marched.end.across.is_near(path.across, 0.01)
    expect marched.end.length.is_near(path.length, 0.01)
    expect marched.shallowest.is_near(path.shallowest, 0.01)
    expect marched.deepest.is_near(path.deepest, 0.01)
  }
}

type Launch = Int where -60 <= it <= 60

test "every marched ray that stays in the water is found" (
  speeds: [SpeedStep; 6],
  from: DepthStep,
  launch: Launch,
  tenths: Tenths,
) {
  set_time_limit(120s)
  sea = layered(speeds)
  seconds = F64(tenths) / 10.0
  marched = march(sea.samples, depth_at(from), (F64(launch) + 0.37) / 300.0, seconds) else return
  range = marched.end.across.hypot(marched.end.depth - depth_at(from))

  // Depths are kept to the millimetre, and the ray may have ended at its turn.
  found = [-0.001, 0.0, 0.001]
    .map(shift => marched.end.depth + shift)
    .filter(depth => sea.holds(depth))
    .flat_map(depth => taking(sea, depth_at(from), depth, seconds))
  expect found.any(path => path.range.is_near(range, 2.0 * range_resolution))
}

test "a ping in a finely sampled cast crosses each layer only a few times" {
  sea = water_of(List.filled_by(501, i => (F64(i), 1480.0 + 0.02 * F64(i))))
  [path] = taking(sea, 100.0, 50.0, 0.4540526) else panic("there's one path")
  expect path.across.is_near(600.0.hypot(300.0), 0.001)
  crossed = Arcs.trace.calls.sum(
    call => call.args.between.size + call.args.above.size + call.args.below.size
  )
  expect crossed < 20 * sea.samples.size
}
