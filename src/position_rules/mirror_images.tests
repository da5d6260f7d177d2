// Rule 4 of NOTES.md: beacons in a line give each position's mirror image.
import random
import ../models/valleys { by_a_line }
import ../positions { locate }
import ../rings { Ring }
import ../sample_rings { are_near, at, heard, ring, worst_miss }

test "beacons in a line give a position and its mirror image" {
  line = [at(0.0, 0.0), at(400.0, 0.0), at(150.0, 0.0), at(900.0, 0.0)]
  north = each(0.6, 5.0, 90.0)
  found = locate(line[..each(2..5)].map(center => heard(center, at(120.0, north))), 1.0)
  expect are_near(found, [at(120.0, north), at(120.0, -north)])
}

test "beacons almost in a line give both, with the better fit first" {
  robot = at(120.0, -90.0)
  found = locate([at(0.0, 0.0), at(400.0, 0.0), at(200.0, 0.8)].map(c => heard(c, robot)), 1.0)
  expect are_near(found, [robot, at(120.0, 90.0)], 1.0) and found[0].distance(robot) < 0.001
}

test "an echo doesn't draw a position over to its mirror image" {
  all = [
    ring(-240.0, -0.146, [456.228], drop: 10.0),
    ring(-240.0, -0.146, [456.651], drop: 10.0),
    ring(-180.0, 0.031, [397.203], drop: 30.0),
    ring(-180.0, 0.031, [397.635], drop: 30.0),
  ]
  found = locate(all, 0.1)
  expect found.size == 4 and found.any(point => worst_miss([all[0], all[2]], point) <= 0.1)
}

test "a position has its mirror image across a line of beacons at very different depths" {
  all = [
    ring(0.0, 0.0, [696.156], drop: 5.0),
    ring(128.0, 0.0, [848.514], drop: 200.0),
    ring(318.0, 0.0, [1034.717], drop: 200.0),
    ring(382.0, 0.0, [1097.62], drop: 200.0),
    ring(485.0, 0.0, [1197.34], drop: 200.0),
  ]
  found = locate(all, 1.0)
  expect found.size > 1 and are_near(found, found.map(point => at(point.east, -point.north)))
}

test "with beacons exactly in line, every position has its mirror image" (seed: u32) {
  set_time_limit(120s)
  var rng = random.new(seed)
  for _ in 0..30 {
    // The line runs any way across a map in UTM coordinates. The echo makes many fits miss a ping.
    (origin, angle) = (at(350_000.0, 6_780_000.0), 7.0 * rng.float())
    (east, north) = (angle.cos(), angle.sin())
    good = by_a_line(edit rng, 0.0)
    echo = Ring { ..good[1], ranges: [good[1].ranges[0] + 1.5 * rng.float()] }
    all = (good + [echo]).map(ring => Ring {
      ..ring,
      center: at(origin.east + east * ring.center.east, origin.north + north * ring.center.east),
    })

    // A beacon that's off the line doesn't count if it disagrees.
    stray = Ring { center: at(origin.east + 5000.0, origin.north), drop: 0.0, ranges: [10.0] }
    found = locate(all + [stray], 1.0)
    for point in found {
      aside = (point.north - origin.north) * east - (point.east - origin.east) * north
      image = at(point.east + 2.0 * aside * north, point.north - 2.0 * aside * east)
      expect found.any(other => other.distance(image) <= 1.0)
    }
  }
}
