fn at(east: F64, north: F64) -> Point { Point { east, north } }

// The ring of a beacon that's 60 m deeper than the robot, with a range that's `error` too long.
fn heard(center: Point, robot: Point, error: F64 = 0.0) -> Ring {
  Ring { center, drop: 60.0, ranges: [center.distance(robot).hypot(60.0) + error] }
}

fn are_near(found: [Point], expected: [Point], within: F64 = 0.001) -> Bool {
  found.size == expected.size
    and expected.all(point => found.any(other => other.distance(point) <= within))
}

const corners: List<Point> = [at(0.0, 0.0), at(400.0, 0.0), at(0.0, 400.0), at(400.0, 400.0)]

test "three beacons give one position, even straight above one of them" {
  robot = each(at(120.0, 90.0), at(-700.0, 30.0), at(200.0, 0.0), at(0.0, 0.0))
  expect are_near(locate(corners[..3].map(center => heard(center, robot)), 1.0), [robot])
}

test "beacons in a line give a position and its mirror image" {
  line = [at(0.0, 0.0), at(400.0, 0.0), at(150.0, 0.0), at(900.0, 0.0)]
  north = each(0.6, 5.0, 90.0)
  found = locate(line[..each(2..5)].map(center => heard(center, at(120.0, north))), 1.0)
  expect are_near(found, [at(120.0, north), at(120.0, -north)])
}

test "beacons almost in a line give both, with the better fit first" {
  robot = at(120.0, -90.0)
  found = locate([at(0.0, 0.0), at(400.0, 0.0), at(200.0, 0.8)].map(c => heard(c, robot)), 1.0)
  expect are_near(found, [robot, at(120.0, 90.0)], 1.0) and found[0].distance(robot) < 0.001
}

test "a robot on the baseline has one position, even if the rings just miss" {
  robot = at(120.0, 0.0)
  error = each(0.0, -0.9)
  found = locate(corners[..2].map(center => heard(center, robot, error)), 1.0)
  expect are_near(found, [robot], 0.2)
}

test "a fourth beacon outvotes a bad range, and three can't tell which is bad" {
  robot = at(80.0, 200.0)  // This is well away from every baseline.
  var all = corners.map(center => heard(center, robot))
  all[each(0..3)].ranges[0] += 30.0
  expect are_near(locate(all, 1.0), [robot])
  tied = locate(all[..3], 1.0)
  expect tied.size == 6 and tied.any(point => point.distance(robot) < 0.001)
}

test "a bad range that happens to suit two good ones gives a second position" {
  robot = at(120.0, 90.0)
  var all = corners.map(center => heard(center, robot))
  all[1].ranges[0] += 30.0  // This suits the mirror image across the diagonal.
  expect are_near(locate(all, 1.0), [robot, at(96.049, 114.344)])
}

test "a position needs only one of a beacon's pings" {
  robot = at(25.0, 0.0)
  all = [(0.0, 25.0, 0.1), (0.0, 25.0, 0.0), (-450.0, 25.0, 0.1), (475.0, 0.0, 0.0)].map(
    ((east, north, error)) => heard(at(east, north), robot, error)
  )
  expect are_near(locate(all, 1.0), [robot, at(26.3, 45.5)], 0.2)
}

test "a beacon's echoes have one vote" {
  robot = at(120.0, 90.0)
  echo = heard(corners[0], robot, 40.0)
  all = corners[..3].map(center => heard(center, robot)) + [echo, echo, echo]
  expect are_near(locate(all, 1.0), [robot])
}

test "each of a ping's ranges is tried" {
  robot = at(120.0, 90.0)
  var all = corners[..3].map(center => heard(center, robot))
  all[0].ranges.insert(0, all[0].ranges[0] - 20.0)
  expect are_near(locate(all, 1.0), [robot])
  expect locate(all[..2], 1.0).size == 4
}

test "there's no position without two separate beacons that agree" {
  robot = at(120.0, 0.0)
  one = heard(corners[0], robot)
  expect locate([], 1.0).is_empty() and locate([one], 1.0).is_empty()
  expect locate([one, one], 1.0).is_empty()
  expect locate([one, heard(corners[1], robot, -5.0)], 1.0).is_empty()
}

type Step = Int where -20 <= it <= 20
type Noise = Int where -9 <= it <= 9

fn on_grid(steps: (Step, Step)) -> Point { at(25.0 * F64(steps.0), 25.0 * F64(steps.1)) }

test "with exact ranges the robot's position is always reported" (
  beacons: [(Step, Step); 4],
  steps: (Step, Step),
) {
  robot = on_grid(steps)
  all = beacons[..each(2..5)].map(beacon => heard(on_grid(beacon), robot))
  if all.all(ring => ring.center == all[0].center) { return }
  expect locate(all, 1.0).any(point => point.distance(robot) <= 1.0)
}

test "with errors inside the tolerance, every position agrees with every beacon" (
  beacons: [((Step, Step), Noise); 4],
  steps: (Step, Step),
) {
  all = beacons[..each(2..5)].map(
    ((beacon, noise)) => heard(on_grid(beacon), on_grid(steps), F64(noise) / 10.0)
  )
  if all.all(ring => ring.center == all[0].center) { return }
  found = locate(all, 1.0)
  expect found.any(point => all.all(ring => ring.misfit(point).abs() <= 1.0))
  for point in found {
    agreed = all.filter(ring => ring.misfit(point).abs() <= 1.0).map(ring => ring.center)
    expect all.all(ring => agreed.has(ring.center))
  }
}
