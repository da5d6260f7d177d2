// These are the plain cases, and those of votes. The tests in position_rules/ look for missing and
// extra positions, with a file for each rule.
import ./sample_rings { are_near, at, heard, ring, worst_miss }

const corners: List<Point> = [at(0.0, 0.0), at(400.0, 0.0), at(0.0, 400.0), at(400.0, 400.0)]

test "three beacons give one position, even straight above one of them" {
  robot = each(at(120.0, 90.0), at(-700.0, 30.0), at(200.0, 0.0), at(0.0, 0.0))
  expect are_near(locate(corners[..3].map(center => heard(center, robot)), 1.0), [robot])
}

test "a robot on the baseline has one position, even if the rings just miss" {
  robot = at(120.0, 0.0)
  error = each(0.0, -0.9)
  found = locate(corners[..2].map(center => heard(center, robot, error)), 1.0)
  expect are_near(found, [robot], 0.2)
}

test "a fourth beacon outvotes a bad range, and three can't tell which is bad" {
  robot = at(80.0, 200.0)  // This is well away from every baseline.
  var all = corners.map(center => heard(center, robot))
  all[each(0..3)].ranges[0] += 30.0
  expect are_near(locate(all, 1.0), [robot])
  tied = locate(all[..3], 1.0)
  expect tied.size == 6 and tied.any(point => point.distance(robot) < 0.001)
}

test "a bad range that happens to suit two good ones gives a second position" {
  robot = at(120.0, 90.0)
  var all = corners.map(center => heard(center, robot))
  all[1].ranges[0] += 30.0  // This suits the mirror image across the diagonal.
  expect are_near(locate(all, 1.0), [robot, at(96.049, 114.344)])
}

test "a position needs only one of a beacon's pings" {
  robot = at(25.0, 0.0)
  all = [(0.0, 25.0, 0.1), (0.0, 25.0, 0.0), (-450.0, 25.0, 0.1), (475.0, 0.0, 0.0)].map(
    ((east, north, error)) => heard(at(east, north), robot, error)
  )
  expect are_near(locate(all, 1.0), [robot, at(26.3, 45.5)], 0.2)
}

test "a beacon's echoes have one vote" {
  robot = at(120.0, 90.0)
  echo = heard(corners[0], robot, 40.0)
  all = corners[..3].map(center => heard(center, robot)) + [echo, echo, echo]
  expect are_near(locate(all, 1.0), [robot])
}

test "a beacon between two others doesn't take away their votes, even if it's heard first" {
  robot = at(30.0, 60.0)
  all = [at(8.0, 3.0), at(0.0, 0.0), at(16.0, 0.0)].map(center => heard(center, robot))
  expect locate(all, 10.0).any(point => point.distance(robot) < 0.001)
}

test "each of a ping's ranges is tried" {
  robot = at(120.0, 90.0)
  var all = corners[..3].map(center => heard(center, robot))
  all[0].ranges.insert(0, all[0].ranges[0] - 20.0)
  expect are_near(locate(all, 1.0), [robot])
  expect locate(all[..2], 1.0).size == 4
}

test "there's no position without two separate beacons that agree" {
  robot = at(120.0, 0.0)
  one = heard(corners[0], robot)
  expect locate([], 1.0).is_empty() and locate([one], 1.0).is_empty()
  expect locate([one, one], 1.0).is_empty()
  expect locate([one, heard(corners[1], robot, -5.0)], 1.0).is_empty()
}

test "a beacon's echoes don't crowd out the only other beacon" {
  all = [
    ring(20.0, -280.0, [20.669], drop: 10.0),
    ring(300.0, 200.0, [575.862], drop: 10.0),
    ring(300.0, 200.0, [575.325], drop: 10.0),
    ring(300.0, 200.0, [576.082], drop: 10.0),
  ]
  [point] = locate(all, 1.0) else panic("the first ring all but touches the third")
  expect worst_miss([all[0], all[2]], point) <= 1.0
}

test "a fit that suits every ping is preferred to a closer one that leaves out an echo" {
  all = [(100.0, 400.0, 0.4), (375.0, -50.0, 0.0), (50.0, 0.0, 0.0), (100.0, 400.0, -0.7)].map(
    ((east, north, error)) => heard(at(east, north), at(225.0, 400.0), error)
  )
  [point] = locate(all, 1.0) else panic("the two fits are half a metre apart")
  expect worst_miss(all, point) <= 1.0
}

type Step = Int where -20 <= it <= 20
type Noise = Int where -9 <= it <= 9

fn on_grid(steps: (Step, Step)) -> Point { at(25.0 * F64(steps.0), 25.0 * F64(steps.1)) }

test "with exact ranges the robot's position is always reported" (
  beacons: [(Step, Step); 4],
  steps: (Step, Step),
) {
  robot = on_grid(steps)
  all = beacons[..each(2..5)].map(beacon => heard(on_grid(beacon), robot))
  if all.all(ring => ring.center == all[0].center) { return }
  expect locate(all, 1.0).any(point => point.distance(robot) <= 1.0)
}

test "with errors inside the tolerance, every position agrees with every beacon" (
  beacons: [((Step, Step), Noise); 4],
  steps: (Step, Step),
) {
  all = beacons[..each(2..5)].map(
    ((beacon, noise)) => heard(on_grid(beacon), on_grid(steps), F64(noise) / 10.0)
  )
  if all.all(ring => ring.center == all[0].center) { return }
  found = locate(all, 1.0)
  expect found.any(point => all.all(ring => ring.misfit(point).abs() <= 1.0))
  for point in found {
    agreed = all.filter(ring => ring.misfit(point).abs() <= 1.0).map(ring => ring.center)
    expect all.all(ring => agreed.has(ring.center))
  }
}

type Spacing = Int where 2 <= it <= 300

test "two pings give the places where their rings cross, or else one on their line" (
  spacing: Spacing,
  north: Step,
  noise: Noise,
) {
  robot = at(600.0, F64(north))
  all = [heard(at(0.0, 0.0), robot), heard(at(F64(spacing), 0.0), robot, F64(noise) / 10.0)]
  [near, far] = all.map(ring => ring.ranges[0].powi(2) - 3600.0) else panic("there are two")
  along = (near - far) / (2.0 * F64(spacing)) + F64(spacing) / 2.0
  aside = max(near - along * along, 0.0).sqrt()
  found = locate(all, 1.0)
  expect 1 <= found.size <= 2 and found.all(point => point.north.abs().is_near(aside, 0.5))
}
