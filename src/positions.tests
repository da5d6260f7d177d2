import random
import ./models/grid { beacons_within, middle_of, regions_around }
import ./models/slivers { almost_in_line, is_row_allowed, share_a_sliver }
import ./sample_rings { at, heard, ring }
import ./models/valleys {
  by_a_line, downhill_from, fits_among, is_a_fit, rows_of, with_round_numbers,
}

fn are_near(found: [Point], expected: [Point], within: F64 = 0.001) -> Bool {
  found.size == expected.size
    and expected.all(point => found.any(other => other.distance(point) <= within))
}

const corners: List<Point> = [at(0.0, 0.0), at(400.0, 0.0), at(0.0, 400.0), at(400.0, 400.0)]

test "three beacons give one position, even straight above one of them" {
  robot = each(at(120.0, 90.0), at(-700.0, 30.0), at(200.0, 0.0), at(0.0, 0.0))
  expect are_near(locate(corners[..3].map(center => heard(center, robot)), 1.0), [robot])
}

test "beacons in a line give a position and its mirror image" {
  line = [at(0.0, 0.0), at(400.0, 0.0), at(150.0, 0.0), at(900.0, 0.0)]
  north = each(0.6, 5.0, 90.0)
  found = locate(line[..each(2..5)].map(center => heard(center, at(120.0, north))), 1.0)
  expect are_near(found, [at(120.0, north), at(120.0, -north)])
}

test "beacons almost in a line give both, with the better fit first" {
  robot = at(120.0, -90.0)
  found = locate([at(0.0, 0.0), at(400.0, 0.0), at(200.0, 0.8)].map(c => heard(c, robot)), 1.0)
  expect are_near(found, [robot, at(120.0, 90.0)], 1.0) and found[0].distance(robot) < 0.001
}

test "a robot on the baseline has one position, even if the rings just miss" {
  robot = at(120.0, 0.0)
  error = each(0.0, -0.9)
  found = locate(corners[..2].map(center => heard(center, robot, error)), 1.0)
  expect are_near(found, [robot], 0.2)
}

test "a fourth beacon outvotes a bad range, and three can't tell which is bad" {
  robot = at(80.0, 200.0)  // This is well away from every baseline.
  var all = corners.map(center => heard(center, robot))
  all[each(0..3)].ranges[0] += 30.0
  expect are_near(locate(all, 1.0), [robot])
  tied = locate(all[..3], 1.0)
  expect tied.size == 6 and tied.any(point => point.distance(robot) < 0.001)
}

test "a bad range that happens to suit two good ones gives a second position" {
  robot = at(120.0, 90.0)
  var all = corners.map(center => heard(center, robot))
  all[1].ranges[0] += 30.0  // This suits the mirror image across the diagonal.
  expect are_near(locate(all, 1.0), [robot, at(96.049, 114.344)])
}

test "a position needs only one of a beacon's pings" {
  robot = at(25.0, 0.0)
  all = [(0.0, 25.0, 0.1), (0.0, 25.0, 0.0), (-450.0, 25.0, 0.1), (475.0, 0.0, 0.0)].map(
    ((east, north, error)) => heard(at(east, north), robot, error)
  )
  expect are_near(locate(all, 1.0), [robot, at(26.3, 45.5)], 0.2)
}

test "a beacon's echoes have one vote" {
  robot = at(120.0, 90.0)
  echo = heard(corners[0], robot, 40.0)
  all = corners[..3].map(center => heard(center, robot)) + [echo, echo, echo]
  expect are_near(locate(all, 1.0), [robot])
}

test "a beacon between two others doesn't take away their votes, even if it's heard first" {
  robot = at(30.0, 60.0)
  all = [at(8.0, 3.0), at(0.0, 0.0), at(16.0, 0.0)].map(center => heard(center, robot))
  expect locate(all, 10.0).any(point => point.distance(robot) < 0.001)
}

test "each of a ping's ranges is tried" {
  robot = at(120.0, 90.0)
  var all = corners[..3].map(center => heard(center, robot))
  all[0].ranges.insert(0, all[0].ranges[0] - 20.0)
  expect are_near(locate(all, 1.0), [robot])
  expect locate(all[..2], 1.0).size == 4
}

test "there's no position without two separate beacons that agree" {
  robot = at(120.0, 0.0)
  one = heard(corners[0], robot)
  expect locate([], 1.0).is_empty() and locate([one], 1.0).is_empty()
  expect locate([one, one], 1.0).is_empty()
  expect locate([one, heard(corners[1], robot, -5.0)], 1.0).is_empty()
}

fn worst_miss(all: [Ring], point: Point) -> F64 {
  all.map(ring => ring.misfit(point).abs()).max() else panic("there's a ring")
}

test "a beacon's echoes don't crowd out the only other beacon" {
  all = [
    ring(20.0, -280.0, [20.669], drop: 10.0),
    ring(300.0, 200.0, [575.862], drop: 10.0),
    ring(300.0, 200.0, [575.325], drop: 10.0),
    ring(300.0, 200.0, [576.082], drop: 10.0),
  ]
  [point] = locate(all, 1.0) else panic("the first ring all but touches the third")
  expect worst_miss([all[0], all[2]], point) <= 1.0
}

test "a bad ping doesn't hide two rings that all but touch, one inside the other" {
  all = [
    ring(400.0, 0.361, [697.181], drop: 10.0),
    ring(200.0, -0.05, [490.814], drop: 10.0),
    ring(180.0, 0.843, [469.78], drop: 30.0),
  ]
  found = locate(all, 1.0)
  expect not found.is_empty() and found.all(point => worst_miss(all[1..], point) <= 1.0)
}

test "three rings that only agree at the edge of the tolerance outvote each pair" {
  all = [
    ring(-60.0, 400.0, [458.267], drop: 70.0),
    ring(-320.0, 280.0, [579.237], drop: 30.0),
    ring(240.0, 0.0, [92.954], drop: 70.0),
  ]
  found = locate(all, 5.0)
  expect are_near(found, [at(198.6, 33.5), at(189.4, 16.7)], 0.5)
  expect found.all(point => worst_miss(all, point) <= 5.0)
}

test "a second place that every beacon allows is reported, though it fits worse" {
  all = [
    ring(-160.0, -320.0, [17.174], drop: 10.0),
    ring(-80.0, 280.0, [605.915], drop: 30.0),
    ring(-80.0, 60.0, [388.01], drop: 30.0),
    ring(-180.0, -100.0, [226.83], drop: 10.0),
  ]
  [best, other] = locate(all, 5.0) else panic("there's one on each side of the first beacon")
  expect best.distance(at(-145.48, -322.26)) < 0.01
  expect other.east < -165.0 and worst_miss(all, other) <= 5.0
}

test "a small region is reported, though a larger one runs almost up to it" {
  all = [
    ring(-500.0, -3.0, [504.55], drop: 60.0),
    ring(600.0, -16.0, [604.15], drop: 60.0),
    ring(600.0, 9.0, [602.89], drop: 60.0),
  ]
  expect worst_miss(all, at(-0.17, -20.0)) < 1.0
  [north, south] = locate(all, 1.0) else panic("there's one on each side of the beacons")
  expect north.distance(at(0.24, 24.43)) < 0.01
  expect south.north < -10.0 and worst_miss(all, south) <= 1.0
}

test "a good ping isn't left out by a second position at the end of a region" {
  all: List<Ring> = [
    ring(143.4, -0.4, [2248.302], drop: 5.0),
    ring(58.2, 1.6, [2332.752], drop: 5.0),
    ring(-489.1, -1.3, [2881.224], drop: 40.0),
    ring(58.2, 1.6, [2332.097], drop: 5.0),
  ]
  found = locate(each(all, all.reversed()), 5.0)
  expect not found.is_empty() and found.all(point => worst_miss(all, point) <= 5.0)
}

test "an echo doesn't draw a position over to its mirror image" {
  all = [
    ring(-240.0, -0.146, [456.228], drop: 10.0),
    ring(-240.0, -0.146, [456.651], drop: 10.0),
    ring(-180.0, 0.031, [397.203], drop: 30.0),
    ring(-180.0, 0.031, [397.635], drop: 30.0),
  ]
  found = locate(all, 0.1)
  expect found.size == 4 and found.any(point => worst_miss([all[0], all[2]], point) <= 0.1)
}

test "a place isn't mistaken for another that the same pings allow by other paths" {
  (a, b) = (at(2.0, 2.0), at(0.0, 0.0))
  echo = Ring { center: a, drop: 2.0, ranges: [2.0] }
  both = Ring { ..echo, ranges: [2.0, 5.6] }
  found = locate([echo, echo, Ring { ..both, center: b }, echo, both], 1.0)
  expect found.any(point => point.east < 0.0 and point.north < 0.0)
}

test "a fit that suits every ping is preferred to a closer one that leaves out an echo" {
  all = [(100.0, 400.0, 0.4), (375.0, -50.0, 0.0), (50.0, 0.0, 0.0), (100.0, 400.0, -0.7)].map(
    ((east, north, error)) => heard(at(east, north), at(225.0, 400.0), error)
  )
  [point] = locate(all, 1.0) else panic("the two fits are half a metre apart")
  expect worst_miss(all, point) <= 1.0
}

test "a fit in a flat valley gives no position on its way to the bottom" {
  all = [
    ring(0.0, 0.0, [603.0], drop: 60.0),
    ring(100.0, 0.0, [504.34], drop: 60.0),
    ring(200.0, 0.0, [404.61], drop: 60.0),
  ]
  expect are_near(locate(all, 1.0), [at(600.2, 9.78), at(600.2, -9.78)], 0.01)
}

test "a wide patch that the beacons agree on is still one position" {
  // The robot is all but straight above the second beacon, whose ring is then a disc.
  all = [
    ring(0.0, 0.0, [300.0], drop: 0.0),
    ring(300.0, 0.0, [100.0], drop: 100.0),
    ring(600.0, 9.0, [300.0], drop: 0.0),
  ]
  expect locate(all, 1.0).size == 1
}

type Step = Int where -20 <= it <= 20
type Noise = Int where -9 <= it <= 9

fn on_grid(steps: (Step, Step)) -> Point { at(25.0 * F64(steps.0), 25.0 * F64(steps.1)) }

test "with exact ranges the robot's position is always reported" (
  beacons: [(Step, Step); 4],
  steps: (Step, Step),
) {
  robot = on_grid(steps)
  all = beacons[..each(2..5)].map(beacon => heard(on_grid(beacon), robot))
  if all.all(ring => ring.center == all[0].center) { return }
  expect locate(all, 1.0).any(point => point.distance(robot) <= 1.0)
}

test "with errors inside the tolerance, every position agrees with every beacon" (
  beacons: [((Step, Step), Noise); 4],
  steps: (Step, Step),
) {
  all = beacons[..each(2..5)].map(
    ((beacon, noise)) => heard(on_grid(beacon), on_grid(steps), F64(noise) / 10.0)
  )
  if all.all(ring => ring.center == all[0].center) { return }
  found = locate(all, 1.0)
  expect found.any(point => all.all(ring => ring.misfit(point).abs() <= 1.0))
  for point in found {
    agreed = all.filter(ring => ring.misfit(point).abs() <= 1.0).map(ring => ring.center)
    expect all.all(ring => agreed.has(ring.center))
  }
}

type Spacing = Int where 2 <= it <= 300

test "two pings give the places where their rings cross, or else one on their line" (
  spacing: Spacing,
  north: Step,
  noise: Noise,
) {
  robot = at(600.0, F64(north))
  all = [heard(at(0.0, 0.0), robot), heard(at(F64(spacing), 0.0), robot, F64(noise) / 10.0)]
  [near, far] = all.map(ring => ring.ranges[0].powi(2) - 3600.0) else panic("there are two")
  along = (near - far) / (2.0 * F64(spacing)) + F64(spacing) / 2.0
  aside = max(near - along * along, 0.0).sqrt()
  found = locate(all, 1.0)
  expect 1 <= found.size <= 2 and found.all(point => point.north.abs().is_near(aside, 0.5))
}

type Near = Int where -3 <= it <= 3
type Beacon = Int where 0 <= it <= 3
type Decimetres = Int where 0 <= it <= 100

test "whatever is heard, each region that the most beacons agree on has a position" (
  beacons: [(Near, Near, Beacon); 4],
  pings: [(Beacon, Decimetres, Decimetres?); 5],
) {
  set_time_limit(120s)
  all = pings.map(((beacon, one, other)) => {
    (east, north, depth) = beacons[beacon]
    drop = 2.0 * F64(depth)
    ranges = [one, other else one].map(more => drop + F64(more) / 10.0).sorted()
    Ring { center: at(2.0 * F64(east), 2.0 * F64(north)), drop, ranges }
  })

  found = locate(all, 1.0)
  votes = if found.first() is some(best) { beacons_within(all, best, 1.000001) } else { 1 }
  expect found.all(point => votes >= 2 and beacons_within(all, point, 1.000001) == votes)
  cells = List.filled_by(91 * 91, i => (i % 91 - 45, i / 91 - 45))
  reached = regions_around(found, all, votes, cells)
  for cell in cells {
    here = beacons_within(all, middle_of(cell), 0.99)
    expect here <= votes
    if here == votes and votes >= 2 { expect reached.has(cell) }
  }
}

test "each sliver that every ping allows has a position, however near the next" (seed: u32) {
  set_time_limit(120s)
  var rng = random.new(seed)
  for _ in 0..30 {
    all = almost_in_line(edit rng, 1)

    // Rows are half a metre apart. A position stands for any region within the tolerance of it.
    var reached = Set<Int>()
    var pending = locate(all, 1.0).flat_map(point => {
      List.filled_by(7, i => (2.0 * point.north).to_int_clamped(-999, 999) + i - 3)
    })

    while pending.pop() is some(row) {
      if reached.has(row) or not is_row_allowed(all, F64(row) / 2.0, 1.0) { continue }
      reached.add(row)
      pending.extend([row - 1, row + 1])
    }

    for row in -200..=200 {
      if is_row_allowed(all, F64(row) / 2.0, 0.999) { expect reached.has(row) }
    }
  }
}

// Whether the ping agrees all along the straight line between two places.
fn agrees_along(ring: Ring, from: Point, to: Point) -> Bool {
  (east, north) = (to.east - from.east, to.north - from.north)
  toward = (ring.center.east - from.east) * east + (ring.center.north - from.north) * north
  share = (toward / (east * east + north * north)).clamp(0.0, 1.0)
  closest = at(from.east + share * east, from.north + share * north)
  [from, closest, to].all(point => ring.misfit(point).abs() <= 1.0)
}

test "no position leaves out a ping that it could gain without losing any on the way" (seed: u32) {
  set_time_limit(120s)
  var rng = random.new(seed)
  for _ in 0..5 {
    all = almost_in_line(edit rng, 2)
    found = locate(all, 1.0)
    for from in found {
      agreed = all.filter(ring => ring.misfit(from).abs() <= 1.0)
      for to in found {
        if all.count(ring => ring.misfit(to).abs() <= 1.0) > agreed.size {
          expect not agreed.all(ring => agrees_along(ring, from, to))
        }
      }
    }
  }
}

// Expects a position at each least-squares fit of the chosen ranges that every ping agrees with,
// unless another of a ping's ranges is as near there. The margins allow for the height of a row.
fn expect_every_best_fit(found: [Point], all: [Ring], chosen: [Ring]) {
  for fit in fits_among(rows_of(chosen)) {
    near_ranges = List.filled_by(all.size, i => all[i].ranges.count(range => {
      (range - all[i].distance(fit.floor)).abs() < chosen[i].misfit(fit.floor).abs() + 0.1
    }))

    if fit.worst < 0.95 and near_ranges.all(count => count == 1) {
      expect found.any(point => point.distance(fit.floor) <= 1.25)
    }
  }
}

test "every best fit near a line of beacons has a position" (seed: u32) {
  set_time_limit(120s)
  var rng = random.new(seed)
  for _ in 0..50 {
    all = by_a_line(edit rng, 1.0)
    expect_every_best_fit(locate(all, 1.0), all, all)
  }
}

test "every best fit has a position, whichever of their close paths the pings took" (seed: u32) {
  set_time_limit(120s)
  var rng = random.new(seed)
  all = by_a_line(edit rng, each(0.0, 20.0)).map(ring => {
    Ring { ..ring, ranges: [ring.ranges[0], ring.ranges[0] + 2.0 * rng.float()] }
  })

  found = locate(all, 1.0)
  for choice in 0..1 << all.size {
    chosen =
      List.filled_by(all.size, i => Ring { ..all[i], ranges: [all[i].ranges[(choice >> i) % 2]] })
    expect_every_best_fit(found, all, chosen)
  }
}

test "a position has its mirror image across a line of beacons at very different depths" {
  all = [
    ring(0.0, 0.0, [696.156], drop: 5.0),
    ring(128.0, 0.0, [848.514], drop: 200.0),
    ring(318.0, 0.0, [1034.717], drop: 200.0),
    ring(382.0, 0.0, [1097.62], drop: 200.0),
    ring(485.0, 0.0, [1197.34], drop: 200.0),
  ]
  found = locate(all, 1.0)
  expect found.size > 1 and are_near(found, found.map(point => at(point.east, -point.north)))
}

test "with beacons exactly in line, every position has its mirror image" (seed: u32) {
  set_time_limit(120s)
  var rng = random.new(seed)
  for _ in 0..30 {
    // The line runs any way across a map in UTM coordinates. The echo makes many fits miss a ping.
    (origin, angle) = (at(350_000.0, 6_780_000.0), 7.0 * rng.float())
    (east, north) = (angle.cos(), angle.sin())
    good = by_a_line(edit rng, 0.0)
    echo = Ring { ..good[1], ranges: [good[1].ranges[0] + 1.5 * rng.float()] }
    all = (good + [echo]).map(ring => Ring {
      ..ring,
      center: at(origin.east + east * ring.center.east, origin.north + north * ring.center.east),
    })

    // A beacon that's off the line doesn't count if it disagrees.
    stray = Ring { center: at(origin.east + 5000.0, origin.north), drop: 0.0, ranges: [10.0] }
    found = locate(all + [stray], 1.0)
    for point in found {
      aside = (point.north - origin.north) * east - (point.east - origin.east) * north
      image = at(point.east + 2.0 * aside * north, point.north - 2.0 * aside * east)
      expect found.any(other => other.distance(image) <= 1.0)
    }
  }
}

test "in a region with a best fit, each position is a fit or stands in for one" (seed: u32) {
  set_time_limit(120s)
  var rng = random.new(seed)
  for _ in 0..40 {
    for all in [
      with_round_numbers(edit rng),
      by_a_line(edit rng, 0.0),
      by_a_line(edit rng, 1.0),
      by_a_line(edit rng, 5.0),
    ] {
      rows = rows_of(all)
      listed = fits_among(rows)
      best = listed.filter(fit => fit.worst < 0.95)
      stand_ins = locate(all, 1.0).filter(point => {
        not is_a_fit(all, point)
          and downhill_from(point, rows).floor.north.abs() < 100.0  // The model's rows end there.
          and best.any(fit => share_a_sliver(all, fit.floor, point))
      })

      expect stand_ins.size <= listed.size - best.size
      expect stand_ins.all(point => downhill_from(point, rows).worst >= 0.95)
    }
  }
}

test "a fit that misses a ping has no stand-in on the slope of another, 90 m away" {
  all = [
    ring(0.1, -0.29, [684.09], drop: 10.0),
    ring(87.93, 30.31, [775.36], drop: 0.0),
    ring(239.92, 80.31, [937.08], drop: 10.0),
    ring(492.01, 165.18, [1201.38], drop: 10.0),
  ]
  expect are_near(locate(all, 1.0), [at(-664.077, -162.544)])
}

test "a fit that misses a ping by a centimetre keeps its own stand-in" {
  all = [
    ring(0.34, -0.31, [434.79], drop: 200.0),
    ring(111.83, 122.68, [551.15], drop: 5.0),
    ring(334.69, 368.76, [884.6], drop: 5.0),
    ring(454.75, 500.18, [1061.03], drop: 5.0),
    ring(624.73, 687.57, [1329.57], drop: 200.0),
  ]
  fit = at(-271.836, -273.763)
  expect worst_miss(all, fit) > 1.0 and locate(all, 1.0)[0].distance(fit) < 0.1
}

test "a second best fit stays, though the ridge beside it is only 20 cm away" {
  all = [
    ring(254.27951, 0.525133, [254.190172], drop: 0.0),
    ring(471.487752, -0.56239, [472.743263], drop: 25.0),
    ring(650.206569, -0.747419, [651.756441], drop: 50.0),
    ring(859.615382, 0.386616, [859.827506], drop: 25.0),
  ]
  expect are_near(locate(all, 1.0), [at(0.153, 11.651), at(0.028, -4.595)], 0.01)
}

test "both best fits are found in a region that runs all the way round a beacon" {
  all = [
    ring(0.828, 1.382, [50.988], drop: 50.0),
    ring(2.707, 1.496, [49.479], drop: 50.0),
    ring(2.546, 2.677, [49.468], drop: 50.0),
    ring(1.417, 1.07, [2.895], drop: 0.0),
    ring(1.363, 1.639, [3.031], drop: 0.0),
  ]
  expect are_near(locate(all, 1.0), [at(4.34, 1.62), at(-1.46, 1.97)], 0.05)
}
