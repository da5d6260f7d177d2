import ./waters { samples_of, water_of }

test "a column is cut at both depths, in either order" {
  sea = water_of([(0.0, 1440.0), (10.0, 1480.0), (110.0, 1490.0)])
  column = sea.column(60.0, 5.0)
  expect column.above == samples_of([(5.0, 1460.0), (0.0, 1440.0)])
  expect column.between == samples_of([(5.0, 1460.0), (10.0, 1480.0), (60.0, 1485.0)])
  expect column.below == samples_of([(60.0, 1485.0), (110.0, 1490.0)])
  expect sea.column(5.0, 60.0) == column
}

test "a column has no layers without thickness" {
  sea = water_of([(0.0, 1440.0), (10.0, 1480.0), (110.0, 1490.0)])
  expect sea.column(0.0, 110.0).above.size == 1 and sea.column(0.0, 110.0).below.size == 1
  expect sea.column(10.0, 10.0000001).between == samples_of([(10.0, 1480.0)])
}

test "a profile is sorted, and ends at the seabed" {
  sea = Water(samples_of([(100.0, 1500.0), (0.0, 1400.0)]), 40.0)
  expect sea.samples == samples_of([(0.0, 1400.0), (40.0, 1440.0)])
  expect sea.holds(40.0) and not sea.holds(40.001)
}

test "a profile that doesn't describe the whole column is refused" {
  expect water_of([]) fails :no_surface
  expect water_of([(1.0, 1480.0), (9.0, 1480.0)]) fails :no_surface
  expect water_of([(0.0, 1480.0)]) fails :no_water
  expect water_of([(0.0, 1480.0), (9.0, 1480.0), (9.0002, 1490.0)]) fails :repeated_depth
  expect Water(samples_of([(0.0, 1480.0), (9.0, 1480.0)]), 9.5) fails :short_of_seabed
  expect Water(samples_of([(0.0, 1480.0), (9.0, 1480.0)]), 0.0) fails :no_water
}

fn depths_kept(points: [(F64, F64)], amount: F64) -> List<F64> {
  water_of(points).thinned(amount).samples.map(sample => sample.depth)
}

test "thinning keeps a speed that's off the line by more than the amount, either way" {
  speed = each(1480.2, 1479.8)
  points = [(0.0, 1480.0), (10.0, speed), (50.0, 1480.0)]
  expect depths_kept(points, 0.2) == [0.0, 50.0]
  expect water_of(points).thinned(0.19999999).samples == samples_of(points)
}

test "of speeds that tie, thinning takes the shallowest, however they're rounded" {
  expect depths_kept([(0.0, 1480.0), (16.0, 1481.0), (32.0, 1481.0), (64.0, 1480.0)], 0.5)
    == [0.0, 16.0, 64.0]

  // Both are 0.3 off the line, but as floats the deeper one is further.
  expect depths_kept([(0.0, 1480.0), (1.0, 1480.6), (2.0, 1480.9), (4.0, 1481.2)], 0.25)
    == [0.0, 1.0, 4.0]
}

// A depth in whole decimetres, and a speed in whole cm/s.
type Reading = (Int, Int)

// How far a reading is off the line between two others, times the distance between them.
fn scaled_gap(reading: Reading, upper: Reading, lower: Reading) -> Int {
  ((reading.1 - upper.1) * (lower.0 - upper.0) - (lower.1 - upper.1) * (reading.0 - upper.0)).abs()
}

// Thinning as NOTES.md words it, in exact arithmetic.
fn thinned_exactly(cast: [Reading], amount: Int) -> List<Reading> {
  (upper, lower) = (cast[0], cast[cast.size - 1])
  gaps = cast.map(reading => scaled_gap(reading, upper, lower))
  at = gaps.find_where(gap => gaps.all(other => other <= gap)) else panic("one is the largest")
  if gaps[at] <= amount * (lower.0 - upper.0) { return [upper, lower] }
  thinned_exactly(cast[..=at], amount) + thinned_exactly(cast[at..], amount)[1..]
}

fn water_from(cast: [Reading]) -> Water {
  water_of(cast.map(((depth, speed)) => (F64(depth) / 10.0, F64(speed) / 100.0)))
}

// Few values make ties common, with each other and with the amount.
type Step = Int where 1 <= it <= 3
type Noise = Int where -4 <= it <= 4

test "thinning agrees with exact arithmetic, and stays within its amount at every depth" (
  steps: List<(Step, Noise)>,
  amount: Step,
) {
  gradient = each(0, 1, -3)
  var cast: List<Reading> = [(0, 148_000)], depth = 0
  for (step, noise) in steps + [(1, 0)] {
    depth += step
    cast.push((depth, 148_000 + gradient * depth + noise))
  }

  sea = water_from(cast)
  thin = sea.thinned(F64(amount) / 100.0)
  expect thin.samples == water_from(thinned_exactly(cast, amount)).samples
  expect thin.seabed() == sea.seabed()
  for quarter in 0..=4 * depth {
    at = F64(quarter) / 40.0
    moved = thin.column(at, at).between[0].speed - sea.column(at, at).between[0].speed
    expect moved.abs() <= F64(amount) / 100.0 + 1e-10
  }
}
