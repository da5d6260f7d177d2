import ./sample_surveys { fix_json, survey_of }

// One gradient, with two beacons 2 km apart. At 20 m, each one's shadow begins at 1752.55 m.
fn two_beacons(fixes: [Text] = []) -> Survey {
  beacons = [(500_000.0, 6_800_000.0, 100.0), (502_000.0, 6_800_700.0, 100.0)]
  survey.parse(survey_of(beacons, fixes, profile: [(0.0, 1450.0), (120.0, 1474.0)]))
}

test "each cell counts the beacons whose shadow hasn't begun" {
  site = two_beacons()
  grid = map_at(site, 20.0, [], each(none, 3000.0)).grid
  for row, counts in grid.rows {
    for column, count in counts {
      center = grid.center(row, column)
      expect count == site.beacons.count(beacon => beacon.point().distance(center) < 1752.55)
    }
  }

  expect [0, 1, 2].all(count => grid.rows.any(counts => counts.has(count)))
}

test "a map is of the depth that's asked for, wherever the robot was" {
  site = two_beacons([fix_json("deep", none, 90.0, [])])
  drawn = map_at(site, 20.0, [], none)
  expect drawn.beacons.all(beacon => beacon.shadows[0].from.is_near(1752.55, 0.05))
}

test "the map is lit again beyond a shadow that ends" {
  channel = [(0.0, 1500.0), (10.0, 1480.0), (40.0, 1460.0), (100.0, 1490.0)]
  site = survey.parse(survey_of([(0.0, 0.0, 95.0)], [], profile: channel))
  drawn = map_at(site, 20.0, [], 3000.0)
  shadow = drawn.beacons[0].shadows[0]
  var lit_beyond = 0
  for row, counts in drawn.grid.rows {
    for column, count in counts {
      center = drawn.grid.center(row, column)
      distance = center.east.hypot(center.north)
      is_dark = drawn.beacons[0].shadows.any(dark => dark.from < distance and distance < dark.to)
      expect count == if is_dark { 0 } else { 1 }
      if distance > shadow.to { lit_beyond += count }
    }
  }

  expect lit_beyond > 100
}

test "a beacon reaches both edges of each shadow, and nothing between them" {
  beacon = BeaconCoverage {
    beacon: "A",
    at: Point { east: 10.0, north: 7.0 },
    shadows: [Shadow { from: 0.0, to: 20.0 }, Shadow { from: 50.0, to: 60.0 }],
  }

  reached = [0.0, 0.1, 19.9, 20.0, 35.0, 50.0, 50.1, 59.9, 60.0, 99.0].filter(
    distance => beacon.reaches(Point { east: 10.0, north: 7.0 + distance })
  )
  expect reached == [0.0, 20.0, 35.0, 50.0, 60.0, 99.0]
}

type Offset = Int where -50_000 <= it <= 50_000
type Margin = Int where 0 <= it <= 100_000

test "the map takes in every beacon and position, and follows shadows past its corners" (
  east: Offset,
  north: Offset,
  margin: Margin?,
) {
  site = two_beacons()
  robot = Point { east: 500_000.0 + F64(east), north: 6_800_000.0 + F64(north) }
  drawn = map_at(site, 20.0, [robot], margin.map(metres => F64(metres)))
  grid = drawn.grid
  expect grid.rows.size <= 39 and grid.rows[0].size <= 39
  for point in [robot, site.beacons[0].point(), site.beacons[1].point()] {
    (row, column) = grid.cell_of(point)
    expect 0 <= row < grid.rows.size and 0 <= column < grid.rows[0].size
    expect grid.center(row, column).distance(point) <= 0.71 * grid.cell
  }

  expect grid.north_west.distance(grid.center(grid.rows.size - 1, grid.rows[0].size - 1))
    < drawn.farthest
}

test "the usual depth is the middle one" {
  fixes = [90.0, 5.0, 30.0].map(depth => fix_json("x", none, depth, []))
  expect usual_depth(two_beacons(fixes)) == 30.0
  expect usual_depth(two_beacons()) is none
}
