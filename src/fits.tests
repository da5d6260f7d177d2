import ./sample_rings { ring }

test "a fit stays on the side where it started" {
  pair = [ring(0.0, 0.0, [50.0]), ring(60.0, 0.0, [50.0])]
  side = each(1.0, -1.0)
  point = stand_in_near(pair, Point { east: each(-20.0, 30.0), north: side }, 1.0)
    else panic("they cross")
  expect point.distance(Point { east: 30.0, north: 40.0 * side }) < 1e-4
}

test "a stand-in is within the tolerance where least squares isn't" {
  // Least squares would be 1.35 m from the last ring.
  near = ring(0.0, 0.0, [49.1])
  point = stand_in_near(
    [near, near, near, ring(100.0, 0.0, [49.1])],
    Point { east: 40.0, north: 5.0 },
    1.0,
  ) else panic("the middle is 0.9 m from each")
  expect point.east.is_near(50.0, 0.1)
  expect stand_in_near([ring(0.0, 0.0, [48.9]), ring(100.0, 0.0, [48.9])], point, 1.0) is none
}

test "a fit can start on a beacon" {
  pair = [ring(0.0, 0.0, [0.5]), ring(60.0, 0.0, [60.0])]
  expect stand_in_near(pair, Point { east: 0.0, north: 0.0 }, 1.0) is not none
}

test "a fit that starts on the ridge between mirror images goes down to one of them" {
  pair = [ring(0.0, 0.0, [50.0]), ring(60.0, 0.0, [50.0])]
  point = least_squares(pair, Point { east: each(30.0, 45.0, 200.0), north: 0.0 })
  expect point.east.is_near(30.0, 1e-4) and point.north.abs().is_near(40.0, 1e-4)
}

test "a fit follows a flat valley for kilometres, between a ping and its echo" {
  robot = Point { east: 3000.0, north: 4000.0 }
  other = ring(2.0, 0.0, [robot.distance(Point { east: 2.0, north: 0.0 })])
  all = [ring(0.0, 0.0, [4999.1]), ring(0.0, 0.0, [5000.9]), other]
  expect least_squares(all, Point { east: -3000.0, north: 4000.0 }).distance(robot) < 0.01
}
