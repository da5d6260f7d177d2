import ./models/marching { march }
import ./waters { channel, water_of }

test "a new band begins wherever a turn moves to another layer or leaves the water" {
  expect bands(channel().column(25.0, 50.0)) == [
    Band { speed: 1470.0, limit: 1480.0, above: 1, below: 1 },
    Band { speed: 1480.0, limit: 1490.0, above: 2, below: 1 },
    Band { speed: 1490.0, limit: 1500.0, above: 2, below: none },
    Band { speed: 1500.0, limit: none, above: none, below: none },
  ]
}

test "a band only has routes that turn where it can" {
  found = bands(channel().column(25.0, 50.0))
  expect found.map(band => band.routes().size) == [4, 4, 2, 1]
  expect found.map(band => band.has_swings()) == [true, true, false, false]
  expect found[2].routes().all(route => not route.ends_up)
}

test "a band's steepest ray grazes the surface" {
  column = channel().column(25.0, 50.0)
  band = bands(column)[2]
  top = band.trace(column, band.steepest_sine()).above else panic("it turns above")
  expect top.depth.is_near(0.0, 1e-9)
}

test "every route ends at the deeper depth, when it's marched" {
  column = channel().column(25.0, 50.0)
  band = bands(column)[1]
  route = Route { ..band.routes()[each(0..4)], swings: each(0, 2) }
  legs = band.trace(column, band.steepest_sine() / 2.0)
  span = route.span(legs)
  angle = Arcs.angle(legs.ray, 1470.0) * if route.starts_up { -1.0 } else { 1.0 }
  marched = march(channel().samples, 25.0, angle, span.seconds) else panic("it's direct")
  expect marched.end.depth.is_near(50.0, 0.001) and marched.end.across.is_near(span.across, 0.001)
  expect (marched.end.angle < 0.0) == route.ends_up
}

test "sound runs level on an axis or in uniform water, and nowhere else" {
  expect has_level_path(channel().column(40.0, 40.0))
  expect not has_level_path(channel().column(40.0, 41.0))
  expect not has_level_path(channel().column(39.0, 39.0))
  stepped = water_of([(0.0, 1460.0), (10.0, 1480.0), (20.0, 1480.0), (30.0, 1470.0)])
  depth = each(10.0, 15.0, 20.0)
  expect has_level_path(stepped.column(depth, depth))
  expect not has_level_path(stepped.column(0.0, 0.0))
}
