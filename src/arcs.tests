// These tests call the real C code.
import math { pi }
import ./models/marching { march }
import ./waters { samples_of }

fn cross(ray: Ray, samples: [Sample]) -> Span { Arcs.trace(ray, samples, [], []).between }

test "a ray is straight in uniform water, and all but straight in nearly uniform water" {
  samples = samples_of([(0.0, 1500.0 - each(0.0, 1e-12, 1e-9)), (30.0, 1500.0)])
  span = cross(Ray { speed: 1500.0, sine: 0.6 }, samples)
  expect span.across.is_near(40.0, 1e-9) and span.length.is_near(50.0, 1e-9)
  expect span.seconds.is_near(50.0 / 1500.0, 1e-12)
}

test "a vertical ray takes the logarithm of the speeds over the gradient" {
  samples = samples_of([(0.0, 1400.0), (50.0, 1500.0)])
  span = cross(Ray { speed: 1500.0, sine: 1.0 }, samples)
  expect span.across == 0.0 and span.length == 50.0
  expect span.seconds.is_near((1500.0 / 1400.0).ln() / 2.0, 1e-15)
}

test "a single sample has no layers to cross" {
  expect cross(Ray { speed: 1500.0, sine: 0.5 }, samples_of([(3.0, 1500.0)])) == Span {}
}

test "a ray steepens in slower water" {
  ray = Ray { speed: 2000.0, sine: 0.0 }
  expect Arcs.angle(ray, 2000.0) == 0.0
  expect Arcs.angle(ray, 1000.0).is_near(pi / 3.0, 1e-15)
}

test "crossing several layers agrees with marching through them" {
  samples =
    samples_of([(0.0, 1440.0), (8.0, 1485.0), (30.0, 1470.0), (60.0, 1470.0), (99.0, 1475.0)])
  ray = Ray { speed: 1485.0, sine: each(0.001, 0.1, 0.7, 0.999) }
  span = cross(ray, samples[..4])
  marched = march(samples, 0.0, Arcs.angle(ray, 1440.0), span.seconds) else panic("it's direct")
  expect marched.end.depth.is_near(60.0, 0.001)
  expect marched.end.across.is_near(span.across, 0.001)
  expect marched.end.length.is_near(span.length, 0.001)
}

test "a ray is level at the end of its turn, whether it dives or climbs" {
  samples = samples_of([(0.0, 1500.0), (20.0, 1460.0), (100.0, 1490.0)])
  ray = Ray { speed: 1470.0, sine: each(0.0, 0.1) }
  legs = Arcs.trace(ray, samples[1..2], samples[..2].reversed(), samples[1..])
  (some(detour), direction) = each((legs.above, -1.0), (legs.below, 1.0)) else panic("it turns")
  expect detour.crossing == Span {}
  marched = march(samples, 20.0, direction * Arcs.angle(ray, 1460.0), detour.turn.seconds)
    else panic("it's direct")
  expect marched.end.angle.is_near(0.0, 1e-6)
  expect marched.end.depth.is_near(detour.depth, 0.001)
  expect marched.end.across.is_near(detour.turn.across, 0.001)
  expect marched.end.length.is_near(detour.turn.length, 0.001)
}
