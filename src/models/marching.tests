// A slow, plain model of sound in water: it integrates the ray equations in small steps of time.
// It shares no formula with arcs.c.
import ../water { Sample }

// The angle is in radians, and is positive when the ray is heading down.
pub data Point { across: F64 = 0.0, length: F64 = 0.0, depth: F64, angle: F64 }

pub data March { end: Point, shallowest: F64, deepest: F64 }

const step_seconds = 0.0002

fn slope(point: Point, top: Sample, bottom: Sample) -> Point {
  gradient = (bottom.speed - top.speed) / (bottom.depth - top.depth)
  speed = top.speed + gradient * (point.depth - top.depth)
  Point {
    across: speed * point.angle.cos(),
    length: speed,
    depth: speed * point.angle.sin(),
    angle: -gradient * point.angle.cos(),
  }
}

fn moved(point: Point, rate: Point, seconds: F64) -> Point {
  Point {
    across: point.across + rate.across * seconds,
    length: point.length + rate.length * seconds,
    depth: point.depth + rate.depth * seconds,
    angle: point.angle + rate.angle * seconds,
  }
}

// The classic Runge-Kutta step. A ray that grazes a fast layer magnifies a cruder one's errors.
fn step(point: Point, top: Sample, bottom: Sample, seconds: F64) -> Point {
  k1 = slope(point, top, bottom)
  k2 = slope(moved(point, k1, seconds / 2.0), top, bottom)
  k3 = slope(moved(point, k2, seconds / 2.0), top, bottom)
  k4 = slope(moved(point, k3, seconds), top, bottom)
  moved(point, moved(moved(moved(k1, k2, 2.0), k3, 2.0), k4, 1.0), seconds / 6.0)
}

// Follows a ray for the given time. Returns none if it passes through the surface or the seabed.
pub fn march(samples: [Sample], depth: F64, angle: F64, seconds: F64) -> March? {
  var point = Point { depth, angle }, shallowest = depth, deepest = depth
  var layer = samples[1..].count(sample => sample.depth < depth)
  var left = seconds, pace = step_seconds
  while left > 0.0 {
    top = samples[layer]
    bottom = samples[layer + 1]
    next = step(point, top, bottom, min(pace, left))
    is_leaving = next.depth < top.depth or next.depth > bottom.depth

    // A ray may dip into the next layer and turn there, all within one step.
    is_turning = point.angle * next.angle < 0.0
    if (is_leaving or is_turning) and pace > 1e-11 {
      pace /= 2.0  // Creep up to it, so that no step spans two gradients.
      continue
    }

    // End on the boundary itself, since a nearly level ray beyond it magnifies any overshoot.
    edge = next.depth.clamp(top.depth, bottom.depth)
    share = if is_leaving { (edge - point.depth) / (next.depth - point.depth) } else { 1.0 }
    taken = share * min(pace, left)
    point = if is_leaving { Point { ..step(point, top, bottom, taken), depth: edge } } else { next }
    left -= taken
    shallowest = min(shallowest, point.depth)
    deepest = max(deepest, point.depth)
    if is_leaving {
      layer += if next.depth < top.depth { -1 } else { 1 }
      if layer < 0 or layer > samples.size - 2 { return none }
    }

    if is_leaving or is_turning { pace = step_seconds }
  }

  March { end: point, shallowest, deepest }
}
