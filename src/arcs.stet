// Traces a ray through layers of water. Where the speed changes linearly with depth, a ray is an
// arc of a circle. arcs.c answers the port, with the GNU C library's asin, log1p and hypot.
import ./water { Sample }

// A ray is named by the sine of its angle to the horizontal, where sound has the given speed.
// Snell's law then fixes its angle at every other speed. Unlike the usual ray parameter, this keeps
// its precision when the ray is nearly level.
pub data Ray { speed: F64, sine: F64 }

// What part of a path covers: metres across the map, metres along the curve, and time.
pub data Span { across: F64 = 0.0, length: F64 = 0.0, seconds: F64 = 0.0 }

// The arc from where a ray enters a layer to the depth at which it runs level and turns back.
pub data Turn { span: Span, depth: F64 }

pub port Arcs {
  // Crosses every layer between the samples, none of which may be faster than `ray.speed`.
  cross(ray: Ray, samples: [Sample]) readonly -> Span

  // Enters a layer at `near`. The layer has to be fast enough at `far` to turn the ray.
  turn(ray: Ray, near: Sample, far: Sample) readonly -> Turn
    require near.speed <= ray.speed < far.speed

  // Returns the ray's angle to the horizontal, in radians, where sound has this speed.
  angle(ray: Ray, speed: F64) readonly -> F64
    require speed <= ray.speed
}

pub fn Span.plus(self, other: Span, times: F64 = 1.0) -> Span {
  Span {
    across: @across + times * other.across,
    length: @length + times * other.length,
    seconds: @seconds + times * other.seconds,
  }
}
