// Traces a ray through layers of water. Where the speed changes linearly with depth, a ray is an
// arc of a circle. arcs.c answers the port, with the GNU C library's asin, log1p and hypot.
import ./water { Sample }

// A ray is named by the sine of its angle to the horizontal, where sound has the given speed.
// Snell's law then fixes its angle at every other speed. Unlike the usual ray parameter, this keeps
// its precision when the ray is nearly level.
pub data Ray { speed: F64, sine: F64 }

// What part of a path covers: metres across the map, metres along the curve, and time.
pub data Span { across: F64 = 0.0, length: F64 = 0.0, seconds: F64 = 0.0 }

// From one end of a path out to a turn. The ray crosses some whole layers, and then curves inside
// the next until it runs level, at `depth`.
pub data Detour { crossing: Span, turn: Span, depth: F64 }

// The pieces from which all of one ray's paths between two depths are made.
pub data Legs { ray: Ray, between: Span, above: Detour?, below: Detour? }

pub port Arcs {
  // Crosses the layers of `between`, and makes a detour into each side that isn't empty. A side's
  // last sample has to be fast enough to turn the ray, and no other may be faster than `ray.speed`.
  // It's all one call because tests run the C code in a sandbox, where each call is costly.
  trace(ray: Ray, between: [Sample], above: [Sample], below: [Sample]) readonly -> Legs
    require above.size != 1 and below.size != 1

  // Returns the ray's angle to the horizontal, in radians, where sound has this speed.
  angle(ray: Ray, speed: F64) readonly -> F64
    require speed <= ray.speed
}

pub fn Span.plus(self, other: Span, times: F64 = 1.0) -> Span {
  Span {
    across: @across + times * other.across,
    length: @length + times * other.length,
    seconds: @seconds + times * other.seconds,
  }
}
