// The C side of arcs.stet. Each formula is arranged so that it doesn't subtract nearly equal
// numbers, since a layer may be almost uniform and a ray almost level.
// cc: -lm
#include <math.h>
#include "stet.h"

// Snell's law: cos(angle) / speed is the same all along a ray.
static double slowness(Ray ray) { return sqrt((1 - ray.sine) * (1 + ray.sine)) / ray.speed; }

static double sine_at(Ray ray, double speed) {
  double level_sine = sqrt((ray.speed - speed) * (ray.speed + speed)) / ray.speed;
  return fmin(hypot(level_sine, ray.sine * speed / ray.speed), 1);  // Rounding can pass 1.
}

// Both ratios tend to 1 as a layer becomes uniform and its arc becomes a straight line.
static double log1p_ratio(double x) { return x == 0 ? 1 : log1p(x) / x; }
static double asin_ratio(double x) { return x == 0 ? 1 : asin(x) / x; }

static Span cross(Ray ray, SampleList samples) {
  Span span = {0};
  double p = slowness(ray);
  double s1 = samples.size > 1 ? sine_at(ray, samples.data[0].speed) : 0;
  for (size_t i = 1; i < samples.size; i++) {
    double c1 = samples.data[i - 1].speed, c2 = samples.data[i].speed;
    double s2 = sine_at(ray, c2);
    double thickness = fabs(samples.data[i].depth - samples.data[i - 1].depth);

    double across = thickness * p * (c1 + c2) / (s1 + s2);
    span.across += across;

    // The arc's radius is 1 / (p * gradient).
    double chord = hypot(across, thickness);
    span.length += chord * asin_ratio(chord * p * fabs(c2 - c1) / (2 * thickness));

    // The time is log(c2 (1 + s1) / (c1 (1 + s2))) / gradient. That quotient is 1 + k (c2 - c1).
    double k = (1 + (c1 + c2) / (c2 * s1 + c1 * s2)) / (c1 * (1 + s2));
    span.seconds += thickness * k * log1p_ratio(k * (c2 - c1));
    s1 = s2;
  }
  return span;
}

static DetourOrNone detour(Ray ray, SampleList side) {
  if (side.size == 0) return (DetourOrNone){.is_some = false};
  Sample near = side.data[side.size - 2], far = side.data[side.size - 1];
  double gradient = (far.speed - near.speed) / fabs(far.depth - near.depth);
  double radius = 1 / (slowness(ray) * gradient);
  double s = sine_at(ray, near.speed);
  double rise = radius * s * s / (1 + sqrt((1 - s) * (1 + s)));
  Detour result = {
    .crossing = cross(ray, (SampleList){.data = side.data, .size = side.size - 1}),
    .turn.across = radius * s,
    .turn.length = radius * asin(s),
    .turn.seconds = log1p(2 * s / (1 - s)) / (2 * gradient),
    .depth = near.depth + copysign(rise, far.depth - near.depth),
  };
  return (DetourOrNone){.is_some = true, .value = result};
}

static Legs arcs_trace(Ray ray, SampleList between, SampleList above, SampleList below) {
  return (Legs){
    .ray = ray,
    .between = cross(ray, between),
    .above = detour(ray, above),
    .below = detour(ray, below),
  };
}

static double arcs_angle(Ray ray, double speed) { return asin(sine_at(ray, speed)); }
