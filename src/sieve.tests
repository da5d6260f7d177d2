import random { Rng }
import ./water { Water }
import ./waters { DepthStep, depth_at, water_of }

test "a short ping leaves a few bands of a fine cast, and none of them turns" {
  column = water_of(List.filled_by(501, i => (F64(i), 1480.0 + 0.02 * F64(i)))).column(50.0, 100.0)
  left = bands_worth_searching(column, fans.bands(column), (least, most) => {
    least.seconds <= 0.45 <= most.seconds
  })

  expect left.size <= 4 and left.all(band => band.above is none and band.below is none)
}

// Curving water in 25 layers, which may be noisy, and may be rounded into uniform steps.
fn measured(edit rng: Rng) -> Water {
  (slope, curve) = (0.1 * rng.float() - 0.05, 0.002 * rng.float() - 0.001)
  (noise, places) = (0.1 * F64(rng.below(2)), 1 + 2 * rng.below(2))
  water_of(List.filled_by(26, i => {
    from_middle = 4.0 * F64(i) - 50.0
    speed = 1480.0 + slope * from_middle + curve * from_middle.powi(2) + noise * rng.normal()
    (4.0 * F64(i), speed.round_to(places))
  }))
}

test "no path is sifted out, if what it covers is wanted" (
  seed: u32,
  from: DepthStep,
  to: DepthStep,
) {
  set_time_limit(120s)
  var rng = random.new(seed)
  column = measured(edit rng).column(depth_at(from), depth_at(to))
  bands = fans.bands(column)
  for band in bands {
    share = rng.choice([0.0, rng.float(), 1.0]) else panic("there are three")
    legs = band.trace(column, max(share * band.steepest_sine(), fans.flattest_sine))
    for plain in band.routes() {
      route = Route { ..plain, swings: if band.has_swings() { rng.below(3) } else { 0 } }
      span = route.span(legs)
      left = bands_worth_searching(column, bands, (least, most) => {
        is_between(least.seconds, span.seconds, most.seconds)
          and is_between(least.across, span.across, most.across)
      })

      kept = left.first_where(other => other.speed == band.speed) else panic("its band was lost")
      expect kept.routes().has(plain) and (route.swings == 0 or kept.has_swings())
      expect route.span(kept.trace(column, legs.ray.sine)) == span
    }
  }
}

fn is_between(least: F64, amount: F64, most: F64) -> Bool {
  least * (1.0 - 1e-10) <= amount <= most * (1.0 + 1e-10)
}
