// Picks out the bands that are worth searching. A finely sampled profile has thousands, and each of
// their rays crosses thousands of layers, so whole runs of them are ruled out at once.
import ./arcs { Detour, Legs, Span }
import ./fans { Band, Route, one_swing }
import ./water { Column, Sample }

// `is_wanted` is asked about the least and the most that some paths can cover. This returns, in
// order, the bands whose paths it doesn't rule out. They don't turn on a side where it rules out
// every path that turns, so that side needn't be traced.
pub fn bands_worth_searching(
  column: Column,
  bands: [Band],
  is_wanted: fn(Span, Span) -> Bool,
) -> List<Band> {
  // The last band has most of the angles, so any run with it would be hard to rule out.
  sift(column, bands[..bands.size - 1], is_wanted) + bands.last_items(1)
}

// Halves the run until each part is ruled out or is one band. A side that's closed for a run stays
// closed for its halves.
fn sift(column: Column, run: [Band], is_wanted: fn(Span, Span) -> Bool) -> List<Band> {
  if run.size <= 1 { return run }
  wanted = wanted_routes(column, run, is_wanted)
  if wanted.is_empty() { return [] }

  turns_above = wanted.any(route => route.turns_above() > 0)
  turns_below = wanted.any(route => route.turns_below() > 0)
  left = run.map(band => band.turning_only(above: turns_above, below: turns_below))
  half = left.size / 2
  sift(column, left[..half], is_wanted) + sift(column, left[half..], is_wanted)
}

const endless = Span { across: F64.infinity(), length: F64.infinity(), seconds: F64.infinity() }

// Returns the routes by which a run of neighbouring bands may have a wanted path. A route with one
// swing stands for all that have any.
fn wanted_routes(column: Column, run: [Band], is_wanted: fn(Span, Span) -> Bool) -> List<Route> {
  last = run[run.size - 1]
  whole = Band { ..run[0], limit: last.limit }

  // These rays are traced as if the layers that turn the first band went on without end. No turn is
  // shorter than the flat one's in the sharpest gradient, or longer than the steep one's in the
  // gentlest.
  (gentlest_above, sharpest_above) = gradients(column.above, whole.above, last.above)
  (gentlest_below, sharpest_below) = gradients(column.below, whole.below, last.below)
  flat = bent(whole.trace(column, fans.flattest_sine), sharpest_above, sharpest_below)
  steep = bent(whole.trace(column, whole.steepest_sine()), gentlest_above, gentlest_below)
  var routes = whole.routes().filter(route => {
    (least, most) = route.bounds(flat, steep)
    is_wanted(least, most)
  })

  if whole.has_swings() and is_wanted(one_swing.bounds(flat, steep).0, endless) {
    routes.push(one_swing)
  }

  routes
}

// Returns the gentlest and the sharpest gradient from the layer that turns one band to the layer
// that turns a steeper one, as multiples of the first. Water that gets no faster counts as 0.
fn gradients(side: [Sample], first: Size?, last: Size?) -> (F64, F64) {
  from = first else return (1.0, 1.0)
  var gentlest = F64.infinity(), sharpest = 0.0
  for far in from..=(last else side.size - 1) {
    gentlest = min(gentlest, gradient(side, far))
    sharpest = max(sharpest, gradient(side, far))
  }

  (max(gentlest, 0.0) / gradient(side, from), sharpest / gradient(side, from))
}

fn gradient(side: [Sample], far: Size) -> F64 {
  (side[far].speed - side[far - 1].speed) / (side[far].depth - side[far - 1].depth).abs()
}

// The legs, if the gradients that turn them were this many times as sharp. At 0, a turn is endless.
fn bent(legs: Legs, above: F64, below: F64) -> Legs {
  Legs { ..legs, above: sharpened(legs.above, above), below: sharpened(legs.below, below) }
}

fn sharpened(side: Detour?, times: F64) -> Detour? {
  side.map(detour => Detour { ..detour, turn: Span {}.plus(detour.turn, 1.0 / times) })
}
