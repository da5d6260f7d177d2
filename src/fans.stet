// Lays out every direct path between two depths.
//
// A ray turns back where the water reaches its turning speed. It's direct as long as it meets such
// water before it meets the surface or the seabed. So the rays are sorted into bands, within which
// they all turn in the same layers, and a side with no such layer is never entered.
import ./arcs { Arcs, Legs, Ray, Span }
import ./water { Column, Sample }

// The rays whose turning speeds run from `speed` to `limit`. The last band has no limit, and ends
// with the vertical ray. `above` and `below` index the far sample of the layer that turns the rays
// on that side, and are none if the band's paths don't turn there. In what `bands` returns, that's
// only where the rays would reach the surface or the seabed. `Band.turning_only` closes other
// sides.
pub data Band { speed: F64, limit: F64?, above: Size?, below: Size? }

// How a path is put together. It may leave the shallower end upward, and reach the deeper end from
// beneath. In a sound channel, it may also make any number of whole swings up and down.
pub data Route { starts_up: Bool, ends_up: Bool, swings: Int }

// This route runs down all the way from the shallower end to the deeper one. Every band has it.
pub const no_turns = Route { starts_up: false, ends_up: false, swings: 0 }

pub const one_swing = Route { ..no_turns, swings: 1 }

// An exactly level ray never crosses a uniform layer. This one is as good as level, and does.
pub const flattest_sine = 1e-30

// A side turns a band's rays at `far` if they cross all the water before it, and none of them can
// get past it. If there's no such sample, it's because nothing on that side would turn them.
spec fn turns_at(side: [Sample], far: Size?, band: Band) -> Bool {
  match far {
    some(at) => at < side.size
      and (every sample in side[..at] { not sample.speed > band.speed })
      and band.limit is some(limit)
      and band.speed < limit <= side[at].speed
    none => every sample in side { not sample.speed > band.speed }
  }
}

spec fn turns_in_the_water(band: Band, column: Column) -> Bool {
  turns_at(column.above, band.above, band) and turns_at(column.below, band.below, band)
}

// Returns the first sample that's faster than `speed`, of those from index `start` on.
fn turning_sample(side: [Sample], speed: F64, start: Size = 0) -> Size? {
  for at in start..side.size {
    if side[at].speed > speed { return at }
  }

  none
}

// Nothing turns a ray of this turning speed before the sample at `far`, or at all if that's none.
spec fn gets_to(side: [Sample], far: Size?, speed: F64) -> Bool {
  every at, sample in side {
    if at < (far else side.size) { not sample.speed > speed }
  }
}

// A steeper ray gets at least as far on each side as a flatter one, so the search for its turns
// carries on from those of the band before.
fn band_from(column: Column, speed: F64, flatter_above: Size?, flatter_below: Size?) -> Band {
  proved require gets_to(column.above, flatter_above, speed),
    gets_to(column.below, flatter_below, speed)
  claim identical(result.speed, speed) and turns_in_the_water(result, column)

  above = turning_sample(column.above, speed, flatter_above else column.above.size)
  below = turning_sample(column.below, speed, flatter_below else column.below.size)
  var limit: F64? = none
  if above is some(at) { limit = column.above[at].speed }
  if below is some(at) and not (limit is some(lower) and lower < column.below[at].speed) {
    limit = column.below[at].speed
  }

  Band { speed, limit, above, below }
}

// Returns the bands from the flattest ray that joins the two depths to the vertical one.
pub fn bands(column: Column) -> List<Band> {
  claim every band in result { turns_in_the_water(band, column) }

  // The first band begins with the ray that's level in the fastest water between the two depths.
  claim any sample in column.between { identical(sample.speed, result[0].speed) }
  claim every sample in column.between { not sample.speed > result[0].speed }

  // No ray falls between two bands, or beyond the last.
  claim every i in 1..result.size {
    result[i - 1].limit is some(limit) and identical(limit, result[i].speed)
  }

  claim result.size > 0 and result[result.size - 1].limit is none

  fastest = column.between.map(sample => sample.speed).max() else panic("a column has two ends")
  var found = List<Band>(), band = band_from(column, fastest, 0, 0)
  loop {
    found.push(band)
    speed = band.limit else return found
    band = band_from(column, speed, band.above, band.below)
  }
}

pub fn Band.steepest_sine(self) -> F64 {
  limit = @limit else return 1.0
  ((limit - @speed) * (limit + @speed)).sqrt() / limit
}

// Returns the same rays, without their paths that turn on a side that isn't wanted. That side's
// layers then aren't traced.
pub fn Band.turning_only(self, above: Bool, below: Bool) -> Band {
  Band {
    ..self,
    above: if above { @above } else { none },
    below: if below { @below } else { none },
  }
}

// Returns the band's routes that have no swings. Each can take swings if `has_swings`.
pub fn Band.routes(self) -> List<Route> {
  claim every route in result {
    route.swings == 0
      and (if route.starts_up { @above is not none })
      and (if route.ends_up { @below is not none })
  }

  // None that the band can turn is left out.
  claim every starts_up: Bool {
    every ends_up: Bool {
      if (not starts_up or @above is not none) and (not ends_up or @below is not none) {
        any route in result { route.starts_up == starts_up and route.ends_up == ends_up }
      }
    }
  }

  var routes = List<Route>()
  for starts_up in [false, true] {
    for ends_up in [false, true] {
      if (starts_up and @above is none) or (ends_up and @below is none) { continue }
      routes.push(Route { starts_up, ends_up, swings: 0 })
    }
  }

  routes
}

pub fn Band.has_swings(self) -> Bool {
  // A swing turns on both sides, so it would leave the water if either couldn't turn it.
  claim if @above is none or @below is none { not result }

  // Where both can, leaving swings out would lose paths.
  claim if @above is not none and @below is not none { result }

  @above is not none and @below is not none
}

pub fn Band.trace(self, column: Column, sine: F64) -> Legs {
  Arcs.trace(
    Ray { speed: @speed, sine },
    column.between,
    out_to(column.above, @above),
    out_to(column.below, @below),
  )
}

fn out_to(side: [Sample], far: Size?) -> [Sample] {
  if far is some(at) { side[..at + 1] } else { side[..0] }
}

pub fn Route.turns_above(self) -> Int {
  @swings + if @starts_up { 1 } else { 0 }
}

pub fn Route.turns_below(self) -> Int {
  @swings + if @ends_up { 1 } else { 0 }
}

// The part of the route that crosses whole layers. In a band, it's shorter for a steeper ray.
fn Route.crossings(self, legs: Legs) -> Span {
  Span {}
    .plus(legs.between, F64(1 + 2 * @swings))
    .plus(there_and_back(legs.above?.crossing, @turns_above()))
    .plus(there_and_back(legs.below?.crossing, @turns_below()))
}

// The part of the route inside the layers that turn it. In a band, it's longer for a steeper ray.
fn Route.turns(self, legs: Legs) -> Span {
  there_and_back(legs.above?.turn, @turns_above())
    .plus(there_and_back(legs.below?.turn, @turns_below()))
}

pub fn Route.span(self, legs: Legs) -> Span { @crossings(legs).plus(@turns(legs)) }

// Returns the least and the most that the route can cover, for any ray of one band from `flat` to
// `steep`. The whole may rise and fall several times on the way, but each part only goes one way.
pub fn Route.bounds(self, flat: Legs, steep: Legs) -> (Span, Span) {
  (@crossings(steep).plus(@turns(flat)), @crossings(flat).plus(@turns(steep)))
}

fn there_and_back(leg: Span?, times: Int) -> Span {
  if times == 0 { return Span {} }
  Span {}.plus(leg else panic("a route only turns where its band does"), F64(2 * times))
}

// Whether sound can run straight and level between two ends at the same depth. It does so in
// uniform water, and along the axis of a sound channel.
pub fn has_level_path(column: Column) -> Bool {
  if column.between.size > 1 { return false }
  speed = column.between[0].speed
  is_on_axis(column) or column.above.get(1)?.speed == speed or column.below.get(1)?.speed == speed
}

// Whether both ends lie on a channel's axis, and the band begins with the ray that runs level along
// it. A ray is level where the water has its turning speed, so only the first band can.
pub fn Band.begins_on_axis(self, column: Column) -> Bool {
  @speed == column.between[0].speed and is_on_axis(column)
}

// Whether both ends lie at one depth, with faster water just above and just below.
fn is_on_axis(column: Column) -> Bool {
  speed = column.between[0].speed
  column.between.size == 1
    and turning_sample(column.above, speed) == 1
    and turning_sample(column.below, speed) == 1
}
