// Lays out every direct path between two depths.
//
// A ray turns back where the water reaches its turning speed. It's direct as long as it meets such
// water before it meets the surface or the seabed. So the rays are sorted into bands, within which
// they all turn in the same layers, and a side with no such layer is never entered.
import ./arcs { Arcs, Ray, Span, Turn }
import ./water { Column, Sample }

// The rays whose turning speeds run from `speed` to `limit`. The last band has no limit, and ends
// with the vertical ray. `above` and `below` index the far sample of the layer that turns the rays
// on that side, and are none if they'd reach the surface or the seabed.
pub data Band { speed: F64, limit: F64?, above: Size?, below: Size? }

// From the shallower end up to a turn, or from the deeper end down to one.
pub data Detour { crossing: Span, turn: Turn }

// The pieces from which all of one ray's paths are made.
pub data Legs { ray: Ray, between: Span, above: Detour?, below: Detour? }

// How a path is put together. It may leave the shallower end upward, and reach the deeper end from
// beneath. In a sound channel, it may also make any number of whole swings up and down.
pub data Route { starts_up: Bool, ends_up: Bool, swings: Int }

// An exactly level ray never crosses a uniform layer. This one is as good as level, and does.
pub const flattest_sine = 1e-30

// Returns the first sample that's faster than `speed`.
fn turning_sample(side: [Sample], speed: F64) -> Size? {
  for at, sample in side {
    if sample.speed > speed { return at }
  }

  none
}

fn band_from(column: Column, speed: F64) -> Band {
  above = turning_sample(column.above, speed)
  below = turning_sample(column.below, speed)
  var limit: F64? = none
  if above is some(at) { limit = column.above[at].speed }
  if below is some(at) and not (limit is some(lower) and lower < column.below[at].speed) {
    limit = column.below[at].speed
  }

  Band { speed, limit, above, below }
}

// Returns the bands from the flattest ray that joins the two depths to the vertical one.
pub fn bands(column: Column) -> List<Band> {
  var speed = column.between.map(sample => sample.speed).max() else panic("a column has two ends")
  var found = List<Band>()
  loop {
    band = band_from(column, speed)
    found.push(band)
    speed = band.limit else return found
  }
}

pub fn Band.steepest_sine(self) -> F64 {
  limit = @limit else return 1.0
  ((limit - @speed) * (limit + @speed)).sqrt() / limit
}

// Returns the band's routes that have no swings. Each can take swings if `has_swings`.
pub fn Band.routes(self) -> List<Route> {
  var routes = List<Route>()
  for starts_up in [false, true] {
    for ends_up in [false, true] {
      if (starts_up and @above is none) or (ends_up and @below is none) { continue }
      routes.push(Route { starts_up, ends_up, swings: 0 })
    }
  }

  routes
}

pub fn Band.has_swings(self) -> Bool { @above is not none and @below is not none }

pub fn Band.trace(self, column: Column, sine: F64) -> Legs {
  ray = Ray { speed: @speed, sine }
  Legs {
    ray,
    between: Arcs.cross(ray, column.between),
    above: @above.map(far => detour(ray, column.above, far)),
    below: @below.map(far => detour(ray, column.below, far)),
  }
}

fn detour(ray: Ray, side: [Sample], far: Size) -> Detour {
  Detour { crossing: Arcs.cross(ray, side[..far]), turn: Arcs.turn(ray, side[far - 1], side[far]) }
}

pub fn Route.turns_above(self) -> Int {
  @swings + if @starts_up { 1 } else { 0 }
}

pub fn Route.turns_below(self) -> Int {
  @swings + if @ends_up { 1 } else { 0 }
}

// The part of a route that crosses whole layers. In a band, it's shorter for a steeper ray.
pub fn Legs.crossings(self, route: Route) -> Span {
  Span {}
    .plus(@between, F64(1 + 2 * route.swings))
    .plus(there_and_back(@above?.crossing, route.turns_above()))
    .plus(there_and_back(@below?.crossing, route.turns_below()))
}

// The part of a route inside the layers that turn it. In a band, it's longer for a steeper ray.
pub fn Legs.turns(self, route: Route) -> Span {
  there_and_back(@above?.turn.span, route.turns_above())
    .plus(there_and_back(@below?.turn.span, route.turns_below()))
}

pub fn Legs.span(self, route: Route) -> Span { @crossings(route).plus(@turns(route)) }

fn there_and_back(leg: Span?, times: Int) -> Span {
  if times == 0 { return Span {} }
  Span {}.plus(leg else panic("a route only turns where its band does"), F64(2 * times))
}

// Whether sound can run straight and level between two ends at the same depth. It does so in
// uniform water, and along the axis of a sound channel.
pub fn has_level_path(column: Column) -> Bool {
  if column.between.size > 1 { return false }
  speed = column.between[0].speed
  is_on_axis(column) or column.above.get(1)?.speed == speed or column.below.get(1)?.speed == speed
}

// Whether both ends lie at one depth, with faster water just above and just below.
pub fn is_on_axis(column: Column) -> Bool {
  speed = column.between[0].speed
  column.between.size == 1
    and turning_sample(column.above, speed) == 1
    and turning_sample(column.below, speed) == 1
}
