// Searches for the direct paths that take a given time.
import ./arcs { Arcs, Legs }
import ./fans { Band, Route, no_turns, one_swing }
import ./sieve
import ./water { Column, Water }

pub data Path {
  range: F64,   // the straight line between the ends, which is the corrected range
  across: F64,  // that line's extent on the map
  length: F64,  // along the curve
  seconds: F64,
  degrees: F64,  // below the horizontal, as the path leaves its source
  turns: Int,
  shallowest: F64,
  deepest: F64,
}

// Ranges that are closer than this, in metres, count as one.
const range_resolution = 0.01

// The search stops dividing rays whose times are this close, and interpolates between them.
const time_resolution = 1e-6

// Keeps a path at the very edge of a band from being lost to rounding.
const time_rounding = 1e-10

type Search { column: Column, is_from_below: Bool, seconds: F64 }

// Returns the direct paths from one depth to another that take this long, shortest range first.
pub fn taking(sea: Water, from: F64, to: F64, seconds: F64) -> List<Path> {
  require seconds > 0.0
  claim every path in result { path.stays_in(sea) and path.takes(seconds) }

  search = Search { column: sea.column(from, to), is_from_below: from > to, seconds }
  var found = List<Path>()
  if fans.has_level_path(search.column) { found.push(search.level_path()) }
  for band in search.likely_bands() { search.add_paths_of(band, edit found) }

  distinct = distinct_ranges(found)
  if not distinct.all(path => path.stays_in(sea)) { panic("a band's rays turn inside the water") }
  if not distinct.all(path => path.takes(seconds)) { panic("the search only keeps rays on time") }
  distinct
}

// The depths of the turns come from the C code, and are compared to the millimetre.
pub fn Path.stays_in(self, sea: Water) -> Bool { sea.holds(@shallowest) and sea.holds(@deepest) }

// That's twice the search's resolution, and at most 4 mm of range.
pub fn Path.takes(self, seconds: F64) -> Bool { (@seconds - seconds).abs() <= 2e-6 }

// Returns the path straight up or down, which is the quickest between two depths.
pub fn vertical(sea: Water, from: F64, to: F64) -> Path {
  claim result.stays_in(sea) and result.across == 0.0

  column = sea.column(from, to)
  band = fans.bands(column).last() else panic("the last band has the vertical ray")
  path = path_of(column, from > to, band.trace(column, 1.0), no_turns)
  if not (path.stays_in(sea) and path.across == 0.0) { panic("a vertical ray doesn't bend") }
  path
}

// Returns the bands that may have a path that takes the time.
fn Search.likely_bands(self) -> List<Band> {
  sieve.bands_worth_searching(@column, fans.bands(@column), (least, most) => {
    least.seconds - time_resolution <= @seconds <= most.seconds + time_resolution
  })
}

fn Search.add_paths_of(self, band: Band, edit found: List<Path>) {
  flattest = @flattest_sine(band)
  if flattest >= band.steepest_sine() { return }
  flat = band.trace(@column, flattest)
  steep = band.trace(@column, band.steepest_sine())
  @divide(band, band.routes(), flat, steep, edit found)
}

// Returns where the search of a band begins. On a channel's axis there's no end of flatter rays
// with more swings, so it leaves out those that have the level path's range, to within the
// resolution.
fn Search.flattest_sine(self, band: Band) -> F64 {
  if not band.begins_on_axis(@column) { return fans.flattest_sine }
  (range_resolution / (band.speed * @seconds)).sqrt()
}

fn Search.level_path(self) -> Path {
  end = @column.between[0]
  range = end.speed * @seconds
  Path {
    range,
    across: range,
    length: range,
    seconds: @seconds,
    degrees: 0.0,
    turns: 0,
    shallowest: end.depth,
    deepest: end.depth,
  }
}

// A route's time may rise and fall several times across a band, so a plain bisection would miss
// paths. This only drops a stretch of rays once `time_bounds` rules out every route in it.
fn Search.divide(
  self,
  band: Band,
  routes: [Route],
  flat: Legs,
  steep: Legs,
  edit found: List<Path>,
) {
  var unsettled = List<Route>()
  for route in routes {
    (fewest, most) = @swings_that_may_fit(band, route, flat, steep) else continue
    (quickest, slowest) = time_bounds(Route { ..route, swings: most }, flat, steep)
    if slowest - quickest > time_resolution {
      unsettled.push(route)
      continue
    }

    for swings in fewest..=most {
      if @interpolate(band, Route { ..route, swings }, flat, steep) is some(path) {
        found.push(path)
      }
    }
  }

  if unsettled.is_empty() { return }
  middle = band.trace(@column, (flat.ray.sine + steep.ray.sine) / 2.0)
  @divide(band, unsettled, flat, middle, edit found)
  @divide(band, unsettled, middle, steep, edit found)
}

fn time_bounds(route: Route, flat: Legs, steep: Legs) -> (F64, F64) {
  (least, most) = route.bounds(flat, steep)
  (least.seconds - time_rounding, most.seconds + time_rounding)
}

// Returns the fewest and the most swings with which the route could take the time.
fn Search.swings_that_may_fit(
  self,
  band: Band,
  route: Route,
  flat: Legs,
  steep: Legs,
) -> (Int, Int)? {
  (quickest, slowest) = time_bounds(route, flat, steep)
  if @seconds < quickest { return none }
  if not band.has_swings() {
    return if @seconds <= slowest { (0, 0) } else { none }
  }

  (quickest_swing, slowest_swing) = swing_bounds(flat, steep)
  fewest = max((@seconds - slowest) / slowest_swing, 0.0).ceil()
  most = ((@seconds - quickest) / quickest_swing).floor()
  if fewest > most { return none }
  (count_of(fewest), count_of(most))
}

fn swing_bounds(flat: Legs, steep: Legs) -> (F64, F64) {
  (quickest, slowest) = time_bounds(no_turns, flat, steep)
  (quickest_with_one, slowest_with_one) = time_bounds(one_swing, flat, steep)
  (quickest_with_one - quickest, slowest_with_one - slowest)
}

fn count_of(swings: F64) -> Int { swings.to_int() else panic("a swing takes some time") }

// Returns the path between two close rays, if the time lies between theirs.
fn Search.interpolate(self, band: Band, route: Route, flat: Legs, steep: Legs) -> Path? {
  flat_miss = route.span(flat).seconds - @seconds
  steep_miss = route.span(steep).seconds - @seconds
  legs = if flat_miss.abs() <= time_rounding {
    flat
  } else if steep_miss.abs() <= time_rounding {
    steep
  } else if (flat_miss < 0.0) != (steep_miss < 0.0) {
    share = flat_miss / (flat_miss - steep_miss)
    band.trace(@column, flat.ray.sine + share * (steep.ray.sine - flat.ray.sine))
  } else {
    return none
  }

  path_of(@column, @is_from_below, legs, route)
}

fn path_of(column: Column, is_from_below: Bool, legs: Legs, route: Route) -> Path {
  shallow = column.above[0]
  deep = column.below[0]
  span = route.span(legs)
  source = if is_from_below { deep } else { shallow }
  leaves_upward = if is_from_below { not route.ends_up } else { route.starts_up }
  degrees = Arcs.angle(legs.ray, source.speed).to_degrees()
  Path {
    range: span.across.hypot(deep.depth - shallow.depth),
    across: span.across,
    length: span.length,
    seconds: span.seconds,
    degrees: if leaves_upward { -degrees } else { degrees },
    turns: route.turns_above() + route.turns_below(),
    shallowest: if route.turns_above() > 0 and legs.above is some(top) {
      top.depth
    } else {
      shallow.depth
    },
    deepest: if route.turns_below() > 0 and legs.below is some(bottom) {
      bottom.depth
    } else {
      deep.depth
    },
  }
}

// The path is in the list, or one whose range is within a centimetre of it is.
spec fn is_listed(path: Path, kept: [Path]) -> Bool {
  any one in kept {
    identical(one, path) or (one.range <= path.range and path.range - one.range < 0.01)
  }
}

fn distinct_ranges(found: [Path]) -> List<Path> {
  claim every one in result {
    any path in found { identical(one, path) }
  }

  claim every path in found { is_listed(path, result) }

  var kept = List<Path>()
  in_order = found.sorted_by(path => path.range)
  for at, path in in_order {
    invariant every done in in_order[..at] { is_listed(done, kept) }
    invariant every one in kept {
      any done in in_order[..at] { identical(one, done) }
    }

    if kept.last() is some(last) and path.range - last.range < range_resolution { continue }
    kept.push(path)
  }

  kept
}
