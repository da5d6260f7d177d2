// Finds the distances from a beacon at which no direct path reaches a given depth.
import ./arcs { Legs }
import ./fans { Band, Route }
import ./sieve
import ./water { Column, Water }

// A stretch of distances across the map, in metres.
pub data Shadow { from: F64, to: F64 }

// A shadow's edges are found to within this many metres, and a narrower shadow is left out. It
// grows with the map, since a sound channel can cast another shadow every few hundred metres
// without end.
fn resolution(farthest: F64) -> F64 { max(0.05, farthest / 100_000.0) }

spec fn are_in_order(shadows: [Shadow]) -> Bool {
  every i, shadow in shadows {
    shadow.from < shadow.to and every j in 0..i { shadows[j].to <= shadow.from }
  }
}

spec fn is_dark(shadows: [Shadow], distance: F64) -> Bool {
  any shadow in shadows { shadow.from < distance and distance < shadow.to }
}

// The distances that no path has been seen to reach yet.
type Darkness { shadows: List<Shadow>, resolution: F64 }
  claim are_in_order(@shadows)

// Returns the shadows out to `farthest`, nearest first.
pub fn between(sea: Water, from: F64, to: F64, farthest: F64) -> List<Shadow> {
  require farthest > 0.0
  claim are_in_order(result)

  column = sea.column(from, to)
  if fans.has_level_path(column) { return [] }

  var darkness = Darkness {
    shadows: [Shadow { from: 0.0, to: farthest }],
    resolution: resolution(farthest),
  }

  // The rays that don't turn reach every distance out to the flattest one's.
  bands = fans.bands(column)
  darkness.light(0.0, bands[0].trace(column, fans.flattest_sine).between.across)

  likely = darkness.likely_bands(column, bands).map(band => TracedBand(column, band))
  darkness.light_between_ends(likely)
  darkness.sweep_all(column, likely, farthest)
  darkness.shadows
}

// A band, with its flattest ray and its steepest.
type TracedBand { band: Band, flat: Legs, steep: Legs }

fn TracedBand.new(column: Column, band: Band) -> TracedBand {
  flat = band.trace(column, fans.flattest_sine)
  TracedBand { band, flat, steep: band.trace(column, band.steepest_sine()) }
}

// Returns the bands that may reach into a shadow.
fn Darkness.likely_bands(self, column: Column, bands: [Band]) -> List<Band> {
  sieve.bands_worth_searching(column, bands, (least, most) => @overlaps(least.across, most.across))
}

// Lights what lies between each band's two ends. Doing this before any sweep saves searching one
// band for places that the next plainly reaches.
fn Darkness.light_between_ends(edit self, bands: [TracedBand]) {
  for TracedBand { band, flat, steep } in bands {
    for route in band.routes() { @light_between(route, flat, steep) }
  }

  // Rounding leaves slivers between the bands, which aren't worth a search.
  @drop_slivers()
}

// Sweeps each route of each band, with more and more swings until it's past the last shadow.
fn Darkness.sweep_all(edit self, column: Column, bands: [TracedBand], farthest: F64) {
  for TracedBand { band, flat, steep } in bands {
    for first in band.routes() {
      var route = copy first
      while @overlaps(route.bounds(flat, steep).0.across, farthest) {
        @sweep(column, band, route, flat, steep)
        if not band.has_swings() { break }
        route.swings += 1
      }
    }
  }

  @drop_slivers()
}

fn Darkness.drop_slivers(edit self) {
  @shadows = @shadows.filter(shadow => shadow.to - shadow.from >= @resolution)
}

fn Darkness.light_between(edit self, route: Route, a: Legs, b: Legs) {
  (one, other) = (route.span(a).across, route.span(b).across)
  @light(min(one, other), max(one, other))
}

// Lights all that a route reaches. It reaches every distance between those of any two of its rays,
// and the rays between them are only traced if they might reach into a shadow as well. Going
// breadth first lights the most with the fewest rays.
fn Darkness.sweep(edit self, column: Column, band: Band, route: Route, flat: Legs, steep: Legs) {
  var pairs = Deque<(Legs, Legs)>()
  pairs.push_back((flat, steep))
  while pairs.pop_front() is some((a, b)) {
    @light_between(route, a, b)
    (least, most) = route.bounds(a, b)
    if @overlaps(least.across + @resolution, most.across - @resolution) {
      middle = band.trace(column, (a.ray.sine + b.ray.sine) / 2.0)
      pairs.push_back((a, middle))
      pairs.push_back((middle, b))
    }
  }
}

fn Darkness.overlaps(self, from: F64, to: F64) -> Bool {
  claim result == (from < to and any shadow in @shadows { from < shadow.to and shadow.from < to })

  next = @shadows.partition_point(shadow => shadow.to <= from)
  from < to and next < @shadows.size and @shadows[next].from < to
}

fn Darkness.light(edit self, from: F64, to: F64) {
  // It lights the whole stretch, and nothing else.
  claim every distance: F64 {
    is_dark(@shadows, distance)
      == (is_dark(old @shadows, distance)
        and not (from < to and from <= distance and distance <= to))
  }

  if not @overlaps(from, to) { return }
  start = @shadows.partition_point(shadow => shadow.to <= from)
  end = @shadows.partition_point(shadow => shadow.from < to)
  before = Shadow { from: @shadows[start].from, to: from }
  after = Shadow { from: to, to: @shadows[end - 1].to }
  spec beyond = @shadows[end..]
  @shadows.remove_range(start, end)
  if after.from < after.to { @shadows.insert(start, after) }
  if before.from < before.to { @shadows.insert(start, before) }
  prove every shadow in beyond {
    any kept in @shadows { identical(kept, shadow) }
  }

  prove if after.from < after.to {
    any kept in @shadows { identical(kept, after) }
  }
}
