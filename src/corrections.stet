// Turns each fix's travel times into positions, and accounts for every ping.
import ./estimates { Estimate }
import ./paths { Path }
import ./positions
import ./promises
import ./reach { Pace, Spot }
import ./rings { Point, Ring }
import ./survey { Beacon, Fix, Ping, Survey }
import ./tracks { State, Stop, Verdict }
import ./water

pub table Status | words: Str {
  used           | "used"
  inconsistent   | "inconsistent"
  no_direct_path | "no direct path"
}

pub data PingReport {
  beacon: Text,
  seconds: F64,
  status: Status,
  is_too_short: Bool,  // It has no direct path because even the vertical one takes longer.
  paths: List<Path>,
}

// `misfits` has an item for each of the fix's pings: how many metres too long its range is for this
// position, or none if it has no direct path. Only a survey with a track has `ruled_out`.
pub data Position { east: F64, north: F64, misfits: List<F64?>, ruled_out: Bool? = none }

// A ping that can't be right if those in `against` are. Pings and positions are given by index.
// `metres` is its misfit at the position, or if there's none, the gap between two rings on the map.
pub data Disagreement { ping: Size, against: List<Size>, position: Size?, metres: F64 }

// Only a survey with a track has the last three fields.
pub data FixReport {
  name: Text,
  depth: F64,
  positions: List<Position>,
  pings: List<PingReport>,
  disagreements: List<Disagreement>,
  time: F64? = none,
  track: State? = none,
  estimate: Estimate? = none,
}

// What the search for paths made of one ping.
type Traced { paths: List<Path>, is_too_short: Bool }

pub fn correct_all(site: Survey) -> List<FixReport> {
  claim result.size == site.fixes.size
  claim every i in 0..result.size { promises.lists_each_ping(result[i], site.fixes[i]) }
  claim every report in result { promises.is_fair_to_all(report, site.tolerance) }
  claim every report in result { promises.lists_real_paths(report, site) }
  claim every i in 0..result.size { promises.measures_misfits(result[i], site.fixes[i], site) }
  claim every i in 0..result.size { promises.used_pings_agree(result[i], site.fixes[i], site) }
  claim every report in result { promises.has_separate_positions(report, site.tolerance) }
  claim every report in result { promises.explains_misfits(report, site.tolerance) }
  claim every i, report in result {
    promises.never_guesses(report, i, promises.listed_stops(result), site)
  }

  // The positions are all those that the listed paths' rings give, at the survey's tolerance.
  claim every i in 0..result.size {
    identical(
      result[i].points(),
      positions.locate(
        rings_of(site, site.fixes[i], result[i].paths()).filter_map(ring => ring),
        site.tolerance,
      ),
    )
  }

  claim every i in 0..result.size {
    promises.is_fair_in_pairs(
      result[i],
      rings_of(site, site.fixes[i], result[i].paths()),
      site.tolerance,
    )
  }

  var reports = List<FixReport>()
  for fix in site.fixes { reports.push(correct(site, fix)) }
  top_speed = site.top_speed else return reports

  pace = Pace { top_speed, tolerance: site.tolerance }
  stops = stops_of(site, reports)
  verdicts = tracks.judge(stops, launch_of(site), pace)
  estimated = estimates.of_lost_fixes(stops, verdicts, pace)
  spec alone = reports
  for i in 0..reports.size {
    invariant reports.size == alone.size
    invariant every done in 0..i { promises.keeps_findings(alone[done], reports[done]) }
    invariant every done in 0..i { reports[done].shows(stops[done].time, verdicts[done]) }
    invariant every later in i..reports.size { identical(alone[later], reports[later]) }
    invariant every report in reports { promises.is_fair_to_all(report, site.tolerance) }

    reports[i].add_track(stops[i].time, verdicts[i], estimated[i], site.tolerance)
  }

  prove every i, report in reports { identical(report.points(), stops[i].points) }
  prove identical(promises.listed_stops(reports), stops)
  prove every i, report in reports {
    report.positions.map(position => position.ruled_out == true) == verdicts[i].ruled_out
  }

  prove every i, fix in site.fixes {
    promises.measures_misfits(reports[i], fix, site)
      and promises.used_pings_agree(reports[i], fix, site)
  } by {
    promises.misfits_are_kept(alone[i], reports[i], fix, site)
    promises.fair_pings_agree(reports[i], fix, site)
  }

  reports
}

fn stops_of(site: Survey, reports: [FixReport]) -> List<Stop> {
  List.filled_by(reports.size, i => Stop {
    time: site.fixes[i].time else panic("parse checked the times"),
    points: reports[i].points(),
  })
}

fn launch_of(site: Survey) -> Spot? {
  site.launch.map(launch => Spot { time: launch.time, east: launch.east, north: launch.north })
}

spec fn FixReport.shows(self, time: F64, verdict: Verdict) -> Bool {
  identical(@time, some(time))
    and @track == verdict.state
    and every at, position in @positions { position.ruled_out == verdict.ruled_out.get(at) }
}

fn FixReport.add_track(
  edit self,
  time: F64,
  verdict: Verdict,
  estimate: Estimate?,
  tolerance: F64,
) {
  claim @shows(time, verdict)
  claim promises.keeps_findings(old self, self)
  claim if promises.is_fair_to_all(old self, tolerance) { promises.is_fair_to_all(self, tolerance) }

  @time = time
  @track = verdict.state
  @estimate = estimate
  if @positions.is_empty() { return }

  for at, edit position in @positions { position.ruled_out = verdict.ruled_out[at] }
  for at, edit ping in @pings {
    ping.status = status_of(at, ping.paths, @positions, @disagreements, tolerance)
  }
}

pub fn Position.point(self) -> Point { Point { east: @east, north: @north } }

// Without a track, no position is ruled out.
pub fn Position.is_ruled_out(self) -> Bool { @ruled_out == true }

fn FixReport.points(self) -> List<Point> { @positions.map(position => position.point()) }

fn FixReport.paths(self) -> List<List<Path>> { @pings.map(ping => ping.paths) }

// Returns every position of every fix, unless it's ruled out.
pub fn places(fixes: [FixReport]) -> List<Point> {
  fixes.flat_map(fix => {
    fix.positions.filter(position => not position.is_ruled_out()).map(position => position.point())
  })
}

fn correct(site: Survey, fix: Fix) -> FixReport {
  claim promises.lists_each_ping(result, fix)
  claim promises.has_no_track(result)
  claim promises.is_fair_to_all(result, site.tolerance)
  claim promises.lists_real_paths(result, site)
  claim promises.measures_misfits(result, fix, site)
  claim promises.used_pings_agree(result, fix, site)
  claim promises.has_separate_positions(result, site.tolerance)
  claim promises.explains_misfits(result, site.tolerance)
  claim identical(
    result.points(),
    positions.locate(rings_of(site, fix, result.paths()).filter_map(ring => ring), site.tolerance),
  )
  claim promises.is_fair_in_pairs(result, rings_of(site, fix, result.paths()), site.tolerance)

  var traced = List<Traced>()
  for ping in fix.pings { traced.push(trace_ping(site, fix.depth, ping)) }
  heard = rings_of(site, fix, traced.map(item => item.paths))
  points = positions.locate(heard.filter_map(ring => ring), site.tolerance)
  found = points.map(point => position_at(point, heard))
  prove every position in found {
    every at, ping in fix.pings {
      promises.is_misfit(position.misfits[at], traced[at].paths, ping.beacon, position, fix, site)
    }
  } by {
    promises.ring_measures(heard[at], traced[at].paths, ping, position, fix, site)
  }

  disagreements = if found.is_empty() {
    between_pairs(heard, site.tolerance)
  } else {
    at_positions(found, site.tolerance)
  }

  prove if found.is_empty() {
    every at in 0..heard.size {
      disagreements.any(pair => pair.ping == at or pair.against.has(at))
        == promises.is_in_doubt(heard, at, site.tolerance)
    }
  }

  var pings = List<PingReport>()
  for at, ping in fix.pings {
    invariant every done in pings { promises.could_be_heard(done.paths, done.seconds, site) }
    invariant if found.is_empty() {
      every i, done in pings {
        (done.status == :inconsistent) == promises.is_in_doubt(heard, i, site.tolerance)
      }
    }

    pings.push(PingReport {
      beacon: ping.beacon,
      seconds: ping.seconds,
      status: status_of(at, traced[at].paths, found, disagreements, site.tolerance),
      is_too_short: traced[at].is_too_short,
      paths: traced[at].paths,
    })
  }

  prove if found.is_empty() {
    every at, ping in pings {
      (ping.status == :inconsistent) == promises.is_in_doubt(heard, at, site.tolerance)
    }
  }

  prove every ping in pings { promises.could_be_heard(ping.paths, ping.seconds, site) }
  prove identical(pings.map(ping => ping.paths), traced.map(item => item.paths))
  prove identical(rings_of(site, fix, pings.map(ping => ping.paths)), heard)
  prove identical(found.map(position => position.point()), points)
  FixReport { name: fix.name, depth: fix.depth, positions: found, pings, disagreements }
}

fn trace_ping(site: Survey, depth: F64, ping: Ping) -> Traced {
  claim promises.could_be_heard(result.paths, ping.seconds, site)

  // The search is for this ping, and every path that it finds is listed.
  claim any paths.taking(sea, from, to, seconds) returned searched {
    identical(sea, site.sea)
      and identical(from, F64(site.beacon(ping).depth))
      and identical(to, depth)
      and identical(seconds, F64(ping.seconds))
      and (searched.size == 0 or identical(result.paths, searched))
  }

  beacon = site.beacon(ping)
  found = paths.taking(site.sea, beacon.depth, depth, ping.seconds)
  if not found.is_empty() { return Traced { paths: found, is_too_short: false } }

  // Straight above a beacon, half of all timing errors make a ping quicker than any path. Its range
  // stays as short as it was measured, so that the error counts against the tolerance.
  vertical = paths.vertical(site.sea, beacon.depth, depth)
  is_early = ping.seconds < vertical.seconds
  range = vertical.length * ping.seconds / vertical.seconds
  if is_early and vertical.length - range <= site.tolerance {
    return Traced { paths: [Path { ..vertical, range }], is_too_short: false }
  }

  Traced { paths: [], is_too_short: is_early }
}

// Returns an item for each of the fix's pings, given each one's paths.
fn rings_of(site: Survey, fix: Fix, found: [List<Path>]) -> List<Ring?> {
  require found.size == fix.pings.size
  claim result.size == found.size
  claim every at, ping in fix.pings { promises.is_ring_of(result[at], found[at], ping, fix, site) }

  var heard = List<Ring?>()
  for at, ping in fix.pings { heard.push(ring_of(site.beacon(ping), fix.depth, found[at])) }
  heard
}

fn ring_of(beacon: Beacon, depth: F64, found: [Path]) -> Ring? {
  if found.is_empty() { return none }
  drop = (water.to_millimetre(beacon.depth) - water.to_millimetre(depth)).abs()
  Ring { center: beacon.point(), drop, ranges: found.map(path => path.range) }
}

fn position_at(point: Point, heard: [Ring?]) -> Position {
  misfits = heard.map(item => item.map(ring => ring.misfit(point)))
  Position { east: point.east, north: point.north, misfits }
}

fn Position.accepts(self, ping: Size, tolerance: F64) -> Bool {
  @misfits.get(ping) is some(some(misfit)) and rings.is_tolerated(misfit, tolerance)
}

fn at_positions(found: [Position], tolerance: F64) -> List<Disagreement> {
  claim promises.are_the_misses(result, found, tolerance)

  var all = List<Disagreement>()
  for index, position in found {
    var against = List<Size>()
    for ping in 0..position.misfits.size {
      if position.accepts(ping, tolerance) { against.push(ping) }
    }

    for ping, misfit in position.misfits {
      if misfit is some(metres) and not position.accepts(ping, tolerance) {
        all.push(Disagreement { ping, against, position: index, metres })
      }
    }
  }

  all
}

fn between_pairs(heard: [Ring?], tolerance: F64) -> List<Disagreement> {
  claim every item in result {
    item.against.size == 1
      and item.position is none
      and promises.cannot_meet(heard, item.ping, item.against[0], tolerance)
  }

  claim every ping in 0..heard.size {
    every other in 0..heard.size {
      if promises.cannot_meet(heard, ping, other, tolerance) {
        any item in result { item.ping == ping and item.against == [other] }
      }
    }
  }

  var all = List<Disagreement>()
  for ping in 0..heard.size {
    for other in ping + 1..heard.size {
      if heard[ping] is some(a) and heard[other] is some(b) and rings.gap(a, b, tolerance) > 0.0 {
        all.push(Disagreement {
          ping,
          against: [other],
          position: none,
          metres: rings.gap(a, b, 0.0),
        })
      }
    }
  }

  all
}

// Where the positions rest on different pings, nothing says which are right, so a ping is only used
// if all those that the track leaves accept it. With no position, both pings of a pair that can't
// meet are in doubt.
fn status_of(
  ping: Size,
  its_paths: [Path],
  found: [Position],
  disagreements: [Disagreement],
  tolerance: F64,
) -> Status {
  if its_paths.is_empty() { return :no_direct_path }
  is_consistent = if found.is_empty() {
    not disagreements.any(pair => pair.ping == ping or pair.against.has(ping))
  } else {
    found.any(position => not position.is_ruled_out())
      and found.all(position => position.is_ruled_out() or position.accepts(ping, tolerance))
  }

  if is_consistent { :used } else { :inconsistent }
}
