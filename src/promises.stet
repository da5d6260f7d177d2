// What a fix's report promises. These rules are only used by claims, and are worded from the survey
// and the report, apart from the code that they judge.
import ./corrections { Disagreement, FixReport, PingReport, Position }
import ./paths { Path }
import ./reach { Pace, Spot }
import ./rings { Ring, are_separate }
import ./survey { Beacon, Fix, Ping, Survey }
import ./tracks { Stop, Verdict }
import ./water { to_millimetre }

// Every ping is listed exactly once, in its own place, and so has exactly one status.
pub spec fn lists_each_ping(report: FixReport, fix: Fix) -> Bool {
  report.name == fix.name
    and report.depth == fix.depth
    and report.pings.size == fix.pings.size
    and every i in 0..fix.pings.size {
      report.pings[i].beacon == fix.pings[i].beacon
        and report.pings[i].seconds == fix.pings[i].seconds
    }
}

spec fn is_within(position: Position, ping: Int, tolerance: F64) -> Bool {
  0 <= ping < position.misfits.size
    and position.misfits[ping] is some(misfit)
    and -tolerance <= misfit <= tolerance
}

spec fn has_one_left(found: [Position]) -> Bool {
  any position in found { position.ruled_out != true }
}

// A ping lacks a direct path exactly if none is listed. Otherwise, if there are positions, it's
// used exactly if one is left, and it's within the tolerance of all those that aren't ruled out.
spec fn is_fair(ping: PingReport, at: Int, found: [Position], tolerance: F64) -> Bool {
  (ping.status == :no_direct_path) == (ping.paths.size == 0)
    and if ping.paths.size > 0 and found.size > 0 {
      (ping.status == :used)
        == (has_one_left(found) and every position in found {
          position.ruled_out == true or is_within(position, at, tolerance)
        })
    }
}

pub spec fn is_fair_to_all(report: FixReport, tolerance: F64) -> Bool {
  every at, ping in report.pings { is_fair(ping, at, report.positions, tolerance) }
}

// A ping that's quicker than the vertical path, by no more than the tolerance, is given that path.
// Its range is still only as far as sound gets in the ping's time.
spec fn stands_in_for(path: Path, seconds: F64, tolerance: F64) -> Bool {
  path.across == 0.0
    and seconds < path.seconds
    and identical(path.range, path.length * seconds / path.seconds)
    and path.length - path.range <= tolerance
}

// Each path stays in the water, and takes the ping's time.
pub spec fn could_be_heard(found: [Path], seconds: F64, site: Survey) -> Bool {
  every path in found {
    path.stays_in(site.sea)
      and (path.takes(seconds)
        or (found.size == 1 and stands_in_for(path, seconds, site.tolerance)))
  }
}

pub spec fn lists_real_paths(report: FixReport, site: Survey) -> Bool {
  every ping in report.pings { could_be_heard(ping.paths, ping.seconds, site) }
}

spec fn beacon_named(name: Str, site: Survey) -> Beacon? {
  site.beacons.first_where(beacon => beacon.name == name)
}

spec fn drop_from(beacon: Beacon, fix: Fix) -> F64 {
  (to_millimetre(beacon.depth) - to_millimetre(fix.depth)).abs()
}

// The straight line from a beacon to the robot, if it's at this position.
spec fn distance(beacon: Beacon, position: Position, fix: Fix) -> F64 {
  east = position.east - beacon.east
  north = position.north - beacon.north
  drop = drop_from(beacon, fix)
  (east * east + north * north + drop * drop).sqrt()
}

// A ping with paths has a ring around its own beacon, with the range of each of them.
pub spec fn is_ring_of(heard: Ring?, found: [Path], ping: Ping, fix: Fix, site: Survey) -> Bool {
  ring = heard else return found.size == 0
  beacon_named(ping.beacon, site) is some(beacon)
    and identical(ring.center.east, beacon.east)
    and identical(ring.center.north, beacon.north)
    and identical(ring.drop, drop_from(beacon, fix))
    and identical(ring.ranges, found.map(path => path.range))
}

// A misfit is how much longer the nearest of the ping's ranges is than the line to the position.
pub spec fn is_misfit(
  listed: F64?,
  found: [Path],
  name: Str,
  position: Position,
  fix: Fix,
  site: Survey,
) -> Bool {
  misfit = listed else return found.size == 0
  beacon = beacon_named(name, site) else return false
  line = distance(beacon, position, fix)
  (any path in found { identical(misfit, path.range - line) })
    and every path in found { not (path.range - line).abs() < misfit.abs() }
}

// So a ring's misfit is its ping's.
pub proof fn ring_measures(
  heard: Ring?,
  found: [Path],
  ping: Ping,
  position: Position,
  fix: Fix,
  site: Survey,
) {
  require is_ring_of(heard, found, ping, fix, site)
  claim is_misfit(
    heard.map(ring => ring.misfit(position.point())),
    found,
    ping.beacon,
    position,
    fix,
    site,
  )

  if heard is some(ring) {
    prove every i in 0..found.size { identical(ring.ranges[i], found[i].range) }
    prove every i in 0..found.size {
      not (ring.ranges[i] - ring.distance(position.point())).abs()
        < ring.misfit(position.point()).abs()
    }
  }
}

pub spec fn measures_misfits(report: FixReport, fix: Fix, site: Survey) -> Bool {
  every position in report.positions {
    position.misfits.size == report.pings.size and every at, ping in report.pings {
      is_misfit(position.misfits[at], ping.paths, ping.beacon, position, fix, site)
    }
  }
}

// One of the ping's paths reaches from its beacon to the position, to within the tolerance.
spec fn reaches(ping: PingReport, position: Position, fix: Fix, site: Survey) -> Bool {
  beacon_named(ping.beacon, site) is some(beacon) and any path in ping.paths {
    (path.range - distance(beacon, position, fix)).abs() <= site.tolerance
  }
}

// This leaves out the misfits, so that a slip in them can't hide a bad ping.
pub spec fn used_pings_agree(report: FixReport, fix: Fix, site: Survey) -> Bool {
  every ping in report.pings {
    if ping.status == :used {
      (report.positions.size == 0 or has_one_left(report.positions))
        and every position in report.positions {
          position.ruled_out == true or reaches(ping, position, fix, site)
        }
    }
  }
}

pub spec fn has_separate_positions(report: FixReport, tolerance: F64) -> Bool {
  every i in 0..report.positions.size {
    every j in 0..i {
      are_separate(report.positions[i].point(), report.positions[j].point(), tolerance)
    }
  }
}

// Two pings' rings stay apart, even if each range is off by the tolerance.
pub spec fn cannot_meet(heard: [Ring?], first: Int, second: Int, tolerance: F64) -> Bool {
  0 <= first < second < heard.size
    and heard[first] is some(a)
    and heard[second] is some(b)
    and rings.gap(a, b, tolerance) > 0.0
}

pub spec fn is_in_doubt(heard: [Ring?], ping: Int, tolerance: F64) -> Bool {
  any other in 0..heard.size {
    cannot_meet(heard, ping, other, tolerance) or cannot_meet(heard, other, ping, tolerance)
  }
}

// In a fix with no position, a ping is inconsistent exactly if its ring can't meet another's.
pub spec fn is_fair_in_pairs(report: FixReport, heard: [Ring?], tolerance: F64) -> Bool {
  report.positions.size > 0 or every at, ping in report.pings {
    (ping.status == :inconsistent) == is_in_doubt(heard, at, tolerance)
  }
}

// The ping has a range, and it's further from the position than the tolerance.
spec fn misses(position: Position, ping: Int, tolerance: F64) -> Bool {
  0 <= ping < position.misfits.size
    and position.misfits[ping] is not none
    and not is_within(position, ping, tolerance)
}

pub spec fn is_a_miss(item: Disagreement, found: [Position], tolerance: F64) -> Bool {
  item.position is some(at)
    and at < found.size
    and misses(found[at], item.ping, tolerance)
    and found[at].misfits[item.ping] is some(misfit)
    and identical(misfit, item.metres)
}

pub spec fn are_the_misses(listed: [Disagreement], found: [Position], tolerance: F64) -> Bool {
  (every item in listed { is_a_miss(item, found, tolerance) }) and every at, position in found {
    every ping in 0..position.misfits.size {
      if misses(position, ping, tolerance) {
        any item in listed { item.ping == ping and item.position == at }
      }
    }
  }
}

// In a fix with positions, there's a disagreement exactly where a ping misses one.
pub spec fn explains_misfits(report: FixReport, tolerance: F64) -> Bool {
  report.positions.size == 0 or are_the_misses(report.disagreements, report.positions, tolerance)
}

// The track leaves every position, path and disagreement as it was, and in its place. In a fix with
// no position, it leaves the statuses too.
pub spec fn keeps_findings(alone: FixReport, tracked: FixReport) -> Bool {
  tracked.name == alone.name
    and identical(tracked.depth, alone.depth)
    and identical(tracked.disagreements, alone.disagreements)
    and tracked.positions.size == alone.positions.size
    and tracked.pings.size == alone.pings.size
    and (alone.positions.size > 0 or identical(tracked.pings, alone.pings))
    and (every at, position in tracked.positions {
      identical(position, Position { ..alone.positions[at], ruled_out: position.ruled_out })
    })
    and every at, ping in tracked.pings {
      identical(ping, PingReport { ..alone.pings[at], status: ping.status })
    }
}

pub proof fn misfits_are_kept(alone: FixReport, tracked: FixReport, fix: Fix, site: Survey) {
  require keeps_findings(alone, tracked), measures_misfits(alone, fix, site)
  claim measures_misfits(tracked, fix, site)
}

pub proof fn fair_pings_agree(report: FixReport, fix: Fix, site: Survey) {
  require is_fair_to_all(report, site.tolerance), measures_misfits(report, fix, site)
  claim used_pings_agree(report, fix, site)
}

pub spec fn has_no_track(report: FixReport) -> Bool {
  report.time is none
    and report.track is none
    and report.estimate is none
    and every position in report.positions { position.ruled_out is none }
}

// Each fix's reported time and positions. With a track, no time is missing.
pub spec fn listed_stops(reports: [FixReport]) -> [Stop] {
  reports.map(report => Stop {
    time: report.time else F64.nan(),
    points: report.positions.map(position => position.point()),
  })
}

// The report of the fix at this index has the survey's time, and only says what all of the best
// tracks agree on, at the survey's own launch, top speed and tolerance.
pub spec fn never_guesses(report: FixReport, fix: Int, stops: [Stop], site: Survey) -> Bool {
  top_speed = site.top_speed else return has_no_track(report)
  state = report.track else return false
  time = site.fixes[fix].time else return false
  report.time == F64(time)
    and tracks.is_no_guess(
      Verdict { state, ruled_out: report.positions.map(position => position.ruled_out == true) },
      fix,
      stops,
      site.launch.map(at => Spot { time: at.time, east: at.east, north: at.north }),
      Pace { top_speed, tolerance: site.tolerance },
    )
}
