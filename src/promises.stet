// What a fix's report promises. These rules are only used by claims, and are worded from the survey
// and the report, apart from the code that they judge.
import ./corrections { FixReport, PingReport, Position }
import ./paths { Path }
import ./survey { Fix, Survey }

// Every ping is listed exactly once, in its own place, and so has exactly one status.
pub spec fn lists_each_ping(report: FixReport, fix: Fix) -> Bool {
  report.name == fix.name and report.pings.size == fix.pings.size and every i in 0..fix.pings.size {
    report.pings[i].beacon == fix.pings[i].beacon
      and report.pings[i].seconds == fix.pings[i].seconds
  }
}

spec fn is_within(position: Position, ping: Int, tolerance: F64) -> Bool {
  0 <= ping < position.misfits.size
    and position.misfits[ping] is some(misfit)
    and -tolerance <= misfit <= tolerance
}

// A ping lacks a direct path exactly if none is listed. Otherwise, if there are positions, it's
// used exactly if it's within the tolerance of them all.
spec fn is_fair(ping: PingReport, at: Int, found: [Position], tolerance: F64) -> Bool {
  (ping.status == :no_direct_path) == (ping.paths.size == 0)
    and if ping.paths.size > 0 and found.size > 0 {
      (ping.status == :used) == every position in found { is_within(position, at, tolerance) }
    }
}

pub spec fn is_fair_to_all(report: FixReport, tolerance: F64) -> Bool {
  every at, ping in report.pings { is_fair(ping, at, report.positions, tolerance) }
}

// A ping that's quicker than the vertical path, by no more than the tolerance, is given that path.
spec fn stands_in_for(path: Path, seconds: F64, tolerance: F64) -> Bool {
  path.across == 0.0
    and seconds < path.seconds
    and path.range * (1.0 - seconds / path.seconds) <= tolerance
}

// Each path stays in the water, and takes the ping's time.
pub spec fn could_be_heard(found: [Path], seconds: F64, site: Survey) -> Bool {
  every path in found {
    path.stays_in(site.sea)
      and (path.takes(seconds)
        or (found.size == 1 and stands_in_for(path, seconds, site.tolerance)))
  }
}

pub spec fn lists_real_paths(report: FixReport, site: Survey) -> Bool {
  every ping in report.pings { could_be_heard(ping.paths, ping.seconds, site) }
}
