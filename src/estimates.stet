// Estimates where the robot was at a lost fix, from the settled fixes on each side of it.
import ./reach { Pace, Spot }
import ./rings { Point }
import ./tracks { Stop, Verdict }

// If the settled fixes are right, the robot was no more than `within` metres from this place.
pub data Estimate { east: F64, north: F64, within: F64 }

// Returns an item for each fix.
pub fn of_lost_fixes(stops: [Stop], verdicts: [Verdict], pace: Pace) -> List<Estimate?> {
  var found: List<Estimate?> = List.filled(stops.size, none), last_settled: Int? = none
  for fix, verdict in verdicts {
    if verdict.state != :settled { continue }
    if last_settled is some(earlier) {
      from = settled_spot(stops[earlier], verdicts[earlier])
      to = settled_spot(stops[fix], verdict)
      for at in earlier + 1..fix {
        if verdicts[at].state == :lost { found[at] = between(from, to, stops[at].time, pace) }
      }
    }

    last_settled = fix
  }

  found
}

fn settled_spot(stop: Stop, verdict: Verdict) -> Spot {
  stop.spot(verdict.ruled_out.find(false) else panic("a settled fix has one position left"))
}

fn between(from: Spot, to: Spot, time: F64, pace: Pace) -> Estimate {
  share = (time - from.time) / (to.time - from.time)
  east = from.east + share * (to.east - from.east)
  north = from.north + share * (to.north - from.north)
  within = min(
    pace.reach(time - from.time) + from.point().distance(Point { east, north }),
    pace.reach(to.time - time) + to.point().distance(Point { east, north }),
  )

  Estimate { east, north, within }
}
