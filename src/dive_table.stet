// Lays a dive out as the rows of a table, without losing a position or repeating a ping.
import ./corrections { FixReport, Position, Status }
import ./estimates { Estimate }

pub type Place = position(Position) | estimate(Estimate) | nowhere

// `pings` has the status of each of the fix's pings, or is empty if another of its rows has them.
pub data Row { place: Place, pings: List<Status> = [] }

// Each position has a row, and the first that isn't ruled out has the pings. If there's none, the
// fix begins with a row of its own. So dropping the ruled-out rows loses no fix and no ping.
pub fn rows_of(fix: FixReport) -> List<Row> {
  var rows = fix.positions.map(position => Row { place: :position(position) })
  pings = fix.pings.map(ping => ping.status)
  if fix.positions.find_where(position => position.is_left()) is some(first) {
    rows[first].pings = pings
  } else {
    place: Place = if fix.estimate is some(estimate) { :estimate(estimate) } else { :nowhere }
    rows.insert(0, Row { place, pings })
  }

  rows
}

pub fn Row.is_ruled_out(self) -> Bool { @place is :position(position) and not position.is_left() }

// These count from 1.
pub fn Row.ping_numbers(self, status: Status) -> List<Int> {
  var numbers = List<Int>()
  for at, listed in @pings {
    if listed == status { numbers.push(at + 1) }
  }

  numbers
}
