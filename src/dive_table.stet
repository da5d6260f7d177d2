// Writes a dive as a table for plotting, without losing a position or repeating a ping.
import csv
import json
import ./corrections { FixReport, Position, Status }
import ./estimates { Estimate }
import ./report { metres }

// What a row gives in its east and north columns.
type Place = position(Position) | estimate(Estimate) | nowhere

// `pings` has the status of each of the fix's pings, or is empty if another of its rows has them.
data Row { place: Place, pings: List<Status> = [] }

// Each position has a row, and the first that isn't ruled out has the pings. If there's none, the
// fix begins with a row of its own. So dropping the ruled-out rows loses no fix and no ping.
fn rows_of(fix: FixReport) -> List<Row> {
  claim lists_each_position(result, fix)
  claim lists_pings_once(result, fix)

  var rows = fix.positions.map(position => Row { place: :position(position) })
  pings = fix.pings.map(ping => ping.status)
  if fix.positions.find_where(position => not position.is_ruled_out()) is some(first) {
    rows[first].pings = pings
  } else {
    place: Place = if fix.estimate is some(estimate) { :estimate(estimate) } else { :nowhere }
    rows.insert(0, Row { place, pings })
  }

  rows
}

fn Row.is_ruled_out(self) -> Bool {
  claim result == (@place is :position(position) and position.ruled_out == true)

  @place is :position(position) and position.is_ruled_out()
}

// These count from 1.
fn Row.ping_numbers(self, status: Status) -> List<Int> {
  claim every number in result { 1 <= number <= @pings.size and @pings[number - 1] == status }
  claim every at, listed in @pings {
    if listed == status { result.has(at + 1) }
  }

  claim every i in 1..result.size { result[i - 1] < result[i] }

  var numbers = List<Int>()
  for at, listed in @pings {
    if listed == status { numbers.push(at + 1) }
  }

  numbers
}

const csv_header = "fix,time,depth,east,north,track,within,used,inconsistent,no_direct_path\n"

pub fn as_csv(fixes: [FixReport]) -> Text {
  var text: Text = csv_header
  for fix in fixes {
    for row in rows_of(fix) {
      csv.add_exact_row(edit text, csv_cells(fix, row), ',', line_ending: :lf)
    }
  }

  text
}

fn csv_cells(fix: FixReport, row: Row) -> List<Text> {
  time = fix.time.map(seconds => json.encode(seconds)) else ""
  (east, north, within) = match row.place {
    :position(at) => (metres(at.east), metres(at.north), "")
    :estimate(at) => (metres(at.east), metres(at.north), metres(at.within))
    :nowhere => ("", "", "")
  }

  track = if row.is_ruled_out() { "ruled_out" } else { fix.track?.name else "" }
  [
    fix.name,
    time,
    json.encode(fix.depth),
    east,
    north,
    track,
    within,
    pings_cell(row, :used),
    pings_cell(row, :inconsistent),
    pings_cell(row, :no_direct_path),
  ]
}

fn pings_cell(row: Row, status: Status) -> Text {
  row.ping_numbers(status).map(number => "{number}").join(" ")
}

// The rows have all of the fix's positions, unchanged and in order. There's one other exactly if no
// position is left, and it has the fix's estimate, if any.
spec fn lists_each_position(rows: [Row], fix: FixReport) -> Bool {
  own_rows = if fix.positions.all(position => position.ruled_out == true) { 1 } else { 0 }
  rows.size == own_rows + fix.positions.size
    and (own_rows == 0 or gives_estimate(rows[0].place, fix))
    and every at, position in fix.positions {
      rows[own_rows + at].place is :position(listed) and identical(listed, position)
    }
}

spec fn gives_estimate(place: Place, fix: FixReport) -> Bool {
  estimate = fix.estimate else return place is :nowhere
  place is :estimate(listed) and identical(listed, estimate)
}

// One row has every ping's status, and the others have none. That row isn't ruled out.
spec fn lists_pings_once(rows: [Row], fix: FixReport) -> Bool {
  any at, row in rows {
    not row.is_ruled_out()
      and row.pings == fix.pings.map(ping => ping.status)
      and every other in 0..rows.size { other == at or rows[other].pings.size == 0 }
  }
}
