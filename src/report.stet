// Writes the results as text for people, as JSON for programs, or as a table for plotting.
import csv
import json { Json }
import unicode
import ./corrections { Disagreement, FixReport, PingReport }
import ./coverage { BeaconCoverage, CoverageMap, Grid }
import ./dive_table { Row }
import ./rings { Point }
import ./survey { Thinned }
import ./tracks { State }
import ./water { Sample }

// Only a survey with thinning has `thinned`, and the `profile` that was kept.
pub data Report {
  thinned: Thinned? = none,
  profile: List<Sample>? = none,
  has_track: Bool = false,
  fixes: List<FixReport>,
  maps: List<CoverageMap>,
}

Report is Json {
  skip thinned
  skip has_track
}

pub fn Report.as_json(self) -> Text { json.encode(self) + "\n" }

pub fn Report.as_text(self) -> Text {
  var sections = List<Text>()
  if @thinned is some(thinned) and @profile is some(kept) {
    sections.push(
      "Profile: thinned from {thinned.measured} speeds to {kept.size}, within {thinned.within} m/s\n"
    )
  }

  for fix in @fixes { sections.push(fix_text(fix)) }
  var totals = totals_text(@fixes)
  if @has_track { totals.add(track_totals_text(@fixes)) }
  sections.push(totals)
  for drawn in @maps { sections.push(map_text(drawn, corrections.places(@fixes))) }
  sections.join("\n")
}

// Pings and positions are numbered from 1 here, and from 0 in JSON.
fn fix_text(fix: FixReport) -> Text {
  var text = "Fix {fix.name}, at depth {fix.depth} m: {outcome(fix)}\n"
  for at, position in fix.positions {
    text.add("  position {at + 1}: east {metres(position.east)}, north {metres(position.north)}")
    text.add(if position.ruled_out == true { " (ruled out)\n" } else { "\n" })
  }

  if fix.track is some(state) { text.add("  track: {state.name}{estimate_text(fix)}\n") }

  var rows: List<List<Text>> = [["ping", "beacon", "seconds", "status", "corrected range (m)"]]
  for at, ping in fix.pings {
    rows.push(["{at + 1}", ping.beacon, "{ping.seconds}", ping.status.words, ranges_text(ping)])
  }

  if not fix.pings.is_empty() {
    for line in unicode.format_table(rows, []).lines() { text.add("  {line}\n") }
  }

  for item in fix.disagreements { text.add("  {disagreement_text(fix, item)}\n") }
  text
}

fn outcome(fix: FixReport) -> Text {
  match fix.positions.size {
    0 if fix.disagreements.is_empty() => "no position, as too few beacons give a range"
    0 => "no position, as the ranges don't meet"
    1 => "1 position"
    else => "{fix.positions.size} possible positions"
  }
}

fn estimate_text(fix: FixReport) -> Text {
  at = fix.estimate else return ""
  ", estimated at east {metres(at.east)}, north {metres(at.north)}, within {metres(at.within)} m"
}

fn ranges_text(ping: PingReport) -> Text {
  ranges = ping.paths.map(path => metres(path.range))
  match ranges.size {
    0 if ping.is_too_short => "none: quicker than the vertical path"
    0 => "none: no path in the water takes this time"
    1..=3 => ranges.join(" or ")
    else => "{ranges[0]} to {ranges[ranges.size - 1]}, by {ranges.size} paths"
  }
}

fn disagreement_text(fix: FixReport, item: Disagreement) -> Text {
  ping = ping_name(fix, item.ping)
  others = item.against.map(other => ping_name(fix, other)).join(", ")
  amount = metres(item.metres.abs())
  position = item.position
    else return "disagreement: the rings of pings {ping} and {others} are {amount} m apart"
  way = if item.metres > 0.0 { "long" } else { "short" }
  "disagreement: ping {ping} is {amount} m too {way} for position {position + 1}, from {others}"
}

fn ping_name(fix: FixReport, ping: Size) -> Text { "{ping + 1} ({fix.pings[ping].beacon})" }

fn totals_text(fixes: [FixReport]) -> Text {
  statuses = fixes.flat_map(fix => fix.pings.map(ping => ping.status))
  counts = corrections.Status.all.map(kind => {
    "{statuses.count(status => status == kind)} {kind.words}"
  })

  "Pings: {counts.join(", ")}\n"
}

fn track_totals_text(fixes: [FixReport]) -> Text {
  counts = State.all.map(state => "{fixes.count(fix => fix.track == state)} {state.name}")
  "Track: {counts.join(", ")}\n"
}

const legend = """
  Beacons with a direct path:  # none   1 one   2 two   . three or more
  B is a beacon, and * is a position of the robot, at whatever depth.
  """

fn map_text(drawn: CoverageMap, robot: [Point]) -> Text {
  grid = drawn.grid
  var text = "Coverage at depth {drawn.depth} m, in cells of {grid.cell} m, with north at the top\n"
  text.add(grid_text(grid, drawn.beacons.map(beacon => beacon.at), robot))
  for line in legend.lines() { text.add("  {line}\n") }
  for beacon in drawn.beacons {
    text.add("  {beacon.beacon}: {shadows_text(beacon, drawn.farthest)}\n")
  }

  text
}

// A cell is two characters wide, which makes it about square, and leaves room for a mark.
fn grid_text(grid: Grid, beacons: [Point], robot: [Point]) -> Text {
  var marks = Map<(Int, Int), Text>()
  for point in robot { marks[grid.cell_of(point)] = "*" }
  for point in beacons { marks[grid.cell_of(point)] = "B" }

  var lines = List<List<Text>>()
  for row, counts in grid.rows {
    var cells = ""
    for column, count in counts {
      cells.add(shade(count))
      cells.add(marks.get((row, column)) else " ")
    }

    lines.push([grid.center(row, 0).north.to_fixed(0), cells.trim_end()])
  }

  var axis = ""
  for column in 0..grid.rows[0].size by 6 {
    axis.add("^{grid.center(0, column).east.to_fixed(0)}".pad_end(12))
  }

  lines.push(["east", axis.trim_end()])
  unicode.format_table(lines, [:right]).lines().map(line => "  {line}\n").join("")
}

table shade(beacons: Int) -> Str {
  0    => "#"
  1    => "1"
  2    => "2"
  else => "."
}

fn shadows_text(beacon: BeaconCoverage, farthest: F64) -> Text {
  if beacon.shadows.is_empty() { return "a direct path reaches the whole map" }
  stretches = beacon.shadows.map(shadow => {
    end = if shadow.to < farthest { "{shadow.to.to_fixed(1)} m" } else { "past the map's edge" }
    "from {shadow.from.to_fixed(1)} m to {end}"
  })

  "no direct path {stretches.join(", or ")}"
}

const csv_header = "fix,time,depth,east,north,track,within,used,inconsistent,no_direct_path\n"

pub fn csv_table(fixes: [FixReport]) -> Text {
  var text: Text = csv_header
  for fix in fixes {
    for row in dive_table.rows_of(fix) {
      csv.add_exact_row(edit text, csv_cells(fix, row), ',', line_ending: :lf)
    }
  }

  text
}

fn csv_cells(fix: FixReport, row: Row) -> List<Text> {
  time = fix.time.map(seconds => json.encode(seconds)) else ""
  (east, north, within) = match row.place {
    :position(at) => (metres(at.east), metres(at.north), "")
    :estimate(at) => (metres(at.east), metres(at.north), metres(at.within))
    :nowhere => ("", "", "")
  }

  track = if row.is_ruled_out() { "ruled_out" } else { fix.track?.name else "" }
  [
    fix.name,
    time,
    json.encode(fix.depth),
    east,
    north,
    track,
    within,
    pings_cell(row, :used),
    pings_cell(row, :inconsistent),
    pings_cell(row, :no_direct_path),
  ]
}

fn pings_cell(row: Row, status: corrections.Status) -> Text {
  row.ping_numbers(status).map(number => "{number}").join(" ")
}

// Rounding first keeps a tiny negative number from printing as -0.00.
fn metres(amount: F64) -> Text { amount.round_to(2).to_fixed(2) }
