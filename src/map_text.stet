// Draws a map of coverage as text.
import unicode
import ./coverage { BeaconCoverage, CoverageMap, Grid }
import ./rings { Point }

const legend = """
  Beacons with a direct path:  # none   1 one   2 two   . three or more
  B is a beacon, and * is a position of the robot, at whatever depth.
  """

pub fn draw(drawn: CoverageMap, robot: [Point]) -> Text {
  grid = drawn.grid
  var text = "Coverage at depth {drawn.depth} m, in cells of {grid.cell} m, with north at the top\n"
  text.add(grid_text(grid, drawn.beacons.map(beacon => beacon.at), robot))
  for line in legend.lines() { text.add("  {line}\n") }
  for beacon in drawn.beacons {
    text.add("  {beacon.beacon}: {shadows_text(beacon, drawn.farthest)}\n")
  }

  text
}

// A cell is two characters wide, which makes it about square, and leaves room for a mark.
fn grid_text(grid: Grid, beacons: [Point], robot: [Point]) -> Text {
  var marks = Map<(Int, Int), Text>()
  for point in robot { marks[grid.cell_of(point)] = "*" }
  for point in beacons { marks[grid.cell_of(point)] = "B" }

  var lines = List<List<Text>>()
  for row, counts in grid.rows {
    var cells = ""
    for column, count in counts {
      cells.add(shade(count))
      cells.add(marks.get((row, column)) else " ")
    }

    lines.push([grid.center(row, 0).north.to_fixed(0), cells.trim_end()])
  }

  var axis = ""
  for column in 0..grid.rows[0].size by 6 {
    axis.add("^{grid.center(0, column).east.to_fixed(0)}".pad_end(12))
  }

  lines.push(["east", axis.trim_end()])
  unicode.format_table(lines, [:right]).lines().map(line => "  {line}\n").join("")
}

table shade(beacons: Int) -> Str {
  0    => "#"
  1    => "1"
  2    => "2"
  else => "."
}

fn shadows_text(beacon: BeaconCoverage, farthest: F64) -> Text {
  if beacon.shadows.is_empty() { return "a direct path reaches the whole map" }
  stretches = beacon.shadows.map(shadow => {
    end = if shadow.to < farthest { "{shadow.to.to_fixed(1)} m" } else { "past the map's edge" }
    "from {shadow.from.to_fixed(1)} m to {end}"
  })

  "no direct path {stretches.join(", or ")}"
}
