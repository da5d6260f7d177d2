// Maps how many beacons have a direct path to each place, at one depth.
import ./rings { Point }
import ./shadows { Shadow }
import ./survey { Survey }

pub data BeaconCoverage { beacon: Text, at: Point, shadows: List<Shadow> }

// Square cells, `cell` metres wide. The first row's first cell is centered on `north_west`, and
// each cell has the number of beacons that reach its center.
pub data Grid { north_west: Point, cell: F64, rows: List<List<Int>> }

// The beacons' shadows are followed out to `farthest`, which is past every cell.
pub data CoverageMap { depth: F64, farthest: F64, beacons: List<BeaconCoverage>, grid: Grid }

// At two characters a cell, this about fills a terminal.
const cells_across = 36.0

const least_default_margin = 500.0

// Returns the middle one of the robot's depths, or none if there are no fixes.
pub fn usual_depth(site: Survey) -> F64? {
  depths = site.fixes.map(fix => F64(fix.depth)).sorted()
  depths.get(depths.size / 2)
}

spec fn is_dark(beacon: BeaconCoverage, point: Point) -> Bool {
  any shadow in beacon.shadows {
    shadow.from < beacon.at.distance(point) and beacon.at.distance(point) < shadow.to
  }
}

// A cell counts each beacon, unless its center is inside one of that beacon's shadows.
spec fn counts_its_cells(grid: Grid, beacons: [BeaconCoverage]) -> Bool {
  every row, counts in grid.rows {
    every column, count in counts {
      count == beacons.count(beacon => not is_dark(beacon, grid.center(row, column)))
    }
  }
}

// The map takes in the beacons and the robot's positions, with a margin around them.
pub fn map_at(site: Survey, depth: F64, positions: [Point], margin: F64?) -> CoverageMap {
  claim result.beacons.size == site.beacons.size and every i, beacon in site.beacons {
    result.beacons[i].beacon == beacon.name and identical(result.beacons[i].at, beacon.point())
  }

  claim counts_its_cells(result.grid, result.beacons)

  (south_west, north_east) = extent(site.beacons.map(beacon => beacon.point()) + positions, margin)
  cell = round_size(
    max(north_east.east - south_west.east, north_east.north - south_west.north) / cells_across
  )
  north_west = Point {
    east: (south_west.east / cell).floor() * cell,
    north: (north_east.north / cell).ceil() * cell,
  }

  columns = count_of(((north_east.east - north_west.east) / cell).ceil()) + 1
  rows = count_of(((north_west.north - south_west.north) / cell).ceil()) + 1
  farthest = (F64(columns).hypot(F64(rows))).ceil() * cell
  beacons = site.beacons.map(beacon => BeaconCoverage {
    beacon: beacon.name,
    at: beacon.point(),
    shadows: shadows.between(site.sea, beacon.depth, depth, farthest),
  })

  var grid = Grid { north_west, cell, rows: [] }
  for row in 0..rows {
    counts = List.filled_by(columns, column => {
      beacons.count(beacon => beacon.reaches(grid.center(row, column)))
    })

    grid.rows.push(counts)
  }

  CoverageMap { depth, farthest, beacons, grid }
}

// A shadow's edges are reached, by the rays that graze what casts it.
fn BeaconCoverage.reaches(self, point: Point) -> Bool {
  distance = @at.distance(point)
  not @shadows.any(shadow => shadow.from < distance < shadow.to)
}

pub fn Grid.center(self, row: Int, column: Int) -> Point {
  Point {
    east: @north_west.east + F64(column) * @cell,
    north: @north_west.north - F64(row) * @cell,
  }
}

// Returns the row and the column of a point on the map.
pub fn Grid.cell_of(self, point: Point) -> (Int, Int) {
  (
    count_of(((@north_west.north - point.north) / @cell).round()),
    count_of(((point.east - @north_west.east) / @cell).round()),
  )
}

fn count_of(cells: F64) -> Int {
  cells.to_int() else panic("a map has a few dozen cells a side")
}

// Returns the south-west and north-east corners. By default the margin is half of the longer side.
fn extent(points: [Point], margin: F64?) -> (Point, Point) {
  var low = points[0], high = points[0]
  for point in points {
    low = Point { east: min(low.east, point.east), north: min(low.north, point.north) }
    high = Point { east: max(high.east, point.east), north: max(high.north, point.north) }
  }

  side = max(high.east - low.east, high.north - low.north)
  around = margin else max(side / 2.0, least_default_margin)
  (
    Point { east: low.east - around, north: low.north - around },
    Point { east: high.east + around, north: high.north + around },
  )
}

// Rounds up to a whole number of metres that's easy to count in.
fn round_size(metres: F64) -> F64 {
  var power = 1.0
  loop {
    for digit in [1.0, 2.0, 3.0, 4.0, 5.0, 6.0, 8.0] {
      if digit * power >= metres { return digit * power }
    }

    power *= 10.0
  }
}
