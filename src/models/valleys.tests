// A slow, plain model of the fits by a line of beacons. The robot is at east 0, and the beacons are
// well to its east or west, so the cost has one valley, which runs north and south. The model finds
// its floor in every row of the map, and so has no start to miss a fit from.
import random { Rng }
import ../rings { Point, Ring }

// Good pings from beacons that are at most `scatter` metres to either side of north 0.
pub fn by_a_line(edit rng: Rng, scatter: F64) -> List<Ring> {
  robot = Point { east: 0.0, north: 40.0 * rng.float() - 20.0 }
  first = rng.between(-1, 3)
  List.filled_by(rng.between(3, 4), i => {
    east = 200.0 * F64(first + i) + 50.0 + 100.0 * rng.float()
    center = Point { east, north: scatter * (2.0 * rng.float() - 1.0) }
    drop = 25.0 * F64(rng.below(3))
    Ring { center, drop, ranges: [center.distance(robot).hypot(drop) + 1.98 * rng.float() - 0.99] }
  })
}

// The robot is in line with the beacons, and at their depth. Such numbers make edges just touch, or
// meet three at a point.
pub fn with_round_numbers(edit rng: Rng) -> List<Ring> {
  (scatter, noise) = (0.04 * F64(rng.below(2)), 0.15 * F64(rng.below(2)))
  by_a_line(edit rng, 0.0).map(ring => {
    center = Point { east: ring.center.east.round(), north: scatter * F64(rng.between(-1, 1)) }
    Ring { center, drop: 0.0, ranges: [center.east.abs() + noise * F64(rng.between(-1, 1))] }
  })
}

// The point of least cost in a row, and its worst misfit.
pub data Row { floor: Point, cost: F64, worst: F64 }

// The pings have one range each.
fn row_at(all: [Ring], north: F64) -> Row {
  var east = 0.0
  loop {
    var cost = 0.0, worst = 0.0, pull = 0.0, stiffness = 0.0
    for ring in all {
      (x, y) = (east - ring.center.east, north - ring.center.north)
      distance = (x * x + y * y + ring.drop * ring.drop).sqrt()
      misfit = ring.ranges[0] - distance
      cost += misfit * misfit
      worst = max(worst, misfit.abs())
      pull += misfit * x / distance
      stiffness += x * x / (distance * distance)
    }

    if (pull / stiffness).abs() <= 1e-9 { return Row { floor: Point { east, north }, cost, worst } }
    east += pull / stiffness
  }
}

// Returns a row for every quarter of a metre, from north -100 to 100.
pub fn rows_of(all: [Ring]) -> List<Row> {
  List.filled_by(801, i => row_at(all, F64(i - 400) / 4.0))
}

// A fit may lie in a dip between two rows, so this looks a centimetre to each side of the point.
pub fn is_a_fit(all: [Ring], point: Point) -> Bool {
  here = row_at(all, point.north)
  here.floor.distance(point) < 0.001
    and [-0.01, 0.01].all(aside => row_at(all, point.north + aside).cost > here.cost - 1e-12)
}

// The least-squares fits are the rows that are lower than those on each side.
pub fn fits_among(rows: [Row]) -> List<Row> {
  var found = List<Row>()
  for i in 1..rows.size - 1 {
    if rows[i].cost < rows[i - 1].cost and rows[i].cost <= rows[i + 1].cost { found.push(rows[i]) }
  }

  found
}

// Returns the fit at the foot of the slope that a point is on.
pub fn downhill_from(point: Point, rows: [Row]) -> Row {
  var at =
    rows.find_min_by(row => (row.floor.north - point.north).abs()) else panic("there are rows")
  while at + 1 < rows.size and rows[at + 1].cost < rows[at].cost { at += 1 }
  while at > 0 and rows[at - 1].cost < rows[at].cost { at -= 1 }
  rows[at]
}
