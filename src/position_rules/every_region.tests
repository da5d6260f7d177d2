// Rule 4 of NOTES.md: each region that the most beacons agree on has a position.
import random
import ../models/grid { beacons_within, middle_of, regions_around }
import ../models/slivers { almost_in_line, is_row_allowed }
import ../positions { locate }
import ../rings { Ring }
import ../sample_rings { are_near, at, ring, worst_miss }

test "a bad ping doesn't hide two rings that all but touch, one inside the other" {
  all = [
    ring(400.0, 0.361, [697.181], drop: 10.0),
    ring(200.0, -0.05, [490.814], drop: 10.0),
    ring(180.0, 0.843, [469.78], drop: 30.0),
  ]
  found = locate(all, 1.0)
  expect not found.is_empty() and found.all(point => worst_miss(all[1..], point) <= 1.0)
}

test "three rings that only agree at the edge of the tolerance outvote each pair" {
  all = [
    ring(-60.0, 400.0, [458.267], drop: 70.0),
    ring(-320.0, 280.0, [579.237], drop: 30.0),
    ring(240.0, 0.0, [92.954], drop: 70.0),
  ]
  found = locate(all, 5.0)
  expect are_near(found, [at(198.6, 33.5), at(189.4, 16.7)], 0.5)
  expect found.all(point => worst_miss(all, point) <= 5.0)
}

test "a second place that every beacon allows is reported, though it fits worse" {
  all = [
    ring(-160.0, -320.0, [17.174], drop: 10.0),
    ring(-80.0, 280.0, [605.915], drop: 30.0),
    ring(-80.0, 60.0, [388.01], drop: 30.0),
    ring(-180.0, -100.0, [226.83], drop: 10.0),
  ]
  [best, other] = locate(all, 5.0) else panic("there's one on each side of the first beacon")
  expect best.distance(at(-145.48, -322.26)) < 0.01
  expect other.east < -165.0 and worst_miss(all, other) <= 5.0
}

test "a small region is reported, though a larger one runs almost up to it" {
  all = [
    ring(-500.0, -3.0, [504.55], drop: 60.0),
    ring(600.0, -16.0, [604.15], drop: 60.0),
    ring(600.0, 9.0, [602.89], drop: 60.0),
  ]
  expect worst_miss(all, at(-0.17, -20.0)) < 1.0
  [north, south] = locate(all, 1.0) else panic("there's one on each side of the beacons")
  expect north.distance(at(0.24, 24.43)) < 0.01
  expect south.north < -10.0 and worst_miss(all, south) <= 1.0
}

test "a place isn't mistaken for another that the same pings allow by other paths" {
  (a, b) = (at(2.0, 2.0), at(0.0, 0.0))
  echo = Ring { center: a, drop: 2.0, ranges: [2.0] }
  both = Ring { ..echo, ranges: [2.0, 5.6] }
  found = locate([echo, echo, Ring { ..both, center: b }, echo, both], 1.0)
  expect found.any(point => point.east < 0.0 and point.north < 0.0)
}

type Near = Int where -3 <= it <= 3
type Beacon = Int where 0 <= it <= 3
type Decimetres = Int where 0 <= it <= 100

test "whatever is heard, each region that the most beacons agree on has a position" (
  beacons: [(Near, Near, Beacon); 4],
  pings: [(Beacon, Decimetres, Decimetres?); 5],
) {
  set_time_limit(120s)
  all = pings.map(((beacon, one, other)) => {
    (east, north, depth) = beacons[beacon]
    drop = 2.0 * F64(depth)
    ranges = [one, other else one].map(more => drop + F64(more) / 10.0).sorted()
    Ring { center: at(2.0 * F64(east), 2.0 * F64(north)), drop, ranges }
  })

  found = locate(all, 1.0)
  votes = if found.first() is some(best) { beacons_within(all, best, 1.000001) } else { 1 }
  expect found.all(point => votes >= 2 and beacons_within(all, point, 1.000001) == votes)
  cells = List.filled_by(91 * 91, i => (i % 91 - 45, i / 91 - 45))
  reached = regions_around(found, all, votes, cells)
  for cell in cells {
    here = beacons_within(all, middle_of(cell), 0.99)
    expect here <= votes
    if here == votes and votes >= 2 { expect reached.has(cell) }
  }
}

test "each sliver that every ping allows has a position, however near the next" (seed: u32) {
  set_time_limit(120s)
  var rng = random.new(seed)
  for _ in 0..30 {
    all = almost_in_line(edit rng, 1)

    // Rows are half a metre apart. A position stands for any region within the tolerance of it.
    var reached = Set<Int>()
    var pending = locate(all, 1.0).flat_map(point => {
      List.filled_by(7, i => (2.0 * point.north).to_int_clamped(-999, 999) + i - 3)
    })

    while pending.pop() is some(row) {
      if reached.has(row) or not is_row_allowed(all, F64(row) / 2.0, 1.0) { continue }
      reached.add(row)
      pending.extend([row - 1, row + 1])
    }

    for row in -200..=200 {
      if is_row_allowed(all, F64(row) / 2.0, 0.999) { expect reached.has(row) }
    }
  }
}
