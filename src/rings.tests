import ./sample_rings { ring }

test "a misfit is measured along the slant, from the nearest range" {
  point = Point { east: 30.0, north: 0.0 }
  expect ring(0.0, 0.0, [52.0], 40.0).misfit(point) == 2.0
  expect ring(0.0, 0.0, [10.0, 29.0, 33.0]).misfit(point) == -1.0
  expect ring(0.0, 0.0, [10.0, 27.0, 31.0]).misfit(point) == 1.0
  expect ring(0.0, 0.0, [10.0, 20.0]).misfit(point) == -10.0
}

test "a ping's limits join ranges that overlap, and a disc has no inner one" {
  expect ring(0.0, 0.0, [10.0, 11.5, 13.5, 16.0]).limits(1.0) == [9.0, 14.5, 15.0, 17.0]
  expect ring(0.0, 0.0, [14.0], 12.0).limits(1.0) == [5.0, 9.0]
  expect ring(0.0, 0.0, [11.0], 12.0).limits(2.0) == [5.0]
}

test "rings that lie apart or inside each other have a gap" {
  expect gap(ring(0.0, 0.0, [30.0]), ring(100.0, 0.0, [60.0]), 0.0) == 10.0
  expect gap(ring(0.0, 0.0, [30.0]), ring(100.0, 0.0, [60.0]), 4.0) == 2.0
  expect gap(ring(0.0, 0.0, [30.0]), ring(100.0, 0.0, [150.0]), 1.0) == 18.0
  expect gap(ring(100.0, 0.0, [150.0]), ring(0.0, 0.0, [30.0]), 1.0) == 18.0
  expect gap(ring(0.0, 0.0, [30.0, 45.0]), ring(100.0, 0.0, [60.0]), 0.0) == 0.0
}

test "two rings cross on both sides of their baseline" {
  expect crossings(ring(0.0, 0.0, [50.0]), ring(60.0, 0.0, [50.0]), 1.0)
    == [Point { east: 30.0, north: 40.0 }, Point { east: 30.0, north: -40.0 }]
  expect crossings(ring(0.0, 0.0, [29.1]), ring(60.0, 0.0, [29.1]), 1.0).size == 2
  expect crossings(ring(0.0, 0.0, [28.9]), ring(60.0, 0.0, [28.9]), 1.0).is_empty()
}

test "a long patch has a corner at each end, and a short one needs none" {
  (a, b) = (ring(0.0, 0.0, [500.0]), ring(1000.0, 0.0, [500.0]))
  found = corners(a, b, 1.0)  // The first four are where its edges touch, on the baseline.
  expect found.map(point => (point.east.round(), point.north.round()))
    == [(499.0, 0.0), (499.0, 0.0), (501.0, 0.0), (501.0, 0.0), (500.0, 32.0), (500.0, -32.0)]
  expect found.all(point => [a, b].all(heard => 0.9999 < heard.misfit(point).abs() < 1.0))
  expect corners(a, ring(600.0, 0.0, [500.0]), 1.0).is_empty()
}

test "only beacons that make one line give a mirror image" {
  point = Point { east: 25.0, north: 0.0 }
  line = [ring(3.0, 4.0, [9.0]), ring(0.0, 0.0, [9.0]), ring(0.3, 0.4, [9.0])]
  expect mirror_image(line, point) is some(image)
    and image.distance(Point { east: -7.0, north: 24.0 }) < 1e-9
  expect mirror_image(line + [ring(6.0, 8.001, [9.0])], point) is none
  expect mirror_image([line[0], line[0]], point) is none
}
