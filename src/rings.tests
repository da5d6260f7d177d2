import ./sample_rings { ring }

test "a misfit is measured along the slant, from the nearest range" {
  point = Point { east: 30.0, north: 0.0 }
  expect ring(0.0, 0.0, [52.0], 40.0).misfit(point) == 2.0
  expect ring(0.0, 0.0, [10.0, 29.0, 33.0]).misfit(point) == -1.0
  expect ring(0.0, 0.0, [10.0, 27.0, 31.0]).misfit(point) == 1.0
  expect ring(0.0, 0.0, [10.0, 20.0]).misfit(point) == -10.0
}

test "a ping's limits join ranges that overlap, and a disc has no inner one" {
  expect ring(0.0, 0.0, [10.0, 11.5, 13.5, 16.0]).limits(1.0) == [9.0, 14.5, 15.0, 17.0]
  expect ring(0.0, 0.0, [14.0], 12.0).limits(1.0) == [5.0, 9.0]
  expect ring(0.0, 0.0, [11.0], 12.0).limits(2.0) == [5.0]
}

test "rings that lie apart or inside each other have a gap" {
  expect gap(ring(0.0, 0.0, [30.0]), ring(100.0, 0.0, [60.0]), 0.0) == 10.0
  expect gap(ring(0.0, 0.0, [30.0]), ring(100.0, 0.0, [60.0]), 4.0) == 2.0
  expect gap(ring(0.0, 0.0, [30.0]), ring(100.0, 0.0, [150.0]), 1.0) == 18.0
  expect gap(ring(100.0, 0.0, [150.0]), ring(0.0, 0.0, [30.0]), 1.0) == 18.0
  expect gap(ring(0.0, 0.0, [30.0, 45.0]), ring(100.0, 0.0, [60.0]), 0.0) == 0.0
}

test "only beacons that make one line give a mirror image" {
  point = Point { east: 25.0, north: 0.0 }
  line = [ring(3.0, 4.0, [9.0]), ring(0.0, 0.0, [9.0]), ring(0.3, 0.4, [9.0])]
  expect mirror_image(line, point) is some(image)
    and image.distance(Point { east: -7.0, north: 24.0 }) < 1e-9
  expect mirror_image(line + [ring(6.0, 8.001, [9.0])], point) is none
  expect mirror_image([line[0], line[0]], point) is none
}
