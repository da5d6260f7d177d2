import ./sample_rings { ring }

test "two rings cross on both sides of their baseline" {
  expect crossings(ring(0.0, 0.0, [50.0]), ring(60.0, 0.0, [50.0]), 1.0)
    == [Point { east: 30.0, north: 40.0 }, Point { east: 30.0, north: -40.0 }]
  expect crossings(ring(0.0, 0.0, [29.1]), ring(60.0, 0.0, [29.1]), 1.0).size == 2
  expect crossings(ring(0.0, 0.0, [28.9]), ring(60.0, 0.0, [28.9]), 1.0).is_empty()
}

test "a long patch has a vertex at each end, and a short one needs none" {
  (a, b) = (ring(0.0, 0.0, [500.0]), ring(1000.0, 0.0, [500.0]))
  found = patch_vertices(a, b, 1.0)  // The first four are where its edges touch, on the baseline.
  expect found.map(point => (point.east.round(), point.north.round()))
    == [(499.0, 0.0), (499.0, 0.0), (501.0, 0.0), (501.0, 0.0), (500.0, 32.0), (500.0, -32.0)]
  expect found.all(point => [a, b].all(heard => 0.9999 < heard.misfit(point).abs() < 1.0))
  expect patch_vertices(a, ring(600.0, 0.0, [500.0]), 1.0).is_empty()
}
