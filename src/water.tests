import ./waters { samples_of, water_of }

test "a column is cut at both depths, in either order" {
  sea = water_of([(0.0, 1440.0), (10.0, 1480.0), (110.0, 1490.0)])
  column = sea.column(60.0, 5.0)
  expect column.above == samples_of([(5.0, 1460.0), (0.0, 1440.0)])
  expect column.between == samples_of([(5.0, 1460.0), (10.0, 1480.0), (60.0, 1485.0)])
  expect column.below == samples_of([(60.0, 1485.0), (110.0, 1490.0)])
  expect sea.column(5.0, 60.0) == column
}

test "a column has no layers without thickness" {
  sea = water_of([(0.0, 1440.0), (10.0, 1480.0), (110.0, 1490.0)])
  expect sea.column(0.0, 110.0).above.size == 1 and sea.column(0.0, 110.0).below.size == 1
  expect sea.column(10.0, 10.0000001).between == samples_of([(10.0, 1480.0)])
}

test "a profile is sorted, and ends at the seabed" {
  sea = Water(samples_of([(100.0, 1500.0), (0.0, 1400.0)]), 40.0)
  expect sea.samples == samples_of([(0.0, 1400.0), (40.0, 1440.0)])
  expect sea.holds(40.0) and not sea.holds(40.001)
}

test "a profile that doesn't describe the whole column is refused" {
  expect water_of([]) fails :no_surface
  expect water_of([(1.0, 1480.0), (9.0, 1480.0)]) fails :no_surface
  expect water_of([(0.0, 1480.0)]) fails :no_water
  expect water_of([(0.0, 1480.0), (9.0, 1480.0), (9.0002, 1490.0)]) fails :repeated_depth
  expect Water(samples_of([(0.0, 1480.0), (9.0, 1480.0)]), 9.5) fails :short_of_seabed
  expect Water(samples_of([(0.0, 1480.0), (9.0, 1480.0)]), 0.0) fails :no_water
}
