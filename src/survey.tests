import ./samples { line }

test "the dune runs from the toe to where the ground falls back, and leaves out a hill behind" {
  parts = split_at_toe(
    line([(0.0, -4.0), (80.0, 0.0), (120.0, 4.0), (130.0, 6.0), (150.0, 2.0), (300.0, 40.0)]),
    3.0,
  )
  expect parts.beach == line([(0.0, -4.0), (80.0, 0.0), (110.0, 3.0)])
  expect parts.dune == line([(110.0, 3.0), (120.0, 4.0), (130.0, 6.0), (145.0, 3.0)])
}

test "a survey that ends on the dune has only the sand that was seen" {
  parts = split_at_toe(line([(0.0, -1.0), (60.0, 5.0)]), 3.0)
  expect parts.dune == line([(40.0, 3.0), (60.0, 5.0)])
}

expect split_at_toe([], 3.0) fails :starts_on_land
expect split_at_toe(line([(0.0, 0.0), (9.0, 5.0)]), 3.0) fails :starts_on_land
expect split_at_toe(line([(0.0, -1.0), (9.0, 3.0)]), 3.0) fails :no_dune
expect split_at_toe(line([(0.0, -1.0), (9.0, 2.0), (9.0, 5.0)]), 3.0) fails :out_of_order

test "elevations are interpolated between the points" {
  points = line([(0.0, -4.0), (80.0, 0.0), (110.0, 3.0)])
  expect [0.0, 20.0, 80.0, 100.0, 110.0].map(distance => elevation_at(points, distance))
    == [-4.0, -3.0, 0.0, 2.0, 3.0]
}
