import ./samples { line }

expect node_distances[0] == 0.0 and node_distances[1].is_near(1.0, 1e-9)
expect node_distances[max_nodes - 1] > 200_000.0

test "a plane beach is sampled from its toe to the end of the survey" {
  beach = Beach.new(line([(-200.0, -10.0), (60.0, 3.0)]))
  expect beach.slope.is_near(0.05, 1e-12)
  expect node_distances[beach.nodes.size - 1] <= 260.0 < node_distances[beach.nodes.size]
  for i, node in beach.nodes {
    expect F64(node.bed).is_near(3.0 - 0.05 * node_distances[i], 1e-5)
  }

  // The room is a triangle, 100 m long and 5 m deep, to within half of a gap in the grid.
  expect sand.cubic_meters(beach.room).is_near(250.0, 10.0)
}

test "a bar that dries takes no deposits and doesn't set the slope" {
  beach = Beach.new(line([(0.0, -6.0), (100.0, 0.5), (200.0, -4.0), (300.0, 0.0), (330.0, 3.0)]))
  expect beach.slope.is_near(0.1, 1e-12)
  for i, node in beach.nodes {
    if node_distances[i] > 80.0 { expect node.room == 0.0 }
  }
}
