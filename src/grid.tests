import random
import ./samples { between, by_ratio, line }

test "on any ground, the nodes run in order from the toe to the survey's start" (seed: u32) {
  var rng = random.new(seed), distance = between(edit rng, -1e5, 0.0)
  var points = line([(distance, -by_ratio(edit rng, 0.001, 900.0))])
  for _ in 0..rng.between(1, 12) {
    distance += by_ratio(edit rng, 1e-6, 8000.0)
    points.push(Point { distance, elevation: 3.0 - by_ratio(edit rng, 0.001, 900.0) })
  }

  nodes = Grid.new(points, by_ratio(edit rng, 1e-5, 1e5), by_ratio(edit rng, 0.1, 1e4)).distances
  expect nodes[0] == 0.0 and nodes[nodes.size - 2] <= length(points) < nodes[nodes.size - 1]
  for i in 1..nodes.size {
    expect 0.12 < nodes[i] - nodes[i - 1] < longest_step + shortest_step
  }
}

test "even ground takes few nodes, however long or deep it is" {
  (start, depth, most) = each((1500.0, 20.0, 200), (20_000.0, 900.0, 800), (199_000.0, 30.0, 2300))
  expect Grid.new(line([(-start, -depth), (0.0, 0.0), (50.0, 3.0)]), 0.06, 100.0).distances.size
    < most
}
