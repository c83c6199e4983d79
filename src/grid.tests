import random
import ./samples { between, by_ratio, line }

const sandy_bed: List<(F64, F64)> = [
  (-900.0, -11.0),
  (-500.0, -7.5),
  (-200.0, -4.0),
  (-60.0, -1.8),
  (0.0, 0.0),
]

test "an ordinary beach has nodes a meter apart at the toe, and each gap 3% wider" {
  nodes = lay_out(line(sandy_bed + [(40.0, 3.0)]), 0.075, 113.0)
  expect nodes[0] == 0.0 and nodes[nodes.size - 2] <= 940.0 < nodes[nodes.size - 1]
  for i in 1..nodes.size {
    expect (nodes[i] - nodes[i - 1]).is_near(1.03.powi(i - 1), 1e-9)
  }
}

test "a scarp on its dry beach gets short steps, and leaves the nodes under water where they were" {
  plain = lay_out(line(sandy_bed + [(40.0, 3.0)]), 0.075, 113.0)
  scarped = lay_out(line(sandy_bed + [(30.0, 1.5), (31.0, 2.5), (40.0, 3.0)]), 0.075, 113.0)
  expect [9.0, 9.25, 9.5, 9.75, 10.0].all(node => scarped.has(node))
  expect scarped.filter(node => node > 12.0) == plain.filter(node => node > 12.0)
}

test "only a flat foreshore has to rise gently to keep those nodes" {
  cases: List<(List<(F64, F64)>, F64, Bool)> = [
    ([(90.0, 3.0)], 0.034, true),
    ([(40.0, 3.0), (41.0, 3.4), (42.0, 2.8), (90.0, 3.0)], 0.034, true),
    ([(30.0, 1.0), (31.0, 2.0), (50.0, 3.0)], 0.06, true),
    ([(30.0, 1.0), (31.0, 2.0), (90.0, 3.0)], 0.034, false),
    ([(30.0, 1.0), (50.0, 0.5), (90.0, 3.0)], 0.034, false),
    ([(95.0, 3.0)], 0.032, false),
  ]

  for (land, slope, is_usual) in cases {
    expect (usual_nodes(line(sandy_bed + land), slope) is not none) == is_usual
  }
}

test "on any ground, the nodes run in order from the toe to the survey's start" (seed: u32) {
  var rng = random.new(seed), distance = between(edit rng, -1e5, 0.0)
  var points = line([(distance, -by_ratio(edit rng, 0.001, 900.0))])
  for _ in 0..rng.between(1, 12) {
    distance += by_ratio(edit rng, 1e-6, 8000.0)
    points.push(Point { distance, elevation: 3.0 - by_ratio(edit rng, 0.001, 900.0) })
  }

  nodes = lay_out(points, by_ratio(edit rng, 1e-5, 1e5), by_ratio(edit rng, 0.1, 1e4))
  expect nodes[0] == 0.0 and nodes[nodes.size - 2] <= length(points) < nodes[nodes.size - 1]
  for i in 1..nodes.size {
    expect 0.12 < nodes[i] - nodes[i - 1] < longest_step + shortest_step
  }
}

test "even ground takes few nodes, however long or deep it is" {
  (start, depth, most) = each((1500.0, 20.0, 200), (20_000.0, 900.0, 800), (199_000.0, 30.0, 2300))
  expect lay_out(line([(-start, -depth), (0.0, 0.0), (50.0, 3.0)]), 0.06, 100.0).size < most
}
