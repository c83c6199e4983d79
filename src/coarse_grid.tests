import ./grid { Grid }
import ./samples { line }

const sandy_bed: List<(F64, F64)> = [
  (-900.0, -11.0),
  (-500.0, -7.5),
  (-200.0, -4.0),
  (-60.0, -1.8),
  (0.0, 0.0),
]

test "the coarse grid has nodes a meter apart at the toe, and each gap 3% wider" {
  nodes = Grid.new(line(sandy_bed + [(40.0, 3.0)]), 0.075, 113.0).distances
  expect nodes[0] == 0.0 and nodes[nodes.size - 2] <= 940.0 < nodes[nodes.size - 1]
  for i in 1..nodes.size {
    expect (nodes[i] - nodes[i - 1]).is_near(1.03.powi(i - 1), 1e-9)
  }
}

test "a scarp on the dry beach gets short steps, and leaves the coarse nodes under water" {
  even = Grid.new(line(sandy_bed + [(40.0, 3.0)]), 0.075, 113.0).distances
  scarped =
    Grid.new(line(sandy_bed + [(30.0, 1.5), (31.0, 2.5), (40.0, 3.0)]), 0.075, 113.0).distances
  expect [9.0, 9.25, 9.5, 9.75, 10.0].all(node => scarped.has(node))
  expect scarped.filter(node => node > 12.0) == even.filter(node => node > 12.0)
}

test "only a flat foreshore has to rise gently to keep the coarse grid" {
  cases: List<(List<(F64, F64)>, F64, Bool)> = [
    ([(90.0, 3.0)], 0.034, true),
    ([(40.0, 3.0), (41.0, 3.4), (42.0, 2.8), (90.0, 3.0)], 0.034, true),
    ([(30.0, 1.0), (31.0, 2.0), (50.0, 3.0)], 0.06, true),
    ([(30.0, 1.0), (31.0, 2.0), (90.0, 3.0)], 0.034, false),
    ([(30.0, 1.0), (50.0, 0.5), (90.0, 3.0)], 0.034, false),
    ([(95.0, 3.0)], 0.032, false),
  ]

  for (land, slope, is_coarse) in cases {
    points = line(sandy_bed + land)
    expect (nodes_for(points, points, slope) is not none) == is_coarse
  }
}

test "ground that had scatter averaged out never gets the coarse grid" {
  ground = line(sandy_bed + [(40.0, 3.0)])
  surveyed = line(sandy_bed + [(20.0, 1.6), (40.0, 3.0)])
  expect nodes_for(ground, ground, 0.075) is not none
  expect nodes_for(surveyed, ground, 0.075) is none
}
