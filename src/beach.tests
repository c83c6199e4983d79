import random
import ./ceiling { Ceiling }
import ./climate { Climate }
import ./samples { any_lidar_beach, line, storm_of }
import ./waves { Sea }

fn distances_of(beach: Beach) -> List<F64> {
  var distances = List<F64>(), distance = 0.0
  for node in beach.nodes {
    distances.push(distance)
    distance += F64(node.gap)
  }

  distances
}

test "a plane beach is sampled from its toe to the end of the survey" {
  start = each(200.0, 400.0)  // One has the coarse grid, and the other a fitted one.
  beach = Beach.new(line([(-start, -0.05 * start), (60.0, 3.0)]))
  expect beach.slope.is_near(0.05, 1e-12)
  (distances, last) = (distances_of(beach), beach.nodes.size - 1)
  expect distances[last] <= start + 60.0 < distances[last] + beach.nodes[last].gap
  for i, node in beach.nodes {
    expect F64(node.bed).is_near(3.0 - 0.05 * distances[i], 1e-5)
  }

  // The room is a triangle, 100 m long and 5 m deep, to within half of a gap in the grid.
  expect sand.cubic_meters(beach.room).is_near(250.0, 10.0)
}

test "a bar that dries takes no deposits and doesn't set the slope" {
  beach = Beach.new(line([(0.0, -6.0), (100.0, 0.5), (200.0, -4.0), (300.0, 0.0), (330.0, 3.0)]))
  expect beach.slope.is_near(0.1, 1e-12)
  for i, distance in distances_of(beach) {
    if distance > 80.0 { expect beach.nodes[i].room == 0.0 }
  }
}

// A bulletin's time goes by the nodes in a march, and by the hours that the ceiling can't rule out.
fn expect_cheap_scatter(seed: u32, width: (F64, F64)) {
  var rng = random.new(seed)
  (even, rough) =
    any_lidar_beach(edit rng, length: (600.0, 1500.0), width: width, spacing: (0.1, 2.0))
  (smooth, beach) = (Beach.new(even), Beach.new(rough))
  expect beach.nodes.size < 4 * smooth.nodes.size

  climate = Climate.new([storm_of([Sea { level: 1.0, height: 3.0, period: 11.0 }])], "")
  hour = climate.hours[0][0]
  expect Ceiling.new(beach, climate).reach(hour) < Ceiling.new(smooth, climate).reach(hour) + 1.0
}

test "scatter in a dense survey adds few nodes, and hardly raises the ceiling" (seed: u32) {
  expect_cheap_scatter(seed, width: (20.0, 100.0))
}

test "15 cm of scatter with one very rough patch adds few nodes, and hardly raises the ceiling" {
  width = 74.19799613305126
  expect_cheap_scatter(3_926_066_491, width: (width, width))
}
