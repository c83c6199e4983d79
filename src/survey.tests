import random
import ./samples { line }

test "the dune runs from the toe to where the ground falls back, and leaves out a hill behind" {
  parts = split_at_toe(
    line([(0.0, -4.0), (80.0, 0.0), (120.0, 4.0), (130.0, 6.0), (150.0, 2.0), (300.0, 40.0)]),
    3.0,
  )
  expect parts.beach == line([(0.0, -4.0), (80.0, 0.0), (110.0, 3.0)])
  expect parts.dune == line([(110.0, 3.0), (120.0, 4.0), (130.0, 6.0), (145.0, 3.0)])
}

test "a survey that ends on the dune has only the sand that was seen" {
  parts = split_at_toe(line([(0.0, -1.0), (60.0, 5.0)]), 3.0)
  expect parts.dune == line([(40.0, 3.0), (60.0, 5.0)])
}

// A rise that's 2 m wide. It's given in whole centimeters, as in a survey, so the tests can work
// out the answer exactly.
data Ridge { start: Int, height: Int }

fn meters(cm: Int) -> F64 { F64(cm) / 100.0 }

// Each ridge begins between two points, and the ground behind it falls to exactly the toe's level.
fn ridged_survey(toe: Int, ridges: [Ridge]) -> List<Point> {
  var pairs: List<(Int, Int)> = [(ridges[0].start - 9000, -200)]
  for Ridge { start, height } in ridges {
    pairs.extend([
      (start - 30, toe - 3),
      (start + 10, toe + 1),
      (start + 100, toe + height),
      (start + 200, toe),
    ])
  }

  line(pairs.map(((distance, elevation)) => (meters(distance), meters(elevation))))
}

fn expect_dune(toe: Int, ridges: [Ridge], dune: Ridge) {
  points = ridged_survey(toe, ridges)
  parts = split_at_toe(points, meters(toe))
  expect parts.dune.size == 4 and parts.dune[2].elevation == meters(toe + dune.height)
  expect parts.dune[0].distance.is_near(meters(dune.start), 1e-6)
  expect parts.dune[3].distance.is_near(meters(dune.start + 200), 1e-6)
  expect parts.beach
    == points.filter(point => point.distance < meters(dune.start)) + [parts.dune[0]]
}

test "of any ridges, the dune is the first high one within 50 m, and all before it is beach" (
  seed: u32,
) {
  var rng = random.new(seed)
  first = rng.between(-9_000_000, 9_000_000)
  var ridges = List<Ridge>()
  for setback in [0, 300, 2500, rng.between(4999, 5001), 5400, 40_000] {
    height = [2, 5, 20, 49, 49, 50, 51, 400][rng.below(8)]
    if setback == 0 or rng.chance(0.6) { ridges.push(Ridge { start: first + setback, height }) }
  }

  dune =
    ridges.first_where(ridge => ridge.height >= 50 and ridge.start - first <= 5000) else ridges[0]
  expect_dune(rng.between(10, 3000), ridges, dune)
}

test "exactly 0.5 m high and 50 m behind is a dune, whatever the toe's elevation" {
  for toe in 10..=3000 {
    ripple = Ridge { start: 7 * toe, height: 49 }
    dune = Ridge { start: ripple.start + 5000, height: 50 }
    expect_dune(toe, [ripple, dune], dune)
  }
}

expect split_at_toe([], 3.0) fails :starts_on_land
expect split_at_toe(line([(0.0, 0.0), (9.0, 5.0)]), 3.0) fails :starts_on_land
expect split_at_toe(line([(0.0, -1.0), (9.0, 3.0)]), 3.0) fails :no_dune
expect split_at_toe(line([(0.0, -1.0), (9.0, 2.0), (9.0, 5.0)]), 3.0) fails :out_of_order

test "elevations are interpolated between the points" {
  points = line([(0.0, -4.0), (80.0, 0.0), (110.0, 3.0)])
  expect [0.0, 20.0, 80.0, 100.0, 110.0].map(distance => elevation_at(points, distance))
    == [-4.0, -3.0, 0.0, 2.0, 3.0]
}
