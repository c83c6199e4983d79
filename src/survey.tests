import random
import ./dune { Dune }
import ./samples { line }
import ./sand

test "the dune runs from the toe to where the ground falls back, and leaves out a hill behind" {
  parts = split_at_toe(
    line([(0.0, -4.0), (80.0, 0.0), (120.0, 4.0), (130.0, 6.0), (150.0, 2.0), (300.0, 40.0)]),
    3.0,
  )
  expect parts.beach == line([(0.0, -4.0), (80.0, 0.0), (110.0, 3.0)])
  expect parts.dune == line([(110.0, 3.0), (120.0, 4.0), (130.0, 6.0), (145.0, 3.0)])
}

test "a survey that ends on the dune has only the sand that was seen" {
  parts = split_at_toe(line([(0.0, -1.0), (60.0, 5.0)]), 3.0)
  expect parts.dune == line([(40.0, 3.0), (60.0, 5.0)])
}

// A rise that's 2 m wide. It's given in whole centimeters, as in a survey, so the tests can work
// out the answer exactly.
data Ridge { start: Int, height: Int }

fn meters(cm: Int) -> F64 { F64(cm) / 100.0 }

// Each ridge begins between two points, and the ground behind it falls to exactly the toe's level.
fn ridged_survey(toe: Int, ridges: [Ridge]) -> List<Point> {
  var pairs: List<(Int, Int)> = [(ridges[0].start - 9000, -200)]
  for Ridge { start, height } in ridges {
    pairs.extend([
      (start - 30, toe - 3),
      (start + 10, toe + 1),
      (start + 100, toe + height),
      (start + 200, toe),
    ])
  }

  line(pairs.map(((distance, elevation)) => (meters(distance), meters(elevation))))
}

fn expect_dune(toe: Int, ridges: [Ridge], dune: Ridge) {
  points = ridged_survey(toe, ridges)
  parts = split_at_toe(points, meters(toe))
  expect parts.dune.size == 4 and parts.dune[2].elevation == meters(toe + dune.height)
  expect parts.dune[0].distance.is_near(meters(dune.start), 1e-6)
  expect parts.dune[3].distance.is_near(meters(dune.start + 200), 1e-6)
  expect parts.beach
    == points.filter(point => point.distance < meters(dune.start)) + [parts.dune[0]]
}

test "of any ridges, the dune is the first high one within 50 m, and all before it is beach" (
  seed: u32,
) {
  var rng = random.new(seed)
  first = rng.between(-9_000_000, 9_000_000)
  var ridges = List<Ridge>()
  for setback in [0, 300, 2500, rng.between(4999, 5001), 5400, 40_000] {
    height = [2, 5, 20, 49, 49, 50, 51, 400][rng.below(8)]
    if setback == 0 or rng.chance(0.6) { ridges.push(Ridge { start: first + setback, height }) }
  }

  dune =
    ridges.first_where(ridge => ridge.height >= 50 and ridge.start - first <= 5000) else ridges[0]
  expect_dune(rng.between(10, 3000), ridges, dune)
}

test "exactly 0.5 m high and 50 m behind is a dune, whatever the toe's elevation" {
  for toe in 10..=3000 {
    ripple = Ridge { start: 7 * toe, height: 49 }
    dune = Ridge { start: ripple.start + 5000, height: 50 }
    expect_dune(toe, [ripple, dune], dune)
  }
}

// Many points are at 100 m or a centimeter from it, and some fall below the toe.
test "of any land, the dune is all that's within 100 m of the toe, until the ground falls back" (
  seed: u32,
) {
  var rng = random.new(seed), behind = 0
  (start, toe) = (rng.between(-9_000_000, 9_000_000), rng.between(10, 3000))
  var land = line([(meters(start), meters(toe))])
  for i in 0..rng.between(1, 8) {
    behind = max(behind + 1, [behind + rng.below(8000), rng.between(9999, 10_001)][rng.below(2)])
    height = if i > 0 and rng.chance(0.1) { -rng.below(50) } else { rng.between(50, 4000) }
    land.push(Point { distance: meters(start + behind), elevation: meters(toe + height) })
  }

  // Walk over it a centimeter at a time.
  var crest = 0.0, volume = 0.0, last = 0.0
  for cm in 1..=min(behind, 10_000) {
    height = elevation_at(land, meters(start + cm)) - meters(toe)
    if height < 1e-9 {
      volume += 0.005 * last * last / (last - height)
      break
    }

    (crest, volume, last) = (max(crest, height), volume + 0.005 * (last + height), height)
  }

  dune = Dune.new(split_at_toe(line([(meters(start - 9000), -2.0)]) + land, meters(toe)).dune)
  expect dune.height.is_near(crest, 1e-6) and sand.cubic_meters(dune.volume).is_near(volume, 1e-5)
}

// The ground gets to half of the toe's elevation at a point, or between two. Bars, flats and
// lagoons lie on either side of there.
test "of any low ground, a survey is usable just when its toe is within 150 m of halfway up" (
  seed: u32,
  may_extend: Bool,
) {
  var rng = random.new(seed)
  (halfway, half) = (rng.between(-9_000_000, 8_000_000), rng.between(5, 1500))
  width = [rng.between(14_999, 15_001), rng.between(1000, 30_000), 200_000][rng.below(3)]
  (run, rise) = (rng.between(1, 100), rng.between(1, half))
  var pairs: List<(Int, Int)> = match rng.below(if may_extend { 3 } else { 2 }) {
    0 => [(-90_000, -700), (-rng.between(1, 80_000), half - 1), (0, half)]
    1 => [(-90_000, -700), (-40_000, half - 1), (-3 * run, half - 3 * rise), (run, half + rise)]
    else => [(0, half)]
  }

  for part in 1..=rng.below(4) { pairs.push((part * width / 4, rng.between(-300, 2 * half))) }
  pairs.extend([(width - 30, 2 * half - 3), (width + 10, 2 * half + 1), (width + 900, 4000)])
  points =
    line(pairs.map(((distance, elevation)) => { (meters(halfway + distance), meters(elevation)) }))

  toe = split_at_toe(points, meters(2 * half), may_extend).dune[0] catch flaw {
    expect width > 15_000 and flaw.message == "there's no dune within 150 m of the beach"
    return
  }

  expect width <= 15_000 and toe.distance.is_near(meters(halfway + width), 1e-6)
}

expect split_at_toe([], 3.0) fails :starts_on_land
expect split_at_toe(line([(0.0, 0.0), (9.0, 5.0)]), 3.0) fails :starts_on_land
expect split_at_toe(line([(0.0, -1.0), (9.0, 3.0)]), 3.0) fails :no_dune
expect split_at_toe(line([(0.0, -1.0), (9.0, 2.0), (9.0, 5.0)]), 3.0) fails :out_of_order

test "elevations are interpolated between the points" {
  points = line([(0.0, -4.0), (80.0, 0.0), (110.0, 3.0)])
  expect [0.0, 20.0, 80.0, 100.0, 110.0].map(distance => elevation_at(points, distance))
    == [-4.0, -3.0, 0.0, 2.0, 3.0]
}

const sound_dune = line([(40.0, 3.0), (52.0, 7.0), (80.0, 2.5)])

// The points that are put before a survey whose toe is at 3 m.
fn added_to(beach: [(F64, F64)]) -> List<(F64, F64)> {
  parts = split_at_toe(line(beach) + sound_dune, 3.0, may_extend: true)
  added = parts.beach.filter(point => point.distance < beach[0].0)
  expect parts.is_extended == (added.size > 0)
  added.map(point => (point.distance, point.elevation))
}

expect added_to([(-370.0, -6.0)]).is_empty()
expect added_to([(-370.0, -5.99)]) == [(-790.3, -20.0)]
expect added_to([(-30.0, -1.0), (-20.0, -9.0)]) == [(-600.0, -20.0)]
expect added_to([(0.0, 0.0)]) == [(-600.0, -20.0)]
expect added_to([(25.0, 1.5)]) == [(-590.0, -20.0), (10.0, 0.0)]
expect added_to([(25.0, 1.51)]) fails :starts_on_land

// The line comes from the toe, and not from the second point or a ripple.
expect added_to([(-20.0, 0.5), (-5.0, -0.3)]) == [(-632.0, -20.0), (-32.0, 0.0)]
expect added_to([(10.0, 1.0), (20.0, 3.1), (30.0, 2.9)]) == [(-605.0, -20.0), (-5.0, 0.0)]

expect split_at_toe([], 3.0, true) fails :starts_on_land
expect split_at_toe(line([(0.0, 0.5), (9.0, 3.0)]), 3.0, true) fails :no_dune
expect split_at_toe(line([(0.0, 0.5), (9.0, 2.0), (9.0, 5.0)]), 3.0, true) fails :out_of_order

test "a survey may start at exactly half of its toe's elevation, whatever that is" {
  for toe in 10..=3000 {
    points = line([(0.0, F64(5 * toe) / 1000.0), (10.0, meters(toe)), (20.0, 40.0)])
    expect split_at_toe(points, meters(toe), true).beach[1]
      == Point { distance: -10.0, elevation: 0.0 }
  }
}

test "an extended survey is, to the last bit, the one that has that ground written in" (seed: u32) {
  var rng = random.new(seed)
  (start, elevation) = (rng.between(-50_000, 3000), rng.between(-599, -1))
  short = line([(meters(start), meters(elevation)), (35.0, 1.4)]) + sound_dune
  written = line([(meters(start - 30 * (elevation + 2000)), -20.0)]) + short
  expect split_at_toe(short, 3.0, true) == Parts { ..split_at_toe(written, 3.0), is_extended: true }
  expect split_at_toe(written, 3.0, true) == split_at_toe(written, 3.0)
}
