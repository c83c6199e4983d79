import random
import ./samples { between, line }
import ./survey

fn cubic_meters(volume: F64) -> Sand { sand.from_cubic_meters(volume) else panic("it's in range") }

test "the crest stands until the scarp passes it, and then falls" {
  dune = Dune.new(line([(0.0, 3.0), (10.0, 7.0), (30.0, 3.0)]))
  expect (dune.toe_level, dune.height, dune.volume) == (3.0, 4.0, cubic_meters(60.0))
  expect dune.height_after(0) == 4.0
  expect dune.height_after(cubic_meters(20.0)) == 4.0
  expect dune.height_after(cubic_meters(50.0)).is_near(2.0, 1e-9)
  expect dune.height_after(cubic_meters(60.0)) == 0.0
}

test "a second ridge becomes the crest when the first is gone" {
  dune = Dune.new(line([(0.0, 2.0), (10.0, 6.0), (20.0, 3.0), (30.0, 5.0), (40.0, 2.0)]))
  expect dune.height_after(cubic_meters(46.0)) == 3.0
}

type Heights = List<u8> where 1 <= it.size <= 8

test "the sand behind the scarp is what wasn't removed" (heights: Heights, scarp_at: u8) {
  var points = line([(0.0, 2.0)])
  for i, height in heights {
    points.push(Point { distance: 5.0 * F64(i + 1), elevation: 2.1 + F64(height) / 32.0 })
  }

  // Dig the dune away in strips of a centimeter, as far as the scarp.
  strips = 500 * heights.size * Int(scarp_at) / 256
  var dug = 0.0
  for strip in 0..strips {
    dug += 0.01 * (survey.elevation_at(points, 0.01 * F64(strip) + 0.005) - 2.0)
  }

  scarp = 0.01 * F64(strips)
  var crest = survey.elevation_at(points, scarp)
  for point in points {
    if point.distance > scarp { crest = max(crest, point.elevation) }
  }

  expect Dune.new(points).height_after(cubic_meters(dug)).is_near(crest - 2.0, 1e-4)
}

// Leaving out marches rests on this, with the same margin as in Site.outlasts. The ranges here
// reach a survey's limits.
test "taking more sand never raises the crest" (seed: u32) {
  var rng = random.new(seed), points = line([(0.0, 2.0)])
  (scale, width) = (10.0.pow(between(edit rng, -2.0, 2.15)), 10.0.pow(between(edit rng, -3.0, 4.0)))
  for i in 1..=rng.between(1, 12) {
    height = if rng.chance(0.3) { scale } else { scale * rng.float() }
    points.push(Point { distance: width * (F64(i) + rng.float()), elevation: 2.0 + height })
  }

  // The crest changes its course at the slices' edges, so look a unit or two to each side of those.
  dune = Dune.new(points)
  edges =
    dune.slices.map(slice => cubic_meters(slice.sand_in_front)) + [dune.before_crest, dune.volume]
  var amounts = List.filled_by(50, _ => Int(rng.below(dune.volume + 1)))
  for edge in edges {
    for step in -2..=2 { amounts.push(max(edge + step, 0)) }
  }

  var lowest = dune.height
  for removed in amounts.sorted() {
    height = dune.height_after(removed)
    expect 0.0 <= height <= dune.height and height - 1e-5 <= lowest
    lowest = min(lowest, height)
  }
}
