import ./samples { line }
import ./survey

fn cubic_meters(volume: F64) -> Sand { sand.from_cubic_meters(volume) else panic("it's in range") }

test "the crest stands until the scarp passes it, and then falls" {
  dune = Dune.new(line([(0.0, 3.0), (10.0, 7.0), (30.0, 3.0)]))
  expect (dune.toe_level, dune.height, dune.volume) == (3.0, 4.0, cubic_meters(60.0))
  expect dune.height_after(0) == 4.0
  expect dune.height_after(cubic_meters(20.0)) == 4.0
  expect dune.height_after(cubic_meters(50.0)).is_near(2.0, 1e-9)
  expect dune.height_after(cubic_meters(60.0)) == 0.0
}

test "a second ridge becomes the crest when the first is gone" {
  dune = Dune.new(line([(0.0, 2.0), (10.0, 6.0), (20.0, 3.0), (30.0, 5.0), (40.0, 2.0)]))
  expect dune.height_after(cubic_meters(46.0)) == 3.0
}

type Heights = List<u8> where 1 <= it.size <= 8

test "the sand behind the scarp is what wasn't removed" (heights: Heights, scarp_at: u8) {
  var points = line([(0.0, 2.0)])
  for i, height in heights {
    points.push(Point { distance: 5.0 * F64(i + 1), elevation: 2.1 + F64(height) / 32.0 })
  }

  // Dig the dune away in strips of a centimeter, as far as the scarp.
  strips = 500 * heights.size * Int(scarp_at) / 256
  var dug = 0.0
  for strip in 0..strips {
    dug += 0.01 * (survey.elevation_at(points, 0.01 * F64(strip) + 0.005) - 2.0)
  }

  scarp = 0.01 * F64(strips)
  var crest = survey.elevation_at(points, scarp)
  for point in points {
    if point.distance > scarp { crest = max(crest, point.elevation) }
  }

  expect Dune.new(points).height_after(cubic_meters(dug)).is_near(crest - 2.0, 1e-4)
}
