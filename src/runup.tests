import ./beach { Beach }
import ./samples { line }

// Stockdon's equation 19, as it's published.
fn published_runup(height: F64, period: F64, slope: F64) -> F64 {
  length = 1.5613 * period * period
  1.1 * (
    0.35 * slope * (height * length).sqrt()
      + (height * length * (0.563 * slope * slope + 0.004)).sqrt() / 2.0
  )
}

test "waves that lose nothing have the published runup" {
  sea = Sea { level: 1.0, height: 4.0, period: 12.0 }
  water = water_at_shore(sea, Surf { setup: 0.0, height: 4.0 }, 0.1)
  expect water.mean.is_near(2.05, 0.01)
  expect water.reach.is_near(1.0 + published_runup(4.0, 12.0, 0.1), 0.001)
}

test "on open beaches, the marched runup is within 15% of the published one" {
  (height, period) = each((2.0, 8.0), (2.0, 14.0), (4.0, 10.0), (6.0, 12.0), (8.0, 16.0))
  slope = each(0.03, 0.06, 0.12)
  steepness = each(0.1, 0.15, 0.2)

  // This is Dean's equilibrium profile, for fine, medium and coarse sand.
  var pairs = List.filled_by(150, i => {
    offshore = 20.0 * F64(150 - i)
    (-offshore, -steepness * offshore.pow(2.0 / 3.0))
  })

  pairs.extend([(0.0, 0.0), (3.0 / slope, 3.0)])

  sea = Sea { level: 1.5, height, period }
  var tile = waves.Tile.new(), forcing = waves.Forcing.new()
  tile.place(0, Beach.new(line(pairs)))
  forcing.set(0, sea, 0.0)
  :surf(surf) = tile.march(forcing).arrival(0) else panic("the march should work")
  ratio = (water_at_shore(sea, surf, slope).reach - 1.5) / published_runup(height, period, slope)
  expect 0.85 < ratio < 1.15
}
