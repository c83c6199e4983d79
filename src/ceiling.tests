import random { Rng }
import ./plain_march { Given, Wave }
import ./samples { any_beach, between, by_ratio, line, storm_of }
import ./survey { Point }
import ./waves { Sea }

test "the facts about waves hold from the shallowest water to the deepest" {
  // y is the wavenumber times the depth, and `slowness` is as a multiple of shallow water's.
  var y = 0.01, last_x = 1e-9, last_slowness = 1.0, last_tilt = 3.0 / 16.0
  while y < 4000.0 {
    x = y * y.tanh()
    group_ratio = 0.5 + y / (2.0 * y).sinh()
    slowness = (y / y.tanh()).sqrt() / group_ratio
    tilt = slowness * (group_ratio / 4.0 - 1.0 / 16.0)

    expect slowness >= last_slowness and group_ratio <= 1.0
    expect least_breaking_gain(F32(x)) <= 1.000_001 * slowness.pow(3.5)
    expect most_tilt_per_steepness(F32(x)) >= tilt

    // For one flux, the stress falls with the depth, but no faster than its root rises.
    expect last_tilt <= tilt <= last_tilt * (x / last_x).sqrt() * 1.000_001
    (y, last_x, last_slowness, last_tilt) = (y * 1.02, x, slowness, tilt)
  }
}

// A natural beach, or one with cliffs, trenches and reefs at any scale.
fn any_ground(edit rng: Rng) -> Beach {
  toe = by_ratio(edit rng, 0.1, 30.0)
  if rng.chance(0.3) { return Beach.new(any_beach(edit rng, toe)) }

  (length, depth) = (by_ratio(edit rng, 10.0, 50_000.0), by_ratio(edit rng, 2.5, 400.0))
  (count, roughness) = (rng.between(1, 80), by_ratio(edit rng, 0.001, 0.99))
  curve = by_ratio(edit rng, 0.1, 3.0)
  points = List.filled_by(count, i => {
    part = F64(count - i) / F64(count)
    bump = 1.0 + between(edit rng, -roughness, roughness)
    Point { distance: -length * part, elevation: -depth * part.pow(curve) * bump }
  })

  Beach.new(points + line([(by_ratio(edit rng, 1.0, 300.0), toe)]))
}

// Seas that are near enough to share kinds. The ceiling is closest when they're all but the same.
fn any_like_seas(edit rng: Rng) -> List<Sea> {
  level = if rng.chance(0.7) {
    between(edit rng, -2.0, 4.0)
  } else {
    between(edit rng, -19.0, 19.0)
  }

  (height, period) = (by_ratio(edit rng, 0.05, 30.0), by_ratio(edit rng, 1.0, 30.0))
  spread = by_ratio(edit rng, 0.001, 0.5)
  List.filled_by(4, _ => Sea {
    level: level + between(edit rng, 0.0, spread),
    height: height * between(edit rng, 1.0 - spread, 1.0),
    period: max(period * between(edit rng, 1.0 - spread, 1.0), 1.0),
  })
}

test "wherever there's a ceiling, the march succeeds and the water stays below it" (seed: u32) {
  var rng = random.new(seed)
  (ground, seas) = (any_ground(edit rng), any_like_seas(edit rng))
  climate = Climate.new([storm_of(seas)], "")
  ceiling = Ceiling.new(ground, climate)
  for hour, sea in seas {
    most = ceiling.reach(climate.hours[0][hour])
    if most == F32.infinity() { continue }
    for fill in [0.0, rng.float(), 1.0] {
      :surf(surf) = plain_march.march(ground, sea, fill) else panic("the march failed")
      runup.Water { mean, reach } = runup.water_at_shore(sea, surf, ground.slope)
      expect mean <= reach
      expect reach < most - 0.001 and not ceiling.is_below(climate.hours[0][hour], reach + 0.001)
    }
  }
}

// Allows a thousandth for the march's rounding, which is a tenth of the ceiling's margin.
fn is_within(value: F32, bound: F32) -> Bool { value <= bound + 0.001 * bound.abs() + 1e-5 }

fn tilt_of(wave: Wave) -> F32 { wave.last_stress / (wave.last_depth * wave.last_depth) }

// Slack in one bound can hide a slip in another from a test of the ceiling alone. So this follows
// the march node by node, and returns whether there was a ceiling to check.
fn expect_each_bound(ground: Beach, sea: Sea, kind: Kind, fill: F64) -> Bool {
  var extremes = Extremes {}
  for k in 0..lanes { extremes.set(k, kind) }
  count = count_inner_nodes(ground.nodes, kind.level.low)
  if count == ground.nodes.size { return false }
  outer = cross_outer_nodes(ground.nodes, count, extremes)
  inner = cross_inner_nodes(ground.nodes, count, extremes, outer)
  if not (inner.setup[0] <= most_setup and outer.swash_share[0] >= 0.0) { return false }

  given = Given.new(sea, fill)
  var wave = Wave.new(given), last_setup = F32(0)
  for i in reverse count..ground.nodes.size {
    last_setup = wave.setup
    wave = wave.cross(given, ground.nodes[i])
  }

  expect wave.course == :afloat
  expect is_within(wave.setup + tilt_of(wave) * wave.last_depth, outer.head[0])
  expect is_within(tilt_of(wave), outer.tilt[0])
  expect is_within(last_setup - wave.setup, outer.sinking[0])

  var bed = ground.nodes[count].bed, rises = F32(0)
  for node in reverse ground.nodes[..count] {
    wave = wave.cross(given, node)
    if wave.course != :afloat { break }
    next_bed = given.fill.mul_add(node.room, node.bed)
    (rises, bed) = (rises + max(next_bed - bed, 0.0), next_bed)

    expect is_within(rises + given.level - bed + outer.sinking[0], inner.climb[0])
    expect is_within(tilt_of(wave), inner.tilt[0])
    expect is_within(wave.setup, inner.setup[0])
  }

  expect is_within(wave.swash_flux, outer.swash_share[0] * Wave.new(given).flux)
  true
}

test "each bound on the way to a ceiling holds in a real march" (seed: u32) {
  var rng = random.new(seed)
  (ground, seas) = (any_ground(edit rng), any_like_seas(edit rng))
  climate = Climate.new([storm_of(seas)], "")
  for hour, sea in seas {
    kind = climate.kinds[Int(climate.hours[0][hour].kind)]
    for fill in [0.0, rng.float(), 1.0] { _ = expect_each_bound(ground, sea, kind, fill) }
  }
}

test "each bound holds where the waves climb bar after bar, with or without sand on them" {
  var pairs: List<(F64, F64)> = [(-2000.0, -15.0), (-400.0, -3.0)]
  for bar in 0..4 {
    pairs.extend([(-300.0 + 70.0 * F64(bar), -0.2), (-265.0 + 70.0 * F64(bar), each(-1.5, -6.0))])
  }

  ground = Beach.new(line(pairs + [(0.0, 0.0), (30.0, 1.0)]))
  sea = Sea { level: each(0.5, 2.0), height: each(0.5, 5.0), period: 12.0 }
  kind = Climate.new([storm_of([sea])], "").kinds[0]
  expect expect_each_bound(ground, sea, kind, each(0.0, 0.5, 1.0))
}

fn ceiling_for(ground: Beach, sea: Sea) -> F32 {
  climate = Climate.new([storm_of([sea])], "")
  Ceiling.new(ground, climate).reach(climate.hours[0][0])
}

test "on an ordinary beach the ceiling is within 30 cm of the water" {
  ground = Beach.new(line([(-900.0, -11.0), (-200.0, -4.0), (0.0, 0.0), (50.0, 3.0)]))
  sea = Sea { level: each(0.0, 1.5), height: each(0.0, 1.0, 4.0), period: 11.0 }
  :surf(surf) = plain_march.march(ground, sea, 0.0) else panic("the march failed")
  expect 0.0 < ceiling_for(ground, sea) - runup.water_at_shore(sea, surf, ground.slope).reach < 0.3
}

test "there's no ceiling if the ebb or the dune's sand could leave the survey's start dry" {
  (start, level) = each((-5.0, -5.0), (-1.9, 2.0))
  ground = Beach.new(line([(-100.0, start), (50.0, 3.0)]))
  expect ceiling_for(ground, Sea { level, height: 1.0, period: 8.0 }) == F32.infinity()
}
