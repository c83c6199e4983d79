import random
import ./samples { between, storm_of }

fn Span.has(self, value: F64) -> Bool { @low <= F32(value) <= @high }

fn expect_covered(seas: [Sea]) {
  climate = Climate.new([storm_of(seas)], "")
  expect climate.hours[0].size == seas.size
  for hour, sea in seas {
    brief = climate.hours[0][hour]
    expect sea.level <= brief.level() < sea.level + 0.001
    expect sea.swell() <= brief.swell() < sea.swell() + 0.004
    expect 3600.0 / sea.period <= brief.wave_count() < 3600.0 / sea.period + 0.07

    kind = climate.kinds[Int(brief.kind)]
    expect kind.level.has(sea.level) and kind.period.has(sea.period)
    expect kind.flux.has(sea.deep_flux()) and kind.swell.has(sea.swell())
  }
}

test "each hour is inside its kind, and its brief is rounded up" (seed: u32) {
  var rng = random.new(seed)
  expect_covered(List.filled_by(200, _ => Sea {
    level: between(edit rng, -1.0, 1.0),
    height: between(edit rng, 2.0, 4.0),
    period: between(edit rng, 8.0, 12.0),
  }))
}

test "seas at the ends of every range have a kind" {
  var seas = List<Sea>()
  for level in [-20.0, -19.0, 19.0, 20.0] {
    for height in [0.0, 1e-30, 30.0] {
      for period in [1.0, 30.0] { seas.push(Sea { level, height, period }) }
    }
  }

  expect_covered(seas)
}

test "the worst storm comes first, and one with no forecast last" {
  still = Sea { level: 1.0, height: 0.0, period: 8.0 }
  storms = [storm_of([still]), storm_of([]), storm_of([still, Sea { ..still, level: 2.0 }])]
  climate = Climate.new(storms, "")
  expect climate.storms_by_peak == [2, 0, 1] and climate.least_peak == 2.0
  expect climate.kinds.size == 2
}
