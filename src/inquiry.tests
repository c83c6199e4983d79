import random
import ./every_hour
import ./plain_march
import ./runup
import ./sand
import ./samples { any_stretch, between, line, plane_stretch, storm_of, surge }
import ./stretch { Constants }
import ./waves { Sea }

fn expect_every_hour_findings(stretches: [Stretch], storms: [Storm]) {
  numbers = List.filled_by(storms.size, i => Size(i))
  climates = climate.by_zone(stretches, storms)
  expected = stretches.map(stretch => {
    runs = storms.map(storm => every_hour.play(stretch, storm))
    Finding.of(Site.new(stretch, climates), storms, numbers, runs)
  })

  expect find_all(stretches, storms).map(each => (each.tally, each.problem))
    == expected.map(each => (each.tally, each.problem))
}

test "the findings are those of playing every hour of every storm" (seed: u32) {
  var rng = random.new(seed)
  worst = between(edit rng, 0.0, 1.2)
  expect_every_hour_findings(
    List.filled_by(4, _ => any_stretch(edit rng)),
    List.filled_by(6, i => surge(edit rng, "{i}", worst)),
  )
}

test "with more stretches and runs than lanes, the findings are still those of playing every hour" {
  var rng = random.new(1)
  worst = each(0.2, 1.2)
  expect_every_hour_findings(
    List.filled_by(40, _ => any_stretch(edit rng)),
    List.filled_by(30, i => surge(edit rng, "{i}", worst)),
  )
}

const flood = Sea { level: 7.0, height: 1.0, period: 8.0 }
const calm = Sea { ..flood, level: 0.0 }
const ebb = Sea { ..flood, level: -11.0 }

test "a march that would fail is found, even in a calm or after a breach" {
  [found] = find_all(
    [plane_stretch(6.0)],
    [storm_of([calm]), storm_of([each(calm, flood), calm, ebb, calm])],
  ) else panic("there's one stretch")
  expect found.tally.verdict() != :safe
  expect found.problem
    == "storm sample, hour 2: the water is too low to cover the start of the survey"
}

test "a long, low storm breaches a dune that the highest water doesn't" {
  storms = [
    storm_of([Sea { ..calm, level: 3.6 }]),
    storm_of(List.filled(200, Sea { ..calm, level: 3.2 })),
  ]
  expect find_all([plane_stretch(6.0)], storms)[0].tally.breached == 1
  expect_every_hour_findings([plane_stretch(6.0)], storms)
}

// With more stretches than lanes, some have a clearance before their second storm is looked at.
test "the least clearance may come from lower water that wears the crest down" {
  points = line([(-200.0, -10.0), (60.0, 3.0), (60.01, 6.0), (100.0, 3.0)])
  scarp = Stretch.new("scarp", points, plane_stretch(6.0).constants)
  still = Sea { ..calm, height: 0.0 }
  storms = [
    storm_of([Sea { ..still, level: 4.5 }]),
    storm_of(List.filled(2, Sea { ..still, level: 4.45 })),
  ]

  // The first storm leaves the crest at 5.897 m, and the second at 5.8048 m.
  for found in find_all(List.filled(2 * waves.lanes, scarp), storms) {
    expect found.tally.clearance_mm == 1354
  }
}

test "each finding is its own stretch's, across zones and batches" {
  var rng = random.new(2)
  stretches = List.filled_by(3 * most_sites_in_batch, _ => any_stretch(edit rng))
  expect_every_hour_findings(stretches, [surge(edit rng, "one", 0.5)])
}

// Whether a dune outlasts a storm, if in each hour it has lost `times` the sand that it really has.
fn holds_with(times: F64, stretch: Stretch, storm: Storm) -> Bool {
  var run = Run.new(stretch, storm)
  for sea in storm.seas("").list() {
    :surf(surf) = plain_march.march(stretch.beach, sea, run.budget.beach_fill())
      else panic("the march should work")
    every_hour.advance(edit run, stretch, sea, :surf(surf))
    gone = sand.from_cubic_meters(times * sand.cubic_meters(run.budget.removed))
      else panic("it's in range")
    height = stretch.dune.height_after(gone)
    reach = runup.water_at_shore(sea, surf, stretch.beach.slope).reach
    if height < stretch.dune.height / 2.0 or reach > 3.0 + height { return false }
  }

  true
}

// The dunes differ only in width, so some fail, some barely hold and some hold well. A brief storm
// has the highest water, so the one that wears them down may be left out.
test "a dune is safe just when it would hold with a quarter more sand gone in any hour" (
  seed: u32,
) {
  var rng = random.new(seed)
  (crest, back) = (between(edit rng, 4.5, 9.0), between(edit rng, 0.3, 1.0))
  constants = Constants { toe_level: 3.0, coefficient: 0.001, loss_share: rng.below(10_001) }
  stretches = List.filled_by(20, i => {
    top = 61.0 + 0.3 * 1.25.powi(i)
    dune = [(61.0, crest), (top, 3.0 + back * (crest - 3.0)), (top + 1.0, 3.0)]
    Stretch.new("{i}", line([(-200.0, -10.0), (60.0, 3.0)]) + line(dune), constants)
  })

  height = [0.0, 2.0][rng.below(2)]
  storms = [
    storm_of([Sea { ..calm, level: 4.2, height: 0.0 }]),
    storm_of(List.filled_by(rng.between(5, 40), _ => {
      Sea { ..calm, level: between(edit rng, 3.0, 4.0) - 0.3 * height, height }
    })),
  ]

  for i, found in find_all(stretches, storms) {
    (holds, holds_well) = (
      storms.all(storm => holds_with(1.0, stretches[i], storm)),
      storms.all(storm => holds_with(1.25, stretches[i], storm)),
    )
    expect found.tally.verdict()
      == if not holds { :overtopped } else if holds_well { :safe } else { :provisional }
  }
}
