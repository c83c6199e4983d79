import random { Rng }
import ./every_hour
import ./sand
import ./samples { any_stretch, between, line, plane_stretch, seas_of, storm_of, surge }
import ./storm { Seas }
import ./stretch { Constants }
import ./survey { Point }
import ./waves { Sea, lanes }

fn run_all(stretches: [Stretch], storms: [Storm]) -> List<List<Run>> {
  run_batch(stretches, storms, climate.by_zone(stretches, storms))
}

// The south's forecast is sometimes an hour short.
fn any_storm(edit rng: Rng, hours: Size) -> Storm {
  var seas_by_zone = Map<Text, Seas>()
  for (zone, size) in [("north", hours), ("south", hours - rng.below(2))] {
    seas_by_zone[zone] = seas_of(List.filled_by(size, _ => Sea {
      level: between(edit rng, -3.5, 4.0),
      height: between(edit rng, 0.0, 8.0),
      period: between(edit rng, 5.0, 16.0),
    }))
  }

  Storm { name: "any", first_hour: 5, end_hour: 5 + hours, seas_by_zone }
}

// Whether an hour below the toe was marched shows only in a clearance above the dune's height. No
// more are marched once the dune is gone.
fn is_same(stretch: Stretch, a: Run, b: Run) -> Bool {
  (a.next_hour, a.end_hour, a.budget, a.dune_height)
      == (b.next_hour, b.end_hour, b.budget, b.dune_height)
    and (a.overtopped_at, a.breached_at, a.failure) == (b.overtopped_at, b.breached_at, b.failure)
    and a.is_close() == b.is_close()
    and (a.has_no_dune_left()
      or min(a.clearance, stretch.dune.height) == min(b.clearance, stretch.dune.height))
}

test "a run is the same alone as among other stretches and storms" (seed: u32) {
  var rng = random.new(seed)
  stretches = List.filled_by(lanes + 3, _ => any_stretch(edit rng))
  storms = [any_storm(edit rng, 3), any_storm(edit rng, 2)]
  runs = run_all(stretches, storms)
  expect runs.size == stretches.size and runs.all(each => each.size == 2)
  for i in [0, rng.below(lanes), lanes - 1, lanes + 2] {
    for j in 0..2 {
      expect is_same(stretches[i], runs[i][j], run_all(stretches[i..i + 1], storms[j..j + 1])[0][0])
    }
  }
}

test "each run is that of marching every hour" (seed: u32) {
  var rng = random.new(seed)
  stretches = List.filled_by(3, _ => any_stretch(edit rng))
  storms = List.filled_by(3, _ => any_storm(edit rng, 6)) + [surge(edit rng, "surge", 1.0)]
  for i, runs in run_all(stretches, storms) {
    for j, storm in storms {
      expect is_same(stretches[i], runs[j], every_hour.play(stretches[i], storm))
    }
  }
}

test "the beach that waves meet has gained the sand that wasn't lost" (seed: u32) {
  var rng = random.new(seed)
  ground = any_stretch(edit rng)
  budget = run_all([ground], [any_storm(edit rng, 12)])[0][0].budget

  // Measure the rise of the bed, as the march sees it, by the trapezoid rule.
  fill = F32(budget.beach_fill())
  rises = ground.beach.nodes.map(node => F64(fill * node.room)) + [0.0]
  var gained = 0.0
  for i in 1..rises.size {
    gained += (rises[i - 1] + rises[i]) / 2.0 * F64(ground.beach.nodes[i - 1].gap)
  }

  // The tolerance is a liter for each meter of shore.
  expect (gained + sand.cubic_meters(budget.lost)).is_near(sand.cubic_meters(budget.removed), 0.001)
}

test "a sound dune holds, whatever the noise in the survey of its berm" (seed: u32) {
  var rng = random.new(seed)
  var points = line([(-900.0, -11.0), (-200.0, -4.0), (0.0, 0.0)])
  for distance in 30..=70 {
    berm = 2.6 + 0.01 * F64(distance - 30)
    points.push(Point { distance: F64(distance), elevation: berm + between(edit rng, -0.2, 0.2) })
  }

  points.extend(line([(82.0, 7.0), (90.0, 6.8), (110.0, 2.5)]))
  ground = Stretch.new("noisy", points, Constants {
    toe_level: 3.0,
    coefficient: 0.0014,
    loss_share: 2000,
  })

  gale = storm_of(List.filled(3, Sea { level: 1.5, height: 5.0, period: 12.0 }))
  run = run_all([ground], [gale])[0][0]
  expect run.is_complete() and run.overtopped_at is none and run.clearance > 3.0
}

test "a higher surge never overtops a dune later, or takes less of its sand" {
  storms = List.filled_by(12, i => {
    storm_of(List.filled(12, Sea { level: 0.4 * F64(i), height: 5.0, period: 12.0 }))
  })

  runs = run_all([plane_stretch(6.0)], storms)[0]
  expect runs[0].overtopped_at is none and runs[11].overtopped_at == 0
  for i in 1..runs.size {
    expect (runs[i].overtopped_at else 12) <= (runs[i - 1].overtopped_at else 12)
    expect runs[i].budget.removed >= runs[i - 1].budget.removed
  }
}

test "sand on the beach changes the waves of later hours" {
  ground = plane_stretch(12.0)
  bare = Stretch { ..ground, constants: Constants { ..ground.constants, loss_share: 10_000 } }
  gale = storm_of(List.filled(12, Sea { level: 3.0, height: 5.0, period: 12.0 }))
  runs = run_all([ground, bare], [gale])
  expect runs[0][0].budget.removed != runs[1][0].budget.removed
}

test "a run without a whole forecast isn't complete" {
  calm = storm_of(List.filled(3, Sea { level: 0.0, height: 1.0, period: 8.0 }))
  storms = [calm, Storm { ..calm, end_hour: 4 }, Storm { ..calm, seas_by_zone: Map() }]
  expect run_all([plane_stretch(6.0)], storms)[0].map(run => run.is_complete())
    == [true, false, false]
}

test "a march that would fail is found, even once the dune is gone" {
  flood = Sea { level: 7.0, height: 1.0, period: 8.0 }
  storm = storm_of([flood, flood, Sea { ..flood, level: -11.0 }, flood])
  run = run_all([plane_stretch(6.0, 1.0)], [storm])[0][0]
  expect run.has_no_dune_left() and (run.failure, run.next_hour) == (:dry_survey, 2)
}

test "at the ends of every input's range, a drowned dune is overtopped and the march is solved" {
  shapes = [
    [(-1e5, -900.0), (99_000.0, 0.0), (99_400.0, 0.04), (99_500.0, 19.0), (1e5, 0.0)],
    [(0.0, -900.0), (0.001, 19.0), (0.002, 0.0)],
    [(-1e5, -0.001), (0.0, -0.001), (99_900.0, 0.04), (1e5, 19.0)],
    [(-1e5, -1.0), (-5e4, -900.0), (-49_999.0, 0.0), (0.0, -900.0), (1.0, 19.0)],
  ]
  constants = Constants { toe_level: each(0.1, 18.9), coefficient: each(0.0, 1.0), loss_share: 0 }
  stretches = shapes.map(pairs => Stretch.new("extreme", line(pairs), constants))
  sea = Sea { level: each(0.2, 20.0), height: each(0.0, 1e-30, 30.0), period: each(1.0, 30.0) }
  for runs in run_all(stretches, [storm_of(List.filled(2, sea))]) {
    expect runs[0].is_complete() or runs[0].failure == :dry_survey and sea.level < 1.0
    if sea.level == 20.0 {
      expect runs[0].overtopped_at == 0 and runs[0].breached_at == 0
    }
  }
}
