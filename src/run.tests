import ./every_hour
import ./samples { plane_stretch, storm_during }

// Plays hours from 10 on, each with a mean level and a reach, and waves of 12 s.
fn play(ground: Stretch, hours: [(F64, F64)]) -> Run {
  var run = Run.new(ground, storm_during(10, 10 + hours.size))
  for (mean, reach) in hours { run.meet(ground, Water { mean, reach }, 12.0) }
  run
}

test "water below the toe moves no sand" {
  run = play(plane_stretch(7.0), [(1.0, 2.5), (2.0, 3.0)])
  expect run.is_complete() and run.overtopped_at is none
  expect (run.budget.removed, run.clearance) == (0, 4.0)
}

test "waves that strike the dune take what Larson's formula says" {
  // 4 * 0.001 * 2 m * 2 m * 300 waves is 4.8 cubic meters, and a fifth of that is lost.
  run = play(plane_stretch(7.0), [(2.0, 5.0)])
  expect (run.budget.removed, run.budget.lost) == (4_800_000, 960_000)
  expect run.overtopped_at is none
}

test "only the dune's own height is struck when waves pass over it" {
  expect play(plane_stretch(4.0), [(2.0, 5.0)]).budget.removed == 2_400_000
}

test "water level with the crest stays out, and any higher overtops it" {
  run = play(plane_stretch(7.0, 0.0), [(2.0, 7.0), (2.0, 7.001), (2.0, 9.0)])
  expect run.overtopped_at == 11 and run.breached_at is none
}

test "steady waves wear a dune down until they overtop it, and then breach it" {
  // Of 80 cubic meters, 10.8 go each hour. The crest is below the water when 46.25 have gone, and
  // at half height when 65 have.
  run = play(plane_stretch(7.0), List.filled(8, (2.0, 6.0)))
  expect (run.overtopped_at, run.breached_at) == (14, 16)
}

test "a breach counts as overtopping, even if no wave reaches the crest" {
  run = play(plane_stretch(7.0, 0.06), [(2.0, 4.0)])
  expect run.clearance > 0.0
  expect (run.overtopped_at, run.breached_at) == (10, 10)
}

test "a drowned dune stays breached when the water falls" {
  run = play(plane_stretch(4.0, 0.0), [(0.0, 1.0), (4.1, 5.0), (0.0, 1.0), (4.1, 5.0), (0.0, 1.0)])
  expect run.dune_height == 1.0
  expect (run.overtopped_at, run.breached_at) == (11, 11)
}

test "waves that could take more than any dune holds take all of this one" {
  run = play(plane_stretch(7.0), [(1.0, 1e200)])
  expect run.is_complete() and run.breached_at == 10 and run.budget.removed == 80_000_000
}

test "water that isn't a number fails the run" {
  reach = each(F64.nan(), F64.infinity(), -F64.infinity())
  run = play(plane_stretch(7.0), [(1.0, reach)])
  expect run.failure == :no_solution
  expect not run.is_complete() and not run.wants_an_hour()
}

test "a failed march ends the run, and keeps what it had found" {
  ground = plane_stretch(4.0)
  sea = waves.Sea { level: 3.0, height: 5.0, period: 12.0 }
  var run = Run.new(ground, storm_during(0, 3))
  every_hour.advance(edit run, ground, sea, :surf(waves.Surf { setup: 0.5, height: 4.0 }))
  expect not run.is_complete()
  every_hour.advance(edit run, ground, sea, :failed(:dry_survey))
  expect run.failure == :dry_survey and run.overtopped_at == 0
}
