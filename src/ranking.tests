import ./every_hour
import ./samples { plane_stretch, storm_during }
import ./waves { Sea, Surf }

// How a storm of one hour goes, on a dune whose crest is at 6 m.
type Fate = holds(level: F64) | overtops(Hour) | drowns(Hour) | fails_to_solve | has_no_forecast

fn run_of(fate: Fate) -> Run {
  (hour, level, height) = match fate {
    :holds(level) => (0, level, 0.0)
    :overtops(hour) => (hour, 5.5, 3.0)
    :drowns(hour) => (hour, 7.0, 0.0)
    :fails_to_solve | :has_no_forecast => (0, F64.nan(), 0.0)
  }

  ground = plane_stretch(6.0, 0.0)
  var run = Run.new(ground, storm_during(hour, hour + 1))
  if fate is :has_no_forecast { return run }
  every_hour.advance(edit run, ground, Sea { level, height, period: 10.0 }, :surf(Surf {
    setup: 0.0,
    height,
  }))

  run
}

fn tally(fates: [Fate]) -> Tally { Tally.of(fates.map(fate => run_of(fate))) }

fn estimated(fates: [Fate]) -> Tally {
  Tally.of(fates.map(fate => run_of(fate)), estimate: Estimate { bed: true })
}

test "each storm is counted once" {
  expect tally([:overtops(9), :holds(1.0), :drowns(4), :fails_to_solve, :has_no_forecast])
    == Tally { overtopped: 2, breached: 1, held: 1, unknown: 2, earliest: 4, clearance_mm: none }
}

expect tally([:holds(1.0), :holds(2.5)]).verdict() == :safe
expect tally([:holds(1.0), :holds(2.5)]).clearance_mm == 3500
expect tally([:holds(1.0), :fails_to_solve]).verdict() == :unknown
expect tally([:holds(1.0), :has_no_forecast]).verdict() == :unknown
expect tally([]).verdict() == :unknown
expect estimated([:holds(1.0)]).verdict() == :provisional
expect estimated([:holds(1.0), :has_no_forecast]).verdict() == :unknown

test "the order is by storms, then the earliest hour, then breaches, then verdict, then clearance" {
  in_order = [
    tally([:overtops(30), :overtops(30)]),
    tally([:overtops(0), :holds(0.0)]),
    estimated([:overtops(3), :holds(0.0)]),
    tally([:drowns(5), :holds(0.0)]),
    tally([:overtops(5), :holds(0.0)]),
    Tally.not_run(2),
    estimated([:holds(4.0), :holds(0.0)]),
    estimated([:holds(0.0), :holds(0.0)]),
    tally([:holds(5.0), :holds(0.0)]),
    tally([:holds(1.0), :holds(1.0)]),
  ].map(each => Entry { name: "", position: 0, tally: each, problem: none })

  var entries = in_order.reversed()
  rank(edit entries)
  expect entries == in_order
}
