// Runs every storm on every stretch. Only the hours whose water might reach a dune are marched.
import ./climate { Climate }
import ./relay { Leg, Relay }
import ./run { Run }
import ./site { Site }
import ./storm { Storm }
import ./stretch { Stretch }

const runs_in_batch = 2000

// Cuts the coast into pieces that have enough runs to keep a march's lanes full.
pub fn batches(stretches: [Stretch], storm_count: Size) -> List<[Stretch]> {
  claim identical(result.flat_map(batch => batch), stretches)

  stretches.chunks(runs_in_batch.ceil_div(storm_count)).list()
}

pub fn run_batch(
  stretches: [Stretch],
  storms: [Storm],
  climates: Map<Text, Climate>,
) -> List<List<Run>> {
  proved require climate.are_of(climates, storms)

  claim run.are_all_over(result, stretches, storms)

  sites = stretches.map(stretch => Site.new(stretch, climates))
  prove every i, site in sites {
    identical(site.stretch, stretches[i]) and identical(site.climate.storms, storms)
  }

  var runs = sites.map(site => storms.map(storm => Run.new(site.stretch, storm)))

  // Like storms run aground together, and the short runs of the mildest fill the last lanes.
  var relay = Relay.new()
  for i, site in sites {
    invariant every k in 0..i {
      every j in 0..storms.size { is_in_hand(relay, runs, k, j) }
    }

    for done, storm in site.climate.storms_by_peak {
      invariant relay.is_among(sites) and are_runs_of(runs, sites)
      invariant every k in 0..i {
        every j in 0..storms.size { is_in_hand(relay, runs, k, j) }
      }

      invariant every k in 0..done { is_in_hand(relay, runs, i, site.climate.storms_by_peak[k]) }

      start(edit relay, sites, Leg.new(sites, storms, i, storm), edit runs)
    }
  }

  while not relay.is_empty() {
    invariant relay.is_among(sites) and are_runs_of(runs, sites)
    invariant every k in 0..sites.size {
      every j in 0..storms.size { is_in_hand(relay, runs, k, j) }
    }

    play_hour(edit relay, sites, edit runs)
  }

  runs
}

spec fn are_runs_of(runs: [List<Run>], sites: [Site]) -> Bool {
  runs.size == sites.size and every i, site in sites {
    runs[i].size == site.climate.storms.size
      and every storm, run in runs[i] { site.has(run, storm) }
  }
}

// Whether a run is over and among the results, or still in a lane.
spec fn is_in_hand(relay: Relay, runs: [List<Run>], site: Int, storm: Int) -> Bool {
  is_recorded(runs, site, storm) or relay.carries(site, storm)
}

spec fn is_recorded(runs: [List<Run>], site: Int, storm: Int) -> Bool {
  0 <= site < runs.size and 0 <= storm < runs[site].size and runs[site][storm].is_over()
}

spec fn loses_no_run(
  relay: Relay,
  runs: [List<Run>],
  old_relay: Relay,
  old_runs: [List<Run>],
) -> Bool {
  every site: Size {
    every storm: Size {
      if is_in_hand(old_relay, old_runs, site, storm) { is_in_hand(relay, runs, site, storm) }
    }
  }
}

fn start(edit relay: Relay, sites: [Site], take leg: Leg, edit runs: List<List<Run>>) {
  from leg
  proved require relay.is_among(sites) and are_runs_of(runs, sites)
  proved require leg.site < sites.size and leg.is_at(sites[leg.site])

  claim relay.is_among(sites) and are_runs_of(runs, sites)
  claim loses_no_run(relay, runs, old relay, old runs)
    and is_in_hand(relay, runs, old leg.site, old leg.storm)

  if not goes_on(sites, edit leg, edit runs) { return }
  while relay.is_full() {
    invariant relay.is_among(sites) and are_runs_of(runs, sites)
    invariant loses_no_run(relay, runs, old relay, old runs)

    play_hour(edit relay, sites, edit runs)
  }

  relay.add(leg)
}

fn play_hour(edit relay: Relay, sites: [Site], edit runs: List<List<Run>>) {
  proved require relay.is_among(sites) and are_runs_of(runs, sites)

  claim relay.is_among(sites) and are_runs_of(runs, sites)
  claim loses_no_run(relay, runs, old relay, old runs)

  relay.play_hour((_, edit leg) => {
    invariant relay.is_among(sites) and are_runs_of(runs, sites)

    goes_on(sites, edit leg, edit runs)
  })
}

// Moves to the next hour that needs a march, or else puts the run among the results.
fn goes_on(sites: [Site], edit leg: Leg, edit runs: List<List<Run>>) -> Bool {
  proved require leg.site < sites.size and leg.is_at(sites[leg.site]) and are_runs_of(runs, sites)

  claim leg.follows(old leg) and are_runs_of(runs, sites)
  claim result or is_recorded(runs, leg.site, leg.storm)
  claim every site: Size {
    every storm: Size {
      if is_recorded(old runs, site, storm) { is_recorded(runs, site, storm) }
    }
  }

  site = sites[leg.site]
  floor = if leg.run.has_no_dune_left() { F64.infinity() } else { site.stretch.dune.toe_level }
  leg.pass_quiet_hours(site, floor)
  if leg.hours_left().is_empty() { runs[leg.site][leg.storm] = leg.run }
  not leg.hours_left().is_empty()
}
