// Runs every storm on every stretch. Only the hours whose water might reach a dune are marched.
import ./climate { Climate }
import ./relay { Leg, Relay }
import ./run { Run }
import ./site { Site }
import ./storm { Storm }
import ./stretch { Stretch }

const runs_in_batch = 2000

// Cuts the coast into pieces that have enough runs to keep a march's lanes full.
pub fn batches(stretches: [Stretch], storm_count: Size) -> List<[Stretch]> {
  stretches.chunks(runs_in_batch.ceil_div(storm_count)).list()
}

// Returns a list for each stretch, which has a run for each storm.
pub fn run_batch(
  stretches: [Stretch],
  storms: [Storm],
  climates: Map<Text, Climate>,
) -> List<List<Run>> {
  sites = stretches.map(stretch => Site.new(stretch, climates))
  var runs = sites.map(site => { storms.map(storm => Run.new(site.stretch, storm)) })

  // Like storms run aground together, and the short runs of the mildest fill the last lanes.
  var relay = Relay.new()
  for i, site in sites {
    for storm in site.climate.storms_by_peak {
      var leg = Leg.new(sites, storms, i, storm)
      if not goes_on(sites, edit leg, edit runs) { continue }
      while relay.is_full() {
        relay.play_hour((_, edit each) => goes_on(sites, edit each, edit runs))
      }

      relay.add(leg)
    }
  }

  while not relay.is_empty() {
    relay.play_hour((_, edit each) => goes_on(sites, edit each, edit runs))
  }

  runs
}

// Moves to the next hour that needs a march, or else puts the run among the results.
fn goes_on(sites: [Site], edit leg: Leg, edit runs: List<List<Run>>) -> Bool {
  site = sites[leg.site]
  floor = if leg.run.has_no_dune_left() { F64.infinity() } else { site.stretch.dune.toe_level }
  leg.pass_quiet_hours(site, floor)
  if leg.hours_left().is_empty() { runs[leg.site][leg.storm] = leg.run }
  not leg.hours_left().is_empty()
}
