// Finds what the bulletin says of each stretch. A run is played only if it could change that, and
// only for as long as it could.
import parallel
import ./bulletin { Finding }
import ./climate
import ./outlook { Outlook }
import ./relay { Leg, Relay }
import ./run { Run }
import ./site { Site }
import ./storm { Storm }
import ./stretch { Stretch }
import ./waves

// Few of these are played, so it takes many to keep a march's lanes full.
const runs_in_batch = 8000
const most_sites_in_batch = 256

pub fn find_all(stretches: [Stretch], storms: [Storm]) -> List<Finding> {
  climates = climate.by_zone(stretches, storms)
  batch_size = min(runs_in_batch.ceil_div(storms.size), most_sites_in_batch).round_up(outlook.lanes)
  var batches = List<List<Int>>()
  for _, in_zone in List
      .filled_by(stretches.size, i => i)
      .group_by(i => stretches[i].constants.zone) {
    for batch in in_zone.chunks(batch_size) { batches.push(batch) }
  }

  var numbered = parallel
    .map(batches, batch => {
      found = find_in_zone(batch.map(i => Site.new(stretches[i], climates)), storms)
      List.filled_by(batch.size, k => (batch[k], found[k]))
    })
    .flatten()
  numbered.sort_by_int(each => each.0)
  numbered.map(each => each.1)
}

fn find_in_zone(sites: [Site], storms: [Storm]) -> List<Finding> {
  outlooks = sites.chunks(outlook.lanes).map(group => outlook.of_each_storm(group))
  var relay = Relay.new()
  var inquiry = Inquiry {
    cases: sites.map(_ => Case { is_played: List.filled(storms.size, false) }),
  }

  // The highest water goes first, as it's likely to give a clearance that few others could beat.
  for i in 0..sites.size {
    if outlooks[i / outlook.lanes].find_max_by(each => each.at(i % outlook.lanes).reach)
        is some(storm) {
      inquiry.start(edit relay, sites, storms, i, storm)
    }
  }

  // Storms that could only lower the clearance wait until it's clear which sites may be safe.
  for is_about_clearance in [false, true] {
    for i, site in sites {
      if is_about_clearance and inquiry.cases[i].clearance == 0.0 { continue }
      for storm in site.climate.storms_by_peak {
        run = Run.new(site.stretch, storms[storm])
        clearance = if is_about_clearance { inquiry.cases[i].clearance } else { 0.0 }
        is_spared = site.climate.hours[storm].size == run.end_hour - run.next_hour
          and outlooks[i / outlook.lanes][storm].at(i % outlook.lanes)
            .spares(site, run, site.climate.hours[storm], clearance)
        if not is_spared and not inquiry.cases[i].is_played[storm] {
          inquiry.start(edit relay, sites, storms, i, storm)
        }
      }
    }
  }

  while not relay.is_empty() {
    relay.play_hour((lane, edit leg) => inquiry.goes_on(sites, lane, edit leg))
  }

  inquiry.cases.map(each => Finding.of(storms, each.storms, each.runs))
}

// What's been found at one site.
type Case {
  is_played: List<Bool>,
  runs: List<Run> = [],
  storms: List<Size> = [],  // of those runs

  // Only a clearance below this matters. It's the least so far, or 0 once the dune is overtopped.
  clearance: F64 = F64.infinity(),
}

type Inquiry {
  cases: List<Case>,
  outlooks: List<List<Outlook>> = List.filled(waves.lanes, []),  // by lane, from each hour on
}

fn Inquiry.start(
  edit self,
  edit relay: Relay,
  sites: [Site],
  storms: [Storm],
  site: Size,
  storm: Size,
) {
  from sites, storms

  while relay.is_full() {
    relay.play_hour((lane, edit leg) => @goes_on(sites, lane, edit leg))
  }

  @cases[site].is_played[storm] = true
  var leg = Leg.new(sites, storms, site, storm)
  outlook.from_each_hour(sites[site], leg.hours, edit @outlooks[relay.next_lane()])
  if @goes_on(sites, relay.next_lane(), edit leg) { relay.add(leg) }
}

// Moves to the next hour that needs a march, or else adds the run to its site's case.
fn Inquiry.goes_on(edit self, sites: [Site], lane: Size, edit leg: Leg) -> Bool {
  site = sites[leg.site]
  edit found = @cases[leg.site]
  found.clearance = if leg.run.overtopped_at is none {
    min(found.clearance, leg.run.clearance)
  } else {
    0.0
  }

  // Water that's below the toe matters only if it's the highest of all the storms'.
  floor = min(site.stretch.dune.toe_level, site.climate.least_peak)
  leg.pass_quiet_hours(site, floor)

  if not leg.hours_left().is_empty() {
    rest = @outlooks[lane][leg.hours_played()]
    leg.pass_if_spared(site, rest, found.clearance)
    if not leg.hours_left().is_empty() { return true }
  }

  found.runs.push(leg.run)
  found.storms.push(leg.storm)
  false
}
