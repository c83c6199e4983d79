// Finds what the bulletin says of each stretch. A run is played only if it could change that, and
// only for as long as it could.
part proofs/inquiry

import parallel
import ./bulletin { Finding }
import ./climate { Climate }
import ./outlook { Outlook, Outlooks }
import ./relay { Leg, Relay }
import ./run { Run }
import ./site { Site }
import ./storm { Storm }
import ./stretch { Stretch }
import ./waves

// Few of these are played, so it takes many to keep a march's lanes full.
const runs_in_batch = 8000
const most_sites_in_batch = 256

pub fn find_all(stretches: [Stretch], storms: [Storm]) -> List<Finding> {
  // What holds of any Finding is in bulletin.stet.
  claim result.size == stretches.size
  claim every i, stretch in stretches { result[i].is_of(stretch, storms) }

  climates = climate.by_zone(stretches, storms)
  batch_size = min(runs_in_batch.ceil_div(storms.size), most_sites_in_batch).round_up(outlook.lanes)
  var batches = List<List<Int>>()
  for _, in_zone in List
      .filled_by(stretches.size, i => i)
      .group_by(i => stretches[i].constants.zone) {
    for batch in in_zone.chunks(batch_size) { batches.push(batch) }
  }

  found =
    parallel.map(batches, batch => find_in_zone(batch.map(i => stretches[i]), storms, climates))
  var findings = List<Finding?>.filled(stretches.size, none)
  for b, batch in batches {
    invariant are_in_place(findings, stretches, storms)

    for k, i in batch {
      invariant are_in_place(findings, stretches, storms)

      prove found[b][k].is_of(stretches[i], storms)
      findings[i] = found[b][k]
    }
  }

  findings.map(each => each else panic("every stretch is in a batch"))
}

fn find_in_zone(
  stretches: [Stretch],
  storms: [Storm],
  climates: Map<Text, Climate>,
) -> List<Finding> {
  require stretches.all(each => each.constants.zone == stretches[0].constants.zone)
  proved require climate.are_of(climates, storms)

  claim result.size == stretches.size
  claim every i, stretch in stretches { result[i].is_of(stretch, storms) }

  sites = stretches.map(stretch => Site.new(stretch, climates))
  prove every i, site in sites {
    identical(site.stretch, stretches[i]) and identical(site.climate, sites[0].climate)
  }

  prove are_in(sites, storms)
  outlooks = outlook.of_each_site(sites)
  var relay = Relay.new()
  var inquiry = Inquiry {
    cases: sites.map(_ => Case { is_played: List.filled(storms.size, false) }),
  }

  // The highest water goes first, as it's likely to give a clearance that few others could beat.
  for i in 0..sites.size {
    invariant inquiry.is_sound(relay, sites)

    if outlooks[i / outlook.lanes].find_max_by(each => each.at(i % outlook.lanes).reach)
        is some(storm) {
      inquiry.start(edit relay, sites, storms, i, storm)
    }
  }

  for i in 0..sites.size {
    invariant inquiry.is_sound(relay, sites) and inquiry.has_started_all(sites, i)

    spec before = inquiry
    inquiry.start_unspared(edit relay, sites, storms, i, outlooks[i / outlook.lanes], false)
    proof {
      all_stay_started(inquiry, before, sites, i)
      one_more_is_started(inquiry, sites, i)
    }
  }

  // Storms that could only lower the clearance wait until it's clear which sites may be safe.
  for i in 0..sites.size {
    invariant inquiry.is_sound(relay, sites) and inquiry.has_started_all(sites, sites.size)

    if inquiry.cases[i].clearance == 0.0 { continue }
    spec before = inquiry
    inquiry.start_unspared(edit relay, sites, storms, i, outlooks[i / outlook.lanes], true)
    proof all_stay_started(inquiry, before, sites, sites.size)
  }

  while not relay.is_empty() {
    invariant inquiry.is_sound(relay, sites) and inquiry.has_started_all(sites, sites.size)

    spec before = inquiry
    inquiry.play_hour(edit relay, sites)
    proof all_stay_started(inquiry, before, sites, sites.size)
  }

  proof none_is_left(inquiry, relay, sites)
  List.filled_by(sites.size, i => {
    Finding.of(sites[i], storms, inquiry.cases[i].storms, inquiry.cases[i].runs)
  })
}

// What's been found at one site.
type Case {
  is_played: List<Bool>,
  runs: List<Run> = [],
  storms: List<Size> = [],  // of those runs

  // Only a clearance below this matters. It's the least so far, or 0 once the dune is overtopped.
  clearance: F64 = F64.infinity(),
}

type Inquiry {
  cases: List<Case>,
  outlooks: List<List<Outlook>> = List.filled(waves.lanes, []),  // by lane, from each hour on
}

// Starts each storm that could harm a site. `outlooks` are those of the group that it's in.
fn Inquiry.start_unspared(
  edit self,
  edit relay: Relay,
  sites: [Site],
  storms: [Storm],
  i: Size,
  outlooks: [Outlooks],
  is_about_clearance: Bool,
) {
  from sites, storms
  proved require @is_sound(relay, sites) and are_in(sites, storms) and i < sites.size
  proved require outlook.cover(outlooks, i % outlook.lanes, sites[i])

  claim @is_sound(relay, sites) and @keeps_started(old self)
  claim every storm in 0..storms.size { @is_started(i, storm) or sites[i].is_spared_by(storm) }

  site = sites[i]
  for done, storm in site.climate.storms_by_peak {
    invariant @is_sound(relay, sites) and @keeps_started(old self)
    invariant every k, each in site.climate.storms_by_peak {
      k >= done or @is_started(i, each) or site.is_spared_by(each)
    }

    (run, hours) = (Run.new(site.stretch, storms[storm]), site.climate.hours[storm])
    clearance = if is_about_clearance { @cases[i].clearance } else { 0.0 }
    is_spared = hours.size == run.end_hour - run.next_hour
      and outlooks[storm].at(i % outlook.lanes).spares(site, run, hours, clearance)

    // This step keeps the proof quick.
    prove if is_spared { site.is_spared_by(storm) } by { unfold site.is_spared_by(storm) }
    if not is_spared { @start(edit relay, sites, storms, i, storm) }
  }

  // The order by peak has every storm in it.
  proof each_storm_was_seen(self, site, i)
}

// Does nothing if the run has been started before.
fn Inquiry.start(
  edit self,
  edit relay: Relay,
  sites: [Site],
  storms: [Storm],
  site: Size,
  storm: Size,
) {
  from sites, storms
  proved require @is_sound(relay, sites) and are_in(sites, storms)

  claim @is_sound(relay, sites) and @keeps_started(old self) and @is_started(site, storm)

  if @cases[site].is_played[storm] { return }
  while relay.is_full() {
    invariant @is_sound(relay, sites) and @has_started_the_same(old self)

    @play_hour(edit relay, sites)
  }

  @cases[site].is_played[storm] = true
  var leg = Leg.new(sites, storms, site, storm)
  outlook.from_each_hour(sites[site], leg.hours, edit @outlooks[relay.next_lane()])
  if @goes_on(sites, relay.next_lane(), edit leg) { relay.add(leg) }
}

fn Inquiry.play_hour(edit self, edit relay: Relay, sites: [Site]) {
  proved require @is_sound(relay, sites)

  claim @is_sound(relay, sites) and @has_started_the_same(old self)

  relay.play_hour((lane, edit leg) => {
    invariant @is_sound(relay, sites) and @has_started_the_same(old self)

    @goes_on(sites, lane, edit leg)
  })
}

// Moves to the next hour that needs a march, or else adds the run to its site's case.
fn Inquiry.goes_on(edit self, sites: [Site], lane: Size, edit leg: Leg) -> Bool {
  proved require @has_cases_for(sites) and @is_ready_for(sites, lane, leg)

  claim @has_cases_for(sites) and leg.follows(old leg) and @has_started_the_same(old self)
  claim identical(@outlooks, old @outlooks)
  claim every site: Size {
    every storm: Size {
      @is_recorded(site, storm)
        == ((old self).is_recorded(site, storm)
          or (not result and site == leg.site and storm == leg.storm))
    }
  }

  site = sites[leg.site]
  edit found = @cases[leg.site]
  found.clearance = if leg.run.overtopped_at is none {
    min(found.clearance, leg.run.clearance)
  } else {
    0.0
  }

  // Water that's below the toe matters only if it's the highest of all the storms'.
  floor = min(site.stretch.dune.toe_level, site.climate.least_peak)
  leg.pass_quiet_hours(site, floor)

  if not leg.hours_left().is_empty() {
    rest = @outlooks[lane][leg.hours_played()]
    leg.pass_if_spared(site, rest, found.clearance)
    if not leg.hours_left().is_empty() { return true }
  }

  found.runs.push(leg.run)
  found.storms.push(leg.storm)
  false
}
