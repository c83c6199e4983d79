// What's true of an inquiry between its steps.
part of inquiry

spec fn are_in(sites: [Site], storms: [Storm]) -> Bool {
  every site in sites { identical(site.climate.storms, storms) }
}

spec fn are_in_place(findings: [Finding?], stretches: [Stretch], storms: [Storm]) -> Bool {
  findings.size == stretches.size and every i, stretch in stretches {
    if findings[i] is some(finding) { finding.is_of(stretch, storms) }
  }
}

spec fn Inquiry.is_started(self, site: Int, storm: Int) -> Bool {
  0 <= site < @cases.size
    and 0 <= storm < @cases[site].is_played.size
    and @cases[site].is_played[storm]
}

spec fn Inquiry.is_recorded(self, site: Int, storm: Size) -> Bool {
  0 <= site < @cases.size and @cases[site].storms.has(storm)
}

// Each run that's been started is in just one place: its site's case, or one lane.
spec fn Inquiry.is_sound(self, relay: Relay, sites: [Site]) -> Bool {
  relay.is_among(sites)
    and @has_cases_for(sites)
    and (every site: Size {
      every storm: Size {
        @is_started(site, storm) == (@is_recorded(site, storm) or relay.carries(site, storm))
      }
    })
    and every lane, leg in relay.legs {
      if relay.is_playing(lane) {
        @is_ready_for(sites, lane, leg) and every other in 0..lane {
          not (relay.is_playing(other)
            and relay.legs[other].site == leg.site
            and relay.legs[other].storm == leg.storm)
        }
      }
    }
}

spec fn Inquiry.has_cases_for(self, sites: [Site]) -> Bool {
  @cases.size == sites.size
    and every i, site in sites { site.has_played(@cases[i].storms, @cases[i].runs) }
}

// Whether a leg is still to be recorded, and its lane has the outlook from each of its hours.
spec fn Inquiry.is_ready_for(self, sites: [Site], lane: Int, leg: Leg) -> Bool {
  leg.site < sites.size
    and leg.is_at(sites[leg.site])
    and not @is_recorded(leg.site, leg.storm)
    and 0 <= lane < @outlooks.size
    and outlook.cover_from_each_hour(@outlooks[lane], sites[leg.site], leg.hours)
}

// Whether each storm has been started or spares the dune, at the first `count` sites.
spec fn Inquiry.has_started_all(self, sites: [Site], count: Int) -> Bool {
  opaque
  every i, site in sites {
    every storm in 0..site.climate.storms.size {
      i >= count or @is_started(i, storm) or site.is_spared_by(storm)
    }
  }
}

proof fn all_stay_started(after: Inquiry, before: Inquiry, sites: [Site], count: Int) {
  require before.has_started_all(sites, count), after.keeps_started(before)
  claim after.has_started_all(sites, count)
}

proof fn one_more_is_started(inquiry: Inquiry, sites: [Site], i: Size) {
  require inquiry.has_started_all(sites, i), i < sites.size
  require every storm in 0..sites[i].climate.storms.size {
    inquiry.is_started(i, storm) or sites[i].is_spared_by(storm)
  }

  claim inquiry.has_started_all(sites, i + 1)
}

proof fn each_storm_was_seen(inquiry: Inquiry, site: Site, i: Size) {
  require every each in site.climate.storms_by_peak {
    inquiry.is_started(i, each) or site.is_spared_by(each)
  }

  claim every storm in 0..site.climate.storms.size {
    inquiry.is_started(i, storm) or site.is_spared_by(storm)
  }

  // This step keeps the proof quick.
  prove every storm in 0..site.climate.storms.size { site.climate.storms_by_peak.has(storm) }
}

proof fn none_is_left(inquiry: Inquiry, relay: Relay, sites: [Site]) {
  require inquiry.is_sound(relay, sites), inquiry.has_started_all(sites, sites.size)
  require every lane in 0..waves.lanes { not relay.is_busy[lane] }
  claim inquiry.cases.size == sites.size and every i, site in sites {
    bulletin.accounts_for_each_storm(site, inquiry.cases[i].storms, inquiry.cases[i].runs)
  }
}

spec fn Inquiry.keeps_started(self, before: Inquiry) -> Bool {
  every site: Size {
    every storm: Size {
      if before.is_started(site, storm) { @is_started(site, storm) }
    }
  }
}

spec fn Inquiry.has_started_the_same(self, before: Inquiry) -> Bool {
  @cases.size == before.cases.size
    and every i, each in @cases { each.is_played == before.cases[i].is_played }
}
