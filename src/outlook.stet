// The worst that some hours of a storm could do to a dune, judging by its beach's ceiling.
part proofs/outlook

import ./ceiling { Line, greater, lesser }
import ./climate { Brief }
import ./run { Run }
import ./sand
import ./site { Site }

// The water stays below `reach`. `strikes` is at least the sum of what Larson's formula multiplies
// by 4 Cs in each hour, as in Stretch.erosion_in_an_hour.
pub data Outlook { reach: F32 = -F32.infinity(), strikes: F32 = 0.0 }

// Whether no hour's ceiling is above `reach`, and `strikes` accounts for all their wear.
pub spec fn Outlook.covers(self, site: Site, hours: [Brief]) -> Bool {
  opaque
  (every hour in hours { site.ceiling.over(hour) <= @reach })
    and (@reach <= 1e4 or @reach == F32.infinity())
    and (@reach == F32.infinity()
      or accounts_for(
        @strikes,
        site.stretch.constants.coefficient,
        hours.sum(hour => site.most_wear(hour)),
        hours.size,
      ))
}

// Keeps a sum from being rounded down, however many hours it has.
const round_up = 1.000_001

// Nothing is known of a larger sum, which may have overflowed, or of more hours than a storm has.
const most_strikes = 1e30
const most_hours = 1_000_000_000

inline fn Outlook.with_hour(self, hour: Brief, reach: F32, toe: F32, height: F32) -> Outlook {
  above_toe = greater(reach - toe, 0.0)
  strikes = above_toe * lesser(above_toe, height) * (hour.wave_count() * round_up)
  Outlook { reach: greater(reach, @reach), strikes: @strikes * round_up + strikes }
}

// Whether it's sure that these hours would fail no march, and bring no first overtopping, breach or
// close call, nor a clearance of `clearance` or less. A breached dune has nothing more to lose.
pub inline fn Outlook.spares(self, site: Site, run: Run, hours: [Brief], clearance: F64) -> Bool {
  require clearance >= 0.0

  claim if result and @covers(site, hours) {
    site.outlasts(run.budget.removed, run.breached_at is not none, hours)
  }

  proof {
    unfold @covers(site, hours)
    unfold site.outlasts(run.budget.removed, run.breached_at is not none, hours)
  }

  if not (@reach < F32.infinity()) { return false }
  if run.breached_at is not none { return true }
  if not (@strikes <= most_strikes) or hours.size > most_hours { return false }

  // Each hour's sand may be rounded up by a unit.
  stretch = site.stretch
  worn = sand.from_cubic_meters(4.0 * stretch.constants.coefficient * @strikes) else return false
  removed = sand.Sand.of(sand.with_margin(run.budget.removed + worn + hours.size)) else return false
  proof wear_is_counted(
    @strikes,
    stretch.constants.coefficient,
    hours.sum(hour => site.most_wear(hour)),
    hours.size,
    worn,
  )

  height = stretch.dune.height_after(removed) - 1e-5
  proof margin_is_enough(self, site, run, hours, removed, clearance)
  height > stretch.dune.height / 2.0 and stretch.dune.toe_level + height - @reach > clearance
}

pub spec fn cover_from_each_hour(outlooks: [Outlook], site: Site, hours: [Brief]) -> Bool {
  outlooks.size >= hours.size and every i in 0..hours.size { outlooks[i].covers(site, hours[i..]) }
}

// Sets each item of `outlooks` to the outlook from that hour on.
pub fn from_each_hour(site: Site, hours: [Brief], edit outlooks: List<Outlook>) {
  claim cover_from_each_hour(outlooks, site, hours)

  (toe, height) = (F32(site.stretch.dune.toe_level), F32(site.stretch.dune.height))
  var rest = Outlook {}
  outlooks.grow_to(hours.size, rest)
  proof covers_no_hours(site, hours[hours.size..])
  for i, hour in reverse hours {
    invariant every j in i..hours.size { outlooks[j].covers(site, hours[j..]) }

    proof covers_one_more(rest, site, hours[i + 1..], hour, hours[i..])
    rest = rest.with_hour(hour, site.ceiling.reach(hour), toe, height)
    outlooks[i] = rest
  }
}

pub const lanes = 16
type Row = [F32; lanes]

// One storm's outlook at several sites.
pub type Outlooks { reach: Row, strikes: Row }

pub fn Outlooks.at(self, site: Size) -> Outlook {
  Outlook { reach: @reach[site], strikes: @strikes[site] }
}

type Lines { base: Row = [0.0; lanes], rate: Row = [0.0; lanes] }

inline fn Lines.at(self, site: Size) -> Line { Line { base: @base[site], rate: @rate[site] } }

// Whether lane `k` has the site's outlook for each whole storm.
pub spec fn cover(outlooks: [Outlooks], k: Size, site: Site) -> Bool {
  k < lanes
    and outlooks.size == site.climate.hours.size
    and every storm, hours in site.climate.hours { outlooks[storm].at(k).covers(site, hours) }
}

// Takes sites in one zone, and returns the outlooks of each group of `lanes` of them.
pub fn of_each_site(sites: [Site]) -> List<List<Outlooks>> {
  proved require every site in sites { identical(site.climate, sites[0].climate) }

  claim every i, site in sites {
    i / lanes < result.size and cover(result[i / lanes], i % lanes, site)
  }

  var groups = List<List<Outlooks>>()
  for group in 0..sites.size.ceil_div(lanes) {
    first = group * lanes
    groups.push(of_each_storm(sites[first..min(first + lanes, sites.size)]))
  }

  groups
}

simd fn of_each_storm(sites: [Site]) -> List<Outlooks> {
  require 0 < sites.size <= lanes
  proved require every site in sites { identical(site.climate, sites[0].climate) }

  claim every k, site in sites { cover(result, k, site) }

  var toe = [F32(0); lanes], height = [F32(0); lanes]
  var lines = List.filled(sites[0].climate.kinds.size, Lines {})
  for k, site in sites {
    invariant every j in 0..k { is_laid_out(sites[j], j, toe, height, lines) }

    (toe[k], height[k]) = (F32(site.stretch.dune.toe_level), F32(site.stretch.dune.height))
    for kind, line in site.ceiling.lines {
      (lines[kind].base[k], lines[kind].rate[k]) = (line.base, line.rate)
    }
  }

  var storms = List<Outlooks>()
  storms.reserve(sites[0].climate.hours.size)
  for storm, hours in sites[0].climate.hours {
    invariant storms.size == storm
    invariant every j in 0..storm {
      every k, site in sites { storms[j].at(k).covers(site, sites[0].climate.hours[j]) }
    }

    prove every site in sites { (Outlook {}).covers(site, hours[..0]) } by {
      covers_no_hours(site, hours[..0])
    }

    var reach = [-F32.infinity(); lanes], strikes = [F32(0); lanes]
    for i, hour in hours {
      invariant every k, site in sites {
        (Outlook { reach: reach[k], strikes: strikes[k] }).covers(site, hours[..i])
      }

      of_kind = lines[Int(hour.kind)]
      for k in 0..lanes {
        invariant every j, site in sites {
          (Outlook { reach: reach[j], strikes: strikes[j] }).covers(
            site,
            if j < k { hours[..i + 1] } else { hours[..i] },
          )
        }

        line = of_kind.at(k)
        before = Outlook { reach: reach[k], strikes: strikes[k] }
        after = before.with_hour(hour, line.reach(hour), toe[k], height[k])
        proof if k < sites.size {
          covers_one_more(before, sites[k], hours[..i], hour, hours[..i + 1])
        }

        (reach[k], strikes[k]) = (after.reach, after.strikes)
      }
    }

    storms.push(Outlooks { reach, strikes })
  }

  storms
}
