// The worst that some hours of a storm could do to a dune, judging by its beach's ceiling.
import ./ceiling { Line, greater, lesser }
import ./climate { Brief }
import ./run { Run }
import ./sand
import ./site { Site }
import ./stretch { Stretch }

// The water stays below `reach`. `strikes` is at least the sum of what Larson's formula multiplies
// by 4 Cs in each hour, as in Stretch.erosion_in_an_hour.
pub data Outlook { reach: F32 = -F32.infinity(), strikes: F32 = 0.0 }

// Keeps a sum from being rounded down, however many hours it has.
const round_up = 1.000_001

inline fn Outlook.with_hour(self, hour: Brief, reach: F32, toe: F32, height: F32) -> Outlook {
  above_toe = greater(reach - toe, 0.0)
  strikes = above_toe * lesser(above_toe, height) * (hour.wave_count() * round_up)
  Outlook { reach: greater(reach, @reach), strikes: @strikes.mul_add(round_up, strikes) }
}

// Whether it's sure that these hours would fail no march, and bring no first overtopping or breach,
// nor a clearance of `clearance` or less. A breached dune has nothing more to lose.
pub inline fn Outlook.spares(self, stretch: Stretch, run: Run, clearance: F64) -> Bool {
  require clearance >= 0.0

  if not (@reach < F32.infinity()) { return false }
  if run.breached_at is not none { return true }

  // Each hour's sand may be rounded up by a unit.
  worn = 4.0 * stretch.constants.coefficient * @strikes
  removed = sand.Sand.of(
    run.budget.removed
      + (sand.from_cubic_meters(worn) else return false)
      + run.end_hour
      - run.next_hour
  ) else return false

  height = stretch.dune.height_after(removed) - 1e-5
  height > stretch.dune.height / 2.0 and stretch.dune.toe_level + height - @reach > clearance
}

// Sets each item of `outlooks` to the outlook from that hour on.
pub fn from_each_hour(site: Site, hours: [Brief], edit outlooks: List<Outlook>) {
  (toe, height) = (F32(site.stretch.dune.toe_level), F32(site.stretch.dune.height))
  var rest = Outlook {}
  outlooks.grow_to(hours.size, rest)
  for i, hour in reverse hours {
    rest = rest.with_hour(hour, site.ceiling.reach(hour), toe, height)
    outlooks[i] = rest
  }
}

pub const lanes = 16
type Row = [F32; lanes]

// One storm's outlook at several sites.
pub type Outlooks { reach: Row, strikes: Row }

pub fn Outlooks.at(self, site: Size) -> Outlook {
  Outlook { reach: @reach[site], strikes: @strikes[site] }
}

type Lines { base: Row = [0.0; lanes], rate: Row = [0.0; lanes] }

// Takes sites in one zone, and returns their outlooks for each whole storm.
pub simd fn of_each_storm(sites: [Site]) -> List<Outlooks> {
  require 0 < sites.size <= lanes

  var toe = [F32(0); lanes], height = [F32(0); lanes]
  var lines = List.filled(sites[0].climate.kinds.size, Lines {})
  for k, site in sites {
    (toe[k], height[k]) = (F32(site.stretch.dune.toe_level), F32(site.stretch.dune.height))
    for kind, line in site.ceiling.lines {
      (lines[kind].base[k], lines[kind].rate[k]) = (line.base, line.rate)
    }
  }

  var storms = List<Outlooks>()
  storms.reserve(sites[0].climate.hours.size)
  for hours in sites[0].climate.hours {
    var reach = [-F32.infinity(); lanes], strikes = [F32(0); lanes]
    for hour in hours {
      of_kind = lines[Int(hour.kind)]
      for k in 0..lanes {
        line = Line { base: of_kind.base[k], rate: of_kind.rate[k] }
        before = Outlook { reach: reach[k], strikes: strikes[k] }
        after = before.with_hour(hour, line.reach(hour), toe[k], height[k])
        (reach[k], strikes[k]) = (after.reach, after.strikes)
      }
    }

    storms.push(Outlooks { reach, strikes })
  }

  storms
}
