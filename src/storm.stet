// One possible storm, with an hourly forecast for each zone of the coast.
import ./column { Column }
import ./run { Hour }
import ./waves { Sea }

pub data Storm {
  name: Text,
  first_hour: Hour,
  end_hour: Hour,  // the first hour after the storm

  // A zone's seas begin at `first_hour`, and stop early where its forecast has a gap.
  seas_by_zone: Map<Text, Seas>,
  filled_zones: Set<Text> = Set(),  // those with an estimated number, even after such a gap
}

pub inline fn Storm.is_filled(self, zone: Str) -> Bool {
  @filled_zones.size > 0 and @filled_zones.has(zone)
}

pub fn Storm.seas(self, zone: Str) -> read Seas { @seas_by_zone.get(zone) else no_seas }

// The seas of some hours in a row.
pub type Seas { numbers: Column }

pub const no_seas = Seas { numbers: column.empty }

pub fn Seas.size(self) -> Size { @numbers.size() / 3 }

pub inline fn Seas.at(self, hour: Int) -> Sea {
  Sea {
    level: @numbers.at(3 * hour),
    height: @numbers.at(3 * hour + 1),
    period: @numbers.at(3 * hour + 2),
  }
}

pub fn Seas.list(self) -> List<Sea> { List.filled_by(@size(), hour => @at(hour)) }

pub fn Seas.reserve(edit self, hours: Size) { @numbers.reserve(3 * hours) }

pub inline fn Seas.push(edit self, sea: Sea) {
  @numbers.push(sea.level)
  @numbers.push(sea.height)
  @numbers.push(sea.period)
}
