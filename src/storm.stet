// One possible storm, with an hourly forecast for each zone of the coast.
import ./run { Hour }
import ./waves { Sea }

pub data Storm {
  name: Text,
  first_hour: Hour,
  end_hour: Hour,  // the first hour after the storm

  // A zone's seas begin at `first_hour`, and stop early where its forecast has a gap.
  seas_by_zone: Map<Text, List<Sea>>,
}

pub fn Storm.seas(self, zone: Str) -> [Sea] {
  if @seas_by_zone.get(zone) is some(seas) { seas } else { [] }
}
