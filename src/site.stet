// A stretch, with its zone's storms and what's known of them before any march.
import ./ceiling { Ceiling }
import ./climate { Brief, Climate }
import ./run { Run }
import ./stretch { Stretch }

pub data Site { stretch: read Stretch, climate: read Climate, ceiling: Ceiling }

pub fn Site.new(stretch: Stretch, climates: Map<Text, Climate>) -> Site {
  climate = climates.get(stretch.constants.zone) else panic("each stretch's zone has a climate")
  Site { stretch, climate, ceiling: Ceiling.new(stretch.beach, climate) }
}

// Passes the run's next hours for as long as the water is sure to stay below `floor`. `hours` is
// all that's left of its forecast.
pub inline fn Site.pass_quiet_hours(self, edit run: Run, hours: [Brief], floor: F64) {
  require floor <= @stretch.dune.toe_level or run.has_no_dune_left()

  run.pass(hours.find_where(hour => not @ceiling.is_below(hour, floor)) else hours.size)
}
