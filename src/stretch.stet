// A stretch of shore as it was surveyed, before any storm.
import ./beach { Beach }
import ./dune { Dune }
import ./estimate { Estimate }
import ./sand { Share }
import ./survey { Point }

pub data Constants {
  zone: Text = "",    // whose forecast applies
  toe_level: F64,     // the elevation of the dune's toe
  coefficient: F64,   // Cs, in Larson's formula
  loss_share: Share,  // of the eroded sand, which currents carry away
} where 0.0 <= coefficient <= 1.0

pub data Stretch {
  name: Text,
  beach: Beach,
  dune: Dune,
  constants: Constants,
  is_extended: Bool,  // whether the outer part of its beach is an estimate
}

pub fn Stretch.new(
  name: Str,
  points: [Point],
  constants: Constants,
  may_extend: Bool = false,
) -> Stretch {
  claim if succeeds {
    result.is_extended == (may_extend and points[0].elevation > -6.0)
  }

  parts = survey.split_at_toe(points, constants.toe_level, may_extend)
  Stretch {
    name,
    beach: Beach.new(parts.beach),
    dune: Dune.new(parts.dune),
    constants,
    is_extended: parts.is_extended,
  }
}

// What's estimated in this stretch's runs, given whether any of their forecasts was filled.
pub inline fn Stretch.estimate(self, is_filled: Bool) -> Estimate {
  Estimate { bed: @is_extended, forecast: is_filled }
}

// The sand that an hour of waves takes from a dune of this height, in cubic meters for each meter
// of shore (Larson and others, 2004 and 2009). Swash that passes over the crest doesn't strike it.
pub fn Stretch.erosion_in_an_hour(self, reach: F64, period: F64, dune_height: F64) -> F64 {
  above_toe = reach - @dune.toe_level
  if above_toe <= 0.0 { return 0.0 }
  wave_count = 3600.0 / period
  struck = 4.0 * @constants.coefficient * above_toe * min(above_toe, dune_height) * wave_count
  min(struck, sand.cubic_meters(@dune.volume))
}
