// How high the water gets on a beach, after Stockdon and others (2006).
import ./waves { Sea, Surf }

// Elevations at the shore: the mean water level, and what the highest 2% of waves reach.
pub data Water { mean: F64, reach: F64 }

// Stockdon's formula is for an open beach. Here its short waves have only the energy that the march
// left them, and its setup is at least the march's. Long waves don't break, so their swash still
// comes from the waves in deep water.
pub inline fn water_at_shore(sea: Sea, surf: Surf, slope: F64) -> Water {
  wavelength = sea.deep_wavelength()
  short_waves = slope * (surf.height * wavelength).sqrt()
  setup = max(surf.setup, 0.35 * short_waves)
  swash = (0.563 * short_waves * short_waves + 0.004 * sea.height * wavelength).sqrt()
  Water { mean: sea.level + setup, reach: sea.level + 1.1 * (setup + swash / 2.0) }
}

// The same reach above still water, apart from rounding, in terms of a sea's swell. The slope has
// been multiplied by the root of the share of their height that the short waves kept.
pub fn for_swell(swell: F64, setup: F64, damped_slope: F64) -> F64 {
  swash = swell * (0.563 * damped_slope * damped_slope + 0.004).sqrt()
  1.1 * (max(setup, 0.35 * damped_slope * swell) + swash / 2.0)
}
