// How high the water gets on a beach, after Stockdon and others (2006).
import ./waves { Sea, Surf }

// Elevations at the shore: the mean water level, and what the highest 2% of waves reach.
pub data Water { mean: F64, reach: F64 }

// Stockdon's formula is for an open beach. Here its short waves have only the energy that the march
// left them, and its setup is at least the march's. Long waves don't break, so their swash still
// comes from the waves in deep water.
pub fn water_at_shore(sea: Sea, surf: Surf, slope: F64) -> Water {
  wavelength = sea.deep_wavelength()
  short_waves = slope * (surf.height * wavelength).sqrt()
  setup = max(surf.setup, 0.35 * short_waves)
  swash = (0.563 * short_waves * short_waves + 0.004 * sea.height * wavelength).sqrt()
  Water { mean: sea.level + setup, reach: sea.level + 1.1 * (setup + swash / 2.0) }
}
