// What `--estimate` added to a run, or to any of a stretch's runs, and how its numbers are rounded.
// survey.stet extends the bed, and gaps.stet fills the forecast.

pub data Estimate { bed: Bool = false, forecast: Bool = false }

pub fn Estimate.is_empty(self) -> Bool { not @bed and not @forecast }

pub fn Estimate.words(self) -> Str { words_for(@bed, @forecast) }

table words_for(bed: Bool, forecast: Bool) -> Str {
  false | false => ""
  true  | false => "bed"
  false | true  => "forecast"
  true  | true  => "bed and forecast"
}

// An estimate that's a short decimal but for rounding becomes just what that decimal is read as.
// The last bit of a distance can move a beach's nodes, and that of a level can put it over a crest.
pub inline fn as_written(estimate: F64) -> F64 {
  decimal = (estimate * 1e6).round_half_even() / 1e6
  if (estimate - decimal).abs() < 1e-9 { decimal } else { estimate }
}
