// What was estimated for a run, or for any of a stretch's runs.

pub data Estimate { bed: Bool = false, forecast: Bool = false }

pub fn Estimate.is_empty(self) -> Bool { not @bed and not @forecast }

pub fn Estimate.words(self) -> Str { words_for(@bed, @forecast) }

table words_for(bed: Bool, forecast: Bool) -> Str {
  false | false => ""
  true  | false => "bed"
  false | true  => "forecast"
  true  | true  => "bed and forecast"
}
