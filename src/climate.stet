// All the hours that the storms bring to one zone, sorted into a few hundred kinds of like seas.
// What holds for a whole kind on a beach then needn't be worked out for each of its hours.
import parallel
import ./runup
import ./storm { Seas, Storm }
import ./stretch { Stretch }
import ./waves { Sea, Surf }

pub data Span { low: F32 = F32.infinity(), high: F32 = -F32.infinity() }

fn Span.take_in(edit self, value: F32) {
  @low = if value < @low { value } else { @low }
  @high = if value > @high { value } else { @high }
}

// The extremes among the seas of one kind.
pub data Kind {
  level: Span = Span {},
  period: Span = Span {},
  flux: Span = Span {},
  swell: Span = Span {},
}

// One hour's sea in brief. Its numbers are rounded up.
pub type Brief { pub readonly kind: u16, level_steps: i16, swell_steps: u16, wave_steps: u16 }

const level_step = 1.0 / 1024.0
const swell_step = 1.0 / 256.0
const wave_step = 1.0 / 16.0

fn Brief.new(sea: Sea, kind: u16) -> Brief {
  Brief {
    kind,
    level_steps: i16(steps_to_cover(sea.level / level_step)),
    swell_steps: u16(steps_to_cover(sea.swell() / swell_step)),
    wave_steps: u16(steps_to_cover(3600.0 / sea.period / wave_step)),
  }
}

fn steps_to_cover(steps: F64) -> Int { steps.ceil().to_int() else panic("a sea is in range") }

pub fn Brief.level(self) -> F32 { F32(@level_steps) * level_step }
pub fn Brief.swell(self) -> F32 { F32(@swell_steps) * swell_step }
pub fn Brief.wave_count(self) -> F32 { F32(@wave_steps) * wave_step }

pub type Climate {
  pub readonly zone: Text,
  pub readonly kinds: List<Kind>,
  pub readonly kinds_by_level: List<Size>,  // lowest first
  pub readonly seas: List<read Seas>,       // for each storm
  pub readonly hours: List<List<Brief>>,    // for each storm
  pub readonly storms_by_peak: List<Size>,  // roughly the worst first
  pub readonly least_peak: F64,             // what the water reaches in some hour, on any beach
  pub readonly is_filled: Bool,             // whether any storm's forecast has an estimate in it
  pub readonly storms: ProofOnly<List<Storm>>,
}
  claim @seas.size == @storms.size and @hours.size == @storms.size
  claim every i, storm in @storms {
    identical(@seas[i], storm.seas(@zone)) and is_brief_of(@hours[i], @seas[i])
  }
  claim every i in 0..@storms.size { @storms_by_peak.has(i) }
  claim @is_filled == any storm in @storms { storm.filled_zones.has(@zone) }

// Whether there's a brief for each hour that has a forecast, and for no others.
pub spec fn is_brief_of(hours: [Brief], seas: Seas) -> Bool {
  hours.size == seas.size() and every i, hour in hours { hour == Brief.new(seas.at(i), hour.kind) }
}

pub spec fn Climate.is_of(self, storms: [Storm], zone: Str) -> Bool {
  identical(@storms, storms) and @zone == zone
}

pub spec fn are_of(climates: Map<Text, Climate>, storms: [Storm]) -> Bool {
  every zone, climate in climates { climate.is_of(storms, zone) }
}

pub fn Climate.new(storms: [Storm], zone: Str) -> Climate {
  from storms

  claim result.is_of(storms, zone)

  var kinds = List<Kind>(), kind_at = List.filled(grid_size, no_kind)
  var hours = List<List<Brief>>(), peaks = List<F64>(), seas = List<read Seas>()
  for i, storm in storms {
    invariant seas.size == i and hours.size == i and peaks.size == i

    forecast = storm.seas(zone)
    var peak = -F64.infinity(), briefs = List<Brief>()
    briefs.reserve_exact(forecast.size())
    for hour in 0..forecast.size() {
      invariant briefs.size == hour
      invariant every k, brief in briefs { brief == Brief.new(forecast.at(k), brief.kind) }

      sea = forecast.at(hour)
      edit number = kind_at[grid_cell(sea)]
      if number == no_kind {
        number = u16(kinds.size)
        kinds.push(Kind {})
      }

      edit kind = kinds[Int(number)]
      kind.level.take_in(F32(sea.level))
      kind.period.take_in(F32(sea.period))
      kind.flux.take_in(F32(sea.deep_flux()))
      kind.swell.take_in(F32(sea.swell()))
      peak = max(peak, runup.water_at_shore(sea, Surf { setup: 0.0, height: 0.0 }, 0.0).reach)
      briefs.push(Brief.new(sea, number))
    }

    seas.push(forecast)
    hours.push(briefs)
    peaks.push(peak)
  }

  Climate {
    zone,
    kinds_by_level: List.filled_by(kinds.size, i => Size(i)).sorted_by(i => kinds[i].level.low),
    kinds,
    seas,
    hours,
    storms_by_peak: highest_first(peaks),
    least_peak: peaks.max() else -F64.infinity(),
    is_filled: storms.any(storm => storm.is_filled(zone)),
    storms: proof_only(storms),
  }
}

fn highest_first(peaks: [F64]) -> List<Size> {
  claim every i in 0..peaks.size { result.has(i) }

  var order = List.filled_by(peaks.size, i => Size(i))
  order.sort_by(i => -peaks[i])
  order
}

// The climate of each zone that has a stretch in it.
pub fn by_zone(stretches: [Stretch], storms: [Storm]) -> Map<Text, Climate> {
  claim are_of(result, storms)

  zones = Set.of(stretches.map(stretch => stretch.constants.zone)).keys()
  var climates = Map<Text, Climate>()
  found = parallel.map(zones, zone => Climate.new(storms, zone))
  for i, climate in take found { climates[zones[i]] = climate }
  climates
}

const level_cells = 32
const flux_cells = 32
const period_cells = 20
const grid_size = level_cells * flux_cells * period_cells
const no_kind = u16.max_value()

// Seas are of one kind if they're in the same cell of a grid, whose outer cells have no edge. A
// finer grid gives more kinds and closer bounds, but any grid gives the same results.
fn grid_cell(sea: Sea) -> Int {
  level = (2.0 * sea.level + 8.0).to_int_clamped(0, level_cells - 1)
  flux = (octave_parts(sea.deep_flux(), 2) + 4).clamp(0, flux_cells - 1)
  period = octave_parts(sea.period, 4).clamp(0, period_cells - 1)
  (level * flux_cells + flux) * period_cells + period
}

// Roughly `parts` times the logarithm to base 2, which a float's top bits give.
fn octave_parts(value: F64, parts: Int) -> Int {
  ((Int(F32(value).bits()) - Int(F32(1).bits())) * parts) >> 23
}
