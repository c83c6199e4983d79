// The model with no shortcuts: one stretch, one storm, and a march for every hour. The program has
// to give the same answers to the last bit, so this rounds as it does, but shares none of its
// march.
import math { pi, tau }
import ./beach { Beach }
import ./run { Run }
import ./runup
import ./storm { Storm }
import ./stretch { Stretch }
import ./waves { Arrival, Sea, Surf }

pub fn play(stretch: Stretch, storm: Storm) -> Run {
  var run = Run.new(stretch, storm)
  for sea in storm.seas(stretch.constants.zone).list() {
    if not run.wants_an_hour() { break }
    advance(edit run, stretch, sea, march(stretch.beach, sea, run.budget.beach_fill()))
  }

  run
}

pub fn advance(edit run: Run, stretch: Stretch, sea: Sea, arrival: Arrival) {
  surf = if arrival is :surf(found) { found } else { Surf { setup: 0.0, height: 0.0 } }
  run.advance(stretch, arrival, runup.water_at_shore(sea, surf, stretch.beach.slope), sea.period)
}

pub fn march(ground: Beach, sea: Sea, beach_fill: F64) -> Arrival {
  omega = tau / F32(sea.period)
  deep_wavenumber = omega * omega / 9.81
  deep_speed = 0.5 * 9.81 / omega
  breaking = F32(1.5 * F64(pi).sqrt() / F64(0.42).powi(4)) / F32(sea.period)
  fading = deep_wavenumber / (tau * 6.0)

  var flux = 0.5 * F32(sea.height) * F32(sea.height) * deep_speed
  var swash_flux = flux, setup = F32(0), last_depth = F32.infinity(), last_stress = F32(0)
  for i, node in reverse ground.nodes {
    gap = F32(beach.node_distances[i + 1] - beach.node_distances[i])
    depth = F32(sea.level) + setup - F32(beach_fill).mul_add(node.room, node.bed)
    if not (depth >= 0.1) { break }

    per_depth = 1.0 / depth
    x = deep_wavenumber * depth
    y = solve_dispersion(x) else return :failed(:no_solution)
    group_ratio = (0.5 * (y - x) * (y + x)).mul_add(per_depth * (1.0 / deep_wavenumber), 0.5)
    slowness = y * per_depth / (group_ratio * omega)

    ratio_squared = flux * slowness * per_depth * per_depth
    loss = breaking * gap * slowness * (ratio_squared * ratio_squared * ratio_squared.sqrt())
    flux /= loss.mul_add(2.0, 1.0).sqrt()

    stress = flux * slowness * group_ratio.mul_add(0.25, -0.0625)
    setup -= 2.0 * (stress - last_stress) / (depth + last_depth)
    swash_flux = min(gap * fading, 1.0).mul_add(flux - swash_flux, swash_flux)
    (last_depth, last_stress) = (depth, stress)
  }

  height = (2.0 * swash_flux / deep_speed).sqrt()
  if not (setup.is_finite() and height.is_finite()) { return :failed(:no_solution) }
  if last_depth == F32.infinity() { return :failed(:dry_survey) }
  :surf(Surf { setup, height })
}

fn solve_dispersion(x: F32) -> F32? {
  guess = (x * x + x / x.mul_add(x.mul_add(x.mul_add(0.25, 0.3), 0.666), 1.0)).sqrt()
  t = min(guess, 4.97)
  s = t * t
  top = t * s.mul_add(s.mul_add(s + 378.0, 17_325.0), 135_135.0)
  bottom = s.mul_add(s.mul_add(s.mul_add(28.0, 3150.0), 62_370.0), 135_135.0)
  correction =
    (guess * top - x * bottom) * bottom / (top * bottom + t * (bottom - top) * (bottom + top))
  if correction.abs() <= 0.02 * guess { guess - correction } else { none }
}
