// Marches waves toward shore over several beaches at once, one in each SIMD lane.
//
// At each node a lane solves the dispersion relation for the wavelength, shoals the waves, takes
// out the energy that they lose by breaking (Thornton and Guza, 1983), and raises the mean water
// level by the momentum that they give up. plain_march.stet has the same march for one lane.
// ceiling.stet bounds what a march can give, so a change to these steps has to be made there too.
part proofs/waves

import math { pi, tau }
import ./beach { Beach, Node }
import ./plain_march { Given, Wave }

// Each node waits for a long chain of divisions and roots at the one before it. It takes this many
// lanes to keep the processor busy meanwhile.
pub const lanes = 128

type Row = [F32; lanes]
type Flags = [u32; lanes]

pub const gravity = 9.81
const breaker_index = 0.42
pub const breaking_scale = F32(1.5 * F64(pi).sqrt() / F64(breaker_index).powi(4))
const shoreline_depth = 0.1  // The march ends where the water is shallower than this, in meters.

// The swash is fed by the energy near the shore, which is averaged with a weight that fades over
// this many deep-water wavelengths. With fewer, open beaches get too little runup (runup.tests).
const swash_reach = 6.0
pub const fading_scale = F32(1.0 / (tau * swash_reach))

// The sea in one hour: its still water level, and its waves' significant height in deep water and
// peak period.
pub data Sea { level: F64, height: F64, period: F64 }

pub fn Sea.deep_wavelength(self) -> F64 { gravity * @period * @period / tau }

// The length that runup grows with, in Stockdon's formula.
pub fn Sea.swell(self) -> F64 { (@height * @deep_wavelength()).sqrt() }

// The flux of energy that a march starts with.
pub fn Sea.deep_flux(self) -> F64 { @height * @height * @period * (0.25 * gravity / tau) }

// What reaches the shore.
pub data Surf {
  setup: F64,   // how far breaking has raised the mean water level
  height: F64,  // of deep-water waves with the energy that's left to feed the swash
}

pub table Failure | message: Str {
  dry_survey      | "the water is too low to cover the start of the survey"
  no_solution     | "the wave calculation gave no usable answer"
}

pub type Arrival = surf(Surf) | failed(Failure)

// One node of the grid, for every lane. Without the padding, a lane's nodes would compete for the
// same few places in the processor's cache.
type Step { bed: Row, room: Row, gap: Row, padding: [u8; 64] = [0; 64] }

const no_ground = Step { bed: [F32.infinity(); lanes], room: [0.0; lanes], gap: [0.0; lanes] }

// Up to `lanes` beaches, with their nodes interleaved.
pub type Tile {
  steps: List<Step> = [],
  node_counts: Flags = [0; lanes],
  start: Step = no_ground,  // each beach's furthest node from the shore
  pub readonly grounds: ProofOnly<List<List<Node>>> =
    proof_only(range_list(0, lanes).map(_ => List<Node>())),
}
  claim @grounds.size == lanes
  claim every k in 0..lanes { has_nodes(@steps, @node_counts[k], @start, k, @grounds[k]) }

pub fn Tile.new() -> Tile { Tile {} }

pub fn Tile.place(edit self, lane: Size, ground: Beach) {
  require lane < lanes

  claim identical(@grounds, (old @grounds).with_item_at(lane, ground.nodes))
    and ground.nodes.size > 0

  @grounds = proof_only(@grounds.with_item_at(lane, ground.nodes))
  @steps.grow_to(ground.nodes.size, no_ground)
  @node_counts[lane] = u32(ground.nodes.size)
  for i, node in ground.nodes {
    @steps[i].bed[lane] = node.bed
    @steps[i].room[lane] = node.room
    @steps[i].gap[lane] = node.gap
  }

  start = ground.nodes[ground.nodes.size - 1]
  (@start.bed[lane], @start.room[lane], @start.gap[lane]) = (start.bed, start.room, start.gap)
}

// What each lane is given for one march. A lane that's never set stays idle.
pub type Forcing {
  is_set: Flags = [0; lanes],
  level: Row = [0.0; lanes],
  height: Row = [1.0; lanes],
  period: Row = [10.0; lanes],
  fill: Row = [0.0; lanes],
}

pub fn Forcing.new() -> Forcing { Forcing {} }

pub spec fn Forcing.has(self, lane: Size, sea: Sea, beach_fill: F64) -> Bool {
  lane < lanes and @is_set[lane] != 0 and identical(@given(lane), Given.new(sea, beach_fill))
}

spec fn Forcing.given(self, k: Size) -> Given {
  require k < lanes

  Given { level: @level[k], height: @height[k], period: @period[k], fill: @fill[k] }
}

// `beach_fill` is the part of the beach's room that deposits have filled.
pub inline fn Forcing.set(edit self, lane: Size, sea: Sea, beach_fill: F64) {
  require lane < lanes

  @is_set[lane] = 1
  @level[lane] = F32(sea.level)
  @height[lane] = F32(sea.height)
  @period[lane] = F32(sea.period)
  @fill[lane] = F32(beach_fill)
}

// Each lane's state where its march ended.
pub type Shore { was_wet: Flags, is_unsolved: Flags, setup: Row, height: Row }

// This means nothing for a lane whose march failed.
pub inline fn Shore.surf(self, lane: Size) -> Surf {
  require lane < lanes

  Surf { setup: @setup[lane], height: @height[lane] }
}

pub inline fn Shore.arrival(self, lane: Size) -> Arrival {
  require lane < lanes

  (setup, height) = (@setup[lane], @height[lane])
  if @is_unsolved[lane] != 0 or not (setup.is_finite() and height.is_finite()) {
    :failed(:no_solution)
  } else if @was_wet[lane] == 0 {
    :failed(:dry_survey)
  } else {
    :surf(@surf(lane))
  }
}

// Energy and its flux are per unit weight of water, and leave out a factor of 1/8, so the energy is
// just the square of the waves' root-mean-square height. `slowness` is one over the speed at which
// energy travels, and `group_ratio` is that speed over the crests'.
pub simd fn Tile.march(self, forcing: Forcing) -> Shore {
  // A lane's answer is the plain march's, whatever is in the other lanes.
  claim every k in 0..lanes {
    if forcing.is_set[k] != 0 and @grounds[k].size > 0 {
      identical(
        result.arrival(k),
        plain_march.wave_at(@grounds[k], forcing.given(k), 0).arrival(forcing.given(k)),
      )
    }
  }

  var omega = [F32(0); lanes], deep_wavenumber = [F32(0); lanes], deep_speed = [F32(0); lanes]
  var per_wavenumber = [F32(0); lanes], breaking = [F32(0); lanes], fading = [F32(0); lanes]
  var flux = [F32(0); lanes], swash_flux = [F32(0); lanes]
  for k in 0..lanes {
    omega[k] = tau / forcing.period[k]
    deep_wavenumber[k] = wavenumber_in_deep_water(forcing.period[k])
    per_wavenumber[k] = 1.0 / deep_wavenumber[k]
    deep_speed[k] = 0.5 * gravity / omega[k]
    breaking[k] = breaking_scale / forcing.period[k]
    fading[k] = deep_wavenumber[k] / (tau * swash_reach)
    flux[k] = 0.5 * forcing.height[k] * forcing.height[k] * deep_speed[k]
    swash_flux[k] = flux[k]
  }

  prove every k in 0..lanes {
    identical(
      (omega[k], deep_wavenumber[k], deep_speed[k]),
      (forcing.given(k).omega(), forcing.given(k).deep_wavenumber(), forcing.given(k).deep_speed()),
    )
      and identical(
        (per_wavenumber[k], breaking[k], fading[k]),
        (
          1.0 / deep_wavenumber[k],
          breaking_scale / forcing.period[k],
          deep_wavenumber[k] / (tau * swash_reach),
        ),
      )
      and identical(flux[k], Wave.new(forcing.given(k)).flux)
      and identical(swash_flux[k], flux[k])
  }

  // An infinite depth before the first node means that there's no setup at that node.
  var last_depth = [F32.infinity(); lanes], last_stress = [F32(0); lanes], setup = [F32(0); lanes]
  var is_unsolved = [u32(0); lanes], depth = [F32(0); lanes], per_depth = [F32(0); lanes]
  var y = [F32(0); lanes], group_ratio = [F32(0); lanes], slowness = [F32(0); lanes]
  var damping = [F32(0); lanes]

  // A lane is active at the nodes below its count, which drops to 0 when it runs aground.
  var counts = [u32(0); lanes], longest: u32 = 0
  for k in 0..lanes {
    counts[k] = if forcing.is_set[k] != 0 { @node_counts[k] } else { 0 }
    longest = max(longest, counts[k])
  }

  prove every k in 0..lanes {
    forcing.is_set[k] == 0 or identical(@wave(forcing, k, Int(longest)), Wave.new(forcing.given(k)))
  }

  // Each node takes several short loops, and not one long one, so that the processor can work on
  // other lanes while it waits for a division or a root. Those are shared out among the loops.
  for node, step in reverse @steps[..Int(longest)] {
    invariant every k in 0..lanes {
      if forcing.is_set[k] != 0 {
        (Lane {
          flux: flux[k],
          swash_flux: swash_flux[k],
          setup: setup[k],
          last_depth: last_depth[k],
          last_stress: last_stress[k],
          is_unsolved: is_unsolved[k],
          count: counts[k],
        }).stands_for(@wave(forcing, k, node), @grounds[k].size)
      }
    }

    node_number = u32(node)
    var any_afloat: u32 = 0
    for k in 0..lanes {
      invariant every j in 0..k { any_afloat != 0 or counts[j] == 0 }

      water = forcing.level[k] + setup[k] - forcing.fill[k].mul_add(step.room[k], step.bed[k])
      is_wet = water >= shoreline_depth
      counts[k] = if (node_number < counts[k]) & (not is_wet) { 0 } else { counts[k] }
      any_afloat |= counts[k]

      // A lane that isn't active still computes, on a harmless depth, and its answers are dropped.
      depth[k] = if is_wet { water } else { 1.0 }
      y[k] = guess_dispersion(deep_wavenumber[k] * depth[k])
    }

    if any_afloat == 0 {
      prove every k in 0..lanes {
        if forcing.is_set[k] != 0 and @grounds[k].size > 0 {
          ends_as(flux[k], swash_flux[k], setup[k], is_unsolved[k], @wave(forcing, k, 0))
        }
      } by {
        stays_stopped(@grounds[k], forcing.given(k), node, 0)
      }

      break
    }

    prove every k in 0..lanes {
      if forcing.is_set[k] != 0 and @wave(forcing, k, node + 1).course != :unsolved {
        (node_number < counts[k])
          == (node < @grounds[k].size and @wave(forcing, k, node).course != :aground)
      }
    }

    for k in 0..lanes {
      (solution, is_solved) = solve_dispersion(deep_wavenumber[k] * depth[k], y[k])
      is_unsolved[k] = if (node_number < counts[k]) & (not is_solved) { 1 } else { is_unsolved[k] }
      y[k] = solution
      per_depth[k] = 1.0 / depth[k]
    }

    prove every k in 0..lanes {
      if forcing.is_set[k] != 0 {
        (is_unsolved[k] != 0) == (@wave(forcing, k, node).course == :unsolved)
      }
    }

    // The loss is implicit, so no gap is wide enough to take more energy than there is.
    for k in 0..lanes {
      x = deep_wavenumber[k] * depth[k]
      group_ratio[k] =
        (0.5 * (y[k] - x) * (y[k] + x)).mul_add(per_depth[k] * per_wavenumber[k], 0.5)
      slowness[k] = y[k] * per_depth[k] / (group_ratio[k] * omega[k])
      ratio_squared = flux[k] * slowness[k] * per_depth[k] * per_depth[k]  // of height to depth
      ratio_to_fifth = ratio_squared * ratio_squared * ratio_squared.sqrt()
      loss = breaking[k] * step.gap[k] * slowness[k] * ratio_to_fifth
      damping[k] = loss.mul_add(2.0, 1.0)
    }

    for k in 0..lanes {
      new_flux = flux[k] / damping[k].sqrt()
      stress = new_flux * slowness[k] * group_ratio[k].mul_add(0.25, -0.0625)
      new_setup = setup[k] - 2.0 * (stress - last_stress[k]) / (depth[k] + last_depth[k])
      reach = step.gap[k] * fading[k]
      weight = if reach < 1.0 { reach } else { 1.0 }
      new_swash_flux = weight.mul_add(new_flux - swash_flux[k], swash_flux[k])

      is_active = node_number < counts[k]
      flux[k] = if is_active { new_flux } else { flux[k] }
      swash_flux[k] = if is_active { new_swash_flux } else { swash_flux[k] }
      setup[k] = if is_active { new_setup } else { setup[k] }
      last_depth[k] = if is_active { depth[k] } else { F32.infinity() }
      last_stress[k] = if is_active { stress } else { 0.0 }
    }

    prove every k in 0..lanes {
      if forcing.is_set[k] != 0 {
        (Lane {
          flux: flux[k],
          swash_flux: swash_flux[k],
          setup: setup[k],
          last_depth: last_depth[k],
          last_stress: last_stress[k],
          is_unsolved: is_unsolved[k],
          count: counts[k],
        }).stands_for(@wave(forcing, k, node), @grounds[k].size)
      }
    }
  }

  var height = [F32(0); lanes]
  for k in 0..lanes { height[k] = (2.0 * swash_flux[k] / deep_speed[k]).sqrt() }

  var was_wet = [u32(0); lanes]
  for k in 0..lanes {
    water = forcing.level[k] - forcing.fill[k].mul_add(@start.room[k], @start.bed[k])
    was_wet[k] = if water >= shoreline_depth { forcing.is_set[k] } else { 0 }
  }

  shore = Shore { was_wet, is_unsolved, setup, height }
  prove every k in 0..lanes {
    if forcing.is_set[k] != 0 and @grounds[k].size > 0 {
      identical(shore.arrival(k), @wave(forcing, k, 0).arrival(forcing.given(k)))
    }
  } by {
    is_wet_at_the_start(@grounds[k], forcing.given(k), 0)
  }

  shore
}

pub inline fn wavenumber_in_deep_water(period: F32) -> F32 {
  omega = tau / period
  omega * omega / gravity
}

// The dispersion relation is y tanh y = x, where y is the wavenumber times the depth. This is y to
// within 1%.
inline fn guess_dispersion(x: F32) -> F32 {
  (x * x + x / x.mul_add(x.mul_add(x.mul_add(0.25, 0.3), 0.666), 1.0)).sqrt()
}

// Takes one step of Newton's method, and says whether it was small enough to have converged.
inline fn solve_dispersion(x: F32, guess: F32) -> (F32, Bool) {
  // This ratio is tanh, which is as good as 1 from the cutoff on.
  t = if guess < 4.97 { guess } else { 4.97 }
  s = t * t
  top = t * s.mul_add(s.mul_add(s + 378.0, 17_325.0), 135_135.0)
  bottom = s.mul_add(s.mul_add(s.mul_add(28.0, 3150.0), 62_370.0), 135_135.0)

  correction =
    (guess * top - x * bottom) * bottom / (top * bottom + t * (bottom - top) * (bottom + top))
  (guess - correction, correction.abs() <= 0.02 * guess)
}
