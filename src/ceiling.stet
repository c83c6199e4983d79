// How high the water could get on one beach, in each kind of sea and however much sand has settled.
// It lets the program leave out marches that can't change its answers, so it must never be too low.
//
// It follows from the steps in waves.stet and runup.stet, and has to change if they do. At a node,
// call the depth d, and the fall in depth since the last node the `drop`. Call the stress over d^2
// the `tilt`, and the flux over sqrt(g) d^2.5 the `steepness`. Then, in a march:
//
// 1. The `head`, which is setup + tilt * d, grows at each node by the drop times the mean of that
//    node's tilt and the last one's, weighted by their depths. The setup is never above the head.
// 2. The setup sinks at a node by at most half of the drop times the tilt.
// 3. Shoaling multiplies the steepness by (1 + drop / d)^2.5. Breaking then divides it by
//    sqrt(1 + z), where z is a multiple of steepness^2.5. What's left is greatest when z is 4.
//
// None of this is proved. ceiling.tests checks the facts about waves that it rests on, and then
// each bound on the way to the ceiling against real marches.
import ./beach { Beach, Node }
import ./climate { Brief, Climate, Kind }
import ./runup
import ./waves

const lanes = 64  // Each lane takes one kind of sea.
type Row = [F32; lanes]

// These cover the march's rounding, and the error in its wavelengths, many times over.
const margin_factor = 1.01
const margin = 0.002

// Outside these limits there's no ceiling, and every hour is marched.
const least_depth = 0.2
const most_tilt = 0.3
const most_setup = 50.0
const most_slope = 10.0
const most_nodes = 50_000  // Each adds to the rounding.

const per_root_gravity = F32(1.0 / F64(waves.gravity).sqrt())
const shallow_tilt = 3.0 / 16.0  // for a steepness of 1

// For one kind of sea, the runup is at most `base + rate * swell`.
pub data Line { base: F32, rate: F32 }

const unbounded = Line { base: F32.infinity(), rate: 0.0 }

// The limits above give nothing near these. They keep out a NaN, which would pass for low water.
fn Line.is_bounded(self) -> Bool { -1000.0 <= @base <= 1000.0 and -20.0 <= @rate <= 20.0 }

spec fn Line.is_sound(self) -> Bool { @is_bounded() or identical(self, unbounded) }

// Each kind of sea has a line, and an elevation that the water stays below in all of its hours.
pub type Ceiling { pub readonly lines: List<Line>, tops: List<F64> }
  claim @tops.size == @lines.size and every line in @lines { line.is_sound() }
  claim every i, line in @lines { line.is_bounded() or not (@tops[i] < F64.infinity()) }

pub fn Ceiling.new(ground: Beach, climate: Climate) -> Ceiling {
  claim result.lines.size == climate.kinds.size

  lines = find_lines(ground, climate)
  var tops = List.filled(lines.size, 0.0)
  for i, kind in climate.kinds {
    tops[i] = F64(kind.level.high + lines[i].base + lines[i].rate * kind.swell.high)
  }

  Ceiling { lines, tops }
}

fn find_lines(ground: Beach, climate: Climate) -> List<Line> {
  claim result.size == climate.kinds.size and every line in result { line.is_sound() }

  var lines = List.filled(climate.kinds.size, unbounded)
  if not (0.0 <= ground.slope <= most_slope) or ground.nodes.size > most_nodes { return lines }

  for numbers in climate.kinds_by_level.chunks(lanes) {
    var extremes = Extremes {}
    for k in 0..lanes {
      extremes.set(k, climate.kinds[numbers[min(k, numbers.size - 1)]])
    }

    inner = count_inner_nodes(ground.nodes, climate.kinds[numbers[0]].level.low)
    if inner == ground.nodes.size { continue }

    outer = cross_outer_nodes(ground.nodes, inner, extremes)
    setup = cross_inner_nodes(ground.nodes, inner, extremes, outer).setup
    for k, number in numbers {
      if setup[k] <= most_setup and outer.swash_share[k] >= 0.0 {
        line = runup_line(climate.kinds[number], setup[k], outer.swash_share[k], ground.slope)
        if line.is_bounded() { lines[number] = line }
      }
    }
  }

  lines
}

// Sand may settle on the inner nodes, or a march may end there.
fn count_inner_nodes(nodes: [Node], lowest_level: F32) -> Size {
  (nodes.find_last_where(node => node.room > 0.0 or node.bed > lowest_level - 1.0) else -1) + 1
}

// The water stays below this elevation. It's infinite unless the hour's march is sure to succeed.
pub fn Ceiling.reach(self, hour: Brief) -> F32 { @lines[Int(hour.kind)].reach(hour) }

// The same, for claims. An hour of some other climate may have no kind here, and so no ceiling.
pub spec fn Ceiling.over(self, hour: Brief) -> F32 {
  claim result == F32.infinity() or -1e4 <= result <= 1e4 by {
    prove -32.0 <= hour.level() <= 32.0 and 0.0 <= hour.swell() <= 256.0
    if hour.kind < @lines.size {
      line_stays_in_range(@lines[Int(hour.kind)], hour.level(), hour.swell())
    }
  }

  if hour.kind < @lines.size { @reach(hour) } else { F32.infinity() }
}

proof fn line_stays_in_range(line: Line, level: F32, swell: F32) {
  require line.is_sound(), -32.0 <= level <= 32.0, 0.0 <= swell <= 256.0
  claim if line.is_bounded() {
    -1e4 <= level + line.base + line.rate * swell <= 1e4
  } else {
    level + line.base + line.rate * swell == F32.infinity()
  }
}

// Whether the hour's march is sure to succeed, and to leave the water below an elevation.
pub inline fn Ceiling.is_below(self, hour: Brief, elevation: F64) -> Bool {
  claim if result { @over(hour) < F32.infinity() }

  @tops[Int(hour.kind)] < elevation or @reach(hour) < elevation
}

pub inline fn Line.reach(self, hour: Brief) -> F32 { hour.level() + @base + @rate * hour.swell() }

// The runup is convex in the swell, so it's below the line between a kind's two extremes.
fn runup_line(kind: Kind, setup: F64, swash_share: F32, slope: F64) -> Line {
  damped_slope = slope * swash_share.sqrt().sqrt()
  (low, high) = (F64(kind.swell.low), F64(kind.swell.high) + 0.01)
  at_low = margin_factor * runup.for_swell(low, setup, damped_slope) + margin
  at_high = margin_factor * runup.for_swell(high, setup, damped_slope) + margin
  rate = (at_high - at_low) / (high - low)
  Line { base: F32(at_low - rate * low), rate: F32(rate) }
}

// The extremes of each lane's kind of sea. Wavenumbers are those in deep water.
type Extremes {
  low_level: Row = [0.0; lanes],
  high_level: Row = [0.0; lanes],
  low_flux: Row = [0.0; lanes],
  high_flux: Row = [0.0; lanes],
  low_wavenumber: Row = [0.0; lanes],
  high_wavenumber: Row = [0.0; lanes],
  low_breaking: Row = [0.0; lanes],
}

fn Extremes.set(edit self, k: Size, kind: Kind) {
  require k < lanes

  (@low_level[k], @high_level[k]) = (kind.level.low, kind.level.high)
  (@low_flux[k], @high_flux[k]) = (kind.flux.low, kind.flux.high)
  @low_wavenumber[k] = waves.wavenumber_in_deep_water(kind.period.high)
  @high_wavenumber[k] = waves.wavenumber_in_deep_water(kind.period.low)
  @low_breaking[k] = waves.breaking_scale / kind.period.high
}

// Upper bounds at the last of the outer nodes.
type Outer {
  head: Row,
  tilt: Row,
  sinking: Row,      // of the setup, at that node
  swash_share: Row,  // of the flux in deep water
}

// Every march crosses these nodes, and their bed never changes.
simd fn cross_outer_nodes(nodes: [Node], inner: Size, extremes: Extremes) -> Outer {
  var head = [F32(0); lanes], tilt = [F32(0); lanes], sinking = [F32(0); lanes]
  var sunk = [F32(0); lanes], flux_share = [F32(1); lanes], swash_share = [F32(1); lanes]
  var steepness = [F32(0); lanes], breaking = [F32(0); lanes], least_steepness = [F32(0); lanes]

  var last_bed = nodes[nodes.size - 1].bed, at_start = F32(1)
  for k in 0..lanes {
    steepness[k] =
      extremes.high_flux[k] * per_root_gravity / to_five_halves(extremes.low_level[k] - last_bed)
  }

  for i in reverse inner..nodes.size {
    (bed, gap) = (nodes[i].bed, nodes[i].gap)
    for k in 0..lanes {
      shallowest = extremes.low_level[k] - sunk[k] - bed
      deepest = extremes.high_level[k] + head[k] - bed
      drop = bed - last_bed + sinking[k]

      // A root is at most the mean of its square and 1. A NaN leaves the lane with no ceiling.
      shoaling = 1.0 + drop / if drop > 0.0 { shallowest } else { deepest }
      shoaled = steepness[k] * shoaling * shoaling * shoaling.mul_add(0.5, 0.5)
      steepness[k] = if shallowest >= least_depth { shoaled } else { F32.nan() }

      per_depth = 1.0 / deepest
      slowness = per_root_gravity * per_depth.sqrt()
      breaking[k] = 2.0 * gap * extremes.low_breaking[k] * slowness
        * least_breaking_gain(extremes.low_wavenumber[k] * shallowest)
      least_steepness[k] = extremes.low_flux[k] * flux_share[k] * slowness * per_depth * per_depth
    }

    // The sea that's least steep keeps the largest share of its flux.
    for k in 0..lanes {
      flux_share[k] *= most_kept(breaking[k] * to_five_halves(least_steepness[k]))
      weight = lesser(gap * waves.fading_scale * extremes.low_wavenumber[k], 1.0)
      swash_share[k] = weight.mul_add(flux_share[k] - swash_share[k], swash_share[k])
      steepness[k] *= most_kept(breaking[k] * to_five_halves(steepness[k]))
    }

    for k in 0..lanes {
      deepest = extremes.high_level[k] + head[k] - bed
      drop = greater(bed - last_bed + sinking[k], 0.0)
      new_tilt = steepness[k] * most_tilt_per_steepness(extremes.high_wavenumber[k] * deepest)

      // After a drop, the last node has at least half of the weight.
      mean_tilt = greater(tilt[k], 0.5 * (tilt[k] + new_tilt))
      head[k] += drop * mean_tilt + at_start * deepest * new_tilt
      tilt[k] = new_tilt
      sinking[k] = 0.5 * drop * new_tilt
      sunk[k] += sinking[k]
    }

    (last_bed, at_start) = (bed, 0.0)
  }

  Outer { head, tilt, sinking, swash_share }
}

// Upper bounds over the inner nodes.
type Inner {
  climb: Row,  // all the rises of the bed up to still water, and the last outer node's sinking
  tilt: Row,
  setup: Row,  // that a march could end with, or an infinity
}

// The bed isn't known here, so this counts on the greatest tilt that breaking can leave, all the
// way to the shore.
simd fn cross_inner_nodes(nodes: [Node], inner: Size, extremes: Extremes, outer: Outer) -> Inner {
  // Where the bed falls toward the shore, it has that much more to climb.
  var falls = F32(0)
  for i in 0..inner {
    bare = nodes[i + 1].bed - nodes[i].bed
    falls += greater(greater(bare, bare + nodes[i + 1].room - nodes[i].room), 0.0)
  }

  var climb = [F32(0); lanes], tilt = [F32(most_tilt); lanes], setup = [F32(0); lanes]
  entry = nodes[inner].bed
  for k in 0..lanes {
    climb[k] = extremes.high_level[k] - entry + falls + outer.sinking[k]
    setup[k] = setup_after_climb(outer.head[k], climb[k], tilt[k])
  }

  // A bound on the setup gives one on the depths, and so a closer one on the tilt.
  for _ in 0..3 {
    var worst = [F32(0); lanes]  // of the depth over the square of the gap
    for node in nodes[..inner] {
      per_area = 1.0 / (node.gap * node.gap)
      for k in 0..lanes {
        worst[k] = greater((extremes.high_level[k] + setup[k] - node.bed) * per_area, worst[k])
      }
    }

    for k in 0..lanes {
      tilt[k] = greater(most_tilt_after_breaking(worst[k], extremes.low_breaking[k]), outer.tilt[k])
      closer = setup_after_climb(outer.head[k], climb[k], tilt[k])
      setup[k] = if tilt[k] <= most_tilt { closer } else { F32.infinity() }
    }
  }

  Inner { climb, tilt, setup }
}

// The drops add up to at most the climb to still water, the setup itself, and all of its sinking.
inline fn setup_after_climb(head: F32, climb: F32, tilt: F32) -> F32 {
  (head * (1.0 - 0.5 * tilt) + tilt * climb) / (1.0 - 1.5 * tilt)
}

// When z is 4, the squared ratio of height to depth is left at `scale`^0.2 / sqrt(5).
inline fn most_tilt_after_breaking(depth_over_gap_squared: F32, breaking: F32) -> F32 {
  scale = 4.0 * waves.gravity * depth_over_gap_squared / (breaking * breaking)
  most_fifth_root = scale.sqrt().sqrt().mul_add(0.8, 0.2)
  shallow_tilt / F32(5).sqrt() * most_fifth_root
}

// At least 1 / sqrt(1 + z). Past 4, a gentler sea than the one that gave z would come out steeper.
inline fn most_kept(z: F32) -> F32 {
  capped = lesser(z, 4.0)
  (4.0 + capped) / capped.mul_add(3.0, 4.0)
}

// These two say how waves differ from those in shallow water. x is the deep-water wavenumber times
// the depth.
inline fn most_tilt_per_steepness(x: F32) -> F32 { x.mul_add(0.115 * shallow_tilt, shallow_tilt) }

inline fn least_breaking_gain(x: F32) -> F32 {
  capped = lesser(x, 100.0)
  capped.mul_add(capped.mul_add(1.5, 1.75), 1.0)
}

inline fn to_five_halves(x: F32) -> F32 { x * x * x.sqrt() }

// Each is one instruction, unlike `min` and `max`. They return `b` if either is a NaN.
pub inline fn lesser(a: F32, b: F32) -> F32 {
  if a < b { a } else { b }
}

pub inline fn greater(a: F32, b: F32) -> F32 {
  if a > b { a } else { b }
}
