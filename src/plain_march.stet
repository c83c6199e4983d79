// The march over one beach, with no lanes. The program never runs it: waves.stet is proved to give
// its answers to the last bit. So it rounds as that does, but shares none of its code.
import math { pi, tau }
import ./beach { Beach, Node }
import ./waves { Arrival, Sea, Surf }

pub fn march(ground: Beach, sea: Sea, beach_fill: F64) -> Arrival {
  claim identical(result, arrival(ground, sea, beach_fill))

  given = Given.new(sea, beach_fill)
  var wave = Wave.new(given)
  for i, node in reverse ground.nodes {
    invariant identical(wave, wave_at(ground.nodes, given, i))

    wave = wave.cross(given, node)
  }

  wave.arrival(given)
}

// The same, for claims.
pub spec fn arrival(ground: Beach, sea: Sea, beach_fill: F64) -> Arrival {
  opaque
  given = Given.new(sea, beach_fill)
  wave_at(ground.nodes, given, 0).arrival(given)
}

// The wave once it has come in as far as node `i`.
pub spec fn wave_at(nodes: [Node], given: Given, i: Int) -> Wave {
  opaque

  decreases nodes.size - i

  if not (0 <= i < nodes.size) { return Wave.new(given) }
  wave_at(nodes, given, i + 1).cross(given, nodes[i])
}

pub data Given { level: F32, height: F32, period: F32, fill: F32 }

pub fn Given.new(sea: Sea, beach_fill: F64) -> Given {
  Given {
    level: F32(sea.level),
    height: F32(sea.height),
    period: F32(sea.period),
    fill: F32(beach_fill),
  }
}

pub fn Given.omega(self) -> F32 { tau / @period }
pub fn Given.deep_wavenumber(self) -> F32 { @omega() * @omega() / 9.81 }
pub fn Given.deep_speed(self) -> F32 { 0.5 * 9.81 / @omega() }

pub type Course = afloat | aground | unsolved

pub data Wave {
  flux: F32,
  swash_flux: F32,
  setup: F32 = 0.0,
  last_depth: F32 = F32.infinity(),
  last_stress: F32 = 0.0,
  was_wet: Bool = false,
  course: Course = :afloat,
}

pub fn Wave.new(given: Given) -> Wave {
  flux = 0.5 * given.height * given.height * given.deep_speed()
  Wave { flux, swash_flux: flux }
}

const breaking_scale = F32(1.5 * F64(pi).sqrt() / F64(0.42).powi(4))

pub fn Wave.cross(self, given: Given, node: Node) -> Wave {
  if @course != :afloat { return self }
  depth = given.level + @setup - given.fill.mul_add(node.room, node.bed)
  if not (depth >= 0.1) { return Wave { ..self, course: :aground } }

  (per_depth, deep_wavenumber) = (1.0 / depth, given.deep_wavenumber())
  x = deep_wavenumber * depth
  y = solve_dispersion(x) else return Wave { ..self, course: :unsolved }
  group_ratio = (0.5 * (y - x) * (y + x)).mul_add(per_depth * (1.0 / deep_wavenumber), 0.5)
  slowness = y * per_depth / (group_ratio * given.omega())

  ratio_squared = @flux * slowness * per_depth * per_depth
  breaking = breaking_scale / given.period
  loss = breaking * node.gap * slowness * (ratio_squared * ratio_squared * ratio_squared.sqrt())
  flux = @flux / loss.mul_add(2.0, 1.0).sqrt()

  stress = flux * slowness * group_ratio.mul_add(0.25, -0.0625)
  weight = at_most(node.gap * (deep_wavenumber / (tau * 6.0)), 1.0)
  Wave {
    flux,
    swash_flux: weight.mul_add(flux - @swash_flux, @swash_flux),
    setup: @setup - 2.0 * (stress - @last_stress) / (depth + @last_depth),
    last_depth: depth,
    last_stress: stress,
    was_wet: true,
  }
}

pub fn Wave.arrival(self, given: Given) -> Arrival {
  height = (2.0 * @swash_flux / given.deep_speed()).sqrt()
  if @course == :unsolved or not (@setup.is_finite() and height.is_finite()) {
    return :failed(:no_solution)
  }

  if not @was_wet { return :failed(:dry_survey) }
  :surf(Surf { setup: @setup, height })
}

fn solve_dispersion(x: F32) -> F32? {
  guess = (x * x + x / x.mul_add(x.mul_add(x.mul_add(0.25, 0.3), 0.666), 1.0)).sqrt()
  t = at_most(guess, 4.97)
  s = t * t
  top = t * s.mul_add(s.mul_add(s + 378.0, 17_325.0), 135_135.0)
  bottom = s.mul_add(s.mul_add(s.mul_add(28.0, 3150.0), 62_370.0), 135_135.0)
  correction =
    (guess * top - x * bottom) * bottom / (top * bottom + t * (bottom - top) * (bottom + top))
  if correction.abs() <= 0.02 * guess { guess - correction } else { none }
}

fn at_most(value: F32, limit: F32) -> F32 {
  if value < limit { value } else { limit }
}
