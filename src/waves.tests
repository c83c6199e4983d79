import random
import ./runup
import ./survey
import ./samples { any_beach, any_lidar_beach, between, by_ratio, line }

// The textbook's march: one beach, in double precision, with the formulas as they're published.

fn textbook_wavenumber(omega: F64, depth: F64) -> F64 {
  var low = 0.0, high = 100.0
  for _ in 0..50 {
    middle = (low + high) / 2.0
    if 9.81 * middle * (middle * depth).tanh() < omega * omega {
      low = middle
    } else {
      high = middle
    }
  }

  low
}

fn textbook_march(ground: Beach, sea: Sea, fill: F64, last_wet_depth: F64) -> Surf? {
  steps = List.filled_by(ground.nodes.size, i => {
    (F64(ground.nodes[i].bed) + fill * F64(ground.nodes[i].room), F64(ground.nodes[i].gap))
  })

  march_in_steps(steps, sea, last_wet_depth)
}

// Each step is the bed's elevation and the gap to the next one, counting from the toe.
fn march_in_steps(steps: [(F64, F64)], sea: Sea, last_wet_depth: F64) -> Surf? {
  omega = 2.0 * pi / sea.period
  deep_length = 9.81 * sea.period * sea.period / (2.0 * pi)
  deep_group_speed = deep_length / sea.period / 2.0
  var flux = sea.height * sea.height / 16.0 * deep_group_speed
  var swash_flux = flux, setup = 0.0
  var behind: (F64, F64)? = none
  for (bed, gap) in reverse steps {
    depth = sea.level + setup - bed
    if depth < last_wet_depth { break }
    k = textbook_wavenumber(omega, depth)
    n = 0.5 + k * depth / (2.0 * k * depth).sinh()
    group_speed = n * omega / k

    height = (8.0 * flux / group_speed).sqrt()
    dissipation =
      3.0 * F64(pi).sqrt() / 16.0 / sea.period * height.powi(7) / (0.42.powi(4) * depth.powi(5))
    flux /= (1.0 + 2.0 * gap * dissipation / flux).sqrt()

    stress = flux / group_speed * (2.0 * n - 0.5)
    if behind is some((depth_behind, stress_behind)) {
      setup -= (stress - stress_behind) / ((depth + depth_behind) / 2.0)
    }

    behind = (depth, stress)
    swash_flux += min(gap / (6.0 * deep_length), 1.0) * (flux - swash_flux)
  }

  if behind is none { return none }
  Surf { setup, height: (16.0 * swash_flux / deep_group_speed).sqrt() }
}

fn march_alone(ground: Beach, sea: Sea, fill: F64 = 0.0) -> Arrival {
  var tile = Tile.new(), forcing = Forcing.new()
  tile.place(0, ground)
  forcing.set(0, sea, fill)
  tile.march(forcing).arrival(0)
}

fn surf_on(pairs: [(F64, F64)], sea: Sea) -> Surf {
  :surf(surf) = march_alone(Beach.new(line(pairs)), sea) else panic("the march should work")
  surf
}

fn any_sea(edit rng: random.Rng) -> Sea {
  Sea {
    level: between(edit rng, -4.0, 6.0),
    height: between(edit rng, 0.05, 12.0),
    period: between(edit rng, 2.0, 22.0),
  }
}

fn agrees(arrival: Arrival, textbook: Surf?) -> Bool {
  expected = textbook else return arrival == :failed(:dry_survey)
  arrival is :surf(surf)
    and surf.setup.is_near(expected.setup, 0.002)
    and surf.height.is_near(expected.height, 0.002)
}

test "each lane agrees with the textbook's march, and exactly with a march of its own" (seed: u32) {
  var rng = random.new(seed), tile = Tile.new(), forcing = Forcing.new()
  var cases = List<(Size, Beach, Sea, F64)>()
  for lane in Int(seed % 8)..lanes by 8 {
    ground = Beach.new(any_beach(edit rng, 3.0))
    sea = any_sea(edit rng)
    fill = rng.float()
    tile.place(lane, ground)
    forcing.set(lane, sea, fill)
    cases.push((lane, ground, sea, fill))
  }

  shore = tile.march(forcing)
  for (lane, ground, sea, fill) in cases {
    // Rounding may put a node that's at the shoreline on either side of it.
    arrival = shore.arrival(lane)
    expect [0.099, 0.101].any(depth => agrees(arrival, textbook_march(ground, sea, fill, depth)))
    expect arrival == march_alone(ground, sea, fill)
    expect arrival == plain_march.march(ground, sea, fill)
  }
}

// The comparison above shares the grid, so it can't see the grid's own error. This is how much
// higher the water reaches with the same formulas in steps of 25 cm.
fn shortfall(pairs: [(F64, F64)], sea: Sea, fill: F64 = 0.0) -> F64 {
  points = line(pairs)
  toe = points[points.size - 1]
  count = ((toe.distance - points[0].distance) / 0.25).floor().to_int() else panic("it's a length")
  var steps = List<(F64, F64)>(), share = fill
  for i in 0..=count {
    bed = survey.elevation_at(points, toe.distance - 0.25 * F64(i))
    if bed < -2.0 { share = 0.0 }
    steps.push((bed + share * max(toe.elevation - bed, 0.0), 0.25))
  }

  ground = Beach.new(points)
  fine = march_in_steps(steps, sea, 0.1) else panic("the march should work")
  :surf(surf) = march_alone(ground, sea, fill) else panic("the march should work")
  runup.water_at_shore(sea, fine, ground.slope).reach
    - runup.water_at_shore(sea, surf, ground.slope).reach
}

// A bed that's nowhere steeper than 1 in 1. Its reefs, flats and trenches are of any width, and
// none is above `top`. Behind them, the ground only rises to the toe.
fn any_reefs(edit rng: random.Rng, top: F64, toe: F64) -> List<(F64, F64)> {
  deepest = by_ratio(edit rng, 1.0, 80.0)
  var pairs: List<(F64, F64)> = [(0.0, min(top, 0.0) - deepest)]
  for _ in 0..rng.between(1, 6) {
    (distance, last) = pairs[pairs.size - 1]
    elevation = [last, top, top - deepest * rng.float()][rng.below(3)]
    width = by_ratio(edit rng, 0.3, 1500.0)
    pairs.push((distance + max(width, (elevation - last).abs()), elevation))
  }

  for part in [rng.float(), rng.float(), 1.0] {
    (distance, last) = pairs[pairs.size - 1]
    rise = part * (toe - last)
    pairs.push((distance + rise / by_ratio(edit rng, 0.01, 1.0), last + rise))
  }

  pairs
}

// Half of the seas have the highest waves that the survey's depth allows.
test "over any reef that's 1 m under water, much finer steps move the water by under 0.2 m" (
  seed: u32,
) {
  var rng = random.new(seed)
  top = if rng.chance(0.8) { between(edit rng, -4.0, 0.5) } else { between(edit rng, -21.0, -4.0) }
  toe = by_ratio(edit rng, 1.0, 12.0)
  fill = if rng.chance(0.3) { between(edit rng, 0.0, 0.5) } else { 0.0 }
  pairs = any_reefs(edit rng, top, toe)

  // Sand raises the reefs that it settles on.
  crest = if top < -2.0 { top } else { top + fill * (toe - top) }
  level = min(crest + by_ratio(edit rng, 1.0, 10.0), 20.0)
  highest = min((level - pairs[0].1) / 2.0, 30.0)
  height = if rng.chance(0.5) { highest } else { highest * rng.float() }
  sea = Sea { level, height, period: between(edit rng, 1.0, 30.0) }
  expect shortfall(pairs, sea, fill).abs() < 0.2
}

test "finer steps move the water by under 0.2 m, however far out or narrow a reef is" {
  (out, width) = (each(300.0, 20_000.0, 95_000.0), each(0.01, 3.0))
  pairs = [
    (-out - 100.0, -22.0),
    (-out - 25.0, -20.0),
    (-out, -0.5),
    (-out + width, -0.5),
    (-out + width + 10.0, -4.0),
    (-100.0, -4.0),
    (0.0, 0.0),
    (100.0, 2.0),
  ]
  expect shortfall(pairs, Sea { level: 0.5, height: 8.0, period: 14.0 }).abs() < 0.2
}

test "finer steps move the water by under 0.2 m where deep sand ends in a step, behind a reef" {
  pairs = [
    (0.0, -37.3),
    (1477.0, -37.3),
    (1511.5, -3.0),
    (1538.7, -30.2),
    (2889.9, -30.2),
    (3707.2, 7.98),
    (3711.1, 8.69),
    (3766.1, 11.09),
  ]
  expect shortfall(pairs, Sea { level: 6.47, height: 21.9, period: 20.05 }, 0.47).abs() < 0.2
}

// Few drawn beaches are within the limits of the coarse grid, whose error is the largest.
test "finer steps move the water by under 0.2 m on a sandy beach, in any sea" (seed: u32) {
  var rng = random.new(seed)
  (length, depth) = (between(edit rng, 600.0, 900.0), between(edit rng, 10.0, 12.0))
  pairs = [(-length, -depth), (-200.0, -4.0), (0.0, 0.0), (between(edit rng, 35.0, 100.0), 3.0)]
  level = between(edit rng, -9.0, 20.0)
  sea = Sea { level, height: (level + depth) / 2.0, period: by_ratio(edit rng, 1.0, 30.0) }
  expect shortfall(pairs, sea).abs() < 0.2
}

// A survey up to its toe, and an hour with the highest waves that its depth allows.
data Trial { pairs: List<(F64, F64)>, level: F64, period: F64 }

fn Trial.sea(self) -> Sea {
  Sea { level: @level, height: (@level - @pairs[0].1) / 2.0, period: @period }
}

// README.md's limits. Ground that rises by less than 1 in 500 is a shelf.
fn Trial.is_within_limits(self) -> Bool {
  (start, toe) = (@pairs[0].1, @pairs[@pairs.size - 1].1)
  if not (start < min(@level - 1.0, 0.0) and toe >= 0.1) { return false }
  for i in 1..@pairs.size {
    ((from, low), (to, high)) = (@pairs[i - 1], @pairs[i])
    is_reef = high - low < 0.002 * (to - from)
    if (high - low).abs() > to - from or low >= toe or (is_reef and max(low, high) > @level - 1.0) {
      return false
    }
  }

  -20.0 <= @level <= 20.0 and 1.0 <= @period <= 30.0
}

// Like the size of `shortfall`, but quick enough to steer by.
fn Trial.error(self) -> F64 {
  (points, sea) = (line(@pairs), @sea())
  (ground, given) = (Beach.new(points), Given.new(sea, 0.0))
  toe = points[points.size - 1].distance
  count = ((toe - points[0].distance) / 0.25).floor().to_int() else panic("it's a length")
  var wave = Wave.new(given)
  for i in reverse 0..=count {
    bed = survey.elevation_at(points, toe - 0.25 * F64(i))
    wave = wave.cross(given, Node { bed: F32(bed), room: 0.0, gap: 0.25 })
  }

  (:surf(fine), :surf(surf)) =
    (wave.arrival(given), plain_march.march(ground, sea, 0.0)) else panic("the marches should work")
  (
    runup.water_at_shore(sea, fine, ground.slope).reach
      - runup.water_at_shore(sea, surf, ground.slope).reach
  ).abs()
}

fn Trial.nudge(edit self, edit rng: random.Rng) {
  (change, i) =
    (by_ratio(edit rng, 0.01, 2.0) * between(edit rng, -1.0, 1.0), rng.below(@pairs.size))
  match rng.below(5) {
    0 => @level += change
    1 => @period *= (0.2 * change).exp()
    2 => @pairs[i].1 += change
    3 => @pairs[i].0 += 10.0 * change
    else => for edit pair in @pairs[i..] { pair.0 += 10.0 * change }
  }
}

// The largest errors need several extremes at once, which drawn cases all but never have. So this
// starts from an ordinary beach, and keeps each small change to it or its sea that adds to the
// error.
test "finer steps move the water by under 0.2 m where a search for the largest error ends" {
  set_time_limit(120s)
  var rng = random.new(each(0..4))
  (level, period, width, toe) = each(
    (2.0, 25.0, 90.0, 3.0),
    (1.0, 12.0, 60.0, 3.0),
    (20.0, 1.1, 50.0, 3.0),
    (20.0, 1.1, 140.0, 20.0),
  )
  foreshore = List.filled_by(6, i => (width * F64(i) / 5.0, toe * F64(i) / 5.0))
  var worst = Trial {
    pairs: [(-850.0, -11.0), (-500.0, -7.5), (-200.0, -4.0)] + foreshore,
    level,
    period,
  }

  var most = worst.error()
  for _ in 0..2000 {
    var trial = worst
    for _ in 0..rng.between(1, 3) { trial.nudge(edit rng) }
    if not trial.is_within_limits() { continue }
    error = trial.error()
    if error >= most { (worst, most) = (trial, error) }
  }

  expect shortfall(worst.pairs, worst.sea()).abs() < 0.2
}

// Bumps at the waterline are outside the limits, but any lidar survey has them.
test "finer steps move the water by under 0.2 m with lidar's scatter up to the toe" (seed: u32) {
  var rng = random.new(seed)
  (_, rough) =
    any_lidar_beach(edit rng, length: (400.0, 1200.0), width: (10.0, 150.0), spacing: (0.2, 2.0))
  level = between(edit rng, -3.0, 5.0)
  height = (level - rough[0].elevation) / 2.0 * between(edit rng, 0.3, 1.0)
  sea = Sea { level, height, period: between(edit rng, 3.0, 30.0) }
  expect shortfall(rough.map(point => (point.distance, point.elevation)), sea).abs() < 0.2
}

// Some of these ridges could pass for scatter, but the waves break on their tops.
test "finer steps move the water by under 0.2 m over a long reef with any ridges" (seed: u32) {
  var rng = random.new(seed)
  (top, relief) = (between(edit rng, -4.0, 0.0), by_ratio(edit rng, 0.2, 2.0))
  (spacing, period) = (max(by_ratio(edit rng, 0.5, 3.0), relief), rng.between(2, 16))
  (high, count) = (rng.between(1, period - 1), rng.between(40, 700))
  pairs = [(-100.0, top - 20.0)]
    + List.filled_by(
      count,
      i => (spacing * F64(i), if i % period < high { top } else { top - relief }),
    )
    + [(spacing * F64(count) + by_ratio(edit rng, 10.0, 300.0), 3.0)]
  sea = Sea {
    level: top + 1.0,
    height: between(edit rng, 2.0, 10.5),
    period: between(edit rng, 5.0, 30.0),
  }

  expect shortfall(pairs, sea).abs() < 0.2
}

test "on an open beach, much finer steps move the water by under 5 cm" {
  (height, period) = each((2.0, 8.0), (4.0, 10.0), (6.0, 14.0))
  pairs = [(-2000.0, -20.0), (-500.0, -7.5), (-60.0, -1.8), (0.0, 0.0), (each(30.0, 150.0), 3.0)]
  expect shortfall(pairs, Sea { level: 1.5, height, period }).abs() < 0.05
}

test "the wavelength is solved from the shallowest water to the deepest" {
  var x = 1e-4
  while x < 4000.0 {
    (y, is_solved) = solve_dispersion(F32(x), guess_dispersion(F32(x)))
    expect is_solved
    expect (F64(y) * F64(y).tanh() / x).is_near(1.0, 1e-4)
    x *= 1.02
  }
}

expect not solve_dispersion(1.0, 2.0).1
expect not solve_dispersion(F32.nan(), 1.0).1

const storm = Sea { level: 1.0, height: 4.0, period: 12.0 }

test "waves that never break keep their energy" {
  surf = surf_on([(0.0, -60.0), (900.0, -30.0), (900.5, 3.0)], Sea { ..storm, height: 1.0 })
  expect surf.height.is_near(1.0, 1e-4)
}

test "breaking raises the water at the shore by about a tenth of the waves' height" {
  expect 0.3 < surf_on([(0.0, -15.0), (900.0, 3.0)], storm).setup < 0.6
}

test "a reef takes energy from the waves" {
  open = surf_on([(0.0, -15.0), (1200.0, -6.0), (1380.0, 3.0)], storm)
  sheltered = surf_on(
    [(0.0, -15.0), (100.0, -1.0), (200.0, -1.0), (250.0, -6.0), (1200.0, -6.0), (1380.0, 3.0)],
    storm,
  )
  expect sheltered.height < 0.8 * open.height
}

test "a calm sea has no surf" {
  expect surf_on([(0.0, -15.0), (900.0, 3.0)], Sea { ..storm, height: 0.0 })
    == Surf { setup: 0.0, height: 0.0 }
}

test "a march that can't be done is a failure" {
  ground = Beach.new(line([(0.0, -1.0), (80.0, 3.0)]))
  expect march_alone(ground, Sea { ..storm, level: -1.0 }) == :failed(:dry_survey)
  expect march_alone(ground, Sea { ..storm, period: 0.0 }) == :failed(:no_solution)
  expect march_alone(ground, Sea { ..storm, height: F64.nan() }) == :failed(:no_solution)
}
