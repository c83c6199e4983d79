// A surveyed line across a beach, from the sea to the back of the dune. Everything is in meters,
// and elevations are above mean sea level.
import ./estimate

// `distance` grows toward the land.
pub data Point { distance: F64, elevation: F64 }

// Why a survey can't be used.
pub table Flaw   | message: Str {
  out_of_order   | "the survey's distances don't increase toward land"
  starts_on_land | "the survey doesn't start below mean sea level"
  no_dune        | "the survey never rises above the dune's toe"
  dune_too_far   | "there's no dune within 150 m of the beach"
}

const least_dune_height = 0.5  // above the toe. A lower rise is a ripple.
const furthest_setback = 50.0  // from where the first rise begins to where the dune does
const greatest_width = 100.0   // from the toe to the back of the dune
const widest_beach = 150.0     // from halfway up the beach to the toe

// A survey that starts above `deep_enough` can be extended, at 1 in `bed_run`, to `extended_to`.
const deep_enough = -6.0
const bed_run = 30.0
const extended_to = -20.0

// Lets a survey that's exactly at a limit meet it. In floats, 2.3 - 1.8 is less than 0.5.
const rounding = 1e-9

// A survey that's been cut in two at the dune's toe, which ends `beach` and begins `dune`.
pub data Parts { beach: List<Point>, dune: List<Point>, is_extended: Bool }

// The dune ends where the ground falls back to `toe_level`, or else at its greatest width, so a
// hill behind it never counts as protection. All the ground in front of it is beach, ripples
// included, and so is any that's added to a short survey.
pub fn split_at_toe(points: [Point], toe_level: F64, may_extend: Bool = false) -> Parts {
  require toe_level > 0.0

  // Ground is added to just the surveys that are short, and never without saying so.
  claim if succeeds {
    result.is_extended == (may_extend and points[0].elevation > -6.0)
      and if result.is_extended {
        result.beach[0].elevation == -20.0 and not (points[0].elevation > toe_level / 2.0)
      } else {
        identical(result.beach[0], points[0])
      }
  }

  // A dune's crest and sand come from these points alone, and none is over 100 m behind the toe.
  claim if succeeds {
    result.dune.size > 0 and every point in result.dune {
      not (point.distance > result.dune[0].distance + 100.0 + rounding)
    }
  }

  // A hill inland never stands in for a dune that's gone: the toe is within 150 m of where the
  // ground first gets half as high, at the survey's start or between two points.
  claim if succeeds {
    every i in 0..points.size {
      if points[i].elevation >= toe_level / 2.0
          and every earlier in 0..i { not (points[earlier].elevation >= toe_level / 2.0) } {
        halfway = if i == 0 { points[0] } else { crossing_before(points, toe_level / 2.0, i) }
        not (result.dune[0].distance > halfway.distance + 150.0 + rounding)
      }
    }
  }

  check_order(points)
  first = first_point(points, toe_level, may_extend)
  rise = find_dune(points, toe_level) else fail Flaw.no_dune
  toe = crossing_before(points, toe_level, rise)
  if is_too_far_inland(points, toe) { fail Flaw.dune_too_far }

  is_extended = may_extend and first.elevation > deep_enough
  added: List<Point> = if is_extended { ground_before(first, toe) } else { [] }
  Parts { beach: added + points[..rise] + [toe], dune: dune_from(toe, points, rise), is_extended }
}

fn check_order(points: [Point]) {
  for i in 1..points.size {
    if points[i].distance <= points[i - 1].distance { fail Flaw.out_of_order }
  }
}

// A survey has to start under water, or no more than halfway up to the toe if it may be extended.
fn first_point(points: [Point], toe_level: F64, may_extend: Bool) -> Point {
  first = points.first() else fail Flaw.starts_on_land
  is_too_high = if may_extend { first.elevation > toe_level / 2.0 } else { first.elevation >= 0.0 }
  if is_too_high { fail Flaw.starts_on_land }
  first
}

fn is_too_far_inland(points: [Point], toe: Point) -> Bool {
  toe.distance > first_at(points, toe.elevation / 2.0).distance + widest_beach + rounding
}

// Where the ground first reaches a level that it doesn't start above.
fn first_at(points: [Point], level: F64) -> Point {
  i = points.find_where(point => point.elevation >= level) else panic("the dune is higher")
  if i == 0 { points[0] } else { crossing_before(points, level, i) }
}

// The ground that's estimated to lie seaward of a survey's first point.
fn ground_before(first: Point, toe: Point) -> List<Point> {
  if first.elevation <= 0.0 { return [foot_of_slope(first)] }

  distance = min(estimate.as_written(crossing(first, toe, 0.0).distance), first.distance)
  shoreline = Point { distance, elevation: 0.0 }
  [foot_of_slope(shoreline), shoreline]
}

fn foot_of_slope(top: Point) -> Point {
  distance = estimate.as_written(top.distance - bed_run * (top.elevation - extended_to))
  Point { distance, elevation: extended_to }
}

// The ground from the toe to where its rise falls back, or to a dune's greatest width.
fn dune_from(toe: Point, points: [Point], rise: Size) -> List<Point> {
  var dune: List<Point> = [toe]
  for i in rise..points.size {
    if points[i].elevation <= toe.elevation {
      dune.push(crossing_before(points, toe.elevation, i))
      break
    }

    dune.push(points[i])
  }

  cut_off(dune, toe.distance + greatest_width)
}

// The ground up to `end`, which is behind the first point. It may be between two points.
fn cut_off(points: [Point], end: F64) -> List<Point> {
  beyond = points.find_where(point => point.distance > end + rounding) else return points
  if points[beyond - 1].distance >= end - rounding { return points[..beyond] }
  points[..beyond] + [Point { distance: end, elevation: elevation_at(points, end) }]
}

// Returns the rise that is the dune. A rise is the index of its first point above `toe_level`.
fn find_dune(points: [Point], toe_level: F64) -> Size? {
  require points.size > 0 and points[0].elevation < toe_level

  spec first_rise = points.find_where(point => point.elevation > toe_level)
  claim (result is none) == (first_rise is none)

  // The first high rise is the dune whenever it's near enough.
  claim every rise in 0..points.size {
    if first_rise is some(first)
        and is_high_rise(points, toe_level, rise)
        and every earlier in 0..rise { not is_high_rise(points, toe_level, earlier) } {
      result == if is_near(points, toe_level, first, rise) { rise } else { first }
    }
  }

  // Neither a ripple nor a hill far inland ever takes the first rise's place.
  claim if result is some(dune) and first_rise is some(first) and dune != first {
    is_high_rise(points, toe_level, dune) and is_near(points, toe_level, first, dune)
  }

  first = try points.find_where(point => point.elevation > toe_level)
  high = points.find_where(point => {
    point.elevation > toe_level and point.elevation - toe_level >= least_dune_height - rounding
  }) else return first

  last_low = points[..high].find_last_where(point => not (point.elevation > toe_level))
    else panic("the survey begins below the toe")
  rise = last_low + 1

  setback = crossing_before(points, toe_level, rise).distance
    - crossing_before(points, toe_level, first).distance
  if setback <= furthest_setback + rounding { rise } else { first }
}

// Whether a rise begins here, and gets half a meter above `toe_level` before it falls back.
spec fn is_high_rise(points: [Point], toe_level: F64, rise: Int) -> Bool {
  0 < rise < points.size
    and not (points[rise - 1].elevation > toe_level)
    and any top in rise..points.size {
      points[top].elevation - toe_level >= 0.5 - rounding
        and every i in rise..=top { points[i].elevation > toe_level }
    }
}

spec fn is_near(points: [Point], toe_level: F64, first: Int, rise: Int) -> Bool {
  0 < first <= rise < points.size
    and crossing_before(points, toe_level, rise).distance
        - crossing_before(points, toe_level, first).distance
      <= 50.0 + rounding
}

// Where the ground passes through `level`, between point `i` and the one before it.
fn crossing_before(points: [Point], level: F64, i: Size) -> Point {
  crossing(points[i - 1], points[i], level)
}

// Where the straight line through two points of different elevations is at `level`.
pub fn crossing(a: Point, b: Point, level: F64) -> Point {
  part = (level - a.elevation) / (b.elevation - a.elevation)
  Point { distance: a.distance + part * (b.distance - a.distance), elevation: level }
}

// The ground's elevation at a distance that the points cover.
pub fn elevation_at(points: [Point], distance: F64) -> F64 {
  next = points.partition_point(point => point.distance < distance)
  if next == 0 { return points[0].elevation }
  (a, b) = (points[next - 1], points[next])
  a.elevation + (b.elevation - a.elevation) * (distance - a.distance) / (b.distance - a.distance)
}

// The extremes of the ground's elevation between two distances that the points cover.
pub fn lowest_and_highest(points: [Point], from: F64, to: F64) -> (F64, F64) {
  (first, last) = (elevation_at(points, from), elevation_at(points, to))
  var low = min(first, last), high = max(first, last)
  for point in points[points.partition_point(each => each.distance < from)..] {
    if point.distance > to { break }
    (low, high) = (min(low, point.elevation), max(high, point.elevation))
  }

  (low, high)
}
