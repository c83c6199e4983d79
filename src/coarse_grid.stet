// The fixed nodes that one narrow kind of sandy beach gets in place of fitted ones (grid.stet).
// They're a meter apart at the toe, with each gap 3% wider than the last, so they don't fall on
// steps of 25 cm. Fitting these beaches would move answers that users rely on, by some centimeters.
//
// A march on these nodes begins up to a gap inside the survey, and what the waves lose in their
// first gap raises no water. That leaves little of the 0.2 m that README.md promises, so the limits
// here keep out any beach that would add to the error.
import ./grid
import ./survey { Point }

const gap_growth = 0.03

const distances: List<F64> =
  List.filled_by(120, i => ((1.0 + gap_growth).powi(i) - 1.0) / gap_growth)

const longest_beach = 1000.0  // from the survey's start to the toe
const lowest_start = -11.0
const highest_start = -10.0
const highest_toe = 4.0
const least_slope = 0.033
const most_slope = 0.15

// On a flatter foreshore the march's setup outweighs Stockdon's. That leaves no room for the error
// of a march that ends a step early on steep ground, so the ground may be no steeper than these.
const flat_slope = 0.05
const steepest_under_water = 0.031
const steepest_on_land = 0.08

const most_unevenness = 0.0018

// Returns the nodes from the sea inward, as far as the ground is even enough for them, or none if
// the beach doesn't get this grid. `ground` is the survey with its scatter averaged out.
pub fn nodes_for(surveyed: [Point], ground: [Point], slope: F64) -> List<F64>? {
  // Averaging has an error of its own, for which there's no room either.
  if not is_within_limits(ground, slope) or ground != surveyed { return none }

  var far = grid.length(ground)
  count = distances.partition_point(distance => distance <= far)
  var nodes: List<F64> = [distances[count]]
  for near in reverse distances[..count] {
    if grid.unevenness(ground, near, far) > most_unevenness {
      // Only ground above mean sea level may cut them short.
      return if elevation(ground, far) > 0.0 { nodes } else { none }
    }

    nodes.push(near)
    far = near
  }

  nodes
}

fn is_within_limits(points: [Point], slope: F64) -> Bool {
  grid.length(points) <= longest_beach
    and lowest_start <= points[0].elevation <= highest_start
    and points[points.size - 1].elevation <= highest_toe
    and least_slope <= slope <= most_slope
    and (slope >= flat_slope or rises_gently(points))
}

// Whether the ground never falls or gets steep, until it's first as high as the toe.
fn rises_gently(points: [Point]) -> Bool {
  for i in 1..points.size {
    (a, b) = (points[i - 1], points[i])
    if a.elevation >= points[points.size - 1].elevation { break }
    steepest = if a.elevation < 0.0 { steepest_under_water } else { steepest_on_land }
    if not (0.0 <= b.elevation - a.elevation <= steepest * (b.distance - a.distance)) {
      return false
    }
  }

  true
}

fn elevation(points: [Point], from_toe: F64) -> F64 {
  survey.elevation_at(points, points[points.size - 1].distance - from_toe)
}
