// Where a beach's nodes go, as distances from its toe in meters.
//
// A march has to give nearly what it would in steps of 25 cm. So its nodes are some of those steps:
// all of them where the ground is steep, and fewer where it's even. The numbers here were found by
// comparing the two on drawn beaches and seas, as waves.tests does.
import ./sheet { Quantity }
import ./survey { Point }

const shortest_step = 0.25
const first_step = 2.0
const longest_step = 100.0

// Runup feels the waves near the shore the most, so steps may grow with the distance from the toe.
const growth_to_sea = 0.03

// Waves go on breaking behind a steep face, so steps grow back only by degrees.
const growth_to_land = 0.15

// The most that `unevenness` may be in a step.
const fitted_tolerance = 0.0005
const usual_tolerance = 0.0018

// A steeper foreshore turns a small error in the waves' energy into a large one in their runup.
const gentle_slope = 0.15

// What steps and tolerances shrink with, from 1 on a gentle foreshore.
pub fn scale_for(slope: F64) -> F64 { gentle_slope / slope.clamp(gentle_slope, 1.0) }

// Returns the nodes from the toe outward, and then where the outermost one's gap ends. `points` end
// at the toe. Deposits reach `deposit_edge` from it, and leave a step in the bed there. The usual
// nodes leave no room for another error, so ground that's been smoothed never gets them.
pub fn lay_out(
  points: [Point],
  slope: F64,
  deposit_edge: F64,
  is_smoothed: Bool = false,
) -> List<F64> {
  start = (length(points) / shortest_step).floor() * shortest_step
  usual = if is_smoothed { none } else { usual_nodes(points, slope) }
  var nodes: List<F64> = usual else [start + shortest_step, start]

  scale = scale_for(slope)
  tolerance = fitted_tolerance * scale * scale * scale
  var far = nodes[nodes.size - 1], step = first_step * scale

  // The step onto the deposits is as short as any before it. To make it shorter on a sandy beach
  // would loosen the ceiling, and double the time that a bulletin takes.
  var edge_step = step
  while far > 0.0 {
    step = max(min(step, min(1.0 + growth_to_sea * far, longest_step) * scale), shortest_step)
    near = (max(far - step, 0.0) / shortest_step).round() * shortest_step
    is_too_long = (near <= deposit_edge < far and step > edge_step)
      or (step > shortest_step and unevenness(points, near, far) > tolerance)
    if is_too_long {
      step *= 0.75
    } else {
      nodes.push(near)
      (far, edge_step) = (near, min(edge_step, step))
      step *= 1.0 + growth_to_land * scale
    }
  }

  nodes.reverse()
  nodes
}

// An ordinary sandy beach needs no fitting, which would move clearances that the owner's examples
// give to the centimeter. So its nodes are a meter apart at the toe, with each gap 3% wider than
// the last. These are returned from the sea inward, as far as the ground is even enough for them.
//
// The march then begins up to a gap inside the survey, and what the waves lose in their first gap
// raises no water. That's too large an error for a survey that's longer, deeper, shallower or
// higher than these. On a flat foreshore, where the march's setup outweighs Stockdon's, it leaves
// no room for the error of a march that ends a step early on steep ground.
fn usual_nodes(points: [Point], slope: F64) -> List<F64>? {
  is_ordinary = length(points) <= 1000.0
    and -11.0 <= points[0].elevation <= -10.0
    and points[points.size - 1].elevation <= 4.0
    and 0.033 <= slope <= gentle_slope
    and (slope >= 0.05 or rises_gently(points))
  if not is_ordinary { return none }

  count = usual_distances.partition_point(distance => distance <= length(points))
  var nodes: List<F64> = [usual_distances[count]], far = length(points)
  for near in reverse usual_distances[..count] {
    if unevenness(points, near, far) > usual_tolerance {
      // Only ground above mean sea level may cut them short.
      return if elevation(points, far) > 0.0 { nodes } else { none }
    }

    nodes.push(near)
    far = near
  }

  nodes
}

// Whether the ground never falls or gets steep, until it's first as high as the toe.
fn rises_gently(points: [Point]) -> Bool {
  for i in 1..points.size {
    (a, b) = (points[i - 1], points[i])
    if a.elevation >= points[points.size - 1].elevation { break }
    steepest = if a.elevation < 0.0 { 0.031 } else { 0.08 }
    if not (0.0 <= b.elevation - a.elevation <= steepest * (b.distance - a.distance)) {
      return false
    }
  }

  true
}

const usual_distances: List<F64> =
  List.filled_by(120, i => ((1.0 + growth_to_sea).powi(i) - 1.0) / growth_to_sea)

// The setup that a step misses grows with this. It counts every survey point within the step, so
// that no reef is too narrow to be seen.
fn unevenness(points: [Point], near: F64, far: F64) -> F64 {
  toe = points[points.size - 1].distance
  (low, high) = survey.lowest_and_highest(points, toe - far, toe - near)

  // Ground matters less the further it is below the lowest water that a forecast can have.
  relief = (high - low) / max((Quantity.level_m.low - high) / 20.0, 1.0)
  relief * relief * relief * relief / (far - near)
}

fn length(points: [Point]) -> F64 { points[points.size - 1].distance - points[0].distance }

fn elevation(points: [Point], from_toe: F64) -> F64 {
  survey.elevation_at(points, points[points.size - 1].distance - from_toe)
}
