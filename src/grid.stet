// Where a beach's nodes go, as distances from its toe in meters.
//
// A march has to give nearly what it would in steps of 25 cm. So nodes are fitted to the ground, on
// some of those steps: all of them where it's steep, and fewer where it's even. The numbers here
// were found by comparing the two on drawn beaches and seas, as waves.tests does.
//
// A few beaches get the nodes of coarse_grid.stet instead, and fitted ones only where those end.
import ./coarse_grid
import ./scatter
import ./sheet { Quantity }
import ./survey { Point }

const shortest_step = 0.25
const first_step = 2.0
const longest_step = 100.0

// Runup feels the waves near the shore the most, so steps may grow with the distance from the toe.
const growth_to_sea = 0.03

// Waves go on breaking behind a steep face, so steps grow back only by degrees.
const growth_to_land = 0.15

// The most that `unevenness` may be in a step.
const most_unevenness = 0.0005

// A steeper foreshore turns a small error in the waves' energy into a large one in their runup.
const gentle_slope = 0.15

// What steps and tolerances shrink with, from 1 on a gentle foreshore.
fn scale_for(slope: F64) -> F64 { gentle_slope / slope.clamp(gentle_slope, 1.0) }

// `distances` has the nodes from the toe outward, and then where the outermost one's gap ends.
// `ground` is what the nodes lie on, which is the survey with its scatter averaged out.
pub data Grid { distances: List<F64>, ground: List<Point> }

// `surveyed` ends at the toe. Deposits reach `deposit_edge` from it, and leave a step in the bed.
pub fn Grid.new(surveyed: [Point], slope: F64, deposit_edge: F64) -> Grid {
  scale = scale_for(slope)
  ground = scatter.smooth(surveyed, scale)
  var nodes = coarse_grid.nodes_for(surveyed, ground, slope) else outermost_step(ground)
  fit_up_to_toe(edit nodes, ground, scale, deposit_edge)
  nodes.reverse()
  Grid { distances: nodes, ground }
}

// The two ends of the step of 25 cm that the survey starts in, from the sea inward.
fn outermost_step(points: [Point]) -> List<F64> {
  start = (length(points) / shortest_step).floor() * shortest_step
  [start + shortest_step, start]
}

// Adds nodes from the last one inward, until one is at the toe.
fn fit_up_to_toe(edit nodes: List<F64>, points: [Point], scale: F64, deposit_edge: F64) {
  tolerance = most_unevenness * scale * scale * scale
  var far = nodes[nodes.size - 1], step = first_step * scale

  // The step onto the deposits is as short as any before it. To make it shorter on a sandy beach
  // would loosen the ceiling, and double the time that a bulletin takes.
  var edge_step = step
  while far > 0.0 {
    step = max(min(step, min(1.0 + growth_to_sea * far, longest_step) * scale), shortest_step)
    near = (max(far - step, 0.0) / shortest_step).round() * shortest_step
    is_too_long = (near <= deposit_edge < far and step > edge_step)
      or (step > shortest_step and unevenness(points, near, far) > tolerance)
    if is_too_long {
      step *= 0.75
    } else {
      nodes.push(near)
      (far, edge_step) = (near, min(edge_step, step))
      step *= 1.0 + growth_to_land * scale
    }
  }
}

// The setup that a step misses grows with this. It counts every survey point within the step, so
// that no reef is too narrow to be seen.
pub fn unevenness(points: [Point], near: F64, far: F64) -> F64 {
  toe = points[points.size - 1].distance
  (low, high) = survey.lowest_and_highest(points, toe - far, toe - near)

  // Ground matters less the further it is below the lowest water that a forecast can have.
  relief = (high - low) / max((Quantity.level_m.low - high) / 20.0, 1.0)
  relief * relief * relief * relief / (far - near)
}

pub fn length(points: [Point]) -> F64 { points[points.size - 1].distance - points[0].distance }
