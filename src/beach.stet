// The ground in front of a dune, on the grid that waves are marched over.
//
// Every beach has the same grid, counted from the dune's toe out to sea, so that any beaches can be
// marched side by side. Nodes are a meter apart at the toe, and each gap is 3% wider than the last.
import ./sand { Sand }
import ./survey { Point }

const gap_growth = 0.03
const max_nodes = 300  // These reach over 200 km, which is the longest survey.

// Each node's distance from the toe, in meters.
pub const node_distances: List<F64> =
  List.filled_by(max_nodes + 1, i => ((1.0 + gap_growth).powi(i) - 1.0) / gap_growth)

// Sand from the dune settles between the toe and this elevation.
const lowest_deposit = -2.0

// Deposits raise each node by the same part of its `room`, which reaches up to the toe's level.
// `gap` is the distance to the next node out.
pub data Node { bed: F32, room: F32, gap: F32 }

pub type Beach {
  pub readonly nodes: List<Node>,
  pub readonly slope: F64,  // from the shoreline at mean sea level up to the toe
  pub readonly room: Sand,
}

// `points` begin below mean sea level, and end at the toe.
pub fn Beach.new(points: [Point]) -> Beach {
  toe = points[points.size - 1]
  var nodes = List<Node>(), room = 0.0, takes_deposits = true
  for i in 0..max_nodes {
    distance = toe.distance - node_distances[i]
    if distance < points[0].distance { break }
    bed = survey.elevation_at(points, distance)
    if bed < lowest_deposit { takes_deposits = false }
    node_room = if takes_deposits { max(toe.elevation - bed, 0.0) } else { 0.0 }
    gap = node_distances[i + 1] - node_distances[i]
    nodes.push(Node { bed: F32(bed), room: F32(node_room), gap: F32(gap) })
    room += node_room * node_width(i)
  }

  nodes.shrink_to_fit()
  Beach {
    nodes,
    slope: toe.elevation / (toe.distance - shoreline(points).distance),
    room: sand.from_cubic_meters(room) else panic("a survey's limits keep its volume in range"),
  }
}

// A node stands for the ground from halfway to one neighbor to halfway to the other.
fn node_width(i: Size) -> F64 {
  (node_distances[i + 1] - node_distances[max(i - 1, 0)]) / 2.0
}

// Where the ground last rises through mean sea level.
fn shoreline(points: [Point]) -> Point {
  last_wet = points.find_last_where(point => point.elevation < 0.0)
    else panic("a survey begins below mean sea level")
  survey.crossing(points[last_wet], points[last_wet + 1], 0.0)
}
