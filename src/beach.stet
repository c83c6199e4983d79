// The ground in front of a dune, on the grid that waves are marched over.
import ./grid { Grid }
import ./sand { Sand }
import ./survey { Point }

// Sand from the dune settles between the toe and this elevation.
const lowest_deposit = -2.0

// Deposits raise each node by the same part of its `room`, which reaches up to the toe's level.
// `gap` is the distance to the next node out.
pub data Node { bed: F32, room: F32, gap: F32 }

pub type Beach {
  pub readonly nodes: List<Node>,  // from the toe out to sea
  pub readonly slope: F64,         // from the shoreline at mean sea level up to the toe
  pub readonly room: Sand,
}

// `points` begin below mean sea level, and end at the toe.
pub fn Beach.new(points: [Point]) -> Beach {
  toe = points[points.size - 1]
  shoreline = last_rise_through(points, 0.0) else panic("a survey begins below mean sea level")
  slope = toe.elevation / (toe.distance - shoreline)
  deposit_edge = toe.distance - (last_rise_through(points, lowest_deposit) else -F64.infinity())

  Grid { distances, ground } = Grid.new(points, slope, deposit_edge)
  var nodes = List<Node>(), room = 0.0
  nodes.reserve_exact(distances.size - 1)
  for i in 0..distances.size - 1 {
    bed = survey.elevation_at(ground, toe.distance - distances[i])
    node_room = if distances[i] <= deposit_edge { max(toe.elevation - bed, 0.0) } else { 0.0 }
    gap = distances[i + 1] - distances[i]
    nodes.push(Node { bed: F32(bed), room: F32(node_room), gap: F32(gap) })

    // A node stands for the ground from halfway to one neighbor to halfway to the other.
    room += node_room * (distances[i + 1] - distances[max(i - 1, 0)]) / 2.0
  }

  Beach {
    nodes,
    slope,
    room: sand.from_cubic_meters(room) else panic("a survey's limits keep its volume in range"),
  }
}

// The distance at which the ground last rises through a level that's below the toe.
fn last_rise_through(points: [Point], level: F64) -> F64? {
  last_below = try points.find_last_where(point => point.elevation < level)
  survey.crossing(points[last_below], points[last_below + 1], level).distance
}
