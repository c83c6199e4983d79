// A surveyed line across a beach, from the sea to the back of the dune. Everything is in meters,
// and elevations are above mean sea level.

// `distance` grows toward the land.
pub data Point { distance: F64, elevation: F64 }

// Why a survey can't be used.
pub table Flaw   | message: Str {
  out_of_order   | "the survey's distances don't increase toward land"
  starts_on_land | "the survey doesn't start below mean sea level"
  no_dune        | "the survey never rises above the dune's toe"
}

// A survey that's been cut in two at the dune's toe, which ends `beach` and begins `dune`.
pub data Parts { beach: List<Point>, dune: List<Point> }

// The dune is the first ground that rises above `toe_level`. It ends where the ground falls back to
// that level, so a hill further inland never counts as protection.
pub fn split_at_toe(points: [Point], toe_level: F64) -> Parts {
  require toe_level > 0.0

  for i in 1..points.size {
    if points[i].distance <= points[i - 1].distance { fail Flaw.out_of_order }
  }

  if points.is_empty() or points[0].elevation >= 0.0 { fail Flaw.starts_on_land }
  rise = points.find_where(point => point.elevation > toe_level) else fail Flaw.no_dune
  toe = crossing(points[rise - 1], points[rise], toe_level)

  var dune: List<Point> = [toe]
  for i in rise..points.size {
    if points[i].elevation <= toe_level {
      dune.push(crossing(points[i - 1], points[i], toe_level))
      break
    }

    dune.push(points[i])
  }

  Parts { beach: points[..rise] + [toe], dune }
}

// Where the straight line between two points passes through `level`, which lies between them.
pub fn crossing(a: Point, b: Point, level: F64) -> Point {
  part = (level - a.elevation) / (b.elevation - a.elevation)
  Point { distance: a.distance + part * (b.distance - a.distance), elevation: level }
}

// The ground's elevation at a distance that the points cover.
pub fn elevation_at(points: [Point], distance: F64) -> F64 {
  next = points.partition_point(point => point.distance < distance)
  if next == 0 { return points[0].elevation }
  (a, b) = (points[next - 1], points[next])
  a.elevation + (b.elevation - a.elevation) * (distance - a.distance) / (b.distance - a.distance)
}
