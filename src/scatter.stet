// Takes the scatter out of a dense survey, such as one from lidar. A grid that followed each bump
// would have twenty times the nodes, and too high a ceiling for any march to be left out.
//
// Over small bumps, waves feel little but the mean depth. The numbers here were found by comparing
// marches with steps of 25 cm over the ground as it was surveyed, as waves.tests does.
import ./survey { Point }

// The ground is averaged in patches that have at least this many meters and gaps between points.
const shortest_patch = 8.0
const fewest_gaps = 16

// A longer line could pass over a narrow reef with little `misfit`.
const longest_line = 50.0

// Ground with less `roughness` costs few nodes, and may be a real scarp.
const least_roughness = 0.3
const most_misfit = 0.02

// Puts a straight line from each patch's mean to the next, or to the toe, wherever the ground
// between them is rough but keeps close to it. The other points stay. `scale` is the grid's.
pub fn smooth(points: [Point], scale: F64) -> List<Point> {
  means = patch_means(points) + [points[points.size - 1]]
  var kept = List<Point>(), next = 0
  for i in 1..means.size {
    (from, to) = (means[i - 1], means[i])
    if to.distance - from.distance > longest_line { continue }

    before = points.partition_point(point => point.distance < from.distance)
    beyond = points.partition_point(point => point.distance <= to.distance)
    around = points[before - 1..min(beyond + 1, points.size)]
    if roughness(around) < least_roughness
        or misfit(around, from, to) > most_misfit * scale * scale {
      continue
    }

    if kept.last() != from { kept.extend(points[next..before] + [from]) }
    kept.push(to)
    next = beyond
  }

  kept + points[next..]
}

// Each patch's middle, at its mean elevation.
fn patch_means(points: [Point]) -> List<Point> {
  var means = List<Point>(), start = 0, area = 0.0
  for end in 1..points.size {
    (a, b) = (points[end - 1], points[end])
    area += (b.distance - a.distance) * (a.elevation + b.elevation) / 2.0
    length = b.distance - points[start].distance
    if end - start >= fewest_gaps and length >= shortest_patch {
      means.push(Point { distance: b.distance - length / 2.0, elevation: area / length })
      (start, area) = (end, 0.0)
    }
  }

  means
}

// How far the ground both rises and falls, in all.
fn roughness(points: [Point]) -> F64 {
  var travel = 0.0
  for i in 1..points.size {
    travel += (points[i].elevation - points[i - 1].elevation).abs()
  }

  (travel - (points[points.size - 1].elevation - points[0].elevation).abs()) / 2.0
}

// At least the mean fourth power of the ground's height above or below a line. Waves break on the
// highest ground, so one tall bump counts for more than many low ones.
fn misfit(points: [Point], from: Point, to: Point) -> F64 {
  length = to.distance - from.distance
  gradient = (to.elevation - from.elevation) / length
  powers = points.map(point => {
    (point.elevation - from.elevation - gradient * (point.distance - from.distance)).powi(4)
  })

  var total = 0.0
  for i in 1..points.size {
    total += (points[i].distance - points[i - 1].distance) * (powers[i - 1] + powers[i]) / 2.0
  }

  total / length
}
