import random
import ./samples { between, by_ratio, line, scattered }

// A point every 0.5 m for 200 m.
fn sampled(elevation: fn(Int) -> F64) -> List<Point> {
  List.filled_by(401, i => Point { distance: F64(i) / 2.0, elevation: elevation(i) })
}

fn ripple(i: Int) -> F64 {
  if i % 2 == 0 { 0.1 } else { -0.1 }
}

test "ripples give way to the ground's mean, except at the two ends" {
  smoothed = smooth(sampled(i => ripple(i) - 3.0), 1.0)
  inner = smoothed.filter(point => 4.0 <= point.distance <= 196.0)
  expect inner.size == 25 and inner.all(point => point.elevation.is_near(-3.0, 1e-9))
}

test "a narrow reef among ripples isn't smoothed away" {
  points = sampled(i => max(ripple(i) - 3.0, -2.0 - 0.5 * F64((i - 203).abs())))
  smoothed = smooth(points, 1.0)
  expect smoothed.size < 100 and points[201..=205].all(point => smoothed.has(point))
}

test "ground that only rises isn't smoothed, however densely it's surveyed" {
  points = sampled(i => 0.01 * F64(i) + if i > 203 { 0.3 } else { 0.0 })
  expect smooth(points, 1.0) == points
}

test "any survey keeps its ends and its order" (seed: u32) {
  var rng = random.new(seed), points = line([(between(edit rng, -1e5, 0.0), -5.0)])
  for _ in 0..rng.between(1, 6) {
    (last, spacing) = (points[points.size - 1], by_ratio(edit rng, 0.01, 100.0))
    end = Point {
      distance: last.distance + spacing * F64(rng.between(1, 200)),
      elevation: last.elevation + rng.float(),
    }

    points.extend(scattered(edit rng, [last, end], spacing, by_ratio(edit rng, 0.01, 0.5))[1..])
  }

  smoothed = smooth(points, 1.0)
  expect smoothed.first() == points.first() and smoothed.last() == points.last()
  for i in 1..smoothed.size { expect smoothed[i - 1].distance < smoothed[i].distance }
}
