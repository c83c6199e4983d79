// Beaches that several modules' tests use.
import random { Rng }
import ./run { Hour }
import ./storm { Seas, Storm }
import ./waves { Sea }
import ./stretch { Constants, Stretch }
import ./survey { Point }

pub fn line(pairs: [(F64, F64)]) -> List<Point> {
  pairs.map(((distance, elevation)) => Point { distance, elevation })
}

pub fn between(edit rng: Rng, low: F64, high: F64) -> F64 { low + (high - low) * rng.float() }

pub fn by_ratio(edit rng: Rng, low: F64, high: F64) -> F64 { low * (high / low).pow(rng.float()) }

// Rough ground with bars and troughs, from well under water up to a toe at `toe_level`.
pub fn any_beach(edit rng: Rng, toe_level: F64) -> List<Point> {
  depth = between(edit rng, 3.0, 25.0)
  length = between(edit rng, 60.0, 2500.0)
  var points = line([(-length, -depth)])
  for i in reverse 1..10 {
    part = F64(i) / 10.0
    elevation = -depth * part.pow(0.7) * between(edit rng, 0.3, 1.2)
    points.push(Point { distance: -length * part, elevation })
  }

  points + line([(0.0, 0.0), (between(edit rng, 15.0, 90.0), toe_level)])
}

// The same ground as lidar sees it, with a point every `spacing` and nearly normal scatter of this
// standard deviation. The two ends stay as they are, and nothing gets as high as the last.
pub fn scattered(edit rng: Rng, points: [Point], spacing: F64, scatter: F64) -> List<Point> {
  toe = points[points.size - 1]
  var seen: List<Point> = [points[0]], distance = points[0].distance + spacing
  while distance < toe.distance - spacing / 2.0 {
    error = scatter * (List.filled_by(12, _ => rng.float()).sum() - 6.0)
    elevation = min(survey.elevation_at(points, distance) + error, toe.elevation - 0.01)
    seen.push(Point { distance, elevation })
    distance += spacing
  }

  seen + [toe]
}

// An even beach with its toe at 3 m, and then the same ground with 2 to 15 cm of scatter. Each pair
// has the least and the most: of the ground under water, of the dry beach, and between two points.
pub fn any_lidar_beach(
  edit rng: Rng,
  length: (F64, F64),
  width: (F64, F64),
  spacing: (F64, F64),
) -> (List<Point>, List<Point>) {
  start = (-between(edit rng, length.0, length.1), -between(edit rng, 8.0, 15.0))
  even = line([start, (-200.0, -4.0), (0.0, 0.0), (by_ratio(edit rng, width.0, width.1), 3.0)])
  (gap, scatter) = (by_ratio(edit rng, spacing.0, spacing.1), between(edit rng, 0.02, 0.15))
  (even, scattered(edit rng, even, gap, scatter))
}

// A beach of 1 in 20, with its toe at 3 m, and a triangular dune that's 40 m wide.
pub fn plane_stretch(crest: F64, coefficient: F64 = 0.001) -> Stretch {
  points = line([(-200.0, -10.0), (60.0, 3.0), (70.0, crest), (100.0, 3.0)])
  Stretch.new("plane", points, Constants {
    toe_level: 3.0,
    coefficient,
    loss_share: 2000,
  }) catch _ {
    panic("the sample has a dune")
  }
}

pub fn seas_of(hours: [Sea]) -> Seas {
  var seas = storm.no_seas
  for sea in hours { seas.push(sea) }
  seas
}

// A storm from hour 0, for stretches with no zone.
pub fn storm_of(seas: [Sea]) -> Storm {
  Storm {
    name: "sample",
    first_hour: 0,
    end_hour: seas.size,
    seas_by_zone: Map.of_pairs([("", seas_of(seas))]),
  }
}

// For a test that gives a run its water by hand.
pub fn storm_during(first_hour: Hour, end_hour: Hour) -> Storm {
  Storm { name: "by hand", first_hour, end_hour, seas_by_zone: Map() }
}

pub fn any_stretch(edit rng: Rng) -> Stretch {
  toe_level = between(edit rng, 1.5, 4.0)
  var points = any_beach(edit rng, toe_level)
  toe = points[points.size - 1].distance
  crest = toe_level + between(edit rng, 0.5, 6.0)
  points.extend(line([(toe + 8.0, crest), (toe + between(edit rng, 12.0, 60.0), 1.0)]))
  constants = Constants {
    zone: if rng.below(2) == 0 { "north" } else { "south" },
    toe_level,
    coefficient: between(edit rng, 0.0, 0.01),
    loss_share: rng.below(10_001),
  }

  Stretch.new("any", points, constants) catch _ { panic("the sample has a dune") }
}

// Ten hours that rise to a peak and fall again. A storm of severity 1 breaches many dunes. Now and
// then a zone's forecast is an hour short.
pub fn surge(edit rng: Rng, name: Str, worst_severity: F64) -> Storm {
  severity = worst_severity * between(edit rng, 0.6, 1.0)
  var seas_by_zone = Map<Text, Seas>()
  for zone in ["north", "south"] {
    seas_by_zone[zone] = seas_of(List.filled_by(if rng.chance(0.02) { 9 } else { 10 }, hour => {
      strength = severity / (1.0 + F64((hour - 4) * (hour - 4)) / 4.0)
      Sea {
        level: 3.0 * strength + between(edit rng, -0.3, 0.3),
        height: 7.0 * strength + between(edit rng, 0.0, 1.0),
        period: 5.0 * strength + between(edit rng, 6.0, 9.0),
      }
    }))
  }

  first_hour = rng.below(5)
  Storm { name, first_hour, end_hour: first_hour + 10, seas_by_zone }
}
