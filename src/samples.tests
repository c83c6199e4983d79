// Beaches that several modules' tests use.
import random { Rng }
import ./storm { Storm }
import ./waves { Sea }
import ./stretch { Constants, Stretch }
import ./survey { Point }

pub fn line(pairs: [(F64, F64)]) -> List<Point> {
  pairs.map(((distance, elevation)) => Point { distance, elevation })
}

pub fn between(edit rng: Rng, low: F64, high: F64) -> F64 { low + (high - low) * rng.float() }

// Rough ground with bars and troughs, from well under water up to a toe at `toe_level`.
pub fn any_beach(edit rng: Rng, toe_level: F64) -> List<Point> {
  depth = between(edit rng, 3.0, 25.0)
  length = between(edit rng, 60.0, 2500.0)
  var points = line([(-length, -depth)])
  for i in reverse 1..10 {
    part = F64(i) / 10.0
    elevation = -depth * part.pow(0.7) * between(edit rng, 0.3, 1.2)
    points.push(Point { distance: -length * part, elevation })
  }

  points + line([(0.0, 0.0), (between(edit rng, 15.0, 90.0), toe_level)])
}

// A beach of 1 in 20, with its toe at 3 m, and a triangular dune that's 40 m wide.
pub fn plane_stretch(crest: F64, coefficient: F64 = 0.001) -> Stretch {
  points = line([(-200.0, -10.0), (60.0, 3.0), (70.0, crest), (100.0, 3.0)])
  Stretch.new("plane", points, Constants {
    toe_level: 3.0,
    coefficient,
    loss_share: 2000,
  }) catch _ {
    panic("the sample has a dune")
  }
}

// A storm from hour 0, for stretches with no zone.
pub fn storm_of(seas: [Sea]) -> Storm {
  Storm {
    name: "sample",
    first_hour: 0,
    end_hour: seas.size,
    seas_by_zone: Map.of_pairs([("", seas)]),
  }
}
