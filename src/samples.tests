// Beaches that several modules' tests use.
import ./survey { Point }

pub fn line(pairs: [(F64, F64)]) -> List<Point> {
  pairs.map(((distance, elevation)) => Point { distance, elevation })
}
