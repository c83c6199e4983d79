// A dune, which waves cut back from the sea as an upright scarp, down to the level of its toe.
import ./sand { Sand }
import ./survey { Point }

// The sand between two survey points. Heights are in meters above the toe.
type Slice {
  sand_in_front: F64,  // in cubic meters for each meter of shore
  front_height: F64,
  gradient: F64,
  highest_behind: F64,  // at the slice's back, or anywhere behind it
}

pub type Dune {
  pub readonly toe_level: F64,
  pub readonly height: F64,  // of the surveyed crest, above the toe
  pub readonly volume: Sand,
  slices: List<Slice>,
  before_crest: Sand,  // Taking less than this leaves the crest as it is.
} where 0.0 <= toe_level <= 1000.0 and 0.0 <= height <= 1000.0  // far beyond any survey's ranges
  // A crest falls only as sand is taken, so waves could never wear down a dune that had none.
  claim @volume > 0

// `points` begin at the toe, and none is lower.
pub fn Dune.new(points: [Point]) -> Dune {
  toe_level = points[0].elevation
  var slices = List<Slice>(), volume = 0.0
  slices.reserve_exact(points.size - 1)
  for i in 1..points.size {
    width = points[i].distance - points[i - 1].distance
    front = points[i - 1].elevation - toe_level
    back = points[i].elevation - toe_level
    slices.push(Slice {
      sand_in_front: volume,
      front_height: front,
      gradient: if width > 0.0 { (back - front) / width } else { 0.0 },
      highest_behind: back,
    })

    volume += width * (front + back) / 2.0
  }

  var height = 0.0
  for i in reverse 0..slices.size {
    height = max(height, slices[i].highest_behind)
    slices[i].highest_behind = height
  }

  // The margin keeps a point that's as high as the crest, but for rounding, out of `before_crest`.
  top = points.find_where(point => point.elevation - toe_level >= 0.999 * height)
    else panic("the crest is one of the points")

  rounded = sand.from_cubic_meters(volume) else panic("a survey's limits keep its volume in range")
  Dune {
    toe_level,
    height,
    volume: max(rounded, 1),
    slices,
    before_crest: sand.from_cubic_meters(slices[max(top - 1, 0)].sand_in_front)
      else panic("it's less than the volume"),
  }
}

// The height of the highest sand that's left, above the toe.
pub inline fn Dune.height_after(self, removed: Sand) -> F64 {
  if removed >= @volume { return 0.0 }
  if removed < @before_crest { return @height }
  gone = sand.cubic_meters(removed)
  slice = @slices[@slices.partition_point(each => each.sand_in_front <= gone) - 1]

  // The part of the slice that's gone is a trapezoid, whose area gives the scarp's height.
  cut = gone - slice.sand_in_front
  scarp_squared = slice.front_height * slice.front_height + 2.0 * slice.gradient * cut
  if scarp_squared > slice.highest_behind * slice.highest_behind {
    scarp_squared.sqrt()
  } else {
    slice.highest_behind
  }
}
