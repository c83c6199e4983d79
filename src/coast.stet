// Reads the surveyed profiles and the erosion constants, and joins them by the stretch's name.
import ./column { Column }
import ./sand { Share }
import ./sheet { BadNumber, Sheet }
import ./stretch { Constants, Stretch }
import ./survey { Point }

// What a file says of one stretch. One bad row spoils all of it.
pub type Survey = points(Points) | spoiled(Text)
pub type Erosion = constants(Constants) | spoiled(Text)

pub type Points { distances: Column = :long([]), elevations: Column = column.empty }

inline fn Points.push(edit self, point: Point) {
  @distances.push(point.distance)
  @elevations.push(point.elevation)
}

fn Points.list(self) -> List<Point> {
  List.filled_by(@distances.size(), i => Point {
    distance: @distances.at(i),
    elevation: @elevations.at(i),
  })
}

pub data Unusable { name: Text, reason: Text }

pub data Coast {
  stretches: List<Stretch>,
  unusable: List<Unusable>,
  positions: Map<Text, Size>,  // of both kinds, in the order that the files first name them
}

pub fn read_profiles(text: Str) -> Map<Text, Survey> {
  var rows = Sheet.new(text, ["stretch", "distance_m", "elevation_m"])
  var surveys = Map<Text, Survey>()
  while rows.next() {
    edit found = surveys.get_or_insert(rows.name("stretch"), :points(Points {}))
    if found is :spoiled(_) { continue }
    point = read_point(rows) catch BadNumber(bad) {
      found = :spoiled("profiles, {bad.message}")
      continue
    }

    if edit found is :points(points) { points.push(point) }
  }

  surveys
}

fn read_point(rows: Sheet) -> Point {
  Point { distance: rows.number(:distance_m), elevation: rows.number(:elevation_m) }
}

pub fn read_erosion(text: Str) -> Map<Text, Erosion> {
  var rows = Sheet.new(text, ["stretch", "toe_m", "coefficient", "loss_share"])
  var erosions = Map<Text, Erosion>()
  while rows.next() {
    name = rows.name("stretch")
    erosion = if erosions.has(name) {
      Erosion.spoiled("erosion, {rows.describe("the stretch is listed again")}")
    } else {
      Erosion.constants(read_constants(rows)) catch bad { :spoiled("erosion, {bad.message}") }
    }

    erosions[name] = erosion
  }

  erosions
}

fn read_constants(rows: Sheet) -> Constants {
  share = (rows.number(:loss_share) * F64(sand.whole_share)).round()
  Constants {
    zone: rows.cell("zone"),
    toe_level: rows.number(:toe_m),
    coefficient: rows.number(:coefficient),
    loss_share: share.to_int(0, sand.whole_share) else panic("the share is from 0 to 1"),
  }
}

// Every stretch that either file names is in the result once.
pub fn Coast.new(surveys: Map<Text, Survey>, erosions: Map<Text, Erosion>) -> Coast {
  var coast = Coast { stretches: [], unusable: [], positions: Map() }
  for position, name in surveys.keys() + erosions.keys().filter(name => not surveys.has(name)) {
    coast.positions[name] = position
    stretch = join(name, surveys, erosions) catch unusable {
      coast.unusable.push(unusable)
      continue
    }

    coast.stretches.push(stretch)
  }

  coast
}

pub fn Coast.position(self, name: Str) -> Size {
  @positions.get(name) else panic("every stretch has a position")
}

fn join(name: Str, surveys: Map<Text, Survey>, erosions: Map<Text, Erosion>) -> Stretch {
  claim if succeeds { surveys.get(name) is some(:points(_)) }
  claim if succeeds { erosions.get(name) is some(:constants(_)) }

  found = surveys.get(name) else fail Unusable { name, reason: "it has no surveyed profile" }
  erosion = erosions.get(name) else fail Unusable { name, reason: "it has no erosion constants" }
  match found {
    :spoiled(reason) => fail Unusable { name, reason }
    :points(points) => match erosion {
      :spoiled(reason) => fail Unusable { name, reason }
      :constants(constants) => Stretch.new(name, points.list(), constants) catch flaw {
        fail Unusable { name, reason: flaw.message }
      }
    }
  }
}
