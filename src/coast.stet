// Reads the surveyed profiles and the erosion constants, and joins them by the stretch's name.
import ./column { Column }
import ./rows { Group, Layout, Row }
import ./sand { Share }
import ./sheet { Quantity, Sheet }
import ./stretch { Constants, Stretch }
import ./survey { Point }

// What a file says of one stretch. One bad row spoils all of it.
pub type Survey = points(Points) | spoiled(Text)
pub type Erosion = constants(Constants) | spoiled(reason: Text, zones: Set<Text>)

// Whether any of the stretch's rows names the zone.
fn Erosion.is_in(self, zone: Str) -> Bool {
  match self {
    :constants(constants) => constants.zone == zone
    :spoiled(_, zones) => zones.has(zone)
  }
}

fn Erosion.list_again(edit self, zone: Str, reason: Str) {
  var zones = match edit self {
    :constants(constants) => Set.of([constants.zone])
    :spoiled(_, earlier) => replace(edit earlier, Set())
  }

  zones.add(zone)
  self = :spoiled(reason, zones)
}

pub type Points { distances: Column = :long([]), elevations: Column = column.empty }

fn Points.extend(edit self, rows: [Row]) {
  @distances.reserve(rows.size)
  @elevations.reserve(rows.size)
  for row in rows {
    @distances.push(Quantity.distance_m.check(row.numbers[0], row.line))
    @elevations.push(Quantity.elevation_m.check(row.numbers[1], row.line))
  }
}

fn Points.list(self) -> List<Point> {
  List.filled_by(@distances.size(), i => Point {
    distance: @distances.at(i),
    elevation: @elevations.at(i),
  })
}

pub data Unusable { name: Text, reason: Text }

pub data Coast {
  stretches: List<Stretch>,
  unusable: List<Unusable>,
  positions: Map<Text, Size>,  // in any zone, in the order that the files first name them
}

pub const profiles_layout = Layout {
  name: "stretch",
  quantities: [:distance_m, :elevation_m],
  is_hourly: false,
}

// Takes the next piece of the profiles file.
pub fn add_profiles(edit surveys: Map<Text, Survey>, groups: [Group]) {
  for group in groups {
    edit found = surveys.get_or_insert(group.name, :points(Points {}))
    if edit found is :points(points) {
      points.extend(group.rows) catch bad { found = :spoiled("profiles, {bad.message}") }
    }
  }
}

pub fn read_erosion(text: Str) -> Map<Text, Erosion> {
  var rows = Sheet.new(text, ["stretch", "toe_m", "coefficient", "loss_share"])
  var erosions = Map<Text, Erosion>()
  while rows.next() {
    (name, zone) = (rows.name("stretch"), rows.cell("zone"))
    if edit erosions.get(name) is some(earlier) {
      earlier.list_again(zone, "erosion, {rows.describe("the stretch is listed again")}")
      continue
    }

    erosions[name] = Erosion.constants(read_constants(rows)) catch bad {
      :spoiled("erosion, {bad.message}", Set.of([zone]))
    }
  }

  erosions
}

fn read_constants(rows: Sheet) -> Constants {
  share = (rows.number(:loss_share) * F64(sand.whole_share)).round()
  Constants {
    zone: rows.cell("zone"),
    toe_level: rows.number(:toe_m),
    coefficient: rows.number(:coefficient),
    loss_share: share.to_int(0, sand.whole_share) else panic("the share is from 0 to 1"),
  }
}

// How many times a name is among the stretches, usable or not.
pub spec fn Coast.times_listed(self, name: Str) -> Int {
  @stretches.count(each => each.name == name) + @unusable.count(each => each.name == name)
}

// A blank cell names no zone.
pub fn has_zone(erosions: Map<Text, Erosion>, zone: Str) -> Bool {
  not zone.is_empty() and erosions.any((_, erosion) => erosion.is_in(zone))
}

// A stretch that the erosion file doesn't name could be in any zone.
fn is_elsewhere(name: Str, erosions: Map<Text, Erosion>, only_zone: Str?) -> Bool {
  only_zone is some(zone) and erosions.get(name) is some(erosion) and not erosion.is_in(zone)
}

pub fn Coast.new(
  surveys: Map<Text, Survey>,
  erosions: Map<Text, Erosion>,
  may_extend: Bool = false,
  only_zone: Str? = none,
) -> Coast {
  // Every stretch that either file names is in the result once, and there are no others.
  claim if only_zone is none {
    every name: Text {
      result.times_listed(name) == if surveys.has(name) or erosions.has(name) { 1 } else { 0 }
    }
  }

  // A zone has its own stretches once, and the surveyed ones that could be anywhere.
  claim if only_zone is some(zone) {
    every name: Text {
      result.times_listed(name) == match erosions.get(name) {
        some(:constants(constants)) => if constants.zone == zone { 1 } else { 0 }
        some(:spoiled(_, zones)) => if zones.has(zone) { 1 } else { 0 }
        none => if surveys.has(name) { 1 } else { 0 }
      }
    }
  }

  // So none is run that needs another zone's forecast.
  claim if only_zone is some(zone) {
    every stretch in result.stretches { stretch.constants.zone == zone }
  }

  // One that's run has its own constants, and a survey with no bad row.
  claim every stretch in result.stretches {
    surveys.get(stretch.name) is some(:points(_))
      and erosions.get(stretch.name) is some(:constants(constants))
      and identical(stretch.constants, constants)
  }

  // Positions follow the profiles, and then the stretches that only the erosion file names.
  claim every i, name in surveys.keys() + erosions.keys().filter(each => not surveys.has(each)) {
    result.positions.get(name) == i
  }

  var coast = Coast { stretches: [], unusable: [], positions: Map() }
  names = surveys.keys() + erosions.keys().filter(name => not surveys.has(name))
  prove every name: Text {
    names.count_of(name) == if surveys.has(name) or erosions.has(name) { 1 } else { 0 }
  }

  for position, name in names {
    invariant every other: Text {
      coast.times_listed(other)
        == if is_elsewhere(other, erosions, only_zone) {
          0
        } else {
          names[..position].count_of(other)
        }
    }

    invariant every i in 0..position { coast.positions.get(names[i]) == i }

    coast.positions[name] = position
    if is_elsewhere(name, erosions, only_zone) { continue }
    stretch = join(name, surveys, erosions, may_extend) catch unusable {
      coast.unusable.push(unusable)
      continue
    }

    coast.stretches.push(stretch)
  }

  coast
}

pub fn Coast.position(self, name: Str) -> Size {
  @positions.get(name) else panic("every stretch has a position")
}

fn join(
  name: Str,
  surveys: Map<Text, Survey>,
  erosions: Map<Text, Erosion>,
  may_extend: Bool,
) -> Stretch {
  claim if succeeds { surveys.get(name) is some(:points(_)) }
  claim if succeeds {
    erosions.get(name) is some(:constants(constants)) and identical(result.constants, constants)
  }

  claim if succeeds { result.name == name }
  claim if fails Unusable(unusable) { unusable.name == name }

  found = surveys.get(name) else fail Unusable { name, reason: "it has no surveyed profile" }
  erosion = erosions.get(name) else fail Unusable { name, reason: "it has no erosion constants" }
  match found {
    :spoiled(reason) => fail Unusable { name, reason }
    :points(points) => match erosion {
      :spoiled(reason, _) => fail Unusable { name, reason }
      :constants(constants) => Stretch.new(name, points.list(), constants, may_extend) catch flaw {
        fail Unusable { name, reason: flaw.message }
      }
    }
  }
}
