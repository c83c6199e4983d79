import random
import ./pieces

const profiles_header = "stretch,distance_m,elevation_m\n"
const erosion_header = "stretch,toe_m,coefficient,loss_share\n"
const good_profile = "a,0,-5\na,100,0\na,150,5\na,170,1\n"
const good_erosion = "a,3,0.001,0.25\n"

fn read_profiles(text: Str) -> Map<Text, Survey> {
  var surveys = Map<Text, Survey>()
  add_profiles(edit surveys, rows.read_any(profiles_layout, text, 1))
  surveys
}

fn read(profiles: Str, erosion: Str) -> Coast {
  Coast.new(read_profiles(profiles_header + profiles), read_erosion(erosion_header + erosion))
}

fn reason(profiles: Str, erosion: Str) -> Text {
  coast = read(profiles, erosion)
  if coast.stretches.is_empty() and coast.unusable.size == 1 {
    coast.unusable[0].reason
  } else {
    ""
  }
}

test "columns are found by name, and other columns and spaces are ignored" {
  erosions =
    read_erosion("note, zone, loss_share,coefficient,toe_m,stretch\r\nx, east ,0.25,1e-3,3, a\r\n")
  [stretch] = Coast.new(read_profiles(profiles_header + good_profile), erosions).stretches
    else panic("there's one stretch")
  expect stretch.name == "a" and stretch.dune.height == 2.0
  expect stretch.constants
    == Constants { zone: "east", toe_level: 3.0, coefficient: 0.001, loss_share: 2500 }
}

test "a missing elevation spoils its own stretch, wherever it is" {
  mark = each("", "NaN", "inf", "n/a", "-999", "9999", "1e999")
  profile = each("a,-9,{mark}\n{good_profile}", "{good_profile}a,200,{mark}\n")
  coast = read(profile + good_profile.replace("a", "b"), good_erosion + "b,3,0,0\n")
  expect coast.stretches.map(stretch => stretch.name) == ["b"]
  expect coast.unusable.map(unusable => unusable.name) == ["a"]
}

// Writes a number of thousandths with its point moved, and any padding, sign and quotes.
fn any_spelling(edit rng: random.Rng, thousandths: Int) -> Text {
  places = if rng.chance(0.5) { 3 } else { rng.between(1, 4) }
  (whole, part) = (thousandths.abs() / Int(10).pow(places), thousandths.abs() % Int(10).pow(places))
  digits = "{"0".repeat(rng.below(2))}{whole}.{part.zero_pad(places)}{"0".repeat(rng.below(16))}"
  sign = if thousandths < 0 { "-" } else { ["", "+"][rng.below(2)] }
  exponent = if places == 3 { "" } else { "e{places - 3}" }
  around = ["", "", " ", `"`][rng.below(4)]
  "{around}{sign}{digits}{exponent}{around}"
}

// The distances are the marks too, and the elevations next to a mark are real ones.
test "a mark spoils its stretch in any row and any spelling, and no other number does" (seed: u32) {
  var rng = random.new(seed), text = ""
  marks = [-99_990, -99_900, -99_000, 99_000, 99_900, 99_990]
  (marked_row, miss) = (rng.below(6), [0, 0, -1, 1][rng.below(4)])
  for row, elevation in [-5000, -3000, -1000, 6000, 1000, 2000] {
    written = if row == marked_row { marks[rng.below(6)] + miss } else { elevation }
    text.add("a,{any_spelling(edit rng, marks[row])},{any_spelling(edit rng, written)}\n")
  }

  // The first piece of a file and the later ones have different readers.
  piece = pieces.Piece { header: profiles_header, first_line: 2, bytes: [] }
  var later = Map<Text, Survey>()
  add_profiles(edit later, rows.read(profiles_layout, piece, text))
  for surveys in [read_profiles(profiles_header + text), later] {
    if miss == 0 {
      note = "profiles, line {marked_row + 2}: elevation_m is a mark for a missing value"
      expect surveys.get("a") is some(:spoiled(found)) and found == note
    } else {
      expect surveys.get("a") is some(:points(_))
    }
  }
}

test reason {
  good_profile, ""                          => "it has no erosion constants"
  "", good_erosion                          => "it has no surveyed profile"
  "a,0,-5\na,,0\n", good_erosion            => "profiles, line 3: distance_m isn't a number from -100000 to 100000"
  good_profile, "a,3,-1,0\n"                => "erosion, line 2: coefficient isn't a number from 0 to 1"
  good_profile, good_erosion + good_erosion => "erosion, line 3: the stretch is listed again"
  good_profile + good_profile, good_erosion => "the survey's distances don't increase toward land"
  good_profile, "a,5,0,0\n"                 => "the survey never rises above the dune's toe"
}

test "a stretch is in each zone that its rows name, even if it can't be used" {
  (erosion_rows, zones) = each(
    ("a,n,3,0,0", "n"),
    ("a, s ,3,x,0", "s"),
    ("a,,3,0,0\nb,n,3,0,0", ""),
    ("a,n,3,0,0\na,s,3,0,0", "n s"),
    ("a,n,3,x,0\nb,s,3,0,0\na,w,3,0,0\na,N,3,0,0", "n w N"),
  )

  erosion = read_erosion("stretch,zone,toe_m,coefficient,loss_share\n{erosion_rows}").get("a")
    else panic("it's listed")
  expect ["n", "s", "w", "N"].filter(zone => erosion.is_in(zone)).join(" ") == zones
}

test "the largest survey that the ranges allow can be used" {
  profile = each("a,-1e5,-900\na,-99999,150\na,1e5,150\n", "a,-1e5,-2\na,99999,-2\na,1e5,150\n")
  expect read(profile, "a,{each("0.1", "30")},1,1\n").stretches.size == 1
}

test "the longest survey that the ranges allow can be extended" {
  surveys = read_profiles(
    profiles_header + "a,-1e5,14.99\na,-99999,{each("-1.9", "-900")}\na,99999,-1.9\na,1e5,150\n"
  )
  coast = Coast.new(surveys, read_erosion(erosion_header + "a,30,1,1\n"), may_extend: true)
  expect coast.stretches.map(stretch => stretch.is_extended) == [true]
}

expect read(",0,1\n", "") fails sheet.Unreadable { message: "line 2: the stretch has no name" }
expect read("a,0\n", "") fails sheet.Unreadable { .. }

expect read_erosion("stretch,toe_m\n") fails sheet.Unreadable {
  message: "there's no column named coefficient",
}
