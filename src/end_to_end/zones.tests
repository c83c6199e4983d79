// Which forecast a stretch gets, and what `--zone` lists.
import random
import server/scenarios { CommandResult, run_command, write_file }
import ./harness {
  dune_up_to, dune_with_a_blank, forecast, low_dune, profile, rows_of, run_coast, run_storms,
  steady, surveyed, tall_dune, toes_at_3_m, with_tool,
}

test "each stretch gets its own zone's forecast" with scenarios {
  with_tool(() => {
    result = run_storms("x,n,4,1,0,9\nx,n,5,1.5,0,9\nx,s,4,1,0,9\nx,s,5,7,0,9\n")
    expect (result.exit_code, result.stderr) == (0, "")
    expect rows_of(result) == ["1 b overtopped 1 1 0 5 -", "2 a safe 0 0 0 - 4.50 m"]
  })
}

test "with no zone column in the erosion file, a stretch gets the rows with no zone"
    with scenarios {
  with_tool(() => {
    write_file("erosion", "stretch,toe_m,coefficient,loss_share\na,3,0.001,0.2\nb,3,0.001,0.2\n")
    result = run_storms("x,,0,1,0,9\nx,s,0,7,0,9\n")
    expect (result.exit_code, result.stderr) == (0, "")
    expect rows_of(result) == ["1 a safe 0 0 0 - 5.00 m", "2 b safe 0 0 0 - 5.00 m"]
  })
}

fn in_both_zones(storm: Str, hours: Str) -> Text {
  forecast(storm, hours, zone: "north") + forecast(storm, hours, zone: "south")
}

const calm_hours = "0,0,1,8 1,0.3,1.2,8 2,0.1,1,8"

const calm_and_gale =
  in_both_zones("calm", calm_hours) + in_both_zones("gale", "0,0.5,2,9 1,2.4,5,12 2,1,3,10")

fn run_two_districts(storm_rows: Str, options: Str) -> CommandResult {
  run_coast(
    surveyed("Spit", dune_up_to(8.0))
      + surveyed("South Bar", dune_up_to(3.7))
      + surveyed("Low Gap", dune_up_to(3.8))
      + surveyed("Marram", tall_dune)
      + surveyed("Pier", dune_up_to(9.0)),
    toes_at_3_m(["Spit"], zone: "north")
      + toes_at_3_m(["South Bar", "Pier"], zone: "south")
      + toes_at_3_m(["Low Gap", "Marram"], zone: "north"),
    storm_rows,
    options,
  )
}

test "--zone ranks and counts only its own stretches" with scenarios {
  with_tool(() => {
    expect run_two_districts(calm_and_gale, "--zone north") == CommandResult {
      exit_code: 0,
      stdout: """
        3 stretches of zone north in 2 storms: 1 overtopped, 0 unknown, 2 safe

        rank  stretch  verdict     overtop  breach  unknown  earliest hour  clearance  note
           1  Low Gap  overtopped        1       0        0              1          -
           2  Marram   safe              0       0        0              -     2.19 m
           3  Spit     safe              0       0        0              -     3.19 m

        """,
    }
  })
}

test "the last --zone counts, and leaves out a stretch whose zone is blank or mistyped"
    with scenarios {
  with_tool(() => {
    result = run_coast(
      surveyed("Worn", "40,3 50,6 80,3")
        + surveyed("Spit", "40,3 50,8.005 70,8.005 80,3")
        + ["Blank", "Typo", "Pier"].map(name => surveyed(name, tall_dune)).join(""),
      "Worn,north,3,0.001,1\nSpit,north,3,0.001,1\n"
        + "Blank,,3,0.001,1\nTypo,North,3,0.001,1\nPier,south,3,0.001,1\n",
      steady("tide", 27, "4,0,9", zone: "north"),
      "--zone south --zone north",
    )
    expect result.exit_code == 0
    expect result.stdout.lines()[0]
      == "2 stretches of zone north in 1 storm: 0 overtopped, 0 unknown, 1 provisional, 1 safe"
    expect rows_of(result)
      == ["1 Worn provisional 0 0 0 - 0.83 m close to failing", "2 Spit safe 0 0 0 - 4.00 m"]
  })
}

const flawed_surveys = surveyed("Pier", dune_with_a_blank)
  + surveyed("Spit", dune_up_to(8.0))
  + surveyed("Stray", tall_dune)
  + surveyed("Twice", tall_dune)
  + surveyed("Typo", tall_dune)
  + surveyed("Hole", dune_with_a_blank)

const flawed_constants = toes_at_3_m(["Pier"], zone: "south")
  + toes_at_3_m(["Spit", "Twice"], zone: "north")
  + toes_at_3_m(["Twice"], zone: "south")
  + toes_at_3_m(["Typo"], zone: "north", coefficient: "x")
  + toes_at_3_m(["Hole", "Unsurveyed"], zone: "north")
  + toes_at_3_m(["Far"], zone: "south")

test "--zone lists its stretches that can't be used, and those that could be anywhere"
    with scenarios {
  with_tool(() => {
    result = run_coast(flawed_surveys, flawed_constants, calm_and_gale, "--zone north")
    expect (result.exit_code, result.stderr) == (1, "")
    expect result.stdout.lines()[0]
      == "6 stretches of zone north in 2 storms: 0 overtopped, 5 unknown, 1 safe"
    expect rows_of(result) == [
      "1 Stray unknown 0 0 2 - - it has no erosion constants",
      "2 Twice unknown 0 0 2 - - erosion, line 5: the stretch is listed again",
      "3 Typo unknown 0 0 2 - - erosion, line 6: coefficient isn't a number from 0 to 1",
      "4 Hole unknown 0 0 2 - - profiles, line 54: elevation_m isn't a number from -900 to 150",
      "5 Unsurveyed unknown 0 0 2 - - it has no surveyed profile",
      "6 Spit safe 0 0 0 - 3.19 m",
    ]
  })
}

test "--zone --runs lists the zone's stretches in the files' order" with scenarios {
  with_tool(() => {
    result = run_coast(
      flawed_surveys + surveyed("Cove", dune_up_to(6.0)),
      flawed_constants + "Cove,south,3,0,0.2\n",
      in_both_zones("calm", calm_hours)
        + forecast("flood", calm_hours, zone: "north")
        + forecast("flood", "0,0,1,8 1,12,1,8 2,0,1,8", zone: "south"),
      "--zone south --runs",
    )
    hole = `"profiles, line 9: elevation_m isn't a number from -900 to 150"`
    twice = `"erosion, line 5: the stretch is listed again"`
    expect (result.exit_code, result.stderr) == (1, "")
    expect result.stdout.lines()[1..] == [
      "Pier,calm,unknown,,,,,,,{hole}",
      "Pier,flood,unknown,,,,,,,{hole}",
      "Stray,calm,unknown,,,,,,,it has no erosion constants",
      "Stray,flood,unknown,,,,,,,it has no erosion constants",
      "Twice,calm,unknown,,,,,,,{twice}",
      "Twice,flood,unknown,,,,,,,{twice}",
      "Cove,calm,held,,,6.00,0.000000,0.000000,0.000000,",
      "Cove,flood,overtopped,1,1,6.00,0.000000,0.000000,0.000000,",
      "Far,calm,unknown,,,,,,,it has no surveyed profile",
      "Far,flood,unknown,,,,,,,it has no surveyed profile",
    ]
  })
}

test "--zone --estimate counts the zone's provisional stretches" with scenarios {
  with_tool(() => {
    result = run_coast(
      surveyed("Spit", dune_up_to(8.0))
        + profile("Wade", "-60,-1.8 0,0 {dune_up_to(8.0)}")
        + surveyed("Pier", dune_up_to(9.0)),
      toes_at_3_m(["Spit", "Wade"], zone: "north") + toes_at_3_m(["Pier"], zone: "south"),
      forecast("calm", calm_hours, zone: "north")
        + forecast("calm", "0,0,1,8 2,0,1,8", zone: "south"),
      "--zone north --estimate",
    )
    expect (result.exit_code, result.stderr) == (0, "")
    expect result.stdout.lines()[0]
      == "2 stretches of zone north in 1 storm: 0 overtopped, 0 unknown, 1 provisional, 1 safe"
    expect rows_of(result)
      == ["1 Wade provisional 0 0 0 - 6.88 m estimated: bed", "2 Spit safe 0 0 0 - 6.89 m"]
  })
}

// The erosion file has a blank zone, the storms have zone south, and Stray could be anywhere.
test "a zone that's empty, or in no row of the erosion file, gives no bulletin" with scenarios {
  (zone, options) = (each("North", "nort", "south", ""), each("", "--runs"))
  with_tool(() => {
    surveys = ["Spit", "Nowhere", "Stray"].map(name => surveyed(name, dune_up_to(8.0))).join("")
    constants = toes_at_3_m(["Spit"], zone: "north") + toes_at_3_m(["Nowhere"])
    expect run_coast(surveys, constants, calm_and_gale, "--zone={zone} {options}")
      == CommandResult {
        exit_code: 2,
        stderr: "dunes: there are no stretches in zone \"{zone}\"\n",
      }
  })
}

test "flaws in other zones' data give no warning, and leave the exit code at 0" with scenarios {
  with_tool(() => {
    result = run_coast(
      surveyed("Spit", dune_up_to(8.0))
        + surveyed("South Bar", dune_with_a_blank)
        + surveyed("Pier", dune_up_to(9.0))
        + surveyed("Nowhere", dune_up_to(6.0)),
      toes_at_3_m(["Spit"], zone: "north")
        + toes_at_3_m(["South Bar"], zone: "south")
        + toes_at_3_m(["Pier"], zone: "south", coefficient: "x")
        + toes_at_3_m(["Nowhere"]),
      forecast("calm", "0,0,1,8 1,-999,1,8 2,0,1,8 1,0,1,8", zone: "south")
        + "calm,,1,x,1,8\n"
        + forecast("calm", calm_hours, zone: "north"),
      "--zone north",
    )
    expect (result.exit_code, result.stderr) == (0, "")
    expect result.stdout.lines()[0]
      == "1 stretch of zone north in 1 storm: 0 overtopped, 0 unknown, 1 safe"
    expect rows_of(result) == ["1 Spit safe 0 0 0 - 6.89 m"]
  })
}

test "a flaw in the zone's own forecast is warned of" with scenarios {
  with_tool(() => {
    storm_rows = calm_and_gale.replace("calm,south,1,0.3,1.2,8", "calm,south,1,0,,8")
    result = run_two_districts(storm_rows, "--zone south")
    gap = "storm calm, hour 1: there's no usable forecast"
    expect result.exit_code == 1
    expect result.stderr == "dunes: storms, line 6: height_m isn't a number from 0 to 30\n"
    expect result.stdout.lines()[0]
      == "2 stretches of zone south in 2 storms: 1 overtopped, 1 unknown, 0 safe"
    expect rows_of(result)
      == ["1 South Bar overtopped 1 0 1 1 - {gap}", "2 Pier unknown 0 0 1 - - {gap}"]
  })
}

test "a zone that lacks a storm, or its first or last hour, isn't safe in its own bulletin"
    with scenarios {
  (rows, gap) = each(
    ("x,n,1,0,1,8\nx,s,1,0,1,8\nx,s,2,0,1,8\n", "storm x, hour 2"),
    ("x,n,1,0,1,8\nx,s,0,0,1,8\nx,s,1,0,1,8\n", "storm x, hour 0"),
    ("x,n,1,0,1,8\nx,,2,,,\n", "storm x, hour 2"),
    ("x,n,1,0,1,8\ny,s,4,0,1,8\n", "storm y, hour 4"),
    ("x,s,0,0,1,8\n", "storm x, hour 0"),
  )

  (options, estimated) = each(("", ""), ("--estimate", "; estimated: bed"))
  with_tool(() => {
    result = run_storms(rows, "--zone n {options}")
    expect (result.exit_code, result.stderr) == (1, "")
    expect rows_of(result) == ["1 a unknown 0 0 1 - - {gap}: there's no usable forecast{estimated}"]
  })
}

test "a fault in another zone's rows that gives no bulletin still gives none" with scenarios {
  short_row = "a row has a different number of cells than the header"
  (profile_row, erosion_row, storm_row, problem) = each(
    ("", "", "gale,south,soon,1,3,10\n", "storms: line 14: hour isn't a whole number"),
    ("", "", ",south,0,1,3,10\n", "storms: line 14: the storm has no name"),
    ("", "", "gale,south,3,\"1,3,10\n", "storms: a quote isn't closed, on line 14"),
    ("", "Pier,south,3\n", "", "erosion: {short_row}, on line 4"),
    ("", ",south,3,0,0\n", "", "erosion: line 4: the stretch has no name"),
    ("Pier,90\n", "", "", "profiles: {short_row}, on line 20"),
  )

  surveys = surveyed("Spit", dune_up_to(8.0)) + surveyed("Pier", dune_up_to(9.0)) + profile_row
  constants =
    toes_at_3_m(["Spit"], zone: "north") + toes_at_3_m(["Pier"], zone: "south") + erosion_row
  with_tool(() => {
    result = run_coast(surveys, constants, calm_and_gale + storm_row, "--zone north")
    expect (result.exit_code, result.stdout) == (2, "")
    expect result.stderr.starts_with("dunes: {problem}")
    expect result == run_command("profiles erosion storms")
  })
}

const drawn_zones = ["n", "s", ""]

// `zones` has the zone of each of the stretch's rows in the erosion file.
type DrawnStretch { name: Text, survey: Text, zones: List<Text>, constants: Text }

fn any_drawn_stretch(edit rng: random.Rng, name: Str) -> DrawnStretch {
  surveys = [
    surveyed(name, tall_dune),
    surveyed(name, low_dune),
    profile(name, "0,0 {tall_dune}"),
    surveyed(name, dune_with_a_blank),
    "",
  ]

  DrawnStretch {
    name,
    survey: surveys[rng.below(surveys.size)],
    zones: List.filled_by([0, 1, 1, 1, 1, 2, 3][rng.below(7)], _ => drawn_zones[rng.below(3)]),
    constants: if rng.chance(0.1) { "3,x,0.2" } else { "3,0.0014,0.2" },
  }
}

type StormRow { storm: Int, zone: Text, hour: Int, numbers: Text }

fn StormRow.text(self) -> Text { "s{@storm},{@zone},{@hour},{@numbers}\n" }

fn any_numbers(edit rng: random.Rng, flaw_chance: F64) -> Text {
  if rng.chance(flaw_chance) { return ["-999,1,8", "0,,8", "0,1,x", ",,"][rng.below(4)] }
  ["0,1,8", "0.5,2,9", "2.4,5,12"][rng.below(3)]
}

// In any order, and with some hours left out, repeated or bad.
fn any_storm_rows(edit rng: random.Rng) -> List<StormRow> {
  flaw_chance = [0.0, 0.05, 0.3][rng.below(3)]
  var rows: List<StormRow> = [StormRow { storm: 0, zone: "w", hour: 1, numbers: "0,1,8" }]
  for storm in 0..rng.between(1, 3) {
    for zone in drawn_zones {
      for hour in 0..3 {
        for _ in 0..if rng.chance(flaw_chance) { [0, 0, 2][rng.below(3)] } else { 1 } {
          rows.push(StormRow { storm, zone, hour, numbers: any_numbers(edit rng, flaw_chance) })
        }
      }
    }
  }

  rng.shuffle(edit rows)
  rows
}

// A bulletin's rows without their ranks, or those of `--runs`. Each begins with its stretch.
fn unranked(result: CommandResult, is_runs: Bool) -> List<Text> {
  if is_runs {
    return result.stdout.lines()[1..].map(row => row.replace(",", " "))
  }

  rows_of(result).map(row => row.cut(' ').1 else "")
}

fn line_of(warning: Str) -> Int {
  warning.trim_prefix("dunes: storms, line ").cut(':').0.to_int() else panic("a warning has a line")
}

test "a zone gets its part of the whole coast's answer, whatever numbers the others have" (
  seed: u32,
  is_runs: Bool,
  may_estimate: Bool,
) with scenarios {
  var rng = random.new(seed)
  var drawn = List.filled_by(rng.below(8), i => any_drawn_stretch(edit rng, "d{i}"))
  drawn.push(DrawnStretch { ..any_drawn_stretch(edit rng, "own"), zones: ["n"] })
  surveys = drawn.map(each => each.survey).join("")
  var constants = drawn.flat_map(each => {
    each.zones.map(zone => "{each.name},{zone},{each.constants}\n")
  })

  rng.shuffle(edit constants)
  listed = drawn.filter(each => each.zones.is_empty() or each.zones.has("n"))
  rows = any_storm_rows(edit rng)
  spoiled = rows.map(row => {
    if row.zone == "n" { row } else { StormRow { ..row, numbers: any_numbers(edit rng, 0.7) } }
  })

  options = (if is_runs { "--runs " } else { "" }) + if may_estimate { "--estimate" } else { "" }
  with_tool(() => {
    whole = run_coast(surveys, constants.join(""), rows.map(row => row.text()).join(""), options)
    own = run_command("profiles erosion storms --zone n {options}")
    expected =
      unranked(whole, is_runs).filter(row => listed.any(each => row.cut(' ').0 == each.name))
    expect unranked(own, is_runs) == expected

    is_unfinished = expected.any(row => row.contains(" unknown ") or row.contains("no usable"))
    expect own.exit_code == if is_unfinished { 1 } else { 0 }
    expect own.stderr.lines()
      == whole.stderr.lines().filter(warning => rows[line_of(warning) - 2].zone == "n")

    expect run_storms(spoiled.map(row => row.text()).join(""), "--zone n {options}") == own
  })
}
