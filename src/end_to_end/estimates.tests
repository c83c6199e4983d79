// What `--estimate` fills in, and how it's shown.
import server/scenarios { CommandResult }
import ./harness {
  dune_up_to, forecast, low_dune, profile, rows_of, run_coast, surveyed, tall_dune, toes_at_3_m,
  with_tool,
}

const middling_dune = dune_up_to(6.2)
const tidal_gale = "gale,,0,-1.1,1,8\ngale,,1,0.4,3,10\ngale,,2,1.5,5,12\ngale,,3,1.2,4,11\n"

test "--estimate extends a survey that starts above -6 m, and its dune isn't called safe"
    with scenarios {
  surveys = surveyed("Whole", middling_dune)
    + profile("At 6", "-370,-6 -200,-4 -60,-1.8 0,0 {tall_dune}")
    + profile("Above 6", "-370,-5.99 -200,-4 -60,-1.8 0,0 {tall_dune}")
    + profile("Wading", "-30,-1 0,0 {middling_dune}")
    + profile("Wading low", "-30,-1 0,0 {low_dune}")
  toes = toes_at_3_m(["Whole", "At 6", "Above 6", "Wading", "Wading low"])

  with_tool(() => {
    expect run_coast(surveys, toes, tidal_gale, "--estimate") == CommandResult {
      exit_code: 0,
      stdout: """
        5 stretches in 1 storm: 1 overtopped, 0 unknown, 2 provisional, 2 safe

        rank  stretch     verdict      overtop  breach  unknown  earliest hour  clearance  note
           1  Wading low  overtopped         1       0        0              2          -  estimated: bed
           2  Wading      provisional        0       0        0              -     2.23 m  estimated: bed
           3  Above 6     provisional        0       0        0              -     3.07 m  estimated: bed
           4  Whole       safe               0       0        0              -     2.31 m
           5  At 6        safe               0       0        0              -     3.05 m

        """,
    }

    as_given = run_coast(surveys, toes, tidal_gale)
    expect as_given.exit_code == 1
    expect as_given.stdout.lines()[0] == "5 stretches in 1 storm: 0 overtopped, 2 unknown, 3 safe"
    too_low = "storm gale, hour 0: the water is too low to cover the start of the survey"
    expect rows_of(as_given) == [
      "1 Wading unknown 0 0 1 - - {too_low}",
      "2 Wading low unknown 0 0 1 - - {too_low}",
      "3 Whole safe 0 0 0 - 2.31 m",
      "4 At 6 safe 0 0 0 - 3.05 m",
      "5 Above 6 safe 0 0 0 - 3.05 m",
    ]
  })
}

test "--estimate takes a survey from halfway up to the toe, and no other flaw" with scenarios {
  with_tool(() => {
    result = run_coast(
      profile("Waterline", "0,0 {tall_dune}")
        + profile("Half", "25,1.5 {tall_dune}")
        + profile("Over half", "25,1.51 {tall_dune}")
        + profile("Marked", "10,0.5 40,3 52,99 60,6.8 80,2.5")
        + profile("Runnel", "-20,0.5 -5,-0.3 5,0.3 {tall_dune}")
        + profile("Flat", "10,0.5 40,2 80,2.5"),
      toes_at_3_m(["Waterline", "Half", "Over half", "Marked", "Runnel", "Flat"]),
      tidal_gale,
      "--estimate",
    )
    expect result.exit_code == 1
    expect result.stdout.lines()[0]
      == "6 stretches in 1 storm: 0 overtopped, 3 unknown, 3 provisional, 0 safe"
    expect rows_of(result) == [
      "1 Over half unknown 0 0 1 - - the survey doesn't start below mean sea level",
      "2 Marked unknown 0 0 1 - - profiles, line 19: elevation_m is a mark for a missing value",
      "3 Flat unknown 0 0 1 - - the survey never rises above the dune's toe",
      "4 Half provisional 0 0 0 - 2.48 m estimated: bed",
      "5 Waterline provisional 0 0 0 - 3.03 m estimated: bed",
      "6 Runnel provisional 0 0 0 - 3.04 m estimated: bed",
    ]
  })
}

test "--runs --estimate says which runs had an estimated bed" with scenarios {
  with_tool(() => {
    result = run_coast(
      surveyed("Whole", tall_dune)
        + profile("Bluff", "30,2 {tall_dune}")
        + profile("Short", "0,0 {tall_dune}"),
      toes_at_3_m(["Whole", "Bluff", "Short"]),
      "calm,,0,0,1,8\n",
      "--runs --estimate",
    )
    expect result.exit_code == 1
    expect result.stdout.lines() == [
      "stretch,storm,result,overtopped_hour,breached_hour,crest_m,removed_m3,deposited_m3,lost_m3,problem,estimated",
      "Whole,calm,held,,,7.00,0.000000,0.000000,0.000000,,",
      "Bluff,calm,unknown,,,,,,,the survey doesn't start below mean sea level,",
      "Short,calm,provisional,,,7.00,0.000000,0.000000,0.000000,,bed",
    ]
  })
}

// The march fails on the sheerest, as it does when that ground is written in the file.
test "a beach that's sheer, or a hair above the sea, can be extended" with scenarios {
  with_tool(() => {
    overtopped = "overtopped 1 1 0 0 -"
    (start, row) = each(
      (
        "39.99999999999999,1.5",
        "unknown 0 0 1 - - storm x, hour 0: the wave calculation gave no usable answer;",
      ),
      ("39.9999999999,1.5", overtopped),
      ("0,1e-300", overtopped),
      ("0,-1e-300", overtopped),
      ("0,-0", overtopped),
    )

    result = run_coast(
      profile("a", "{start} {low_dune}"),
      toes_at_3_m(["a"]),
      "x,,0,5,3,10\n",
      "--estimate",
    )
    expect rows_of(result) == ["1 a {row} estimated: bed"]
  })
}

test "a forecast that was filled makes only its own zone's stretches provisional" with scenarios {
  with_tool(() => {
    result = run_coast(
      surveyed("North", middling_dune)
        + surveyed("South", tall_dune)
        + surveyed("South low", low_dune)
        + profile("South short", "-30,-1 0,0 {middling_dune}"),
      toes_at_3_m(["North"], zone: "n")
        + toes_at_3_m(["South", "South low", "South short"], zone: "s"),
      "calm,n,0,0,1,8\ncalm,s,0,0,1,8\n"
        + "gale,n,0,0,2,9\ngale,n,1,0.6,3,10\ngale,n,2,1.2,4,11\ngale,n,3,1.8,5,12\n"
        + "gale,s,3,2.4,5,12\ngale,s,0,0.6,2,9\n",
      "--estimate",
    )
    expect (result.exit_code, result.stderr) == (0, "")
    expect result.stdout.lines()[0]
      == "4 stretches in 2 storms: 1 overtopped, 0 unknown, 2 provisional, 1 safe"
    expect rows_of(result) == [
      "1 South low overtopped 1 0 0 2 - estimated: forecast",
      "2 South short provisional 0 0 0 - 1.32 m estimated: bed and forecast",
      "3 South provisional 0 0 0 - 2.19 m estimated: forecast",
      "4 North safe 0 0 0 - 2.00 m",
    ]
  })
}

test "a note has the problem and then the estimate, and provisional stretches tie in order"
    with scenarios {
  with_tool(() => {
    result = run_coast(
      profile("Twin b", "0,0 {tall_dune}")
        + profile("Twin a", "0,0 {tall_dune}")
        + surveyed("Cut", tall_dune)
        + profile("Cut low", "0,0 {low_dune}")
        + surveyed("East", tall_dune),
      toes_at_3_m(["Twin b", "Twin a"], zone: "n")
        + toes_at_3_m(["Cut", "Cut low"], zone: "s")
        + toes_at_3_m(["East"], zone: "e"),
      "gale,n,0,0,1,8\ngale,n,3,1.5,5,12\ngale,n,6,0,1,8\n"
        + "gale,s,0,0,1,8\ngale,s,2,1.8,5,12\ngale,s,6,0,1,8\n"
        + "gale,e,0,0,1,8\ngale,e,1,0,1,8\n",
      "--estimate",
    )
    gap = "there's no usable forecast"
    expect result.exit_code == 1
    expect rows_of(result) == [
      "1 Cut low overtopped 1 0 0 2 - storm gale, hour 3: {gap}; estimated: bed and forecast",
      "2 Cut unknown 0 0 1 - - storm gale, hour 3: {gap}; estimated: forecast",
      "3 East unknown 0 0 1 - - storm gale, hour 2: {gap}",
      "4 Twin b provisional 0 0 0 - 3.03 m estimated: bed and forecast",
      "5 Twin a provisional 0 0 0 - 3.03 m estimated: bed and forecast",
    ]
  })
}

test "levels are filled across 3 hours and waves across 6, and no further" with scenarios {
  storm_rows = [
    ("whole", "0,0,1,8 1,0,1,8"),
    ("level3", "0,0,1,8 3,0,1,8"),
    ("level4", "0,0,1,8 4,0,1,8"),
    ("waves6", "0,0,1,8 1,0,, 2,0,, 3,0,, 4,0,, 5,0,, 6,0,1,8"),
    ("waves7", "0,0,1,8 1,0,, 2,0,, 3,0,, 4,0,, 5,0,, 6,0,, 7,0,1,8"),
    ("marked", "0,0,1,8 1,-999,1,8 2,0,1,8"),
    ("first", "0,0,,8 1,0,1,8"),
    ("last", "0,0,1,8 1,0,1,"),
    ("twice", "0,0,1,8 2,0,1,8 2,0,1,8 3,0,1,8"),
  ].map(((name, hours)) => forecast(name, hours))

  with_tool(() => {
    result = run_coast(
      surveyed("Spit", tall_dune),
      toes_at_3_m(["Spit"]),
      storm_rows.join(""),
      "--runs --estimate",
    )
    (whole, gap) = (",,7.00,0.000000,0.000000,0.000000", "there's no usable forecast")
    expect result.exit_code == 1
    expect result.stdout.lines()[1..] == [
      "Spit,whole,held,{whole},,",
      "Spit,level3,provisional,{whole},,forecast",
      "Spit,level4,unknown,{whole},hour 1: {gap},forecast",
      "Spit,waves6,provisional,{whole},,forecast",
      "Spit,waves7,unknown,{whole},hour 1: {gap},",
      "Spit,marked,provisional,{whole},,forecast",
      "Spit,first,unknown,{whole},hour 0: {gap},",
      "Spit,last,unknown,{whole},hour 1: {gap},",
      "Spit,twice,unknown,{whole},hour 2: {gap},forecast",
    ]

    (height, period) =
      ("height_m isn't a number from 0 to 30", "period_s isn't a number from 1 to 30")
    warnings = List
        .filled_by(6, i => 16 + i)
        .flat_map(line => ["{line}: {height}", "{line}: {period}"])
      + ["26: {height}", "29: {period}", "32: hour 2 is listed again"]
    expect result.stderr == warnings.map(each => "dunes: storms, line {each}\n").join("")
  })
}

test "in jumbled rows, --estimate fills bad numbers, and leaves a repeated hour missing"
    with scenarios {
  surveys = ["North", "South", "East"].map(name => surveyed(name, tall_dune)).join("")
  constants = toes_at_3_m(["North"], zone: "n")
    + toes_at_3_m(["South"], zone: "s")
    + toes_at_3_m(["East"], zone: "e")
  storm_rows = "gale,n,2,1,3,10\ngale,s,3,0,1,8\ngale,n,0,0,1,8\ngale,e,0,0,1,8\ngale,s,0,0,1,8\n"
    + "gale,n,3,0,1,8\ngale,s,2,0,1,8\ngale,e,1,-999,,8\ngale,n,1,1.5,5,12\ngale,s,1,0,1,8\n"
    + "gale,e,3,0,1,8\ngale,s,2,0,1,8\ngale,e,2,1,3,10\n"
  (options, east, warning) = each(
    (
      "",
      "2 East unknown 0 0 1 - - storm gale, hour 1: there's no usable forecast",
      "dunes: storms, line 9: level_m isn't a number from -20 to 20\n",
    ),
    ("--estimate", "2 East provisional 0 0 0 - 4.44 m estimated: forecast", ""),
  )

  with_tool(() => {
    result = run_coast(surveys, constants, storm_rows, options)
    expect result.exit_code == 1
    expect result.stderr == "{warning}dunes: storms, line 13: hour 2 is listed again\n"
    expect rows_of(result) == [
      "1 South unknown 0 0 1 - - storm gale, hour 2: there's no usable forecast",
      east,
      "3 North safe 0 0 0 - 3.11 m",
    ]
  })
}

test "a level that was forecast stands among waves that were filled" with scenarios {
  with_tool(() => {
    land = "40,3 50,7 60,7 70,3 75,2"
    result = run_coast(
      surveyed("Whole", land) + profile("Bluff", "30,2 {land}") + profile("Short", "0,0 {land}"),
      toes_at_3_m(["Whole", "Bluff", "Short"], coefficient: "1", loss_share: "1"),
      forecast("calm", "0,0,1,8 1,0,1,8")
        + forecast("tide", "0,0,1,8 1,-0.5,, 2,9,, 3,0,, 4,0,, 5,0,, 6,0,1,8"),
      "--estimate --runs",
    )
    expect (result.exit_code, result.stderr) == (1, "")
    expect result.stdout.lines()[1..] == [
      "Whole,calm,held,,,7.00,0.000000,0.000000,0.000000,,",
      "Whole,tide,overtopped,2,2,3.00,80.000000,0.000000,80.000000,,forecast",
      "Bluff,calm,unknown,,,,,,,the survey doesn't start below mean sea level,",
      "Bluff,tide,unknown,,,,,,,the survey doesn't start below mean sea level,",
      "Short,calm,provisional,,,7.00,0.000000,0.000000,0.000000,,bed",
      "Short,tide,overtopped,2,2,3.00,80.000000,0.000000,80.000000,,bed and forecast",
    ]
  })
}

// The bulletin leaves out a storm as mild as this one.
test "a fill in a mild storm makes a stretch provisional, among many worse" with scenarios {
  var rows = ""
  for i in 0..200 { rows.add("s{i},,0,1.5,5,12\n") }

  with_tool(() => {
    result = run_coast(
      surveyed("a", tall_dune),
      toes_at_3_m(["a"]),
      rows + "mild,,0,0,1,8\nmild,,2,0,1,8\n",
      "--estimate",
    )
    expect result.exit_code == 0
    expect rows_of(result) == ["1 a provisional 0 0 0 - 3.11 m estimated: forecast"]
  })
}
