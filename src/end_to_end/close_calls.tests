// Dunes that hold, but wouldn't with a quarter more sand gone.
import server/scenarios { CommandResult }
import ./harness {
  forecast, profile, rows_of, run_coast, steady, surveyed, tall_dune, toes_at_3_m, too_far_note,
  with_tool,
}

const long_gale = steady("long", 29, "1.5,5,12")
const worn_dune = "40,3 45,6.2 53,6.2 57,3"

test "a dune that has lost 96% of its sand is close to failing, and isn't safe" with scenarios {
  with_tool(() => {
    surveys = surveyed("Wide", "40,3 45,6.2 75,6.2 79,3") + surveyed("Worn", worn_dune)
    expect run_coast(surveys, toes_at_3_m(["Wide", "Worn"], loss_share: "1"), long_gale)
      == CommandResult {
        exit_code: 0,
        stdout: """
          2 stretches in 1 storm: 0 overtopped, 0 unknown, 1 provisional, 1 safe

          rank  stretch  verdict      overtop  breach  unknown  earliest hour  clearance  note
             1  Worn     provisional        0       0        0              -     0.74 m  close to failing
             2  Wide     safe               0       0        0              -     2.31 m

          """,
      }
  })
}

test "a dune that steps of 25 cm would wash away isn't safe" with scenarios {
  with_tool(() => {
    result = run_coast(
      profile("A", "-500,-10 0,0 80,3 85,6.2 95,6.2 101,3"),
      toes_at_3_m(["A"], loss_share: each("1", "0.2")),
      steady("s", 48, "2,5,12"),
    )
    expect rows_of(result)[0].starts_with("1 A provisional 0 0 0 - ")
  })
}

test "a close call ranks with the estimates, and is noted before them" with scenarios {
  with_tool(() => {
    result = run_coast(
      surveyed("Enough", "40,3 45,6.2 56.25,6.2 60.25,3")
        + surveyed("Not enough", "40,3 45,6.2 55.5,6.2 59.5,3")
        + surveyed("Shoulder", "40,3 42,4.5 69,4.5 70,3.8 100,3.8 102,3")
        + profile("Short", "-200,-4 -60,-1.8 0,0 40,3 45,6.203 56.5,6.203 60.5,3"),
      toes_at_3_m(["Enough", "Not enough", "Shoulder", "Short"], loss_share: "1"),
      "calm,,0,0,0.5,6\n" + long_gale,
      "--estimate",
    )
    expect result.exit_code == 0
    expect result.stdout.lines()[0]
      == "4 stretches in 2 storms: 0 overtopped, 0 unknown, 3 provisional, 1 safe"
    expect rows_of(result) == [
      "1 Shoulder provisional 0 0 0 - 0.61 m close to failing",
      "2 Short provisional 0 0 0 - 2.25 m close to failing; estimated: bed",
      "3 Not enough provisional 0 0 0 - 2.31 m close to failing",
      "4 Enough safe 0 0 0 - 2.31 m",
    ]
  })
}

test "an overtopped or unknown stretch has no note of a close call" with scenarios {
  with_tool(() => {
    result = run_coast(
      surveyed("Worn", worn_dune) + surveyed("Tall worn", "40,3 44,11 46.5,11 48.5,3"),
      toes_at_3_m(["Worn", "Tall worn"], loss_share: "1"),
      long_gale + "surge,,0,4,5,12\nbroken,,0,0,0.5,6\nbroken,,1,,0.5,6\n",
    )
    gap = "storm broken, hour 1: there's no usable forecast"
    expect result.exit_code == 1
    expect result.stdout.lines()[0] == "2 stretches in 3 storms: 1 overtopped, 1 unknown, 0 safe"
    expect rows_of(result)
      == ["1 Worn overtopped 1 0 1 0 - {gap}", "2 Tall worn unknown 0 0 1 - - {gap}"]
  })
}

// Still water 1 m above the toe takes 1.6 of the dune's 60 cubic meters an hour. It's breached
// once over 48.75 have gone, which is a quarter more than 39.
test "--runs calls a run close only if it held to the end" with scenarios {
  (options, estimated) = each(("", ""), ("--estimate", ","))
  with_tool(() => {
    result = run_coast(
      surveyed("a", "40,3 50,6 80,3"),
      toes_at_3_m(["a"], coefficient: "0.001", loss_share: "1"),
      steady("far", 24, "4,0,9")
        + steady("close", 25, "4,0,9")
        + steady("cut", 25, "4,0,9")
        + "cut,,25,,0,9\n"
        + steady("over", 31, "4,0,9"),
      "--runs {options}",
    )
    expect result.exit_code == 1
    expect result.stderr == "dunes: storms, line 76: level_m isn't a number from -20 to 20\n"
    expect result.stdout.lines()[1..] == [
      "a,far,held,,,5.08,38.400000,0.000000,38.400000,{estimated}",
      "a,close,provisional,,,5.00,40.000000,0.000000,40.000000,close to failing{estimated}",
      "a,cut,unknown,,,5.00,40.000000,0.000000,40.000000,hour 25: there's no usable forecast{estimated}",
      "a,over,overtopped,30,30,4.44,49.600000,0.000000,49.600000,{estimated}",
    ]
  })
}

test "a zone's --runs shows a close call and an estimate side by side" with scenarios {
  (pier, dune) = (`"Pier, old"`, "40,3 50,6 80,3")
  with_tool(() => {
    result = run_coast(
      surveyed("Inland", "40,2.5 48,2.9 66,2 290,2 298,5 316,2")
        + profile(pier, "-200,-4 0,0 {dune}")
        + surveyed("South", tall_dune)
        + surveyed("Marram", dune),
      toes_at_3_m(["Inlet", "Marram", pier, "Inland"], "n", coefficient: "0.001", loss_share: "1")
        + toes_at_3_m(["South"], "s", coefficient: "0.001", loss_share: "1"),
      steady("whole", 25, "4,0,9", zone: "n")
        + forecast("sparse", List.filled_by(9, i => "{3 * i},4,0,9").join(" "), zone: "n")
        + forecast("calm", "0,0,0,9", zone: "n"),
      "--runs --estimate --zone n",
    )
    close = ",,5.00,40.000000,0.000000,40.000000,close to failing"
    whole = ",,6.00,0.000000,0.000000,0.000000,"
    expect result.exit_code == 1
    expect result.stdout.lines()[1..] == [
      "Inland,whole,unknown,,,,,,,{too_far_note},",
      "Inland,sparse,unknown,,,,,,,{too_far_note},",
      "Inland,calm,unknown,,,,,,,{too_far_note},",
      "{pier},whole,provisional,{close},bed",
      "{pier},sparse,provisional,{close},bed and forecast",
      "{pier},calm,provisional,{whole},bed",
      "Marram,whole,provisional,{close},",
      "Marram,sparse,provisional,{close},forecast",
      "Marram,calm,held,{whole},",
      "Inlet,whole,unknown,,,,,,,it has no surveyed profile,",
      "Inlet,sparse,unknown,,,,,,,it has no surveyed profile,",
      "Inlet,calm,unknown,,,,,,,it has no surveyed profile,",
    ]
  })
}
