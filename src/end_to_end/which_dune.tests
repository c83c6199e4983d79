// Which ground is the dune, and when there's none.
import server/scenarios
import ./harness {
  gale, profile, rows_of, run_coast, surveyed, tall_dune, toes_at_3_m, too_far_note, with_tool,
}

test "a ripple in front of a sound dune leaves it safe" with scenarios {
  with_tool(() => {
    rippled = surveyed("Rippled", "{each("36,3.05 38,2.95", "")} {tall_dune}")
    low = surveyed("Low", "40,3 44,3.8 52,2.5")
    result = run_coast(rippled + low, toes_at_3_m(["Rippled", "Low"]), gale)
    expect result.exit_code == 0
    expect rows_of(result) == ["1 Low overtopped 1 1 0 0 -", "2 Rippled safe 0 0 0 - 3.11 m"]
  })
}

test "none of the ripples' sand is the dune's" with scenarios {
  with_tool(() => {
    result = run_coast(
      surveyed(
        "Rippled",
        "30,2.9 31,3.1 32,2.92 33,3.04 34,3 35,3.3 37,2.8 40,3 50,7 60,7 70,3 75,2",
      ),
      toes_at_3_m(["Rippled"], coefficient: "1", loss_share: "1"),
      "calm,,0,0,1,8\nsurge,,0,0,1,8\nsurge,,1,3,6,13\n",
      "--runs",
    )
    expect result.exit_code == 0
    expect result.stdout.lines()[1..] == [
      "Rippled,calm,held,,,7.00,0.000000,0.000000,0.000000,",
      "Rippled,surge,overtopped,1,1,3.00,80.000000,0.000000,80.000000,",
    ]
  })
}

test "a rise of half a meter is the dune, and a lower one isn't" with scenarios {
  with_tool(() => {
    under = surveyed("Under", "34,3 36,3.49 38,2.9 {tall_dune}")
    half = surveyed("Half", "34,3 36,3.5 38,2.9 {tall_dune}")
    result = run_coast(under + half, toes_at_3_m(["Under", "Half"]), gale)
    expect result.exit_code == 0
    expect rows_of(result) == ["1 Half overtopped 1 1 0 0 -", "2 Under safe 0 0 0 - 3.11 m"]
  })
}

test "a dune may begin 50 m behind the first rise, and no further" with scenarios {
  with_tool(() => {
    at_50 = surveyed("At 50", "40,3 42,3.2 44,2.75 90,3 102,7 110,6.8 130,2.5")
    at_51 = surveyed("At 51", "40,3 42,3.2 44,2.75 91,3 103,7 111,6.8 131,2.5")
    result = run_coast(at_50 + at_51, toes_at_3_m(["At 50", "At 51"]), gale)
    expect result.exit_code == 0
    expect rows_of(result) == ["1 At 51 overtopped 1 1 0 0 -", "2 At 50 safe 0 0 0 - 3.79 m"]
  })
}

test "with no high rise near the first, the first is the dune" with scenarios {
  with_tool(() => {
    two_low = surveyed("Two low", "40,3 42,3.2 44,2.9 48,3.4 52,2.5")
    far_hill = surveyed("Far hill", "40,3 44,3.4 50,2 400,2 450,12")
    result = run_coast(
      two_low + far_hill,
      toes_at_3_m(["Two low", "Far hill"]),
      "calm,,0,0,1,8\ncalm,,1,0,1,8\n",
    )
    expect result.exit_code == 0
    expect rows_of(result) == ["1 Two low safe 0 0 0 - 2.46 m", "2 Far hill safe 0 0 0 - 2.66 m"]
  })
}

test "a hill 2 km behind a low dune gives no protection" with scenarios {
  with_tool(() => {
    lowland = surveyed("Lowland", "40,3 50,4 60,3.1 2060,3.1 2200,40")
    result = run_coast(lowland, toes_at_3_m(["Lowland"]), "surge,,0,0,1,8\nsurge,,1,5,3,10\n")
    expect result.exit_code == 0
    expect rows_of(result) == ["1 Lowland overtopped 1 1 0 1 -"]
  })
}

test "a dune's crest and sand reach 100 m behind its toe, and no further" with scenarios {
  (land, crest, volume) = each(
    ("240,7 260,2", "5.00", "100.000000"),
    ("50,4 130,4 140,6 150,2", "6.00", "105.000000"),
    ("50,4 140,4 141,9 150,2", "4.00", "95.000000"),
    ("50,7 60,7 70,3 75,2", "7.00", "80.000000"),
  )

  with_tool(() => {
    storm_rows = "calm,,0,0,1,8\nsurge,,0,3,6,13\n"
    result = run_coast(
      surveyed("a", "40,3 {land}"),
      toes_at_3_m(["a"], coefficient: "1", loss_share: "1"),
      storm_rows,
      "--runs",
    )
    expect result.exit_code == 0
    expect result.stdout.lines()[1..] == [
      "a,calm,held,,,{crest},0.000000,0.000000,0.000000,",
      "a,surge,overtopped,0,0,3.00,{volume},0.000000,{volume},",
    ]
  })
}

test "a dune that's no higher than its toe isn't made safe by a hill 2 km inland" with scenarios {
  with_tool(() => {
    result = run_coast(
      surveyed("Flattened", "40,2.5 48,3 66,2 2000,2 2080,40")
        + surveyed("Just over", "40,2.5 48,3.01 66,2 2000,2 2080,40")
        + surveyed("No hill", "40,2.5 48,2.9 66,2"),
      toes_at_3_m(["Flattened", "Just over", "No hill"]),
      "surge,,0,5,5,12\n",
      each("", "--estimate"),
    )
    expect result.exit_code == 1
    expect rows_of(result) == [
      "1 Just over overtopped 1 1 0 0 -",
      "2 Flattened unknown 0 0 1 - - {too_far_note}",
      "3 No hill unknown 0 0 1 - - the survey never rises above the dune's toe",
    ]
  })
}

test "a toe may be 150 m behind where the ground first gets half as high, and no further"
    with scenarios {
  with_tool(() => {
    result = run_coast(
      surveyed("At 150", "10,1 30,2 170,3 182,7 210,2.5")
        + surveyed("Past 150", "10,1 30,2 170.01,3 182.01,7 210.01,2.5")
        + surveyed("Road", "40,2.5 48,2.9 66,2 290,2 298,5 308,5 316,2")
        + surveyed("Lagoon", "40,2.9 70,-1 400,-1 450,3 462,7 490,2.5")
        + surveyed("Low flat", "20,1.49 400,1.49 430,3 442,7 470,2.5")
        + surveyed("Ripple", "20,1.5 150,3.1 152,2.9 175,3 187,7 215,2.5")
        + profile("Dry at 150", "0,1.5 150,3 162,7 190,2.5")
        + profile("Dry past 150", "0,1.5 151,3 163,7 191,2.5"),
      toes_at_3_m(["At 150", "Past 150", "Road", "Lagoon", "Low flat", "Ripple"])
        + toes_at_3_m(["Dry at 150", "Dry past 150"]),
      "calm,,0,0,0.5,6\n",
      "--runs --estimate",
    )
    (whole, refused) = (",,7.00,0.000000,0.000000,0.000000,", "unknown,,,,,,,{too_far_note},")
    expect result.exit_code == 1
    expect result.stdout.lines()[1..] == [
      "At 150,calm,held,{whole},",
      "Past 150,calm,{refused}",
      "Road,calm,{refused}",
      "Lagoon,calm,{refused}",
      "Low flat,calm,held,{whole},",
      "Ripple,calm,{refused}",
      "Dry at 150,calm,provisional,{whole},bed",
      "Dry past 150,calm,{refused}",
    ]
  })
}

// Distances have to increase, so a sheer face is written with a tiny step.
test "a dune with next to no sand is breached when waves strike it" with scenarios {
  with_tool(() => {
    sheer = surveyed("Sheer", "40,3 {each("40.001", "40.0000001")},9")
    result = run_coast(sheer, toes_at_3_m(["Sheer"]), gale)
    expect rows_of(result) == ["1 Sheer overtopped 1 1 0 0 -"]
  })
}
