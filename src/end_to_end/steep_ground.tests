// Reefs and steep faces, where a grid with too few nodes would leave the water too low.
import server/scenarios
import ./harness { profile, rows_of, run_coast, too_far_note, with_tool }

const swell = "swell,,0,0.5,1,8\nswell,,1,0.5,6,14\n"
const steep_reef = "-1900,-40 -1015,-30 -985,-1 -20,-1 0,0 150,2"

// In steps of 25 cm, the water is 0.31 m over the crest.
test "a dune behind a steep reef is overtopped" with scenarios {
  with_tool(() => {
    reef = profile("Reef", "{steep_reef} 160,2.8 230,2.8 240,1")
    result = run_coast(reef, "Reef,,2,0.001,0.2\n", swell)
    expect result.exit_code == 0
    expect rows_of(result) == ["1 Reef overtopped 1 0 0 1 -"]
  })
}

test "behind any of three reefs, a crest 25 cm under the water is overtopped, and one above holds"
    with scenarios {
  (beach, toe, low, high) = each(
    (steep_reef, 150, "2.86", "3.36"),
    ("-2900,-30 -2050,-25 -2000,-1.5 -20,-1.5 0,0 160,2", 160, "2.70", "3.20"),
    ("-1500,-22 -1030,-20 -1000,-0.8 -997,-0.8 -990,-5 -30,-4 0,0 140,2", 140, "2.85", "3.35"),
  )

  with_tool(() => {
    surveys = [("Low", low), ("High", high)].map(((name, crest)) => {
      profile(name, "{beach} {toe + 10},{crest} {toe + 40},{crest} {toe + 50},1")
    })

    result =
      run_coast(surveys.join(""), "Low,,2,0,0\nHigh,,2,0,0\n", "swell,,0,0.5,6,14\n", "--runs")
    expect result.exit_code == 0
    expect result.stdout.lines()[1..] == [
      "Low,swell,overtopped,0,,{low},0.000000,0.000000,0.000000,",
      "High,swell,held,,,{high},0.000000,0.000000,0.000000,",
    ]
  })
}

test "a reef that's sheer, awash or dry still gives an answer" with scenarios {
  (face, top) = (each("-1015", "-985.001"), each("-0.5", "0.4", "0.99", "1.5"))
  with_tool(() => {
    reef = profile("Reef", "-1900,-40 {face},-30 -985,{top} -984,-3 0,0 150,2 160,9 240,1")
    result = run_coast(reef, "Reef,,2,0.001,0.2\n", swell)
    if top == "1.5" {  // That's over half as high as the toe, so the beach begins there.
      expect result.exit_code == 1
        and rows_of(result) == ["1 Reef unknown 0 0 1 - - {too_far_note}"]
    } else {
      expect result.exit_code == 0 and rows_of(result)[0].starts_with("1 Reef safe ")
    }
  })
}

// In steps of 25 cm, the water is 0.23 m over the crest.
test "a long swell overtops a dune behind a flat and a steep face" with scenarios {
  with_tool(() => {
    beach = "-833,-11.42 -246,-7.81 -16.7,0.03 41.7,0.01 59.7,1.71 60.5,2.5 107.2,3.75"
    result = run_coast(
      profile("Flats", "{beach} 115,6.18 150,6.18 160,3"),
      "Flats,,3.75,0.0014,0.2\n",
      "swell,,0,1.56,6.49,30\n",
    )
    expect result.exit_code == 0
    expect rows_of(result) == ["1 Flats overtopped 1 0 0 0 -"]
  })
}
