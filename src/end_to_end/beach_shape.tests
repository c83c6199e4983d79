// The shoreline and the grid that a survey gives its beach.
import server/scenarios
import ./harness { profile, rows_of, run_coast, surveyed, tall_dune, toes_at_3_m, with_tool }

test "a runnel 1 cm below mean sea level moves the shoreline, and changes the verdict"
    with scenarios {
  dune = "40,3 52,5.405 60,5.2 80,2.5"
  with_tool(() => {
    result = run_coast(
      surveyed("Level", "20,2 30,0 {dune}") + surveyed("Under", "20,2 30,-0.01 {dune}"),
      toes_at_3_m(["Level", "Under"]),
      "swell,,0,1,3,10\n",
    )
    expect result.exit_code == 0
    expect rows_of(result) == ["1 Under overtopped 1 0 0 0 -", "2 Level safe 0 0 0 - 2.84 m"]
  })
}

// The first of each pair gets the coarse grid, and the second doesn't.
test "beaches on either side of the coarse grid's limits keep their clearances" with scenarios {
  with_tool(() => {
    result = run_coast(
      surveyed("Starts at 11", "40,3 52,7.001 80,2.5")
        + surveyed("Starts deeper", "40,3 52,7.105 80,2.5").replace("-900,-11", "-900,-11.01")
        + surveyed("Toe at 4", "50,4 62,7.196 90,2.5")
        + surveyed("Toe higher", "50,4.01 62,7.302 90,2.5")
        + surveyed("Flat even", "75,3 87,7.401 115,2.5")
        + surveyed("Flat stepped", "30,1 32,2 75,3 87,7.498 115,2.5"),
      toes_at_3_m(["Starts at 11", "Starts deeper"], coefficient: "0", loss_share: "0")
        + "Toe at 4,,4,0,0\nToe higher,,4.01,0,0\n"
        + toes_at_3_m(["Flat even", "Flat stepped"], coefficient: "0", loss_share: "0"),
      "gale,,0,1.5,6,9\n",
    )
    expect result.exit_code == 0
    expect rows_of(result) == [
      "1 Starts at 11 safe 0 0 0 - 3.64 m",
      "2 Starts deeper safe 0 0 0 - 3.74 m",
      "3 Toe at 4 safe 0 0 0 - 3.76 m",
      "4 Toe higher safe 0 0 0 - 3.86 m",
      "5 Flat even safe 0 0 0 - 4.44 m",
      "6 Flat stepped safe 0 0 0 - 4.50 m",
    ]
  })
}

// A survey with a point every 0.5 m for 100 m, each in turn below and above an even bed.
fn rippled(name: Str, ripple: F64) -> Text {
  dense = List.filled_by(200, i => {
    distance = -120.0 + F64(i) / 2.0
    bed = -2.0 + (distance + 40.0) * if distance < -40.0 { 0.02 } else { 0.05 }
    "{distance},{(if i % 2 == 0 { bed - ripple } else { bed + ripple }).to_fixed(3)}"
  })

  profile(name, "-600,-13.2 {dense.join(" ")} 0,0 {tall_dune}")
}

test "ripples in a dense survey's bed leave the clearance as it is on an even one" with scenarios {
  with_tool(() => {
    result = run_coast(
      rippled("Rippled", 0.15) + rippled("Even", 0.0),
      toes_at_3_m(["Rippled", "Even"], coefficient: "0", loss_share: "0"),
      "gale,,0,1.5,5,12\n",
    )
    expect result.exit_code == 0
    expect rows_of(result) == ["1 Rippled safe 0 0 0 - 3.05 m", "2 Even safe 0 0 0 - 3.05 m"]
  })
}
