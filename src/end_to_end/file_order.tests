// The order of `--runs`, and of stretches that tie in the bulletin.
import random
import server/scenarios
import ./harness {
  dune_up_to, profile, rows_of, run_coast, run_storms, surveyed, tall_dune, toes_at_3_m, with_tool,
}

test "unknown stretches are in the files' order, whatever made them unknown" with scenarios {
  with_tool(() => {
    result = run_coast(
      profile("North", "-60,-1.8 0, 52,7")
        + surveyed("Middle", tall_dune)
        + profile("South", "5,0.4 {tall_dune}")
        + surveyed("Spit", tall_dune),
      toes_at_3_m(["Inlet", "Spit", "South", "Middle", "North"]),
      "gale,,0,0,1,8\ngale,,2,0,1,8\n",
    )
    expect result.exit_code == 1
    expect rows_of(result) == [
      "1 North unknown 0 0 1 - - profiles, line 3: elevation_m isn't a number from -900 to 150",
      "2 Middle unknown 0 0 1 - - storm gale, hour 1: there's no usable forecast",
      "3 South unknown 0 0 1 - - the survey doesn't start below mean sea level",
      "4 Spit unknown 0 0 1 - - storm gale, hour 1: there's no usable forecast",
      "5 Inlet unknown 0 0 1 - - it has no surveyed profile",
    ]
  })
}

test "--runs lists the stretches that couldn't be used in their places" with scenarios {
  with_tool(() => {
    result = run_coast(
      profile("North", "5,0.4 {tall_dune}")
        + surveyed("Middle", tall_dune)
        + surveyed("Bluff", tall_dune)
        + surveyed("South", dune_up_to(6.9)),
      toes_at_3_m(["Inlet", "South", "Middle", "North"]),
      "calm,,0,0,1,8\nbreeze,,0,0.2,1.5,8\n",
      "--runs",
    )
    expect result.exit_code == 1
    expect result.stdout.lines()[1..] == [
      "North,calm,unknown,,,,,,,the survey doesn't start below mean sea level",
      "North,breeze,unknown,,,,,,,the survey doesn't start below mean sea level",
      "Middle,calm,held,,,7.00,0.000000,0.000000,0.000000,",
      "Middle,breeze,held,,,7.00,0.000000,0.000000,0.000000,",
      "Bluff,calm,unknown,,,,,,,it has no erosion constants",
      "Bluff,breeze,unknown,,,,,,,it has no erosion constants",
      "South,calm,held,,,6.90,0.000000,0.000000,0.000000,",
      "South,breeze,held,,,6.90,0.000000,0.000000,0.000000,",
      "Inlet,calm,unknown,,,,,,,it has no surveyed profile",
      "Inlet,breeze,unknown,,,,,,,it has no surveyed profile",
    ]
  })
}

// What the files may say of a stretch: its survey behind the shoreline, and its rows of constants.
// Zone n is calm, zone s is flooded, and zone w has no forecast.
table Listing      | verdict: Str | land: Str?       | constants: Str {
  sound            | "safe"       | "40,3 52,7 80,2" | "n,3,0,0"
  flooded          | "overtopped" | "40,3 52,7 80,2" | "s,3,0,0"
  no_forecast      | "unknown"    | "40,3 52,7 80,2" | "w,3,0,0"
  blank_elevation  | "unknown"    | "40,3 52, 80,2"  | "n,3,0,0"
  no_dune          | "unknown"    | "40,2"           | "n,3,0,0"
  blank_constant   | "unknown"    | "40,3 52,7 80,2" | "n,3,,0"
  listed_twice     | "unknown"    | "40,3 52,7 80,2" | "n,3,0,0 n,3,0,0"
  no_constants     | "unknown"    | "40,3 52,7 80,2" | ""
  no_profile       | "unknown"    | none             | "n,3,0,0"
  no_profile_twice | "unknown"    | none             | "n,3,0,0 n,3,0,0"
}

type Listings = List<Listing> where 1 <= it.size <= 30

// Stretches with the same verdict all tie here. Each file has its own order, and mixes their rows.
test "--runs, and stretches that tie, are in the order that the files first name them" (
  listings: Listings,
  seed: u32,
) with scenarios {
  var rng = random.new(seed), profile_rows = "", erosion_rows = List<Text>()
  var numbers = List.filled_by(listings.size, i => i)
  rng.shuffle(edit numbers)
  for i in numbers {
    if listings[i].land is not none { profile_rows.add("{i},-1000,-12\n") }
  }

  for i, listing in listings {
    if listing.land is some(land) { profile_rows.add(surveyed("{i}", land)) }
    for cells in listing.constants.words() { erosion_rows.push("{i},{cells}") }
  }

  rng.shuffle(edit erosion_rows)
  var named = List<Int>()
  for row in profile_rows.lines() + erosion_rows.map(row => row[..]) {
    named.push_unique(row.cut(',').0.to_int() else panic("a name is a number"))
  }

  expected = ["overtopped", "unknown", "safe"].flat_map(verdict => {
    named.filter(i => listings[i].verdict == verdict).map(i => "{i} {verdict}")
  })

  with_tool(() => {
    storm_rows = "x,n,0,0,1,8\nx,s,0,8,1,8\n"
    listed = rows_of(run_coast(profile_rows, erosion_rows.join("\n"), storm_rows))
    expect listed.map(row => row.words().list()[1..3].join(" ")) == expected

    runs = run_storms(storm_rows, "--runs").stdout
    expect runs.lines()[1..].map(row => row.cut(',').0.to_int() else -1) == named
  })
}
