// Reading the files: bad numbers, columns' names, long files, and files that change meanwhile.
import random
import sim
import server/scenarios { CommandResult, run_command, write_file }
import ./harness {
  gale, profiles_header, rows_of, run_coast, run_storms, storms_header, surveyed, tall_dune,
  toes_at_3_m, twin_erosion, twin_profiles, with_tool,
}

test "input that can't be used at all gives no bulletin" with scenarios {
  with_tool(() => {
    expect run_command("profiles erosion storms")
      == CommandResult { exit_code: 2, stderr: "dunes: storms: no such file or folder\n" }
    expect run_storms("")
      == CommandResult { exit_code: 2, stderr: "dunes: storms: there are no storms\n" }
    expect run_command("erosion profiles storms") == CommandResult {
      exit_code: 2,
      stderr: "dunes: erosion: there's no column named distance_m\n",
    }

    expect run_coast("", "", "x,n,0,1,0,9\n")
      == CommandResult { exit_code: 2, stderr: "dunes: there are no stretches\n" }
  })
}

test "a mark for a missing elevation leaves its stretch unknown" with scenarios {
  with_tool(() => {
    result = run_coast(
      surveyed("Crest", "40,3 52,99 60,6.8 80,2.5")
        + surveyed("Written", "40,3 52,99.90 60,6.8 80,2.5")
        + surveyed("Hole", tall_dune).replace("-7.5", "-99.99")
        + surveyed("Real", tall_dune).replace("-900,-11", "-999,-12"),
      toes_at_3_m(["Crest", "Written", "Hole", "Real"]),
      gale,
    )
    expect result.exit_code == 1
    expect rows_of(result) == [
      "1 Crest unknown 0 0 1 - - profiles, line 8: elevation_m is a mark for a missing value",
      "2 Written unknown 0 0 1 - - profiles, line 17: elevation_m is a mark for a missing value",
      "3 Hole unknown 0 0 1 - - profiles, line 21: elevation_m is a mark for a missing value",
      "4 Real safe 0 0 0 - 3.11 m",
    ]
  })
}

const north_and_south =
  surveyed("North", "40,3 48,5.6 66,2.5") + surveyed("South", "40,3 48,5.6 66,2.5")

test "a column headed Zone keeps a stretch from being safe on another zone's forecast"
    with scenarios {
  with_tool(() => {
    write_file("profiles", profiles_header + north_and_south)
    constants = toes_at_3_m(["North"], zone: each("n", "S")) + toes_at_3_m(["South"], zone: "s")
    write_file("erosion", "stretch,Zone,toe_m,coefficient,loss_share\n" + constants)
    write_file("storms", "storm,Zone,hour,level_m,height_m,period_s\ngale,s,0,0,1,8\n")
    result = run_command("profiles erosion storms")
    expect result.exit_code == 1
    expect rows_of(result) == [
      "1 North unknown 0 0 1 - - storm gale, hour 0: there's no usable forecast",
      "2 South safe 0 0 0 - 4.86 m",
    ]
  })
}

test "two columns that differ only in capitals give no bulletin" with scenarios {
  with_tool(() => {
    write_file("profiles", "STRETCH,Distance_m,Elevation_M\n" + north_and_south)
    constants = "North,n,s,3,0.0014,0.2\nSouth,s,s,3,0.0014,0.2\n"
    write_file("erosion", "stretch,Zone,zone,toe_m,coefficient,loss_share\n" + constants)
    result = run_storms("gale,s,0,0,1,8\n")
    expect (result.exit_code, result.stdout) == (2, "")
    expect result.stderr.starts_with("dunes: erosion: two columns have the same name")
  })
}

// The blank lines put each file's rows in a later piece than its header, which has another reader.
test "capitals in any column's name, in any of the files, change nothing" (seed: u32)
    with scenarios {
  var rng = random.new(seed)
  gap = "\n".repeat([0, 40_000][rng.below(2)])
  files = [
    ("profiles", twin_profiles + "\n"),
    ("erosion", twin_erosion + "\n"),
    ("storms", storms_header + "x,n,0,1,0,9\nx,s,0,7,0,9\n"),
  ]

  with_tool(() => {
    for (name, text) in files {
      (header, rows) = text.cut('\n')
      chance = [0.0, 0.1, 1.0][rng.below(3)]
      letters = header.chars.map(c => if rng.chance(chance) { "{c}".upper_ascii() } else { "{c}" })
      write_file(name, "{letters.join("")}\n{gap}{rows else ""}")
    }

    result = run_command("profiles erosion storms")
    expect (result.exit_code, result.stderr) == (0, "")
    expect rows_of(result) == ["1 b overtopped 1 1 0 0 -", "2 a safe 0 0 0 - 5.00 m"]
  })
}

test "a file of many pieces is read to its end, and its faults have their lines" with scenarios {
  var rows = ""
  for i in 0..1500 {
    rows.add("a storm with a long name {i},n,0,1,0,9\na storm with a long name {i},s,0,1,0,9\n")
  }

  with_tool(() => {
    result = run_storms(
      rows + "a storm with a long name 0,s,1,7,0,9\n\"a storm with a long name 0\",n,1,,0,9"
    )
    expect result.stderr == "dunes: storms, line 3003: level_m isn't a number from -20 to 20\n"
    expect result.stdout.starts_with("2 stretches in 1,500 storms: 1 overtopped, 1 unknown, 0 safe")

    expect run_storms(rows + ",n,0,1,0,9\n")
      == CommandResult { exit_code: 2, stderr: "dunes: storms: line 3002: the storm has no name\n" }

    write_file("storms", concat([storms_header, ",n,0,1,0,9\n", rows, [0xff]]))
    expect run_command("profiles erosion storms")
      == CommandResult { exit_code: 2, stderr: "dunes: storms: it isn't UTF-8 text\n" }
  })
}

// The old rows and the new ones' tail would make a sound forecast, in which both dunes are safe.
test "a forecast that's rewritten during a run is never part old and part new" with scenarios {
  with_tool(() => {
    old_rows = "x,n,0,1,0,9\nx,s,0,1,0,9\n"
    new_rows = "x,n,0,7,0,9\nx,s,0,1,0,9\ny,n,0,2,0,9\ny,s,0,2,0,9\n"
    (after, before) = (run_storms(new_rows), run_storms(old_rows))
    operation = each(1..=30)
    (result, rewrite) = sim.pause_at_file_operation(
      operation,
      1m,
      () => run_command("profiles erosion storms"),
      _ => write_file("storms", storms_header + new_rows),
    )

    if operation == 30 { expect rewrite is none }  // So no operation was left out.
    expect result == if rewrite is none { before } else { after }
  })
}

// Half a row would be the end of the run, so the file is the last that the program looks at.
test "any of the files that's finished while it's being read is read again" with scenarios {
  with_tool(() => {
    storm_rows = "x,n,0,1,0,9\nx,s,0,7,0,9\n"
    expected = run_storms(storm_rows)
    (name, whole) = each(
      ("profiles", twin_profiles),
      ("erosion", twin_erosion),
      ("storms", storms_header + storm_rows),
    )

    write_file(name, whole.cut_last(',').0)
    operation = each(1..=30)
    (result, rewrite) = sim.pause_at_file_operation(
      operation,
      1m,
      () => run_command("profiles erosion storms"),
      _ => write_file(name, whole),
    )

    if operation == 30 { expect rewrite is none }  // So no operation was left out.
    expect if rewrite is none { result.exit_code == 2 } else { result == expected }
  })
}
