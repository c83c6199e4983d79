// The bulletin and `--runs` as a whole. end_to_end/ has a file for each other topic.
import server/scenarios { CommandResult, run_command, write_file }
import ./end_to_end/harness { rows_of, run_coast, run_storms, toes_at_3_m, twin_erosion, with_tool }

const profiles: [u8] = embed "../sample/profiles.csv"
const erosion: [u8] = embed "../sample/erosion.csv"
const storms: [u8] = embed "../sample/storms.csv"
const sample_bulletin: [u8] = embed "../sample/bulletin.txt"

test "the sample's bulletin" with scenarios {
  with_tool(() => {
    write_file("profiles", profiles)
    write_file("erosion", erosion)
    write_file("storms", storms)
    expect run_command("profiles erosion storms")
      == CommandResult { exit_code: 1, stdout: sample_bulletin.utf8_lossy() }
  })
}

test "a gap in a forecast is reported, and leaves its stretch unknown" with scenarios {
  with_tool(() => {
    result = run_storms("x,n,0,1,0,9\nx,s,0,,0,9\n")
    expect result.exit_code == 1
    expect result.stderr == "dunes: storms, line 3: level_m isn't a number from -20 to 20\n"
    expect rows_of(result)[0] == "1 b unknown 0 0 1 - - storm x, hour 0: there's no usable forecast"
  })
}

test "--runs lists every stretch and storm, with its sand" with scenarios {
  with_tool(() => {
    write_file("erosion", twin_erosion + "\nc,n,3,0.001,0.2\n")

    // Still water 1 m above the toe takes 4 * 0.001 * 1 * 1 * 400 cubic meters, by Larson's
    // formula.
    result = run_storms("x,n,0,4,0,9\nx,s,0,7,0,9\ny,n,0,1,0,9\n", "--runs")
    expect result.exit_code == 1
    expect result.stdout.lines()[1..] == [
      "a,x,held,,,6.00,1.600000,1.280000,0.320000,",
      "a,y,held,,,6.00,0.000000,0.000000,0.000000,",
      "b,x,overtopped,0,0,5.86,19.200000,15.360000,3.840000,",
      "b,y,unknown,,,6.00,0.000000,0.000000,0.000000,hour 0: there's no usable forecast",
      "c,x,unknown,,,,,,,it has no surveyed profile",
      "c,y,unknown,,,,,,,it has no surveyed profile",
    ]
  })
}

// With this many storms, each stretch is a batch of its own.
test "--runs exits with 1 if a run in any batch wasn't finished" with scenarios {
  var rows = ""
  for i in 0..2000 { rows.add("s{i},n,0,1,0,9\ns{i},s,0,1,0,9\n") }
  (last_rows, exit_code) = each(("", 0), ("x,n,0,1,0,9\n", 1), ("x,s,0,1,0,9\n", 1))

  with_tool(() => {
    expect run_storms(rows + last_rows, "--runs").exit_code == exit_code
  })
}

// What one hour may bring to a zone.
table Hourly | cells: Str? {
  calm       | "0,1,8"
  flood      | "7,1,8"
  blank      | ",1,8"
  ebb        | "-6,1,8"
  left_out   | none
}

type Storms = List<[Hourly; 3]> where 1 <= it.size <= 4

// Zone n is calm throughout, and zone s gets the generated hours.
test "the bulletin agrees with a count by hand" (generated: Storms) with scenarios {
  var rows = "", floods = List<Int>(), unknown = 0, has_gap = false
  for i, hours in generated {
    for hour, hourly in hours {
      rows.add("s{i},n,{hour},0,0,8\n")
      if hourly.cells is some(cells) { rows.add("s{i},s,{hour},{cells}\n") }
    }

    if hours.find_where(hourly => hourly != :calm) is some(hour) {
      if hours[hour] == :flood { floods.push(hour) } else { unknown += 1 }
    }

    if hours.any(hourly => hourly is not (:calm | :flood)) { has_gap = true }
  }

  verdict = if floods.size > 0 { "overtopped" } else if unknown > 0 { "unknown" } else { "safe" }
  earliest = floods.min().map(hour => "{hour}") else "-"
  with_tool(() => {
    result = run_storms(rows)
    expect result.exit_code == if has_gap { 1 } else { 0 }
    listed = rows_of(result)
    expect listed[0].starts_with("1 b {verdict} {floods.size} {floods.size} {unknown} {earliest} ")
    expect listed[1..] == ["2 a safe 0 0 0 - 6.00 m"]
  })
}

// With more storms than lanes, a clearance is known by the time that the mildest are looked at.
test "a gap in a mild storm's forecast leaves a stretch unknown, among many worse" with scenarios {
  var rows = ""
  for i in 0..each(100, 200) { rows.add("s{i},,0,1.5,3,10\n") }
  hour_one = each("", "mild,,1,,1,8\n", "mild,elsewhere,1,0,1,8\n")

  with_tool(() => {
    result = run_coast(
      "a,-800,-10\na,0,0\na,50,3\na,70,8\na,100,2\n",
      toes_at_3_m(["a"], coefficient: "0.001"),
      rows + "mild,,0,0,1,8\n{hour_one}mild,,2,0,1,8\n",
    )
    expect result.exit_code == 1
    expect rows_of(result)
      == ["1 a unknown 0 0 1 - - storm mild, hour 1: there's no usable forecast"]
  })
}
