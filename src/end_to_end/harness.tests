// The tests in this folder run the real main on a simulated machine. These are their helpers.
import server/scenarios { CommandResult, run_command, write_file }
import ../main

pub const profiles_header = "stretch,distance_m,elevation_m\n"
const erosion_header = "stretch,zone,toe_m,coefficient,loss_share\n"
pub const storms_header = "storm,zone,hour,level_m,height_m,period_s\n"

// Two like dunes in different zones, whose crests are at 6 m.
pub const twin_profiles = """
  stretch,distance_m,elevation_m
  a,0,-5
  a,160,3
  a,170,6
  a,200,3
  b,0,-5
  b,160,3
  b,170,6
  b,200,3
  """
pub const twin_erosion = """
  stretch,zone,toe_m,coefficient,loss_share
  a,n,3,0.001,0.2
  b,s,3,0.001,0.2
  """

// The machine starts with the twins' two files.
pub fn with_tool(scene: fn()) {
  scenarios.run(
    main.main,
    autostart: false,
    files: [("profiles", twin_profiles), ("erosion", twin_erosion)],
    scene,
  )
}

// Runs these storms on the coast that the machine has.
pub fn run_storms(rows: Str, options: Str = "") -> CommandResult {
  write_file("storms", storms_header + rows)
  run_command("profiles erosion storms {options}")
}

// Takes each file's rows, without its header.
pub fn run_coast(
  profile_rows: Str,
  erosion_rows: Str,
  storm_rows: Str,
  options: Str = "",
) -> CommandResult {
  write_file("profiles", profiles_header + profile_rows)
  write_file("erosion", erosion_header + erosion_rows)
  run_storms(storm_rows, options)
}

// The bulletin's rows, with single spaces.
pub fn rows_of(result: CommandResult) -> List<Text> {
  result.stdout.lines()[3..].map(line => line.words().list().join(" "))
}

pub const too_far_note = "there's no dune within 150 m of the beach"

// Rows of the profiles file. Each word of `points` is a distance and an elevation.
pub fn profile(name: Str, points: Str) -> Text {
  points.words().map(point => "{name},{point}\n").join("")
}

// The same, for a survey that runs over one sea bed to the shoreline at 0 m, and then over `land`.
pub fn surveyed(name: Str, land: Str) -> Text {
  profile(name, "-900,-11 -500,-7.5 -200,-4 -60,-1.8 0,0 {land}")
}

// The points of a dune that's about 40 m wide. Like the others here, it has its toe at 40,3.
pub fn dune_up_to(crest: F64) -> Text { "40,3 52,{crest} 60,{(crest - 0.2).to_fixed(1)} 80,2.5" }

pub const tall_dune = dune_up_to(7.0)
pub const low_dune = "40,3 44,3.6 64,3.6 68,2.5"
pub const dune_with_a_blank = "40,3 52,7 60, 80,2.5"

// Rows of the erosion file, one for each name.
pub fn toes_at_3_m(
  names: [Str],
  zone: Str = "",
  coefficient: Str = "0.0014",
  loss_share: Str = "0.2",
) -> Text {
  names.map(name => "{name},{zone},3,{coefficient},{loss_share}\n").join("")
}

// Rows of the storms file. Each word of `hours` is an hour, a level, a height and a period.
pub fn forecast(storm: Str, hours: Str, zone: Str = "") -> Text {
  hours.words().map(hour => "{storm},{zone},{hour}\n").join("")
}

// The same, for hours from 0 on that all have one sea.
pub fn steady(storm: Str, hours: Size, sea: Str, zone: Str = "") -> Text {
  List.filled_by(hours, hour => "{storm},{zone},{hour},{sea}\n").join("")
}

pub const gale = steady("gale", 3, "1.5,5,12")
