// dunes PROFILES EROSION STORMS [--runs] [--estimate] [--zone NAME]
//
// Only this module prints, and only it and input.stet read files.
import cli
import cores
import io
import system
import ./bulletin { Bulletin }
import ./coast { Coast }
import ./ensemble
import ./forecasts { Drafts }
import ./input
import ./inquiry
import ./climate
import ./storm { Storm }
import ./run_log { Progress, RunLog }
import ./sheet { Unreadable }

// Ranks stretches of beach by how many storms overtop their dunes.
data Options {
  profiles: cli.File,  // CSV of stretch, distance_m, elevation_m
  erosion: cli.File,   // CSV of stretch, toe_m, coefficient, loss_share, and optionally zone
  storms: cli.File,    // CSV of storm, hour, level_m, height_m, period_s, and optionally zone
  runs: Bool,          // print each run and its sand as CSV, in place of the bulletin
  estimate: Bool,      // extend short surveys and fill gaps in forecasts, for a provisional answer
  zone: Text?,         // list only this zone's stretches, and warn only of its forecast
}

Options is cli.Cli {
  profiles as "PROFILES", erosion as "EROSION", storms as "STORMS", zone as "--zone NAME"
}

const exit_incomplete: u8 = 1
const exit_bad_input: u8 = 2
const exit_output_lost: u8 = 3

data Stop { exit_code: u8, message: Text }

// Says which file a failure is about.
fn reading<T: Owned>(file: cli.File, read: fn(Path) -> T fails Unreadable | io.Error) -> T {
  read(file.path()) catch e {
    message = match e {
      io.Error(problem) => problem.unquoted()
      Unreadable(fault) => "{file.path()}: {fault.message}"
    }

    fail Stop { exit_code: exit_bad_input, message }
  }
}

fn read_coast(options: Options) -> Coast {
  surveys = reading(options.profiles, path => {
    input.read(path, coast.profiles_layout, Map<Text, coast.Survey>(), coast.add_profiles)
  })

  erosions = reading(options.erosion, path => coast.read_erosion(io.read_text(path)))
  if options.zone is some(zone) and not coast.has_zone(erosions, zone) {
    fail Stop { exit_code: exit_bad_input, message: "there are no stretches in zone \"{zone}\"" }
  }

  Coast.new(surveys, erosions, may_extend: options.estimate, only_zone: options.zone)
}

fn run(options: Options) -> u8 {
  shore = read_coast(options)
  if shore.stretches.is_empty() and shore.unusable.is_empty() {
    fail Stop { exit_code: exit_bad_input, message: "there are no stretches" }
  }

  forecast = reading(options.storms, path => {
    empty = Drafts.new(may_fill: options.estimate, only_zone: options.zone)
    input.read(path, forecasts.layout, empty, Drafts.add).finish()
  })

  for warning in forecast.warnings { io.print_error("dunes: storms, {warning}") }

  is_complete = if options.runs {
    print_runs(shore, forecast.storms, options.estimate)
  } else {
    print_bulletin(shore, forecast.storms, options.estimate, options.zone)
  }

  if is_complete { 0 } else { exit_incomplete }
}

fn print(bytes: [u8]) { print_pieces(add => add(bytes)) }

fn print_pieces(write: fn(fn([u8]) fails io.Error) fails io.Error) {
  io.with_stdout(write) catch e {
    fail Stop { exit_code: exit_output_lost, message: "the output is incomplete: {e}" }
  }
}

// This and `print_runs` return whether every storm was run to its end on every stretch.
fn print_bulletin(shore: Coast, storms: [Storm], may_estimate: Bool, only_zone: Str?) -> Bool {
  report = Bulletin.new(shore, storms, inquiry.find_all(shore.stretches, storms))
  print(report.text(may_estimate, only_zone))
  report.is_complete()
}

// Each batch is printed while the next ones are run, so only a few are in memory.
fn print_runs(shore: Coast, storms: [Storm], may_estimate: Bool) -> Bool {
  climates = climate.by_zone(shore.stretches, storms)
  log = RunLog.new(storms, may_estimate)
  print(log.header())
  var done = cores.fold(
    ensemble.batches(shore.stretches, storms.size),
    :in_order,
    Progress.new(),
    batch => log.page(batch, storms, ensemble.run_batch(batch, storms, climates)),
    (edit progress, take page) => print_pieces(
      add => log.write_page(shore, page, edit progress, add)
    ),
  )

  print_pieces(add => log.write_rest(shore, edit done, add))
  done.is_complete
}

fn main() -> u8 {
  options = cli.read<Options>("dunes") catch e { return cli.report(e) }
  run(options) catch stop {
    io.report(stop.exit_code, "dunes: {system.unquoted_line(stop.message)}")
  }
}
