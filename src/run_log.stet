// Each storm's run on each stretch, as CSV, with the account of its sand. Stretches are listed in
// the files' order, whether or not they could be used.
import csv
import io
import ./coast { Coast, Unusable }
import ./dune { Dune }
import ./estimate { Estimate }
import ./outcome { Outcome }
import ./run { Hour, Run, are_all_over }
import ./sand { Sand }
import ./storm { Storm }
import ./stretch { Stretch }

const columns = "stretch,storm,result,overtopped_hour,breached_hour,crest_m,removed_m3,deposited_m3,lost_m3,problem"

const usual_row_size = 64

pub type RunLog {
  storm_cells: List<Text>,
  may_estimate: Bool,
  pub readonly storms: ProofOnly<List<Storm>>,
}

pub fn RunLog.new(storms: [Storm], may_estimate: Bool) -> RunLog {
  claim identical(result.storms, storms)

  RunLog {
    storm_cells: storms.map(storm => cell(storm.name)),
    may_estimate,
    storms: proof_only(storms),
  }
}

pub fn RunLog.header(self) -> Text {
  columns + if @may_estimate { ",estimated\n" } else { "\n" }
}

// The rows of a few stretches, and whether all their runs got to the end.
pub type Page { sections: List<Section>, pub readonly is_complete: Bool }
data Section { stretch: Text, rows: List<u8> }

pub fn RunLog.page(self, stretches: [Stretch], storms: [Storm], runs: [List<Run>]) -> Page {
  proved require identical(storms, @storms) and are_all_over(runs, stretches, storms)

  claim result.is_complete == every row in runs {
    every each in row { each.is_complete() }
  }

  Page {
    sections: List.filled_by(stretches.size, i => @section(stretches[i], storms, runs[i])),
    is_complete: runs.all(row => row.all(run => run.is_complete())),
  }
}

// How far the writing has got, and whether every run so far got to its end.
pub type Progress { pub readonly is_complete: Bool = true, unusable_written: Size = 0 }

pub fn Progress.new() -> Progress { Progress {} }

// Takes the pages in order. Before each stretch go the unusable ones that the files name earlier.
pub fn RunLog.write_page(
  self,
  coast: Coast,
  page: Page,
  edit progress: Progress,
  add: fn([u8]) fails io.Error,
) {
  progress.is_complete = progress.is_complete and page.is_complete
  for section in page.sections {
    @write_unusable_before(coast, coast.position(section.stretch), edit progress, add)
    add(section.rows)
  }
}

// Writes the unusable stretches that come after the last page.
pub fn RunLog.write_rest(
  self,
  coast: Coast,
  edit progress: Progress,
  add: fn([u8]) fails io.Error,
) {
  @write_unusable_before(coast, coast.positions.size, edit progress, add)
}

// These rows are in no page, since any number of them could come between two usable stretches.
fn RunLog.write_unusable_before(
  self,
  coast: Coast,
  position: Size,
  edit progress: Progress,
  add: fn([u8]) fails io.Error,
) {
  for unusable in coast.unusable[progress.unusable_written..] {
    if coast.position(unusable.name) >= position { break }
    add(@unusable_rows(unusable))
    progress.unusable_written += 1
    progress.is_complete = false
  }
}

fn RunLog.section(self, stretch: Stretch, storms: [Storm], runs: [Run]) -> Section {
  var rows = List<u8>()
  rows.reserve(@storm_cells.size * usual_row_size)

  // Most rows have the surveyed crest, so it's only formatted once.
  (name, surveyed_crest) = (cell(stretch.name), crest(stretch.dune, stretch.dune.height))
  for j, run in runs {
    outcome = Outcome.of_run(run, stretch.estimate(storms[j].is_filled(stretch.constants.zone)))
    add_cell(edit rows, name)
    add_cell(edit rows, @storm_cells[j])
    add_cell(edit rows, outcome.verdict().of_a_run)
    add_hour(edit rows, run.overtopped_at)
    add_hour(edit rows, run.breached_at)
    add_crest_and_sand(edit rows, run, stretch.dune, surveyed_crest)
    add_problem(edit rows, run, outcome)
    @end_row(edit rows, outcome.estimate)
  }

  Section { stretch: stretch.name, rows }
}

inline fn add_crest_and_sand(edit rows: List<u8>, run: Run, dune: Dune, surveyed_crest: Str) {
  if run.dune_height == dune.height {
    add_cell(edit rows, surveyed_crest)
  } else {
    add_cell(edit rows, crest(dune, run.dune_height))
  }

  add_cubic_meters(edit rows, run.budget.removed)
  add_cubic_meters(edit rows, run.budget.deposited)
  add_cubic_meters(edit rows, run.budget.lost)
}

fn crest(dune: Dune, height: F64) -> Text { (dune.toe_level + height).to_fixed(2) }

inline fn add_problem(edit rows: List<u8>, run: Run, outcome: Outcome) {
  if not run.is_complete() {
    rows.extend(cell(run.why_incomplete()))
  } else if outcome.close_note() is some(note) {
    rows.extend(note)
  }
}

inline fn RunLog.end_row(self, edit rows: List<u8>, estimate: Estimate) {
  if @may_estimate {
    rows.push(',')
    rows.extend(estimate.words())
  }

  rows.push('\n')
}

fn RunLog.unusable_rows(self, unusable: Unusable) -> Text {
  (name, reason) = (cell(unusable.name), cell(unusable.reason))
  no_estimate = if @may_estimate { "," } else { "" }
  var rows = ""
  for storm in @storm_cells {
    rows.add("{name},{storm},unknown,,,,,,,{reason}{no_estimate}\n")
  }

  rows
}

// Puts text in quotes, if it needs them.
fn cell(text: Str) -> Text {
  var row = ""
  csv.add_exact_row(edit row, [text], ',', line_ending: :lf)
  row.truncate(row.size - 1)
  row
}

inline fn add_cell(edit rows: List<u8>, text: Str) {
  rows.extend(text)
  rows.push(',')
}

inline fn add_hour(edit rows: List<u8>, hour: Hour?) {
  if hour is some(number) { rows.extend_number(number, 10) }
  rows.push(',')
}

// The decimals are written after a 1, to keep their zeros, and the point then takes its place.
inline fn add_cubic_meters(edit rows: List<u8>, amount: Sand) {
  rows.extend_number(amount / 1_000_000, 10)
  point = rows.size
  rows.extend_number(1_000_000 + amount % 1_000_000, 10)
  rows[point] = '.'
  rows.push(',')
}
