// Each storm's run on each stretch, as CSV, with the account of its sand.
import csv
import ./coast { Unusable }
import ./outcome { Outcome }
import ./run { Hour, Run, are_all_over }
import ./sand { Sand }
import ./storm { Storm }
import ./stretch { Stretch }

const columns = "stretch,storm,result,overtopped_hour,breached_hour,crest_m,removed_m3,deposited_m3,lost_m3,problem"

const usual_row_size = 64

pub type RunLog {
  storm_cells: List<Text>,
  may_estimate: Bool,
  pub readonly storms: ProofOnly<List<Storm>>,
}

pub fn RunLog.new(storms: [Storm], may_estimate: Bool) -> RunLog {
  claim identical(result.storms, storms)

  RunLog {
    storm_cells: storms.map(storm => cell(storm.name)),
    may_estimate,
    storms: proof_only(storms),
  }
}

pub fn RunLog.header(self) -> Text {
  columns + if @may_estimate { ",estimated\n" } else { "\n" }
}

// The rows of a few stretches, and whether all their runs got to the end.
pub data Page { sections: List<Section>, is_complete: Bool }
pub data Section { stretch: Text, rows: List<u8> }

pub fn RunLog.page(self, stretches: [Stretch], storms: [Storm], runs: [List<Run>]) -> Page {
  proved require identical(storms, @storms) and are_all_over(runs, stretches, storms)

  claim result.is_complete == every row in runs {
    every each in row { each.is_complete() }
  }

  var sections = List<Section>(), is_complete = true
  for i, stretch in stretches {
    var rows = List<u8>()
    rows.reserve(@storm_cells.size * usual_row_size)
    name = cell(stretch.name)
    dune = stretch.dune
    surveyed_crest = (dune.toe_level + dune.height).to_fixed(2)
    for j, run in runs[i] {
      outcome = Outcome.of_run(run, stretch.estimate(storms[j].is_filled(stretch.constants.zone)))
      add_cell(edit rows, name)
      add_cell(edit rows, @storm_cells[j])
      add_cell(edit rows, outcome.verdict().of_a_run)
      add_hour(edit rows, run.overtopped_at)
      add_hour(edit rows, run.breached_at)
      if run.dune_height == dune.height {
        add_cell(edit rows, surveyed_crest)
      } else {
        add_cell(edit rows, (dune.toe_level + run.dune_height).to_fixed(2))
      }

      add_cubic_meters(edit rows, run.budget.removed)
      add_cubic_meters(edit rows, run.budget.deposited)
      add_cubic_meters(edit rows, run.budget.lost)
      if not run.is_complete() {
        rows.extend(cell(run.why_incomplete()))
        is_complete = false
      } else if outcome.close_note() is some(note) {
        rows.extend(note)
      }

      if @may_estimate {
        rows.push(',')
        rows.extend(outcome.estimate.words())
      }

      rows.push('\n')
    }

    sections.push(Section { stretch: stretch.name, rows })
  }

  Page { sections, is_complete }
}

pub fn RunLog.unusable_rows(self, unusable: Unusable) -> Text {
  (name, reason) = (cell(unusable.name), cell(unusable.reason))
  no_estimate = if @may_estimate { "," } else { "" }
  var rows = ""
  for storm in @storm_cells {
    rows.add("{name},{storm},unknown,,,,,,,{reason}{no_estimate}\n")
  }

  rows
}

// Puts text in quotes, if it needs them.
fn cell(text: Str) -> Text {
  var row = ""
  csv.add_exact_row(edit row, [text], ',', line_ending: :lf)
  row.truncate(row.size - 1)
  row
}

inline fn add_cell(edit rows: List<u8>, text: Str) {
  rows.extend(text)
  rows.push(',')
}

inline fn add_hour(edit rows: List<u8>, hour: Hour?) {
  if hour is some(number) { rows.extend_number(number, 10) }
  rows.push(',')
}

// The decimals are written after a 1, to keep their zeros, and the point then takes its place.
inline fn add_cubic_meters(edit rows: List<u8>, amount: Sand) {
  rows.extend_number(amount / 1_000_000, 10)
  point = rows.size
  rows.extend_number(1_000_000 + amount % 1_000_000, 10)
  rows[point] = '.'
  rows.push(',')
}
