// Each storm's run on each stretch, as CSV, with the account of its sand.
import csv
import ./coast { Coast }
import ./run { Hour, Run }
import ./sand
import ./storm { Storm }

const header: List<Text> = [
  "stretch", "storm", "result", "overtopped_hour", "breached_hour", "crest_m",
  "removed_m3", "deposited_m3", "lost_m3", "problem",
]

// Passes `add` the rows of one stretch at a time. `runs` is as for a bulletin.
pub fn write<E>(coast: Coast, storms: [Storm], runs: [List<Run>], add: fn([u8]) fails E) {
  var out = csv.Writer.for_programs(',', line_ending: :lf)
  out.write_row(header)
  for i, stretch in coast.stretches {
    for j, run in runs[i] {
      out.write_row([
        stretch.name,
        storms[j].name,
        result_of(run),
        hour_cell(run.overtopped_at),
        hour_cell(run.breached_at),
        (stretch.dune.toe_level + run.dune_height).to_fixed(2),
        sand.cubic_meters(run.budget.removed).to_fixed(6),
        sand.cubic_meters(run.budget.deposited).to_fixed(6),
        sand.cubic_meters(run.budget.lost).to_fixed(6),
        if run.is_complete() { "" } else { "hour {run.next_hour}: {run.why_incomplete()}" },
      ])
    }

    add(out.take_text())
  }

  for unusable in coast.unusable {
    for storm in storms {
      out.write_row([unusable.name, storm.name, "unknown", "", "", "", "", "", "", unusable.reason])
    }

    add(out.take_text())
  }
}

fn result_of(run: Run) -> Str {
  if run.overtopped_at is not none {
    "overtopped"
  } else if run.is_complete() {
    "held"
  } else {
    "unknown"
  }
}

fn hour_cell(hour: Hour?) -> Text { hour.map(each => "{each}") else "" }
