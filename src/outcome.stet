// Which verdict a run or a whole stretch gets, and why. The bulletin and `--runs` both ask here.
import ./estimate { Estimate }
import ./run { Run }

// These are in the bulletin's order. `--runs` doesn't call a single run safe.
pub table Verdict | of_a_run: Str {
  overtopped      | "overtopped"
  unknown         | "unknown"
  provisional     | "provisional"
  safe            | "held"
}

// What came of one run, or of all of a stretch's runs. `is_unknown` only matters if the dune
// wasn't overtopped.
pub data Outcome { is_overtopped: Bool, is_unknown: Bool, has_close_run: Bool, estimate: Estimate }

pub inline fn Outcome.of_run(run: Run, estimate: Estimate) -> Outcome {
  claim if estimate.bed or estimate.forecast or run.is_close() {
    result.verdict().of_a_run != "held"
  }

  Outcome {
    is_overtopped: run.overtopped_at is not none,
    is_unknown: not run.is_complete(),
    has_close_run: run.is_close(),
    estimate,
  }
}

pub inline fn Outcome.verdict(self) -> Verdict {
  if @is_overtopped { return :overtopped }
  if @is_unknown { return :unknown }
  if @estimate.is_empty() and not @has_close_run { :safe } else { :provisional }
}

// A close run is only worth a word where it's a reason for the verdict.
pub inline fn Outcome.close_note(self) -> Str? {
  if @has_close_run and @verdict() == :provisional { "close to failing" } else { none }
}
