// Counts each stretch's storms, and puts the stretches in order of danger.
import ./estimate { Estimate }
import ./outcome { Outcome, Verdict }
import ./run { Hour, Run }

pub type Tally {
  pub readonly overtopped: Size,
  pub readonly breached: Size,
  pub readonly held: Size,
  pub readonly unknown: Size,  // storms whose runs stopped early, with no overtopping until then
  pub readonly earliest: Hour?,
  pub readonly clearance_mm: Int?,  // the least in any storm, for a dune that holds in all of them
  pub readonly has_close_run: Bool = false,
  pub readonly estimate: Estimate = Estimate {},
}
  claim (@earliest is none) == (@overtopped == 0)
  claim if @overtopped == 0 { @breached == 0 }
  claim if @clearance_mm is not none { @overtopped == 0 and @unknown == 0 }

spec fn held_to_the_end(run: Run) -> Bool {
  run.overtopped_at is none
    and run.breached_at is none
    and run.failure is none
    and run.next_hour == run.end_hour
}

pub spec fn holds_in_every_storm(runs: [Run], spared: Int) -> Bool {
  runs.size + spared > 0 and every run in runs { held_to_the_end(run) }
}

// Whether these are the exact counts and the earliest hour of some runs, and of `spared` other
// storms in which the dune holds.
pub spec fn Tally.counts(self, runs: [Run], spared: Int) -> Bool {
  @overtopped == runs.count(run => run.overtopped_at is not none)
    and @breached == runs.count(run => run.breached_at is not none)
    and @held == spared + runs.count(run => held_to_the_end(run))
    and @overtopped + @held + @unknown == runs.size + spared
    and (every run in runs {
      if run.overtopped_at is some(hour) { @earliest is some(earliest) and earliest <= hour }
    })
    and if @earliest is some(hour) {
      any run in runs { run.overtopped_at == hour }
    } else {
      true
    }
}

// Takes one stretch's runs. `spared` counts the other storms, in which its dune is known to hold
// with no close call, and with no less clearance than in those runs.
pub fn Tally.of(runs: [Run], spared: Size = 0, estimate: Estimate = Estimate {}) -> Tally {
  claim result.counts(runs, spared) and result.estimate == estimate
  claim result.holds() == holds_in_every_storm(runs, spared)
  claim result.has_close_run == any run in runs { run.is_close() }

  overtopped = runs.count(run => run.overtopped_at is not none)
  held = runs.count(run => run.overtopped_at is none and run.is_complete())
  unknown = runs.count(run => run.overtopped_at is none and not run.is_complete())
  earliest = runs.filter_map(run => run.overtopped_at).min()

  // These steps keep the proof quick.
  prove held == runs.count(run => held_to_the_end(run))
  prove overtopped + held + unknown == runs.size
  prove every run in runs {
    if run.overtopped_at is some(hour) { earliest is some(first) and first <= hour }
  }

  prove if earliest is some(hour) {
    any run in runs { run.overtopped_at == hour }
  }

  Tally {
    overtopped,
    breached: runs.count(run => run.breached_at is not none),
    held: held + spared,
    unknown,
    earliest,
    clearance_mm: if held == runs.size { least_clearance_mm(runs) } else { none },
    has_close_run: runs.any(run => run.is_close()),
    estimate,
  }
}

fn least_clearance_mm(runs: [Run]) -> Int? {
  least = try runs.map(run => run.clearance).min()
  (least * 1000.0).floor().to_int()
}

// For a stretch whose data couldn't be used.
pub fn Tally.not_run(storm_count: Size) -> Tally {
  claim result.verdict() == :unknown and result.unknown == storm_count
  claim result.estimate.is_empty()

  Tally {
    overtopped: 0,
    breached: 0,
    held: 0,
    unknown: storm_count,
    earliest: none,
    clearance_mm: none,
  }
}

pub fn Tally.outcome(self) -> Outcome {
  Outcome {
    is_overtopped: @overtopped > 0,
    is_unknown: @unknown > 0 or @held == 0,
    has_close_run: @has_close_run,
    estimate: @estimate,
  }
}

pub fn Tally.verdict(self) -> Verdict {
  claim if result == :safe {
    not @estimate.bed and not @estimate.forecast and not @has_close_run
  }

  claim if result == :provisional { @estimate.bed or @estimate.forecast or @has_close_run }

  @outcome().verdict()
}

pub spec fn Tally.holds(self) -> Bool { @verdict() is :provisional | :safe }

// `position` is a stretch's place in the files, and `problem` says why it has no full answer.
pub data Entry { name: Text, position: Size, tally: Tally, problem: Text? }

spec fn is_tie(a: Tally, b: Tally) -> Bool {
  a.verdict() == b.verdict()
    and a.overtopped == b.overtopped
    and a.earliest == b.earliest
    and a.breached == b.breached
    and a.clearance_mm == b.clearance_mm
}

// The first of these that tells two stretches apart puts `a` above `b`: more storms that overtop
// it, an earlier hour, more breaches, being unknown, being provisional, and less clearance.
pub spec fn is_in_order(a: Tally, b: Tally) -> Bool {
  if a.overtopped != b.overtopped { return a.overtopped > b.overtopped }
  if a.earliest is some(hour) and b.earliest is some(other) {
    return hour < other or (hour == other and a.breached >= b.breached)
  }

  if not a.holds() { return true }
  if a.verdict() != b.verdict() { return b.verdict() == :safe }
  if a.clearance_mm is some(mm) and b.clearance_mm is some(other) { return mm <= other }
  true
}

pub spec fn are_ranked(entries: [Entry]) -> Bool {
  every i, above in entries {
    every below in entries[i..] {
      is_in_order(above.tally, below.tally)
        and (not is_tie(above.tally, below.tally) or above.position <= below.position)
    }
  }
}

pub fn rank(edit entries: List<Entry>) {
  claim is_permutation(entries, old entries) and are_ranked(entries)

  entries.sort_by(entry => {
    tally = entry.tally
    (
      -tally.overtopped,
      Int(tally.verdict()),
      tally.earliest else 0,
      -tally.breached,
      tally.clearance_mm else 0,
      entry.position,
    )
  })
}
