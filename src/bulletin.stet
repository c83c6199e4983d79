// The bulletin: every stretch, in order of danger.
import unicode
import ./coast { Coast }
import ./ranking { Entry, Tally, Verdict }
import ./run { Run }
import ./storm { Storm }

pub data Bulletin { storm_count: Size, entries: List<Entry> }

// What the storms do to one stretch. `problem` is about the first whose run stopped early.
pub data Finding { tally: Tally, problem: Text? }

// `played` has the storm of each run. The dune is known to hold in the other storms.
pub fn Finding.of(storms: [Storm], played: [Size], runs: [Run]) -> Finding {
  require runs.size == played.size and runs.size <= storms.size

  claim (result.tally.verdict() == :safe)
    == ranking.holds_in_every_storm(runs, storms.size - runs.size)
  claim result.tally.overtopped + result.tally.held + result.tally.unknown == storms.size

  Finding {
    tally: Tally.of(runs, storms.size - runs.size),
    problem: first_problem(storms, played, runs),
  }
}

// There's a finding for each of the coast's usable stretches.
pub fn Bulletin.new(coast: Coast, storm_count: Size, findings: [Finding]) -> Bulletin {
  require findings.size == coast.stretches.size

  claim result.entries.size == coast.stretches.size + coast.unusable.size
  claim every entry in result.entries {
    if entry.tally.verdict() == :safe {
      any i in 0..findings.size {
        entry.name == coast.stretches[i].name and entry.tally == findings[i].tally
      }
    }
  }

  var entries = List<Entry>()
  for i, stretch in coast.stretches {
    entries.push(Entry {
      name: stretch.name,
      position: coast.position(stretch.name),
      tally: findings[i].tally,
      problem: findings[i].problem,
    })
  }

  for unusable in coast.unusable {
    entries.push(Entry {
      name: unusable.name,
      position: coast.position(unusable.name),
      tally: Tally.not_run(storm_count),
      problem: unusable.reason,
    })
  }

  ranking.rank(edit entries)
  Bulletin { storm_count, entries }
}

fn first_problem(storms: [Storm], played: [Size], runs: [Run]) -> Text? {
  stopped = List.filled_by(runs.size, i => i).filter(i => not runs[i].is_complete())
  first = try stopped.min_by(i => played[i])
  "storm {storms[played[first]].name}, hour {runs[first].next_hour}: {runs[first].why_incomplete()}"
}

// Whether every storm was run to its end on every stretch.
pub fn Bulletin.is_complete(self) -> Bool { @entries.all(entry => entry.problem is none) }

pub fn Bulletin.text(self) -> Text {
  var rows: List<List<Text>> = [
    [
      "rank", "stretch", "verdict", "overtop", "breach", "unknown", "earliest hour", "clearance",
      "note",
    ],
  ]
  for i, entry in @entries {
    tally = entry.tally
    rows.push([
      "{i + 1}",
      entry.name,
      tally.verdict().name,
      "{tally.overtopped}",
      "{tally.breached}",
      "{tally.unknown}",
      tally.earliest.map(hour => "{hour}") else "-",
      tally.clearance_mm.map(mm => meters_rounded_down(mm)) else "-",
      entry.problem else "",
    ])
  }

  totals = Verdict.all.map(verdict => {
    "{@entries.count(entry => entry.tally.verdict() == verdict)} {verdict.name}"
  })

  stretches = @entries.size.with_noun("stretch", "stretches")
  "{stretches} in {@storm_count.with_noun("storm", "storms")}: {totals.join(", ")}\n\n"
    + unicode.format_table(rows, [:right, :left, :left, :right, :right, :right, :right, :right])
}

fn meters_rounded_down(mm: Int) -> Text { "{mm / 1000}.{(mm % 1000 / 10).zero_pad(2)} m" }
