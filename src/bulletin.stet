// The bulletin: every stretch, in order of danger.
import unicode
import ./coast { Coast }
import ./ranking { Entry, Tally, Verdict }
import ./run { Run }
import ./storm { Storm }

pub data Bulletin { storm_count: Size, entries: List<Entry> }

// `runs` has a list for each of the coast's usable stretches, with a run for each storm.
pub fn Bulletin.new(coast: Coast, storms: [Storm], runs: [List<Run>]) -> Bulletin {
  require runs.size == coast.stretches.size

  claim result.entries.size == coast.stretches.size + coast.unusable.size
  claim every entry in result.entries {
    if entry.tally.verdict() == :safe {
      any i in 0..runs.size {
        entry.name == coast.stretches[i].name and ranking.holds_in_every_storm(runs[i])
      }
    }
  }

  var entries = List<Entry>()
  for i, stretch in coast.stretches {
    entries.push(Entry {
      name: stretch.name,
      position: coast.position(stretch.name),
      tally: Tally.of(runs[i]),
      problem: first_problem(storms, runs[i]),
    })
  }

  for unusable in coast.unusable {
    entries.push(Entry {
      name: unusable.name,
      position: coast.position(unusable.name),
      tally: Tally.not_run(storms.size),
      problem: unusable.reason,
    })
  }

  ranking.rank(edit entries)
  Bulletin { storm_count: storms.size, entries }
}

fn first_problem(storms: [Storm], runs: [Run]) -> Text? {
  i = try runs.find_where(run => not run.is_complete())
  "storm {storms[i].name}, hour {runs[i].next_hour}: {runs[i].why_incomplete()}"
}

// Whether every storm was run to its end on every stretch.
pub fn Bulletin.is_complete(self) -> Bool { @entries.all(entry => entry.problem is none) }

pub fn Bulletin.text(self) -> Text {
  var rows: List<List<Text>> = [
    [
      "rank", "stretch", "verdict", "overtop", "breach", "unknown", "earliest hour", "clearance",
      "note",
    ],
  ]
  for i, entry in @entries {
    tally = entry.tally
    rows.push([
      "{i + 1}",
      entry.name,
      tally.verdict().name,
      "{tally.overtopped}",
      "{tally.breached}",
      "{tally.unknown}",
      tally.earliest.map(hour => "{hour}") else "-",
      tally.clearance_mm.map(mm => meters_rounded_down(mm)) else "-",
      entry.problem else "",
    ])
  }

  totals = Verdict.all.map(verdict => {
    "{@entries.count(entry => entry.tally.verdict() == verdict)} {verdict.name}"
  })

  stretches = @entries.size.with_noun("stretch", "stretches")
  "{stretches} in {@storm_count.with_noun("storm", "storms")}: {totals.join(", ")}\n\n"
    + unicode.format_table(rows, [:right, :left, :left, :right, :right, :right, :right, :right])
}

fn meters_rounded_down(mm: Int) -> Text { "{mm / 1000}.{(mm % 1000 / 10).zero_pad(2)} m" }
