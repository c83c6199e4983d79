// The bulletin: every stretch, in order of danger.
import unicode
import ./coast { Coast }
import ./ranking { Entry, Tally, Verdict }
import ./run { Run }
import ./site { Site }
import ./storm { Storm }
import ./stretch { Stretch }

pub data Bulletin { storm_count: Size, entries: List<Entry> }

// What the storms do to one stretch. `problem` is about the first whose run stopped early.
pub type Finding {
  pub readonly tally: Tally,
  pub readonly problem: Text?,

  // For proofs only: the runs that were played, and the number of each one's storm.
  pub readonly site: ProofOnly<Site>,
  pub readonly played: ProofOnly<List<Size>>,
  pub readonly runs: ProofOnly<List<Run>>,
}
  claim accounts_for_each_storm(@site, @played, @runs)
  claim @tally.counts(@runs, @site.climate.storms.size - @runs.size)
  claim (@tally.verdict() == :safe)
    == ranking.holds_in_every_storm(@runs, @site.climate.storms.size - @runs.size)

// Whether each storm was played once, or else spares the dune.
pub spec fn accounts_for_each_storm(site: Site, played: [Size], runs: [Run]) -> Bool {
  site.has_played(played, runs)
    and every storm in 0..site.climate.storms.size { played.has(storm) or site.is_spared_by(storm) }
}

pub spec fn Finding.is_of(self, stretch: Stretch, storms: [Storm]) -> Bool {
  identical(@site.stretch, stretch) and identical(@site.climate.storms, storms)
}

// `played` has the storm of each run.
pub fn Finding.of(site: Site, storms: [Storm], played: [Size], runs: [Run]) -> Finding {
  require runs.size == played.size and runs.size <= storms.size
  proved require identical(site.climate.storms, storms)
    and accounts_for_each_storm(site, played, runs)

  claim result.is_of(site.stretch, storms)

  Finding {
    tally: Tally.of(runs, storms.size - runs.size),
    problem: first_problem(storms, played, runs),
    site: proof_only(site),
    played: proof_only(played),
    runs: proof_only(runs),
  }
}

// There's a finding for each of the coast's usable stretches.
pub fn Bulletin.new(coast: Coast, storm_count: Size, findings: [Finding]) -> Bulletin {
  require findings.size == coast.stretches.size

  claim result.entries.size == coast.stretches.size + coast.unusable.size
  claim every entry in result.entries {
    if entry.tally.verdict() == :safe {
      any i in 0..findings.size {
        entry.name == coast.stretches[i].name and entry.tally == findings[i].tally
      }
    }
  }

  var entries = List<Entry>()
  for i, stretch in coast.stretches {
    entries.push(Entry {
      name: stretch.name,
      position: coast.position(stretch.name),
      tally: findings[i].tally,
      problem: findings[i].problem,
    })
  }

  for unusable in coast.unusable {
    entries.push(Entry {
      name: unusable.name,
      position: coast.position(unusable.name),
      tally: Tally.not_run(storm_count),
      problem: unusable.reason,
    })
  }

  ranking.rank(edit entries)
  Bulletin { storm_count, entries }
}

fn first_problem(storms: [Storm], played: [Size], runs: [Run]) -> Text? {
  stopped = List.filled_by(runs.size, i => i).filter(i => not runs[i].is_complete())
  first = try stopped.min_by(i => played[i])
  "storm {storms[played[first]].name}, hour {runs[first].next_hour}: {runs[first].why_incomplete()}"
}

// Whether every storm was run to its end on every stretch.
pub fn Bulletin.is_complete(self) -> Bool { @entries.all(entry => entry.problem is none) }

pub fn Bulletin.text(self) -> Text {
  var rows: List<List<Text>> = [
    [
      "rank", "stretch", "verdict", "overtop", "breach", "unknown", "earliest hour", "clearance",
      "note",
    ],
  ]
  for i, entry in @entries {
    tally = entry.tally
    rows.push([
      "{i + 1}",
      entry.name,
      tally.verdict().name,
      "{tally.overtopped}",
      "{tally.breached}",
      "{tally.unknown}",
      tally.earliest.map(hour => "{hour}") else "-",
      tally.clearance_mm.map(mm => meters_rounded_down(mm)) else "-",
      entry.problem else "",
    ])
  }

  totals = Verdict.all.map(verdict => {
    "{@entries.count(entry => entry.tally.verdict() == verdict)} {verdict.name}"
  })

  stretches = @entries.size.with_noun("stretch", "stretches")
  "{stretches} in {@storm_count.with_noun("storm", "storms")}: {totals.join(", ")}\n\n"
    + unicode.format_table(rows, [:right, :left, :left, :right, :right, :right, :right, :right])
}

fn meters_rounded_down(mm: Int) -> Text { "{mm / 1000}.{(mm % 1000 / 10).zero_pad(2)} m" }
