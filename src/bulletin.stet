// The bulletin: every stretch, in order of danger.
import unicode
import ./coast { Coast }
import ./outcome { Verdict }
import ./ranking { Entry, Tally }
import ./run { Run }
import ./site { Site }
import ./storm { Storm }
import ./stretch { Stretch }

pub data Bulletin { storm_count: Size, entries: List<Entry> }

// What the storms do to one stretch. `problem` is about the first whose run stopped early.
pub type Finding {
  pub readonly tally: Tally,
  pub readonly problem: Text?,

  // For proofs only: the runs that were played, and the number of each one's storm.
  pub readonly site: ProofOnly<Site>,
  pub readonly played: ProofOnly<List<Size>>,
  pub readonly runs: ProofOnly<List<Run>>,
}
  claim accounts_for_each_storm(@site, @played, @runs)
  claim (@problem is none) == every run in @runs { run.is_complete() }
  claim @tally.counts(@runs, @site.climate.storms.size - @runs.size)
  claim @tally.holds()
    == ranking.holds_in_every_storm(@runs, @site.climate.storms.size - @runs.size)
  claim @tally.has_close_run == any run in @runs { run.is_close() }
  claim @tally.estimate.bed == @site.stretch.is_extended
  claim @tally.estimate.forecast
    == any storm in @site.climate.storms { storm.filled_zones.has(@site.stretch.constants.zone) }

// Whether each storm was played once, or else spares the dune.
pub spec fn accounts_for_each_storm(site: Site, played: [Size], runs: [Run]) -> Bool {
  site.has_played(played, runs)
    and every storm in 0..site.climate.storms.size { played.has(storm) or site.is_spared_by(storm) }
}

pub spec fn Finding.is_of(self, stretch: Stretch, storms: [Storm]) -> Bool {
  identical(@site.stretch, stretch) and identical(@site.climate.storms, storms)
}

// `played` has the storm of each run.
pub fn Finding.of(site: Site, storms: [Storm], played: [Size], runs: [Run]) -> Finding {
  require runs.size == played.size and runs.size <= storms.size
  proved require identical(site.climate.storms, storms)
    and accounts_for_each_storm(site, played, runs)

  claim result.is_of(site.stretch, storms)

  Finding {
    tally: Tally.of(runs, storms.size - runs.size, site.stretch.estimate(site.climate.is_filled)),
    problem: first_problem(storms, played, runs),
    site: proof_only(site),
    played: proof_only(played),
    runs: proof_only(runs),
  }
}

// What "safe" and "provisional" mean, whatever the code that made the finding: every hour of the
// storm has a forecast for the stretch's zone, and either the storm spares the dune, or its run got
// to the end with the dune standing and the water no higher than its crest in each hour that was
// marched. Nothing was estimated for one that's safe, and none of those hours was close.
pub proof fn safe_in_each_storm(finding: Finding, stretch: Stretch, storms: [Storm], number: Size) {
  require finding.is_of(stretch, storms) and finding.tally.holds()
  require number < storms.size

  spec storm = storms[number]
  claim if finding.tally.verdict() == :safe {
    not stretch.is_extended and not storm.filled_zones.has(stretch.constants.zone)
  }

  claim every run in finding.runs {
    if finding.tally.verdict() == :safe {
      run.is_of(stretch, run.storm)
        and every march in run.marches { not march.is_close(run.stretch.dune) }
    }
  }

  claim storm.seas(stretch.constants.zone).size() >= storm.end_hour - storm.first_hour
  claim finding.site.is_spared_by(number) or any run in finding.runs {
    run.is_of(stretch, storm)
      and run.failure is none
      and run.next_hour == storm.end_hour
      and every march in run.marches {
        march.water.reach <= stretch.dune.toe_level + march.dune_height
          and march.dune_height >= stretch.dune.height / 2.0
      }
  }

  unfold finding.site.is_spared_by(number)
  if finding.played.find(number) is some(i) {
    prove finding.runs[i].is_of(stretch, storm) and finding.runs[i].overtopped_at is none
    prove every march in finding.runs[i].marches { not march.overtops(stretch.dune) }
  }
}

// Whether an entry has its own stretch's place and finding, or else is unknown in every storm.
spec fn is_right(entry: Entry, coast: Coast, storm_count: Int, findings: [Finding]) -> Bool {
  coast.positions.get(entry.name) == entry.position
    and ((any i, stretch in coast.stretches {
      i < findings.size
        and entry.name == stretch.name
        and entry.tally == findings[i].tally
        and entry.problem == findings[i].problem
    })
      or (coast.unusable.any(each => each.name == entry.name and entry.problem == each.reason)
        and entry.tally.verdict() == :unknown
        and entry.tally.unknown == storm_count
        and entry.tally.estimate.is_empty()))
}

// There's a finding for each of the coast's usable stretches.
pub fn Bulletin.new(coast: Coast, storms: [Storm], findings: [Finding]) -> Bulletin {
  require findings.size == coast.stretches.size
  proved require every i, finding in findings {
    i < coast.stretches.size and finding.is_of(coast.stretches[i], storms)
  }

  claim result.storm_count == storms.size
  claim result.entries.size == coast.stretches.size + coast.unusable.size
  claim every name: Text {
    result.entries.count(entry => entry.name == name) == coast.times_listed(name)
  }

  claim every entry in result.entries { is_right(entry, coast, storms.size, findings) }
  claim ranking.are_ranked(result.entries)

  var entries = List<Entry>()
  for i, stretch in coast.stretches {
    invariant entries.size == i
      and every entry in entries { is_right(entry, coast, storms.size, findings) }
    invariant every name: Text {
      entries.count(entry => entry.name == name)
        == coast.stretches[..i].count(each => each.name == name)
    }

    entries.push(Entry {
      name: stretch.name,
      position: coast.position(stretch.name),
      tally: findings[i].tally,
      problem: findings[i].problem,
    })
  }

  for i, unusable in coast.unusable {
    invariant entries.size == coast.stretches.size + i
      and every entry in entries { is_right(entry, coast, storms.size, findings) }
    invariant every name: Text {
      entries.count(entry => entry.name == name)
        == coast.stretches.count(each => each.name == name)
          + coast.unusable[..i].count(each => each.name == name)
    }

    entries.push(Entry {
      name: unusable.name,
      position: coast.position(unusable.name),
      tally: Tally.not_run(storms.size),
      problem: unusable.reason,
    })
  }

  ranking.rank(edit entries)
  Bulletin { storm_count: storms.size, entries }
}

fn first_problem(storms: [Storm], played: [Size], runs: [Run]) -> Text? {
  claim (result is none) == every run in runs { run.is_complete() }

  stopped = List.filled_by(runs.size, i => i).filter(i => not runs[i].is_complete())
  first = try stopped.min_by(i => played[i])
  "storm {storms[played[first]].name}, {runs[first].why_incomplete()}"
}

// Whether every storm was run to its end on every stretch.
pub fn Bulletin.is_complete(self) -> Bool { @entries.all(entry => entry.problem is none) }

pub fn Bulletin.text(self, may_estimate: Bool, only_zone: Str?) -> Text {
  var rows: List<List<Text>> = [
    [
      "rank", "stretch", "verdict", "overtop", "breach", "unknown", "earliest hour", "clearance",
      "note",
    ],
  ]
  for i, entry in @entries {
    tally = entry.tally
    rows.push([
      "{i + 1}",
      entry.name,
      tally.verdict().name,
      "{tally.overtopped}",
      "{tally.breached}",
      "{tally.unknown}",
      tally.earliest.map(hour => "{hour}") else "-",
      tally.clearance_mm.map(mm => meters_rounded_down(mm)) else "-",
      note(entry),
    ])
  }

  has_provisional = may_estimate or @entries.any(entry => entry.tally.verdict() == :provisional)
  verdicts = Verdict.all.filter(verdict => has_provisional or verdict != :provisional)
  totals = verdicts.map(verdict => {
    "{@entries.count(entry => entry.tally.verdict() == verdict)} {verdict.name}"
  })

  stretches = @entries.size.with_noun("stretch", "stretches")
  of_zone = only_zone.map(zone => " of zone {zone}") else ""
  "{stretches}{of_zone} in {@storm_count.with_noun("storm", "storms")}: {totals.join(", ")}\n\n"
    + unicode.format_table(rows, [:right, :left, :left, :right, :right, :right, :right, :right])
}

fn note(entry: Entry) -> Text {
  outcome = entry.tally.outcome()
  var parts = List<Text>()
  if entry.problem is some(problem) { parts.push(problem) }
  if outcome.close_note() is some(close) { parts.push(close) }
  if not outcome.estimate.is_empty() { parts.push("estimated: {outcome.estimate.words()}") }
  parts.join("; ")
}

fn meters_rounded_down(mm: Int) -> Text { "{mm / 1000}.{(mm % 1000 / 10).zero_pad(2)} m" }
