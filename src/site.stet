// A stretch, with its zone's storms and what's known of them before any march.
import ./ceiling { Ceiling }
import ./climate { Brief, Climate }
import ./run { Run }
import ./sand { Sand }
import ./stretch { Stretch }

pub type Site {
  pub readonly stretch: read Stretch,
  pub readonly climate: read Climate,
  pub readonly ceiling: Ceiling,
}
  claim @climate.zone == @stretch.constants.zone
  claim @ceiling.lines.size == @climate.kinds.size
  claim identical(@ceiling, Ceiling.new(@stretch.beach, @climate))

pub fn Site.new(stretch: Stretch, climates: Map<Text, Climate>) -> Site {
  proved require every zone, each in climates { each.zone == zone }

  claim identical(result.stretch, stretch)
  claim climates.get(stretch.constants.zone) is some(found) and identical(result.climate, found)

  climate = climates.get(stretch.constants.zone) else panic("each stretch's zone has a climate")
  Site { stretch, climate, ceiling: Ceiling.new(stretch.beach, climate) }
}

// The most sand that an hour can take, if its water stays a millimeter or more below its ceiling.
// `wear_is_bounded` in proofs/outlook.stet compares this with what a run would take.
pub spec fn Site.most_wear(self, hour: Brief) -> Int {
  opaque

  claim result >= 0

  above_toe = F64(@ceiling.over(hour)) - 0.001 - @stretch.dune.toe_level
  if not (0.0 < above_toe <= 1e4) { return 0 }
  strikes = above_toe * min(above_toe, @stretch.dune.height) * F64(hour.wave_count())
  (4_000_000.004 * @stretch.constants.coefficient * strikes + 0.6).floor().to_int() else 0
}

// Whether all of these hours have a ceiling, and a dune that's not yet breached would keep over
// half of its height and stay above them all, even with the most wear that they could bring, and a
// quarter more than all that would then be gone.
pub spec fn Site.outlasts(self, before: Int, is_breached: Bool, hours: [Brief]) -> Bool {
  opaque
  (every hour in hours { @ceiling.over(hour) < F32.infinity() })
    and (is_breached or any removed: Sand {
      4 * removed >= 5 * (before + hours.sum(hour => @most_wear(hour)))
        and @stands_above(@stretch.dune.height_after(removed) - 1e-5, hours)
    })
}

pub spec fn Site.stands_above(self, height: F64, hours: [Brief]) -> Bool {
  height > @stretch.dune.height / 2.0
    and every hour in hours { @stretch.dune.toe_level + height > F64(@ceiling.over(hour)) }
}

// Whether the run is of this stretch, in the climate's storm of that number.
pub spec fn Site.has(self, run: Run, storm: Int) -> Bool {
  0 <= storm < @climate.storms.size and run.is_of(@stretch, @climate.storms[storm])
}

// A whole storm may be left out only if every hour has a forecast, and the dune outlasts them.
pub spec fn Site.is_spared_by(self, storm: Int) -> Bool {
  opaque
  0 <= storm < @climate.storms.size
    and @climate.hours[storm].size
      == @climate.storms[storm].end_hour - @climate.storms[storm].first_hour
    and @outlasts(0, false, @climate.hours[storm])
}

// Whether these are runs of different storms, each played as far as it can go.
pub spec fn Site.has_played(self, storms: [Size], runs: [Run]) -> Bool {
  runs.size == storms.size
    and storms.all_distinct(storm => storm)
    and every i, run in runs { @has(run, storms[i]) and run.is_over() }
}

// A run's next hours may be left out only if they have a forecast and a ceiling, and either the
// water is too low to matter in each of them, or they're its last and the dune outlasts them.
pub spec fn Site.may_leave_out(self, run: Run, storm: Int, count: Size) -> Bool {
  if not @has(run, storm) or run.hours_played() + count > @climate.hours[storm].size {
    return false
  }

  ahead = @climate.hours[storm][run.hours_played()..]
  floor = if run.has_no_dune_left() { F64.infinity() } else { @stretch.dune.toe_level }
  (every hour in ahead[..count] {
    @ceiling.over(hour) < F32.infinity() and @ceiling.is_below(hour, floor)
  }) or (count == ahead.size and @outlasts(run.budget.removed, run.breached_at is not none, ahead))
}

// Passes the run's next hours for as long as the water is sure to stay below `floor`. `hours` is
// all that's left of its forecast, or nothing if it has failed.
pub inline fn Site.pass_quiet_hours(self, edit run: Run, storm: Size, hours: [Brief], floor: F64) {
  require floor <= @stretch.dune.toe_level or run.has_no_dune_left()
  proved require @has(run, storm)
  proved require hours.size == 0 or hours == @climate.hours[storm][run.hours_played()..]

  claim @has(run, storm)

  count = hours.find_where(hour => not @ceiling.is_below(hour, floor)) else hours.size
  run.pass(count, self, storm)
}
