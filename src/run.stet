// One storm on one stretch, an hour at a time.
import ./dune { Dune }
import ./plain_march
import ./runup { Water }
import ./sand { Budget, Sand }
import ./site { Site }
import ./storm { Seas, Storm }
import ./stretch { Stretch }
import ./waves { Arrival, Failure }

// Hours are counted from the forecast's own zero.
pub type Hour = Int where 0 <= it <= 1_000_000_000

pub type Run {
  pub readonly next_hour: Hour,
  pub readonly end_hour: Hour,  // the first hour after the storm
  pub readonly budget: Budget,
  pub readonly dune_height: F64,
  // the least by which the crest has topped the water, in the hours that were marched
  pub readonly clearance: F64 = F64.infinity(),
  pub readonly overtopped_at: Hour? = none,
  pub readonly breached_at: Hour? = none,
  pub readonly failure: Failure? = none,
  pub readonly had_close_hour: Bool = false,

  // For proofs only: whose run this is, and what it has met.
  pub readonly stretch: ProofOnly<Stretch>,
  pub readonly storm: ProofOnly<Storm>,
  pub readonly marches: ProofOnly<List<March>> = proof_only([]),
}
  claim @end_hour == @storm.end_hour
  claim 0 <= @next_hour - @storm.first_hour <= @storm.seas(@stretch.constants.zone).size()
  claim @budget.surveyed == @stretch.dune.volume
  claim (@budget.removed == 0 and identical(@dune_height, @stretch.dune.height))
    or identical(@dune_height, @stretch.dune.height_after(@budget.removed))
  claim if @breached_at is some(breached) { @overtopped_at is some(first) and first <= breached }
  claim if @overtopped_at is some(first) { first < @next_hour }
  claim if @breached_at is some(breached) { breached < @next_hour }
  claim is_first(@overtopped_at, @marches, march => march.overtops(@stretch.dune))
  claim is_first(@breached_at, @marches, march => march.breaches(@stretch.dune))
  claim @had_close_hour == any march in @marches { march.is_close(@stretch.dune) }

// The water in an hour that was marched, the height that it left the dune with, and all the sand
// that had been removed by then.
pub spec data March { hour: Int, water: Water, dune_height: F64, removed: Sand }

// A dune stands while it has half of its height, and the mean water level isn't above it.
pub spec fn March.breaches(self, dune: Dune) -> Bool {
  not (@dune_height >= dune.height / 2.0 and @water.mean <= dune.toe_level + @dune_height)
}

pub spec fn March.overtops(self, dune: Dune) -> Bool {
  @breaches(dune) or not (@water.reach <= dune.toe_level + @dune_height)
}

// Whether the same water would have overtopped or breached the dune with a quarter more sand gone.
pub spec fn March.is_close(self, dune: Dune) -> Bool {
  more = min((5 * @removed).ceil_div(4), dune.volume)
  (March { ..self, dune_height: dune.height_after(more) }).overtops(dune)
}

// Whether `hour` is the first in which something happened, or none if it never did.
spec fn is_first(hour: Hour?, marches: [March], happened: fn(March) -> Bool) -> Bool {
  first = hour else return every march in marches { not happened(march) }
  (any march in marches { happened(march) and march.hour == first })
    and every march in marches { not happened(march) or first <= march.hour }
}

pub spec fn Run.is_of(self, stretch: Stretch, storm: Storm) -> Bool {
  identical(@stretch, stretch) and identical(@storm, storm)
}

pub spec fn Run.hours_played(self) -> Int { @next_hour - @storm.first_hour }
pub spec fn Run.forecast(self) -> Seas { @storm.seas(@stretch.constants.zone) }

// Whether the run has gone as far as it can.
pub spec fn Run.is_over(self) -> Bool {
  @failure is not none or @hours_played() == @forecast().size()
}

// Whether there's a list for each stretch, with a run for each storm that has gone as far as it
// can.
pub spec fn are_all_over(runs: [List<Run>], stretches: [Stretch], storms: [Storm]) -> Bool {
  runs.size == stretches.size and every i, stretch in stretches {
    runs[i].size == storms.size
      and every j, storm in storms { runs[i][j].is_of(stretch, storm) and runs[i][j].is_over() }
  }
}

pub fn Run.new(stretch: Stretch, storm: Storm) -> Run {
  claim result.is_of(stretch, storm) and result.next_hour == storm.first_hour
  claim result.overtopped_at is none and result.failure is none and result.budget.removed == 0

  Run {
    next_hour: storm.first_hour,
    end_hour: storm.end_hour,
    stretch: proof_only(stretch),
    storm: proof_only(storm),
    budget: Budget.new(stretch.dune.volume, stretch.beach.room),
    dune_height: stretch.dune.height,
  }
}

pub fn Run.wants_an_hour(self) -> Bool { @failure is none and @next_hour < @end_hour }

// A run that failed, or that wasn't given every hour of its storm, never gets to its end.
pub fn Run.is_complete(self) -> Bool { @failure is none and @next_hour == @end_hour }

// Whether the run held to its end, but in some hour wouldn't have with a quarter more sand gone.
pub fn Run.is_close(self) -> Bool {
  @had_close_hour and @overtopped_at is none and @is_complete()
}

pub fn Run.has_no_dune_left(self) -> Bool { @breached_at is not none and @dune_height == 0.0 }

// Says where and why a run that isn't complete stopped.
pub fn Run.why_incomplete(self) -> Text {
  reason = if @failure is some(failure) { failure.message } else { "there's no usable forecast" }
  "hour {@next_hour}: {reason}"
}

// Lets hours go by that are known to make no difference. Only the proof reads the site and the
// storm's number.
pub fn Run.pass(edit self, hours: Size, _site: Site, _storm: Size) {
  require @next_hour + hours <= @end_hour and (hours == 0 or @failure is none)
  proved require _site.may_leave_out(self, _storm, hours)

  claim identical(self, Run { ..old self, next_hour: old @next_hour + hours })

  @next_hour += hours
}

// Whether these are what the next hour's sea gives, on the run's own beach as it now is.
pub spec fn Run.is_due(self, arrival: Arrival, water: Water, period: F64) -> Bool {
  if @hours_played() >= @forecast().size() { return false }
  sea = @forecast().at(@hours_played())
  identical(arrival, plain_march.arrival(@stretch.beach, sea, @budget.beach_fill()))
    and identical(period, sea.period)
    and if arrival is :surf(surf) {
      identical(water, runup.water_at_shore(sea, surf, @stretch.beach.slope))
    } else {
      true
    }
}

// Plays the next hour, given what the march made of its sea, and the water that its surf raises.
pub inline fn Run.advance(
  edit self,
  stretch: Stretch,
  arrival: Arrival,
  water: Water,
  period: F64,
) {
  require @wants_an_hour()
  proved require identical(stretch, @stretch)
  proved require @is_due(arrival, water, period)

  claim if old @breached_at is not none { @breached_at == old @breached_at }
  claim if old @overtopped_at is not none { @overtopped_at == old @overtopped_at }
  claim if arrival is :failed(reason) { @failure == reason }
  claim @next_hour == old @next_hour + if @failure is none { 1 } else { 0 }
  claim @is_of(old @stretch, old @storm)

  // A march that gave an answer takes what Larson's formula says, as far as the dune has it.
  claim if arrival is :surf(_)
      and water.reach.is_finite()
      and sand.from_cubic_meters(stretch.erosion_in_an_hour(water.reach, period, old @dune_height))
        is some(amount) {
    @failure is none and @budget.removed == min(old @budget.removed + amount, stretch.dune.volume)
  }

  claim if @failure is none {
    identical(
      @marches,
      old @marches + [
        March { hour: old @next_hour, water, dune_height: @dune_height, removed: @budget.removed },
      ],
    )
  }

  match arrival {
    :failed(reason) => @failure = reason
    :surf(_) => @meet(stretch, water, period)
  }
}

// The water is compared with the crest as it is at the end of the hour, when it's lowest.
inline fn Run.meet(edit self, stretch: Stretch, water: Water, period: F64) {
  require @wants_an_hour()
  proved require identical(stretch, @stretch) and @hours_played() < @forecast().size()

  claim if not water.reach.is_finite() { @failure is not none }
  claim if @failure is none and @overtopped_at is none {
    water.reach <= stretch.dune.toe_level + @dune_height
  }

  claim if old @overtopped_at is none and @overtopped_at is some(first) { first == old @next_hour }

  erosion = sand.from_cubic_meters(stretch.erosion_in_an_hour(water.reach, period, @dune_height))
  if not water.reach.is_finite() or erosion is none {
    @failure = :no_solution
    return
  }

  if erosion is some(amount) and amount > 0 {
    @budget.erode(amount, stretch.constants.loss_share)
    @dune_height = stretch.dune.height_after(@budget.removed)
  }

  dune = stretch.dune
  if @breached_at is none and not stands(dune, @dune_height, water) { @breached_at = @next_hour }
  if @overtopped_at is none and not keeps_out(dune, @dune_height, water) {
    @overtopped_at = @next_hour
  }

  if not @had_close_hour {
    worn_height = dune.height_after(min(sand.with_margin(@budget.removed), dune.volume))
    @had_close_hour = not keeps_out(dune, worn_height, water)
  }

  @clearance = min(@clearance, dune.toe_level + @dune_height - water.reach)
  @marches = proof_only(
    @marches
      + [March { hour: @next_hour, water, dune_height: @dune_height, removed: @budget.removed }]
  )
  @next_hour += 1
}

inline fn stands(dune: Dune, height: F64, water: Water) -> Bool {
  water.mean <= dune.toe_level + height and height >= dune.height / 2.0
}

inline fn keeps_out(dune: Dune, height: F64, water: Water) -> Bool {
  stands(dune, height, water) and water.reach <= dune.toe_level + height
}
