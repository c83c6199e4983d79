// One storm on one stretch, an hour at a time.
import ./runup { Water }
import ./sand { Budget }
import ./stretch { Stretch }
import ./waves { Arrival, Failure }

// Hours are counted from the forecast's own zero.
pub type Hour = Int where 0 <= it <= 1_000_000_000

pub type Run {
  pub readonly next_hour: Hour,
  pub readonly end_hour: Hour,  // the first hour after the storm
  pub readonly budget: Budget,
  pub readonly dune_height: F64,
  // the least by which the crest has topped the water, in the hours that were marched
  pub readonly clearance: F64 = F64.infinity(),
  pub readonly overtopped_at: Hour? = none,
  pub readonly breached_at: Hour? = none,
  pub readonly failure: Failure? = none,
}
  claim if @breached_at is some(breached) { @overtopped_at is some(first) and first <= breached }
  claim if @overtopped_at is some(first) { first < @next_hour }

pub fn Run.new(stretch: Stretch, first_hour: Hour, end_hour: Hour) -> Run {
  claim result.next_hour == first_hour and result.end_hour == end_hour
  claim result.overtopped_at is none and result.failure is none

  Run {
    next_hour: first_hour,
    end_hour,
    budget: Budget.new(stretch.dune.volume, stretch.beach.room),
    dune_height: stretch.dune.height,
  }
}

pub fn Run.wants_an_hour(self) -> Bool { @failure is none and @next_hour < @end_hour }

// A run that failed, or that wasn't given every hour of its storm, never gets to its end.
pub fn Run.is_complete(self) -> Bool { @failure is none and @next_hour == @end_hour }

pub fn Run.has_no_dune_left(self) -> Bool { @breached_at is not none and @dune_height == 0.0 }

pub fn Run.why_incomplete(self) -> Str {
  if @failure is some(failure) { failure.message } else { "there's no usable forecast" }
}

// Lets hours go by that are known to make no difference.
pub fn Run.pass(edit self, hours: Size) {
  require @next_hour + hours <= @end_hour and (hours == 0 or @failure is none)

  claim identical(self, Run { ..old self, next_hour: old @next_hour + hours })

  @next_hour += hours
}

// Plays the next hour, given what the march made of its sea, and the water that its surf raises.
pub inline fn Run.advance(
  edit self,
  stretch: Stretch,
  arrival: Arrival,
  water: Water,
  period: F64,
) {
  require @wants_an_hour()

  claim if old @breached_at is not none { @breached_at == old @breached_at }
  claim if old @overtopped_at is not none { @overtopped_at == old @overtopped_at }
  claim if arrival is :failed(reason) { @failure == reason }
  claim @next_hour == old @next_hour + if @failure is none { 1 } else { 0 }
  claim @end_hour == old @end_hour

  match arrival {
    :failed(reason) => @failure = reason
    :surf(_) => @meet(stretch, water, period)
  }
}

// The water is compared with the crest as it is at the end of the hour, when it's lowest.
inline fn Run.meet(edit self, stretch: Stretch, water: Water, period: F64) {
  require @wants_an_hour()

  claim if not water.reach.is_finite() { @failure is not none }
  claim if @failure is none and @overtopped_at is none {
    water.reach <= stretch.dune.toe_level + @dune_height
  }

  claim if old @overtopped_at is none and @overtopped_at is some(first) { first == old @next_hour }

  erosion = sand.from_cubic_meters(stretch.erosion_in_an_hour(water.reach, period, @dune_height))
  if not water.reach.is_finite() or erosion is none {
    @failure = :no_solution
    return
  }

  if erosion is some(amount) and amount > 0 {
    @budget.erode(amount, stretch.constants.loss_share)
    @dune_height = stretch.dune.height_after(@budget.removed)
  }

  crest = stretch.dune.toe_level + @dune_height
  stands = water.mean <= crest and @dune_height >= stretch.dune.height / 2.0
  keeps_water_out = stands and water.reach <= crest
  if not stands and @breached_at is none { @breached_at = @next_hour }
  if not keeps_water_out and @overtopped_at is none { @overtopped_at = @next_hour }
  @clearance = min(@clearance, crest - water.reach)
  @next_hour += 1
}
