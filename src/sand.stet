// The account of where a dune's sand goes during one storm. It's kept in whole units, so that
// rounding can't make or lose any.

// Cubic centimeters for each meter of shore. The largest is more than the longest and highest
// survey can hold.
pub type Sand = Int where 0 <= it <= 200_000_000_000_000

// A part of a whole, in ten-thousandths.
pub type Share = Int where 0 <= it <= whole_share

pub const whole_share = 10_000
const units_in_cubic_meter = 1_000_000.0

// Returns none for a volume that's negative, too large or not a number.
pub fn from_cubic_meters(volume: F64) -> Sand? {
  Sand.of(try (volume * units_in_cubic_meter).round().to_int())
}

pub fn cubic_meters(amount: Sand) -> F64 { F64(amount) / units_in_cubic_meter }

// A dune is close to failing if it wouldn't hold with this much gone, which is a quarter more.
pub fn with_margin(removed: Int) -> Int { removed + removed.ceil_div(4) }

pub type Budget {
  pub readonly surveyed: Sand,    // what the dune held before the storm
  pub readonly beach_room: Sand,  // the most that the beach can take
  pub readonly removed: Sand = 0,
  pub readonly deposited: Sand = 0,
  pub readonly lost: Sand = 0,
}
  claim @removed == @deposited + @lost
  claim @removed <= @surveyed and @deposited <= @beach_room

pub fn Budget.new(surveyed: Sand, beach_room: Sand) -> Budget { Budget { surveyed, beach_room } }

// Takes sand from the dune, as far as it has any. Currents carry off `loss_share` of it, and the
// rest settles on the beach. Whatever the beach has no room for is lost too.
pub fn Budget.erode(edit self, amount: Sand, loss_share: Share) {
  claim @removed == min(old @removed + amount, @surveyed)
  claim @deposited >= old @deposited and @lost >= old @lost
  claim @surveyed == old @surveyed and @beach_room == old @beach_room
  claim if loss_share == 0 and @deposited < @beach_room { @lost == old @lost }

  taken = min(amount, @surveyed - @removed)
  carried_off = taken * loss_share / whole_share
  settled = min(taken - carried_off, @beach_room - @deposited)
  @removed += taken
  @deposited += settled
  @lost += taken - settled
}

// How much of the beach's room has been filled, from 0 to 1.
pub fn Budget.beach_fill(self) -> F64 {
  if @beach_room == 0 { 0.0 } else { F64(@deposited) / F64(@beach_room) }
}
