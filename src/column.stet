// A list of numbers that takes as little memory as they allow. Measurements seldom have more than
// three decimals, and can then be kept as whole thousandths. Each comes back equal to what went in.
pub type Column = short(List<i16>) | long(List<i32>) | any_size(List<F64>)

pub const empty = Column.short([])

pub fn Column.size(self) -> Size {
  match self {
    :short(items) => items.size
    :long(items) => items.size
    :any_size(items) => items.size
  }
}

pub inline fn Column.at(self, i: Int) -> F64 {
  match self {
    :short(items) => F64(items[i]) / 1000.0
    :long(items) => F64(items[i]) / 1000.0
    :any_size(items) => items[i]
  }
}

// Makes room for `count` more.
pub fn Column.reserve(edit self, count: Size) {
  match edit self {
    :short(items) => items.reserve(count)
    :long(items) => items.reserve(count)
    :any_size(items) => items.reserve(count)
  }
}

pub inline fn Column.push(edit self, number: F64) {
  while not @push_if_it_fits(number) { @widen() }
}

inline fn Column.push_if_it_fits(edit self, number: F64) -> Bool {
  match edit self {
    :short(items) => items.push(i16(thousandths(number, 32_767) else return false))
    :long(items) => items.push(i32(thousandths(number, 2_147_483_647) else return false))
    :any_size(items) => items.push(number)
  }

  true
}

inline fn thousandths(number: F64, most: Size) -> Int? {
  whole = (number * 1000.0).round_half_even()
  if whole / 1000.0 == number { whole.to_int(-most, most) } else { none }
}

fn Column.widen(edit self) {
  self = match self {
    :short(items) => :long(items.map(item => i32(item)))
    else => :any_size(List.filled_by(@size(), i => @at(i)))
  }
}
