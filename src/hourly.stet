// What's done with a zone's hourly rows, whether they're taken as given (series.stet) or may have
// their gaps filled (gaps.stet).
import ./rows { Row }
import ./run { Hour }
import ./sheet { Quantity }
import ./storm { Seas }
import ./waves { Sea }

// These are in the order of a row's numbers.
pub table Field | quantity: Quantity {
  level         | :level_m
  height        | :height_m
  period        | :period_s
}

// Whether the row has a number that the file's ranges allow.
pub spec fn is_usable(row: Row, field: Field) -> Bool {
  field.quantity.low <= row.numbers[Int(field)] <= field.quantity.high
}

pub inline fn Field.number_in(self, row: Row) -> F64? {
  claim (result is not none) == is_usable(row, self)
  claim if result is some(number) { identical(number, row.numbers[Int(self)]) }

  found = row.numbers[Int(self)]
  if @quantity.accepts(found) { found } else { none }
}

// There's a sea only if all three of its numbers are known.
pub inline fn sea_of(number_for: fn(Field) -> F64?) -> Sea? {
  Sea {
    level: try number_for(:level),
    height: try number_for(:height),
    period: try number_for(:period),
  }
}

// The seas from an hour on, up to the first hour that has none. `room` is how many to expect.
pub inline fn unbroken_seas(first_hour: Hour, room: Size, sea_at: fn(Hour) -> Sea?) -> Seas {
  var seas = storm.no_seas
  seas.reserve(room)
  while sea_at(first_hour + seas.size()) is some(sea) { seas.push(sea) }
  seas
}

// What's wrong with the rows that left a gap in a forecast. Each message has its line.
pub type Warnings { found: List<(Int, Text)> }

pub fn Warnings.new() -> Warnings { Warnings { found: [] } }

pub fn Warnings.add_repeat(edit self, row: Row) {
  @found.push((row.line, sheet.at_line(row.line, "hour {row.hour} is listed again")))
}

pub fn Warnings.add_bad_number(edit self, row: Row, field: Field) {
  @found.push((row.line, field.quantity.fault(row.numbers[Int(field)], row.line).message))
}

pub fn Warnings.by_line(self) -> List<Text> { @found.sorted_by(each => each.0).map(each => each.1) }
