// Fills the short gaps in one zone's forecast of one storm. Level, height and period are each
// filled on their own.
import ./rows { Row }
import ./run { Hour }
import ./sheet { Quantity }
import ./storm { Seas }
import ./waves { Sea }

// These are in the order of a row's numbers. The tide moves faster than the waves change.
table Field | quantity: Quantity | most_hours_apart: Int {
  level     | :level_m           | 3
  height    | :height_m          | 6
  period    | :period_s          | 6
}

type Reading { hour: Hour, value: F64 }

// One field's usable numbers, in order of hour.
type Track { readings: List<Reading>, most_hours_apart: Int }

fn Track.new(field: Field, rows: [Row], repeated: Set<Int>) -> Track {
  var readings = List<Reading>()
  readings.reserve(rows.size)
  for row in rows {
    value = row.numbers[Int(field)]
    if field.quantity.accepts(value) and not repeated.has(row.hour) {
      readings.push(Reading { hour: row.hour, value })
    }
  }

  Track { readings, most_hours_apart: field.most_hours_apart }
}

fn Track.at(self, hour: Hour) -> F64? {
  next = @readings.partition_point(reading => reading.hour < hour)
  after = try @readings.get(next)
  if after.hour == hour { return after.value }

  before = try @readings.get(next - 1)
  if not @bridges(before, after) { return none }
  part = F64(hour - before.hour) / F64(after.hour - before.hour)
  sheet.as_written(before.value + (after.value - before.value) * part)
}

fn Track.bridges(self, before: Reading, after: Reading) -> Bool {
  after.hour - before.hour <= @most_hours_apart
}

fn Track.fills_any(self, repeated: Set<Int>) -> Bool {
  for i in 1..@readings.size {
    (before, after) = (@readings[i - 1], @readings[i])
    if not @bridges(before, after) { continue }
    for hour in before.hour + 1..after.hour {
      if not repeated.has(hour) { return true }
    }
  }

  false
}

// A forecast that may have gaps. Its size follows its rows, however many hours they span.
pub type Sparse { rows: List<Row>, repeated: Set<Int>, tracks: List<Track> }

// The rows are in the file's order.
pub fn Sparse.new(take rows: List<Row>) -> Sparse {
  rows.sort_by_int(row => row.hour)
  var repeated = Set<Int>()
  for i in 1..rows.size {
    if rows[i].hour == rows[i - 1].hour { repeated.add(rows[i].hour) }
  }

  tracks = Field.all.map(field => Track.new(field, rows, repeated))
  Sparse { rows, repeated, tracks }
}

fn Sparse.number_at(self, field: Field, hour: Hour) -> F64? {
  if @repeated.has(hour) { none } else { @tracks[Int(field)].at(hour) }
}

fn Sparse.sea_at(self, hour: Hour) -> Sea? {
  Sea {
    level: try @number_at(:level, hour),
    height: try @number_at(:height, hour),
    period: try @number_at(:period, hour),
  }
}

// The seas from an hour on, up to the first that still lacks a number.
pub fn Sparse.unbroken_from(self, first_hour: Hour) -> Seas {
  var seas = storm.no_seas
  seas.reserve(@rows.size)
  while @sea_at(first_hour + seas.size()) is some(sea) { seas.push(sea) }
  seas
}

// Whether any number is filled, even in an hour that no run gets to.
pub fn Sparse.is_filled(self) -> Bool { @tracks.any(track => track.fills_any(@repeated)) }

// Adds a warning, with its line, for each repeated row and each bad number that stays missing.
pub fn Sparse.warn(self, edit warnings: List<(Int, Text)>) {
  for i, row in @rows {
    if i > 0 and @rows[i - 1].hour == row.hour {
      warnings.push((row.line, row.listed_again()))
      continue
    }

    for field in Field.all {
      number = row.numbers[Int(field)]
      if not field.quantity.accepts(number) and @number_at(field, row.hour) is none {
        warnings.push((row.line, field.quantity.fault(number, row.line).message))
      }
    }
  }
}
