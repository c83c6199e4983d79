// Fills the short gaps in one zone's forecast of one storm. Level, height and period are each
// filled on their own. series.stet says why a forecast is kept another way without `--estimate`.
import ./estimate
import ./hourly { Field, Warnings, is_usable }
import ./rows { Row }
import ./run { Hour }
import ./storm { Seas }
import ./waves { Sea }

// The tide moves faster than the waves change.
table most_hours_apart(field: Field) -> Int {
  :level  => 3
  :height => 6
  :period => 6
}

type Reading { hour: Hour, value: F64 }

// One field's usable numbers, in order of hour.
type Track { readings: List<Reading>, most_hours_apart: Int }
  claim every j, later in @readings {
    every earlier in @readings[..j] { earlier.hour <= later.hour }
  }

spec fn is_read_from(reading: Reading, row: Row, field: Field) -> Bool {
  is_usable(row, field) and reading.hour == row.hour and reading.value == row.numbers[Int(field)]
}

// Whether these are all the usable numbers of the hours that aren't repeated, and no others.
spec fn are_readings_of(
  readings: [Reading],
  field: Field,
  rows: [Row],
  repeated: Set<Int>,
) -> Bool {
  (every reading in readings {
    not repeated.has(reading.hour) and any row in rows { is_read_from(reading, row, field) }
  })
    and every row in rows {
      if is_usable(row, field) and not repeated.has(row.hour) {
        any reading in readings { reading.hour == row.hour }
      }
    }
}

fn Track.new(field: Field, rows: [Row], repeated: Set<Int>) -> Track {
  proved require rows.sorted((a, b) => a.hour < b.hour)

  claim are_readings_of(result.readings, field, rows, repeated)
  claim result.most_hours_apart == if field == :level { 3 } else { 6 }

  var readings = List<Reading>()
  readings.reserve(rows.size)
  for row in rows {
    if field.number_in(row) is some(value) and not repeated.has(row.hour) {
      readings.push(Reading { hour: row.hour, value })
    }
  }

  Track { readings, most_hours_apart: most_hours_apart(field) }
}

fn Track.at(self, hour: Hour) -> F64? {
  claim if @readings.any(reading => reading.hour == hour) {
    result is some(value)
      and any reading in @readings { reading.hour == hour and identical(reading.value, value) }
  } else {
    (result is not none) == @spans(hour)
  }

  next = @readings.partition_point(reading => reading.hour < hour)
  after = try @readings.get(next)
  if after.hour == hour { return after.value }

  before = try @readings.get(next - 1)
  if not @bridges(before, after) { return none }
  part = F64(hour - before.hour) / F64(after.hour - before.hour)
  estimate.as_written(before.value + (after.value - before.value) * part)
}

// Whether the hour is between two readings that are next to each other, and close enough.
spec fn Track.spans(self, hour: Int) -> Bool {
  any i in 1..@readings.size {
    @readings[i - 1].hour < hour < @readings[i].hour
      and @readings[i].hour - @readings[i - 1].hour <= @most_hours_apart
  }
}

fn Track.bridges(self, before: Reading, after: Reading) -> Bool {
  after.hour - before.hour <= @most_hours_apart
}

fn Track.fills_any(self, repeated: Set<Int>) -> Bool {
  claim result == any hour: Int { @spans(hour) and not repeated.has(hour) }

  for i in 1..@readings.size {
    (before, after) = (@readings[i - 1], @readings[i])
    if not @bridges(before, after) { continue }
    for hour in before.hour + 1..after.hour {
      if not repeated.has(hour) { return true }
    }
  }

  false
}

// A forecast that may have gaps. Its size follows its rows, however many hours they span.
pub type Sparse { rows: List<Row>, repeated: Set<Int>, tracks: List<Track> }
  claim every hour: Int { @repeated.has(hour) == is_repeated(@rows, hour) }
  claim @tracks.size == 3 and every field: Field {
    are_readings_of(@tracks[Int(field)].readings, field, @rows, @repeated)
      and @tracks[Int(field)].most_hours_apart == if field == :level { 3 } else { 6 }
  }

spec fn is_repeated(rows: [Row], hour: Int) -> Bool {
  any j in 0..rows.size {
    any i in 0..j { rows[i].hour == hour and rows[j].hour == hour }
  }
}

// The rows are in the file's order.
pub fn Sparse.new(take rows: List<Row>) -> Sparse {
  claim is_permutation(result.rows, old rows)

  rows.sort_by_int(row => row.hour)
  var repeated = Set<Int>()
  for i in 1..rows.size {
    if rows[i].hour == rows[i - 1].hour { repeated.add(rows[i].hour) }
  }

  tracks = Field.all.map(field => Track.new(field, rows, repeated))
  Sparse { rows, repeated, tracks }
}

spec fn Sparse.has_usable(self, field: Field, hour: Int) -> Bool {
  not is_repeated(@rows, hour) and any row in @rows { row.hour == hour and is_usable(row, field) }
}

fn Sparse.number_at(self, field: Field, hour: Hour) -> F64? {
  claim if is_repeated(@rows, hour) { result is none }

  // A usable number is never replaced.
  claim every row in @rows {
    if row.hour == hour and is_usable(row, field) and not is_repeated(@rows, hour) {
      result == row.numbers[Int(field)]
    }
  }

  // Any other number is owned up to, and has two from the file around it that are close enough.
  claim if result is not none and not @has_usable(field, hour) {
    @is_filled() and any before in @rows {
      any after in @rows {
        before.hour < hour < after.hour
          and after.hour - before.hour <= (if field == :level { 3 } else { 6 })
          and @has_usable(field, before.hour)
          and @has_usable(field, after.hour)
      }
    }
  }

  if @repeated.has(hour) { none } else { @tracks[Int(field)].at(hour) }
}

fn Sparse.sea_at(self, hour: Hour) -> Sea? { hourly.sea_of(field => @number_at(field, hour)) }

// The seas from an hour on, up to the first that still lacks a number.
pub fn Sparse.unbroken_from(self, first_hour: Hour) -> Seas {
  hourly.unbroken_seas(first_hour, @rows.size, hour => @sea_at(hour))
}

// Whether any number is filled, even in an hour that no run gets to.
pub fn Sparse.is_filled(self) -> Bool { @tracks.any(track => track.fills_any(@repeated)) }

// Warns of each repeated row and each bad number that stays missing.
pub fn Sparse.warn(self, edit warnings: Warnings) {
  for i, row in @rows {
    if i > 0 and @rows[i - 1].hour == row.hour {
      warnings.add_repeat(row)
      continue
    }

    for field in Field.all {
      if field.number_in(row) is none and @number_at(field, row.hour) is none {
        warnings.add_bad_number(row, field)
      }
    }
  }
}
