// One zone's forecast of one storm, taken as the file gives it.
//
// A Sparse (gaps.stet) could hold this too, but it has to keep every row until the file ends, at
// 40 bytes each, and then sort them. A Series settles each row as it arrives, and usually keeps
// 6 bytes of it. So each has its own way to find a repeated hour, and hourly.stet has the rest.
import ./hourly { Field, Warnings }
import ./rows { Row }
import ./run { Hour }
import ./storm { Seas }
import ./waves { Sea }

// `seas` has the hours that came in order from `start`, and `strays` has the others. An hour whose
// row can't be used is a stray with no sea, even if it's in `seas` too.
pub type Series { start: Hour, seas: Seas = storm.no_seas, strays: Map<Int, Sea?> = Map() }

pub fn Series.new(start: Hour) -> Series { Series { start } }

// Warns of each repeated row, and of the first bad number in any other.
pub fn Series.extend(edit self, rows: [Row], edit warnings: Warnings) {
  @seas.reserve(rows.size)
  var end = @start + @seas.size()
  for row in rows {
    if @start <= row.hour < end or (@strays.size > 0 and @strays.has(row.hour)) {
      warnings.add_repeat(row)
      @strays[row.hour] = none
      continue
    }

    sea = hourly.sea_of(field => field.number_in(row)) else {
      warnings.add_bad_number(row, first_bad_field(row))
      @strays[row.hour] = none
      continue
    }

    if row.hour == end {
      @seas.push(sea)
      end += 1
    } else {
      @strays[row.hour] = sea
    }
  }
}

fn first_bad_field(row: Row) -> Field {
  Field.all.first_where(field => field.number_in(row) is none) else panic("the row has no sea")
}

pub fn Series.take_unbroken_from(edit self, first_hour: Hour) -> Seas {
  if @start == first_hour and @strays.is_empty() { return replace(edit @seas, storm.no_seas) }
  hourly.unbroken_seas(first_hour, 0, hour => @sea_at(hour))
}

fn Series.sea_at(self, hour: Hour) -> Sea? {
  if @strays.get(hour) is some(sea) { return sea }
  if @start <= hour < @start + @seas.size() { @seas.at(hour - @start) } else { none }
}
