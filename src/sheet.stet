// Reads the rows of an input file, which is CSV with a header, and checks each number's range.
import csv
import unicode

// The ranges take in any real coast or storm, and leave out the usual marks for a missing value,
// such as -999 and 9999, or a buoy's 99. An elevation has marks within its range too. A distance
// has none, since -999 is a real one in most surveys.
pub table Quantity | low: F64   | high: F64 {
  distance_m       | -100_000.0 | 100_000.0
  elevation_m      | -900.0     | 150.0
  toe_m            | 0.1        | 30.0
  coefficient      | 0.0        | 1.0
  loss_share       | 0.0        | 1.0
  level_m          | -20.0      | 20.0
  height_m         | 0.0        | 30.0
  period_s         | 1.0        | 30.0
}

const elevation_marks = [99.0, 99.9, 99.99]  // with either sign

// A fault that can't be pinned on one stretch or storm, so that none of the file can be trusted.
pub data Unreadable { message: Text }

// A number that's missing or impossible. It spoils only the stretch or the storm in its row.
pub data BadNumber { message: Text }

pub type Sheet { reader: csv.Reader, lines_before: Int }

// A column's name matches whatever its capitals. `first_line` is the line of the file that the text
// starts on.
pub fn Sheet.new(text: Str, columns: [Str], first_line: Int = 1) -> Sheet {
  var reader = csv.named_reader(text, ',') catch e { fail Unreadable { message: "{e}" } }
  reader.rename_columns(name => unicode.fold_simple(name.trim())) catch e {
    fail Unreadable { message: "{e}" }
  }

  for column in columns {
    if not reader.names.any(name => name == column) {
      fail Unreadable { message: "there's no column named {column}" }
    }
  }

  Sheet { reader, lines_before: first_line - 1 }
}

pub fn Sheet.columns(self) -> [Text] { @reader.names }

pub fn Sheet.line(self) -> Int { @lines_before + @reader.line }

// Moves to the next row, and returns false if there's none.
pub fn Sheet.next(edit self) -> Bool {
  @reader.next() catch e {
    fail Unreadable { message: "{csv.ParseError { ..e, line: @lines_before + e.line }}" }
  }
}

// A column that the file doesn't have is blank.
pub fn Sheet.cell(self, column: Str) -> Str { (@reader.get(column) else "").trim() }

pub fn Sheet.name(self, column: Str) -> Str {
  name = @cell(column)
  if name.is_empty() {
    fail Unreadable { message: @describe("the {column} has no name") }
  }

  name
}

pub fn Sheet.number(self, quantity: Quantity) -> F64 {
  quantity.check(parse_number(@cell(quantity.name)), @line())
}

// Says where in the file a problem is.
pub fn Sheet.describe(self, problem: Str) -> Text { at_line(@line(), problem) }

pub fn at_line(line: Int, problem: Str) -> Text { "line {line}: {problem}" }

// Gives NaN, which is in no range, for a cell that isn't a number.
pub fn parse_number(cell: [u8]) -> F64 { cell.trim().to_float() else F64.nan() }

pub inline fn Quantity.check(self, number: F64, line: Int) -> F64 {
  // A number is taken as it is, unless it's out of range or marks a missing elevation.
  spec is_mark = self == :elevation_m and [-99.99, -99.9, -99.0, 99.0, 99.9, 99.99].has(number)
  claim succeeds == (@low <= number <= @high and not is_mark)
  claim if succeeds { result == number }

  if not @accepts(number) { fail @fault(number, line) }
  number
}

pub inline fn Quantity.accepts(self, number: F64) -> Bool {
  @low <= number <= @high and not (self == :elevation_m and elevation_marks.has(number.abs()))
}

// Says why a number isn't accepted.
pub fn Quantity.fault(self, number: F64, line: Int) -> BadNumber {
  problem = if @low <= number <= @high {
    "{@name} is a mark for a missing value"
  } else {
    "{@name} isn't a number from {@low} to {@high}"
  }

  BadNumber { message: at_line(line, problem) }
}
