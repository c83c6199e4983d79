// Reads the rows in a piece of a long file, and groups them by the stretch or storm that they name.
//
// Most pieces have no quotes and no faults, and are read in one pass over their bytes. Any other is
// left to the CSV library, which also words the faults.
import ./pieces { Piece }
import ./run { Hour }
import ./sheet { Quantity, Sheet, Unreadable }

// A file's columns. One that `is_hourly` also has an hour, and may have a zone.
pub data Layout { name: Text, quantities: List<Quantity>, is_hourly: Bool }

// `numbers` are in the layout's order, with NaN for what isn't one. Their ranges aren't checked
// yet.
pub data Row { line: Int, hour: Hour = 0, numbers: [F64; 3] = [0.0; 3] }

pub data Group { name: Text, zone: Text, rows: List<Row> }

// Groups are in the order of their first rows. `text` is the piece's bytes.
pub fn read(layout: Layout, piece: Piece, text: Str) -> List<Group> {
  header = piece.header else return read_any(layout, text, 1)
  read_unquoted(roles_in(layout, header), text, piece.first_line)
    else read_any(layout, header + text, piece.first_line - header.count("\n"))
}

fn Layout.columns(self) -> List<Str> {
  var columns: List<Str> = [@name]
  if @is_hourly { columns.push("hour") }
  columns + @quantities.map(quantity => quantity.name)
}

// Reads text that has a header.
pub fn read_any(layout: Layout, text: Str, first_line: Int) -> List<Group> {
  var rows = Sheet.new(text, layout.columns(), first_line), groups = Groups {}
  while rows.next() {
    var row = Row { line: rows.line() }
    if layout.is_hourly {
      row.hour = parse_hour(rows.cell("hour")) else fail Unreadable {
        message: rows.describe("hour isn't a whole number from 0 to 999999999"),
      }
    }

    for i, quantity in layout.quantities {
      row.numbers[i] = sheet.parse_number(rows.cell(quantity.name))
    }

    groups.turn_to(rows.name(layout.name), if layout.is_hourly { rows.cell("zone") } else { "" })
    groups.push(row)
  }

  groups.list
}

// The hour after it has to be one too.
fn parse_hour(cell: [u8]) -> Hour? {
  hour = try Hour.of(try cell.trim().to_int())
  if Hour.of(hour + 1) is none { none } else { hour }
}

type Groups { list: List<Group> = [], places: Map<(Text, Text), Size> = Map(), current: Size = 0 }

fn Groups.turn_to(edit self, name: Str, zone: Str) {
  // Most files stay with one group, or go around a few.
  for place in max(@list.size - 4, 0)..@list.size {
    if @list[place].zone == zone and @list[place].name == name {
      @current = place
      return
    }
  }

  @current = @places.get_or_insert((name, zone), @list.size)
  if @current == @list.size {
    var rows = List<Row>()
    rows.reserve(@list.last()?.rows.size else 0)
    @list.push(Group { name, zone, rows })
  }
}

inline fn Groups.push(edit self, row: Row) { @list[@current].rows.push(row) }

type Role = number(Size) | name | zone | hour | unused

fn roles_in(layout: Layout, header: Str) -> List<Role> {
  Sheet.new(header, layout.columns()).columns().map(column => {
    if layout.quantities.find_where(quantity => quantity.name == column) is some(i) {
      return Role.number(i)
    }

    match column {
      "hour" if layout.is_hourly => Role.hour
      "zone" if layout.is_hourly => Role.zone
      else => if column == layout.name { Role.name } else { Role.unused }
    }
  })
}

// Returns none for text that has a quote or a fault, or that doesn't end its last line.
fn read_unquoted(roles: [Role], text: Str, first_line: Int) -> List<Group>? {
  bytes = text.bytes
  if bytes.has('"') or not bytes.ends_with("\n") { return none }

  var groups = Groups {}, at: Size = 0, line = first_line
  var last_name = bytes[..0], last_zone = bytes[..0]
  while at < bytes.size {
    if bytes[at] != '\n' and bytes[at] != '\r' {
      // These stay in registers, which a Row that's filled in by index wouldn't.
      var first = 0.0, second = 0.0, third = 0.0
      var hour: Hour = 0, name = bytes[..0], zone = bytes[..0]
      for column, role in roles {
        if column > 0 {
          if bytes[at] != ',' { return none }
          at += 1
        }

        match role {
          :number(0) => first = next_number(bytes, edit at)
          :number(1) => second = next_number(bytes, edit at)
          :number(_) => third = next_number(bytes, edit at)
          :name => name = next_cell(bytes, edit at)
          :zone => zone = next_cell(bytes, edit at)
          :hour => hour = try parse_hour(next_cell(bytes, edit at))
          :unused => _ = next_cell(bytes, edit at)
        }
      }

      if name.is_empty() or name != last_name or zone != last_zone {
        if name.trim().is_empty() { return none }
        groups.turn_to(try name.trim().utf8(), try zone.trim().utf8())
        (last_name, last_zone) = (name, zone)
      }

      groups.push(Row { line, hour, numbers: [first, second, third] })
    }

    if bytes[at] == '\r' { at += 1 }
    if bytes[at] != '\n' { return none }
    at += 1
    line += 1
  }

  groups.list
}

inline fn ends_cell(byte: u8) -> Bool { byte is ',' | '\n' | '\r' }

inline fn next_cell(bytes: [u8], edit at: Size) -> [u8] {
  start = at
  while not ends_cell(bytes[at]) { at += 1 }
  bytes[start..at]
}

const most_digits = 15
const powers_of_ten: List<F64> = List.filled_by(most_digits + 1, i => F64(Int(10).pow(i)))

// A short decimal is the ratio of two whole numbers that floats hold exactly, so one division
// rounds it as the library would.
inline fn next_number(bytes: [u8], edit at: Size) -> F64 {
  start = at
  is_negative = bytes[at] == '-'
  if is_negative { at += 1 }

  var whole = 0, decimals = 0
  digits = add_digits(bytes, edit at, edit whole)
  if bytes[at] == '.' {
    at += 1
    decimals = add_digits(bytes, edit at, edit whole)
    if decimals == 0 { at -= 1 }
  }

  if digits == 0 or digits + decimals > most_digits or not ends_cell(bytes[at]) {
    at = start
    return sheet.parse_number(next_cell(bytes, edit at))
  }

  size = F64(whole) / powers_of_ten[decimals]
  if is_negative { -size } else { size }
}

// Returns how many there were. `whole` wraps only if that's too many for it to be used.
inline fn add_digits(bytes: [u8], edit at: Size, edit whole: Int) -> Int {
  start = at
  while bytes[at].is_digit() {
    whole = whole *% 10 +% Int(bytes[at] - '0')
    at += 1
  }

  at - start
}
