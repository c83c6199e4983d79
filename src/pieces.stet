// Cuts a CSV file between rows as it arrives, so that each piece can be read on a core of its own.
import csv
import ./sheet { Sheet }

// `header` is the file's header row, for every piece but the first, which has its own.
pub data Piece { bytes: List<u8>, first_line: Int = 1, header: Text? = none }

pub type Cutter {
  rest: Piece = Piece { bytes: [] },
  is_in_quotes: Bool = false,
  blank_size: Size = 0,  // of the blank lines found at the file's start
}

pub fn Cutter.new() -> Cutter { Cutter {} }

// Returns the rows that these bytes complete, if any.
pub fn Cutter.add(edit self, bytes: [u8]) -> Piece? {
  end = @last_row_end(bytes) else 0
  @rest.bytes.extend(bytes[..end])
  if end == 0 or (@rest.header is none and @is_all_blank()) {
    @rest.bytes.extend(bytes[end..])
    return none
  }

  next = Piece {
    bytes: bytes[end..],
    first_line: @rest.first_line + count_lines(@rest.bytes),
    header: @rest.header else header_of(@rest.bytes),
  }

  replace(edit @rest, next)
}

// Returns what's left at the end of the file.
pub fn Cutter.finish(take self) -> Piece { @rest }

fn Cutter.last_row_end(edit self, bytes: [u8]) -> Int? {
  if not @is_in_quotes and not bytes.has('"') { return (try bytes.find_last('\n')) + 1 }

  var end: Int? = none
  for i, byte in bytes {
    if byte == '"' { @is_in_quotes = not @is_in_quotes }
    if byte == '\n' and not @is_in_quotes { end = i + 1 }
  }

  end
}

const byte_order_mark: [u8; 3] = [0xef, 0xbb, 0xbf]
const line_ends = ascii_set("\r\n")

// Looks only at the bytes that are new since it was last asked.
fn Cutter.is_all_blank(edit self) -> Bool {
  bytes = @rest.bytes.strip_prefix(byte_order_mark) else @rest.bytes[..]
  @blank_size = bytes.skip(@blank_size, line_ends)
  @blank_size == bytes.size
}

simd fn count_lines(bytes: [u8]) -> Int { bytes.count(byte => byte == '\n') }

// If the header can't be read, the first piece says why, and the others don't matter.
fn header_of(first_piece: [u8]) -> Text {
  var header = ""
  text = first_piece.utf8() else return header
  rows = Sheet.new(text, []) catch _ { return header }
  csv.add_exact_row(edit header, rows.columns(), ',', line_ending: :lf)
  header
}
