import random { Rng }
import ./pieces { Cutter }

const layout = Layout { name: "storm", quantities: [:level_m, :height_m], is_hourly: true }

// Each row as text, in the file's order.
fn listed(groups: [Group]) -> List<Text> {
  groups
    .flat_map(group => group.rows.map(row => {
      "{row.line.zero_pad(4)} {group.name}|{group.zone}|{row.hour}|{row.numbers[0]}|{row.numbers[1]}"
    }))
    .sorted()
}

fn read_whole(text: Str) -> List<Text> {
  listed(read_any(layout, text, 1)) catch e { [e.message] }
}

fn read_in_pieces(text: Str, size: Int) -> List<Text> {
  var cutter = Cutter.new(), all = List<Piece>()
  for bytes in text.bytes.chunks(size) {
    if cutter.add(bytes) is some(piece) { all.push(piece) }
  }

  all.push(cutter.finish())
  all.flat_map(piece => listed(read(layout, piece, piece.bytes.utf8_lossy()))) catch e {
    [e.message]
  }
}

const odd_cells: List<Text> = [
  "",
  " ",
  " 7 ",
  "+7",
  "-0",
  "7.",
  ".5",
  "-",
  "-.5",
  "1e2",
  "NaN",
  "1.2.3",
  "007",
  "1000000000",
  "é",
  "0.1234567890123456789",
  "99999999999999999999",
  `"7"`,
  "\"a,\n\"\"b\"",
  `a"b`,
  `"`,
  "a\rb",
  "1,2",
  "\n",
  "\u{feff}a",
]

fn any_file(edit rng: Rng) -> Text {
  var columns = ["storm", " hour", "level_m", "height_m ", "zone", "\"a\nnote\""]
  rng.shuffle(edit columns)
  var text = "{["", "\u{feff}", "\n\r\n"][rng.below(3)]}{columns.join(",")}"
  for _ in 0..rng.below(12) {
    text.add(["\n", "\n", "\r\n", "\n\n", "\n\r\n"][rng.below(5)])
    text.add(
      columns
        .map(_ => {
          if rng.chance(0.06) { odd_cells[rng.below(odd_cells.size)] } else { "{rng.below(3)}" }
        })
        .join(",")
    )
  }

  if rng.chance(0.8) { text + "\n" } else { text }
}

test "a file in pieces gives the rows, or the fault, that it gives whole" (seed: u32) {
  var rng = random.new(seed)
  text = any_file(edit rng)
  for size in [1, rng.between(2, 100)] { expect read_in_pieces(text, size) == read_whole(text) }
}

test "each odd cell, in each column, is read the same in pieces as in a whole file" {
  for odd in odd_cells {
    for column in 0..5 {
      row = List.filled_by(5, i => if i == column { odd } else { "1" }).join(",")
      text = "storm,zone,hour,level_m,height_m\n{row}\n2,2,2,2,2\n"
      expect read_in_pieces(text, 1) == read_whole(text)
    }
  }
}

expect read_in_pieces("storm,hour,level_m,height_m,\"a\nb\"\n,1,1,1,1\n", 1)
  == ["line 3: the storm has no name"]

expect read_in_pieces("", 1) == read_whole("")
expect read_in_pieces("storm\na\n", 1) == ["there's no column named hour"]
expect read_unquoted([:name, :number(0)], "a,-1.5\r\n\nb,2\na,3\n", 1)?.size == 2

test "a decimal is rounded as the library rounds it" (whole: i32, part: u32, zeros: u8) {
  cell = "{whole}.{"0".repeat(zeros % 4)}{part}"
  var at: Size = 0
  expect next_number("{cell},", edit at) == cell.to_float() and at == cell.size
}

const header = "storm,zone,hour,level_m,height_m\n"

// Looking at all the earlier lines again for each new one would take too long.
test "many blank lines before the header are passed over quickly" {
  expect read_in_pieces("\n".repeat(200_000) + header + "a,n,0,1,2\n", 1) == ["200002 a|n|0|1|2"]
}

test "a long run of anything, before the header or after it, is read quickly and correctly" {
  stuffing = each("\r\n", " ", "a", `"`, "\"\n", "\u{feff}").repeat(200_000)
  row = "a,n,0,1,2\n"
  text = each(
    stuffing + header + row,
    "\u{feff}" + stuffing + header + row,
    header + stuffing + row,
    header + row + stuffing,
  )
  expect read_in_pieces(text, 3) == read_whole(text)
}
