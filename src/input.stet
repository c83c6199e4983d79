// Reads a long input file on all cores, with only a few of its pieces in memory.
import cores
import io
import ./pieces { Cutter, Piece }
import ./rows { Group, Layout }
import ./sheet { Unreadable }

const piece_size = 32 * 1024  // Larger pieces are no faster, and their rows take more memory.
const most_attempts = 3

// Starts from `empty`, and passes `add` the rows of each piece in order. A file that's rewritten
// meanwhile is read again, so that a forecast is never part old and part new.
pub fn read<T: Owned + Copy>(
  path: Path,
  layout: Layout,
  empty: T,
  add: concurrent fn(edit T, [Group]),
) -> T {
  claim if succeeds { last has_changed returned false }
  claim after read_once returned _ { has_changed called }

  for _ in 0..most_attempts {
    before = io.stat(path)
    found = read_once(path, layout, empty, add) catch e {
      if has_changed(path, before) { continue }
      fail e
    }

    if has_changed(path, before) { continue }
    if found.fault is some(fault) { fail fault }
    return found.total
  }

  fail io.error(path, :changed)
}

fn has_changed(path: Path, before: io.Stat?) -> Bool {
  // Only what's known not to be a file, such as a pipe, passes without a second look.
  claim if succeeds and not result {
    (before is some(seen) and seen.kind != :file) or last io.stat(path) returned before
  }

  if before is some(seen) and seen.kind != :file { return false }
  io.stat(path) != before
}

type Source { reader: io.Reader, cutter: Cutter? }

fn Source.next(edit self) -> Piece? {
  edit cutter = try @cutter
  while @reader.fill(piece_size) > 0 {
    size = min(@reader.buffered().size, piece_size)
    piece = cutter.add(@reader.buffered()[..size])
    @reader.skip(size)
    if piece is not none { return piece }
  }

  (try @cutter.take()).finish()
}

// A fault doesn't end the reading, since a file that isn't text is reported as that instead.
type Found<T> { total: T, fault: Unreadable? = none }

fn read_once<T: Owned + Copy>(
  path: Path,
  layout: Layout,
  empty: T,
  add: concurrent fn(edit T, [Group]),
) -> Found<T> {
  (found, _) = cores.fold_stream(
    Source { reader: io.reader(path), cutter: Cutter.new() },
    Source.next,
    :in_order,
    Found { total: empty },
    piece => {
      text = piece.bytes.utf8() else fail io.error(path, :not_utf8)
      (Found { total: rows.read(layout, piece, text) }) catch fault {
        Found { total: List<Group>(), fault }
      }
    },
    (edit whole, take part) => {
      if whole.fault is none {
        add(edit whole.total, part.total)
        whole.fault = part.fault
      }
    },
  )

  found
}
