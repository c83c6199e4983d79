import system { FakeDisk }
import unix { FileInfo }
import ./coast

with Fs, Disk, FileInfo, FileControl = FakeDisk.new()

// Each version of the file has one stretch, whose name is a letter longer than the last one's.
fn version(name: Str, ending: [u8]) -> List<u8> {
  concat(["stretch,distance_m,elevation_m\n{name},0,0\n", ending])
}

// Returns the names that were read. The file is replaced as each version is read, up to `last`.
fn read_while_rewritten(last: Str, old_ending: [u8] = []) -> List<Text> {
  io.save("profiles", version("x", if last == "x" { [] } else { old_ending }))
  read("profiles", coast.profiles_layout, List<Text>(), (edit names, groups) => {
    for group in groups {
      names.push(group.name)
      if group.name == last { continue }
      next = group.name + "x"
      io.save("profiles", version(next, if next == last { [] } else { old_ending })) catch _ {
        panic("the disk has room")
      }
    }
  })
}

test "a file that changes while it's read is read again, and nothing is kept of the old one" {
  last = each("x", "xx", "xxx")
  expect read_while_rewritten(last) == [last]
}

test "a fault in a file that has changed since isn't reported" {
  expect read_while_rewritten("xxx", each(copy "half a ro".bytes, [0xff])) == ["xxx"]
}

test "a file that keeps changing is refused" {
  expect read_while_rewritten("xxxx") fails io.Error { reason: :changed, .. }
}

test "a file that appears just before it's opened is read again if it changes" {
  FileInfo.stat.answer_next(:failed(:missing))
  expect read_while_rewritten("xx") == ["xx"]
}
