// An offset that's close to the edge of one of the first few pages.
data Spot { page: u8, shift: u8 }

fn Spot.offset(self) -> Size { max(Int(@page) % 4 * page_size + Int(@shift) % 8 - 4, 0) }

type Edit = write(Spot, List<u8>) | fill(Spot, Spot, u8) | resize(Spot)

fn plain_write(edit file: List<u8>, offset: Int, bytes: [u8]) {
  if bytes.is_empty() { return }
  file.grow_to(offset + bytes.size, 0)
  file[offset..offset + bytes.size].copy_from(bytes)
}

test "contents behave like a plain list of bytes" (edits: List<Edit>, from: Spot, to: Spot) {
  var contents = Contents.empty(), plain = List<u8>()
  for change in edits {
    match change {
      :write(spot, bytes) => {
        contents.write(spot.offset(), bytes)
        plain_write(edit plain, spot.offset(), bytes)
      }
      :fill(spot, length, byte) => {
        bytes = List.filled(length.offset(), byte)
        contents.write(spot.offset(), bytes)
        plain_write(edit plain, spot.offset(), bytes)
      }
      :resize(spot) => {
        contents.resize(spot.offset())
        plain.truncate(spot.offset())
        plain.grow_to(spot.offset(), 0)
      }
    }
  }

  expect contents.bytes() == plain
  expect contents == Contents.of(plain)
  expect contents.fingerprint() == Contents.of(plain).fingerprint()
  end = min(to.offset(), plain.size)
  start = min(from.offset(), end)
  expect contents.slice(start, end) == plain[start..end]
}

test "a copy keeps its bytes when the original is edited" {
  var contents = Contents.of("soup")
  before = contents
  contents.write(1, "oa")
  expect before.text() == "soup" and contents.text() == "soap" and before != contents
}

test "a gap takes no memory" {
  var contents = Contents.of("bow")
  contents.write(max_file_size - 5, "stern")
  expect contents.pages.size == 2
  expect contents.slice(max_file_size - 6, max_file_size) == "\0stern".bytes
  contents.resize(2)
  expect contents == Contents.of("bo")
}

test "a byte that's changed or moved, or a zero that's added, changes the fingerprint" {
  var seen = Set<Fingerprint>()
  for size in [page_size + 20, page_size + 21] {
    for at in 0..page_size + 20 {
      for byte in [u8(1), u8(128)] {
        var contents = Contents.empty()
        contents.resize(size)
        contents.write(at, [byte])
        expect seen.add(contents.fingerprint())
      }
    }
  }
}
