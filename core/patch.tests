import ./ranges { Ranges }

type Offset = Int where 0 <= it <= 200
type Edit = write(Offset, List<u8>) | resize(Offset)

// Makes the edits, and returns the file and its patch.
fn edited(basis: Contents, changes: [Edit]) -> (Contents, Patch) {
  var after = copy basis, edits = Edits { kept: basis.size, written: Ranges.empty() }
  for change in changes {
    match change {
      :write(offset, bytes) => {
        after.write(offset, bytes)
        edits.written.add(offset, offset + bytes.size)
      }
      :resize(size) => {
        after.resize(size)
        edits.cut(size)
      }
    }
  }

  (after, Patch.between(basis, after, edits))
}

test "a patch turns its basis into the edited file" (first: List<u8>, changes: List<Edit>) {
  basis = Contents.of(first)
  (after, patch) = edited(basis, changes)
  expect patch.applied_to(basis) == after
}

test "bytes that were cut off don't come back when the file grows again" {
  basis = Contents.of("secret")
  (_, patch) = edited(basis, [:resize(2), :write(4, copy "x".bytes)])
  expect patch.applied_to(basis).text() == "se\0\0x"
}

test "a patch that reaches outside its files doesn't fit" {
  basis = Contents.of("soup")
  expect not Patch { kept: 5, size: 9, pieces: [] }.fits(basis)
  expect not Patch { kept: 4, size: 3, pieces: [] }.fits(basis)
  expect not Patch { kept: 4, size: 4, pieces: [Piece { gap: 3, bytes: [1, 2] }] }.fits(basis)
}
