import random
import ./contents { page_size }
import ./ranges { Ranges }

type Offset = Int where 0 <= it <= 200
type Edit = write(Offset, List<u8>) | resize(Offset)

// Makes the edits, and returns the file and its patch.
fn edited(basis: Contents, changes: [Edit]) -> (Contents, Patch) {
  var after = copy basis, edits = Edits { kept: basis.size, written: Ranges.empty() }
  for change in changes {
    match change {
      :write(offset, bytes) => {
        after.write(offset, bytes)
        edits.written.add(offset, offset + bytes.size)
      }
      :resize(size) => {
        after.resize(size)
        edits.cut(size)
      }
    }
  }

  var finder = Finder.of_displaced(basis, edits.kept, edits.written.list())
  (after, Patch.between(basis, after, edits, edit finder))
}

test "a patch turns its basis into the edited file" (first: List<u8>, changes: List<Edit>) {
  basis = Contents.of(first)
  (after, patch) = edited(basis, changes)
  expect patch.applied_to(basis) == after
}

test "bytes that were cut off don't come back when the file grows again" {
  basis = Contents.of("secret")
  (_, patch) = edited(basis, [:resize(2), :write(4, copy "x".bytes)])
  expect patch.applied_to(basis).text() == "se\0\0x"
}

test "a patch that reaches outside its files doesn't fit" {
  basis = Contents.of("soup")
  expect not Patch { kept: 5, size: 9, pieces: [] }.fits(basis)
  expect not Patch { kept: 4, size: 3, pieces: [] }.fits(basis)
  expect not Patch { kept: 4, size: 4, pieces: [Piece { gap: 3, source: :bytes([1, 2]) }] }.fits(
    basis
  )
  expect not Patch { kept: 0, size: 9, pieces: [Piece { gap: 0, source: :basis(3, 2) }] }.fits(
    basis
  )
}

fn new_bytes(patch: Patch) -> Int {
  patch.pieces.sum(piece => if piece.source is :bytes(bytes) { bytes.size } else { 0 })
}

// Returns runs of noise, of zeros and of parts of `source`.
fn collage(edit rng: random.Rng, source: [u8]) -> List<u8> {
  var bytes = List<u8>()
  for _ in 0..rng.below(6) {
    size = rng.below(if rng.chance(0.3) { 2 * page_size } else { 80 })
    match rng.below(4) {
      0 => bytes.extend(rng.bytes(size))
      1 => bytes.grow_by(size, 0)
      else => bytes.extend(source[rng.below(source.size + 1)..].first_items(size))
    }
  }

  bytes
}

test "a patch is right when the new bytes borrow from the old" (seed: u64) {
  var rng = random.new(seed)
  first = collage(edit rng, rng.bytes(5000))
  var changes = List<Edit>()
  for _ in 0..rng.below(4) {
    if rng.chance(0.4) { changes.push(:resize(rng.below(200))) }
    changes.push(:write(rng.below(200), collage(edit rng, first)))
  }

  (after, patch) = edited(Contents.of(first), changes)
  expect patch.applied_to(Contents.of(first)) == after
}

test "a file that's saved again sends only what's new" (seed: u64) {
  var rng = random.new(seed)
  first = rng.bytes(9000)
  second = concat([first[6000..], "Dear guest", first[..2000], first[2500..6000]])
  (after, patch) = edited(Contents.of(first), [:resize(0), :write(0, second)])
  expect patch.applied_to(Contents.of(first)) == after
  expect new_bytes(patch) <= 10 and patch.pieces.size <= 4
}

test "a long run that repeats itself takes few pieces" {
  first = List.filled(max_reused + 100, u8(each(0, 7)))
  var second = copy first
  second[50] = 1
  (after, patch) = edited(Contents.of(first), [:write(0, second)])
  expect patch.applied_to(Contents.of(first)) == after
  expect new_bytes(patch) == 1 and patch.pieces.size == 4
}
