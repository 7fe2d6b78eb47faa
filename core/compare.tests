import random
import ./contents { page_size }
import ./wire { put_patch }
import ../tests/cruise { noise }

// Checks the patch between two files, and returns its size on the link.
fn cost(basis: Contents, after: Contents) -> Int {
  var finder = Finder.of(basis)
  patch = compare(basis, after, edit finder)
  expect patch.applied_to(basis) == after
  var out = List<u8>()
  put_patch(edit out, patch)
  out.size
}

fn edit_at_random(edit rng: random.Rng, edit file: Contents) {
  at = if rng.chance(0.3) { page_size * rng.below(5) } else { rng.below(20_000) }
  size = rng.below(if rng.chance(0.5) { 20 } else { 9000 })
  match rng.below(5) {
    0 => file.resize(at)
    1 => file.write(at, List.filled(size, u8(0)))
    2 => file.write(at, file.bytes().last_items(size))
    else => file.write(at, rng.bytes(size))
  }
}

test "the patch between any two files rebuilds the second" (seed: u64) {
  var rng = random.new(seed), file = Contents.empty()
  for _ in 0..10 {
    basis = file
    for _ in 0..rng.below(4) { edit_at_random(edit rng, edit file) }
    _ = cost(basis, file)
  }
}

test "a few bytes that are inserted, dropped or overwritten cost little" {
  var bytes = noise(1, 300_000)
  basis = Contents.of(bytes)
  at = each(0, 4090, 150_000, 299_990)
  match each(0..3) {
    0 => bytes = concat([bytes[..at], "0123456789", bytes[at..]])
    1 => bytes.remove_range(at, at + 10)
    else => bytes[at..at + 10].copy_from("0123456789")
  }

  expect cost(basis, Contents.of(bytes)) < 60
}

test "a gap costs nothing, wherever it starts and whatever it replaces" {
  basis = Contents.of(noise(1, 100_000))
  var after = copy basis
  after.resize(each(0, 50_001, 99_000, 100_000))
  after.write(each(99_999, 1_000_000_000, (1 << 56) - 10), "0123456789")
  expect cost(basis, after) < 60
}

test "zeroing a byte of a sparse file costs nothing for its other pages" {
  var basis = Contents.empty()
  for n in 0..1000 { basis.write(n << 40, "island") }
  var after = copy basis
  after.write(5, [0])
  expect cost(basis, after) < 60
}

test "a line that's added to a table of lines that look alike costs little" {
  width = each(16, 32, 37, 40, 64, 80, 128)
  var lines = List.filled_by(10_000, n => "cabin {n.zero_pad(5)}".pad_end(width - 1) + "\n")
  basis = Contents.of(lines.join(""))
  for at in [7003, 5000, 117][..each(1, 3)] {
    lines.insert(at, "cabin 99999".pad_end(width - 1) + "\n")
  }

  expect cost(basis, Contents.of(lines.join(""))) < 400
}
