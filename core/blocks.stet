// Finds long runs of new bytes that a basis has too, by the hashes of its blocks. Unlike a few
// bytes, a block that spans many lines can tell one part of a table from another.

import ./contents { Contents }
import ./reuse { Match, common_length, extended_back, is_match }

// A block's width is a multiple of this.
const unit = 256

// A block's hash is a polynomial in this, so it can be moved along by a byte in constant time.
const base: u64 = 0x9e37_79b9_7f4a_7c15

// What each byte of a unit is multiplied by.
const weights: List<u64> = List.filled_by(unit, i => power(unit - i))

// A hash of 0 marks an empty slot. Zeros have that hash too, but they say little about a file.
data Slot { hash: u64 = 0, from: Size = 0 }

// A slot keeps the first of the blocks that want it, since a match can go furthest from there.
internal type Blocks { width: Size, slots: List<Slot>, first_weight: u64 }

// Indexes the blocks that are wholly within these ranges of the basis.
internal fn Blocks.of(basis: Contents, ranges: [(Int, Int)], width: Size) -> Blocks {
  count = ranges.sum(((start, end)) => (end - start) / width)
  var slots = List.filled(2 << u64(count).bit_width(), Slot {})
  for (start, end) in ranges {
    for from in start..=end - width by width {
      hash = hash_of(basis.slice(from, from + width))
      edit slot = slots[slot_of(hash, slots.size)]
      if slot.hash == 0 { slot = Slot { hash, from } }
    }
  }

  Blocks { width, slots, first_weight: power(width) }
}

// Returns matches for `bytes` that are at least a block long.
internal fn Blocks.matches(self, basis: Contents, bytes: [u8]) -> List<Match> {
  claim every run in result { is_match(run, basis, bytes) }

  var found = List<Match>(), done = 0
  while @first_match(basis, bytes, done, bytes.size) is some(run) {
    found.push(extended_back(run, basis, bytes, done))
    done = run.end()
  }

  found
}

// Whether it has one match in place of two that come one after the other.
internal fn Blocks.joins(self, basis: Contents, bytes: [u8], first: Match, second: Match) -> Bool {
  proved require first.at >= 0

  run = @first_match(basis, bytes, first.at, first.at + @width) else return false
  run.end() >= second.end() and extended_back(run, basis, bytes, first.at).at == first.at
}

// Looks for a block that starts from `start` up to `end`.
fn Blocks.first_match(self, basis: Contents, bytes: [u8], start: Size, end: Int) -> Match? {
  claim if result is some(run) { is_match(run, basis, bytes) and run.at >= start }

  var hash = hash_of(try bytes.slice(start, start + @width))
  for at in start..end {
    slot = @slots[slot_of(hash, @slots.size)]
    if slot.hash == hash and hash != 0 {
      length = common_length(basis, slot.from, bytes[at..])
      if length > 0 { return Match { at, from: slot.from, length } }
    }

    next = try bytes.get(at + @width)
    hash = (hash -% u64(bytes[at]) *% @first_weight +% u64(next)) *% base
  }

  none
}

fn hash_of(block: [u8]) -> u64 {
  var hash: u64 = 0
  for part in block.chunks(unit) {
    hash = hash *% weights[0]
    for i, byte in part { hash = hash +% u64(byte) *% weights[i] }
  }

  hash
}

fn power(exponent: Int) -> u64 {
  var product: u64 = 1
  for _ in 0..exponent { product = product *% base }
  product
}

fn slot_of(hash: u64, slots: Int) -> Int { Int(hash >> 32) & (slots - 1) }
