// Finds short runs of a file's new bytes in a basis that both ends have. The ship uses it for a
// replay and the shore for a fetch, both through finder.stet.
//
// Most programs save a document by writing all of it again, so a small edit would otherwise send
// the whole file. This is rsync's idea, without its round trip, since the sender has both files.

import ./contents { Contents, page_size }

// A shorter run isn't worth a piece of its own. It's also how many bytes are hashed.
internal const min_match = 16

// How far apart the indexed offsets are. It divides the page size, so no hashed run crosses a page.
const stride = 32

// How far ahead of the scan a slot is prefetched.
const lookahead = 32

const tag_bits: u64 = 0xff00_0000_0000_0000

// `length` of the new bytes, from `at` on, are the same as the basis has from `from` on.
internal data Match { at: Int, from: Int, length: Int }

internal fn Match.end(self) -> Int { @at + @length }

internal spec fn is_match(run: Match, basis: Contents, bytes: [u8]) -> Bool {
  run.length > 0 and is_same(run, basis, bytes)
}

internal spec fn is_same(run: Match, basis: Contents, bytes: [u8]) -> Bool {
  0 <= run.at <= run.at + run.length <= bytes.size
    and 0 <= run.from <= basis.size - run.length
    and basis.has_at(run.from, bytes[run.at..run.at + run.length])
}

// Whether these are all real, in order and apart, and none goes past `end`.
internal spec fn are_matches(runs: [Match], basis: Contents, bytes: [u8], end: Int) -> Bool {
  every i, run in runs {
    is_match(run, basis, bytes) and run.at + run.length <= (runs.get(i + 1)?.at else end)
  }
}

// A slot is 0, or holds one more than an offset in the basis, with 8 bits of its hash above that. A
// later offset may overwrite an earlier one, since a match grows backwards too.
internal type Index { slots: List<u64> }

// Indexes these ranges of the basis.
internal fn Index.of(basis: Contents, ranges: [(Int, Int)]) -> Index {
  count = ranges.sum(((start, end)) => (end - start) / stride)
  var slots = List.filled(1 << u64(count).bit_width(), u64(0))
  for (start, end) in ranges {
    for offset in start.round_up(stride)..=end - min_match by stride {
      stored = basis.stored_from(offset)
      if stored.size < min_match { continue }
      hash = hash_at(stored, 0)
      slots[slot_of(hash, slots.size)] = (hash & tag_bits) | u64(offset + 1)
    }
  }

  Index { slots }
}

// Returns matches for `bytes`, in order and apart. They were written at `offset` in the file.
internal fn Index.matches(self, basis: Contents, bytes: [u8], offset: Size) -> List<Match> {
  claim are_matches(result, basis, bytes, bytes.size)

  var found = List<Match>(), at = 0, unmatched = 0
  if basis.size < min_match { return found }

  // Bytes tend to have moved as far as the last match did, and in a file that repeats itself that's
  // a better guess than the index's.
  var shift: Int = offset
  while at <= bytes.size - min_match {
    invariant 0 <= unmatched <= at <= bytes.size and at + shift >= 0
    invariant are_matches(found, basis, bytes, unmatched)

    if at + lookahead <= bytes.size - min_match {
      @slots.prefetch(slot_of(hash_at(bytes, at + lookahead), @slots.size))
    }

    candidate = @candidate(hash_at(bytes, at))
    if candidate is none and (at - unmatched) % stride != 0 {
      at += 1
      continue
    }

    var from = at + shift, length = common_length(basis, from, bytes[at..])
    if length < min_match and candidate is some(other) {
      (from, length) = (other, common_length(basis, other, bytes[at..]))
    }

    if length < min_match {
      at += 1
      continue
    }

    found.push(extended_back(Match { at, from, length }, basis, bytes, unmatched))
    shift = from - at
    at += length
    unmatched = at
  }

  found
}

// Returns a match with all that's the same just before it, as far back as `limit`. It may be empty.
internal fn extended_back(run: Match, basis: Contents, bytes: [u8], limit: Int) -> Match {
  proved require 0 <= limit <= run.at and is_same(run, basis, bytes)
  claim limit <= result.at <= run.at and is_same(result, basis, bytes)
  claim result.at + result.length == run.at + run.length

  var longer = run, step = 1
  while step > 0 {
    (at, from) = (longer.at - step, longer.from - step)
    if at >= limit and from >= 0 and common_length(basis, from, bytes[at..longer.at]) == step {
      longer = Match { at, from, length: longer.length + step }
      step *= 2
    } else {
      step /= 2
    }
  }

  longer
}

fn Index.candidate(self, hash: u64) -> Size? {
  slot = @slots[slot_of(hash, @slots.size)]

  // The tag is tested first, since that branch is predictable and the other isn't.
  if (slot ^ hash) & tag_bits != 0 or slot == 0 { none } else { Int(slot & ~tag_bits) - 1 }
}

internal fn hash_at(bytes: [u8], at: Int) -> u64 {
  mixed = (bytes.load_le64(at) *% 0x9e37_79b9_7f4a_7c15) ^ bytes.load_le64(at + 8)
  (mixed ^ (mixed >> 32)) *% 0xd6e8_feb8_6659_fd93
}

fn slot_of(hash: u64, slots: Int) -> Int { Int(hash >> 24) & (slots - 1) }

// Returns how many of the first of `bytes` the basis has, from `from` on.
internal fn common_length(basis: Contents, from: Int, bytes: [u8]) -> Int {
  proved require from >= 0
  claim 0 <= result <= bytes.size and (result == 0 or from + result <= basis.size)
  claim basis.has_at(from, bytes[..result])

  limit = min(bytes.size, basis.size - from)
  var length = 0
  while length < limit {
    part = bytes[length..limit].first_items(page_size - (from + length) % page_size)
    stored = basis.stored_from(from + length)
    var same = part.common_prefix(stored).size
    if same == stored.size {
      same += part[same..].find_where(byte => byte != 0) else part.size - same
    }

    length += same
    if same < part.size { break }
  }

  length
}
