// Finds the patch between two files by comparing them, since the shore keeps no log of its edits.

import ./contents { Contents, page_size }
import ./landmarks { landmarks, landmarks_in }
import ./patch { Patch, Piece, max_reused }
import ./ranges { Ranges }
import ./reuse { Index, Match, common_length }

// About how many bytes it takes to start another piece.
const piece_cost = 8

// A run this long is more than a line or two that happen to look alike.
const long_match = 512

// A patch that's being written. Its pieces go over the bytes `beneath`, and end at `done`.
type Draft { beneath: Contents, pieces: List<Piece> = [], done: Int = 0 }

internal fn compare(basis: Contents, after: Contents) -> Patch {
  claim result.loan is none

  stored = basis.stored_offsets()
  var pages = (stored + after.stored_offsets()).filter(page => page < after.size).sorted()
  pages.dedup()
  kept = worth_keeping(basis, after, pages)
  var draft = Draft { beneath: Patch { kept, size: after.size, pieces: [] }.applied_to(basis) }

  index = Index.of(basis, stored.map(page => (page, page + basis.stored_from(page).size)))
  offsets = landmarks_in(basis)
  for (start, end) in unequal_pages(draft.beneath, after, pages) {
    bytes = after.slice(start, end)
    var at = 0
    for run in matches(basis, index, long_matches(basis, offsets, bytes), bytes, start) {
      draft.write(start + at, bytes[at..run.at])
      draft.reuse(start + run.at, run.from, run.length, kept)
      at = run.at + run.length
    }

    draft.write(start + at, bytes[at..])
  }

  Patch { kept, size: after.size, pieces: draft.pieces }
}

// Returns how much of the basis to start from. Keeping a page saves a piece if it's unchanged, but
// what has become a gap then has to be overwritten with zeros.
fn worth_keeping(basis: Contents, after: Contents, pages: [Int]) -> Size {
  var kept = min(basis.size, after.size), saving = 0
  for page in reverse pages {
    (was, now) = (basis.stored_from(page).first_items(after.size - page), after.stored_from(page))
    saving += if was == now { -piece_cost } else { zeroed(was, now) - piece_cost }
    if saving > 0 { (kept, saving) = (min(kept, page), 0) }
  }

  kept
}

// Returns how many of a page's bytes have become zeros.
fn zeroed(was: [u8], now: [u8]) -> Int {
  var count = 0
  for i, byte in was {
    if byte != 0 and (now.get(i) else 0) == 0 { count += 1 }
  }

  count
}

// Returns ranges that cover all that differs between two files of the same size.
fn unequal_pages(a: Contents, b: Contents, pages: [Int]) -> List<(Int, Int)> {
  var ranges = Ranges.empty()
  for page in pages {
    (one, other) = (a.stored_from(page), b.stored_from(page))
    if one == other { continue }

    // Whole pages join up into long matches, but one that's mostly a gap isn't worth reading.
    used = max(one.size, other.size)
    length = if used > page_size / 8 { page_size } else { used }
    ranges.add(page, min(page + length, b.size))
  }

  ranges.list()
}

// Returns the long runs that the basis has too. These are found first, since in a table whose lines
// look alike, the index would go on matching each line with a part of the wrong one.
fn long_matches(basis: Contents, offsets: Map<u64, Size>, bytes: [u8]) -> List<Match> {
  var found = List<Match>(), unmatched = 0
  if basis.size < long_match { return found }
  for mark in landmarks(bytes) {
    if mark.at < unmatched { continue }
    var at = mark.at, from = offsets.get(mark.hash) else continue
    end = at + common_length(basis, from, bytes[at..])
    if end - at < long_match { continue }
    while at > unmatched and from > 0 and common_length(basis, from - 1, bytes[at - 1..at]) == 1 {
      (at, from) = (at - 1, from - 1)
    }

    found.push(Match { at, from, length: end - at })
    unmatched = end
  }

  found
}

// Returns the long matches, with the index's between them. The bytes are at `offset` in their file.
fn matches(basis: Contents, index: Index, long: [Match], bytes: [u8], offset: Size) -> List<Match> {
  var found = List<Match>(), at = 0, from: Int = offset
  for i in 0..=long.size {
    end = long.get(i)?.at else bytes.size
    for run in index.matches(basis, bytes[at..end], from) {
      found.push(Match { ..run, at: at + run.at })
    }

    next = long.get(i) else break
    found.push(next)
    (at, from) = (next.at + next.length, next.from + next.length)
  }

  found
}

// Adds the bytes that differ from those beneath them, which leaves out a gap's zeros.
fn Draft.write(edit self, offset: Int, bytes: [u8]) {
  for (start, end) in unequal_runs(bytes, @beneath.slice(offset, offset + bytes.size)) {
    @pieces.push(Piece { gap: offset + start - @done, source: :bytes(bytes[start..end]) })
    @done = offset + end
  }
}

// Adds a run of the basis, unless it's in that place already.
fn Draft.reuse(edit self, offset: Int, from: Int, length: Int, kept: Size) {
  if from == offset and from + length <= kept { return }
  for start in 0..length by max_reused {
    part = min(length - start, max_reused)
    @pieces.push(Piece { gap: offset + start - @done, source: :basis(from + start, part) })
    @done = offset + start + part
  }
}

// Returns where two lists differ. Runs that are close together are joined.
fn unequal_runs(a: [u8], b: [u8]) -> List<(Int, Int)> {
  var runs = List<(Int, Int)>()
  for i, byte in a {
    if byte == b[i] { continue }
    if edit runs.last() is some(run) and i - run.1 < piece_cost {
      run.1 = i + 1
    } else {
      runs.push((i, i + 1))
    }
  }

  runs
}
