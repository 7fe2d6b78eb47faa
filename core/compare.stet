// Finds the patch between two files by comparing them, where no log says how they differ.

import ./contents { Contents, worth_reading }
import ./finder { Finder }
import ./patch { Patch, Piece, max_reused }
import ./ranges { Ranges }

// About how many bytes it takes to start another piece.
const piece_cost = 8

// A patch that's being written. Its pieces go over the bytes `beneath`, and end at `done`.
type PatchWriter { beneath: Contents, pieces: List<Piece> = [], done: Int = 0 }

internal fn compare(basis: Contents, after: Contents, edit finder: Finder) -> Patch {
  claim result.loan is none

  var pages = (basis.stored_between(0, after.size) + after.stored_offsets()).sorted()
  pages.dedup()
  kept = worth_keeping(basis, after, pages)
  var writer = PatchWriter {
    beneath: Patch { kept, size: after.size, pieces: [] }.applied_to(basis),
  }

  for (start, end) in unequal_pages(writer.beneath, after, pages) {
    bytes = after.slice(start, end)
    var at = 0
    for run in finder.matches(basis, bytes, start, after.size) {
      writer.write(start + at, bytes[at..run.at])
      writer.reuse(start + run.at, run.from, run.length, kept)
      at = run.at + run.length
    }

    writer.write(start + at, bytes[at..])
  }

  Patch { kept, size: after.size, pieces: writer.pieces }
}

// Returns how much of the basis to start from. Keeping a page saves a piece if it's unchanged, but
// what has become a gap then has to be overwritten with zeros.
fn worth_keeping(basis: Contents, after: Contents, pages: [Int]) -> Size {
  var kept = min(basis.size, after.size), saving = 0
  for page in reverse pages {
    (was, now) = (basis.stored_from(page).first_items(after.size - page), after.stored_from(page))
    saving += if was == now { -piece_cost } else { zeroed(was, now) - piece_cost }
    if saving > 0 { (kept, saving) = (min(kept, page), 0) }
  }

  kept
}

// Returns how many of a page's bytes have become zeros.
fn zeroed(was: [u8], now: [u8]) -> Int {
  var count = 0
  for i, byte in was {
    if byte != 0 and (now.get(i) else 0) == 0 { count += 1 }
  }

  count
}

// Returns ranges that cover all that differs between two files of the same size. One only ends at a
// gap, since lines that have shifted can leave a page as it was, and a run should go on through it.
fn unequal_pages(a: Contents, b: Contents, pages: [Int]) -> List<(Int, Int)> {
  var ranges = Ranges.empty(), start: Int? = none, end = 0
  for page in pages {
    (one, other) = (a.stored_from(page), b.stored_from(page))
    if page > end { start = none }
    end = min(page + worth_reading(max(one.size, other.size)), b.size)
    if one != other {
      ranges.add(start else page, end)
      start = page
    }
  }

  ranges.list()
}

// Adds the bytes that differ from those beneath them, which leaves out a gap's zeros.
fn PatchWriter.write(edit self, offset: Int, bytes: [u8]) {
  for (start, end) in unequal_runs(bytes, @beneath.slice(offset, offset + bytes.size)) {
    @pieces.push(Piece { gap: offset + start - @done, source: :bytes(bytes[start..end]) })
    @done = offset + end
  }
}

// Adds a run of the basis, unless it's in that place already.
fn PatchWriter.reuse(edit self, offset: Int, from: Int, length: Int, kept: Size) {
  if from == offset and from + length <= kept { return }
  for start in 0..length by max_reused {
    part = min(length - start, max_reused)
    @pieces.push(Piece { gap: offset + start - @done, source: :basis(from + start, part) })
    @done = offset + start + part
  }
}

// Returns where two lists differ. Runs that are close together are joined.
fn unequal_runs(a: [u8], b: [u8]) -> List<(Int, Int)> {
  var runs = List<(Int, Int)>()
  for i, byte in a {
    if byte == b[i] { continue }
    if edit runs.last() is some(run) and i - run.1 < piece_cost {
      run.1 = i + 1
    } else {
      runs.push((i, i + 1))
    }
  }

  runs
}
