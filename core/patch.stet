// How to turn a file's earlier bytes, which are its basis, into its later ones.

part proofs/patch

import ./contents { Contents }
import ./finder { Finder }
import ./log { Edits }
import ./volume { Id }

// Keep the first `kept` bytes of the basis, extend them with zeros to `size`, and write the pieces.
// One with a loan starts from that, in place of the basis.
internal data Patch { kept: Size, size: Size, pieces: List<Piece>, loan: Loan? = none }

// A file of the baseline. Both ends have its bytes, so only its `Lender` crosses the link.
internal data Loan { file: Id, contents: Contents }

// The checksum lets the shore see that it remembers the same bytes as the ship.
internal data Lender { file: Id, checksum: u32 }

internal fn Loan.lender(self) -> Lender { Lender { file: @file, checksum: @contents.checksum() } }

internal fn Patch.start(self, basis: Contents) -> read Contents {
  if @loan is some(loan) { loan.contents } else { basis }
}

// A piece starts `gap` bytes after the end of the one before, which takes less to say than its
// offset.
internal data Piece { gap: Size, source: Source }

internal type Source = bytes(List<u8>) | basis(from: Size, length: ReusedLength)

// A longer run takes several pieces. Otherwise a few forged bytes could ask for all of a huge file.
internal const max_reused = 1 << 20
internal type ReusedLength = Int where 0 <= it <= max_reused

fn Source.size(self) -> Size {
  match self {
    :bytes(bytes) => bytes.size
    :basis(_, length) => length
  }
}

// Whether the patch turns `basis` into exactly the bytes of `after`.
internal spec fn Patch.rebuilds(self, basis: Contents, after: Contents) -> Bool {
  opaque

  @is_inside(basis)
    and @size == after.size
    and every at: Size { patched(@start(basis), @kept, @pieces, at) == after.byte(at) }
}

internal spec fn Patch.is_inside(self, basis: Contents) -> Bool {
  available = @start(basis).size
  @kept <= min(available, @size) and end_of(@pieces) <= @size and are_within(@pieces, available)
}

spec fn are_within(pieces: [Piece], size: Int) -> Bool {
  every piece in pieces {
    if piece.source is :basis(from, length) { from + length <= size }
  }
}

spec fn end_of(pieces: [Piece]) -> Int { pieces.sum(piece => piece.gap + piece.source.size()) }

// Returns the byte that a patch with these pieces leaves at an offset.
spec fn patched(basis: Contents, kept: Int, pieces: [Piece], at: Int) -> u8 {
  last = pieces.last() else return if at < kept { basis.byte(at) } else { 0 }
  others = pieces[..pieces.size - 1]
  last.source.byte(basis, at - end_of(others) - last.gap) else patched(basis, kept, others, at)
}

spec fn Source.byte(self, basis: Contents, at: Int) -> u8? {
  match self {
    :bytes(bytes) => try bytes.get(at)
    :basis(from, length) => if 0 <= at < length { basis.byte(from + at) } else { none }
  }
}

// Returns the patch for a file that was `basis`, and became `after` by these edits.
internal fn Patch.between(
  basis: Contents,
  after: Contents,
  edits: Edits,
  edit finder: Finder,
) -> Patch {
  proved require edits.explain(basis, after)
  claim result.rebuilds(basis, after) and result.loan is none

  written = edits.written.list()
  var pieces = List<Piece>(), done = 0
  for i, (start, end) in written {
    invariant done == (if i == 0 { 0 } else { written[i - 1].1 })
      and done == end_of(pieces)
      and done <= after.size
    invariant rebuild_up_to(basis, after, edits.kept, pieces, done)

    var bytes = after.slice(start, end), gap = start - done, at = 0
    runs = finder.matches(basis, bytes, start, after.size)
    for j, run in runs {
      invariant 0 <= at <= (runs.get(j)?.at else bytes.size) and (gap == 0 or at == 0)
      invariant end_of(pieces) + gap == start + at
      invariant rebuild_up_to(basis, after, edits.kept, pieces, start + at)

      if at < run.at {
        pieces.push(Piece { gap: replace(edit gap, 0), source: :bytes(bytes[at..run.at]) })
      }

      at = run.at
      while at < run.at + run.length {
        invariant end_of(pieces) + gap == start + at
        invariant rebuild_up_to(basis, after, edits.kept, pieces, start + at)

        length = min(run.at + run.length - at, max_reused)
        source = Source.basis(run.from + at - run.at, length)
        pieces.push(Piece { gap: replace(edit gap, 0), source })
        at += length
      }
    }

    bytes.remove_range(0, at)
    if not bytes.is_empty() { pieces.push(Piece { gap, source: :bytes(bytes) }) }

    done = end
  }

  Patch { kept: edits.kept, size: after.size, pieces }
}

// Returns the patch that makes a file from an empty one.
internal fn Patch.whole(file: Contents) -> Patch {
  var pieces = List<Piece>(), done = 0
  for offset in file.stored_offsets() {
    bytes = file.stored_from(offset)
    pieces.push(Piece { gap: offset - done, source: :bytes(bytes) })
    done = offset + bytes.size
  }

  Patch { kept: 0, size: file.size, pieces }
}

// Whether the patch stays inside both its basis and its result.
internal fn Patch.fits(self, basis: Contents) -> Bool {
  claim result == @is_inside(basis)

  available = @start(basis).size
  var room: Int = @size
  for piece in @pieces {
    room -= piece.gap + piece.source.size()
    if room < 0 { return false }
    if piece.source is :basis(from, length) and from + length > available { return false }
  }

  @kept <= min(available, @size)
}

internal fn Patch.applied_to(self, basis: Contents) -> Contents {
  require @fits(basis)
  claim @rebuilds(basis, result)

  start = @start(basis)
  var contents = copy start, at = 0
  contents.resize(@kept)
  contents.resize(@size)
  for i, piece in @pieces {
    invariant at == end_of(@pieces[..i]) and contents.size == @size

    // The file has what the pieces so far give.
    invariant every offset: Size {
      contents.byte(offset) == patched(start, @kept, @pieces[..i], offset)
    }

    at += piece.gap
    match piece.source {
      :bytes(bytes) => contents.write(at, bytes)
      :basis(from, length) => contents.write(at, start.slice(from, from + length))
    }

    at += piece.source.size()
  }

  contents
}
