// How to turn a file's earlier bytes, which are its basis, into its later ones.

import ./contents { Contents, page_size }
import ./log { Edits }
import ./reuse { Index }

// Keep the first `kept` bytes of the basis, extend them with zeros to `size`, and write the pieces.
internal data Patch { kept: Size, size: Size, pieces: List<Piece> }

// A piece starts `gap` bytes after the end of the one before, which takes less to say than its
// offset.
internal data Piece { gap: Size, source: Source }

internal type Source = bytes(List<u8>) | basis(from: Size, length: ReusedLength)

// A longer run takes several pieces. Otherwise a few forged bytes could ask for all of a huge file.
const max_reused = 1 << 20
internal type ReusedLength = Int where 0 <= it <= max_reused

fn Source.size(self) -> Size {
  match self {
    :bytes(bytes) => bytes.size
    :basis(_, length) => length
  }
}

// Returns the patch for a file that was `basis`, and became `after` by these edits.
internal fn Patch.between(basis: Contents, after: Contents, edits: Edits) -> Patch {
  written = edits.written.list()
  index = Index.of(basis, displaced(basis, edits.kept, written))
  var pieces = List<Piece>(), done = 0
  for (start, end) in written {
    var bytes = after.slice(start, end), gap = start - done, at = 0
    for run in index.matches(basis, bytes, start) {
      if at < run.at {
        pieces.push(Piece { gap: replace(edit gap, 0), source: :bytes(bytes[at..run.at]) })
      }

      for part in 0..run.length by max_reused {
        source = Source.basis(run.from + part, min(run.length - part, max_reused))
        pieces.push(Piece { gap: replace(edit gap, 0), source })
      }

      at = run.at + run.length
    }

    bytes.remove_range(0, at)
    if not bytes.is_empty() { pieces.push(Piece { gap, source: :bytes(bytes) }) }
    done = end
  }

  Patch { kept: edits.kept, size: after.size, pieces }
}

// Returns the ranges of the basis that were overwritten or cut off. Looking only there keeps a
// small edit to a large file cheap.
fn displaced(basis: Contents, kept: Size, written: [(Int, Int)]) -> List<(Int, Int)> {
  var ranges =
    written.filter_map(((start, end)) => if start < kept { (start, min(end, kept)) } else { none })
  if kept < basis.size {
    for page in basis.stored_offsets() {
      if page + page_size > kept { ranges.push((max(page, kept), page + page_size)) }
    }
  }

  ranges
}

// Returns the patch that makes a file from an empty one.
internal fn Patch.whole(file: Contents) -> Patch {
  var pieces = List<Piece>(), done = 0
  for offset in file.stored_offsets() {
    bytes = file.stored_from(offset)
    pieces.push(Piece { gap: offset - done, source: :bytes(bytes) })
    done = offset + bytes.size
  }

  Patch { kept: 0, size: file.size, pieces }
}

// Whether the patch stays inside both its basis and its result.
internal fn Patch.fits(self, basis: Contents) -> Bool {
  var room: Int = @size
  for piece in @pieces {
    room -= piece.gap + piece.source.size()
    if room < 0 { return false }
    if piece.source is :basis(from, length) and from + length > basis.size { return false }
  }

  @kept <= min(basis.size, @size)
}

internal fn Patch.applied_to(self, basis: Contents) -> Contents {
  require @fits(basis)

  var contents = copy basis, at = 0
  contents.resize(@kept)
  contents.resize(@size)
  for piece in @pieces {
    at += piece.gap
    match piece.source {
      :bytes(bytes) => contents.write(at, bytes)
      :basis(from, length) => contents.write(at, basis.slice(from, from + length))
    }

    at += piece.source.size()
  }

  contents
}
