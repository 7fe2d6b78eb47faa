// How to turn a file's earlier bytes, which are its basis, into its later ones.

import ./contents { Contents }
import ./log { Edits }

// Keep the first `kept` bytes of the basis, extend them with zeros to `size`, and write the pieces.
internal data Patch { kept: Size, size: Size, pieces: List<Piece> }

// A piece starts `gap` bytes after the end of the one before, which takes less to say than its
// offset.
internal data Piece { gap: Size, bytes: List<u8> }

// Returns the patch for a file that was `basis`, and became `after` by these edits.
internal fn Patch.between(basis: Contents, after: Contents, edits: Edits) -> Patch {
  var pieces = List<Piece>(), done = 0
  for (start, end) in edits.written.list() {
    pieces.push(Piece { gap: start - done, bytes: after.slice(start, end) })
    done = end
  }

  Patch { kept: edits.kept, size: after.size, pieces }
}

// Returns the patch that makes a file from an empty one.
internal fn Patch.whole(file: Contents) -> Patch {
  var pieces = List<Piece>(), done = 0
  for offset in file.stored_offsets() {
    bytes = file.stored_from(offset)
    pieces.push(Piece { gap: offset - done, bytes })
    done = offset + bytes.size
  }

  Patch { kept: 0, size: file.size, pieces }
}

// Whether the patch stays inside both its basis and its result.
internal fn Patch.fits(self, basis: Contents) -> Bool {
  var room: Int = @size
  for piece in @pieces {
    room -= piece.gap + piece.bytes.size
    if room < 0 { return false }
  }

  @kept <= min(basis.size, @size)
}

internal fn Patch.applied_to(self, basis: Contents) -> Contents {
  require @fits(basis)

  var contents = copy basis, at = 0
  contents.resize(@kept)
  contents.resize(@size)
  for piece in @pieces {
    at += piece.gap
    contents.write(at, piece.bytes)
    at += piece.bytes.size
  }

  contents
}
