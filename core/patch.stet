// How to turn a file's earlier bytes, which are its basis, into its later ones.

import ./contents { Contents }
import ./log { Edits }

// Keep the first `kept` bytes of the basis, extend them with zeros to `size`, and write the pieces.
internal data Patch { kept: Size, size: Size, pieces: List<Piece> }

internal data Piece { offset: Size, bytes: List<u8> }

// Returns the patch for a file that was `basis`, and became `after` by these edits.
internal fn Patch.between(basis: Contents, after: Contents, edits: Edits) -> Patch {
  pieces = edits.written.list()
    .map(((start, end)) => { Piece { offset: start, bytes: after.slice(start, end) } })

  Patch { kept: edits.kept, size: after.size, pieces }
}

// Whether the patch stays inside both its basis and its result.
internal fn Patch.fits(self, basis: Contents) -> Bool {
  @kept <= min(basis.size, @size) and @pieces.all(piece => piece.offset + piece.bytes.size <= @size)
}

internal fn Patch.applied_to(self, basis: Contents) -> Contents {
  require @fits(basis)

  var contents = copy basis
  contents.resize(@kept)
  contents.resize(@size)
  for piece in @pieces { contents.write(piece.offset, piece.bytes) }
  contents
}
