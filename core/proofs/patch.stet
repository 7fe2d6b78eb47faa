// Why a patch rebuilds its file.

part of patch

// Whether these pieces give `after` as far as `end`, and change nothing from there on.
spec fn rebuild_up_to(
  basis: Contents,
  after: Contents,
  kept: Int,
  pieces: [Piece],
  end: Int,
) -> Bool {
  are_within(pieces, basis.size) and every at: Size {
    patched(basis, kept, pieces, at)
      == if at < end { after.byte(at) } else if at < kept { basis.byte(at) } else { 0 }
  }
}

proof fn one_more_piece(
  basis: Contents,
  after: Contents,
  kept: Int,
  pieces: [Piece],
  piece: Piece,
) {
  spec start = end_of(pieces) + piece.gap

  require rebuild_up_to(basis, after, kept, pieces, start)
    and piece.source.gives(basis, after, start)

  claim rebuild_up_to(basis, after, kept, pieces + [piece], start + piece.source.size())
}

// Whether a source has the bytes that `after` has at `start`.
spec fn Source.gives(self, basis: Contents, after: Contents, start: Int) -> Bool {
  every at in start..start + @size() { @byte(basis, at - start) == after.byte(at) }
    and if self is :basis(from, length) { from + length <= basis.size } else { true }
}

internal proof fn rebuilds_from_alike(
  patch: Patch,
  basis: Contents,
  other: Contents,
  after: Contents,
) {
  require patch.rebuilds(basis, after) and other.is_like(basis)
  claim patch.rebuilds(other, after)

  prove every at: Size {
    patched(basis, patch.kept, patch.pieces, at) == patched(other, patch.kept, patch.pieces, at)
  } by {
    patched_alike(basis, other, patch.kept, patch.pieces, at)
  }
}

proof fn patched_alike(basis: Contents, other: Contents, kept: Int, pieces: [Piece], at: Size) {
  require other.is_like(basis) and are_within(pieces, basis.size)
  claim patched(basis, kept, pieces, at) == patched(other, kept, pieces, at)

  if not pieces.is_empty() {
    patched_alike(basis, other, kept, pieces[..pieces.size - 1], at)
  }
}
