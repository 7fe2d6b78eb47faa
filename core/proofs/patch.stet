// Why a patch rebuilds its file.

part of patch

// Whether these pieces give `after` as far as `end`, and change nothing from there on.
spec fn rebuild_up_to(
  basis: Contents,
  after: Contents,
  kept: Int,
  pieces: [Piece],
  end: Int,
) -> Bool {
  are_within(pieces, basis.size) and every at: Size {
    patched(basis, kept, pieces, at)
      == if at < end { after.byte(at) } else if at < kept { basis.byte(at) } else { 0 }
  }
}

internal proof fn rebuilds_from_alike(
  patch: Patch,
  basis: Contents,
  other: Contents,
  after: Contents,
) {
  require patch.rebuilds(basis, after) and other.is_like(basis)
  claim patch.rebuilds(other, after)
}

// A patch that works from a loan's bytes works with that loan, whatever the basis is.
internal proof fn rebuilds_with_loan(patch: Patch, loan: Loan, basis: Contents, after: Contents) {
  require if patch.loan is some(it) {
    patch.rebuilds(basis, after) and loan.contents.is_like(it.contents)
  } else {
    patch.rebuilds(loan.contents, after)
  }

  claim Patch { ..patch, loan }.rebuilds(basis, after)
}
