// Applies the patches of one batch or one update. Copies of a file all come with the same patch, so
// they share one result.

import xxh
import ./contents { Contents, Fingerprint, equal_is_alike, page_size }
import ./patch { Patch, rebuilds_from_alike }
import ./repeats { Repeats }

// A patch, and the two files that it's between.
type Built { start: Contents, patch: Patch, after: Contents }
  claim @patch.rebuilds(@start, @after) and @patch.loan is none

// What has been built is known by its start and a hash of its patch.
internal type Builder { built: Repeats<(Fingerprint, u64), Built> = Repeats.new() }

internal fn Builder.new() -> Builder { Builder {} }

internal fn Builder.apply(edit self, patch: Patch, basis: Contents) -> Contents {
  claim patch.rebuilds(basis, result)

  start = patch.start(basis)
  is_unchanged = patch.kept == start.size and patch.pieces.is_empty()
  if is_unchanged or patch.size <= page_size { return patch.applied_to(basis) }

  key = (start.fingerprint(), hash_of(patch))
  if @built.get(key) is some(it)
      and (it.patch.kept, it.patch.size) == (patch.kept, patch.size)
      and it.patch.pieces == patch.pieces
      and it.start == start {
    proof equal_is_alike(it.start, start)
    proof rebuilds_from_alike(it.patch, it.start, start, it.after)
    return it.after
  }

  after = patch.applied_to(basis)
  if @built.comes_again(key) {
    @built.keep(key, Built { start, patch: Patch { ..patch, loan: none }, after })
  }

  after
}

fn hash_of(patch: Patch) -> u64 {
  var hash = xxh.xxh64(u64(patch.kept).le_bytes(), u64(patch.size))
  for piece in patch.pieces {
    seed = hash +% u64(piece.gap)
    hash = match piece.source {
      :bytes(bytes) => xxh.xxh64(bytes, seed)
      :basis(from, length) => xxh.xxh64(u64(from).le_bytes(), seed +% (u64(length) <<% 40))
    }
  }

  hash
}
