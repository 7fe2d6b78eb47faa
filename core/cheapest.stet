// Chooses the patch to send for a file that was made or edited at sea.

import ./compare { compare }
import ./contents { Contents, equal_is_alike }
import ./log { Edits }
import ./patch { Patch, rebuilds_from_alike }

// `basis` is what the shore's file has, or the one that this replaces.
internal fn patch_for(basis: Contents, after: Contents, edits: Edits) -> Patch {
  proved require edits.lead_from(basis, after)
  claim result.rebuilds(basis, after)

  if edits.copied is none {
    Patch.between(basis, after, edits)
  } else {
    patch_from(basis, after, edits)
  }
}

// Returns a patch from any file. Unless that's the very one that was copied, the log can't say how
// they differ.
fn patch_from(start: Contents, after: Contents, edits: Edits) -> Patch {
  proved require if edits.copied is some(original) { edits.explain(original, after) }
  claim result.rebuilds(start, after)

  if edits.copied is some(original) and start == original {
    return Patch.between(original, after, edits)
  }

  patch = compare(start, after)
  if patch.applied_to(start) != after { panic("a comparison's patch rebuilds its file") }
  patch
}
