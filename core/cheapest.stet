// Chooses the patch to send for a file that was made or edited at sea.

import ./compare { compare }
import ./contents { Contents, equal_is_alike }
import ./log { Edits }
import ./patch { Loan, Patch, rebuilds_from_alike }
import ./volume { Id }
import ./wire { put_patch }

// The most bytes that it takes to name a loan.
internal const loan_cost = 19

// A loan, and the bytes that it takes to use it.
internal data Offer { loan: Loan, cost: Int = loan_cost }

// Those that are worth trying for each file.
internal type Offers = Map<Id, List<Offer>>

// A patch, and the bytes that it takes.
data Choice { patch: Patch, cost: Int }

// `basis` is what the shore's file has, or the one that this replaces. A loan is only used if that
// takes fewer bytes.
internal fn patch_for(basis: Contents, after: Contents, edits: Edits, offers: [Offer]) -> Patch {
  proved require edits.lead_from(basis, after)
  claim result.rebuilds(basis, after)

  var best: Choice? = none
  if edits.copied is none {
    patch = Patch.between(basis, after, edits)
    if offers.is_empty() { return patch }
    best = cheaper(best, patch, 0)
  }

  for Offer { loan, cost } in offers {
    invariant if best is some(it) { it.patch.rebuilds(basis, after) }

    // There's next to nothing to save.
    if best is some(it) and it.cost <= cost + loan_cost { continue }
    patch = patch_from(loan.contents, after, edits)
    best = cheaper(best, Patch { ..patch, loan }, cost)
  }

  // Comparing a copy with an unrelated file reads all of both, so it has to be worth the time.
  if edits.copied is not none and not (best is some(it) and it.cost < after.size / 100) {
    best = cheaper(best, patch_from(basis, after, edits), 0)
  }

  (take best else panic("at least one was tried")).patch
}

fn cheaper(take best: Choice?, take patch: Patch, extra_cost: Int) -> Choice {
  var bytes = List<u8>()
  put_patch(edit bytes, patch)
  cost = bytes.size + extra_cost
  if take best is some(it) and it.cost <= cost { it } else { Choice { patch, cost } }
}

// Returns a patch from any file. Unless that's the very one that was copied, the log can't say how
// they differ.
fn patch_from(start: Contents, after: Contents, edits: Edits) -> Patch {
  proved require if edits.copied is some(original) { edits.explain(original, after) }
  claim result.rebuilds(start, after) and result.loan is none

  if edits.copied is some(original) and start == original {
    patch = Patch.between(original, after, edits)
    proof rebuilds_from_alike(patch, original, start, after)
    return patch
  }

  patch = compare(start, after)
  rebuilt = patch.applied_to(start)
  if rebuilt != after { panic("a comparison's patch rebuilds its file") }
  proof equal_is_alike(rebuilt, after)
  patch
}
