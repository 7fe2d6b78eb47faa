// Chooses the patch to send for a file that was made or edited at sea.

import ./contents { Contents, equal_is_alike }
import ./log { Edits }
import ./patch { Loan, Patch, rebuilds_from_alike }
import ./patcher { Patcher, Priced, is_outdone }
import ./volume { Id }

// The most bytes that it takes to name a loan.
internal const loan_cost = 23

// A loan, and the bytes that it takes to use it.
internal data Offer { loan: Loan, cost: Int = loan_cost }

// Those that are worth trying for each file.
internal type Offers = Map<Id, List<Offer>>

// A patch, what it borrows, and the bytes that those take.
data Choice { priced: Frozen<Priced>, loan: Loan?, cost: Int }

spec fn Choice.rebuilds(self, basis: Contents, after: Contents) -> Bool {
  @priced.patch.loan is none and @priced.patch.rebuilds(@loan?.contents else basis, after)
}

// `basis` is what the shore's file has, or the one that this replaces. A loan is only used if that
// takes fewer bytes.
internal fn patch_for(
  basis: Contents,
  after: Contents,
  edits: Edits,
  offers: [Offer],
  edit patcher: Patcher,
) -> Patch {
  proved require edits.lead_from(basis, after)
  claim result.rebuilds(basis, after)

  var best: Choice? = none
  if edits.copied is none and not after.dwarfs(basis) {
    best = cheaper(best, patcher.patch(basis, after, edits), none, 0)
  }

  for Offer { loan, cost } in offers.sorted_by(it => after.dwarfs(it.loan.contents)) {
    invariant if best is some(it) { it.rebuilds(basis, after) }

    // There's next to nothing to save.
    if best is some(it)
        and (it.cost <= cost + loan_cost or is_outdone(loan.contents, after, it.cost)) {
      continue
    }

    best = cheaper(best, patch_from(loan.contents, after, edits, edit patcher), loan, cost)
  }

  if edits.copied is not none {
    // Comparing a copy with an unrelated file reads all of both, so it has to be worth the time.
    if not (best is some(it) and it.cost < after.size / 100) {
      best = cheaper(best, patch_from(basis, after, edits, edit patcher), none, 0)
    }
  } else if after.dwarfs(basis) and not (best is some(it) and is_outdone(basis, after, it.cost)) {
    best = cheaper(best, patcher.patch(basis, after, edits), none, 0)
  }

  Choice { priced, loan, .. } = take best else panic("at least one was tried")
  Patch { ..priced.into_owned().into_patch(), loan }
}

fn cheaper(
  take best: Choice?,
  take priced: Frozen<Priced>,
  take loan: Loan?,
  extra: Int,
) -> Choice {
  cost = priced.cost + extra
  if take best is some(it) and it.cost <= cost { it } else { Choice { priced, loan, cost } }
}

// Returns a patch from any file. Unless that's the very one that was copied, the log can't say how
// they differ.
fn patch_from(
  start: Contents,
  after: Contents,
  edits: Edits,
  edit patcher: Patcher,
) -> Frozen<Priced> {
  proved require if edits.copied is some(original) { edits.explain(original, after) }
  claim result.patch.rebuilds(start, after) and result.patch.loan is none

  if edits.copied is some(original) and start == original {
    priced = patcher.patch(original, after, edits)
    proof rebuilds_from_alike(priced.patch, original, start, after)
    return priced
  }

  patcher.patch(start, after)
}
