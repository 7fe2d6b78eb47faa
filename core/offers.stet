// Chooses the patch to send for a file that was made or edited at sea.

import ./cheapest { Candidate, Found, cheapest, negligible_cost }
import ./contents { Contents }
import ./log { Edits }
import ./patch { Loan, Patch }
import ./patcher { Patcher }
import ./volume { Id }

// The most bytes that it takes to name a loan.
internal const loan_cost = 23

// A loan, and the bytes that it takes to use it.
internal data Offer { loan: Loan, cost: Int = loan_cost }

// Those that are worth trying for each file.
internal type Offers = Map<Id, List<Offer>>

// `basis` is what the shore's file has, or the one that this replaces. A loan is only used if that
// takes fewer bytes.
internal fn patch_for(
  basis: Contents,
  after: Contents,
  edits: Edits,
  offers: [Offer],
  edit patcher: Patcher,
) -> Patch {
  proved require edits.lead_from(basis, after)
  claim result.rebuilds(basis, after)

  var candidates: List<Candidate> = [unborrowed(basis, after, edits)]
  for offer in offers { candidates.push(borrowed(offer, after)) }
  Found { at, priced, .. } = cheapest(candidates, after, edits, edit patcher)
  Patch { ..priced.into_owned().into_patch(), loan: offers.get(at - 1)?.loan }
}

// The basis is tried before any loan if it's likely, and otherwise after them all.
fn unborrowed(basis: Contents, after: Contents, edits: Edits) -> Candidate {
  var own = Candidate.of(basis, after, overhead: 0)
  if edits.copied is none {
    own.is_edited = true
    if own.prospect is :long_shot { own.prospect = :last_resort }
  } else {
    // A copy has nothing to do with the bytes that it replaced, and comparing reads all of both.
    (own.prospect, own.good_enough) = (:last_resort, negligible_cost(after.size))
  }

  own
}

// A loan is only tried if it could save more bytes than it takes to name one.
fn borrowed(offer: Offer, after: Contents) -> Candidate {
  var lent = Candidate.of(offer.loan.contents, after, overhead: offer.cost)
  lent.good_enough = max(lent.good_enough, offer.cost + loan_cost + 1)
  lent
}
