// Finds the cheapest patch for a file, out of those from several others. Both ends search this way.

import ./contents { Contents }
import ./log { Edits }
import ./patch { rebuilds_from_alike }
import ./patcher { Patcher, Priced }

// When a candidate is tried. The likely ones go first, since a cheap patch lets others be skipped.
internal type Prospect = likely | long_shot | last_resort

// A file that a patch could start from.
internal data Candidate {
  start: Contents,
  prospect: Prospect,
  // The bytes that it takes to say that the patch starts from this one.
  overhead: Int,
  // It's skipped if there's already a patch that takes fewer bytes than this.
  good_enough: Int,
  // Whether the log's edits were made to these very bytes.
  is_edited: Bool = false,
}

// A candidate's position, its patch, and the bytes that those take.
internal data Found { at: Size, priced: Frozen<Priced>, cost: Int }

// Returns a cost that's so small beside a file's size that it isn't worth reading the file again to
// try for less.
internal fn negligible_cost(size: Int) -> Int { size / 100 }

// A start that has less than half as much as the file is a long shot.
internal fn Candidate.of(take start: Contents, after: Contents, overhead: Int) -> Candidate {
  if not after.dwarfs(start) {
    return Candidate { start, prospect: :likely, overhead, good_enough: 0 }
  }

  good_enough = negligible_cost(after.stored_size())
  Candidate { start, prospect: :long_shot, overhead, good_enough }
}

spec fn Candidate.suits(self, after: Contents, edits: Edits?) -> Bool {
  logged = edits else return true
  (not @is_edited or logged.explain(@start, after))
    and if logged.copied is some(original) { logged.explain(original, after) } else { true }
}

// `edits` are what the log has for the file, if it was written at sea. Of two candidates that cost
// the same, the one that's tried first wins.
internal fn cheapest(
  candidates: [Candidate],
  after: Contents,
  edits: Edits?,
  edit patcher: Patcher,
) -> Found {
  proved require every it in candidates { it.suits(after, edits) }
  claim is_from(result, candidates, after)

  var best: Found? = none
  for prospect in Prospect.all {
    invariant if best is some(it) { is_from(it, candidates, after) }

    for at, candidate in candidates {
      if candidate.prospect != prospect { continue }
      if best is some(it) and it.cost < candidate.good_enough { continue }
      priced = candidate.patch(after, edits, edit patcher)
      cost = priced.cost + candidate.overhead
      if best is some(it) and it.cost <= cost { continue }
      best = Found { at, priced, cost }
    }
  }

  take best else panic("there's at least one candidate")
}

spec fn is_from(found: Found, candidates: [Candidate], after: Contents) -> Bool {
  candidates.get(found.at) is some(it)
    and found.priced.patch.rebuilds(it.start, after)
    and found.priced.patch.loan is none
}

// The log only says how a file differs from the bytes that were edited, or that were copied. Any
// other start has to be compared with it.
fn Candidate.patch(self, after: Contents, edits: Edits?, edit patcher: Patcher) -> Frozen<Priced> {
  proved require @suits(after, edits)
  claim result.patch.rebuilds(@start, after) and result.patch.loan is none

  if @is_edited { return patcher.patch(@start, after, edits) }
  if edits is some(it) and it.copied is some(original) and @start == original {
    priced = patcher.patch(original, after, edits)
    proof rebuilds_from_alike(priced.patch, original, @start, after)
    return priced
  }

  patcher.patch(@start, after)
}
