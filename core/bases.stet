// Finds the files of a baseline that one of the shore's may be sent as a patch of.

import ./baseline { Baseline, Basis }
import ./volume { Id }

internal type Bases {
  baseline: read Baseline,
  // The copies of each file that conflicts have brought.
  copies: Map<Id, List<Basis>> = Map(),
}

internal fn Bases.of(baseline: Baseline) -> Bases {
  var bases = Bases { baseline }
  for shelf, origin in baseline.origins {
    bases.copies.get_or_insert(origin.id, []).push(:brought(shelf))
  }

  bases
}

// Returns those that are worth trying for a file. There's at least one.
internal fn Bases.for_file(self, id: Id) -> List<Basis> {
  var found = List<Basis>()
  if @baseline.nodes.get(id)?.contents is not none { found.push(:node(id)) }
  if @copies.get(id) is some(copies) { found.extend(copies) }
  if found.is_empty() { [:empty] } else { found }
}
