// Remembers which other files each one that's made or edited at sea may have its bytes from, so
// that its patch can borrow them. These are only hints: a wrong one costs time, and a missing one
// bytes.

import ./baseline { Baseline }
import ./log { Log }
import ./operation { Step }
import ./patch { Loan }
import ./volume { Id }

// Each origin may have to be compared with the file. Past this many, those in the middle are
// dropped.
const max_origins = 8

// The loans that are worth trying for each file.
internal type Loans = Map<Id, List<Loan>>

internal type Origins {
  // For files in the log, their origins among those that the log began with.
  files: Map<Id, List<Id>> = Map(),
}

internal fn Origins.new() -> Origins { Origins {} }

// Takes a step that's about to be logged.
internal fn Origins.record(edit self, log: Log, step: Step) {
  id = step.id
  match step.action {
    :make_copy(_, original) | :copy_over(original) => {
      origins = @lineage(log, original.id)
      @files[id] = origins
    }
    :move(_, some(replaced)) => @files.swap_remove(replaced)
    :remove => @files.swap_remove(id)
    else => {}
  }
}

// Returns the files that a node's present bytes may come from, which can include itself.
fn Origins.lineage(self, log: Log, id: Id) -> List<Id> {
  entry = log.entries.get(id) else return [id]
  edits = entry.edits else return [id]
  var found = List<Id>()
  if @files.get(id) is some(origins) { found.extend(origins) }
  if entry.earlier is not none and edits.copied is none { add(edit found, [id]) }
  found
}

fn add(edit origins: List<Id>, more: [Id]) {
  for id in more { origins.push_unique(id) }
  while origins.size > max_origins { _ = origins.remove(max_origins / 2) }
}

// Starts on a new log, and returns the loans for the one that's being sealed.
internal fn Origins.seal(edit self, baseline: Baseline) -> Loans {
  var loans = Loans()
  for id, origins in replace(edit @files, Map()) {
    loans[id] = origins.filter_map(file => baseline.loan(file))
  }

  loans
}
