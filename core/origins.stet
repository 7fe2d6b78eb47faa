// Remembers which other files each one that's made or edited at sea may have its bytes from, so
// that its patch can borrow them. These are only hints: a wrong one costs time, and a missing one
// bytes.

import ./baseline { Baseline }
import ./log { Log }
import ./operation { Step }
import ./patch { Loan }
import ./volume { Id, Place, Volume }

// Each origin may have to be compared with the file. Past this many, those in the middle are
// dropped.
const max_origins = 8

// The loans that are worth trying for each file.
internal type Loans = Map<Id, List<Loan>>

// The file that last had a name, with its lineage at the time.
data Namesake { file: Id, lineage: List<Id> }

internal type Origins {
  // For files in the log, their origins among those that the log began with.
  files: Map<Id, List<Id>> = Map(),
  // An editor's new file comes from the one that had its name. A replay may begin between the two
  // steps, so the names that files left in the log before are kept too.
  names: Map<Place, Namesake> = Map(),
  earlier_names: Map<Place, Id> = Map(),
}

internal fn Origins.new() -> Origins { Origins {} }

// Takes a step that's about to be logged, and performed on `volume`.
internal fn Origins.record(edit self, log: Log, volume: Volume, step: Step) {
  id = step.id
  match step.action {
    :make_file(place, _) => @inherit(id, place)
    :save(_) | :resize(0) => @inherit(id, volume.existing(id).place)
    :make_copy(place, original) => @record_copy(log, id, place, original.id)
    :copy_over(original) => @record_copy(log, id, volume.existing(id).place, original.id)
    :move(place, replaced) => {
      if replaced is some(other) { @record_removal(log, volume, other) }
      @vacate(log, volume, id)
      if is_written_afresh(log, id) { @inherit(id, place) }
    }
    :remove => @record_removal(log, volume, id)
    :make_folder(_) | :write(_, _) | :resize(_) => {}
  }
}

// Whether a file was made or saved whole. The log can't tell where such a file's bytes are from.
fn is_written_afresh(log: Log, id: Id) -> Bool { log.entries.get(id)?.edits?.kept == 0 }

fn Origins.record_copy(edit self, log: Log, id: Id, place: Place, original: Id) {
  var origins = @lineage(log, original)
  if is_written_afresh(log, original) {
    @inherit(id, place)
    if @files.get(id) is some(own) { add(edit origins, own) }
  }

  @files[id] = origins
}

fn Origins.record_removal(edit self, log: Log, volume: Volume, id: Id) {
  @vacate(log, volume, id)
  @files.swap_remove(id)
}

fn Origins.vacate(edit self, log: Log, volume: Volume, id: Id) {
  lineage = @lineage(log, id)
  if not lineage.is_empty() and volume.existing(id).kind() is :file {
    @names[volume.existing(id).place] = Namesake { file: id, lineage }
  }
}

fn Origins.inherit(edit self, id: Id, place: Place) {
  if @names.swap_remove(place) is some(namesake) {
    add(edit @files.get_or_insert(id, []), namesake.lineage)
  } else if @earlier_names.swap_remove(place) is some(file) {
    add(edit @files.get_or_insert(id, []), [file])
  }
}

// Returns the files that a node's present bytes may come from, which can include itself.
fn Origins.lineage(self, log: Log, id: Id) -> List<Id> {
  entry = log.entries.get(id) else return [id]
  edits = entry.edits else return [id]
  var found = List<Id>()
  if @files.get(id) is some(origins) { found.extend(origins) }
  if entry.earlier is not none and edits.copied is none { add(edit found, [id]) }
  found
}

fn add(edit origins: List<Id>, more: [Id]) {
  for id in more { origins.push_unique(id) }
  while origins.size > max_origins { _ = origins.remove(max_origins / 2) }
}

// Starts on a new log, and returns the loans for the one that's being sealed.
internal fn Origins.seal(edit self, log: Log, baseline: Baseline) -> Loans {
  names = replace(edit @names, Map())
  if not log.entries.is_empty() {
    @earlier_names = Map.of_pairs(names.map((place, it) => (place, it.file)))
  }

  var loans = Loans()
  for id, origins in replace(edit @files, Map()) {
    loans[id] = origins.filter_map(file => baseline.loan(file))
  }

  loans
}
