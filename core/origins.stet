// Remembers which other files each one that's made or edited at sea may have its bytes from, so
// that its patch can borrow them. These are only hints: a wrong one costs time, and a missing one
// bytes.

import ./baseline { Baseline }
import ./bases { Bases }
import ./log { Log }
import ./operation { Step }
import ./volume { Id, Place, Version, Volume }

// Each origin may have to be compared with the file. Past this many, those in the middle are
// dropped.
const max_origins = 8

// The origins that one file may borrow from. Asking the shore for one costs bytes even if it says
// no, so that's only done for a copy or a backup save, and not if a file was merely replaced.
internal data Lineage { files: List<Id> = [], may_ask: Bool = false }

internal type Lineages = Map<Id, Lineage>

fn Lineage.join(edit self, other: Lineage) {
  add(edit @files, other.files)
  if other.may_ask { @may_ask = true }
}

// The file that last had a name, with its lineage at the time.
data Namesake { file: Id, lineage: Lineage }

internal type Origins {
  // For files in the log, their origins.
  files: Lineages = Map(),
  // An editor's new file comes from the one that had its name. A replay may begin between the two
  // steps, so the names that files left in the log before are kept too.
  names: Map<Place, Namesake> = Map(),
  earlier_names: Map<Place, Id> = Map(),
  // Where else the baseline may have a file's bytes: the origins of one that was held, or what the
  // shore replaced one with during a catch-up.
  stand_ins: Map<Id, List<Id>> = Map(),
  // The files that the latest batch gave stand-ins to, in case they're held.
  sent: Map<Id, Version> = Map(),
}

internal fn Origins.new() -> Origins { Origins {} }

// Takes a step that's about to be logged, and performed on `volume`.
internal fn Origins.record(edit self, log: Log, volume: Volume, step: Step) {
  id = step.id
  match step.action {
    :make_file(place, _) => @inherit(id, place)
    :save(_) | :resize(0) => @inherit(id, volume.existing(id).place)
    :make_copy(place, original) => @record_copy(log, id, place, original.id)
    :copy_over(original) => @record_copy(log, id, volume.existing(id).place, original.id)
    :move(place, replaced) => {
      if replaced is some(other) { @record_removal(log, volume, other) }
      @vacate(volume, id, Lineage { ..@lineage(log, id), may_ask: true })
      if is_written_afresh(log, id) { @inherit(id, place) }
    }
    :remove => @record_removal(log, volume, id)
    :make_folder(_) | :write(_, _) | :resize(_) => {}
  }
}

// Whether a file was made or saved whole. The log can't tell where such a file's bytes are from.
fn is_written_afresh(log: Log, id: Id) -> Bool { log.entries.get(id)?.edits?.kept == 0 }

fn Origins.record_copy(edit self, log: Log, id: Id, place: Place, original: Id) {
  var origins = Lineage { ..@lineage(log, original), may_ask: true }
  if is_written_afresh(log, original) {
    add(edit origins.files, [original])  // It may get ashore though the copy is held.
    @inherit(id, place)
    if @files.get(id) is some(own) { origins.join(own) }
  }

  @files[id] = origins
}

fn Origins.record_removal(edit self, log: Log, volume: Volume, id: Id) {
  @vacate(volume, id, @lineage(log, id))
  @files.swap_remove(id)
}

fn Origins.vacate(edit self, volume: Volume, id: Id, take lineage: Lineage) {
  if not lineage.files.is_empty() and volume.existing(id).kind() is :file {
    @names[volume.existing(id).place] = Namesake { file: id, lineage }
  }
}

fn Origins.inherit(edit self, id: Id, place: Place) {
  if @names.swap_remove(place) is some(namesake) {
    @files.get_or_insert(id, Lineage {}).join(namesake.lineage)
  } else if @earlier_names.swap_remove(place) is some(file) {
    @files.get_or_insert(id, Lineage {}).join(Lineage { files: [file] })
  }
}

// Returns the files that a node's present bytes may come from, which can include itself.
fn Origins.lineage(self, log: Log, id: Id) -> Lineage {
  entry = log.entries.get(id) else return Lineage { files: [id] }
  edits = entry.edits else return Lineage { files: [id] }
  var found = Lineage {}
  if @files.get(id) is some(origins) { found.join(origins) }
  if entry.earlier is not none and edits.copied is none { add(edit found.files, [id]) }
  found
}

fn add(edit origins: List<Id>, more: [Id]) {
  for id in more { origins.push_unique(id) }
  while origins.size > max_origins { _ = origins.remove(max_origins / 2) }
}

// Starts on a new log, and returns the lineages for the one that's being sealed.
internal fn Origins.seal(edit self, log: Log, volume: Volume, baseline: Baseline) -> Lineages {
  names = replace(edit @names, Map())
  if not log.entries.is_empty() {
    @earlier_names = Map.of_pairs(names.map((place, it) => (place, it.file)))
  }

  @forget_arrived(baseline)
  var lineages = Lineages(), if_held = Map<Id, List<Id>>()
  for id, origins in @files {
    lineages[id] = Lineage { ..origins, files: @with_stand_ins(origins.files) }
    lineage = @with_stand_ins(@lineage(log, id).files)
    if_held[id] = lineage + lineage.filter_map(file => successor(log, volume, file))
  }

  @files = Map()
  for id, stand_ins in take if_held {
    // A catch-up may have removed a file whose work had canceled out.
    @sent[id] = (volume.node(id) else continue).version
    @stand_ins[id] = stand_ins
  }

  lineages
}

// Returns what has replaced a file that the log began with.
fn successor(log: Log, volume: Volume, file: Id) -> Id? {
  if volume.node(file) is not none { return none }
  volume.occupant(try log.entries.get(file)?.earlier?.place)
}

fn Origins.with_stand_ins(self, files: [Id]) -> List<Id> {
  var found = List<Id>()
  for id in files {
    add(edit found, [id])
    if @stand_ins.get(id) is some(others) { add(edit found, others) }
  }

  found
}

fn Origins.forget_arrived(edit self, baseline: Baseline) {
  for id, version in replace(edit @sent, Map()) {
    if baseline.nodes.get(id)?.version == version { @stand_ins.swap_remove(id) }
  }
}

// Follows the origins from one baseline to the next, as a catch-up ends. `ours` is the ship's
// volume until then, and the files that are `behind` stay as it has them.
internal fn Origins.catch_up(
  edit self,
  was: Baseline,
  now: Baseline,
  ours: Volume,
  behind: Set<Id>,
) {
  @forget_arrived(was)
  needed = Set.of(
    behind.keys()
      + @files.values().flat_map(it => it.files)
      + @names.values().flat_map(it => it.lineage.files)
  )
  var stand_ins = Map<Id, List<Id>>(), bases = Bases.of(now, ours)
  for id in needed {
    stand_ins[id] = @with_stand_ins([id]).flat_map(file => {
      known = was.nodes.get(file) else return [file]
      contents = known.contents else return []
      if now.nodes.get(file)?.version == known.version { return [file] }
      bases.for_file(file, known.place, contents)
        .filter_map(it => if it is :node(heir) { heir } else { none })
    })
  }

  @stand_ins = stand_ins
}
