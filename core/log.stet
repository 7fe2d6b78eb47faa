// The ship's log of what it has done and not yet sent.
//
// Each operation is folded into one entry for the node that it touches, so the log is always fully
// trimmed. An entry has the node's earlier state, and the parts of it that have been written since.
// Its present state is in the ship's volume, so the log holds no second copy of any bytes.

import ./contents { Contents, equal_is_alike }
import ./operation { Original, Step, is_allowed, took_step }
import ./ranges { Ranges }
import ./states { assemble, set_state }
import ./tree { is_tree }
import ./volume { Id, Stamp, State, Version, Volume }

// The file is now its first `kept` earlier bytes and then zeros, except in the `written` ranges.
internal data Edits {
  kept: Size,
  written: Ranges,
  // For a copy that keeps some of its original's earlier bytes, those stand in for its own.
  copied: Contents? = none,
}

// Whether these edits account for a file whose own earlier bytes are `basis`.
internal spec fn Edits.lead_from(self, basis: Contents, after: Contents) -> Bool {
  @explain(@copied else basis, after)
}

// Whether these edits account for every byte of `after`.
internal spec fn Edits.explain(self, basis: Contents, after: Contents) -> Bool {
  opaque

  @kept <= min(basis.size, after.size) and every at: Size {
    if @written.has(at) {
      at < after.size
    } else {
      after.byte(at) == if at < @kept { basis.byte(at) } else { 0 }
    }
  }
}

// `earlier` is what the node was when the log began, or none if the ship made it. `edits` is none
// if its bytes are untouched.
internal data Entry {
  earlier: State?,
  edits: Edits? = none,
  // The version with which the node left its earlier place. That's forgotten if it comes back with
  // the same one, so any other version means that it was edited while it was away.
  left_with: Version? = none,
}

internal type Log {
  internal readonly entries: Map<Id, Entry> = Map(),
  // The volume as it was when the log began.
  internal readonly base: ProofOnly<Volume>,
}

// Whether the log accounts for every difference between its base and `volume`.
internal spec fn Log.tracks(self, volume: Volume) -> Bool {
  every id: Id {
    is_tracked(id, @entries.get(id), @base.state(id), volume.state(id))
  }
}

internal spec fn is_tracked(id: Id, logged: Entry?, was: State?, now: State?) -> Bool {
  entry = logged else return identical(now, was)
  earlier = entry.earlier else return was is none and now is some(made) and is_new(id, entry, made)
  identical(was, earlier)
    and if now is some(node) { is_edited_from(earlier, entry, node) } else { true }
}

spec fn is_new(id: Id, entry: Entry, node: State) -> Bool {
  file = node.contents else return node.version == id
  entry.edits is some(edits)
    and (edits.kept == 0 or edits.copied is not none)
    and edits.lead_from(file, file)
}

spec fn is_edited_from(earlier: State, entry: Entry, node: State) -> Bool {
  edits = entry.edits
    else return node.version == earlier.version and identical(node.contents, earlier.contents)
  earlier.contents is some(basis) and node.contents is some(file) and edits.lead_from(basis, file)
}

// How much is in the log: the files and folders that it covers, and the bytes written to them.
pub data Backlog { entries: Size, bytes: Int }

internal fn Log.new(_volume: Volume) -> Log { Log { base: proof_only(_volume) } }

internal fn Log.backlog(self) -> Backlog {
  var bytes = 0
  for _, entry in @entries {
    if entry.edits is some(edits) { bytes += edits.written.total }
  }

  Backlog { entries: @entries.size, bytes }
}

// Records a step that's about to be performed on `volume`.
internal fn Log.record(edit self, volume: Volume, step: Step) {
  proved require is_allowed(volume, step)
  proved require volume.state(step.id) is not none or not @entries.has(step.id)

  // Trimming drops nothing that still matters.
  claim every after: Volume {
    every stamp: Stamp {
      is_stamped = volume.state(step.id) is not none or stamp == step.id
      if (old self).tracks(volume) and is_stamped and took_step(volume, after, step, stamp) {
        @tracks(after)
      }
    }
  }

  id = step.id
  match step.action {
    :make_folder(_) => @entries[id] = Entry { earlier: none }
    :make_file(_, bytes) => {
      @entries[id] = Entry { earlier: none }
      @edits(volume, id).written.add(0, bytes.size)
    }
    :make_copy(_, original) => @entries[id] = Entry {
      earlier: none,
      edits: @edits_of_copy(original),
    }
    :copy_over(original) => {
      edits = @edits_of_copy(original)
      @entry(volume, id).edits = edits
    }
    :save(bytes) => {
      edit edits = @edits(volume, id)
      edits.cut(0)
      edits.written.add(0, bytes.size)
    }
    :write(offset, bytes) => @edits(volume, id).written.add(offset, offset + bytes.size)
    :resize(size) => @edits(volume, id).cut(size)
    :move(place, replaced) => {
      if replaced is some(other) { @record_removal(volume, other) }
      edit entry = @entry(volume, id)
      is_back = entry.earlier is some(earlier) and earlier.place == place
      version = volume.existing(id).version
      left_with = entry.left_with else version
      entry.left_with = if is_back and left_with == version { none } else { left_with }
      if is_back and entry.edits is none { @entries.swap_remove(id) }
    }
    :remove => @record_removal(volume, id)
  }
}

// Forgets the edits of each file that has its earlier bytes again. It gets its earlier version back
// too, since the shore won't hear of the new one.
internal fn Log.forget_canceled_edits(edit self, edit volume: Volume) {
  proved require @tracks(volume) and is_tree(volume)
  claim @tracks(volume) and is_tree(volume) and volume.only_differs_in_versions(old volume)

  for id in @entries.keys() {
    invariant @tracks(volume) and is_tree(volume) and volume.only_differs_in_versions(old volume)

    edit entry = @entries[id]
    earlier = entry.earlier else continue
    basis = earlier.contents else continue
    if entry.edits is not none
        and volume.node(id) is some(node)
        and node.body is :file(now)
        and now == basis {
      proof equal_is_alike(now, basis)
      volume.edit_file(id, earlier.version, (edit it) => { it = copy basis })
      entry.edits = none
    }
  }
}

// Drops each entry whose node is just as it was when the log began.
internal fn Log.forget_canceled_work(edit self, edit volume: Volume) {
  proved require @tracks(volume) and is_tree(volume)
  claim @tracks(volume) and is_tree(volume) and volume.only_differs_in_versions(old volume)
  claim if (old @entries).is_empty() { @entries.is_empty() }

  @forget_canceled_edits(edit volume)
  for id in @entries.keys() {
    invariant @tracks(volume)

    entry = @entries[id]
    prove is_tracked(id, entry, @base.state(id), volume.state(id))
    if entry.edits is none and entry.earlier?.place == volume.node(id)?.place {
      @entries.swap_remove(id)
    }
  }
}

// Returns a node's state when the log began.
internal fn Log.state_before(self, volume: Volume, id: Id) -> State? {
  entry = @entries.get(id) else return volume.node(id)?.state()
  entry.earlier
}

// Returns a volume as it would be without the logged work, or none if that wouldn't be a tree.
internal fn Log.undone(self, volume: Volume) -> Volume? {
  claim if result is some(earlier) {
    is_tree(earlier) and every id: Id { identical(earlier.state(id), @state_before(volume, id)) }
  }

  var states = volume.states()
  for id, entry in @entries { set_state(edit states, id, entry.earlier) }
  assemble(states)
}

// Returns the same log, for a volume in which other nodes have changed.
internal fn Log.rebased(self, volume: Volume) -> Log? {
  proved require every id, entry in @entries {
    is_tracked(id, entry, @base.state(id), volume.state(id))
  }

  claim if result is some(log) {
    is_tree(log.base)
      and log.tracks(volume)
      and identical(log.entries, @entries)
      and every id, _ in @entries { identical(log.base.state(id), @base.state(id)) }
  }

  _base = try @undone(volume)
  Log { entries: @entries, base: proof_only(_base) }
}

// A node that the shore never heard of is forgotten. For any other, only the removal is left.
fn Log.record_removal(edit self, volume: Volume, id: Id) {
  edit entry = @entry(volume, id)
  entry.edits = none
  if entry.earlier is none { @entries.swap_remove(id) }
}

fn Log.entry(edit self, volume: Volume, id: Id) -> edit Entry {
  @entries.get_or_insert_by(id, () => Entry { earlier: volume.existing(id).state() })
}

fn Log.edits(edit self, volume: Volume, id: Id) -> edit Edits {
  edit entry = @entry(volume, id)
  if entry.edits is none {
    kept = if entry.earlier?.contents is some(contents) { contents.size } else { 0 }
    entry.edits = Edits { kept, written: Ranges.empty() }
  }

  entry.edits else panic("it was just set")
}

// A copy takes over its original's edits, so it doesn't depend on what becomes of that file.
fn Log.edits_of_copy(self, original: Original) -> Edits {
  file = original.contents
  if @entries.get(original.id) is some(entry) and entry.edits is some(edits) {
    return Edits {
      ..edits,
      copied: if edits.kept == 0 { none } else { edits.copied else entry.earlier?.contents },
    }
  }

  Edits { kept: file.size, written: Ranges.empty(), copied: file }
}

internal fn Edits.cut(edit self, size: Size) {
  if size == 0 { @copied = none }
  @kept = min(@kept, size)
  @written.cut(size)
}
