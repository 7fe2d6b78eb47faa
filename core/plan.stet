// Turns a log into the changes to send.

part proofs/plan

import ./change { Backup, Change, Seen }
import ./contents { Contents }
import ./diff { is_diff, is_faithful, is_in_place, is_removed, is_seen, is_up_to_date, may_precede }
import ./log { Entry, Log, is_tracked }
import ./offers { Offer, Offers, patch_for }
import ./patcher { Patcher }
import ./tree { is_tree }
import ./unsettled { Unsettled }
import ./volume { Id, Place, State, Version, Volume, path_by }

// What the ship did, after trimming. A file that was both edited and moved has one of each.
pub type Attempt = create | edit_file | move(from: Text) | remove

// A change as its user knows it, which is kept in case it comes back as a conflict.
internal data Note {
  id: Id,
  attempt: Attempt,
  path: Text,
  ours: Contents?,
  // For an edit, the version that it was made against.
  overwrites: Version? = none,
}

internal data Planned { change: Change, note: Note }

// Returns the changes that turn the volume's earlier tree into its present one. Edits that cancel
// out should have been forgotten first.
internal fn plan(log: Log, volume: Volume, unsettled: Unsettled, offers: Offers) -> List<Planned> {
  proved require log.tracks(volume) and is_tree(log.base) and is_tree(volume)
  claim is_diff(log.base, volume, result.map(it => it.change))

  var patcher = Patcher.new(), rest = relocations(log, volume, offers, edit patcher)
  rest.sort_by(rank)
  edits = rewrites(log, volume, unsettled, offers, edit patcher)
  spec parts = (edits, rest)
  planned = merged(edits, rest)
  proof make_a_diff(log.base, volume, parts.0, parts.1, planned)
  planned
}

// Edits go first, since they're checked against names that the other changes may reuse. But one
// that depends on its file's move goes just before that, so that the shore can show both at once.
fn merged(take edits: List<Planned>, take rest: List<Planned>) -> List<Planned> {
  claim is_permutation(result, old edits + old rest) and has_edits_first(result)

  var positions = Map<Id, Size>()
  for i, it in rest { positions[it.change.id()] = i }
  var planned = edits + rest
  planned.sort_by_int(it => if it.change.goes_first() { -1 } else { positions[it.change.id()] })
  planned
}

fn rewrites(
  log: Log,
  volume: Volume,
  unsettled: Unsettled,
  offers: Offers,
  edit patcher: Patcher,
) -> List<Planned> {
  proved require log.tracks(volume) and is_tree(log.base) and is_tree(volume)
  claim rewrite_all(log.base, volume, result)
  claim every it in result {
    it.change is :rewrite(file, _, _, _, _) and is_seen(log.base.state(file.id), file)
  }

  // An edit is tied if its file has moved and has had another version since it left, or if its
  // latest move was held. No other edit is.
  claim every it in result { is_tied_rightly(log, volume, unsettled, it.change) }

  var planned = List<Planned>()
  for id, entry in log.entries {
    invariant are_rewrites(log.base, volume, planned)
      and every it in planned { not _rest.has(it.change.id()) }
    invariant every file: Id {
      _rest.has(file)
        or is_up_to_date(log.base, volume, file)
        or any it in planned { it.change.id() == file }
    }

    prove is_tracked(id, entry, log.base.state(id), volume.state(id))
    if entry.edits is some(edits)
        and entry.earlier is some(earlier)
        and earlier.contents is some(basis)
        and volume.node(id) is some(node)
        and node.body is :file(after) {
      moved_to = if node.place == earlier.place { none } else { node.place }
      is_after_move = moved_to is not none and entry.left_with != node.version
      tie = unsettled.tie(id, earlier.version, is_after_move)
      patch = patch_for(basis, after, edits, offers_for(offers, id, id), edit patcher)
      change = Change.rewrite(Seen.of(id, earlier), moved_to, tie, node.version, patch)
      prove is_faithful(log.base, volume, change)
      path = volume.path(id)
      note = Note { id, attempt: :edit_file, path, ours: after, overwrites: earlier.version }
      planned.push(Planned { change, note })
    }
  }

  planned
}

// Returns the changes that make, move or remove something.
fn relocations(log: Log, volume: Volume, offers: Offers, edit patcher: Patcher) -> List<Planned> {
  proved require log.tracks(volume) and is_tree(log.base) and is_tree(volume)
  claim relocate_all(log.base, volume, result)

  var planned = List<Planned>(), vacated = removed_files(log, volume)
  for id, entry in log.entries {
    invariant are_relocations(log.base, volume, planned)
      and are_removed_files(log.base, volume, vacated)
    invariant every other: Id {
      (relocations_of(other, planned) == 1)
        == if volume.state(other) is none {
          is_replaced(log.base, vacated, other)
        } else {
          not _rest.has(other) and not is_in_place(log.base, volume, other)
        }
    }

    prove is_tracked(id, entry, log.base.state(id), volume.state(id))
    node = volume.node(id) else continue
    if entry.earlier?.place == node.place { continue }
    replaces = if node.kind() is :file { vacated.swap_remove(node.place) } else { none }
    planned.push(placement(log, volume, offers, id, replaces, edit patcher))
  }

  spec placed = planned
  for id, entry in log.entries {
    invariant are_relocations(log.base, volume, planned)
    invariant every other: Id {
      if _rest.has(other) {
        relocations_of(other, planned) == relocations_of(other, placed)
      } else {
        is_in_place(log.base, volume, other) or relocations_of(other, planned) == 1
      }
    }

    prove is_tracked(id, entry, log.base.state(id), volume.state(id))
    if volume.node(id) is not none { continue }
    earlier = earlier_state(entry)
    was_replaced = earlier.contents is not none and not vacated.has(earlier.place)
    if was_replaced { continue }
    note = Note { id, attempt: :remove, path: earlier_path(log, volume, id), ours: none }
    planned.push(Planned { change: :remove(Seen.of(id, earlier)), note })
  }

  planned
}

// Returns the change that puts a node where it is now.
fn placement(
  log: Log,
  volume: Volume,
  offers: Offers,
  id: Id,
  replaces: Seen?,
  edit patcher: Patcher,
) -> Planned {
  proved require log.tracks(volume) and is_tree(log.base) and is_tree(volume)
  proved require not is_in_place(log.base, volume, id)
  proved require if replaces is some(victim) {
    is_removed(log.base, volume, victim)
      and not volume.is_folder(id)
      and volume.state(id)?.place == victim.place
  }

  claim is_faithful(log.base, volume, result.change) and not result.change.is_rewrite()
  claim every other: Id {
    result.change.relocates(other) == (other == id or replaces?.id == other)
  }

  // A file's move is marked as a backup exactly if something else has its old name.
  claim if result.change is :move(_, from, _, _, backup) {
    (backup is not none) == (not volume.is_folder(id) and volume.listed(from) is not none)
  }

  node = volume.existing(id)
  entry = log.entries[id]
  ours = node.contents()
  path = volume.path(id)
  earlier = entry.earlier else return Planned {
    change: creation(log, volume, offers, id, replaces, edit patcher),
    note: Note { id, attempt: :create, path, ours },
  }

  edited = if entry.edits is none { none } else { node.version }
  is_backup = ours is not none and volume.occupant(earlier.place) is not none
  backup = if is_backup { Backup { earlier: earlier.version, edited } } else { none }
  note = Note { id, attempt: :move(earlier_path(log, volume, id)), path, ours }
  Planned { change: :move(id, earlier.place, node.place, replaces, backup), note }
}

// Removals go first, from the leaves up, since they too are checked against names that the other
// changes may reuse. Backups are next, so that the shore can reserve their old names. The rest go
// from the root down, so that few wait for their folder.
fn rank(planned: Planned) -> (Int, Int) {
  depth = planned.note.path.size
  match planned.note.attempt {
    :edit_file => (0, 0)
    :remove => (1, -depth)
    :move(_) if planned.change.reused_name() is not none => (2, depth)
    :create | :move(_) => (3, depth)
  }
}

fn removed_files(log: Log, volume: Volume) -> Map<Place, Seen> {
  proved require log.tracks(volume)
  claim are_removed_files(log.base, volume, result)
  claim every id: Id {
    volume.state(id) is not none or not is_replaced(log.base, result, id)
  }

  var removed = Map<Place, Seen>()
  for id, entry in log.entries {
    invariant every other: Id {
      _rest.has(other)
        or volume.state(other) is not none
        or not is_replaced(log.base, removed, other)
    }

    if entry.earlier is some(earlier) and earlier.contents is not none and volume.node(id) is none {
      removed[earlier.place] = Seen.of(id, earlier)
    }
  }

  removed
}

fn creation(
  log: Log,
  volume: Volume,
  offers: Offers,
  id: Id,
  replaces: Seen?,
  edit patcher: Patcher,
) -> Change {
  proved require log.tracks(volume) and log.base.state(id) is none

  node = volume.existing(id)
  :file(after) = node.body else return :make_folder(id, node.place)
  edits = log.entries[id].edits else panic("making a file counts as an edit")
  basis = if replaces is some(old_file) {
    earlier_state(log.entries[old_file.id]).contents else panic("only files are replaced")
  } else {
    Contents.empty()
  }

  patch = patch_for(basis, after, edits, offers_for(offers, id, replaces?.id), edit patcher)
  :make_file(id, node.place, replaces, node.version, patch)
}

// A file needn't borrow the one that's its basis anyway.
fn offers_for(offers: Offers, id: Id, basis: Id?) -> List<Offer> {
  (offers.get(id) else return []).filter(it => it.loan.file != basis)
}

fn earlier_state(entry: Entry) -> read State {
  entry.earlier else panic("the node was there when the log began")
}

fn earlier_path(log: Log, volume: Volume, id: Id) -> Text {
  path_by(id, at => {
    if log.entries.get(at) is some(entry) {
      earlier_state(entry).place
    } else {
      volume.existing(at).place
    }
  })
}
