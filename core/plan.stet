// Turns a log into the changes to send.

import ./change { Backup, Change, Seen }
import ./contents { Contents }
import ./log { Earlier, Entry, Log }
import ./patch { Patch }
import ./volume { Id, Place, Version, Volume, path_by }

// What the ship did, after trimming. A file that was both edited and moved has one of each.
pub type Attempt = create | edit_file | move(from: Text) | remove

// A change as its user knows it, which is kept in case it comes back as a conflict.
internal data Note { attempt: Attempt, path: Text, ours: Contents? }

internal data Planned { change: Change, note: Note }

// Returns the changes that turn the volume's earlier tree into its present one. A file whose edits
// canceled out gets its earlier version back, since the shore won't hear of the new one.
internal fn plan(log: Log, edit volume: Volume) -> List<Planned> {
  var planned = List<Planned>(), vacated = removed_files(log, volume), unedited = List<Id>()
  for id, entry in log.entries {
    node = volume.node(id) else continue
    ours = node.contents()
    path = volume.path(id)
    is_placed = entry.earlier?.place != node.place
    replaces = if is_placed and ours is not none { vacated.swap_remove(node.place) } else { none }
    earlier = entry.earlier else {
      change = creation(log, volume, id, replaces)
      planned.push(Planned { change, note: Note { attempt: :create, path, ours } })
      continue
    }

    var edited: Version? = none
    if entry.edits is some(edits) and earlier.contents is some(basis) and ours is some(after) {
      if after == basis {
        unedited.push(id)
      } else {
        edited = node.version
        change = Change.rewrite(seen(id, earlier), node.version, Patch.between(basis, after, edits))
        planned.push(Planned { change, note: Note { attempt: :edit_file, path, ours } })
      }
    }

    if is_placed {
      is_backup = ours is not none and volume.occupant(earlier.place) is not none
      backup = if is_backup { Backup { earlier: earlier.version, edited } } else { none }
      note = Note { attempt: :move(earlier_path(log, volume, id)), path, ours }
      planned.push(Planned { change: :move(id, earlier.place, node.place, replaces, backup), note })
    }
  }

  for id, entry in log.entries {
    if volume.node(id) is not none { continue }
    earlier = earlier_state(entry)
    was_replaced = earlier.contents is not none and not vacated.has(earlier.place)
    if was_replaced { continue }
    note = Note { attempt: :remove, path: earlier_path(log, volume, id), ours: none }
    planned.push(Planned { change: :remove(seen(id, earlier)), note })
  }

  for id in unedited {
    volume.edit_file(id, earlier_state(log.entries[id]).version, _ => {})
  }

  planned.sort_by(rank)
  planned
}

// Edits go first, and then removals from the leaves up, since both are checked against names that
// the other changes may reuse. Backups are next, so that the shore can reserve their old names. The
// rest go from the root down, so that few wait for their folder.
fn rank(planned: Planned) -> (Int, Int) {
  depth = planned.note.path.size
  match planned.note.attempt {
    :edit_file => (0, 0)
    :remove => (1, -depth)
    :move(_) if planned.change.reused_name() is not none => (2, depth)
    :create | :move(_) => (3, depth)
  }
}

fn removed_files(log: Log, volume: Volume) -> Map<Place, Seen> {
  var removed = Map<Place, Seen>()
  for id, entry in log.entries {
    if entry.earlier is some(earlier) and earlier.contents is not none and volume.node(id) is none {
      removed[earlier.place] = seen(id, earlier)
    }
  }

  removed
}

fn creation(log: Log, volume: Volume, id: Id, replaces: Seen?) -> Change {
  node = volume.existing(id)
  :file(after) = node.body else return :make_folder(id, node.place)
  edits = log.entries[id].edits else panic("making a file counts as an edit")
  basis = if replaces is some(old_file) {
    earlier_state(log.entries[old_file.id]).contents else panic("only files are replaced")
  } else {
    Contents.empty()
  }

  :make_file(id, node.place, replaces, node.version, Patch.between(basis, after, edits))
}

fn seen(id: Id, earlier: Earlier) -> Seen {
  Seen { id, place: earlier.place, version: earlier.version }
}

fn earlier_state(entry: Entry) -> read Earlier {
  entry.earlier else panic("the node was there when the log began")
}

fn earlier_path(log: Log, volume: Volume, id: Id) -> Text {
  path_by(id, at => {
    if log.entries.get(at) is some(entry) {
      earlier_state(entry).place
    } else {
      volume.existing(at).place
    }
  })
}
