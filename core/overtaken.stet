// Remembers the files that were written during a fetch, and what that catch-up then changed.
//
// An editor saves a temporary file and renames it over its document. If a catch-up ends in between,
// that rename would bury a change that the editor can't have read, and the replay would see nothing
// wrong with it.

import ./volume { Id, Place, Volume, root }

internal type Overtaken {
  // The files that have been written during the fetch that's under way.
  writing: Set<Id> = Set(),
  // Those of the latest fetch to end, unless they've been written since.
  written: Set<Id> = Set(),
  // The files that its catch-up made or gave other bytes, and those that it only put in a place.
  changed: Set<Id> = Set(),
  placed: Map<Id, Place> = Map(),
}

internal fn Overtaken.new() -> Overtaken { Overtaken {} }

internal fn Overtaken.record_write(edit self, file: Id, is_during_fetch: Bool) {
  @written.swap_remove(file)
  if is_during_fetch { @writing.add(file) }
}

// Whether a file mustn't be renamed over the `target` that's at a place.
internal fn Overtaken.forbids(self, file: Id, target: Id, place: Place) -> Bool {
  @written.has(file) and (@changed.has(target) or @placed.get(target) == place)
}

// Takes the ship's volume before and after a catch-up's end.
internal fn Overtaken.catch_up(edit self, was: Volume, now: Volume) {
  self = Overtaken { written: replace(edit @writing, Set()) }
  if @written.is_empty() { return }

  // Each folder, with whatever had its path. A file also takes another's name if its folder does.
  var folders: List<(Id, Id?)> = [(root, root)]
  while folders.pop() is some((folder, earlier_folder)) {
    for id in now.children(folder) {
      (node, earlier) = (now.existing(id), was.node(id))
      namesake = if earlier_folder is some(it) {
        was.occupant(Place { folder: it, name: node.place.name })
      } else {
        none
      }

      if node.kind() is :folder {
        folders.push((id, namesake))
      } else if earlier?.version != node.version and earlier?.body != node.body {
        @changed.add(id)
      } else if earlier?.place != node.place or (namesake else id) != id {
        @placed[id] = node.place
      }
    }
  }
}
