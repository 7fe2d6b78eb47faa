// What a ship remembers of its conflicts, until a refresh or a catch-up. Its volume still shows
// what was held, so its log can't tell that a later edit was made under a name that the shore never
// got.

import ./change { Tie }
import ./plan { Note, Planned }
import ./volume { Id, Version }

internal type Unsettled {
  // The nodes whose latest move was held.
  internal readonly moves: Set<Id> = Set(),
  // The version that each file had before the first of its edits that was held.
  versions: Map<Id, Version> = Map(),
}

internal fn Unsettled.new() -> Unsettled { Unsettled {} }

// Takes the note of a change that came back as a conflict.
internal fn Unsettled.add(edit self, note: Note) {
  if note.attempt is :move(_) { @moves.add(note.id) }
  if note.overwrites is some(version) { _ = @versions.get_or_insert(note.id, version) }
}

// A new move takes over from a held one. It's added again if it's held too.
internal fn Unsettled.start_batch(edit self, planned: [Planned]) {
  for it in planned {
    if it.note.attempt is :move(_) { @moves.swap_remove(it.note.id) }
  }
}

// Ends the holds on all other nodes, which a catch-up has made as the shore has them.
internal fn Unsettled.keep_only(edit self, nodes: Set<Id>) {
  @moves.retain(id => nodes.has(id))
  @versions.retain((id, _) => nodes.has(id))
}

// Returns the tie for an edit of a file that had the `earlier` version when the log began.
internal fn Unsettled.tie(self, id: Id, earlier: Version, is_after_move: Bool) -> Tie? {
  if not is_after_move and not @moves.has(id) { return none }
  Tie { is_after_move, ashore: @versions.get(id) else earlier }
}
