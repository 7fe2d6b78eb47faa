// What a ship and the shore both know of the shore's tree. Each end keeps a copy, so a catch-up
// only has to send how the tree differs from it, and a replay can borrow its files' bytes.
//
// It's apart from the ship's volume, which also shows what was held or is unsent, and lacks what
// was put off. A refresh leaves it alone, since the shore doesn't hear of one.

import ./change { Change, Seen }
import ./contents { Contents }
import ./kinds { BatchKind }
import ./patch { Loan }
import ./states { States }
import ./volume { Id, Place, State, Version, Volume }

// A report says which slot its file is for in a byte that it has anyway, and more wouldn't fit.
const last_slot = 126

// Where a file that a conflict brought is kept. The ship isn't told its id, so it goes by its path.
// Files that have had the same path, and are all still ashore, have different slots.
internal data Shelf { path: Text, slot: Size }

// Bytes that both ends have, for a patch to start from.
internal type Basis = empty | node(Id) | brought(Shelf)

// Where an added node is. One only pushes out another that the same kind of batch added, so asking
// for the shore's file doesn't drop the ship's own that had its name.
data Berth { place: Place, added_by: BatchKind }

internal type Baseline {
  // The tree at the ship's launch or its latest catch-up, with the ship's changes that have gone in
  // since. It needn't be a tree, since those may rely on changes that were made ashore.
  internal readonly nodes: States,
  // The nodes that those changes have added, under their `Baseline.berth`.
  added: Map<Berth, Id> = Map(),
  // Those that only a question added. They stay in `added` when they move, as a backup does next.
  asked_for: Set<Id> = Set(),
  // The files that conflicts have brought since, and which each one was, which only the shore
  // knows.
  brought: Map<Shelf, Contents> = Map(),
  internal readonly reported: Map<Shelf, Seen> = Map(),
}

// What a change does if it isn't held, apart from the bytes that it writes.
internal data Effect { id: Id, outcome: Outcome, victim: Id?, sent_in: BatchKind }
internal type Outcome = made(Place, Version) | edited(Place, Version) | moved(Place) | removed

internal fn Effect.of(change: Change) -> Effect {
  outcome: Outcome = match change {
    :make_folder(id, to) => :made(to, id)
    :make_file(_, to, _, version, _) => :made(to, version)
    :rewrite(seen, moved_to, _, version, _) => :edited(moved_to else seen.place, version)
    :move(_, _, to, _, _) => :moved(to)
    :remove(_) => :removed
  }

  Effect { id: change.id(), outcome, victim: change.victim()?.id, sent_in: BatchKind.of(change) }
}

internal fn Baseline.of(volume: Volume) -> Baseline { Baseline { nodes: volume.states() } }

internal fn Baseline.contents(self, basis: Basis) -> Contents? {
  match basis {
    :empty => Contents.empty()
    :node(id) => @nodes.get(id)?.contents
    :brought(shelf) => try @brought.get(shelf)
  }
}

internal fn Baseline.loan(self, file: Id) -> Loan? {
  Loan { file, contents: try @contents(:node(file)) }
}

// Whether the baseline has the bytes that a change borrows, if there are any.
internal spec fn Baseline.backs(self, change: Change) -> Bool {
  loan = change.loan() else return true
  @nodes.get(loan.file)?.contents is some(file)
    and file.is_like(loan.contents)
    and file.checksum() == loan.contents.checksum()
}

// Whether the baseline has other bytes than a change borrows, and yet they have the same checksum.
internal spec fn Baseline.collides_with(self, change: Change) -> Bool {
  loan = change.loan() else return false
  @nodes.get(loan.file)?.contents is some(file)
    and not file.is_like(loan.contents)
    and file.checksum() == loan.contents.checksum()
}

internal spec fn Baseline.collides_with_none(self, changes: [Change]) -> Bool {
  every change in changes { not @collides_with(change) }
}

internal spec fn Baseline.backs_all(self, changes: [Change]) -> Bool {
  every change in changes { @backs(change) }
}

// Keeps a file that the ship got in a report.
internal fn Baseline.add_received(edit self, shelf: Shelf, take file: Contents) {
  @brought[shelf] = file
}

// Keeps a file that the shore is putting in a report, and returns where. It takes the place of an
// earlier copy of itself, or of a file that's gone.
internal fn Baseline.add_reported(edit self, volume: Volume, id: Id, take file: Contents) -> Shelf {
  var shelf = Shelf { path: volume.path(id), slot: 0 }
  while @reported.get(shelf) is some(other)
      and other.id != id
      and volume.node(other.id) is not none
      and shelf.slot < last_slot {
    shelf.slot += 1
  }

  @reported[shelf] = Seen.of(id, volume.existing(id).state())
  @brought[shelf] = file
  shelf
}

// Takes the effects of a batch that has ended, with none for each held change. `written` returns
// the bytes that the change at a position gave its file.
internal fn Baseline.add_batch(edit self, effects: [Effect?], written: fn(Size, Id) -> Contents?) {
  var arrivals = List<Id>()
  for i, effect in effects {
    Effect { id, outcome, victim, sent_in } = effect else continue
    if victim is some(gone) {
      @vacate(gone)
      @forget(gone)
    }

    match outcome {
      :edited(_, version) if @nodes.has(id) => {
        edit node = @nodes[id]
        (node.version, node.contents) = (version, written(i, id))
      }
      :made(place, version) | :edited(place, version) => {
        @nodes[id] = State { place, version, contents: written(i, id) }
        arrivals.push(id)
        if sent_in is :questions { @asked_for.add(id) }
      }
      :moved(place) => {
        @vacate(id)
        if edit @nodes.get(id) is some(node) { node.place = place }
        if @asked_for.has(id) { arrivals.push(id) }
      }
      :removed => {}
    }
  }

  // If two have one place, the shore replaced the first and the ship refreshed. Keeping it would
  // add a file for each such save.
  for id in arrivals {
    berth = @berth(id) else continue
    if @added.put(berth, id) is some(stale) and stale != id { @forget(stale) }
  }
}

fn Baseline.berth(self, id: Id) -> Berth? {
  node = try @nodes.get(id)
  Berth { place: node.place, added_by: if @asked_for.has(id) { :questions } else { :replay } }
}

fn Baseline.forget(edit self, id: Id) {
  @nodes.swap_remove(id)
  @asked_for.swap_remove(id)
}

fn Baseline.vacate(edit self, id: Id) {
  if @berth(id) is some(berth) and @added.get(berth) == id { @added.swap_remove(berth) }
}
