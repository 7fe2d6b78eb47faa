// Brings the shore's tree to a ship that has kept working, and puts off what doesn't fit.
//
// It's a replay the other way round, so the same rules say which changes depend on which. But they
// have to fit two trees: the ship's volume, and the one that its log began with. The log keeps its
// entries, and the next replay still has to lead from one tree to another.

import ./change { Change, Seen }
import ./group { Hold, movers, settle }
import ./log { Log }
import ./patch { Patch }
import ./states { States, assemble, set_state }
import ./tangle { enlarge }
import ./tree { is_tree }
import ./volume { Id, Place, Volume }

internal data Merged {
  volume: Volume,
  log: Log,
  // The nodes whose state ashore the ship hasn't taken, and the paths to list for them.
  behind: Set<Id> = Set(),
  put_off: List<Text> = [],
}

// Returns none if the result wouldn't be a tree, which takes a forged tree from the shore.
internal fn merge(ours: Volume, log: Log, take theirs: Volume) -> Merged? {
  proved require is_tree(ours) and is_tree(theirs) and log.tracks(ours)
  claim if result is some(it) {
    is_tree(it.volume) and is_tree(it.log.base) and it.log.tracks(it.volume)
  }

  // What's in the log stays as it is, and so does the state that it expects ashore.
  claim if result is some(it) {
    every id, entry in log.entries {
      identical(it.log.entries.get(id), entry)
        and identical(it.volume.state(id), ours.state(id))
        and identical(it.log.base.state(id), log.base.state(id))
    }
  }

  // No node gets one side's name and the other's bytes.
  claim if result is some(it) {
    every id: Id {
      identical(it.volume.state(id), ours.state(id))
        or identical(it.volume.state(id), theirs.state(id))
    }
  }

  claim if log.entries.is_empty() {
    result is some(it) and identical(it.volume, old theirs) and it.put_off.is_empty()
  }

  if log.entries.is_empty() { return Merged { log: Log.new(theirs), volume: theirs } }
  base = try log.undone(ours)
  kept = log.entries.keys() + unmovable(base, ours, log, theirs)
  volume = try blend(ours, theirs, kept)

  behind = kept.filter(id => is_elsewhere(base, theirs, id) or is_edited(base, theirs, id))
  var put_off = behind
    .filter(id => is_elsewhere(ours, theirs, id) or is_edited(base, theirs, id))
    .map(id => if theirs.node(id) is none { volume.path(id) } else { theirs.path(id) })
  put_off.sort()
  put_off.dedup()
  Merged { log: try log.rebased(volume), volume, behind: Set.of(behind), put_off }
}

// Returns the shore's tree with the ship's side of some nodes, or none if that isn't a tree.
fn blend(ours: Volume, theirs: Volume, kept: [Id]) -> Volume? {
  claim if result is some(volume) {
    is_tree(volume) and every id: Id {
      identical(volume.state(id), if kept.has(id) { ours.state(id) } else { theirs.state(id) })
    }
  }

  var states = theirs.states()
  for i, id in kept {
    invariant every it: Id {
      identical(states.get(it), if kept[..i].has(it) { ours.state(it) } else { theirs.state(it) })
    }

    set_state(edit states, id, ours.node(id)?.state())
  }

  assemble(states)
}

// Whether a node has another place in each volume, or is only in one.
fn is_elsewhere(a: Volume, b: Volume, id: Id) -> Bool { a.node(id)?.place != b.node(id)?.place }

fn is_edited(a: Volume, b: Volume, id: Id) -> Bool {
  a.node(id) is some(one) and b.node(id) is some(other) and one.version != other.version
}

// Returns the nodes that aren't in the log, but can't be made, moved or removed as they were
// ashore.
fn unmovable(base: Volume, ours: Volume, log: Log, theirs: Volume) -> List<Id> {
  proved require is_tree(base) and is_tree(ours)

  all = ours.ids().filter(id => theirs.node(id) is none) + theirs.ids()
  wanted = all.filter(id => is_elsewhere(ours, theirs, id) and not log.entries.has(id))
  changes = wanted.filter_map(id => relocation(ours, log, theirs, id))
  moved = movers(fit_both(base, ours, changes).map(it => changes[it]))
  wanted.filter(id => not moved.has(id))
}

// Returns the change that puts a node where the shore has it. It leaves out a new file's bytes. A
// file that was replaced has no change of its own, since it only goes when its successor comes.
fn relocation(ours: Volume, log: Log, theirs: Volume, id: Id) -> Change? {
  node = theirs.node(id) else {
    gone = ours.existing(id)
    is_replaced = gone.kind() is :file and file_at(theirs, gone.place) is not none
    return if is_replaced { none } else { :remove(Seen.of(id, gone.state())) }
  }

  var replaces: Seen? = none
  if node.kind() is :file
      and file_at(ours, node.place) is some(other)
      and theirs.node(other) is none
      and not log.entries.has(other) {
    replaces = Seen.of(other, ours.existing(other).state())
  }

  if ours.node(id) is some(earlier) { return :move(id, earlier.place, node.place, replaces, none) }
  if node.kind() is :folder { return :make_folder(id, node.place) }
  :make_file(id, node.place, replaces, node.version, Patch { kept: 0, size: 0, pieces: [] })
}

fn file_at(volume: Volume, place: Place) -> Id? {
  id = try volume.occupant(place)
  if volume.existing(id).kind() is :file { id } else { none }
}

// Returns the positions of the changes that can go into both trees.
fn fit_both(base: Volume, ours: Volume, changes: [Change]) -> List<Size> {
  proved require is_tree(base) and is_tree(ours)

  var holds = List<Hold?>.filled(changes.size, none)
  loop {
    before = settle(base, Map(), changes, holds)
    holds = settle(ours, Map(), changes, copy before)
    if holds == before { break }
  }

  volumes: [read Volume; 2] = [base, ours]
  enlarge(volumes, changes, holds)
}
