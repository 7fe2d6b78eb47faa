// Follows each file through random voyages, to check which of its edits reach the shore.

import random
import ./volume { Id, Version }
import ../tests/model { random_acts, tree_of }
import ../tests/office { random_office }

// A file that was edited at sea. It `is_after_move` if it has moved, and some of the edit was made
// while it was out of its first place.
data Edited { id: Id, is_after_move: Bool }

// The ship's volume when its log began and ended, and the shore's before and after the replay.
data Trees { start: Volume, ours: Volume, before: Volume, after: Volume }

// Since the last refresh: the files whose latest move was held, and the version that each held edit
// left behind.
data History { unmoved: Set<Id> = Set(), left: Map<Id, Version> = Map() }

fn files(volume: Volume) -> List<Id> {
  paths = tree_of(volume).filter_map((path, entry) => if entry is :folder { none } else { path })
  paths.map(path => volume.find(path))
}

// The shore makes some of the same moves.
fn work_at_sea(edit rng: random.Rng, edit ship: Ship, edit shore: Shore) -> List<Edited> {
  var tree = tree_of(ship.volume), written_away = Set<Id>()
  start = ship.volume
  for act in random_acts(edit rng, edit tree, 25) {
    last = ship.volume
    ship.apply(model.operation(act))
    if act is :save(path, _) | :write(path, _, _) | :resize(path, _) | :copy(_, path) {
      id = ship.volume.find(path)
      now = ship.volume.existing(id)
      if now.version != last.node(id)?.version and now.place != start.node(id)?.place {
        written_away.add(id)
      }
    } else if act is :rename(_, _) and rng.chance(0.2) {
      shore.apply(model.operation(act)) catch _ {}
    }
  }

  files(start).filter_map(id => {
    (was, now) = (start.existing(id), try ship.volume.node(id))
    if now.contents() == was.contents() { return none }
    Edited { id, is_after_move: written_away.has(id) and now.place != was.place }
  })
}

// Whether the shore had removed a file, had another version of it, or had given its name away.
fn Trees.opposes(self, id: Id, version: Version) -> Bool {
  theirs = @before.node(id) else return true
  has_rival = (@before.occupant(@start.existing(id).place) else id) != id
  theirs.version != version or (has_rival and theirs.place != @ours.existing(id).place)
}

fn History.check_edit(edit self, trees: Trees, edited: Edited, conflicts: [Conflict]) {
  Edited { id, is_after_move } = edited
  (was, ours, path) = (trees.start.existing(id), trees.ours.existing(id), trees.ours.path(id))
  is_still_unmoved = @unmoved.has(id) and trees.before.node(id)?.place != was.place
  is_astray = trees.after.node(id)?.place != ours.place and (is_after_move or is_still_unmoved)
  conflict = conflicts.first_where(it => it.attempt is :edit_file and it.path == path) else {
    expect not is_astray and trees.after.existing(id).contents() == ours.contents()
    return
  }

  expect conflict.ours == ours.contents()
  expect trees.after.node(id)?.version == trees.before.node(id)?.version
  expect trees.after.node(id)?.body == trees.before.node(id)?.body
  left = @left.get_or_insert(id, was.version)
  if trees.opposes(id, if is_astray { left } else { was.version }) {
    expect conflict.reason is :edited | :removed | :replaced and conflict.waits_for is none
  } else if is_after_move {
    expect is_astray and conflict.waits_for == path and has_move(conflicts, path)
  } else {
    expect is_astray and conflict.reason is :moved and conflict.waits_for is none
    expect conflict.theirs?.contents == trees.after.existing(id).contents()
  }
}

fn has_move(conflicts: [Conflict], path: Str) -> Bool {
  conflicts.any(it => it.attempt is :move(_) and it.path == path)
}

fn History.add_moves(edit self, trees: Trees, conflicts: [Conflict]) {
  for id in files(trees.ours) {
    if trees.start.node(id)?.place == trees.ours.existing(id).place { continue }
    @unmoved.swap_remove(id)
    if has_move(conflicts, trees.ours.path(id)) { @unmoved.add(id) }
  }
}

test "what's written after a move only reaches the shore with it, or else comes back" (seed: u64) {
  var rng = random.new(seed), shore = random_office(edit rng), ship = shore.launch()
  var history = History {}
  for day in 0..24 {
    if day % 4 == 0 {
      for name in ["d", "e", "f", "g", "h", "i"] { shore.apply(:save(name, name)) }
      ship.refresh(shore)
      history = History {}
    }

    var tree = tree_of(shore.volume)
    for act in random_acts(edit rng, edit tree, 5) { shore.apply(model.operation(act)) }
    start = ship.volume
    edits = work_at_sea(edit rng, edit ship, edit shore)
    before = shore.volume
    while ship.next_packet(64) is some(packet) {
      ship.receive(shore.receive(packet))
      for Edited { id, is_after_move } in edits {
        (ours, theirs) = (ship.volume.existing(id), shore.volume.node(id) else continue)
        if is_after_move and theirs.version == ours.version { expect theirs.place == ours.place }
      }
    }

    trees = Trees { start, ours: ship.volume, before, after: shore.volume }
    conflicts = ship.take_conflicts()
    for edited in edits { history.check_edit(trees, edited, conflicts) }
    history.add_moves(trees, conflicts)
  }
}

test "a held move's words are about the file that's in its way" (seed: u64) {
  var rng = random.new(seed)
  for _ in 0..20 {
    var shore = random_office(edit rng)
    for name in ["a", "b", "c"] {
      shore.apply(:save(name, name)) catch _ {}
    }

    var ship = shore.launch()
    start = ship.volume
    _ = work_at_sea(edit rng, edit ship, edit shore)
    var tree = tree_of(shore.volume)
    for act in random_acts(edit rng, edit tree, 12) { shore.apply(model.operation(act)) }
    _ = ship.replay(edit shore)
    for it in ship.take_conflicts() {
      var is_about_target = false
      if it.attempt is :move(_) and it.reason is :edited | :moved | :replaced {
        id = ship.volume.find(it.path)
        place = ship.volume.existing(id).place
        target = start.occupant(place)
          .map(file => start.existing(file).kind() is :file and ship.volume.node(file) is none)
        in_the_way = shore.volume.find(it.theirs?.path else panic("it's ashore"))
        is_about_target = if it.reason is :replaced {
          target == true and shore.volume.existing(in_the_way).place == place
        } else {
          in_the_way != id
        }
      }

      expect "{it}".contains("the file that it was to replace") == is_about_target
      expect it.is_about_target == is_about_target
    }
  }
}
