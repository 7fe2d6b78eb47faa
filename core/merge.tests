// Checks merges of random work against the rules, by brute force.

import random
import ./shore { Shore }
import ./volume { State }
import ../tests/model { Act, Tree, operation, perform, random_acts, tree_of }
import ../tests/office { random_office }

// The ship's tree before and after its work, the nodes that the work is about, and the shore's
// tree.
data Sides { base: Volume, ours: Volume, worked: Set<Id>, theirs: Volume }

fn state_in(volume: Volume, id: Id) -> State? { volume.node(id)?.state() }

// Whether the ship could take the shore's side of just these nodes. Both of its trees have to stay
// trees, and a file that was replaced has to stay until its successor comes.
fn Sides.can_take(self, taken: [Id]) -> Bool {
  for id in taken {
    if @ours.node(id) is some(file)
        and file.kind() is :file
        and @theirs.node(id) is none
        and @theirs.occupant(file.place) is some(successor)
        and @theirs.existing(successor).kind() is :file
        and not taken.has(successor) {
      return false
    }
  }

  [@base, @ours].all(tree => {
    var states = tree.states()
    for id in taken { set_state(edit states, id, state_in(@theirs, id)) }
    assemble(states) is not none
  })
}

fn Sides.check(self, merged: Merged) {
  var taken = List<Id>(), left = List<Id>(), paths = Set<Text>()
  for id in Set.of(@base.ids() + @ours.ids() + @theirs.ids() + merged.volume.ids()) {
    (was, ours, theirs) = (state_in(@base, id), state_in(@ours, id), state_in(@theirs, id))
    if state_in(merged.volume, id) != ours {
      expect state_in(merged.volume, id) == theirs and not @worked.has(id)
      taken.push(id)
    } else if was != theirs {
      expect merged.behind.has(id)
      if not @worked.has(id) { left.push(id) }
      if theirs is none and ours is not none { paths.add(merged.volume.path(id)) }
      if theirs is some(it) and (it.place != ours?.place or it.version != was?.version) {
        paths.add(@theirs.path(id))
      }
    }
  }

  expect merged.put_off == paths.keys().sorted() and @can_take(taken)
  for group in 1..1 << left.size {
    var more = copy taken
    for i, id in left {
      if (group >> i) & 1 == 1 { more.push(id) }
    }

    expect not @can_take(more)
  }
}

fn folder_moves(edit rng: random.Rng, edit tree: Tree, tries: Int) -> List<Act> {
  var acts = List<Act>()
  for _ in 0..tries {
    paths = tree.keys() + [""]
    (from, into) = (paths[rng.below(paths.size - 1)], paths[rng.below(paths.size)])
    act = Act.rename(from, "{into}/{rng.below(9)}".trim_prefix("/"))
    if perform(edit tree, act) { acts.push(act) }
  }

  acts
}

fn check_merge(take shore: Shore, at_sea: [Act], ashore: [Act]) {
  var ship = shore.launch()
  base = ship.volume
  for act in at_sea { ship.apply(operation(act)) }
  for act in ashore { shore.apply(operation(act)) }
  var ours = copy ship.volume, log = copy ship.log
  log.forget_canceled_work(edit ours)
  worked = Set.of((base.ids() + ours.ids()).filter(id => state_in(base, id) != state_in(ours, id)))
  merged = merge(ours, log, shore.volume) else panic("a real shore's tree can be merged")
  Sides { base, ours, worked, theirs: shore.volume }.check(merged)
}

test "our work stays, and no group of what's put off could have gone in" (seed: u64) {
  var rng = random.new(seed)
  for _ in 0..10 {
    shore = random_office(edit rng)
    var at_sea = tree_of(shore.volume), ashore = tree_of(shore.volume)
    check_merge(
      shore,
      random_acts(edit rng, edit at_sea, 8),
      random_acts(edit rng, edit ashore, 20),
    )
  }
}

test "our work stays, and nothing is put off needlessly, when both sides only move folders" (
  seed: u64,
) {
  var rng = random.new(seed)
  for _ in 0..10 {
    var shore = Shore.new("office")
    for n in 0..7 { shore.apply(:make_folder("{n}")) }
    var at_sea = tree_of(shore.volume)
    for act in folder_moves(edit rng, edit at_sea, 5) { shore.apply(operation(act)) }
    var ashore = copy at_sea
    check_merge(
      shore,
      folder_moves(edit rng, edit at_sea, 3),
      folder_moves(edit rng, edit ashore, 12),
    )
  }
}
