// Checks by brute force that a replay holds back no more than it has to.

import random
import ./log { Log }
import ./logging { apply_logged }
import ./plan { plan }
import ./replay { Replay }
import ./unsettled { Unsettled }
import ./volume { Stamp }
import ../tests/model { random_act, tree_of }

// Takes random steps, mostly ones that change the tree's shape, and returns their log. There are no
// copies, so that a seed below still gives the voyage that it stands for.
fn wander(edit rng: random.Rng, edit volume: Volume, issuer: Size, steps: Int) -> Log {
  var log = Log.new(volume)
  for serial in 1..=steps {
    tree = tree_of(volume)
    var act = random_act(edit rng, tree, may_copy: false)
    if act is :write(_, _, _) | :resize(_, _) { act = random_act(edit rng, tree, may_copy: false) }
    apply_logged(edit volume, edit log, model.operation(act), Stamp { issuer, serial }) catch _ {}
  }

  log
}

// Where each node is, and whether it's a folder.
type Layout = Map<Id, (Place, Bool)>

fn layout(volume: Volume) -> Layout {
  Map.of(tree_of(volume).keys(), path => {
    id = volume.find(path)
    (id, (volume.existing(id).place, volume.existing(id).kind() is :folder))
  })
}

// Whether making all of these changes at once would leave a tree.
fn leaves_a_tree(take nodes: Layout, changes: [Change]) -> Bool {
  for change in changes {
    if change.victim() is some(seen) { nodes.swap_remove(seen.id) }
    is_folder = change is :make_folder(_, _) or nodes.get(change.id()) is some((_, true))
    if change.destination() is some(to) { nodes[change.id()] = (to, is_folder) }
  }

  Set.of(nodes.map((_, node) => node.0)).size == nodes.size and nodes.all((_, node) => {
    var at = node.0.folder
    for _ in 0..=nodes.size {
      if at == root { return true }
      some((place, true)) = nodes.get(at) else return false
      at = place.folder
    }

    false
  })
}

// Whether a change takes the old name of a file that the shore edited, and whose move is held. It
// depends on that move, even if the shore has renamed the file and so left the name vacant.
fn succeeds_edited_file(shore: Volume, held: [Change], change: Change) -> Bool {
  held.any(other => {
    other is :move(id, from, to, _, _)
      and change.destination() == from
      and shore.node(id) is some(node)
      and node.version.issuer == 3
      and node.place != to
  })
}

// Replays a log, and tries every set of the changes that were held.
fn expect_no_more_fit(take shore: Volume, take ship: Volume, take log: Log) {
  var replay = Replay.new()
  log.forget_canceled_edits(edit ship)
  changes = plan(log, ship, Unsettled.new(), Map()).map(it => it.change)
  for change in changes { replay.offer(edit shore, change) }
  held = replay.finish(edit shore).map(it => changes[it.number])

  nodes = layout(shore)
  eligible = held.filter(change => {
    mismatch(shore, change) is none and not succeeds_edited_file(shore, held, change)
  })

  for set in 1..1 << eligible.size {
    chosen =
      List.filled_by(eligible.size, i => i).filter(i => (set >> i) & 1 == 1).map(i => eligible[i])
    expect not leaves_a_tree(nodes, chosen)
  }
}

fn check_voyages(seed: u64) {
  var rng = random.new(seed)
  for _ in 0..10 {
    var shore = Volume.empty()
    _ = wander(edit rng, edit shore, 1, 25)
    var ship = copy shore
    log = wander(edit rng, edit ship, 2, 25)
    _ = wander(edit rng, edit shore, 3, 8)
    expect_no_more_fit(shore, ship, log)
  }
}

test "no set of the held changes could have been applied" (seed: u64) { check_voyages(seed) }

test "no held changes could have gone in the voyage whose folder moves once held back too much" {
  check_voyages(4063121283984915541)
}

const folder_count = 7

// Makes the folders, or moves them at random if they're there. With only two names, most moves
// need another to go first.
fn shuffle_folders(edit rng: random.Rng, edit volume: Volume, steps: Int) -> Log {
  var log = Log.new(volume)
  for _ in 0..steps {
    id = Stamp { issuer: 0, serial: 1 + rng.below(folder_count) }
    parent = Stamp { issuer: 0, serial: rng.below(folder_count + 1) }
    if volume.node(parent) is none { continue }
    to = "{volume.path(parent)}/{rng.below(2)}"
    act: model.Act = if volume.node(id) is none {
      :make_folder(to)
    } else {
      :rename(volume.path(id), to)
    }

    apply_logged(edit volume, edit log, model.operation(act), id) catch _ {}
  }

  log
}

test "no held changes could have been applied when both sides only move folders" (seed: u64) {
  var rng = random.new(seed)
  for _ in 0..10 {
    var shore = Volume.empty()
    _ = shuffle_folders(edit rng, edit shore, 50)
    var ship = copy shore
    log = shuffle_folders(edit rng, edit ship, 30)
    _ = shuffle_folders(edit rng, edit shore, 4)
    expect_no_more_fit(shore, ship, log)
  }
}
