// Random voyages with files that are large enough to be worth borrowing.

import logbook { Conflict, Shore }
import random
import ./model { Act, Tree, insist, operation, perform, random_act, tree_of }
import ./storm { Storm }

fn four_large_files(edit rng: random.Rng) -> Shore {
  var shore = Shore.new("office")
  shore.apply(:make_folder("c"))
  for path in ["a", "b", "c/a", "c/b"] { shore.apply(:save(path, rng.bytes(3000))) }
  shore
}

fn bytes_at(tree: Tree, path: Str) -> List<u8>? {
  if tree.get(path) is some(:file(bytes)) { bytes } else { none }
}

// Returns a random operation or two. A save adds to what its file has, and may keep a backup.
fn chore(edit rng: random.Rng, tree: Tree) -> List<Act> {
  act = random_act(edit rng, tree)
  if act is :rename(from, to) and rng.chance(0.5) { return [:copy(from, to)] }
  :save(path, more) = act else return [act]
  save = Act.save(path, more + (bytes_at(tree, path) else return [act]))
  if rng.chance(0.5) { [:rename(path, "{path}~"), save] } else { [save] }
}

test "with an unchanged shore, no file's earlier bytes cross the link" (seed: u64) {
  var rng = random.new(seed), shore = four_large_files(edit rng), ship = shore.launch()
  var tree = tree_of(shore.volume)
  for _ in 0..4 {
    for _ in 0..8 {
      for act in chore(edit rng, tree) {
        if perform(edit tree, act) { ship.apply(operation(act)) }
      }
    }

    expect ship.replay(edit shore).sent < 2000  // Each file began with 3,000.
    expect tree_of(shore.volume) == tree and ship.take_conflicts().is_empty()
  }
}

// Does some work in one of two offices. Where that one copies a file, its twin saves the same
// bytes.
fn work(
  edit rng: random.Rng,
  take tree: Tree,
  copies: Bool,
  apply: fn(Act) fails logbook.PathError,
) {
  for _ in 0..rng.below(6) {
    for act in chore(edit rng, tree) {
      before = copy tree
      if not perform(edit tree, act) { continue }
      if not copies and act is :copy(from, to) {
        if tree != before {
          apply(:save(to, bytes_at(before, from) else panic("it's a file")))
        }
      } else {
        apply(act)
      }
    }
  }
}

data Ending { aboard: Tree, ashore: Tree, conflicts: List<Conflict>, put_off: List<Text> }

// Returns how each exchange ended. The work depends only on the seed.
fn voyages(seed: u64, copies: Bool) -> List<Ending> {
  var rng = random.new(seed)
  var shore = four_large_files(edit rng)
  var ships = List.filled_by(2, _ => shore.launch())
  var storm = Storm { rng: random.stream(seed, 1) }, ends = List<Ending>()
  for _ in 0..10 {
    edit ship = ships[rng.below(2)]
    if rng.chance(0.3) {
      ship.refresh(shore) catch :unsent_changes {}
    }

    work(edit rng, tree_of(shore.volume), copies, act => shore.apply(operation(act)))
    work(edit rng, tree_of(ship.volume), copies, act => insist(edit ship, act))
    if rng.chance(0.3) { ship.catch_up() }
    _ = ship.next_packet()
    work(edit rng, tree_of(ship.volume), copies, act => insist(edit ship, act))
    if copies {
      storm = Storm { rng: storm.rng }
      while storm.step(edit ship, edit shore) {}
    } else {
      _ = ship.replay(edit shore)
    }

    ends.push(Ending {
      aboard: tree_of(ship.volume),
      ashore: tree_of(shore.volume),
      conflicts: ship.take_conflicts(),
      put_off: ship.put_off(),
    })
  }

  ends
}

test "copies over a bad link give what saves of the same bytes do over a good one" (seed: u64) {
  expect voyages(seed, copies: true) == voyages(seed, copies: false)
}
