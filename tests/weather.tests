// Random catch-ups over a stormy link.

import logbook { Conflict, Ship, Shore }
import random
import ./model { Tree, files_of, insist, operation, random_acts, tree_of }
import ./office { random_office }
import ./storm { Storm }

fn work_at_sea(edit rng: random.Rng, edit ship: Ship, tries: Int) {
  var tree = tree_of(ship.volume)
  for act in random_acts(edit rng, edit tree, tries) { insist(edit ship, act) }
}

fn work_ashore(edit rng: random.Rng, edit shore: Shore, tries: Int) {
  var tree = tree_of(shore.volume)
  for act in random_acts(edit rng, edit tree, tries) { shore.apply(operation(act)) }
}

test "a quiet ship ends with a tree that the shore had, whatever the link and the others do" (
  seed: u64,
) {
  var rng = random.new(seed), shore = random_office(edit rng)
  var ship = shore.launch(), other = shore.launch()
  var storms = List.filled_by(2, i => Storm { rng: random.stream(seed, i) })
  for _ in 0..5 {
    work_ashore(edit rng, edit shore, 10)
    if rng.chance(0.3) { ship.refresh(shore) }
    for _ in 0..rng.below(8) {
      work_at_sea(edit rng, edit ship, 4)
      _ = storms[0].step(edit ship, edit shore)
    }

    ship.catch_up()
    before = tree_of(ship.volume)
    var moments = List<Tree>()
    while ship.is_catching_up() {
      expect tree_of(ship.volume) == before
      work_ashore(edit rng, edit shore, 1)
      work_at_sea(edit rng, edit other, 1)
      other.catch_up()
      expect storms[1].step(edit other, edit shore)
      moments.push(tree_of(shore.volume))
      expect storms[0].step(edit ship, edit shore)
    }

    expect moments.has(tree_of(ship.volume)) and ship.put_off().is_empty()
    expect (ship.take_conflicts() + other.take_conflicts()).all(it => it.reason != :invalid)
  }
}

test "if both offices work between every two packets, it ends, and no work is lost" (seed: u64) {
  var rng = random.new(seed), shore = random_office(edit rng), ship = shore.launch()
  var storm = Storm { rng: random.stream(seed, 1) }

  // All that the ship has ever shown, and all that has been ashore or come back in a conflict.
  var seen = Set<List<u8>>(), safe = files_of(tree_of(shore.volume))
  for round in 0..6 {
    seen.add_all(files_of(tree_of(ship.volume)))
    ship.catch_up()
    while ship.is_catching_up() {
      if round < 5 {
        work_at_sea(edit rng, edit ship, 2)
        work_ashore(edit rng, edit shore, 2)
      }

      (ours, theirs) = (files_of(tree_of(ship.volume)), files_of(tree_of(shore.volume)))
      seen.add_all(ours)
      safe.add_all(theirs)
      expect storm.step(edit ship, edit shore)
      safe.add_all(files_of(tree_of(shore.volume)))
      safe.extend(ship.take_conflicts().filter_map(it => it.ours?.bytes()))
      expect safe.has_all(ours.difference(files_of(tree_of(ship.volume))))
      expect seen.has_all(theirs.difference(files_of(tree_of(shore.volume))))
    }
  }

  expect ship.volume == shore.volume
}

// The work depends only on the seed.
fn voyages(seed: u64, is_stormy: Bool) -> (List<(Tree, List<Text>)>, List<Conflict>) {
  var rng = random.new(seed), shore = random_office(edit rng), ship = shore.launch()
  var storm = Storm { rng: random.stream(seed, 1) }, ends = List<(Tree, List<Text>)>()
  for _ in 0..4 {
    work_ashore(edit rng, edit shore, 15)
    work_at_sea(edit rng, edit ship, 10)
    ship.catch_up()
    _ = ship.next_packet()
    work_at_sea(edit rng, edit ship, 6)
    if is_stormy {
      while storm.step(edit ship, edit shore) {}
    } else {
      _ = ship.replay(edit shore)
    }

    ends.push((tree_of(ship.volume), ship.put_off()))
  }

  (ends, ship.take_conflicts())
}

test "a bad link gives the same trees and conflicts as a good one, and puts off the same" (
  seed: u64,
) {
  expect voyages(seed, true) == voyages(seed, false)
}
