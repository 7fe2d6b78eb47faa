import logbook { Conflict, Operation }
import random
import ./model { Act, Tree, files_of, operation, perform, random_act, random_acts, tree_of }
import ./office { office, random_office }
import ./saving { saving }

// Returns the bytes that just one file had at the start, and that neither side wrote to another.
// Two files can be alike by chance, as empty ones are, and each side may then remove a different
// one.
fn only_in_one_file(start: Tree, sides: [List<Act>]) -> Set<List<u8>> {
  var found = files_of(start).filter(bytes => start.count((_, entry) => entry == :file(bytes)) == 1)
  for acts in sides {
    var tree = copy start
    for act in acts {
      _ = perform(edit tree, act)
      if act is :save(path, _) | :write(path, _, _) | :resize(path, _) | :copy(_, path)
          and tree[path] is :file(bytes) {
        found.swap_remove(bytes)
      }
    }
  }

  found
}

fn summary(conflicts: [Conflict]) -> List<Text> { conflicts.map(conflict => "{conflict}") }

// Files hold random bytes, so the test can look for those, wherever they end up.
test "nobody's work is lost" (seed: u64) {
  var rng = random.new(seed)
  for _ in 0..10 {
    var shore = random_office(edit rng), ship = shore.launch()
    start = tree_of(shore.volume)
    var at_sea = copy start, ashore = copy start
    ship_acts = random_acts(edit rng, edit at_sea, 20)
    shore_acts = random_acts(edit rng, edit ashore, 10)
    for act in ship_acts { ship.apply(operation(act)) }
    for act in shore_acts { shore.apply(operation(act)) }
    _ = ship.replay(edit shore)

    conflicts = ship.take_conflicts()
    (before, ours, theirs) = (files_of(start), files_of(at_sea), files_of(ashore))
    after = files_of(tree_of(shore.volume))
    returned = Set.of(conflicts.filter_map(it => it.ours.map(file => file.bytes())))
    expect after.has_all(theirs.difference(before))
    untouched = only_in_one_file(start, [ship_acts, shore_acts])
    expect after.has_all(ours.intersection(theirs).intersection(untouched))
    expect after.union(returned).has_all(ours.difference(before))

    // No file is a blend of both sides' edits.
    expect ours.union(theirs).union(before).has_all(after)
    expect tree_of(ship.volume) == at_sea
    for conflict in conflicts {
      if conflict.ours is some(file) { expect ship.volume.read(conflict.path) == file }
      if conflict.theirs is some(it) and it.contents is some(file) {
        expect shore.volume.read(it.path) == file
      }

      if conflict.waits_for is some(path) { expect conflicts.any(other => other.path == path) }
    }
  }
}

// The shore repeats some of the ship's operations, and works while the replay is interrupted.
test "each conflict's reason is true of the shore" (seed: u64) {
  var rng = random.new(seed)
  for _ in 0..20 {
    var shore = random_office(edit rng), ship = shore.launch(), at_sea = tree_of(shore.volume)
    for act in random_acts(edit rng, edit at_sea, 25) {
      ship.apply(operation(act))
      if act is :rename(_, _) and rng.chance(0.5) {
        shore.apply(operation(act)) catch _ {}
      }
    }

    // This goes last, and keeps the replay from ending before the shore's work does.
    ship.apply(:save("z".repeat(300), ""))
    for _ in 0..4 {
      var ashore = tree_of(shore.volume)
      for act in random_acts(edit rng, edit ashore, 3) { shore.apply(operation(act)) }
      ship.receive(shore.receive(ship.next_packet(64) else panic("there's more")))
    }

    _ = ship.replay(edit shore)
    for it in ship.take_conflicts().filter(it => it.waits_for is none) {
      expect it.reason != :invalid
      if it.reason is not :no_folder | :inside_itself {
        expect (it.theirs is none) == (it.reason is :removed)
      }

      // Only in the root is a path sure to mean the same place at both ends.
      if it.attempt is :create and it.reason is :removed and not it.path.has('/') {
        expect shore.volume.kind(it.path) is none
      }
    }
  }
}

test "conflicts in one folder hold back nothing in another" (seed: u64) {
  var rng = random.new(seed), shore = office(), calm = Tree(), start = Tree()
  for act in random_acts(edit rng, edit calm, 20) { shore.apply(operation(act.inside("old"))) }
  shore.apply(:make_folder("busy"))
  for act in random_acts(edit rng, edit start, 20) { shore.apply(operation(act.inside("busy"))) }

  var ship = shore.launch(), at_sea = copy start, ashore = copy start
  for _ in 0..10 {
    for act in random_acts(edit rng, edit calm, 3) { ship.apply(operation(act.inside("old"))) }
    for act in random_acts(edit rng, edit at_sea, 3) { ship.apply(operation(act.inside("busy"))) }
    for act in random_acts(edit rng, edit ashore, 3) { shore.apply(operation(act.inside("busy"))) }
  }

  _ = ship.replay(edit shore)
  expect ship.take_conflicts().all(conflict => conflict.path.starts_with("busy/"))
  expect tree_of(shore.volume).filter((path, _) => path.starts_with("old/"))
    == Map.of_pairs(calm.map((path, entry) => ("old/{path}", entry)))
}

test "a shore that only made the ship's own moves and removals holds nothing" (seed: u64) {
  var rng = random.new(seed)
  for _ in 0..10 {
    var shore = random_office(edit rng), ship = shore.launch(), tree = tree_of(shore.volume)
    for _ in 0..30 {
      act = random_act(edit rng, tree)
      is_creation =
        act is :make_folder(path) | :save(path, _) | :copy(_, path) and not tree.has(path)
      if is_creation or not perform(edit tree, act) { continue }
      ship.apply(operation(act))
      if act is :rename(_, _) | :remove(_) { shore.apply(operation(act)) }
    }

    _ = ship.replay(edit shore)
    expect summary(ship.take_conflicts()) == []
    expect tree_of(shore.volume) == tree
  }
}

test "a rename on one side and an edit on the other both stand" {
  var shore = office(), ship = shore.launch()
  ship.apply(:rename("menu", "old/menu"))
  shore.apply(:save("menu", "salad"))
  ship.apply(:save("crew/rota", "Cy"))
  shore.apply(:rename("crew", "staff"))
  _ = ship.replay(edit shore)
  expect ship.take_conflicts().is_empty()
  expect shore.volume.read("old/menu").text() == "salad"
  expect shore.volume.read("staff/rota").text() == "Cy"
}

test "an edit stands if both sides moved its file alike, whatever has the old name" {
  var shore = office(), ship = shore.launch()
  both: List<Operation> = [:rename("menu", "old/menu"), :rename("prices", "menu")]
  for move in both {
    ship.apply(move)
    shore.apply(move)
  }

  ship.apply(:save("old/menu", "stew"))
  _ = ship.replay(edit shore)
  expect summary(ship.take_conflicts()) == []
  expect shore.volume.read("old/menu").text() == "stew"
}

test "a file that the shore only renamed isn't reported as gone" {
  var shore = office(), ship = shore.launch()
  ship.apply(:save("menu", "stew"))
  ship.apply(:rename("menu", "lunch"))
  shore.apply(:rename("menu", "dinner"))
  ship.apply(:rename("prices", "menu"))
  shore.apply(:rename("prices", "menu"))
  _ = ship.replay(edit shore)
  expect summary(ship.take_conflicts()) == [
    "couldn't edit 'lunch': the shore has something else in its place",
    "couldn't move 'menu' to 'lunch': the shore has it at 'dinner'",
  ]
}

test "a name that the ship only passed through causes no conflict" {
  var shore = office(), ship = shore.launch()
  ship.apply(:rename("menu", "tmp"))
  ship.apply(:rename("tmp", "dinner"))
  shore.apply(:save("tmp", "mine"))
  _ = ship.replay(edit shore)
  expect ship.take_conflicts().is_empty() and shore.volume.kind("dinner") == :file
}

test "both versions come back when either side saves through a temporary file" {
  var shore = office(), ship = shore.launch()
  for step in saving(each(:in_place, :temporary), "stew") { ship.apply(step) }
  for step in saving(each(:in_place, :temporary), "salad") { shore.apply(step) }
  _ = ship.replay(edit shore)

  [conflict] = ship.take_conflicts() else panic("there's one conflict")
  expect conflict.ours is some(ours) and ours.text() == "stew"
  expect conflict.theirs?.contents is some(theirs) and theirs.text() == "salad"
  expect shore.volume.read("menu").text() == "salad"
}

test "later work on a file that conflicted is held back too" {
  var shore = office(), ship = shore.launch()
  ship.apply(:write("menu", 0, "stew"))
  shore.apply(:save("menu", "salad"))
  _ = ship.replay(edit shore)
  ship.apply(:write("menu", 0, "S"))
  _ = ship.replay(edit shore)
  ship.apply(:remove("menu"))
  _ = ship.replay(edit shore)

  expect summary(ship.take_conflicts()) == [
    "couldn't edit 'menu': the shore's file has changed",
    "couldn't edit 'menu': the shore's file has changed",
    "couldn't remove 'menu': the shore's file has changed",
  ]

  expect shore.volume.read("menu").text() == "salad"
}

test "each kind of conflict is explained" {
  var shore = office()
  for path in ["x", "y", "z"] { shore.apply(:make_folder(path)) }
  var ship = shore.launch()
  at_sea: List<Operation> = [
    :save("menu", "stew"),
    :rename("prices", "tariff"),
    :save("crew/rota", "Cy"),
    :remove("old"),
    :rename("x", "y/x"),
    :save("z/note", ""),
    :make_folder("tours"),
    :save("tours/oslo", ""),
  ]

  ashore: List<Operation> = [
    :remove("menu"),
    :rename("prices", "crew/rota"),
    :save("old/keep", ""),
    :rename("y", "x/y"),
    :remove("z"),
    :make_folder("tours"),
  ]

  for change in at_sea { ship.apply(change) }
  for change in ashore { shore.apply(change) }
  _ = ship.replay(edit shore)
  expect summary(ship.take_conflicts()) == [
    "couldn't edit 'menu': the shore doesn't have it",
    "couldn't edit 'crew/rota': the shore has something else in its place",
    "couldn't remove 'old': the shore's folder isn't empty",
    "couldn't move 'x' to 'y/x': ashore, that would put it inside itself",
    "couldn't create 'tours': the name is taken ashore",
    "couldn't move 'prices' to 'tariff': the shore has it at 'crew/rota'",
    "couldn't create 'z/note': the shore doesn't have its folder",
    "couldn't create 'tours/oslo': it depends on 'tours'",
  ]
}
