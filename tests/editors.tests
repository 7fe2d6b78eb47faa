// When two sides save one document, neither save may vanish, however their editors go about it.

import logbook { Conflict, Contents, Shore }
import random
import ./model { Act, is_below, operation, random_acts, tree_of }
import ./office { random_office }
import ./saving { Editor, saving }

fn menu_with_backup() -> Shore {
  var shore = Shore.new("office")
  shore.apply(:save("menu", "soup"))
  shore.apply(:save("menu.1", "gruel"))
  shore
}

fn has_both(conflicts: [Conflict], ours: Contents, theirs: Contents) -> Bool {
  conflicts.any(it => it.ours == ours) and conflicts.any(it => it.theirs?.contents == theirs)
}

test "if both sides saved a document, the shore's stays and both versions come back" {
  var shore = menu_with_backup(), ship = shore.launch()

  // Every mix of all the editors would take too long for three saves.
  saves = each(1..=3)
  editors = Editor.all.filter(it => saves < 3 or it.is_simple)
  for day in 0..saves {
    for step in saving(each(editors), "stew {day}") { ship.apply(step) }
  }

  for day in 0..each(1..=2) {
    for step in saving(each(editors), "salad {day}") { shore.apply(step) }
  }

  theirs = shore.volume.read("menu")
  _ = ship.replay(edit shore)
  expect shore.volume.read("menu") == theirs
  expect has_both(ship.take_conflicts(), ship.volume.read("menu"), theirs)
}

test "the reply is hardly larger than the shore's files in it, each counted once" {
  var shore = menu_with_backup(), ship = shore.launch()
  for day in 0..2 {
    for step in saving(each(Editor.all), "stew {day}") { ship.apply(step) }
    for step in saving(each(Editor.all), "salad {day}".repeat(100)) { shore.apply(step) }
  }

  traffic = ship.replay(edit shore)
  paths = Set.of(ship.take_conflicts().filter_map(it => it.theirs?.path))
  expect traffic.received < paths.keys().sum(path => shore.volume.read(path).size) + 100
}

// The saves take several packets, so one can arrive at any point in the other's replay.
test "if two ships saved a document and replay at once, one's stays and the other is told" {
  var shore = menu_with_backup(), first = shore.launch(), second = shore.launch()
  for step in saving(each(Editor.all), "stew ".repeat(30)) { first.apply(step) }
  for step in saving(each(Editor.all), "salad ".repeat(30)) { second.apply(step) }

  for _ in 0..each(0..=6) {
    if first.next_packet(64) is some(packet) { first.receive(shore.receive(packet)) }
  }

  _ = second.replay(edit shore)
  _ = first.replay(edit shore)
  kept = shore.volume.read("menu")
  edit loser = if kept == first.volume.read("menu") { second } else { first }
  expect loser.take_conflicts().any(it => it.ours == loser.volume.read("menu"))
  expect kept == first.volume.read("menu") or kept == second.volume.read("menu")
}

test "whatever the ship did, a file that was edited ashore doesn't lose its name to another" (
  seed: u64,
) {
  var rng = random.new(seed)
  for _ in 0..20 {
    var shore = random_office(edit rng), ship = shore.launch(), at_sea = tree_of(shore.volume)
    edited = at_sea.keys().filter(path => at_sea[path] is :file(_) and rng.chance(0.5))
    acts = random_acts(edit rng, edit at_sea, 12)
    for act in acts { ship.apply(operation(act)) }
    for path in edited { shore.apply(:save(path, "the shore's {path}")) }
    _ = ship.replay(edit shore)

    conflicts = ship.take_conflicts()
    for path in edited.filter(path => not acts.any(act => displaces_folder_of(act, path))) {
      if at_sea.has(path) {
        expect shore.volume.read(path).text() == "the shore's {path}"
      } else {
        // The name is left vacant, so the edit is no reason to hold a move.
        expect not conflicts.any(it => it.attempt == :move(path) and it.theirs?.path == path)
      }
    }
  }
}

fn displaces_folder_of(act: Act, path: Str) -> Bool {
  act is :rename(folder, _) | :remove(folder) and is_below(path, folder)
}
