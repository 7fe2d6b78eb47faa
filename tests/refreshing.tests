import logbook { Shore }
import random
import ./model { operation, random_acts, tree_of }
import ./office { office, random_office }

test "a conflict is settled by refreshing, and saving what should stand" {
  var shore = office(), ship = shore.launch()
  ship.apply(:save("menu", "stew"))
  shore.apply(:save("menu", "salad"))
  _ = ship.replay(edit shore)
  ship.refresh(shore)
  expect ship.volume.read("menu").text() == "salad"

  [conflict] = ship.take_conflicts() else panic("there's one conflict")
  ours = conflict.ours else panic("it's a file")
  ship.apply(:save(conflict.path, ours.bytes()))
  _ = ship.replay(edit shore)
  expect ship.take_conflicts().is_empty() and shore.volume.read("menu").text() == "stew"
}

test "a refresh can't drop work that hasn't been replayed" {
  var shore = office(), ship = shore.launch()
  expect ship.refresh(Shore.new("galley")) fails :other_volume
  ship.apply(:save("menu", "stew"))
  expect ship.refresh(shore) fails :unsent_changes
  _ = ship.next_packet()
  expect ship.refresh(shore) fails :unsent_changes
  expect ship.volume.read("menu").text() == "stew"
}

test "ships that take turns never conflict" (seed: u64) {
  var rng = random.new(seed), shore = random_office(edit rng), full = tree_of(shore.volume)
  var ships = List.filled_by(2, _ => shore.launch())
  for _ in 0..8 {
    for act in random_acts(edit rng, edit full, 5) { shore.apply(operation(act)) }
    edit ship = ships[rng.below(2)]
    ship.refresh(shore)
    for act in random_acts(edit rng, edit full, 15) { ship.apply(operation(act)) }
    _ = ship.replay(edit shore)
    expect ship.take_conflicts().is_empty() and tree_of(shore.volume) == full
  }
}
