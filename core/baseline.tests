import random
import ../tests/cruise { noise }
import ../tests/model { operation, random_act, tree_of }
import ../tests/office { office, random_office }

test "both ends have the same baseline between batches, whatever anyone does" (seed: u64) {
  var rng = random.new(seed), shore = random_office(edit rng)
  var ships = List.filled_by(2, _ => shore.launch())
  for _ in 0..300 {
    i = rng.below(2)
    edit ship = ships[i]
    match rng.below(20) {
      0 => ship.catch_up()
      1 => ship.refresh(shore) catch _ {}
      2..=4 => shore.apply(operation(random_act(edit rng, tree_of(shore.volume)))) catch _ {}
      5..=11 => if ship.next_packet(64 + rng.below(200)) is some(packet) {
        ship.receive(shore.receive(packet))
      } else {
        expect ship.baseline.nodes == shore.baselines[i].nodes
        expect ship.baseline.brought == shore.baselines[i].brought
      }
      else => {
        act = random_act(edit rng, tree_of(ship.volume))
        ship.apply(operation(act)) catch _ {}
        if rng.chance(0.3) {
          shore.apply(operation(act)) catch _ {}
        }
      }
    }
  }
}

test "the baseline doesn't grow as both sides take turns to replace a file, with no catch-up" {
  var shore = office(), ship = shore.launch()
  for n in 0..50 {
    shore.apply(:save("tmp", "salad {n}"))
    shore.apply(:rename("tmp", "menu"))
    ship.refresh(shore)
    ship.apply(:save(if n % 3 == 0 { "menu" } else { "tmp" }, "stew {n}"))
    if n % 3 != 0 { ship.apply(:rename("tmp", "menu")) }
    _ = ship.replay(edit shore)
    expect shore.baselines[0].nodes.size == 7 and shore.baselines[0].added.size == 1
  }
}

test "the baseline doesn't grow as both sides keep backups of what refreshes bring" {
  var shore = office(), ship = shore.launch(), sizes = Set<Int>()
  for n in 0..50 {
    text = noise(u64(n), 1000)
    shore.apply(:rename("menu", "menu.bak"))
    shore.apply(:save("menu", text))
    ship.refresh(shore)
    ship.apply(:rename("menu", "menu.bak"))
    ship.apply(:save("menu", concat([text, "stew"])))
    expect ship.replay(edit shore).sent < 200 and ship.baseline == shore.baselines[0]
    sizes.add(ship.baseline.nodes.size + ship.baseline.added.size + ship.baseline.asked_for.size)
  }

  expect sizes.size == 1
}

test "the baseline doesn't grow as conflicts keep bringing a file, however the shore saves it" {
  var shore = office(), ship = shore.launch()
  editor = each(0..3)
  for n in 0..50 {
    if editor == 1 { shore.apply(:remove("menu")) }
    if editor == 2 { shore.apply(:rename("menu", "menu.bak")) }
    shore.apply(:save("menu", "salad {n}"))
    ship.apply(:save("menu", "stew {n}"))
    _ = ship.replay(edit shore)
  }

  expect ship.baseline.brought == shore.baselines[0].brought
  expect ship.baseline.brought.size == if editor == 2 { 2 } else { 1 }
}

test "a report takes no more bytes, however many files have had its path" {
  var shore = office(), ship = shore.launch(), sizes = Set<Int>()
  for n in 1..300 {
    shore.apply(:rename("menu", "menu.{n}"))
    shore.apply(:save("menu", "salad"))
    ship.apply(:save("menu", "stew {n}"))
    batch_size = if n < 128 { 1 } else { 2 }
    sizes.add(ship.replay(edit shore).received - batch_size)
  }

  ship.catch_up()
  _ = ship.replay(edit shore)
  expect sizes.size == 1 and ship.volume == shore.volume
}
