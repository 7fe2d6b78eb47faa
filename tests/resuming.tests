import logbook { Conflict }
import random
import ./model { Tree, files_of, operation, random_act, random_acts, tree_of }
import ./office { office, random_office }
import ./storm { Storm }

// Both sides work for a few voyages. The work depends only on the seed.
fn voyages(seed: u64, is_stormy: Bool) -> (Tree, List<Conflict>) {
  var rng = random.new(seed), shore = random_office(edit rng), ship = shore.launch()
  var storm = Storm { rng: random.stream(seed, 1) }
  for _ in 0..3 {
    var at_sea = tree_of(ship.volume), ashore = tree_of(shore.volume)
    for act in random_acts(edit rng, edit at_sea, 25) { ship.apply(operation(act)) }
    for act in random_acts(edit rng, edit ashore, 5) { shore.apply(operation(act)) }
    if is_stormy {
      while storm.step(edit ship, edit shore) {}
    } else {
      _ = ship.replay(edit shore)
    }
  }

  (tree_of(shore.volume), ship.take_conflicts())
}

test "a bad link gives the same tree and the same conflicts as a good one" (seed: u64) {
  expect voyages(seed, true) == voyages(seed, false)
}

test "the office can keep working while a replay is interrupted" (seed: u64) {
  var rng = random.new(seed), shore = random_office(edit rng), ship = shore.launch()
  var full = tree_of(shore.volume), storm = Storm { rng: random.stream(seed, 1) }
  for _ in 0..12 {
    for act in random_acts(edit rng, edit full, 10) { ship.apply(operation(act)) }
    for _ in 0..rng.below(8) { _ = storm.step(edit ship, edit shore) }
  }

  while storm.step(edit ship, edit shore) {}
  expect tree_of(shore.volume) == full and ship.take_conflicts().is_empty()
}

// Nothing in the volume shows that these were ever applied, so only the protocol can stop a repeat.
test "what the shore undid isn't done again when the reply was lost" {
  var shore = office(), ship = shore.launch()
  ship.apply(:save("notice", "Drill at noon"))
  ship.apply(:rename("menu", "old/menu"))
  packet = ship.next_packet() else panic("there are changes")
  _ = shore.receive(packet)
  shore.apply(:remove("notice"))
  shore.apply(:rename("old/menu", "menu"))

  _ = ship.replay(edit shore)
  ship.apply(:remove("prices"))
  _ = ship.replay(edit shore)
  _ = shore.receive(packet)
  expect shore.volume.list("").map(item => item.name) == ["crew", "menu", "old"]
  expect ship.take_conflicts().is_empty()
}

test "a replay resumes in the middle of a file" {
  var shore = office(), ship = shore.launch(), rng = random.new(1)
  ship.apply(:save("photo", rng.bytes(10_000)))
  for _ in 0..9 {
    ship.receive(shore.receive(ship.next_packet(1000) else panic("there's more")))
  }

  expect shore.volume.kind("photo") is none
  expect ship.replay(edit shore).sent < 1200
  expect shore.volume.read("photo") == ship.volume.read("photo")
}

test "a file that the shore took from an interrupted replay can be the shore's version" {
  var shore = office(), ship = shore.launch()
  ship.apply(:save("new", "soup"))
  ship.apply(:remove("menu"))
  ship.apply(:save("menu", "stew ".repeat(20)))
  ship.receive(shore.receive(ship.next_packet(64) else panic("there are changes")))
  shore.apply(:save("new", "salad"))
  shore.apply(:rename("new", "menu"))
  _ = ship.replay(edit shore)

  [conflict] = ship.take_conflicts() else panic("there's one conflict")
  expect conflict.reason == :replaced and conflict.theirs?.contents == shore.volume.read("menu")
}

test "of three ships that replay at once, one wins each name and the others hear of it" (
  seed: u64,
) {
  var shore = office(), ships = List.filled_by(3, _ => shore.launch())
  var storms = List.filled_by(3, i => Storm { rng: random.stream(seed, i) })
  names = ["menu", "prices", "notice"]
  for i in 0..3 {
    for name in names { ships[i].apply(:save(name, "ship {i}".repeat(5))) }
    ships[i].apply(:save("log {i}", "calm"))
  }

  var is_busy = true
  while is_busy {
    is_busy = false
    for i in 0..3 {
      if storms[i].step(edit ships[i], edit shore) { is_busy = true }
    }
  }

  for i in 0..3 {
    lost = names.filter(name => shore.volume.read(name).text() != "ship {i}".repeat(5))
    conflicts = ships[i].take_conflicts()
    expect conflicts.map(it => it.path[..]).sorted() == lost.sorted()
    expect conflicts.all(it => it.theirs?.contents == shore.volume.read(it.path))
    expect shore.volume.read("log {i}").text() == "calm"
  }

  expect names.all(name => shore.volume.read(name).bytes().starts_with("ship"))
}

test "a reply that's meant for another ship is refused" {
  var shore = office(), first = shore.launch(), second = shore.launch()
  first.apply(:remove("menu"))
  second.apply(:remove("prices"))
  _ = second.next_packet()
  reply = shore.receive(first.next_packet() else panic("there's a change"))
  expect second.receive(reply) fails :damaged
}

test "two ships that did anything at all can replay at once, and lose no work" (seed: u64) {
  var rng = random.new(seed), shore = random_office(edit rng)
  var ships = List.filled_by(2, _ => shore.launch())
  var storms = List.filled_by(2, i => Storm { rng: random.stream(seed, i) })
  start = tree_of(shore.volume)
  for i in 0..2 {
    var tree = copy start
    for act in random_acts(edit rng, edit tree, 30) { ships[i].apply(operation(act)) }
  }

  while storms[0].step(edit ships[0], edit shore) | storms[1].step(edit ships[1], edit shore) {}
  for i in 0..2 {
    var kept = files_of(tree_of(shore.volume))
    for conflict in ships[i].take_conflicts() {
      if conflict.ours is some(file) { kept.add(file.bytes()) }
    }

    expect kept.has_all(files_of(tree_of(ships[i].volume)).difference(files_of(start)))
  }
}

// The ships build on what was held, and the shore often does just what one of them did.
test "however everyone's work interleaves, a packet only drops or adds bytes that its ship had" (
  seed: u64,
) {
  var rng = random.new(seed), shore = random_office(edit rng)
  var ships = List.filled_by(2, _ => shore.launch()), had = List.filled(2, Set<List<u8>>())
  for _ in 0..150 {
    i = rng.below(2)
    edit ship = ships[i]
    (at_sea, ashore) = (tree_of(ship.volume), tree_of(shore.volume))
    had[i].add_all(files_of(at_sea))
    match rng.below(10) {
      0 => shore.apply(operation(random_act(edit rng, ashore))) catch _ {}
      1 => ship.refresh(shore) catch :unsent_changes {}
      2 | 3 => if ship.next_packet(64 + rng.below(200)) is some(packet) {
        ship.receive(shore.receive(packet))
        (before, after) = (files_of(ashore), files_of(tree_of(shore.volume)))
        expect had[i].has_all(before.difference(after)) and had[i].has_all(after.difference(before))
        expect ship.take_conflicts().all(it => it.reason != :invalid)
      }
      else => {
        act = random_act(edit rng, at_sea)
        ship.apply(operation(act)) catch _ {}
        if rng.chance(0.3) {
          shore.apply(operation(act)) catch _ {}
        }
      }
    }
  }
}
