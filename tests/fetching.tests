// What a catch-up costs.

import logbook { Operation }
import ./cruise { Cruise, Link, longer, noise }

test "only what's new crosses the link in a catch-up" {
  var cruise = Cruise.new(each(Link.all))
  cruise.ashore([:save("list", longer(noise(0, 1_000_000))), :rename("list", "old/list")])
  cruise.ashore([:save("scratch", noise(1, 1_000_000)), :remove("scratch")])
  expect cruise.cost_of(:catch_up) < 2000

  cruise.at_sea([:save("photo", noise(2, 1_000_000))])
  expect cruise.catch_up().received < 2000 and cruise.is_level()

  cruise.ashore([:write("photo", 300_000, "0123456789")])
  expect cruise.cost_of(:catch_up) < 2000
}

test "unchanged files cost nothing, and nor do those that we made, edited, moved or removed" {
  var cruise = Cruise.new(:good)
  for round in 0..4 {
    for n in 0..1000 {
      match round {
        0 | 1 => cruise.ship.apply(:save("{n}", "round {round}"))
        2 => cruise.ship.apply(:rename("{n}", "old/{n}"))
        else => cruise.ship.apply(:remove("old/{n}"))
      }
    }

    expect cruise.replay().is_empty() and cruise.cost_of(:catch_up) < 30
  }
}

test "our own file isn't sent back if the shore has edited it since, even during the replay" {
  var cruise = Cruise.new(:good)
  cruise.at_sea([:save("photo", noise(1, 1_000_000)), :save("another photo", noise(2, 200_000))])
  while cruise.shore.volume.kind("photo") is none { expect cruise.step() }
  expect cruise.shore.volume.kind("another photo") is none
  cruise.ashore([:save("photo", longer(noise(1, 1_000_000)))])
  expect cruise.replay().is_empty() and cruise.cost_of(:catch_up) < 200
}

test "a catch-up doesn't send our own file back if a later edit of it was held" {
  var cruise = Cruise.new(:good)
  cruise.at_sea([:save("photo", noise(1, 1_000_000))])
  expect cruise.replay().is_empty()
  cruise.ashore([:save("cover", "Taken")])
  cruise.at_sea([:rename("photo", "cover"), :save("cover", "None")])
  expect cruise.cost_of(:catch_up) < 300 and cruise.replay().size == 2
}

test "what was put off isn't sent again" {
  var cruise = Cruise.new(:good)
  cruise.ashore([:save("old/photo", noise(1, 1_000_000))])
  cruise.ship.catch_up()
  expect cruise.step()
  cruise.at_sea([:remove("old")])
  cruise.catch_up()
  expect cruise.ship.put_off() == ["old/photo"]
  cruise.ashore([:rename("old/photo", "photo")])
  expect cruise.cost_of(:catch_up) < 200
}

test "a file that a conflict brought isn't sent again, and the conflict can be settled at sea" {
  var cruise = Cruise.new(each(Link.all))
  cruise.at_sea([:save("menu", "Fish stew"), :write("list", 1_000_000, "Bo")])
  cruise.ashore([:save("menu", "Green salad"), :write("list", 1_000_000, "Cai")])
  ours = cruise.ship.volume
  expect cruise.catch_up().received < 1_100_000 and cruise.is_level()
  conflicts = cruise.ship.take_conflicts()
  expect conflicts.map(it => it.path[..]).sorted() == ["list", "menu"]
  for it in conflicts {
    expect it.ours == ours.read(it.path)
      and it.theirs?.contents == cruise.shore.volume.read(it.path)
  }

  cruise.at_sea([:save("menu", "Fish stew")])
  expect cruise.replay().is_empty() and cruise.is_level()
}

test "a file that an earlier conflict brought isn't sent again, though it's edited or moved since" {
  var cruise = Cruise.new(:good)
  path = each("list", "photo")
  cruise.ship.apply(:save(path, "Ours"))
  cruise.shore.apply(:save(path, noise(1, 1_000_000)))
  while cruise.step() {}
  if each(true, false) { cruise.shore.apply(:save(path, longer(noise(1, 1_000_000)))) }

  // A second conflict brings another file under the same path.
  cruise.ashore([:rename(path, "old/first"), :save(path, noise(2, 1_000_000))])
  cruise.ship.apply(:save(path, "Ours again"))
  while cruise.step() {}
  expect cruise.cost_of(:catch_up) < 200 and cruise.ship.take_conflicts().size == 2
}

test "a save through a temporary file only sends what's new, wherever the file ends up" {
  var cruise = Cruise.new(:good), other = cruise.shore.launch()
  (text, path) = (longer(noise(0, 1_000_000)), each("list", "old/list"))
  steps: List<Operation> = match each(0..3) {
    0 => [:save("tmp", text), :rename("tmp", "list")]
    1 => [:save("tmp", text), :remove("list"), :rename("tmp", "list")]
    else => [:rename("list", "tmp"), :save("list", text), :remove("tmp")]
  }

  is_by_other_ship = each(true, false)
  for operation in steps + [:rename("list", path), :remove("rota")] {
    if is_by_other_ship { other.apply(operation) } else { cruise.shore.apply(operation) }
  }

  _ = other.replay(edit cruise.shore)
  expect cruise.cost_of(:catch_up) < 200
}

test "a save through a temporary file is cheap to fetch, however the ship got the earlier bytes" {
  var cruise = Cruise.new(:good)
  photo = noise(1, 1_000_000)
  story = each(0..3)
  if story == 0 {
    cruise.ship.apply(:save("photo", photo))
  } else {
    cruise.shore.apply(:save("photo", photo))
  }

  if story == 1 { cruise.ship.apply(:save("photo", "Ours")) }
  cruise.ashore([:save("tmp", photo[..1000])])
  if story == 2 { cruise.ship.catch_up() }
  while cruise.step() {}

  cruise.ashore([:save("tmp", longer(photo)), :rename("tmp", "photo")])
  expect cruise.cost_of(:catch_up) < 200
}

test "letters that share a letterhead are each matched with their own earlier text" {
  var cruise = Cruise.new(:good)
  letters = List.filled_by(50, n => noise(99, 30_000) + noise(u64(n + 1), 3000))
  for n, letter in letters { cruise.shore.apply(:save("{n}", letter)) }
  cruise.catch_up()
  for n, letter in letters {
    cruise.ashore([
      :save("tmp", concat(["Sent", letter])),
      :rename("tmp", "{n}"),
      :rename("{n}", "old/{n}"),
    ])
  }

  expect cruise.cost_of(:catch_up) < 50 * 100
}
