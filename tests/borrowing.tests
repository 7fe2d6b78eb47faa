// What copies and backup saves cost.

import logbook { Operation }
import ./cruise { Cruise, noise }
import ./voyage { Link }

const cheap = 2000

fn list() -> List<u8> { noise(0, 1_000_000) }

// Returns some bytes with ten more in the middle.
fn longer(bytes: [u8]) -> List<u8> {
  concat([bytes[..bytes.size / 2], "0123456789", bytes[bytes.size / 2..]])
}

fn Cruise.has_ashore(self, path: Str, bytes: [u8]) -> Bool {
  @shore.volume.read(path).bytes() == bytes
}

test "a copy costs a few bytes, whether it makes a file or edits one" {
  var cruise = Cruise.new(each(Link.all))
  cruise.at_sea([:copy("list", "old/list"), :copy("list", "menu")])
  expect cruise.replay_cost() < 100
  expect ["list", "old/list", "menu"].all(path => cruise.has_ashore(path, list()))
}

test "it's cheap though the copy is saved, copied, moved and removed" {
  var cruise = Cruise.new(each(Link.all))
  cruise.at_sea([:copy("list", "jan15"), :save("jan15", longer(list())), :copy("jan15", "jan22")])
  cruise.at_sea([:rename("jan22", "old/jan22"), :remove("jan15")])
  expect cruise.replay_cost() < cheap
  expect cruise.has_ashore("old/jan22", longer(list())) and cruise.has_ashore("list", list())
  expect ["jan15", "jan22"].all(path => cruise.shore.volume.kind(path) is none)
}

test "it's cheap though the original is then saved" {
  var cruise = Cruise.new(each(Link.all))
  cruise.at_sea([:copy("list", "list.bak"), :save("list", longer(list()))])
  expect cruise.replay_cost() < cheap
  expect cruise.has_ashore("list", longer(list())) and cruise.has_ashore("list.bak", list())
}

test "or is written, replaced, moved or removed, on either side" {
  work: List<Operation> = [
    :write("list", 7, "Bo"),
    :resize("list", 0),
    :copy("menu", "list"),
    :rename("menu", "list"),
    :rename("list", "old/list"),
    :remove("list"),
  ]

  var cruise = Cruise.new(:good)
  cruise.at_sea([:copy("list", "jan15"), :write("jan15", 0, "Cai")])
  next = work[each(0..work.size)..][..1]
  if each(true, false) { cruise.at_sea(next) } else { cruise.ashore(next) }
  expect cruise.replay().is_empty() and cruise.cost_since(0) < 150
  expect cruise.has_ashore("jan15", concat(["Cai", list()[3..]]))
}

test "a copy of what a catch-up brought is cheap, and isn't sent back" {
  var cruise = Cruise.new(each(Link.all))
  photo = noise(1, 1_000_000)
  cruise.ashore([:save("photo", photo), :copy("menu", "old/menu")])
  cruise.catch_up()
  expect cruise.is_level() and cruise.ship.volume.read("old/menu").text() == "Pea soup"

  cruise.at_sea([:copy("photo", "old/photo")])
  traffic = cruise.catch_up()
  expect traffic.sent + traffic.received < cheap and cruise.ship.take_conflicts().is_empty()
  expect cruise.is_level() and cruise.has_ashore("old/photo", photo)
}

test "a copy of a file that's still on its way ashore is cheap" {
  var cruise = Cruise.new(:good)
  cruise.at_sea([:save("photo", noise(1, 1_000_000))])
  expect cruise.step()
  cruise.at_sea([:copy("photo", "old/photo")])
  expect cruise.replay().is_empty() and cruise.is_level()
  expect cruise.cost_since(0) < 1_000_000 + cheap
}

test "a chain of copies is cheap, however long it is" {
  var cruise = Cruise.new(:good), path: Text = "list"
  for n in 0..20 { cruise.at_sea([:save("{n}", "Old")]) }
  _ = cruise.replay_cost()
  for n in 0..20 {
    cruise.at_sea([:copy(path, "{n}"), :remove(path)])
    path = "{n}"
    cruise.at_sea([:save(path, longer(cruise.ship.volume.read(path).bytes()))])
  }

  expect cruise.replay_cost() < cheap
}

test "a line that's added to a copy of a table costs little" {
  var lines = List.filled_by(10_000, n => "cabin {n.zero_pad(5)}".pad_end(39) + "\n")
  var cruise = Cruise.new(:good)
  cruise.at_sea([:save("jan8", lines.join(""))])
  _ = cruise.replay_cost()
  lines.insert(5000, "cabin 99999".pad_end(39) + "\n")
  cruise.at_sea([:copy("jan8", "jan15"), :save("jan15", lines.join(""))])
  expect cruise.replay_cost() < 200
}
