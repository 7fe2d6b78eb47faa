// What copies and backup saves cost.

import logbook { Operation }
import ./cruise { Cruise, Link, longer, noise }
import ./saving { Editor, saving }

const cheap = 2000

fn list() -> List<u8> { noise(0, 1_000_000) }

fn Cruise.has_ashore(self, path: Str, bytes: [u8]) -> Bool {
  @shore.volume.read(path).bytes() == bytes
}

test "a copy costs a few bytes, whether it makes a file or edits one" {
  var cruise = Cruise.new(each(Link.all))
  cruise.at_sea([:copy("list", "old/list"), :copy("list", "menu")])
  expect cruise.cost_of(:replay) < 100
  expect ["list", "old/list", "menu"].all(path => cruise.has_ashore(path, list()))
}

test "a copy is cheap though it's then saved, copied, moved and removed" {
  var cruise = Cruise.new(each(Link.all))
  cruise.at_sea([:copy("list", "jan15"), :save("jan15", longer(list())), :copy("jan15", "jan22")])
  cruise.at_sea([:rename("jan22", "old/jan22"), :remove("jan15")])
  expect cruise.cost_of(:replay) < cheap
  expect cruise.has_ashore("old/jan22", longer(list())) and cruise.has_ashore("list", list())
  expect ["jan15", "jan22"].all(path => cruise.shore.volume.kind(path) is none)
}

test "a copy is cheap though its original is then saved" {
  var cruise = Cruise.new(each(Link.all))
  cruise.at_sea([:copy("list", "list.bak"), :save("list", longer(list()))])
  expect cruise.cost_of(:replay) < cheap
  expect cruise.has_ashore("list", longer(list())) and cruise.has_ashore("list.bak", list())
}

test "a copy is cheap though either side then writes, replaces, moves or removes its original" {
  work: List<Operation> = [
    :write("list", 7, "Bo"),
    :resize("list", 0),
    :copy("menu", "list"),
    :rename("menu", "list"),
    :rename("list", "old/list"),
    :remove("list"),
  ]

  var cruise = Cruise.new(:good)
  cruise.at_sea([:copy("list", "jan15"), :write("jan15", 0, "Cai")])
  next = work[each(0..work.size)..][..1]
  if each(true, false) { cruise.at_sea(next) } else { cruise.ashore(next) }
  expect cruise.replay().is_empty() and cruise.cost_since(0) < 150
  expect cruise.has_ashore("jan15", concat(["Cai", list()[3..]]))
}

test "a copy of what a catch-up brought is cheap, and isn't sent back" {
  var cruise = Cruise.new(each(Link.all))
  photo = noise(1, 1_000_000)
  cruise.ashore([:save("photo", photo), :copy("menu", "old/menu")])
  cruise.catch_up()
  expect cruise.is_level() and cruise.ship.volume.read("old/menu").text() == "Pea soup"

  cruise.at_sea([:copy("photo", "old/photo")])
  traffic = cruise.catch_up()
  expect traffic.sent + traffic.received < cheap and cruise.ship.take_conflicts().is_empty()
  expect cruise.is_level() and cruise.has_ashore("old/photo", photo)
}

test "a copy of a file that's still on its way ashore is cheap" {
  var cruise = Cruise.new(:good)
  cruise.at_sea([:save("photo", noise(1, 1_000_000))])
  expect cruise.step()
  cruise.at_sea([:copy("photo", "old/photo")])
  expect cruise.replay().is_empty() and cruise.is_level()
  expect cruise.cost_since(0) < 1_000_000 + cheap
}

test "a chain of copies is cheap, however long it is" {
  var cruise = Cruise.new(:good), path: Text = "list"
  for n in 0..20 { cruise.at_sea([:save("{n}", "Old")]) }
  _ = cruise.cost_of(:replay)
  for n in 0..20 {
    cruise.at_sea([:copy(path, "{n}"), :remove(path)])
    path = "{n}"
    cruise.at_sea([:save(path, longer(cruise.ship.volume.read(path).bytes()))])
  }

  expect cruise.cost_of(:replay) < cheap
}

test "a line that's added to a copy of a table costs little" {
  var lines = List.filled_by(10_000, n => "cabin {n.zero_pad(5)}".pad_end(39) + "\n")
  var cruise = Cruise.new(:good)
  cruise.at_sea([:save("jan8", lines.join(""))])
  _ = cruise.cost_of(:replay)
  lines.insert(5000, "cabin 99999".pad_end(39) + "\n")
  cruise.at_sea([:copy("jan8", "jan15"), :save("jan15", lines.join(""))])
  expect cruise.cost_of(:replay) < 200
}

test "a save that keeps a backup only sends what's new" {
  var cruise = Cruise.new(each(Link.all))
  (second, third) = (longer(list()), longer(longer(list())))
  cruise.at_sea([:rename("list", "list.bak"), :save("list", second)])
  expect cruise.cost_of(:replay) < cheap
  cruise.at_sea([
    :save("list.tmp", third),
    :rename("list", "list.bak"),
    :rename("list.tmp", "list"),
  ])
  expect cruise.cost_of(:replay) < cheap
  expect cruise.has_ashore("list", third) and cruise.has_ashore("list.bak", second)
}

// A cruise whose menu, and the menu's backup, each have ten thousand bytes of noise.
fn with_long_menu() -> Cruise {
  var cruise = Cruise.new(:good)
  cruise.ashore([:save("menu", noise(1, 10_000)), :save("menu.1", noise(2, 10_000))])
  cruise.catch_up()
  cruise
}

test "any editors' saves of a document or a copy only send what's new, wherever it's then moved" {
  var cruise = with_long_menu()
  if each(true, false) { cruise.at_sea([:remove("menu"), :copy("menu.1", "menu")]) }
  for _ in 0..each(1..=2) {
    text = longer(cruise.ship.volume.read("menu").bytes())
    cruise.at_sea(saving(each(Editor.all), text))
  }

  cruise.at_sea([:rename("menu", each("menu", "old/menu", "rota"))])
  expect cruise.cost_of(:replay) < 400
}

test "saves only send what's new though every document shares one temporary file and one backup" {
  var cruise = Cruise.new(:good)
  documents = List.filled_by(20, n => noise(u64(n + 1), 10_000))
  for n, text in documents { cruise.at_sea([:save("{n}", text)]) }
  _ = cruise.cost_of(:replay)
  for n, text in documents {
    cruise.at_sea([:copy("{n}", "tmp"), :save("tmp", longer(text))])
    cruise.at_sea([:rename("{n}", "~"), :rename("tmp", "{n}")])
  }

  expect cruise.cost_of(:replay) < 20 * 100
}

test "a backup save is cheap if the new file is written in parts, is an old one, or is copied in" {
  var cruise = with_long_menu()
  text = longer(noise(1, 10_000))
  cruise.at_sea([:rename("menu", "menu.bak")])
  cruise.at_sea(match each(0..4) {
    0 => [:save("menu", ""), :write("menu", 0, text[..999]), :write("menu", 999, text[999..])]
    1 => [:save("menu.1", text), :rename("menu.1", "menu")]
    2 => [:rename("menu.1", "menu"), :resize("menu", 0), :write("menu", 0, text)]
    else => [:save("tmp", text), :copy("tmp", "menu"), :remove("tmp")]
  })

  expect cruise.cost_of(:replay) < 200
}

test "a backup save is cheap if a replay begins between its two steps" {
  var cruise = Cruise.new(:good)
  cruise.at_sea([:rename("list", "list.bak")])
  _ = cruise.cost_of(:replay)
  cruise.at_sea([:save("list", longer(list()))])
  expect cruise.cost_of(:replay) < cheap
}

test "a save whose backup the shore has removed still goes in" {
  var cruise = Cruise.new(:good)
  cruise.ashore([:remove("list")])
  cruise.at_sea([:rename("list", "list.bak"), :save("list", longer(list()))])
  while cruise.step() {}
  expect cruise.ship.take_conflicts().map(it => it.path[..]) == ["list.bak"]
  expect cruise.has_ashore("list", longer(list())) and cruise.cost_since(0) < cheap
}

test "a new file that has nothing of its backup costs what it would under another name" {
  costs = ["list", "lisp"].map(path => {
    var cruise = Cruise.new(:good)
    cruise.at_sea([:rename("list", "list.bak"), :save(path, noise(1, 1000))])
    cruise.cost_of(:replay)
  })

  expect costs[0] == costs[1] + 3  // A backup's move says which version it expects.
}

test "our side of a conflict is cheap to copy, however it was saved" {
  var cruise = with_long_menu()
  cruise.ashore([:save("menu", "Green salad")])
  editor = each(Editor.all)
  for _ in 0..each(1, 12) {
    cruise.at_sea(saving(editor, longer(cruise.ship.volume.read("menu").bytes())))
    while cruise.step() {}
  }

  start = cruise.packets.size
  cruise.at_sea([:copy("menu", "our menu")])
  while cruise.step() {}
  expect cruise.has_ashore("our menu", cruise.ship.volume.read("menu").bytes())
  expect cruise.cost_since(start) < 300 and cruise.shore.volume.read("menu").text() == "Green salad"
}

test "a copy that was held is cheap to copy again" {
  var cruise = Cruise.new(:good)
  path = each("jan15", "menu")
  cruise.ashore([:save(path, "Taken")])
  cruise.at_sea([:copy("list", path)])
  while cruise.step() {}
  cruise.at_sea([:write(path, 0, "Bo"), :copy(path, "jan22")])
  while cruise.step() {}
  expect cruise.has_ashore("jan22", concat(["Bo", list()[2..]])) and cruise.cost_since(0) < 300
}

test "a held copy is cheap to copy, even if its original was new or replaced in the same replay" {
  var cruise = Cruise.new(:good)
  cruise.ashore([:save("jan15", "Taken")])
  if each(true, false) {
    cruise.at_sea([:save("photo", noise(1, 10_000)), :copy("photo", "jan15")])
  } else {
    cruise.at_sea([:copy("list", "jan15"), :remove("list"), :save("list", longer(list()))])
  }

  while cruise.step() {}
  start = cruise.packets.size
  cruise.at_sea([:copy("jan15", "jan22")])
  while cruise.step() {}
  expect cruise.has_ashore("jan22", cruise.ship.volume.read("jan15").bytes())
  expect cruise.cost_since(start) < 100
}

test "a copy that's made during a fetch is cheap, however the shore has saved its original" {
  var cruise = with_long_menu()
  (text, editor) = (noise(1, 10_000), each(Editor.all))
  for day in 1..=2 {
    cruise.ashore(saving(editor, longer(cruise.shore.volume.read("menu").bytes())))
  }

  cruise.ashore([:rename("menu", each("menu", "old/menu"))])
  cruise.ship.catch_up()
  _ = cruise.ship.next_packet()

  // The copy may also come after the catch-up, if that had to put its original off.
  is_put_off = each(true, false)
  cruise.at_sea([if is_put_off { :write("menu", 0, "Bo") } else { :copy("menu", "ours") }])
  cruise.catch_up()
  if is_put_off {
    cruise.at_sea([:copy("menu", "ours"), :save("menu", text), :write("ours", 0, text[..2])])
  }

  start = cruise.packets.size
  expect cruise.replay().is_empty() and cruise.has_ashore("ours", text)
  expect cruise.cost_since(start) < 200
}

test "if the fetch shows that the shore no longer has the original, the copy is sent whole" {
  var cruise = with_long_menu()
  cruise.ashore([if each(true, false) { :remove("menu") } else { :save("menu", "Green salad") }])
  cruise.ship.catch_up()
  _ = cruise.ship.next_packet()
  cruise.at_sea([:copy("menu", "ours")])
  cruise.catch_up()
  expect cruise.cost_of(:replay) < 10_100 and cruise.has_ashore("ours", noise(1, 10_000))
}

// A cruise whose ship only got its list from a refresh, and has saved that with a backup.
fn refreshed() -> Cruise {
  var cruise = Cruise.new(each(Link.all))
  if each(true, false) { cruise.ashore([:remove("list")]) }
  cruise.ashore([:save("list", noise(1, 100_000))])
  cruise.ship.refresh(cruise.shore)
  cruise.at_sea([:rename("list", "list.bak"), :save("list", longer(noise(1, 100_000)))])
  cruise
}

test "a backup save or a copy of what a refresh brought is cheap, while the shore has that" {
  var cruise = refreshed()
  cruise.at_sea([:copy("list.bak", "old/list")])
  expect cruise.cost_of(:replay) < 200
}

test "a backup save of a refreshed file that the shore has removed is sent whole, and goes in" {
  var cruise = refreshed()
  cruise.ashore([:remove("list")])
  while cruise.step() {}
  expect cruise.ship.take_conflicts().map(it => it.path[..]) == ["list.bak"]
  expect cruise.has_ashore("list", longer(noise(1, 100_000))) and cruise.cost_since(0) < 100_300
}

test "a backup save of a refreshed file that the shore has edited conflicts, and brings it once" {
  var cruise = refreshed()
  cruise.ashore([:write("list", 0, "Bo")])
  while cruise.step() {}
  expect cruise.ship.take_conflicts().map(it => "{it}") == [
    "couldn't move 'list' to 'list.bak': the shore's file has changed",
    "couldn't create 'list': it depends on 'list.bak'",
  ]

  expect cruise.replies.sum(it => it.size) < 101_000
}

test "the log is sealed by the first packet, though that only asks what the shore has" {
  var cruise = refreshed()
  before = cruise.shore.volume
  expect cruise.step() and cruise.shore.volume == before and cruise.ship.backlog().entries == 0
  expect cruise.ship.refresh(cruise.shore) fails :unsent_changes
  cruise.at_sea([:remove("list")])
  is_catching_up = each(true, false)
  if is_catching_up { cruise.ship.catch_up() }
  expect cruise.step() and cruise.has_ashore("list", longer(noise(1, 100_000)))
  if is_catching_up { cruise.catch_up() } else { _ = cruise.cost_of(:replay) }
  expect cruise.is_level() and cruise.shore.volume.kind("list") is none
}

test "a catch-up doesn't fetch until the replay that waited for its questions has gone in" {
  var cruise = refreshed()
  traffic = cruise.catch_up()
  expect traffic.sent + traffic.received < 300
  expect cruise.is_level() and cruise.has_ashore("list", longer(noise(1, 100_000)))
}

test "a save through a temporary file never pays for a question after a refresh" {
  var cruise = Cruise.new(:good)
  cruise.ashore([:save("photo", noise(1, 10_000))])
  cruise.ship.refresh(cruise.shore)
  text = longer(noise(1, 10_000))
  cruise.at_sea([
    :save("tmp", text),
    :rename("tmp", "photo"),
    :rename("photo", each("photo", "old/photo")),
  ])
  _ = cruise.cost_of(:replay)
  expect cruise.packets.size == 1
}

test "asking for a file doesn't make the shore forget our own, which had its name" {
  var cruise = Cruise.new(:good)
  cruise.at_sea([:save("photo", noise(1, 10_000))])
  _ = cruise.cost_of(:replay)
  cruise.ashore([:rename("photo", "photo.bak"), :save("photo", noise(2, 10_000))])
  cruise.ship.refresh(cruise.shore)
  cruise.at_sea([:copy("photo.bak", "old/ours"), :copy("photo", "old/theirs")])
  expect cruise.cost_of(:replay) < 200
}

test "the ship asks for its own file if that one's move was held and a new one has its name" {
  var cruise = Cruise.new(:good)
  cruise.at_sea([:save("photo", noise(1, 10_000))])
  _ = cruise.cost_of(:replay)
  cruise.ashore([:rename("photo", "old/photo")])
  cruise.at_sea([:rename("photo", "photo.bak"), :save("photo", "None")])
  while cruise.step() {}
  start = cruise.packets.size
  cruise.at_sea([:copy("photo.bak", "ours")])
  while cruise.step() {}
  expect cruise.has_ashore("ours", noise(1, 10_000)) and cruise.cost_since(start) < 200
}
