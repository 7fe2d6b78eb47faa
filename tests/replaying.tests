import logbook { Backlog, Traffic }
import random
import ./model { operation, random_acts, tree_of }
import ./office { office, random_office }
import ./voyage { Outcome, outcome, voyage }

test "the trimmed log gives the same tree as the full one, voyage after voyage" (seed: u64) {
  var rng = random.new(seed), shore = random_office(edit rng), ship = shore.launch()
  var full = tree_of(shore.volume)
  for _ in 0..8 {
    for act in random_acts(edit rng, edit full, rng.below(60)) { ship.apply(operation(act)) }
    _ = ship.replay(edit shore)
    expect ship.take_conflicts().is_empty()
    expect tree_of(shore.volume) == full and tree_of(ship.volume) == full
    expect ship.backlog() == Backlog { entries: 0, bytes: 0 }
  }
}

test "work that cancels out sends nothing, and later edits still apply" {
  var shore = office(), ship = shore.launch()
  ship.apply(:save("draft", "Dear guest"))
  ship.apply(:remove("draft"))
  ship.apply(:write("prices", 4, "3"))
  ship.apply(:write("prices", 4, "2"))
  expect ship.replay(edit shore) == Traffic { sent: 0, received: 0 }

  ship.apply(:write("prices", 4, "4"))
  _ = ship.replay(edit shore)
  expect shore.volume.read("prices").text() == "tea 4"
}

test "small edits to a large file make a small transfer" {
  var shore = office(), rng = random.new(1)
  shore.apply(:save("ledger", rng.bytes(100_000)))
  var ship = shore.launch()
  for n in 1000..2000 { ship.apply(:write("ledger", 50_000, "{n}")) }
  ship.apply(:write("ledger", 1 << 50, "end"))
  ship.apply(:rename("ledger", "old/ledger"))
  expect ship.replay(edit shore).sent < 100
  expect shore.volume.read("old/ledger") == ship.volume.read("old/ledger")
}

test "a conflict comes back with both versions, and the rest is applied" {
  var shore = office(), ship = shore.launch()
  ship.apply(:write("menu", 0, "stew"))
  ship.apply(:save("prices", "tea 3"))
  shore.apply(:write("menu", 9, "salad"))
  _ = ship.replay(edit shore)

  [conflict] = ship.take_conflicts() else panic("there's one conflict")
  expect conflict.path == "menu" and conflict.reason == :edited
  expect conflict.ours is some(ours) and ours.text() == "stew and bread"
  expect conflict.theirs?.contents is some(theirs) and theirs.text() == "soup and salad"
  expect ship.volume.read("menu").text() == "stew and bread"
  expect shore.volume.read("menu").text() == "soup and salad"
  expect shore.volume.read("prices").text() == "tea 3"
  expect ship.take_conflicts().is_empty()
}

test "a document that's saved whole, or through a temporary file, makes a small transfer" {
  var shore = office(), rng = random.new(1)
  text = rng.bytes(50_000)
  shore.apply(:save("guide", text))
  var ship = shore.launch()
  name = each("guide", "guide.tmp")
  ship.apply(:save(name, concat([text[..999], "one more line", text[999..]])))
  ship.apply(:rename(name, "guide"))
  expect ship.replay(edit shore).sent < 100
  expect shore.volume.read("guide") == ship.volume.read("guide")
}

test "writing no bytes is no edit, and names that differ by case or an accent are other files" {
  var (ship, shore) = voyage([:save("menu", "Pea soup")], [], [:save("menu", "Green salad")])
  ship.apply(:write("menu", 100, ""))
  expect ship.volume.read("menu").text() == "Pea soup"
  expect ship.backlog() == Backlog { entries: 0, bytes: 0 }
  expect ship.replay(edit shore) == Traffic { sent: 0, received: 0 }

  ship.apply(:save("Menu", ""))
  ship.apply(:save("menú", "Sopa"))
  _ = ship.replay(edit shore)
  expect outcome(edit ship, shore) == Outcome { files: ["Menu=", "menu=Green salad", "menú=Sopa"] }
}
