// What it costs to add or remove a line of a table whose lines look alike.

import random
import ./cruise { Cruise }
import ./saving { Editor, saving }

fn launched_with(text: [u8]) -> Cruise {
  Cruise.of(:good, [:save("menu", text), :save("menu.1", "")])
}

fn cost_at_sea(before: [Text], after: [Text], editor: Editor) -> Int {
  var cruise = launched_with(before.join(""))
  cruise.at_sea(saving(editor, after.join("")))
  cruise.cost_of(:replay)
}

fn passenger(n: Int) -> Text {
  "{n.zero_pad(5)},Southampton,New York,2027-01-15,confirmed\n"
}

test "a line that's taken out of a passenger list, or added to it, costs little" {
  before = List.filled_by(25_000, n => passenger(n))
  var after = copy before
  if each(true, false) { _ = after.remove(1) } else { after.insert(1, passenger(29_999)) }
  expect cost_at_sea(before, after, each(Editor.all)) < 200
}

test "a line that's taken out of a list of padded lines costs little" {
  before = List.filled_by(25_000, n => "cabin {n.zero_pad(5)}".pad_end(39) + "\n")
  expect cost_at_sea(before, before[..12_500] + before[12_501..], each(Editor.all)) < 200
}

// Lines differ by a number, or else a few or many of them have a mark.
data Layout { width: Int, column: Int, padding: Text, marked: F64? }

fn Layout.line(self, edit rng: random.Rng, n: Int) -> Text {
  field: Text = if @marked is some(share) {
    if rng.chance(share) { "taken" } else { "empty" }
  } else {
    n.zero_pad(5)
  }

  "{@padding.repeat(@column)}{field}{@padding.repeat(@width - @column - 6)}\n"
}

fn any_layout(edit rng: random.Rng) -> Layout {
  width = if rng.chance(0.3) { 8 << rng.below(8) } else { 6 + rng.below(120) }
  marks: List<F64?> = [none, none, none, 0.5, 0.1, 0.005, 0.0]
  Layout {
    width,
    column: rng.below(width - 5),
    padding: if rng.chance(0.8) { " " } else { "\0" },
    marked: marks[rng.below(marks.size)],
  }
}

test "in any table, a few lines cost about themselves, however and wherever it's saved" (
  seed: u64,
) {
  var rng = random.new(seed)
  layout = any_layout(edit rng)
  var lines = List.filled_by(400_000 / layout.width, n => layout.line(edit rng, n))
  var cruise = launched_with(lines.join(""))
  changes = if rng.chance(0.5) { 1 } else { 2 + rng.below(4) }
  for _ in 0..changes {
    at = rng.below(lines.size)
    if rng.chance(0.5) {
      _ = lines.remove(at)
    } else {
      lines.insert(at, layout.line(edit rng, 99_999))
    }
  }

  (text, editor) = (lines.join(""), Editor.all[rng.below(Editor.all.size)])

  // A catch-up may bring a backup save whole.
  if not editor.keeps_backup and rng.chance(0.4) {
    cruise.ashore(saving(editor, text))
    cruise.catch_up()
  } else {
    cruise.at_sea(saving(editor, text))
  }

  _ = cruise.cost_of(:replay)
  expect cruise.cost_since(0) < 150 + changes * layout.width + (changes - 1) * 400
}

test "taking 25 scattered lines out of a passenger list costs under 300 bytes, at either end" {
  numbers = List.filled_by(25_000, n => n)
  var cruise = launched_with(numbers.map(passenger).join(""))
  text = numbers.filter(n => n % 1000 != 500).map(passenger).join("")
  if each(true, false) {
    cruise.at_sea([:save("menu", text)])
  } else {
    cruise.ashore([:save("menu", text)])
    cruise.ship.catch_up()
  }

  expect cruise.cost_of(:replay) < 300
}
