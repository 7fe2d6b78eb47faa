// Checks that a large file doesn't add its own time again for each of many small files or copies.

import logbook { Operation, Ship, Shore }
import random

fn main() {
  cleared_backups()
  rotated_log()
  every_kind()
}

fn launched(size: Int, copies: Int, edit rng: random.Rng) -> (Ship, Shore) {
  var shore = Shore.new("office")
  shore.apply(:save("big", rng.bytes(size)))
  for n in 0..copies { shore.apply(:copy("big", "day{n}")) }
  (shore.launch(), shore)
}

// Runs a replay and any catch-up, and returns the time and the bytes that it took.
fn exchange(edit ship: Ship, edit shore: Shore) -> (Duration, Int) {
  start = Clock.monotonic()
  traffic = ship.replay(edit shore)
  taken = Clock.monotonic() - start
  if ship.volume != shore.volume { panic("the trees differ") }
  (taken, traffic.sent + traffic.received)
}

// It takes a few milliseconds, so a second leaves room for a slow or busy machine.
fn expect_quick(title: Str, edit ship: Ship, edit shore: Shore, most: Int) {
  (taken, bytes) = exchange(edit ship, edit shore)
  Console.print("{title}: {taken.ms()} ms, {bytes.with_commas()} bytes")
  if taken > 1s or bytes > most { panic("it cost too much") }
}

fn rotated_log() {
  var rng = random.new(1), (ship, shore) = launched(10_000_000, 0, edit rng)
  ship.apply(:rename("big", "old"))
  for n in 0..500 {
    ship.apply(:save("big", rng.bytes(100)))
    ship.apply(:rename("big", "day{n}"))
  }

  expect_quick("500 small logs after a large one", edit ship, edit shore, 62_000)
}

fn cleared_backups() {
  var rng = random.new(2)
  var (ship, shore) = launched(10_000_000, 500, edit rng)
  for n in 0..500 { shore.apply(:remove("day{n}")) }
  shore.apply(:save("note", "Done"))
  ship.catch_up()
  expect_quick("a note after 500 large copies were removed", edit ship, edit shore, 2000)
}

// Where the work is done.
type Side = at_sea | during_fetch | ashore

// What has just happened to the large file.
type History = untouched | saved_alike | written | lengthened | replaced | refreshed

// What's then done many times. There are as many small notes, and copies of its earlier bytes.
type Chore =
  | pass_through_its_name
  | pass_through_its_temporary_name
  | split_it
  | remove_copy
  | overwrite_copy
  | replace_copy
  | copy_it
  | copy_over_copy
  | copy_over_note
  | replace_note_with_copy

const large = 10_000_000

fn every_kind() {
  var slow = 0
  for side in Side.all {
    for history in History.all {
      for chore in Chore.all {
        // A catch-up brings those copies whole, as README.md says.
        if side is :ashore and chore is :copy_over_note { continue }
        (few, many) = (time_for(side, history, chore, 3), time_for(side, history, chore, 300))
        if many > few * 5 + 500ms {
          Console.print("{side}, {history}, {chore}: {few.ms()} ms for 3, {many.ms()} ms for 300")
          slow += 1
        }
      }
    }
  }

  if slow > 0 { panic("a large file added its time for each of the others") }
}

fn steps_for_history(history: History, bytes: [u8], longer: [u8]) -> List<Operation> {
  match history {
    :untouched | :refreshed => []
    :saved_alike => [:save("big", bytes)]
    :written => [:write("big", 1000, "Paid")]
    :lengthened => [:save("big", longer)]
    :replaced => [:save("tmp", longer), :rename("tmp", "big")]
  }
}

// By now the large file is called "old". `part` is a small part of it.
fn steps_for_chore(chore: Chore, day: Str, note: Str, new: Str, part: [u8]) -> List<Operation> {
  match chore {
    :pass_through_its_name => [:save("big", part), :rename("big", new)]
    :pass_through_its_temporary_name => [:save("tmp", part), :rename("tmp", new)]
    :split_it => [:save(new, part)]
    :remove_copy => [:remove(day), :save(new, part)]
    :overwrite_copy => [:save(day, part)]
    :replace_copy => [:save("tmp", part), :rename("tmp", day)]
    :copy_it => [:copy("old", new)]
    :copy_over_copy => [:copy("old", day)]
    :copy_over_note => [:copy("old", note)]
    :replace_note_with_copy => [:copy("old", "tmp"), :rename("tmp", note)]
  }
}

fn time_for(side: Side, history: History, chore: Chore, count: Int) -> Duration {
  var rng = random.new(3)
  var (ship, shore) = launched(large, count, edit rng)
  for n in 0..count { shore.apply(:save("note{n}", rng.bytes(100))) }
  ship.catch_up()
  _ = ship.replay(edit shore)
  bytes = shore.volume.read("big").bytes()
  longer = concat([bytes[..large / 3], "Paid", bytes[large / 3..]])
  if history is :refreshed {
    shore.apply(:write("big", 1000, "Paid"))
    ship.refresh(shore)
  }

  if side is not :at_sea { ship.catch_up() }
  if side is :during_fetch { _ = ship.next_packet() }

  work(side, edit ship, edit shore, steps_for_history(history, bytes, longer))
  work(side, edit ship, edit shore, [:rename("big", "tmp"), :rename("tmp", "old")])
  for n in 0..count {
    (day, note, new, part) = ("day{n}", "note{n}", "new{n}", bytes[n * 5000..][..1000])
    work(side, edit ship, edit shore, steps_for_chore(chore, day, note, new, part))
  }

  work(side, edit ship, edit shore, [:remove("old")])
  exchange(edit ship, edit shore).0
}

fn work(side: Side, edit ship: Ship, edit shore: Shore, operations: [Operation]) {
  for it in operations {
    if side is :ashore { shore.apply(it) } else { ship.apply(it) }
  }
}
