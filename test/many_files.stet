// Checks that a large file doesn't add its own time again for each of many small files or copies.

import logbook { Ship, Shore }
import random

fn main() {
  cleared_backups()
  rotated_log()
}

fn launched(size: Int, copies: Int, edit rng: random.Rng) -> (Ship, Shore) {
  var shore = Shore.new("office")
  shore.apply(:save("big", rng.bytes(size)))
  for n in 0..copies { shore.apply(:copy("big", "day{n}")) }
  (shore.launch(), shore)
}

// Runs a replay and any catch-up, and returns the time and the bytes that it took.
fn exchange(edit ship: Ship, edit shore: Shore) -> (Duration, Int) {
  start = Clock.monotonic()
  traffic = ship.replay(edit shore)
  taken = Clock.monotonic() - start
  if ship.volume != shore.volume { panic("the trees differ") }
  (taken, traffic.sent + traffic.received)
}

// It takes a few milliseconds, so a second leaves room for a slow or busy machine.
fn expect_quick(title: Str, edit ship: Ship, edit shore: Shore, most: Int) {
  (taken, bytes) = exchange(edit ship, edit shore)
  Console.print("{title}: {taken.ms()} ms, {bytes.with_commas()} bytes")
  if taken > 1s or bytes > most { panic("it cost too much") }
}

fn rotated_log() {
  var rng = random.new(1), (ship, shore) = launched(10_000_000, 0, edit rng)
  ship.apply(:rename("big", "old"))
  for n in 0..500 {
    ship.apply(:save("big", rng.bytes(100)))
    ship.apply(:rename("big", "day{n}"))
  }

  expect_quick("500 small logs after a large one", edit ship, edit shore, 62_000)
}

fn cleared_backups() {
  var rng = random.new(2)
  var (ship, shore) = launched(10_000_000, 500, edit rng)
  for n in 0..500 { shore.apply(:remove("day{n}")) }
  shore.apply(:save("note", "Done"))
  ship.catch_up()
  expect_quick("a note after 500 large copies were removed", edit ship, edit shore, 2000)
}
