// Runs large catch-ups, checks each result and its cost, and prints the times and the traffic. An
// argument multiplies the sizes.

import logbook { Ship, Shore }
import random

// Each takes a few seconds at most, so this leaves room for a slow or busy machine.
const time_limit = 60s

fn main() {
  scale = if Env.args() is [arg] { arg.to_int() else panic("the scale is a number") } else { 1 }
  unchanged(100_000)
  many_files(10_000 * scale)
  large_file(25_000_000 * scale)
  rotated_names(10_000 * scale)
  crossed_folders(5_000 * scale)
  deep_folders(500 * scale)
}

// Times a catch-up, with some work at sea once it has begun. It may cost up to `most` bytes.
fn catch_up(
  title: Str,
  edit ship: Ship,
  edit shore: Shore,
  most: Int,
  work: fn(edit Ship) fails logbook.PathError,
) {
  ship.catch_up()
  _ = ship.next_packet()
  work(edit ship)
  start = Clock.monotonic()
  var bytes = 0
  while ship.is_catching_up() and ship.next_packet() is some(packet) {
    reply = shore.receive(packet)
    ship.receive(reply)
    bytes += packet.size + reply.size
  }

  taken = Clock.monotonic() - start
  Console.print("{title}: {taken.ms()} ms, {bytes.with_commas()} bytes")
  if taken > time_limit or bytes > most { panic("the catch-up cost too much") }
}

fn draw_level(title: Str, edit ship: Ship, edit shore: Shore, most: Int) {
  catch_up(title, edit ship, edit shore, most, _ => {})
  if ship.volume != shore.volume { panic("the trees differ") }
}

fn unchanged(files: Int) {
  var shore = Shore.new("office")
  for n in 0..files { shore.apply(:save("cabin {n}", "booked")) }
  var ship = shore.launch()
  draw_level("{files.with_commas()} files, unchanged", edit ship, edit shore, 199)
  catch_up(
    "  with a till at work",
    edit ship,
    edit shore,
    199,
    (edit it) => it.apply(:save("till", "1")),
  )
}

fn many_files(files: Int) {
  var shore = Shore.new("office"), rng = random.new(1)
  for n in 0..files { shore.apply(:save("{n}", rng.bytes(2000))) }
  var ship = shore.launch()
  for n in 0..files {
    shore.apply(:save("tmp", concat(["Paid", shore.volume.read("{n}").bytes()])))
    shore.apply(:rename("tmp", "{n}"))
    shore.apply(:rename("{n}", "paid {n}"))
  }

  title = "{files.with_commas()} files of 2,000 bytes, saved through a temporary file and renamed"
  draw_level(title, edit ship, edit shore, 60 * files)
}

fn large_file(size: Int) {
  var shore = Shore.new("office")
  var ship = shore.launch()
  var rng = random.new(2)
  var bytes = rng.bytes(size)
  shore.apply(:save("ledger", bytes))
  draw_level("a new file of {size.with_commas()} bytes", edit ship, edit shore, size + size / 1000)

  bytes.insert(size / 3, 7)
  shore.apply(:save("tmp", bytes))
  shore.apply(:rename("tmp", "ledger"))
  draw_level(
    "  saved through a temporary file, with a byte inserted",
    edit ship,
    edit shore,
    size / 50_000,
  )

  shore.apply(:write("ledger", size / 2, "0123456789"))
  draw_level("  with 10 bytes written", edit ship, edit shore, 199)

  writes = size / 250
  for _ in 0..writes {
    shore.apply(:write("ledger", rng.below(size), rng.next().le_bytes()))
  }

  draw_level("  with {writes.with_commas()} writes of 8 bytes", edit ship, edit shore, 13 * writes)

  shore.apply(:save("ledger", rng.bytes(size)))
  draw_level("  all replaced", edit ship, edit shore, size + size / 1000)
}

// Every move needs the next one, so one edit at sea puts them all off.
fn rotated_names(files: Int) {
  var shore = Shore.new("office")
  for n in 0..files { shore.apply(:save("{n}", "{n}")) }
  var ship = shore.launch()
  for n in reverse 0..files { shore.apply(:rename("{n}", "{n + 1}")) }
  shore.apply(:rename("{files}", "0"))
  title = "{files.with_commas()} names rotated, all put off"
  catch_up(title, edit ship, edit shore, 20 * files, (edit it) => it.apply(:save("7", "Ours")))
  if ship.put_off().size != files { panic("the wrong number were put off") }
  draw_level("  and then brought in", edit ship, edit shore, 199)
}

// Each of the shore's moves closes a loop with one of the ship's.
fn crossed_folders(pairs: Int) {
  var shore = Shore.new("office")
  for n in 0..2 * pairs { shore.apply(:make_folder("{n}")) }
  var ship = shore.launch()
  for n in 0..pairs { shore.apply(:rename("{2 * n + 1}", "{2 * n}/inner")) }
  title = "{pairs.with_commas()} pairs of folders moved into each other"
  catch_up(title, edit ship, edit shore, 20 * pairs, (edit it) => {
    for n in 0..pairs { it.apply(:rename("{2 * n}", "{2 * n + 1}/inner")) }
  })

  if ship.put_off().size != pairs { panic("the wrong number were put off") }
}

fn deep_folders(depth: Int) {
  var shore = Shore.new("office"), ship = shore.launch()
  for n in 1..=depth { shore.apply(:make_folder("d/".repeat(n))) }
  title = "{depth.with_commas()} folders, each inside the last, all put off"
  catch_up(title, edit ship, edit shore, 20 * depth, (edit it) => it.apply(:save("d", "Ours")))
  if ship.put_off().size != depth { panic("the wrong number were put off") }
}
