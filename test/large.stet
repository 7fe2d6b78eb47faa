// Runs large voyages through the package, checks each result, and prints the times and the traffic.
// An argument multiplies the sizes.

import logbook { Ship, Shore, Volume }
import random

// Each replay takes a few seconds at most, so this leaves room for a slow or busy machine.
const replay_limit = 60s

fn main() {
  scale = if Env.args() is [arg] { arg.to_int() else panic("the scale is a number") } else { 1 }
  busy_office(10_000 * scale)
  scattered_writes(100_000 * scale)
  saved_whole(25_000_000 * scale)
  copied(25_000_000 * scale, copies: 1000)
  backed_up(25_000_000 * scale)
  rotated_names(10_000 * scale, has_conflict: false)
  rotated_names(10_000 * scale, has_conflict: true)
  kept_backups(10_000 * scale)
  renamed_and_edited(10_000 * scale)
  crossed_folders(5_000 * scale)
  deep_folders(500 * scale)

  // These aren't scaled, since their time grows with the square of their size.
  chained_folders(2_000)
  ring_of_folders(4_200)
}

// Times the work at sea, and then its replay, which may send up to `most` bytes.
fn voyage(
  title: Str,
  edit shore: Shore,
  conflicts: Int,
  work: fn(edit Ship, edit Shore) fails logbook.PathError,
  most: Int? = none,
) {
  var ship = shore.launch()
  start = Clock.monotonic()
  work(edit ship, edit shore)
  docked = Clock.monotonic()
  traffic = ship.replay(edit shore)
  end = Clock.monotonic()
  if end - docked > replay_limit { panic("the replay took too long") }
  if most is some(limit) and traffic.sent > limit { panic("the replay sent too much") }
  if ship.take_conflicts().size != conflicts { panic("the wrong number of conflicts") }
  if conflicts == 0 and not are_alike(ship.volume, shore.volume) { panic("the trees differ") }
  Console.print(
    "{title}: {(docked - start).ms()} ms at sea, {(end - docked).ms()} ms to replay, {traffic.sent.with_commas()} bytes sent"
  )
}

fn are_alike(a: Volume, b: Volume) -> Bool {
  var folders: List<Text> = [""]
  while folders.pop() is some(folder) {
    items = a.list(folder)
    if items != b.list(folder) { return false }
    for item in items {
      path = "{folder}/{item.name}"
      if item.kind is :folder {
        folders.push(path)
      } else if a.read(path) != b.read(path) {
        return false
      }
    }
  }

  true
}

fn busy_office(files: Int) {
  var shore = Shore.new("office"), rng = random.new(1)
  page = rng.bytes(2000)
  noise = rng.bytes(1 << 16)
  paths = List.filled_by(files, n => "deck {n % 100}/cabin {n}")
  for n in 0..100 { shore.apply(:make_folder("deck {n}")) }
  for path in paths { shore.apply(:save(path, page)) }
  rounds = 20 * files
  title = "{(3 * rounds).with_commas()} operations on {files.with_commas()} files, writing {(rounds * 1100).with_commas()} bytes"
  voyage(title, edit shore, 0, (edit ship, _) => {
    for _ in 0..rounds {
      ship.apply(:save("print job", noise[..1000]))
      ship.apply(
        :write(paths[rng.below(files)], 100 * rng.below(2), noise[rng.below(60_000)..][..100])
      )
      ship.apply(:remove("print job"))
    }
  })
}

fn scattered_writes(writes: Int) {
  var shore = Shore.new("office"), rng = random.new(2)
  size = 250 * writes
  shore.apply(:save("ledger", rng.bytes(size)))
  title = "{writes.with_commas()} writes of 8 bytes to a file of {size.with_commas()}"
  voyage(title, edit shore, 0, (edit ship, _) => {
    for _ in 0..writes {
      ship.apply(:write("ledger", rng.below(size), rng.next().le_bytes()))
    }
  })
}

fn saved_whole(size: Int) {
  var shore = Shore.new("office"), rng = random.new(3), bytes = rng.bytes(size)
  shore.apply(:save("archive", bytes))
  bytes.insert(size / 3, 7)
  voyage(
    "{size.with_commas()} bytes saved again with one inserted",
    edit shore,
    0,
    (edit ship, _) => { ship.apply(:save("archive", bytes)) },
  )

  bytes = rng.bytes(size)
  voyage("{size.with_commas()} bytes all replaced", edit shore, 0, (edit ship, _) => {
    ship.apply(:save("archive", bytes))
  })
}

fn copied(size: Int, copies: Int) {
  var shore = Shore.new("office"), rng = random.new(4)
  shore.apply(:save("archive", rng.bytes(size)))
  voyage(
    "{copies.with_commas()} copies of {size.with_commas()} bytes",
    edit shore,
    0,
    (edit ship, _) => {
      for n in 0..copies { ship.apply(:copy("archive", "{n}")) }
    },
    most: 50 * copies,
  )

  voyage("  20 more, each with 1,000 bytes written", edit shore, 0, (edit ship, _) => {
    for n in 0..20 {
      ship.apply(:copy("archive", "edited {n}"))
      ship.apply(:write("edited {n}", rng.below(size), rng.bytes(1000)))
    }
  }, most: 20 * 1100)
}

fn backed_up(size: Int) {
  var shore = Shore.new("office"), rng = random.new(5), bytes = rng.bytes(size)
  shore.apply(:save("archive", bytes))
  for is_refreshed in [false, true] {
    bytes.insert(size / 3, 7)
    title = if is_refreshed {
      "  after a refresh"
    } else {
      "{size.with_commas()} bytes saved with a backup, and one inserted"
    }

    voyage(title, edit shore, 0, (edit ship, edit ashore) => {
      if is_refreshed {
        ashore.apply(:copy("archive", "tmp"))
        ashore.apply(:rename("tmp", "archive"))
        ship.refresh(ashore) catch _ { panic("nothing is unsent") }
      }

      ship.apply(:rename("archive", "archive.bak"))
      ship.apply(:save("archive", bytes))
    }, most: size / 50_000)
  }
}

// Every move needs the next one, so they can only be applied, or held, all together.
fn rotated_names(files: Int, has_conflict: Bool) {
  var shore = Shore.new("office")
  for n in 0..files { shore.apply(:save("{n}", "{n}")) }
  title = "{files.with_commas()} names rotated{if has_conflict { ", all held" } else { "" }}"
  voyage(title, edit shore, if has_conflict { files } else { 0 }, (edit ship, edit ashore) => {
    for n in reverse 0..files { ship.apply(:rename("{n}", "{n + 1}")) }
    ship.apply(:rename("{files}", "0"))
    if has_conflict {
      ashore.apply(:rename("0", "kept"))
      ashore.apply(:save("0", "new"))
    }
  })
}

// Each file that the shore edits holds back two changes: its backup, and the new file.
fn kept_backups(files: Int) {
  var shore = Shore.new("office")
  for n in 0..files { shore.apply(:save("{n}", "soup")) }
  title = "{files.with_commas()} files saved with backups, half of them edited ashore"
  voyage(title, edit shore, files, (edit ship, edit ashore) => {
    for n in 0..files {
      ship.apply(:rename("{n}", "{n}.bak"))
      ship.apply(:save("{n}", "stew"))
      if n % 2 == 0 { ashore.apply(:save("{n}", "salad")) }
    }
  })
}

// Each file that the shore moves holds back two changes: the ship's move, and its edit.
fn renamed_and_edited(files: Int) {
  var shore = Shore.new("office")
  for n in 0..files { shore.apply(:save("{n}", "Ann")) }
  title = "{files.with_commas()} files renamed and then edited, half of them moved ashore"
  voyage(title, edit shore, files, (edit ship, edit ashore) => {
    for n in 0..files {
      ship.apply(:rename("{n}", "new {n}"))
      ship.apply(:save("new {n}", "Bo"))
      if n % 2 == 0 { ashore.apply(:rename("{n}", "old {n}")) }
    }
  })
}

// Each of the ship's moves closes a loop with one of the shore's, so each is searched, and held.
fn crossed_folders(pairs: Int) {
  var shore = Shore.new("office")
  for n in 0..2 * pairs { shore.apply(:make_folder("{n}")) }
  title = "{pairs.with_commas()} pairs of folders moved into each other"
  voyage(title, edit shore, pairs, (edit ship, edit ashore) => {
    for n in 0..pairs {
      ship.apply(:rename("{2 * n}", "{2 * n + 1}/inner"))
      ashore.apply(:rename("{2 * n + 1}", "{2 * n}/inner"))
    }
  })
}

fn deep_folders(depth: Int) {
  var shore = Shore.new("office")
  voyage("{depth.with_commas()} folders, each inside the last", edit shore, 0, (edit ship, _) => {
    for n in 1..=depth { ship.apply(:make_folder("d/".repeat(n))) }
  })
}

fn make_pairs(edit shore: Shore, paths: [Text]) {
  for path in paths {
    shore.apply(:make_folder(path))
    shore.apply(:make_folder("{path}/in"))
  }
}

// Turns each pair of folders inside out, and moves it to the next path. So a pair's outer folder
// can only go with its inner one, and that only with the next pair.
fn invert_and_shift(edit ship: Ship, paths: [Text]) {
  for n in 1..paths.size {
    ship.apply(:rename("{paths[n - 1]}/in", "t{n}"))
    ship.apply(:rename(paths[n - 1], "t{n}/out"))
  }

  for n in 1..paths.size { ship.apply(:rename("t{n}", paths[n])) }
}

// The last name is taken ashore, so the search from each move follows the chain to its end.
fn chained_folders(pairs: Int) {
  var shore = Shore.new("office")
  paths = List.filled_by(pairs + 1, n => n.zero_pad(4))
  make_pairs(edit shore, paths[..pairs])
  title = "a chain of {pairs.with_commas()} pairs of folders, all held"
  voyage(title, edit shore, 2 * pairs, (edit ship, edit ashore) => {
    invert_and_shift(edit ship, paths)
    ashore.apply(:save(paths[pairs], ""))
  })
}

// Only the move of x has to be held. But its loop has a later move, which is part of the ring, so
// the search has to find that all of the ring can go.
fn ring_of_folders(pairs: Int) {
  var shore = Shore.new("office")
  for path in ["p", "q", "q/f", "x"] { shore.apply(:make_folder(path)) }
  paths = List.filled_by(pairs, n => if n == 0 { "q/0" } else { "p/{n}" })
  make_pairs(edit shore, paths)
  title = "a ring of {pairs.with_commas()} pairs of folders"
  voyage(title, edit shore, 1, (edit ship, edit ashore) => {
    invert_and_shift(edit ship, paths + [paths[0]])
    ship.apply(:rename("q/f", "p/2/out/in"))
    ship.apply(:rename("x", "q/f"))
    ashore.apply(:rename("q", "p/5/q"))
    ashore.apply(:rename("p", "x/p"))
  })
}
