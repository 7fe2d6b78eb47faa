# logbook
logbook is a file system for a ship's office that keeps working with no link to shore. The ship edits its
own copy of the shore's volume, and keeps a log, from which it trims whatever no longer matters. Both
volumes are simulated, in memory.

When the link is back, a *replay* sends what's left in the log ashore, as one *batch* of changes. A change
that clashes with the shore's work is *held*. That means that the shore doesn't apply it, and it comes
back as a *conflict* with both versions. Whatever depends on it is held too, and the rest goes in.

Add the package to a program with `stet add PATH/TO/THIS/FOLDER sea/logbook`. Each example here is a whole
program, and its comments at the ends of lines show what it prints. demo/main.stet is a longer story, and
AGENTS.md is the guide to working on the package.

## Running a replay
Your program carries the packets. If one is lost, repeated or late, just go round again.

```stet
import sea/logbook { Shore }

fn main() {
  var shore = Shore.new("head office")
  shore.apply(:save("menu", "Pea soup"))
  var ship = shore.launch()

  ship.apply(:save("menu", "Fish stew"))
  ship.apply(:save("rota", "Ann, Bo"))
  shore.apply(:save("menu", "Green salad"))

  while ship.next_packet() is some(packet) {
    reply = shore.receive(packet) catch :damaged { continue }
    ship.receive(reply) catch :damaged { continue }
  }

  Console.print(shore.volume.read("rota").text() else "")  // Ann, Bo
  for conflict in ship.take_conflicts() {
    Console.print("{conflict}")  // couldn't edit 'menu': the shore's file has changed
    if conflict.ours is some(file) { ship.apply(:save("menu from ship", file.bytes())) }
  }
}
```

## Running a catch-up
A *catch-up* brings the shore's changes to the ship, while the office keeps working. It first replays all
that was logged before you asked. Then comes the *fetch*, in which the shore sends its tree as it stood when
the request arrived. The ship shows that all at once, at the end. It replaces the ship's side of what was
held, and keeps the conflicts that you haven't taken.

What you make, edit, move or remove during the fetch stays as you have it, and goes in the next replay.
The shore's change to that file or folder is *put off* until a later catch-up. So is one that your work
leaves no room for, and whatever depends on one that's put off. Everything else goes in.

```stet
import sea/logbook { Shore }

fn main() {
  var shore = Shore.new("head office"), ship = shore.launch()
  shore.apply(:save("weather", "Calm"))
  shore.apply(:save("till", "Prices go up"))

  ship.catch_up()
  while ship.is_catching_up() and ship.next_packet() is some(packet) {
    ship.apply(:save("till", "2 teas"))
    reply = shore.receive(packet) catch :damaged { continue }
    ship.receive(reply) catch :damaged { continue }
  }

  Console.print(ship.volume.read("weather").text() else "")  // Calm
  Console.print(ship.put_off().join(", "))  // till
}
```

The loop tests `is_catching_up`, since an office that never stops always has more to replay. If both ends
are in one program, a *refresh* can copy the shore's tree to the ship directly, with no packets. That too
replaces the ship's side of what was held.

## Copies and backups
Only what's new in a file crosses the link, apart from the limits below. A copy made at sea *borrows* the
bytes that the shore already has, so it costs about 30 bytes, even if you then move, copy or remove either
file. An edit of either only adds what's new. In a *backup save*, an editor renames a document and writes a
new file under its name. That borrows in the same way, and if the shore has edited the document, both steps
are held.

```stet
import sea/logbook { Shore }

fn main() {
  var shore = Shore.new("head office")
  shore.apply(:save("list", "passenger\n".repeat(100_000)))
  var ship = shore.launch()

  ship.apply(:copy("list", "jan15"))
  ship.apply(:write("jan15", 0, "Cruise of 15 January"))
  traffic = ship.replay(edit shore)
  Console.print("{traffic.sent} bytes up, {traffic.received} down")  // 64 bytes up, 12 down
}
```

## The calls
| Call | What it does |
|-|-|
| `Shore.new(name)`, `shore.launch()` | Makes a volume, and any number of ships with a copy of it. |
| `apply(operation)`, on either | Does `:make_folder(path)`, `:save(path, bytes)`, `:write(path, offset, bytes)`, `:resize(path, size)`, `:copy(from, to)`, `:rename(from, to)` or `:remove(path)`. |
| `volume.read(path)`, `list(path)`, `kind(path)` | Reads either volume. A file has `size`, `bytes()`, `text()` and `slice(start, end)`. |
| `ship.backlog()` | Says how much is in the log, apart from a replay that's under way. |
| `ship.next_packet(limit)` | Returns what to send, or none when all is done. The limit is 64 bytes or more, and 64 KiB by default. |
| `shore.receive(packet)`, `ship.receive(reply)` | Takes what arrived. |
| `ship.replay(edit shore)` | Runs the loop of packets within one program, and returns the traffic. |
| `ship.take_conflicts()` | Hands over each held change, with its `reason`, `ours`, `theirs` and what it `waits_for`. If `is_about_target` is set, `reason` and `theirs` are about the file that a rename was to replace. |
| `ship.catch_up()`, `is_catching_up()` | Asks for a catch-up unless one is under way, and says whether one is. |
| `ship.put_off()` | Lists what the latest catch-up put off, sorted, by the shore's path or else the ship's. |
| `ship.refresh(shore)` | Copies the shore's tree to the ship. |

## Limits
### These can bury someone's edit
- A save overwrites what a catch-up brought, with no conflict. No call lists what changed, so an editor
  should read its document again when one ends. The exception is renaming a file that was written during
  the fetch over one that the catch-up changed or put there. That fails with `changed_by_catch_up` until you
  write your file again, or another catch-up or a refresh ends.
- Each `Shore.new` needs a name of its own, even after a restart. A ship can't always tell two shores with
  one name apart, and may overwrite an unrelated file on the wrong one.
- Packets aren't encrypted or authenticated, so use a link that only your ships can write to.
- Both steps of a backup save must be in one replay, which takes what was logged by its first `next_packet`.
  Otherwise the shore's edit goes into the backup, with no conflict. So does yours, if it arrives between
  the two steps of the shore's editor.
- If either side saves a document with a backup and also renames it, the other's edit goes into the backup.
- If either side renames a folder and makes a new one in its place, the other's edits stay in the old one.
- An edit inside a folder whose move is held still overwrites the shore's file, under the folder's old name.
- A file that's renamed and then replaced, as by a save through a temporary file, counts as a removal and
  a new file. So does one that's copied and then removed. The shore loses it even if its successor is held.
- If the shore saves a document through a temporary file and renames it, your edit comes back without the
  shore's version. If you did the same under another name, there are two documents and no conflict.
- If both sides make a folder with one name, all that's in yours is held. After a catch-up or a refresh,
  only the conflicts have it.
- Nothing survives a restart of the program.

### These can hold work up
- Conflicts are about whole files, so edits to different parts of one aren't merged.
- A file that you write during every fetch never gets the shore's change, so leave it alone for one.
- If a file's move is held, so is what you wrote after moving it. That goes for later replays too, until a
  refresh or a catch-up, or until the shore has the file where the ship does. An edit that builds on a
  held edit stays held even then.
- If the two sides' folder moves close a loop, the search for those that can still go gives up after 4,096
  tries for a move. The rest are held, or put off.
- A change or a conflict that has the right checksum and can't be read fails as `malformed`, and stops that
  ship's replay for good. So does a change that borrows other bytes than the shore remembers.

### These cost more bytes
- New bytes are sent once for each file that has them, so replay a new photo before you copy it. Equal bytes
  in an unrelated file aren't looked for, and packets aren't compressed.
- A conflict carries the shore's whole file, even if it was only renamed, and again in each replay in which
  an edit of it is held.
- A catch-up may send whole each copy or backup save that was made ashore or by another ship, and the
  shore's version of a file that you removed or replaced, or whose move was held. It may send again what a
  refresh brought, or a conflict's file if conflicts brought over 127 under one path.
- The shore doesn't hear of a refresh. So before the ship borrows what only a refresh brought, it asks
  whether the shore still has it, for a round trip and about 40 bytes. If the shore has changed that file or
  given its name to another, the copy or backup save may be sent whole. So may a backup save of such a
  file that you first saved through a temporary file, in the same replay.
- The first `next_packet` ends the trimming of what's logged, even if the link is down. A file that you
  remove after that is still sent.
- A program that moves a table's lines with many small, separate writes pays for each write.

### These cost memory or time
- A file can have up to 2^56 bytes. A gap reads as zeros, and takes no memory or transfer.
- For each ship, the shore keeps a table of every file and the bytes that the ship last had, even of removed
  files. A catch-up frees those, and a refresh doesn't.
- Both ends keep one more file each time that a replay falls between saving a temporary file and renaming
  it, and the shore then replaces that file and the ship refreshes. A catch-up frees those too.
- A catch-up goes over every name and all of each changed file, and reads removed files to match new ones.
  The shore can do nothing else during a `receive`.
- A file of 250 MB takes up to several seconds to send, and each copy of it adds a few milliseconds. A chain
  of held folder moves takes time by the square of its length, which is about a second for 4,000.

## What's proved
The names in brackets say where the claims are, in core/. The proofs are about calls that return.

- The trimmed log gives the full log's tree. If the shore has just what the ship had when the log began,
  and nobody else changes it, it finishes the batch with the ship's tree, byte for byte, and no conflict.
  That holds however packets are lost, repeated or reordered, and asking to borrow leaves the shore's tree
  alone (`replay_in_any_weather`, `Shore.receive`). A difference that either end finds by comparing two
  files is checked on every call, and a wrong one would panic.
- Borrowed bytes are checked on every call, by a 32-bit checksum (`change_in`). So the rule above covers
  them unless different bytes have the same checksum, which is about one chance in four billion.
- A copy has exactly its original's bytes and changes no other file, on the side where it's made. Later
  work on the original leaves it alone (`apply`, `perform`).
- A conflict holds back only what depends on it. A change depends on one that makes its folder, vacates
  its name or empties the folder that it removes, or is the backup of an edited file whose name it takes.
  No change stays held that could go alone. Nor does a group that could go together, unless a move in that
  batch is held for closing a loop of folders, or the changes contradict each other (`Replay.finish`).
- An edit is *tied* to its file's move, and depends on it, exactly if the ship's records say that the file was
  edited away from its place and hasn't come back, or that its latest move was held (`rewrites`). The shore
  only applies a tied edit to a file that's where the ship has it, or for an earlier replay's move, where
  the ship's log found it (`apply_group`).
- Nothing is applied twice. However a batch is cut into packets, its changes reach the replay in order and
  once each, and old packets leave the volume alone (`Shore.receive`, `Replay.apply_together`). The ship
  never reuses a batch's number, and keeps a batch until the shore says that it has all of it (`Ship`).
- A replay spares the shore's work. It only overwrites, removes or backs up a file that has the expected
  version, and only moves or removes what's in the expected place, unless the shore has done the same. A
  taken name keeps its file or folder, unless a change moves or removes that very one (`apply_group`). Each
  edit gets a new version, and the ship expects the versions and places that its log began with (`apply`,
  `plan`). It marks a file's move as a backup exactly if something else has the old name (`placement`). The
  shore lists every held change, apart from a removal of what's gone (`Replay.finish`).
- Both volumes stay trees, even if packets are forged (`Shore`, `Ship`). For a catch-up, that's checked on
  every call, and the ship refuses what isn't a tree.
- A catch-up keeps our unsent work, with its names and bytes, and the next replay still expects what the
  ship saw before that work (`Ship.receive`). No file gets one side's name and the other's bytes (`merge`).
  Work that was sent and held doesn't count as unsent.
- No reply changes the ship's files but the one that ends a catch-up, and that keeps the conflicts. If the
  log is empty, the ship then has just the tree that it reads from the answer, and nothing is put off
  (`Ship.receive`).
- A refused operation changes nothing. Nor does a packet with a wrong checksum (`apply`, `receive`).
- No bytes can crash the code that decodes one packet or one change (`read_packet`, `read_change`).
- A refresh is refused exactly when the log isn't empty, a replay or a catch-up is under way or the volume
  has another name. It keeps the conflicts that haven't been taken (`Ship.refresh`).

## What's only tested
- Replays and catch-ups end, even if both offices keep working, and nothing else panics, even on forged
  input. Other indexes and sums are checked at run time, as is a `slice` that's outside its file.
- A volume allows and does what a plain file system does.
- Once the two sides have drifted apart, no work is lost, and an edit or a copy that goes in has the ship's
  bytes. A shore that only made the ship's own moves and removals holds nothing.
- The ship waits for every conflict. Each has the right reason and both versions, and a held move's says
  which file is in its way.
- If both sides saved a document, by any of nine kinds of editor, the shore's save stays and both versions
  come back. Nothing takes a held backup's name, even if the shore has left it vacant.
- The ship's records of moves are right, so what's written after a move only reaches the shore with it.
  A catch-up ends those holds, except for a file that's put off.
- Brute force finds no group of held or put-off changes that could have gone in, even if folder moves close
  loops. That search stops at its limit, and what's left comes back or is listed.
- A real ship's changes never contradict each other, and neither end refuses the other's real packets.
- Damage makes a packet's checksum wrong, though 32 bits can't catch all of it. A bad link gives the same
  trees and conflicts as a good one, and several ships can replay at once.
- A ship that does nothing during a catch-up ends with a tree that the shore had.
- A rename fails with `changed_by_catch_up` just when the limits above say.
- Copies give the same trees and conflicts as saves of the same bytes.
- Both ends agree on what the ship has, and all that's said here of bytes sent, memory and time.
