# logbook
A file system for a ship's office that keeps working with no link to shore. It logs each operation
against the ship's copy of a volume, and trims the log as it goes. When the link is back, it replays
what's left, checking each file's and name's earlier state, and sets conflicts aside with both
versions. A *catch-up* also brings the shore's changes to the ship, while the office keeps working.
Both volumes are simulated, in memory.

Add it to a program with `stet add PATH/TO/THIS/FOLDER sea/logbook`.

```stet
import sea/logbook { Shore }

fn main() {
  var shore = Shore.new("head office")
  shore.apply(:save("menu.txt", "Pea soup"))
  var ship = shore.launch()

  ship.apply(:save("menu.txt", "Fish stew"))
  ship.apply(:save("rota.txt", "Ann, Bo"))
  shore.apply(:save("menu.txt", "Green salad"))

  ship.catch_up()  // Without this, the packets only replay the ship's work.

  // Carry each packet ashore, and its reply back. If either is lost, just go round again.
  while ship.next_packet() is some(packet) {
    reply = shore.receive(packet) catch :damaged { continue }
    ship.receive(reply) catch :damaged { continue }
  }

  Console.print(ship.volume.read("menu.txt").text() else "")  // Green salad
  for conflict in ship.take_conflicts() {
    Console.print("{conflict}")  // couldn't edit 'menu.txt': the shore's file has changed
    if conflict.ours is some(file) { ship.apply(:save("menu from ship.txt", file.bytes())) }
  }
}
```

demo/main.stet is a longer story. Build it with `stet build demo/main.stet -o tmp/demo`, and run
`tmp/demo`.

| Call | What it does |
|-|-|
| `Shore.new(name)`, `shore.launch()` | Makes a volume, and a ship with a copy of it. There can be many ships. |
| `apply(operation)`, on either | `:make_folder(path)`, `:save(path, bytes)`, `:write(path, offset, bytes)`, `:resize(path, size)`, `:copy(from, to)`, `:rename(from, to)` or `:remove(path)`. One that fails changes nothing. |
| `volume.read(path)`, `list(path)`, `kind(path)` | Reads either volume. A file's `Contents` has `size`, `bytes()`, `text()` and `slice(start, end)`. |
| `ship.backlog()` | Says how much is in the trimmed log, apart from a replay that's under way. A copy counts its original's unsent bytes. |
| `ship.next_packet(limit)` | Returns what to send now, or none when all is replayed and any catch-up has ended. The limit is 64 bytes or more, and 64 KiB by default. |
| `shore.receive(packet)`, `ship.receive(reply)` | Takes what arrived. Repeats and latecomers do no harm. |
| `ship.replay(edit shore)` | Runs that loop within one program, and returns the traffic. |
| `ship.take_conflicts()` | Hands over each held change, with its `reason`, `ours`, `theirs`, and the change that it `waits_for`. |
| `ship.catch_up()` | Asks for a catch-up, which the next packets carry out. Asking again meanwhile changes nothing. |
| `ship.is_catching_up()` | Says whether one is under way. |
| `ship.put_off()` | Lists what the latest one put off, sorted, by the shore's path, or the ship's where the shore lacks it. |
| `ship.refresh(shore)` | Copies the shore's tree to the ship, within one program. It refuses while anything is unsent, or during a catch-up. |

Packets have a checksum, but aren't compressed, encrypted or authenticated. Use a link that only your
ships can write to. **Give each `Shore.new` a name of its own, even after a restart.** A ship can't
always tell two shores with one name apart, and may lose work to the wrong one. NOTES.md has the finer
rules about what conflicts.

Many editors save by renaming a document to a backup, and writing a new file under its name. If the
shore has edited that document, both steps are held, and the shore's file stays as it is. **That only
works if both steps are in the same replay,** which takes what was logged by its first `next_packet`.
If the old name is only reused in a later one, the move counts as a plain one, and the shore's edit
goes into the backup with no conflict. Nor is there a conflict if a document is saved with a backup and
also renamed. That goes for either side: the other side's edit ends up in the backup.

If a rename is held because of the file that it was to replace, its conflict says so, and has
`is_about_target` set. Its `reason` and `theirs` are then about that file, and not the one that you renamed.

What you write after renaming or moving a file depends on that move. If the move is held, the shore's
file stays as it is, and the whole edit comes back as a conflict of its own. Until a refresh or a
catch-up, edits of that file in later replays are held too, unless the shore by then has it where the
ship does. An edit that builds on a held edit stays held even then. **Only the file's own move counts:**
an edit inside a folder whose move is held still goes in, under the folder's old name. **A file that's
renamed and then replaced,** as by a save through a temporary file, counts as a removal and a new file.
It's removed ashore even if its successor is held.

## Copies and backups
```stet
ship.apply(:copy("list", "jan15"))  // The list has a million bytes.
ship.apply(:write("jan15", 0, "Cruise of 15 January"))
traffic = ship.replay(edit shore)  // It sends 64 bytes, and gets 12 back.
```

A copy saves the first file's present bytes under the second path, so it makes a file or edits the one
that's there, and conflicts just as that save would. Gaps stay gaps. Nothing that either side does to the
original afterwards changes the copy or holds it back.

**A copy of a file that the shore has costs about 30 bytes,** with a short name, however large the file
is. After that you only pay for what's new in it, even if you edit, move, copy or remove either file before
the replay. A save at sea that keeps a backup only sends what's new since the file that had its name.

Four things may still be sent whole:
- **New bytes,** once for each file that has them. Replay a new photo before you copy it, and it only
  crosses once.
- **A copy of what only a refresh brought,** if the shore has since changed that file, or given its name
  to another. It doesn't hear of a refresh, so the ship first asks whether it still has those bytes. That
  takes a round trip and about 40 bytes. The same goes for a backup save of such a file.
- **A backup save of what only a refresh brought,** if you first saved it through a temporary file, in the
  same replay. That's so even if the shore hasn't changed it.
- **A copy or a backup save that was made ashore,** or by another ship, when a catch-up brings it.

## Catching up
A catch-up first replays all that was logged before you asked. Then it fetches the shore's tree, as it
stood when the shore began to send it, and the ship shows that all at once, at the end. Like a refresh,
it replaces the ship's side of what was held, and keeps the conflicts that you haven't taken.

What you make, edit, move or remove during the fetch stays as you have it, and goes in the next replay.
The shore's change to that file or folder is *put off* until a later catch-up. So is one that your work
leaves no room for, and whatever depends on one that's put off. Everything else goes in. **A file that
you write during every fetch never gets the shore's change,** so leave it alone for one catch-up to
settle its conflict. In an office that never stops, `next_packet` always has more to replay, so use
`is_catching_up` to see the end.

If a file was written during a fetch, renaming it over a file whose bytes that catch-up changed, or that it
put under that name, fails with the problem `changed_by_catch_up`. That lasts, through any replays, until
your file is next saved or written, even with the same bytes, or until another catch-up or a refresh ends.
**Any other save overwrites what a catch-up brought,** with no conflict, so an editor should read its
document again when one ends.

Only what's new crosses the link, though a copy or a backup save that was made ashore may be sent whole.
For that, both ends remember the tree of the ship's launch or latest catch-up, and the files that have
crossed since. So **the shore keeps a table of every file for each ship,** and the bytes that the ship
last had, even of a file that has been removed, until that ship catches up. A refresh doesn't free them.
**That record can grow by a file with each save,** if a replay falls between saving a temporary file and
renaming it, and the shore then replaces that file and the ship refreshes. A catch-up frees those too.

## How it works
- **The log** (core/log.stet) has one entry for each file or folder that was touched: its earlier
  state, and the ranges written since. Overwritten ranges merge, a chain of renames becomes one, and
  what's made and then removed drops out.
- **A replay** seals the log into a batch of changes (plan.stet). A file that was saved whole is
  matched against its earlier bytes, so only what's new is sent, even in a table whose lines look alike
  (finder.stet). The office can keep working, in a new log.
- **A copy or a backup save** *borrows* a file that both ends remember, and is sent as a patch of that. The
  ship notes where each file's bytes may be from (origins.stet), and sends the shortest patch
  (cheapest.stet). If it has to ask for a file, a batch of questions goes first (loans.stet). The shore
  tests what's borrowed against the ship's checksum of it.
- **A large file is read once or twice,** however many small files or plain copies are patched from it
  (patcher.stet, builder.stet). Copies are known by a fingerprint that each file keeps (contents.stet).
- **The shore** applies each change as it arrives, if it passes its checks (change.stet). An edit that
  was made after its file's move is *tied* to it, and only passes once the file is where the ship has it.
  At the end the shore applies those that only work together, such as a trade of names or a save that
  keeps a backup, and holds the rest (group.stet). If folder moves close a loop, it searches the held
  changes for a group that can still go (tangle.stet).
- **The ship remembers which moves were held** until a refresh or a catch-up, and ties later edits
  (unsettled.stet).
- **Resuming** is by position in the batch's bytes (inbox.stet), even in the middle of a file.
- **A fetch** is a batch with no changes (fetch.stet). The shore answers with how its tree differs from
  what both ends know (update.stet, baseline.stet). It sends each file as a patch (compare.stet) of the
  best one that the ship has (bases.stet).
- **The ship merges** that tree with its own work, by a replay's rules for what depends on what (merge.stet).
  It remembers what that changed, and what was written during the fetch (overtaken.stet).

test/large.stet times these, when it's built and given the argument 10. On one core:

| Voyage | At sea | Replay | Sent |
|-|-:|-:|-:|
| 6 million operations on 100,000 files, writing 2.2 GB | 4.8 s | 0.5 s | 24 MB |
| A million 8-byte writes to a 250 MB file | 1.1 s | 0.4 s | 11 MB |
| A 250 MB file saved again, with one byte inserted | 0.2 s | 0.3 s | 2 KB |
| A 250 MB file replaced with noise | 0.2 s | 3.2 s | 250 MB |
| A 250 MB file saved with a backup, and one byte inserted | 0.2 s | 0.5 s | 1.5 KB |
| 1,000 copies of a 250 MB file | 0.0 s | 0.6 s | 31 KB |
| 100,000 names rotated in one cycle | 0.1 s | 0.2 s | 2.7 MB |
| 100,000 files saved with backups, half of them edited ashore | 0.2 s | 0.7 s | 6.0 MB |
| 100,000 files renamed and then edited, half of them moved ashore | 0.1 s | 0.2 s | 7.3 MB |
| 50,000 folder moves that each close a loop | 0.2 s | 0.2 s | 1.2 MB |
| 4,000 folder moves, where holding each pair makes the next close a loop | 0.0 s | 0.7 s | 78 KB |

The last one's time grows with the square of the chain's length.

test/catching_up.stet does the same for catch-ups. Each one goes over all of the volume's names, and all
of each file that has changed. To match a new file, it also reads those that were removed, once for all that
have the same bytes.

| Ashore | Catch-up | Both ways |
|-|-:|-:|
| 100,000 files, unchanged | 0.2 s | 25 bytes |
| 100,000 files of 2 KB, saved through a temporary file with 4 more bytes, and renamed | 1.9 s | 4.9 MB |
| A 250 MB file saved through a temporary file, with one byte inserted | 1.5 s | 1.5 KB |
| A million 8-byte writes to a 250 MB file | 4.4 s | 11 MB |
| A 250 MB file replaced with noise | 8.2 s | 250 MB |
| 100,000 names rotated in one cycle, all put off | 0.6 s | 1.4 MB |

test/many_files.stet checks that many small files or plain copies add little to a large file's time. With
250 MB, a small file adds next to nothing, and a copy a few milliseconds.

## What's proved
The names in brackets say where the claims are, in core/. The rules below share these gaps, which are only
tested:
- That a replay or a catch-up comes to an end, and that nothing panics on the way. The proofs are about
  calls that return.
- That `apply`, `read` and `list` treat paths as a plain file system does, and refuse what it would.
- That an edit or a copy that goes in has the ship's bytes, once the two sides have drifted apart through
  work ashore, another ship's work or an earlier conflict.
- What anything costs to send, and how long it takes.

The rules:
- **The trimmed log gives the full log's tree.** Suppose that the shore has just what the ship had when the
  log began, and nobody else changes it. Once it has finished the batch, it has the tree that the ship got
  by doing every operation, byte for byte, and has reported no conflict. That holds however the ship's
  packets are lost, repeated or reordered, and it covers the trimming, the patches and the bytes on the wire
  (`replay_in_any_weather`, `Shore.receive`). If the ship first asks which files it can borrow, that leaves
  the shore's tree as it was. A patch that the ship finds by comparing two files is checked on every call,
  and a wrong one would panic.
- **The shore doesn't take wrong bytes for a copy or a backup save.** That both ends remember the same bytes
  for what's borrowed is checked on every call, by a 32-bit checksum, and the shore refuses the change if
  that differs (`change_in`). So the rule above covers these too, unless different bytes have the same
  checksum, which is about one chance in four billion. That a real ship's change is never refused is only
  tested.
- **A copy has exactly its original's bytes,** and changes no other file, on the side where it's made
  (`apply`). Later work on the original leaves the copy alone (`perform`). It gets ashore by the rules above.
- **A conflict holds back only what depends on it.** A change depends on another if it needs that one
  to make its folder, vacate its name or empty the folder that it removes. What was to take a backup's
  name depends on the backup, if the file was edited ashore, and a tied edit on its file's move. No
  change stays held that could go alone. Nor does a group that could go together, with two exceptions
  (`Replay.finish`). If any move is held for closing a loop of folders, groups are only tested, throughout
  that batch. And the changes mustn't contradict each other: on a shore that has changed, it's only tested
  that a real ship's don't.
- **A tied edit never lands under the old name.** The ship ties an edit if its records say that the file
  was edited while away from its place and hasn't come back, or that the file's latest move was held. It
  ties no other (`rewrites`). The shore only applies a tied edit to a file that's where the ship has it.
  If the tie is only from an earlier replay's held move, the place where the ship's log found the file will
  do too (`apply_group`). That the ship's records are right is only tested.
- **Nothing is applied twice.** A packet that the shore has already taken, or one from an earlier batch,
  leaves the volume alone, and an old batch is never started again. However a batch is cut into packets,
  its changes reach the replay in order, once each, with none passed over (`Shore.receive`). Each is
  applied at most once (`Replay.apply_together`). The ship never sends other changes under the same
  batch's number, and keeps a batch until a reply says that the shore has all of it (`Ship.receive`).
  That it also waits for every conflict is only tested.
- **A replay spares the shore's work.** It overwrites or removes a file only if that still has the version
  that the change expects, and it moves or removes only what's still in the expected place. A file
  that's moved as a backup must also have a version that the move expects. A move or a removal that the
  shore has made too also passes. A taken name keeps its file or folder, unless a change moves or removes
  that very one (`apply_group`). Each edit gives its file a version that its end has never given out
  (`apply`). The ship expects the versions and places that its log began with, and marks a file's move
  as a backup exactly if something else has its old name (`plan`, `rewrites`, `placement`). The shore lists every
  held change, apart from a removal of what's gone (`Replay.finish`). That each comes back to the ship,
  with the right reason and both versions, is only tested. So is that nothing takes a held backup's name
  if the shore has left it vacant.
- **Both volumes stay trees,** whatever is applied and whatever arrives, even if it's forged. Each file
  and folder is in just one folder, under a valid name, and no folder is inside itself (`Shore`, `Ship`).
  For a catch-up, that's checked on every call: the ship tests the fetched tree and the merged one, and
  refuses what isn't a tree. That it never refuses its own shore's is only tested.
- **A catch-up keeps our unsent work,** whatever arrives. Each file or folder whose place or bytes differ
  from when the log began keeps its name, its folder and its bytes. The log still expects the version and
  the place that the ship saw before that work, so a replay spares the shore's change, as above
  (`Ship.receive`). No file gets one side's name and the other's bytes (`merge`). Work that was sent and
  held isn't unsent: a catch-up replaces it, and then only its conflict has it.
- **The ship shows a catch-up all at once.** No reply changes a name or a byte of its volume, except the
  one that ends a catch-up, and that keeps the conflicts. If the log is empty, the ship then has just the
  tree that it reads from the shore's answer, and nothing is put off, however the answer's parts were
  lost, repeated or reordered (`Ship.receive`). That this is the tree that the shore had, with the same
  bytes, is only tested. The shore checks each of its patches on every call, and a wrong one would panic.
- **A refused operation or a damaged packet changes nothing,** at either end. A packet with a wrong
  checksum is always refused as damaged (`apply`, `receive`). That damage makes the checksum wrong is
  only tested, and a 32-bit checksum can't catch all of it.
- **No bytes can crash the code that decodes one packet or one change** (`read_packet`, `read_change`).
  That nothing crashes in joining packets, applying a forged change or reading a conflict or a fetched
  tree is only tested.
- **A refresh** is refused exactly when the log isn't empty, a replay or a catch-up is under way or the
  volume has another name. It keeps the conflicts that haven't been taken.

## What's only tested
- A volume allows and does what a plain file system does, and random voyages end with its tree.
- No work is lost when both sides edit at random, and conflicts carry both versions. A held move's says
  which file is in its way.
- In random voyages with several replays between refreshes, what's written after a move reaches the shore
  only with that move, whichever packet came last. Otherwise it comes back, with the right reason.
- A shore that only made the ship's own moves and removals holds nothing.
- If both sides saved a document, by any mix of six kinds of editor, the shore's last save stays and both
  versions come back. In random voyages, a file that was edited ashore doesn't lose its name to another.
- Brute force finds no set of the held changes that could have been applied, even in random voyages
  that only move folders, and so close many loops.
- The search of a tangle gives up at its limit, which NOTES.md gives, and each move that stays held
  comes back.
- A link that loses, repeats, delays and damages packets gives the same tree and conflicts as a good
  one. Other tests have both offices working during a replay, and several ships replaying at once.
- A ship that does nothing during a catch-up ends with a tree that the shore had, over a bad link and
  while the shore and another ship work. If both offices work between every two packets, it still ends.
- A rename is refused just if a file that was written during a fetch would replace what that catch-up changed.
- What's put off, and how it's listed. Brute force finds no group of it that could have gone in.
- A catch-up ends the holds on later edits, except for a file that's put off.
- Both ends agree on what the ship has, and that record doesn't grow with each save of a file, apart from
  the case under "Catching up".
- A large file doesn't add its own time again for each of many small files or plain copies.
- Transfers are small, in both directions, even for a line of a table whose lines look alike.
- Copies and backup saves are cheap, with six kinds of editor, after a conflict, during a fetch and after
  a refresh. In random voyages, copies give the same trees and conflicts as saves of the same bytes.

Other indexes and sums are checked at run time, as is a `slice` that's outside its file.
