# Reviews

## 2027-01-08, at 43f79b0
Three bugs, all in what a replay costs. I found no lost work, wrong bytes or panic.

### What I tried
All of it went through the public calls, from built programs.
- 30,000 random voyages with two ships and a busy shore, with copies, backup saves, refreshes, catch-ups,
  and packets that were small, lost or late. No volume ever had bytes that nobody had saved, and each ship
  ended with the shore's tree.
- 160,000 random voyages of copies and small edits, looking for a replay that sent a file whole. None did
  unless there was a refresh, or the shore changed files without the ship catching up. I only followed up
  the shortest of those.
- Five kinds of text table, with a line added or removed, saved in seven ways.
- Many copies of a large file, timed after different earlier work on that file.
- The gaps that README.md and NOTES.md name, which are listed at the end.

### Bugs, worst first
**1. Taking one line out of a table sends 100 KB, though the save keeps a backup.**
- Input: at launch, `list` has 25,000 lines (1.2 MB). Line `i`, from 0, is
  `"{i.zero_pad(5)},Southampton,New York,2027-01-15,confirmed\n"`. The ship does
  `:copy("list", "list.bak")`, saves `list` without line 1, and replays.
- Right: about 100 bytes, since no byte is new. This is the ticket's case 3 with a real list in place of
  noise, where cheap is under 2,000 bytes. README.md says that a backup save "only sends what's new".
  If the backup is made by a rename, the same save costs 88 bytes.
- Seen: 100,860 bytes, both ways together. The trees are right.
- Inserting line 29,999 after line 0 instead costs 252,591 bytes, against 96 with a rename. It's about the
  same with no backup, through a temporary file, or if the new text is put in a copy by `:write` and
  `:resize`. Lines such as `cabin 00001`, padded to 40 bytes, cost 126,486 when the middle one is removed.
  Tables whose lines differ more cost from 88 to 2,300 bytes.

**2. Copies of a large file take minutes to replay, if it was just saved or refreshed.**
- Input: at launch, `list` has 250 MB of noise. The ship saves it again with the very same bytes, copies
  it to `c0` … `c999`, and replays.
- Right: a second or two. Without that save, this is README.md's own "1,000 copies of a 250 MB file", and
  takes 0.7 s here. The save changed nothing, and the same 27 KB are sent.
- Seen: 619 s.
- If the shore writes one byte and the ship refreshes, in place of the save, it takes 487 s.
- Smaller files show it too. 500 copies of 10 MB take 0.01 s and 20 MB of memory. If the ship first saves
  the original with one byte inserted, they take 18 s and 2.6 GB.

**3. After a refresh, a backup is sent whole if the document was first saved through a temporary file.**
- Input: after the launch, the shore saves `list`, 1,000,000 bytes of noise, and the ship refreshes. The
  ship saves `list.tmp` with 10 bytes inserted, and renames it to `list`. It then renames `list` to
  `list.bak`, saves `list` with 10 more, and replays. The shore does nothing else.
- Right: a few hundred bytes. The shore still has all but 20 of them. README.md only lets a backup save
  after a refresh be sent whole if the shore has since changed the file or given its name to another.
- Seen: 1,000,516 bytes, with no conflict. It's 142 with a catch-up in place of the refresh, 221 if the
  first save is in place, and 188 if the backup is made by a copy.

### Known gaps, for the owner to decide
README.md or NOTES.md allows each of these, but they could hurt. At launch, `menu` is "Pea soup".
- **A replay between a backup save's two steps hides the other side's edit.** The shore saves `menu` as
  "Green salad". The ship renames `menu` to `menu.bak`, calls `next_packet`, and saves a new `menu`. There's
  no conflict, and "Green salad" is only in `menu.bak`. The same happens to the ship's edit, if its replay
  arrives between the two steps of the shore's editor.
- **So does a backup save that's then renamed.** As above, in one replay, but the ship then renames `menu` to
  `dinner`. There's no conflict, and "Green salad" is only in `menu.bak`.
- **A document can vanish ashore while its successor is held.** The shore makes `dinner`. The ship renames
  `menu` to `dinner`, and saves that through a temporary file. The shore loses `menu`, and the one conflict
  only says that `dinner` is taken. Copying `menu` to `dinner` and removing `menu` does the same.
- **An edit goes in though its folder's move is held.** The shore makes `crew2`. The ship renames `crew` to
  `crew2`, and saves `crew2/rota`. That overwrites the shore's `crew/rota`, and only the move is reported.
- **A second shore with the same name can lose an unrelated file.** Each shore saves one file first, and
  launches a ship. One's is `menu`, and the other's is `wages`. The first's ship saves `menu`, and replays to
  the second. That overwrites `wages`, with no conflict or error. A restart under the same name could do this.
- **A conflict over a name brings the whole file.** If both sides rename an unchanged file of 1 MB, to
  different names, the reply has 1,001,201 bytes, though the ship has those bytes.

## 2027-01-08, at d3eabe5
Five more bugs: three in time, one in a conflict's words and one in memory. I found no wrong bytes or
panic. One way to lose the shore's edit is first under the gaps, since the rules seem to ask for it. The
code is as the review above found it, so that one's bugs are open too.

### What I tried
I looked mostly at catch-ups, large and sparse files, and what conflicts say.
- 10,000 random voyages with three ships, and files that had gaps, repeated themselves, or ended near a
  page's edge or 2^56. Each ship ended with the shore's tree, byte for byte.
- 300,000 random voyages with no refresh and no copy or backup save ashore, looking for a fetch that sent a
  file whole. I read the shortest 50 or so. In each, the ship had removed or replaced that file, or had a
  move of it held.
- Many small files that are related to one large one, on either side.
- Short cycles of saves, replays and refreshes, counting the files that the shore keeps for the ship.
- Odd names, and the gaps that the review above doesn't list.

### Bugs, worst first
In 1 to 3, `big` has 250 MB of noise at launch, and the trees end right. The three slow runs shared the
machine. With 10 MB and 500 files, each takes about 10 s alone.

**1. Rotating a large log makes each later small log take most of a second to replay.**
- Input: the ship renames `big` to `old`. Then, for `i` from 0 to 999, it saves 100 new bytes as `big`, and
  renames that to `day{i}`. It replays.
- Right: a second or two, for 100 KB of new bytes. It takes 1 ms if the small files are first saved under
  another name, and took 2 ms at d7b5f88, before the copy ticket. All three send 123,806 bytes.
- Seen: 824 s.
- A shared temporary name does it too, at 10 MB. The ship copies `big` to `tmp`, writes 4 bytes, and renames
  it back. Then 500 unrelated notes that are saved through `tmp` take 10 s, against under 1 ms through `tmp2`.

**2. A catch-up takes minutes if the shore has split a large file into small ones.**
- Input: the shore saves each 250,000 bytes of `big` as `part0` … `part999`, and removes `big`. The ship
  catches up.
- Right: seconds. README.md says that a catch-up goes over each changed file, and gives 8.2 s for replacing
  all of 250 MB. If `big` isn't removed, this takes 0.8 s, though it then sends the parts whole.
- Seen: 821 s. A shore can do nothing else during a `receive`.

**3. So does one that brings a 4-byte note, if the shore has cleared out old backups.**
- Input: before the launch, the shore copies `big` to `day0` … `day999`. Afterwards it removes those, and
  saves `note` as "Done". The ship catches up.
- Right: well under a second. Without the note it takes under 1 ms, and the note adds 27 bytes.
- Seen: 646 s.

**4. A conflict says that the shore has a file somewhere that it hasn't.**
- Input: at launch, `menu` is "Pea soup" and `menu.bak` is "old". The shore renames `menu.bak` to `archive`.
  The ship renames `menu` to `menu.bak`, saves `menu` as "Fish stew", and replays.
- Right: the move is held, and the conflict says that the file that it was to replace has moved.
- Seen: "couldn't move 'menu' to 'menu.bak': the shore has it at 'archive'", with theirs "old". The shore
  still has the menu at `menu`. Those are the very words for a menu that the shore did move to `archive`,
  so a user would take last week's backup for the shore's menu. Any rename over a moved file does it.

**5. What the shore keeps for a ship can grow with each save of one file.**
- Input: at launch there's just `menu`. Each save is 1 MB of new noise. The ship saves `tmp`, replays, renames
  `tmp` to `menu`, and replays. The shore saves `tmp` and renames it to `menu`, and the ship refreshes. Do
  that 500 times. There's no conflict.
- Right: a few MB. NOTES.md says "What the shore keeps for a ship doesn't grow with each save of the same
  file". Without the first of the two replays, the program peaks at 14 MB.
- Seen: 1,021 MB for both ends together, and 209 MB after 100 rounds. The shore keeps one more file each round.

### Gaps, for the owner to decide
At launch, `menu` is "Pea soup", and `crew/rota` is "Ann".
- **A catch-up that ends in the middle of a save loses the shore's edit.** The shore saves `menu` as "Green
  salad". During the fetch, the ship saves `menu.tmp` as "Fish stew". The catch-up ends, and the editor
  renames that to `menu`. After a replay, "Green salad" is nowhere, with no conflict and nothing put off.
  Without the catch-up it's a conflict. Rules 4 and 10 in NOTES.md seem to forbid this, and no page warns of
  it. But "everything else goes in" asks for it, and the volume did show the edit before the rename. No call
  lists what a catch-up changed, so an editor isn't told to reload.
- **Archiving a folder hides the other side's edit.** The shore renames `crew` to `crew.old`, makes a new
  `crew`, and saves `crew/rota` as "Ann, Cy". The ship saves `crew/rota` as "Ann, Bo". There's no conflict,
  and that's only in `crew.old/rota`. It's the same with the sides swapped.
- **A save through a temporary file, and then a rename, hides the shore's version.** The shore does that to
  `menu`, as `lunch`. The ship's edit comes back as "the shore doesn't have it", with no theirs. If the ship
  did the same, as `dinner`, there's no conflict, and the shore has two menus.
- **A held file comes back whole in every replay.** Both sides write to a log of 1 MB. The ship then adds a
  byte and replays, 100 times. That brings 100 MB, though the shore's file hasn't changed again.
- **One ship's cheap copies are dear for the next.** 100 copies of 10 MB cost the first ship 2,502 bytes, and
  a second ship's catch-up 1 GB. README.md's 1,000 copies of 250 MB would be 250 GB, which I didn't run.
- **A folder that both sides made holds back all that's in it.** Each makes `jan`, with a different file in
  it. The ship's file is held, and a catch-up takes it off the ship, so only its conflict has it.
