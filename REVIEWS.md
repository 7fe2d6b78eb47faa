# Reviews

## 2027-01-08, at 43f79b0
Three bugs, all in what a replay costs. I found no lost work, wrong bytes or panic.

### What I tried
All of it went through the public calls, from built programs.
- 30,000 random voyages with two ships and a busy shore, with copies, backup saves, refreshes, catch-ups,
  and packets that were small, lost or late. No volume ever had bytes that nobody had saved, and each ship
  ended with the shore's tree.
- 160,000 random voyages of copies and small edits, looking for a replay that sent a file whole. None did
  unless there was a refresh, or the shore changed files without the ship catching up. I only followed up
  the shortest of those.
- Five kinds of text table, with a line added or removed, saved in seven ways.
- Many copies of a large file, timed after different earlier work on that file.
- The gaps that README.md and NOTES.md name, which are listed at the end.

### Bugs, worst first
**1. Taking one line out of a table sends 100 KB, though the save keeps a backup.**
- Input: at launch, `list` has 25,000 lines (1.2 MB). Line `i`, from 0, is
  `"{i.zero_pad(5)},Southampton,New York,2027-01-15,confirmed\n"`. The ship does
  `:copy("list", "list.bak")`, saves `list` without line 1, and replays.
- Right: about 100 bytes, since no byte is new. This is the ticket's case 3 with a real list in place of
  noise, where cheap is under 2,000 bytes. README.md says that a backup save "only sends what's new".
  If the backup is made by a rename, the same save costs 88 bytes.
- Seen: 100,860 bytes, both ways together. The trees are right.
- Inserting line 29,999 after line 0 instead costs 252,591 bytes, against 96 with a rename. It's about the
  same with no backup, through a temporary file, or if the new text is put in a copy by `:write` and
  `:resize`. Lines such as `cabin 00001`, padded to 40 bytes, cost 126,486 when the middle one is removed.
  Tables whose lines differ more cost from 88 to 2,300 bytes.

**2. Copies of a large file take minutes to replay, if it was just saved or refreshed.**
- Input: at launch, `list` has 250 MB of noise. The ship saves it again with the very same bytes, copies
  it to `c0` … `c999`, and replays.
- Right: a second or two. Without that save, this is README.md's own "1,000 copies of a 250 MB file", and
  takes 0.7 s here. The save changed nothing, and the same 27 KB are sent.
- Seen: 619 s.
- If the shore writes one byte and the ship refreshes, in place of the save, it takes 487 s.
- Smaller files show it too. 500 copies of 10 MB take 0.01 s and 20 MB of memory. If the ship first saves
  the original with one byte inserted, they take 18 s and 2.6 GB.

**3. After a refresh, a backup is sent whole if the document was first saved through a temporary file.**
- Input: after the launch, the shore saves `list`, 1,000,000 bytes of noise, and the ship refreshes. The
  ship saves `list.tmp` with 10 bytes inserted, and renames it to `list`. It then renames `list` to
  `list.bak`, saves `list` with 10 more, and replays. The shore does nothing else.
- Right: a few hundred bytes. The shore still has all but 20 of them. README.md only lets a backup save
  after a refresh be sent whole if the shore has since changed the file or given its name to another.
- Seen: 1,000,516 bytes, with no conflict. It's 142 with a catch-up in place of the refresh, 221 if the
  first save is in place, and 188 if the backup is made by a copy.

### Known gaps, for the owner to decide
README.md or NOTES.md allows each of these, but they could hurt. At launch, `menu` is "Pea soup".
- **A replay between a backup save's two steps hides the other side's edit.** The shore saves `menu` as
  "Green salad". The ship renames `menu` to `menu.bak`, calls `next_packet`, and saves a new `menu`. There's
  no conflict, and "Green salad" is only in `menu.bak`. The same happens to the ship's edit, if its replay
  arrives between the two steps of the shore's editor.
- **So does a backup save that's then renamed.** As above, in one replay, but the ship then renames `menu` to
  `dinner`. There's no conflict, and "Green salad" is only in `menu.bak`.
- **A document can vanish ashore while its successor is held.** The shore makes `dinner`. The ship renames
  `menu` to `dinner`, and saves that through a temporary file. The shore loses `menu`, and the one conflict
  only says that `dinner` is taken. Copying `menu` to `dinner` and removing `menu` does the same.
- **An edit goes in though its folder's move is held.** The shore makes `crew2`. The ship renames `crew` to
  `crew2`, and saves `crew2/rota`. That overwrites the shore's `crew/rota`, and only the move is reported.
- **A second shore with the same name can lose an unrelated file.** Each shore saves one file first, and
  launches a ship. One's is `menu`, and the other's is `wages`. The first's ship saves `menu`, and replays to
  the second. That overwrites `wages`, with no conflict or error. A restart under the same name could do this.
- **A conflict over a name brings the whole file.** If both sides rename an unchanged file of 1 MB, to
  different names, the reply has 1,001,201 bytes, though the ship has those bytes.
