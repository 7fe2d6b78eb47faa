# Notes

## Open questions about the spec
None.

## Rules that must always hold
1. If nobody changed anything ashore, the shore ends up with exactly the tree that replaying every
   one of my operations would have given.
2. Nobody's work is lost. A replay never overwrites or removes what was changed ashore, and a change
   of mine that's held back comes back to me with both versions.
3. A conflict holds back only the operations that depend on it. That leaves out a tangle of folder
   moves whose search gives up.
4. If we both edited a document, I get a conflict with both versions, even when my editor keeps a
   backup. That leaves out a side that made the same move and left the name vacant, a name that's
   only reused in a later replay, and a document that was renamed as well as saved in a new file.
5. However often the link breaks, no operation is applied twice, and none is skipped.
6. I don't pay to send what no longer matters: overwritten bytes, or files that I made and removed.
   That leaves out what's in a replay that has begun.
7. Whatever arrives over the link, the shore's volume stays a tree, and a damaged packet changes nothing.
8. What I write after moving a file never reaches the shore's copy while that move is held, and it
   comes back to me in a conflict. Only the file's own move counts, and not its folder's.
9. If we do nothing at sea during a catch-up, we end with exactly the tree that the shore had at one
   moment, whatever the link did.
10. A catch-up never loses or undoes our unsent work, and never lets that work overwrite a shore change
    that we hadn't seen. For this and rule 4, we've seen a change once the ship's volume shows it.
11. The ship's volume stays a tree, whatever arrives.
12. A copy has exactly the bytes that its original had when I copied it, whatever I do to the original
    afterwards.
13. Copying a file that the shore already has costs a few bytes, however large it is. That leaves out
    a copy of what only a refresh brought, and the limits under "Copies" below.
14. A file that I wrote during a fetch can't be renamed over a change that the same catch-up brought,
    until I save it again or catch up or refresh again.
15. Adding or removing a line of a large table costs about that line, however alike the lines are. That
    leaves out what may be sent whole, under "Copies" and "Catching up" below.
16. A large file doesn't add its own time again for each of many small files or plain copies, in a replay
    or a catch-up. That leaves out a copy whose bytes cross the link, and a check of the file's table of
    pages, which takes a few milliseconds for each copy of 250 MB.

## Other rules
- Both ends live in memory, and nothing survives a restart. An "interrupted replay" means a link that
  loses, repeats, delays or damages packets, for any length of time.
- The shore's changes only travel over the link in a catch-up. A refresh copies the shore's volume
  directly, once the ship's log is empty and no catch-up is under way.
- Paths use `/`. Extra slashes mean nothing, `.` and `..` are refused, and names are compared exactly.
- A rename may replace a file with a file, and nothing else. Only an empty folder can be removed.
- A file can have up to 2^56 bytes. A gap reads as zeros, and takes no memory or transfer.
- At sea, each written range of a file is matched by itself. So for rule 15, a program that moves a table's
  lines with many separate small writes, and leaves out the bytes between them, pays for each write.
- Conflicts are about whole files, so edits to different ranges of one file aren't merged.
- Any `write` or `resize` ashore counts as a change, even if it's later undone. Saving the same bytes
  doesn't. At sea, edits that cancel out aren't sent.
- A file's contents and its name are separate changes, and a move never waits for its edit.
- An edit depends on its file's move if any of it was made while the file had another name or folder
  than when the log began, even if that part was later overwritten. Saving the same bytes isn't an
  edit. If the file ends up back in its place, there's no move to depend on.
- If that move is held, so is the whole edit. It `waits_for` the move's path, unless the shore has
  edited or removed the file or given its name to another, which is then its reason.
- A move that the shore has made too counts as done, so its edit goes in. That's so even if the move
  comes back as a conflict, because the file that it was to replace has changed.
- After a file's move is held, its edits in later replays are held as `moved`, with both versions, unless
  the shore has the file where the ship has it, or where the ship had it all through that edit. That lasts
  until a refresh or a catch-up, or until a later move of the file goes in. One that depends on a move in
  its own replay waits for that instead.
- An edit that builds on a held edit stays held, even once the shore has the file under the ship's name.
  It says that the shore's file has changed, since the shore lacks the bytes that it builds on.
- A file that's renamed and then replaced counts as a removal and a new file, with no move. It's removed
  ashore even if its successor is held.
- Any other edit follows a file that was renamed ashore, unless something else has taken its old name.
  Even then it does, if the ship made the same move.
- A file's move is a *backup* if, in the same replay, something else of the ship's ends up with its old
  name. That means the same name in the same folder, and not in a new folder with the same path.
- A backup is held if the file's contents have changed ashore, other than by the ship's own edits. Its
  conflict says so and carries the shore's file, whatever else is in its way. What was to take the name
  is held as depending on it, even if the shore has also renamed the file and left the name vacant. Any
  other move takes the shore's edits with it, as a folder's always does.
- A document that's saved with a backup and also renamed, by either side, raises no conflict. The other
  side's edit goes into the backup.
- Moving or removing what the shore has moved elsewhere is a conflict. Renaming a folder above it isn't.
- The same move or removal on both sides is no conflict. Making the same name on both sides is one,
  even for two folders or for equal files.
- Removing a file and giving its name to another file is one replacement, applied or held as a whole.
- If the shore has renamed a file and given its name to another, a held edit or replacement carries
  that other file, even if the renamed one was edited too.
- If several of a ship's moves close a loop with the shore's, the last one sent is held first. Any group
  of the held changes that can still go together is then applied. The search for one gives up after
  4,096 tries for a move, so that one ship can't stall the shore. Each move that stays held comes back
  as a conflict.
- The first `next_packet` seals the log, even if the link is down, and what it seals isn't trimmed. A
  file that's removed after that is still sent in full, and then removed.
- During an interrupted replay the shore shows the changes so far, but never part of a file's edit.
  An edit that depends on a move shows together with it. A backup and what takes its name only show
  when the replay ends.
- For now, a conflict carries the shore's whole file, even if it was only renamed. A file is sent once
  in a replay, however many conflicts carry it.
- Until a refresh or a catch-up, the ship keeps its own version of what was held. Later work that builds
  on that is held too, with a reason of its own, since `waits_for` only names changes of the same batch.
- A change or a conflict that can't be read, though its checksum is right, stops that ship's replay
  for good, rather than being skipped.
- A reply that the ship's own shore couldn't have sent is refused as malformed, and the ship keeps its
  batch. `replay` fails in the same way if it makes no progress.

### Copies
- A copy is a save of the first file's present bytes under the second path, and conflicts just as that
  save would. Nothing that happens to the original, at either end, holds it back. Gaps stay gaps.
- It's refused if the first path isn't a file, or wherever the save would be. If the second file has
  those bytes already, nothing changes and nothing is logged.
- For a copy made at sea, I don't pay again for bytes that the shore has, even if I then edit, move, copy
  or remove either file. A save at sea that keeps a backup only sends what's new since the file that had
  its name, with the two exceptions below.
- A backup save may be sent whole if only a refresh brought the document and the shore has changed it since.
- For now, it may also be sent whole if only a refresh brought the document, and I first saved that through
  a temporary file in the same replay.
- If the shore remembers other bytes than the ship for a file that's borrowed, it refuses the change as
  malformed. That stops the ship's replay for good, as a change that can't be read does.
- New bytes may be sent once for each file that has them, and a copy of what only a refresh brought may
  be sent whole.
- Before it borrows what only a refresh brought, the ship asks whether the shore still has that version,
  if that could save over about 150 bytes. Only a copy or a backup save ever pays for the question. The
  log is still sealed by the first `next_packet`.
- A file is sent as a patch of one other file: its original, one that had its name in this log or the one
  before, or what the shore has in place of those. Equal bytes in an unrelated file aren't looked for. If
  a file that's saved whole has had more than eight such files, the first four and the last four are tried.
- In the backlog, a copy counts as an entry, with the bytes that its original had in the log.
- Until its log is sealed, the ship remembers each name that a file of the shore's, or a copy, has left.

### Catching up
- A catch-up first finishes any replay that's under way, and then replays the log once. What's logged
  after that log is sealed counts as work done during the fetch. Asking again meanwhile changes nothing.
- It fetches the shore's tree as it stood when the first request for it arrived, and shows it all at the
  end. It replaces the ship's side of what was held, ends the holds on later edits, and keeps conflicts.
- What was made, edited, moved or removed during the fetch stays as the ship has it, and follows a folder
  above it that the shore moved. Work that has canceled out, or saved the same bytes, doesn't count.
- The shore's change to such a file or folder is put off. So is one that needs a name that the ship has
  taken or a folder that it has removed, removes a folder that holds its work, or would put a folder
  inside itself, and whatever depends on one that's put off. Everything else goes in.
- A name that the ship only vacated during the fetch, or a folder that it only emptied then, isn't free
  for the shore's changes until the next catch-up.
- A move or a removal that both sides made isn't listed as put off.
- A file is put off as a whole, name and bytes, and any hold on its later edits lasts. A replacement is
  put off as a whole too, so the ship keeps a file until its successor can go in.
- Undoing the ship's side of what was held counts as a change of the shore's, and can be put off.
- If several of the shore's moves close a loop with the ship's, one is put off first. Any group that can
  still go in then does, by a replay's search and within its limit.
- For rule 14, any `save`, `write`, `resize` or `copy` onto a file writes it, even if it changes no byte.
  Renaming the file doesn't end the refusal, and nor does saving the one that it was to replace.
- A file that the catch-up made or gave other bytes is protected wherever I then move it, and one that it
  only moved is protected under that name. A folder's move only counts for a file whose path another had.
- The list of what was put off has each path once. It only changes when a catch-up ends.
- I don't pay for unchanged files or bytes, a moved file's bytes, gaps, what was overwritten or made and
  removed ashore, our own work, a file that a conflict has brought, or what an earlier catch-up put off.
  A copy or a backup save that was made ashore may be sent whole, and what a refresh brought may be sent
  again. So may a conflict's file, if conflicts brought over 127 under one path and the shore has them all.
- What the shore keeps for a ship doesn't grow with each save of the same file, with one exception for now.
  If a replay falls between saving a temporary file and renaming it, and the shore then replaces that file
  and the ship refreshes, both ends keep one more file until the next catch-up.
- If what was fetched can't be read or isn't a tree, its last reply is refused as malformed. The ship's
  files stay as they are, and it fetches again from the start.
