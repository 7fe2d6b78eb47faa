# Notes

## Open questions about the spec
None.

## Rules that must always hold
"The limits" are those in README.md, which also explains the words.

1. If nobody changed anything ashore, the shore ends up with exactly the tree that replaying every
   one of my operations would have given.
2. Nobody's work is lost. A replay never overwrites or removes what was changed ashore, and a change of
   mine that's held comes back with both versions. So if we both edited a document, I get a conflict,
   even when my editor keeps a backup. That leaves out a side that made the same move and left the name
   vacant, a name that's only reused in a later replay, and a document that was renamed as well as saved
   in a new file.
3. A conflict holds back only the operations that depend on it. That leaves out a tangle of folder
   moves whose search gives up.
4. However often the link breaks, no operation is applied twice, and none is skipped.
5. Whatever arrives over the link, both volumes stay trees, and a damaged packet changes nothing.
6. What I write after moving a file never reaches the shore's copy while that move is held, and it
   comes back to me in a conflict. Only the file's own move counts, and not its folder's.
7. If we do nothing at sea during a catch-up, we end with exactly the tree that the shore had at one
   moment, whatever the link did.
8. A catch-up never loses or undoes our unsent work, and never lets that work overwrite a shore change
   that we hadn't seen. For this and rule 2, we've seen a change once the ship's volume shows it. Even
   then, a file that I wrote during the fetch can't be renamed over a change that the same catch-up
   brought, until I save it again or catch up or refresh again.
9. A copy has exactly the bytes that its original had when I copied it, whatever I do to the original
   afterwards.
10. I only pay to send what's new, apart from what the limits say costs more bytes. Overwritten bytes
    and files that I made and removed cost nothing. A copy of a file that the shore has costs a few
    bytes, however large it is. A line of a large table costs about that line, however alike the lines are.
11. A large file doesn't add its own time again for each of many small files or plain copies, in a replay
    or a catch-up. That leaves out a copy whose bytes cross the link, and a check of the file's table of
    pages.

## Other rules
### Files
- Paths use `/`. Extra slashes mean nothing, `.` and `..` are refused, and names are compared exactly.
- A rename may replace a file with a file, and nothing else. Only an empty folder can be removed.
- A copy is a save of the first file's present bytes under the second path, and gaps stay gaps. It's
  refused if the first path isn't a file, or wherever that save would be. Nothing that happens to the
  original holds it back. In the backlog it's an entry, with the bytes that its original had in the log.
- Saving or copying the bytes that a file already has is no edit, and nor is writing no bytes. Any other
  `write` or `resize` ashore is one, even if it's later undone. At sea, work that cancels out isn't sent,
  and puts nothing off.

### What conflicts
- A file's contents and its name are separate changes, and a move never waits for its edit.
- Moving or removing what the shore has moved elsewhere is a conflict. Renaming a folder above it isn't.
- The same move or removal on both sides is no conflict, and isn't listed as put off. Making the same name
  on both sides is a conflict, even for equal files.
- Removing a file and giving its name to another file is one replacement. It's applied, held or put off as
  a whole.
- An edit that isn't tied follows a file that was renamed ashore, unless something else has taken its old
  name. Even then it does, if the ship made the same move.
- If the shore has renamed a file and given its name to another, a held edit or replacement carries
  that other file, even if the renamed one was edited too.
- A file's move is a backup if, in the same replay, something else of the ship's ends up with its old
  name. That means the same name in the same folder, and not in a new folder with the same path.
- A backup is held if the file's contents have changed ashore, other than by the ship's own edits. Its
  conflict says so and carries the shore's file, whatever else is in its way. Any other move takes the
  shore's edits with it.
- If several of a ship's moves close a loop with the shore's, the last one sent is held first. In a
  catch-up, one of the shore's is put off first. Any group that can still go together then does.
- Until a refresh or a catch-up, the ship keeps its own version of what was held. Later work that builds
  on that is held with a reason of its own, since `waits_for` only names changes of the same batch. An
  edit says that the shore's file has changed, since the shore lacks the bytes that it builds on.

### Tied edits
- An edit is tied if any of it was made while the file had another name or folder than when the log began,
  even if that part was later overwritten. It isn't if the file ends up back in its place.
- If that move is held, so is the whole edit. It `waits_for` the move's path, unless the shore has
  edited or removed the file or given its name to another, which is then its reason.
- A move that the shore has made too counts as done, so its edit goes in. That's so even if the move
  comes back as a conflict, because the file that it was to replace has changed.
- An edit that's tied to an earlier replay's move is held as `moved`, with both versions, unless the shore
  has the file where the ship has it, or where the ship had it all through that edit. That hold ends if a
  later move of the file goes in, and lasts through a catch-up that puts the file off. An edit that
  depends on a move in its own replay waits for that instead.

### The link
- During an interrupted replay the shore shows the changes so far, but never part of a file's edit.
  An edit that depends on a move shows together with it. A backup and what takes its name only show
  when the replay ends.
- A reply that the ship's own shore couldn't have sent is refused as malformed, and the ship keeps its
  batch. `replay` fails in the same way if it makes no progress.
- If what was fetched can't be read or isn't a tree, its last reply is refused as malformed. The ship's
  files stay as they are, and it fetches again from the start.

### Catching up
- A catch-up first finishes any replay that's under way, and then replays the log once. What's logged
  after that replay's first packet counts as work done during the fetch.
- That work follows a folder above it that the shore moved.
- It leaves no room for a change that needs a name that the ship has taken or a folder that it has removed,
  removes a folder that holds its work, or would put a folder inside itself. A name that the ship only
  vacated during the fetch, or a folder that it only emptied then, isn't free until the next catch-up.
- Undoing the ship's side of what was held counts as a change of the shore's, and can be put off.
- The list of what was put off has each path once. It only changes when a catch-up ends.
- For rule 8, any `save`, `write`, `resize` or `copy` onto a file writes it, even if it changes no byte.
  A replay doesn't end the refusal, and nor does renaming the file or saving the one that it was to replace.
- A file that the catch-up made or gave other bytes is protected wherever I then move it, and one that it
  only moved is protected under that name. A folder's move only counts for a file whose path another had.

### What's sent and kept
- At sea, a file is sent as a patch of one other file: its original, one that had its name in this log or
  the one before, or what the shore has in place of those. If a file that's saved whole has had more than
  eight such files, the first four and the last four are tried.
- The ship only asks to borrow for a copy or a backup save, and only if that could save over about 150
  bytes. The question counts as the replay's first packet.
- A replay brings each of the shore's files once, however many conflicts carry it.
- A catch-up doesn't send a moved file's bytes, our own work, a file that a conflict has brought, or what
  an earlier catch-up put off, apart from the limits.
- What the shore keeps for a ship doesn't grow with each save of the same file, apart from the limits.
- Until a replay begins, the ship remembers each name that a file of the shore's, or a copy, has left.
