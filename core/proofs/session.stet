// Why each frame that comes out has the next of a voyage's changes.

part of session

// Whether a frame has the change that follows a voyage's first few, or else marks their end.
spec fn is_next(voyage: Voyage, done: Int, frame: [u8]) -> Bool {
  change = voyage.changes.get(done) else return frame.is_empty() and done == voyage.changes.size
  frame == change_bytes(change)
    and identical(voyage.changes[done..], [change] + voyage.changes[done + 1..])
}
