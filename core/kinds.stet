// The three kinds of batch that a ship sends, one at a time.
//
// They're all a stream of changes, and the link has no mark for which is which. So this module also
// says how the ship writes each, and how the shore knows it.

import ./change { Change, Seen }
import ./patch { Patch }

internal type BatchKind =
  // The changes that a sealed log has left. Each one that's held comes back as a conflict.
  | replay
  // They go before a replay that would borrow files which the baseline lacks. A question is an edit
  // that changes nothing, not even the version. If the shore still has that version, it goes in,
  // and so adds the file to the baseline at both ends. If it's held, that's just a no, which brings
  // no file and is no conflict.
  | questions
  // It has no changes, which a replay never does. In place of reports, the shore answers with how
  // its tree differs from the baseline.
  | fetch

// All that a fetch sends, which is the empty frame that ends any batch.
internal const fetch_stream: List<u8> = [0]

// Returns the question for a file of this size.
internal fn question_about(file: Seen, size: Size) -> Change {
  :rewrite(file, none, none, file.version, Patch { kept: size, size, pieces: [] })
}

// Returns the kind of batch that a ship sends a change in. A forged batch may mix the two, so the
// shore asks this of each change.
internal fn BatchKind.of(change: Change) -> BatchKind {
  if change is :rewrite(file, _, _, version, _) and version == file.version {
    :questions
  } else {
    :replay
  }
}

// Returns the kind of a batch that has seemed to be of this one, now that its stream has ended.
internal fn BatchKind.once_ended(self, stream_size: Size) -> BatchKind {
  if stream_size == fetch_stream.size { :fetch } else { self }
}
