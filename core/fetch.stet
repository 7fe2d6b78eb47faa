// The ship's side of fetching the shore's tree.
//
// The ship asks by sending a batch with no changes, which a replay never does. In place of that
// batch's reports, the shore answers with one frame, which has an update.

import ./baseline { Baseline }
import ./inbox { Inbox }
import ./packet { LinkError, Packet }
import ./states { assemble }
import ./tree { is_tree }
import ./update { read_update }
import ./volume { Volume }

// The stream of a batch with no changes.
internal const request: List<u8> = [0]

internal type Fetch { inbox: Inbox = Inbox.new() }

internal fn Fetch.new() -> Fetch { Fetch {} }

// How much of the shore's answer has arrived.
internal fn Fetch.received(self) -> Size { @inbox.received() }

// Takes one of the shore's replies, and returns its tree once that has all arrived. If that's
// refused, here or by the caller, the fetch starts again.
internal fn Fetch.receive(edit self, reply: Packet, baseline: Baseline) -> Volume? fails LinkError {
  claim never fails :damaged
  claim if succeeds and result is some(tree) { is_tree(tree) }

  if reply.header.received != request.size or reply.payload.is_empty() { fail :malformed }
  @inbox.accept(reply.header.offset, reply.payload)
  frame = try @inbox.next_frame()
  tree = assemble(read_update(frame, baseline)) catch _ { none }
  @inbox = Inbox.new()
  tree else fail :malformed
}
