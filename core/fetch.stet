// The ship's side of fetching the shore's tree. The shore's answer is one frame, which has an
// update.

import ./baseline { Baseline }
import ./inbox { Frames, Inbox, stream_of }
import ./kinds { fetch_stream }
import ./packet { LinkError, Packet }
import ./states { States, assemble, describe }
import ./tree { is_tree }
import ./update { read_update }
import ./volume { Volume }

internal type Fetch { inbox: Inbox = Inbox.new() }

// Whether all that has arrived is the start of the answer that has this update.
internal spec fn Fetch.is_reading(self, update: List<u8>) -> Bool {
  @inbox.is_reading(Frames { list: [update] })
}

internal spec fn brings_part_of(reply: Packet, update: List<u8>) -> Bool {
  reply.is_part_of(stream_of(Frames { list: [update] }))
}

// Whether a volume has just the nodes that an update gives.
internal spec fn is_given_by(volume: Volume, update: List<u8>, baseline: Baseline) -> Bool {
  update.size <= 1 << 48 and decoded(update, baseline) is some(nodes) and describe(nodes, volume)
}

internal fn Fetch.new() -> Fetch {
  claim every update: List<u8> { result.is_reading(update) }

  Fetch {}
}

// How much of the shore's answer has arrived.
internal fn Fetch.received(self) -> Size { @inbox.received() }

// Takes one of the shore's replies, and returns its tree once that has all arrived. If that's
// refused, here or by the caller, the fetch starts again.
internal fn Fetch.receive(edit self, reply: Packet, baseline: Baseline) -> Volume? fails LinkError {
  claim never fails :damaged
  claim if succeeds and result is some(tree) { is_tree(tree) }
  claim every update: List<u8> {
    if (old self).is_reading(update) and brings_part_of(reply, update) {
      @is_reading(update)
        and if succeeds and result is some(tree) {
          is_given_by(tree, update, baseline)
        } else {
          true
        }
    }
  }

  if reply.header.received != fetch_stream.size or reply.payload.is_empty() { fail :malformed }
  @inbox.accept(reply.header.offset, reply.payload)
  frame = try @inbox.next_frame()
  nodes = decoded(frame, baseline)
  @inbox = Inbox.new()
  assemble(nodes else fail :malformed) else fail :malformed
}

fn decoded(update: [u8], baseline: Baseline) -> States? {
  read_update(update, baseline) catch _ { none }
}
