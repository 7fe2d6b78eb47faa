// Laws about several calls. This file is only here for its proofs, and users can't import it.

import ./inbox { Inbox }

// The link delivers some part of the stream, or the receiver asks for a frame.
internal type Event = deliver(offset: Size, size: Size) | ask

// A frame that was handed out, and where in the stream it ended.
internal data Taken { bytes: List<u8>, end: Size }

// Whichever parts of a stream arrive, in whatever order and however often, each frame that comes
// out is a part of that stream, and lies wholly after every frame before it.
internal fn receive_in_any_order(stream: [u8], events: [Event]) -> List<Taken> {
  claim are_apart_and_intact(result, stream)

  var inbox = Inbox.new(), taken = List<Taken>()
  for event in events {
    invariant inbox.follows(stream)
    invariant every frame in taken { frame.end <= inbox.position() }

    match event {
      :deliver(offset, size) => if offset + size <= stream.size {
        inbox.accept(offset, stream[offset..offset + size])
      }
      :ask => if inbox.next_frame() is some(frame) {
        bytes = copy frame
        taken.push(Taken { bytes, end: inbox.position() })
      }
    }
  }

  taken
}

spec fn are_apart_and_intact(taken: [Taken], stream: [u8]) -> Bool {
  every i, frame in taken {
    frame.bytes.size <= frame.end <= stream.size
      and frame.bytes == stream[frame.end - frame.bytes.size..frame.end]
      and every j in 0..i { taken[j].end < frame.end - frame.bytes.size }
  }
}
