// Puts a stream of frames back together from packets that may be lost, repeated or late.
//
// A packet says where its bytes belong in the stream, and only bytes that extend the stream are
// kept. So each frame comes out once, and that's why a resumed replay applies nothing twice.

import cursor

// `bytes` is the stream from `start` on. The first `used` of them have been handed out.
internal type Inbox { start: Size = 0, bytes: List<u8> = [], used: Size = 0 }
  where used <= bytes.size

internal fn Inbox.new() -> Inbox { Inbox {} }

// How much of the stream has arrived.
internal fn Inbox.received(self) -> Size { @start + @bytes.size }

// How much of the stream has been handed out.
internal fn Inbox.position(self) -> Size { @start + @used }

// Whether what the inbox holds is the right part of `stream`.
internal spec fn Inbox.follows(self, stream: [u8]) -> Bool {
  @start + @bytes.size <= stream.size and @bytes == stream[@start..@start + @bytes.size]
}

// Takes a packet's bytes, which belong at `offset`. If there's a gap before them, they're ignored.
internal fn Inbox.accept(edit self, offset: Size, payload: [u8]) {
  claim @position() == (old self).position()
  claim if offset <= (old self).received() {
    @received() == max((old self).received(), offset + payload.size)
  }

  known = @received() - offset
  if not 0 <= known < payload.size { return }
  used = replace(edit @used, 0)
  @bytes.remove_range(0, used)
  @start += used
  @bytes.extend(payload[known..])
}

// Hands out the next frame, if all of it has arrived.
internal fn Inbox.next_frame(edit self) -> edit [u8]? {
  var input = cursor.new(@bytes[@used..])
  size = (input.length_prefixed() catch _ { return none }).size
  end = @bytes.size - input.remaining()
  @used = end
  @bytes[end - size..end]
}

// Adds a frame to a stream. An empty frame marks the stream's end.
internal fn put_frame(edit stream: List<u8>, frame: [u8]) {
  cursor.put_length_prefixed(edit stream, frame)
}
