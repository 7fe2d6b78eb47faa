// Puts a stream of frames back together from packets that may be lost, repeated or late.
//
// A packet says where its bytes belong in the stream, and only bytes that extend the stream are
// kept. So each frame comes out once, and that's why a resumed replay applies nothing twice.

part proofs/inbox

import cursor
import leb128

// `bytes` is the stream from `start` on. The first `used` of them have been handed out.
internal type Inbox {
  start: Size = 0,
  bytes: List<u8> = [],
  used: Size = 0,
  internal readonly handed_out: ProofOnly<List<List<u8>>> = proof_only([]),
} where used <= bytes.size

internal fn Inbox.new() -> Inbox { Inbox {} }

// How much of the stream has arrived.
internal fn Inbox.received(self) -> Size { @start + @bytes.size }

internal spec fn Inbox.has_received(self, size: Int) -> Bool { size <= @start + @bytes.size }

// How much of the stream has been handed out.
internal fn Inbox.position(self) -> Size { @start + @used }

// Whether what the inbox holds is the right part of `stream`.
internal spec fn Inbox.follows(self, stream: [u8]) -> Bool {
  @start + @bytes.size <= stream.size and @bytes == stream[@start..@start + @bytes.size]
}

// All of a stream's frames, as its sender wrote them.
internal spec data Frames { list: List<List<u8>> }

// The stream that `put_frame` makes of some frames.
internal spec fn stream_of(frames: Frames) -> [u8] { joined(frames.list) }

spec fn joined(list: [List<u8>]) -> [u8] { list.flat_map(frame => framed(frame)) }

spec fn framed(frame: [u8]) -> List<u8> { leb128.encoding(frame.size) + frame }

// Whether the inbox has handed out the first few of these frames, and is at the start of the next.
internal spec fn Inbox.is_reading(self, frames: Frames) -> Bool {
  opaque

  @follows(stream_of(frames))
    and @handed_out.is_prefix_of(frames.list)
    and @start + @used == joined(@handed_out).size
}

// Whether every frame that has wholly arrived has been handed out.
internal spec fn Inbox.is_drained(self) -> Bool {
  rest = @bytes[@used..]
  leb128.end(rest, 0) == 0 or leb128.end(rest, 0) + Int(leb128.first(rest)) > rest.size
}

// Takes a packet's bytes, which belong at `offset`. If there's a gap before them, they're ignored.
internal fn Inbox.accept(edit self, offset: Size, payload: [u8]) {
  claim @position() == (old self).position()
  claim if offset <= (old self).received() {
    @received() == max((old self).received(), offset + payload.size)
  }

  claim if offset > (old self).received() or offset + payload.size <= (old self).received() {
    identical(self, old self)
  }

  claim every frames: Frames {
    if (old self).is_reading(frames) and appears_at(stream_of(frames), payload, offset) {
      @is_reading(frames)
    }
  }

  known = @received() - offset
  if not 0 <= known < payload.size { return }
  used = replace(edit @used, 0)
  @bytes.remove_range(0, used)
  @start += used
  @bytes.extend(payload[known..])
}

// Hands out the next frame, if all of it has arrived.
internal fn Inbox.next_frame(edit self) -> edit [u8]? {
  size = try @pass_frame()
  @bytes[@used - size..@used]
}

// Moves past the next frame, and returns its size.
fn Inbox.pass_frame(edit self) -> Size? {
  claim (result is none) == (old self).is_drained()
  claim if result is some(size) {
    size < @used - old @used and @handed_out == old @handed_out + [@bytes[@used - size..@used]]
  } else {
    identical(self, old self)
  }

  claim every frames: Frames {
    if (old self).is_reading(frames) { @is_reading(frames) }
  } by {
    next_is_in_line(old self, frames)
  }

  var input = cursor.new(@bytes[@used..])
  size = (input.length_prefixed() catch _ { return none }).size
  @used = @bytes.size - input.remaining()
  @handed_out = proof_only(@handed_out + [@bytes[@used - size..@used]])
  size
}

// Adds a frame to a stream. An empty frame marks the stream's end.
internal fn put_frame(edit stream: List<u8>, frame: [u8]) {
  claim stream == old stream + framed(frame)

  cursor.put_length_prefixed(edit stream, frame)
}
