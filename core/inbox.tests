test "every frame comes out once, whatever arrives first" (
  frames: List<List<u8>>,
  parts: List<(u8, u8)>,
) {
  var stream = List<u8>(), inbox = Inbox.new(), out = List<List<u8>>()
  for frame in frames { put_frame(edit stream, frame) }

  // The last part is the whole stream, so that everything does arrive.
  for (offset, size) in parts.map(((a, b)) => (Int(a) % (stream.size + 1), Int(b) % 9))
      + [(0, stream.size)] {
    inbox.accept(offset, stream[offset..].first_items(size))
    while inbox.next_frame() is some(frame) { out.push(copy frame) }
    expect out == frames.first_items(out.size)
  }

  expect out == frames
}

test "bytes that have been handed out aren't kept" {
  var inbox = Inbox.new()
  for n in 0..1000 {
    inbox.accept(2 * n, [1, 7])
    expect inbox.next_frame() is some([7])
  }

  expect inbox.bytes.size == 2
}
