const header = Header { ship: 1, batch: 2, received: 3, offset: 1, limit: 64 }

test "a packet reads back, and keeps to its limit" (fields: Header, offset: u8, extra: u8) {
  stream = List.filled_by(Int(offset) + Int(extra), i => u8.wrap(i))
  sent = Header { ..fields, offset }
  bytes = write_packet("office", :ship, sent, stream)
  packet = read_packet("office", :ship, bytes)
  expect bytes.size <= sent.limit and packet.header == sent
  expect stream[offset..].starts_with(packet.payload)
  expect packet.payload.size == extra or bytes.size == sent.limit
}

test "the largest header leaves room for data" {
  most = 1 << 56
  sent = Header { ship: most, batch: most, received: most, offset: 0, limit: min_packet_size }
  bytes = write_packet("office", :ship, sent, List.filled(99, u8(7)))
  expect read_packet("office", :ship, bytes).payload.size == 31
}

test "a flipped bit or a lost tail is noticed" {
  bytes = write_packet("office", :ship, header, "soup")
  for bit in 0..8 * bytes.size {
    var flipped = copy bytes
    flipped[bit / 8] ^= u8(1) << (bit % 8)
    expect read_packet("office", :ship, flipped) fails :damaged
    expect read_packet("office", :ship, bytes[..bit / 8]) fails :damaged
  }
}

test "a packet for another volume, or an echo of one's own, is refused" {
  bytes = write_packet("office", :ship, header, "soup")
  expect read_packet("galley", :ship, bytes) fails :damaged
  expect read_packet("office", :shore, bytes) fails :damaged
}
