// Why the next frame that an inbox finds is the next one that was sent.

part of inbox

proof fn next_is_in_line(inbox: Inbox, frames: Frames) {
  require inbox.is_reading(frames)

  spec rest = inbox.bytes[inbox.used..]
  claim inbox.is_drained()
    or (frames.list.get(inbox.handed_out.size) is some(next)
      and framed(next).is_prefix_of(rest)
      and leb128.end(rest, 0) == leb128.encoding(next.size).size
      and leb128.first(rest) == next.size)

  count = inbox.handed_out.size
  if inbox.is_drained() { return }
  prove count < frames.list.size
  next = frames.list[count]
  later = framed(next) + joined(frames.list[count + 1..])
  prove frames.list == inbox.handed_out + [next] + frames.list[count + 1..]
  prove stream_of(frames) == joined(inbox.handed_out) + later
  prove rest.is_prefix_of(later)
  leb128.reads_back(later, u64(next.size))
  ends_alike(rest, later, 0)
  values_alike(rest, later, leb128.end(rest, 0))
}

proof fn ends_alike(part: [u8], whole: [u8], at: Int) {
  require part.is_prefix_of(whole) and leb128.end(part, at) > 0
  claim leb128.end(whole, at) == leb128.end(part, at)
}

proof fn values_alike(part: [u8], whole: [u8], size: Int) {
  require part.is_prefix_of(whole) and size <= part.size
  claim leb128.value(whole, size) == leb128.value(part, size)
}
