// What travels over the link. The ship sends a stream of changes for each batch, and the shore
// answers with a stream of conflicts, or with its tree if there were no changes. A packet in either
// direction is five varints, then a part of its sender's stream, and then a CRC-32C.

import crc
import cursor
import ./wire { Malformed, get_size, put_size, size_bytes }

// The largest header and the checksum take 49 bytes, so this always leaves room for some data.
const min_packet_size = 64
pub type PacketSize = Int where min_packet_size <= it <= 1 << 56

const checksum_size = 4

pub type LinkError =
  // The packet was damaged, or is meant for another volume or ship. Nothing was changed.
  | damaged
  // Its checksum is right, but no ship or shore would send it.
  | malformed

LinkError is Shown {
  fn text(self) -> Text {
    match self {
      :damaged => "the packet is damaged, or is meant for another volume or ship"
      :malformed => "the other end isn't following the protocol"
    }
  }
}

internal type Sender = ship | shore

internal data Header {
  ship: Size,
  batch: Size,
  // How much of the other end's stream the sender has.
  received: Size,
  // Where this packet's payload belongs in the sender's stream.
  offset: Size,
  // The most bytes that this packet, or its reply, may have.
  limit: PacketSize,
}

internal data Packet { header: Header, payload: [u8] }

internal spec fn Packet.is_part_of(self, stream: [u8]) -> Bool {
  appears_at(stream, @payload, @header.offset)
}

// Returns a packet with as much of `stream`, from the header's offset on, as fits.
internal fn write_packet(volume: Str, sender: Sender, header: Header, stream: [u8]) -> List<u8> {
  require header.offset <= stream.size
  claim read_packet(volume, sender, result) returns packet
    and packet.header == header
    and packet.is_part_of(stream)

  var out = List<u8>()
  put_header(edit out, header)
  out.extend(stream[header.offset..].first_items(header.limit - out.size - checksum_size))
  out.put_le32(checksum(volume, sender, out))
  out
}

// Whether a packet ends with the checksum of the rest of it.
internal spec fn is_intact(volume: Str, sender: Sender, bytes: [u8]) -> Bool {
  bytes.size >= 4
    and bytes.le32(bytes.size - 4) == checksum(volume, sender, bytes[..bytes.size - 4])
}

internal fn read_packet(volume: Str, sender: Sender, bytes: [u8]) -> Packet fails LinkError {
  from bytes
  claim never panics
  claim (fails :damaged) == not is_intact(volume, sender, bytes)
  claim every sent: Header {
    if is_intact(volume, sender, bytes)
        and bytes[..bytes.size - 4].starts_with(header_bytes(sent)) {
      succeeds
        and result.header == sent
        and bytes[..bytes.size - 4] == header_bytes(sent) + result.payload
    }
  }

  sum = bytes.le32(bytes.size - checksum_size) else fail :damaged
  body = bytes[..bytes.size - checksum_size]
  if sum != checksum(volume, sender, body) { fail :damaged }
  var input = cursor.new(body)
  header = get_header(edit input) catch _ { fail :malformed }
  Packet { header, payload: input.rest }
}

spec fn header_bytes(header: Header) -> List<u8> {
  size_bytes(header.ship)
    + size_bytes(header.batch)
    + size_bytes(header.received)
    + size_bytes(header.offset)
    + size_bytes(header.limit)
}

fn put_header(edit out: List<u8>, header: Header) {
  claim out == old out + header_bytes(header)

  for n in [header.ship, header.batch, header.received, header.offset, header.limit] {
    put_size(edit out, n)
  }
}

fn get_header(edit input: cursor.Cursor) -> Header fails Malformed {
  claim every sent: Header {
    if (old input.rest).starts_with(header_bytes(sent)) {
      succeeds and result == sent and old input.rest == header_bytes(sent) + input.rest
    }
  }

  Header {
    ship: get_size(edit input),
    batch: get_size(edit input),
    received: get_size(edit input),
    offset: get_size(edit input),
    limit: PacketSize.of(get_size(edit input)) else fail Malformed {},
  }
}

// It covers the volume's name and the direction, which catches a misrouted packet at no cost in
// size.
fn checksum(volume: Str, sender: Sender, body: [u8]) -> u32 {
  crc.crc32c(crc.crc32c(if sender is :ship { 0 } else { 1 }, volume), body)
}
