// Laws about several calls. This file is only here for its proofs, and users can't import it.

import ./diff { are_alike }
import ./inbox { Inbox }
import ./packet { PacketSize, read_packet }
import ./ship { Ship }
import ./shore { Shore }

// The ship sends a packet, any packet that it has ever sent arrives, or it gets any reply at all.
internal type Weather = send(PacketSize) | arrive(Size) | reply(List<u8>)

// If the shore is as it was when the ship's log began, then once it has finished the batch it has
// the ship's tree, whatever the link did in between.
internal fn replay_in_any_weather(edit ship: Ship, edit shore: Shore, weather: [Weather]) {
  proved require ship.home == shore.name
    and ship.is_about_to_seal()
    and shore.has_finished(ship.number, ship.batches)
  proved require are_alike(shore.volume, ship.log.base)
  claim ship.volume.only_differs_in_versions(old ship.volume)
  claim if shore.has_finished(ship.number, old ship.batches + 1) {
    are_alike(shore.volume, ship.volume)
  }

  var sent: List<List<u8>> = [ship.next_packet() else return]
  if ship.batch is none { return }  // It's catching up, with nothing to replay first.
  spec sealed = ship
  spec batch = ship.batch else never
  for event in weather {
    invariant identical(ship.volume, sealed.volume)
      and (ship.batch is none or ship.batch?.stream == batch.stream)
    invariant shore.is_replaying(ship.number, ship.batches, batch.voyage)
    invariant every bytes in sent {
      read_packet(ship.home, :ship, bytes) returns packet
        and packet.header.ship == ship.number
        and packet.header.batch == ship.batches
        and packet.is_part_of(batch.stream)
    }

    match event {
      :send(limit) => if ship.batch is not none and ship.next_packet(limit) is some(bytes) {
        sent.push(bytes)
      }
      :arrive(number) => if sent.get(number) is some(bytes) {
        _ = shore.receive(bytes) catch _ {}
      }
      :reply(bytes) => ship.receive(bytes) catch _ {}
    }
  }
}

// The link delivers some part of the stream, or the receiver asks for a frame.
internal type Event = deliver(offset: Size, size: Size) | ask

// A frame that was handed out, and where in the stream it ended.
internal data Taken { bytes: List<u8>, end: Size }

// Whichever parts of a stream arrive, in whatever order and however often, each frame that comes
// out is a part of that stream, and lies wholly after every frame before it.
internal fn receive_in_any_order(stream: [u8], events: [Event]) -> List<Taken> {
  claim are_apart_and_intact(result, stream)

  var inbox = Inbox.new(), taken = List<Taken>()
  for event in events {
    invariant inbox.follows(stream)
    invariant every frame in taken { frame.end <= inbox.position() }

    match event {
      :deliver(offset, size) => if offset + size <= stream.size {
        inbox.accept(offset, stream[offset..offset + size])
      }
      :ask => if inbox.next_frame() is some(frame) {
        bytes = copy frame
        taken.push(Taken { bytes, end: inbox.position() })
      }
    }
  }

  taken
}

spec fn are_apart_and_intact(taken: [Taken], stream: [u8]) -> Bool {
  every i, frame in taken {
    frame.bytes.size <= frame.end <= stream.size
      and frame.bytes == stream[frame.end - frame.bytes.size..frame.end]
      and every j in 0..i { taken[j].end < frame.end - frame.bytes.size }
  }
}
