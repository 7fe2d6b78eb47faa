// Laws about several calls. This file is only here for its proofs, and users can't import it.

import ./batch { Batch }
import ./diff { are_alike }
import ./inbox { Inbox }
import ./packet { PacketSize, read_packet }
import ./ship { Ship }
import ./shore { Shore }

// The ship sends a packet, any packet that it has ever sent arrives, or it gets any reply at all.
internal type Weather = send(PacketSize) | arrive(Size) | reply(List<u8>)

// If the shore is as it was when the ship's log began, then once it has finished the batch it has
// the ship's tree, whatever the link did in between. The batch is returned. The shore needn't
// remember the bytes that it borrows, so long as any others have another checksum. If it only asks
// questions, the shore is still as it was, and the law holds again for the batch that follows,
// which asks none.
internal fn replay_in_any_weather(
  edit ship: Ship,
  edit shore: Shore,
  weather: [Weather],
) -> Batch? {
  proved require ship.home == shore.name
    and (ship.is_about_to_seal() or ship.is_about_to_resume())
    and shore.has_finished(ship.number, ship.batches)
  proved require are_alike(
    shore.volume,
    if ship.sealed is some(it) { it.log.base } else { ship.log.base },
  )
  claim ship.volume.only_differs_in_versions(old ship.volume)
  claim if result is some(it) { (old ship.baseline).backs_all(it.voyage.changes) }
  claim ship.sealed is none or old ship.sealed is none
  claim if shore.has_finished(ship.number, old ship.batches + 1)
      and (if result is some(it) { (old shore).can_check(ship.number, it.voyage) } else { true }) {
    if ship.sealed is some(waiting) {
      are_alike(shore.volume, waiting.log.base) and identical(waiting.volume, ship.volume)
    } else {
      are_alike(shore.volume, if old ship.sealed is some(it) { it.volume } else { ship.volume })
    }
  }

  var sent: List<List<u8>> = [try ship.next_packet()]
  batch = copy (ship.batch else return none)  // It's catching up, with nothing to replay first.
  spec started = ship
  spec is_checked = shore.can_check(ship.number, batch.voyage)
  for event in weather {
    invariant identical(ship.volume, started.volume)
      and identical(ship.sealed, started.sealed)
      and (ship.batch is none or ship.batch?.stream == batch.stream)
    invariant if is_checked { shore.is_replaying(ship.number, ship.batches, batch.voyage) }
    invariant every bytes in sent {
      read_packet(ship.home, :ship, bytes) returns packet
        and packet.header.ship == ship.number
        and packet.header.batch == ship.batches
        and packet.is_part_of(batch.stream)
    }

    match event {
      :send(limit) => if ship.batch is not none and ship.next_packet(limit) is some(bytes) {
        sent.push(bytes)
      }
      :arrive(number) => if sent.get(number) is some(bytes) {
        _ = shore.receive(bytes) catch _ {}
      }
      :reply(bytes) => ship.receive(bytes) catch _ {}
    }
  }

  batch
}

// The link delivers some part of the stream, or the receiver asks for a frame.
internal type Event = deliver(offset: Size, size: Size) | ask

// A frame that was handed out, and where in the stream it ended.
internal data Taken { bytes: List<u8>, end: Size }

// Whichever parts of a stream arrive, in whatever order and however often, each frame that comes
// out is a part of that stream, and lies wholly after every frame before it.
//
// `Shore.receive` only claims that of the shore, and of a stream that `put_frame` wrote. This holds
// for any inbox and any bytes, even if a frame's size is padded or the stream ends in nonsense.
internal fn receive_in_any_order(stream: [u8], events: [Event]) -> List<Taken> {
  claim are_apart_and_intact(result, stream)

  var inbox = Inbox.new(), taken = List<Taken>()
  for event in events {
    invariant inbox.follows(stream)
    invariant every frame in taken { frame.end <= inbox.position() }

    match event {
      :deliver(offset, size) => if offset + size <= stream.size {
        inbox.accept(offset, stream[offset..offset + size])
      }
      :ask => if inbox.next_frame() is some(frame) {
        bytes = copy frame
        taken.push(Taken { bytes, end: inbox.position() })
      }
    }
  }

  taken
}

spec fn are_apart_and_intact(taken: [Taken], stream: [u8]) -> Bool {
  every i, frame in taken {
    frame.bytes.size <= frame.end <= stream.size
      and frame.bytes == stream[frame.end - frame.bytes.size..frame.end]
      and every j in 0..i { taken[j].end < frame.end - frame.bytes.size }
  }
}
