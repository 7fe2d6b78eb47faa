// The shore's end: the volume that everyone shares, and how far each ship's replay has got.

import ./apply
import ./baseline { Baseline }
import ./diff { Voyage, are_alike }
import ./inbox { Frames, stream_of }
import ./operation { Operation, has_copy, perform, resolve, stamps_edits }
import ./packet { Header, LinkError, Packet, is_intact, read_packet, write_packet }
import ./replay
import ./session { Session }
import ./ship { Ship }
import ./tree { is_tree }
import ./volume { PathError, Volume }

// It can't be copied, since two copies would issue the same stamps for different things.
pub unique type Shore {
  pub readonly name: Text,
  pub readonly volume: Volume,
  serial: Size = 0,
  // Each ship's latest batch, and what it knows of the volume. Ships are numbered from 1.
  sessions: List<Session> = [],
  internal readonly baselines: List<Baseline> = [],
}
  // Whatever arrives over the link, the volume stays a tree.
  claim is_tree(@volume)
  claim @baselines.size == @sessions.size
  claim every method { @serial >= old @serial }
  claim every session in @sessions { session.is_at_rest() }
  // An old batch is never started again, and the shore never forgets how far one has got.
  claim every method {
    @sessions.size >= old @sessions.size
      and every i, earlier in old @sessions { @sessions[i].goes_on_from(earlier) }
  }

// Whether the shore is done with all that a packet carries.
spec fn Shore.is_past(self, packet: Packet) -> Bool {
  header = packet.header
  @sessions.get(header.ship - 1) is some(session)
    and session.is_past(header.batch, header.offset + packet.payload.size)
}

// Whether all that the shore has taken from a ship's batch is the first few of these frames.
spec fn Shore.is_reading(self, ship: Size, batch: Size, frames: Frames) -> Bool {
  session = @sessions.get(ship - 1) else return true
  session.batch != batch or session.changes.is_reading(frames)
}

internal spec fn Shore.has_finished(self, ship: Size, batch: Int) -> Bool {
  @sessions.get(ship - 1) is some(session) and session.batch == batch and session.is_finished()
}

// Whether a checksum would show any difference between the bytes that a ship's voyage borrows and
// those that the shore remembers.
internal spec fn Shore.can_check(self, ship: Size, voyage: Voyage) -> Bool {
  @baselines.get(ship - 1) is some(baseline) and baseline.collides_with_none(voyage.changes)
}

// Whether the shore is still as a voyage found it, or has only been changed by that voyage's batch.
internal spec fn Shore.is_replaying(self, ship: Size, batch: Size, voyage: Voyage) -> Bool {
  if @has_finished(ship, batch - 1) {
    return voyage.is_exact() and are_alike(@volume, voyage.from) and @can_check(ship, voyage)
  }

  @sessions.get(ship - 1) is some(session)
    and session.batch == batch
    and @baselines.get(ship - 1) is some(baseline)
    and session.is_replaying(@volume, baseline, voyage)
}

// Makes an empty volume. Give each one its own name, so that it refuses another's packets.
pub fn Shore.new(name: Str) -> Shore { Shore { name, volume: Volume.empty() } }

// Makes a change ashore. If it fails, nothing has changed.
pub fn Shore.apply(edit self, operation: Operation) fails PathError {
  claim if fails { identical(self, old self) }

  // Every edit gives its file a version that the shore has never given out before.
  claim stamps_edits(old @volume, @volume, 0, (old @serial, @serial))

  // A copy has exactly its original's bytes, and changes no other file.
  claim if succeeds
      and operation is :copy(from, to)
      and (old @volume).find(from) returns original
      and (old @volume).locate(to) returns target {
    target is some(place) and has_copy(old @volume, @volume, original, place)
  }

  stamp = @volume.next_stamp(0, @serial)
  step = resolve(@volume, operation, stamp) else return
  @serial = stamp.serial
  perform(edit @volume, step, stamp)
}

// Returns a new ship, with its own copy of the volume. Files share their bytes until they're
// edited.
pub fn Shore.launch(edit self) -> Ship {
  // Its number isn't the shore's or another ship's, so nor are its stamps.
  claim result.number == @sessions.size and @sessions.size > old @sessions.size
  claim identical(result.volume, @volume) and identical(result.log.base, @volume)

  @sessions.push(Session.before_first())
  @baselines.push(Baseline.of(@volume))
  Ship.launched(@name, @sessions.size, @volume)
}

// Takes a packet from a ship, replays what it completes, and returns the reply to send back. It's
// safe to pass the same packet again, or an old one.
pub fn Shore.receive(edit self, bytes: [u8]) -> List<u8> fails LinkError {
  // A packet with a wrong checksum is refused as damaged, and a damaged packet changes nothing.
  claim if not is_intact(old @name, :ship, bytes) { fails :damaged }
  claim if fails :damaged or read_packet(old @name, :ship, bytes) fails {
    identical(self, old self)
  }

  // A packet only changes the volume if it brings something new, and then it's never new again.
  claim if read_packet(old @name, :ship, bytes) returns packet {
    identical(@volume, old @volume) or (@is_past(packet) and not (old self).is_past(packet))
  }

  // However a batch is cut into packets, and in whatever order they come, its frames reach the
  // replay in order, once each.
  claim if read_packet(old @name, :ship, bytes) returns packet {
    every ship: Size {
      every batch: Size {
        every frames: Frames {
          is_other = packet.header.ship != ship or packet.header.batch != batch
          if (old self).is_reading(ship, batch, frames)
              and (is_other or packet.is_part_of(stream_of(frames))) {
            @is_reading(ship, batch, frames)
          }
        }
      }
    }
  }

  // An unchanged shore stays on course for the ship's tree, whichever of its packets comes.
  claim if read_packet(old @name, :ship, bytes) returns packet {
    every batch: Size {
      every voyage: Voyage {
        Header { ship, batch: sent, .. } = packet.header
        is_own = sent < batch or (sent == batch and packet.is_part_of(stream_of(voyage.frames())))
        if is_own and (old self).is_replaying(ship, batch, voyage) {
          @is_replaying(ship, batch, voyage)
        }
      }
    }
  }

  // Nothing gets round the checks and the count that `apply_together` requires.
  claim never uses apply.apply_group except [replay.Replay.apply_together]
  claim never uses Volume.attach except [apply.apply_group]
  claim never uses Volume.detach except [apply.apply_group]
  claim never uses Volume.edit_file except [apply.apply_group]

  packet = read_packet(@name, :ship, bytes)
  header = packet.header
  edit session = @sessions.get(header.ship - 1) else fail :damaged

  // The ship has moved on too, and will ignore this reply.
  if header.batch < session.batch {
    return write_packet(@name, :shore, Header { ..header, received: 0, offset: 0 }, [])
  }

  if header.batch > session.batch {
    if header.batch > session.batch + 1 or not session.is_finished() { fail :malformed }
    session = Session.new(header.batch)
  }

  // Starting the batch keeps the shore on course.
  prove every voyage: Voyage {
    if (old self).is_replaying(header.ship, header.batch, voyage) {
      session.is_replaying(@volume, @baselines[header.ship - 1], voyage)
    }
  }

  session.receive(edit @volume, edit @baselines[header.ship - 1], packet)
  reply = Header { ..header, received: session.changes.received(), offset: header.received }
  write_packet(@name, :shore, reply, session.answer())
}
