// The shore's end: the volume that everyone shares, and how far each ship's replay has got.

import ./apply
import ./operation { Operation, perform, resolve }
import ./packet { Header, LinkError, is_intact, read_packet, write_packet }
import ./replay
import ./session { Session }
import ./ship { Ship }
import ./tree { is_tree }
import ./volume { PathError, Volume }

// It can't be copied, since two copies would issue the same stamps for different things.
pub unique type Shore {
  pub readonly name: Text,
  pub readonly volume: Volume,
  serial: Size = 0,
  // Each ship's latest replay. Ships are numbered from 1.
  sessions: List<Session> = [],
}
  // Whatever arrives over the link, the volume stays a tree.
  claim is_tree(@volume)

// Makes an empty volume. Give each one its own name, so that it refuses another's packets.
pub fn Shore.new(name: Str) -> Shore { Shore { name, volume: Volume.empty() } }

// Makes a change ashore. If it fails, nothing has changed.
pub fn Shore.apply(edit self, operation: Operation) fails PathError {
  claim if fails { identical(self, old self) }

  stamp = @volume.next_stamp(0, @serial)
  step = resolve(@volume, operation, stamp) else return
  @serial = stamp.serial
  perform(edit @volume, step, stamp)
}

// Returns a new ship, with its own copy of the volume. Files share their bytes until they're
// edited.
pub fn Shore.launch(edit self) -> Ship {
  @sessions.push(Session.before_first())
  Ship.launched(@name, @sessions.size, @volume)
}

// Takes a packet from a ship, replays what it completes, and returns the reply to send back. It's
// safe to pass the same packet again, or an old one.
pub fn Shore.receive(edit self, bytes: [u8]) -> List<u8> fails LinkError {
  // A packet with a wrong checksum is refused as damaged, and a damaged packet changes nothing.
  claim if not is_intact(old @name, :ship, bytes) { fails :damaged }
  claim if fails :damaged { identical(self, old self) }

  // Nothing gets round the checks and the count that `apply_together` requires.
  claim never uses apply.apply_group except [replay.Replay.apply_together]

  packet = read_packet(@name, :ship, bytes)
  header = packet.header
  edit session = @sessions.get(header.ship - 1) else fail :damaged

  // The ship has moved on too, and will ignore this reply.
  if header.batch < session.batch {
    return write_packet(@name, :shore, Header { ..header, received: 0, offset: 0 }, [])
  }

  if header.batch > session.batch {
    if header.batch > session.batch + 1 or not session.is_finished() { fail :malformed }
    session = Session.new(header.batch)
  }

  session.receive(edit @volume, packet)
  reply = Header { ..header, received: session.changes.received(), offset: header.received }
  write_packet(@name, :shore, reply, session.reports)
}
