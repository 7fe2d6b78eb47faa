import logbook { Ship, Shore }
import random

// A link that loses, repeats, delays and damages packets in both directions. Each one stays in the
// air, so it may arrive again at any later time.
pub data Storm { rng: random.Rng, up: List<List<u8>> = [], down: List<List<u8>> = [] }

// Returns false once the ship has nothing left to send.
pub fn Storm.step(edit self, edit ship: Ship, edit shore: Shore) -> Bool {
  @up.push(ship.next_packet(64 + @rng.below(40)) else return false)
  if arrival(edit @rng, @up) is some(packet) {
    { @down.push(shore.receive(packet)) } catch :damaged {}
  }

  if arrival(edit @rng, @down) is some(reply) {
    ship.receive(reply) catch :damaged {}
  }

  true
}

fn arrival(edit rng: random.Rng, sent: [List<u8>]) -> List<u8>? {
  if sent.is_empty() or rng.chance(0.2) { return none }
  var packet = copy sent[if rng.chance(0.7) { sent.size - 1 } else { rng.below(sent.size) }]
  if rng.chance(0.1) { packet[rng.below(packet.size)] ^= 0x10 }
  packet
}
