// What the ship does with replies whose checksum is right, but that its shore wouldn't send.

import random
import ./inbox { put_frame }
import ./packet { Header, write_packet }
import ./update { write_update }
import ../tests/model { operation, random_acts, tree_of }
import ../tests/office { office, random_office }

const header = Header { ship: 1, batch: 1, received: 1, offset: 0, limit: 1 << 20 }

fn reply_with(update: [u8]) -> List<u8> {
  var stream = List<u8>()
  put_frame(edit stream, update)
  write_packet("office", :shore, header, stream)
}

// Another office's tree has the same ids for other nodes, so files turn into folders and back.
test "a forged tree leaves the ship's a tree, with all of its work" (seed: u64) {
  var rng = random.new(seed)
  for _ in 0..20 {
    var shore = random_office(edit rng), ship = shore.launch(), tree = tree_of(ship.volume)
    ship.catch_up()
    _ = ship.next_packet()
    for act in random_acts(edit rng, edit tree, 6) { ship.apply(operation(act)) }
    before = ship.volume
    var update = write_update(ship.baseline, random_office(edit rng).volume)
    for _ in 0..rng.below(3) { update[rng.below(update.size)] = u8(rng.below(12)) }
    ship.receive(reply_with(update)) catch :malformed {
      expect ship.is_catching_up() and tree_of(ship.volume) == tree
    }

    expect assemble(ship.volume.states()) == ship.volume
    for id, _ in ship.log.entries {
      expect ship.volume.node(id)?.place == before.node(id)?.place
      expect ship.volume.node(id)?.contents() == before.node(id)?.contents()
    }
  }
}

test "a tree that can't be read is refused, and then fetched again" {
  var shore = office(), ship = shore.launch()
  shore.apply(:save("menu", "salad"))
  ship.catch_up()
  _ = ship.next_packet()
  expect ship.receive(reply_with([99])) fails :malformed
  _ = ship.replay(edit shore)
  expect ship.volume == shore.volume
}

test "a reply that isn't an answer to the request is refused" {
  var shore = office(), ship = shore.launch()
  ship.catch_up()
  _ = ship.next_packet()
  expect ship.receive(write_packet("office", :shore, header, [])) fails :malformed
  unchanged = write_packet("office", :shore, Header { ..header, received: each(0, 2) }, [1, 0])
  expect ship.receive(unchanged) fails :malformed
  expect ship.is_catching_up()
}
