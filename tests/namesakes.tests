// A ship meets a shore that has its own shore's name, as when the shore's program was restarted.

import logbook { Ship, Shore }
import ./office { office }

// Returns a ship with a letter to send, and another shore whose first ship has made some replays.
fn strangers(replays: Int) -> (Ship, Shore) {
  var home = office(), ship = home.launch(), shore = office(), local = shore.launch()
  ship.apply(:save("letter", "Dear guest"))
  for n in 0..replays {
    local.apply(:make_folder("{n}"))
    _ = local.replay(edit shore)
  }

  (ship, shore)
}

test "the end of another ship's batch isn't taken for the end of this one's" {
  var (ship, shore) = strangers(replays: 1)
  expect ship.replay(edit shore) fails :malformed
  expect ship.refresh(shore) fails :unsent_changes
}

test "a ship doesn't keep sending to a shore that has passed its batch" {
  var (ship, shore) = strangers(replays: 2)
  reply = shore.receive(ship.next_packet() else panic("there's a letter"))
  expect ship.receive(reply) fails :malformed
}

// Sends the first few packets of a long letter.
fn start_replay(edit ship: Ship, edit shore: Shore, packets: Int) {
  ship.apply(:save("letter", "Dear guest".repeat(50)))
  for _ in 0..packets {
    ship.receive(shore.receive(ship.next_packet(64) else panic("it's long")))
  }
}

test "a replay doesn't go on forever if the shore lacks what its namesake had confirmed" {
  var home = office(), ship = home.launch(), shore = office(), local = shore.launch()
  start_replay(edit ship, edit home, packets: 2)
  start_replay(edit local, edit shore, packets: 1)
  expect ship.replay(edit shore) fails :malformed
  _ = ship.replay(edit home)
  expect home.volume.read("letter") == ship.volume.read("letter")
}
