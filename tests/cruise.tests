// A ship and its shore, with a link between them that a test can stop at any reply.

import logbook { Operation, Ship, Shore, Traffic, Volume }
import random
import ./model { tree_of }
import ./voyage { Outcome, described, outcome, voyage }

// A good link carries each packet and reply once. Before a bad one gets a reply through, it
// delivers an old packet and an old reply, damages one of each, repeats the packet and loses both
// of its replies. It then repeats the one that gets through. Packets' size is up to `Cruise.limit`.
pub type Link = good | bad

pub data Cruise {
  ship: Ship,
  shore: Shore,
  link: Link,
  limit: Int = 64 * 1024,
  // All that has crossed the link.
  packets: List<List<u8>> = [],
  replies: List<List<u8>> = [],
}

pub fn noise(seed: u64, size: Int) -> List<u8> {
  var rng = random.new(seed)
  rng.bytes(size)
}

// Returns some bytes with ten more in the middle.
pub fn longer(bytes: [u8]) -> List<u8> {
  concat([bytes[..bytes.size / 2], "0123456789", bytes[bytes.size / 2..]])
}

// It starts with a few small files, a list of a million bytes and an empty folder.
pub fn Cruise.new(link: Link) -> Cruise {
  list = noise(0, 1_000_000)
  at_launch: List<Operation> = [
    :save("menu", "Pea soup"),
    :save("rota", "Ann"),
    :save("jan8", "Ann"),
    :save("list", list),
    :make_folder("old"),
  ]

  Cruise.of(link, at_launch)
}

pub fn Cruise.of(link: Link, at_launch: [Operation]) -> Cruise {
  (ship, shore) = voyage(at_launch, [], [])
  Cruise { ship, shore, link }
}

// Runs the test once over a good link, and once over a bad one with the smallest packets.
pub fn Cruise.over_each_link(at_launch: [Operation]) -> Cruise {
  var cruise = Cruise.of(each(Link.all), at_launch)
  if cruise.link is :bad { cruise.limit = 64 }
  cruise
}

pub fn Cruise.at_sea(edit self, work: [Operation]) {
  for operation in work { @ship.apply(operation) }
}

pub fn Cruise.ashore(edit self, work: [Operation]) {
  for operation in work { @shore.apply(operation) }
}

// Gets one new reply to the ship, or returns false if it has nothing to send.
pub fn Cruise.step(edit self) -> Bool {
  packet = @ship.next_packet(@limit) else return false
  if @link is :bad {
    if @packets.get(@packets.size / 2) is some(late) { @ship.receive(@shore.receive(late)) }
    if @replies.get(@replies.size / 3) is some(late) { @ship.receive(late) }
    expect @shore.receive(packet[1..]) fails :damaged
    _ = @shore.receive(packet)
    lost = @shore.receive(packet)
    expect @ship.receive(lost[1..]) fails :damaged
    expect @ship.next_packet(@limit) == packet
  }

  reply = @shore.receive(packet)
  expect packet.size <= @limit and reply.size <= @limit
  @ship.receive(reply)
  if @link is :bad { @ship.receive(reply) }
  @packets.push(packet)
  @replies.push(reply)
  true
}

// Asks for a catch-up, and runs it to its end but no further.
pub fn Cruise.catch_up(edit self) -> ignorable Traffic {
  start = @packets.size
  @ship.catch_up()
  while @ship.is_catching_up() { expect @step() }
  Traffic {
    sent: @packets[start..].sum(it => it.size),
    received: @replies[start..].sum(it => it.size),
  }
}

// Returns the conflicts that there then are, in words.
pub fn Cruise.replay(edit self) -> List<Text> {
  while @step() {}
  @ship.take_conflicts().map(described).sorted()
}

// Replays, and returns the shore's files with the conflicts.
pub fn Cruise.outcome(edit self) -> Outcome {
  while @step() {}
  outcome(edit @ship, @shore)
}

pub type Exchange = replay | catch_up

// Runs a replay that has no conflict, or a catch-up, and returns the bytes that it took in all. It
// has to leave the trees equal.
pub fn Cruise.cost_of(edit self, exchange: Exchange) -> Int {
  start = @packets.size
  match exchange {
    :replay => { expect @replay().is_empty() }
    :catch_up => @catch_up()
  }

  expect @is_level()
  @cost_since(start)
}

// Returns the size of the packets and replies from a position on.
pub fn Cruise.cost_since(self, start: Int) -> Int {
  @packets[start..].sum(it => it.size) + @replies[start..].sum(it => it.size)
}

pub fn Cruise.is_level(self) -> Bool {
  @ship.volume == @shore.volume and @ship.put_off().is_empty()
}

// Returns a volume's sorted paths, with the text of each short file.
pub fn shown(volume: Volume) -> Text {
  items = tree_of(volume).map((path, entry) => match entry {
    :folder => "{path}/"
    :file(bytes) => if bytes.size < 100 { "{path}={bytes.utf8_lossy()}" } else { "{path}" }
  })

  items.sorted().join(", ")
}
