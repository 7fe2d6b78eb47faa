// What the shore does with packets whose checksum is right, but that no ship would send.

import random
import ./change { Backup, Change, Seen, Tie }
import ./contents { Contents }
import ./packet { Header, write_packet }
import ./patch { Loan, Patch }
import ./shore { Shore }
import ./volume { Place, Stamp }
import ./wire { put_change }

const header = Header { ship: 1, batch: 1, received: 0, offset: 0, limit: 1 << 20 }

// Returns a shore that has launched a ship. Its nodes have the serial numbers 1 to 5.
fn five_nodes() -> Shore {
  var shore = Shore.new("office")
  for path in ["a", "b", "a/a"] { shore.apply(:make_folder(path)) }
  for path in ["a/b", "b/a"] { shore.apply(:save(path, "soup")) }
  _ = shore.launch()
  shore
}

fn any_id(edit rng: random.Rng) -> Stamp { Stamp { issuer: 0, serial: rng.below(8) } }

fn any_place(edit rng: random.Rng) -> Place {
  Place { folder: any_id(edit rng), name: if rng.chance(0.5) { "a" } else { "b" } }
}

// The earlier state is usually right, so that the change gets past the first checks.
fn forged_change(edit rng: random.Rng, volume: Volume) -> Change {
  id = Stamp { issuer: 0, serial: rng.between(1, 7) }
  from = volume.node(id)?.place else any_place(edit rng)
  to = any_place(edit rng)
  other = volume.occupant(to) else any_id(edit rng)
  victim: Seen? = if rng.chance(0.4) { Seen { id: other, place: to, version: other } } else { none }
  patch = Patch { kept: rng.below(6), size: rng.below(6), pieces: [] }
  backup = Backup { earlier: if rng.chance(0.7) { id } else { other }, edited: none }
  moved_to: Place? = if rng.chance(0.5) { to } else { none }
  tie: Tie? = if rng.chance(0.5) {
    Tie { is_after_move: rng.chance(0.5), ashore: id }
  } else {
    none
  }

  match rng.below(7) {
    0 => :make_folder(id, to)
    1 => :make_file(id, to, victim, id, patch)
    2 => :rewrite(Seen { id, place: from, version: id }, moved_to, tie, id, patch)
    3 => :remove(Seen { id, place: from, version: id })
    4 => :move(id, from, to, victim, backup)
    else => :move(id, from, to, victim, none)
  }
}

test "forged changes leave the volume a tree" (seed: u64) {
  var rng = random.new(seed)
  for _ in 0..50 {
    var shore = five_nodes(), stream = List<u8>()
    for _ in 0..rng.below(12) {
      var frame = List<u8>()
      put_change(edit frame, forged_change(edit rng, shore.volume))
      put_frame(edit stream, frame)
    }

    put_frame(edit stream, [])
    _ = shore.receive(write_packet("office", :ship, header, stream))
    for serial in 0..8 {
      id = Stamp { issuer: 0, serial }
      node = shore.volume.node(id) else continue
      expect shore.volume.find(shore.volume.path(id)) == id
      if node.body is :folder(children) {
        expect children.all(
          (name, child) => shore.volume.existing(child).place == Place { folder: id, name }
        )
      }
    }
  }
}

test "a file can't replace itself" {
  var shore = five_nodes()
  id = shore.volume.find("a/b")
  place = copy shore.volume.existing(id).place
  var frame = List<u8>(), stream = List<u8>()
  put_change(edit frame, :move(id, place, place, Seen { id, place, version: id }, none))
  put_frame(edit stream, frame)
  _ = shore.receive(write_packet("office", :ship, header, stream + [0]))
  expect shore.volume.read("a/b").text() == "soup"
}

test "an id that a forged change took isn't given to another node" {
  var shore = five_nodes(), ship = shore.launch(), stream = List<u8>()
  for (name, id) in [("x", Stamp { issuer: 0, serial: 6 }), ("y", Stamp { issuer: 2, serial: 1 })] {
    var frame = List<u8>()
    put_change(edit frame, :make_folder(id, Place { folder: shore.volume.find(""), name }))
    put_frame(edit stream, frame)
  }

  _ = shore.receive(write_packet("office", :ship, header, stream + [0]))
  ship.refresh(shore)
  shore.apply(:save("menu", "soup"))
  ship.apply(:save("menu", "stew"))
  expect shore.volume.kind("x") == :folder
  expect ship.volume.kind("y") == :folder
}

test "an id that a forged change took isn't reused after the ship has removed that node" {
  var shore = five_nodes(), ship = shore.launch(), frame = List<u8>(), stream = List<u8>()
  place = Place { folder: shore.volume.find(""), name: "x" }
  put_change(edit frame, :make_folder(Stamp { issuer: 2, serial: 2 }, place))
  put_frame(edit stream, frame)
  _ = shore.receive(write_packet("office", :ship, header, stream + [0]))
  ship.refresh(shore)
  ship.apply(:remove("x"))
  ship.apply(:save("menu", "stew"))
  _ = ship.replay(edit shore)
  expect shore.volume.list("") == ship.volume.list("")
}

test "a change that can't be read stops the replay, and isn't skipped" {
  var shore = five_nodes()
  packet = write_packet("office", :ship, header, [1, 99, 0])
  for _ in 0..2 { expect shore.receive(packet) fails :malformed }
}

// Sends a batch that makes the file "copy" of the first bytes of a borrowed one, which the ship
// remembers as `text`.
fn borrow(edit shore: Shore, file: Id, size: Size, text: Str = "soup") {
  var frame = List<u8>(), stream = List<u8>()
  (id, place) =
    (Stamp { issuer: 1, serial: 1 }, Place { folder: shore.volume.find(""), name: "copy" })
  patch = Patch { kept: size, size, pieces: [], loan: Loan { file, contents: Contents.of(text) } }
  put_change(edit frame, :make_file(id, place, none, id, patch))
  put_frame(edit stream, frame)
  _ = shore.receive(write_packet("office", :ship, header, stream + [0]))
}

test "a loan has the bytes that the ship last had, whatever has become of its file" {
  var shore = five_nodes()
  file = shore.volume.find("a/b")
  shore.apply(:save("a/b", "stew"))
  if each(true, false) { shore.apply(:remove("a/b")) }
  borrow(edit shore, file, 3)
  expect shore.volume.read("copy").text() == "sou"
}

test "the shore stops, and takes nothing, if the ship remembers other bytes for a loan" {
  var shore = five_nodes()
  text = each("soap", "Soup", "soup\0", "sou")
  for _ in 0..2 {
    expect borrow(edit shore, shore.volume.find("a/b"), 3, text) fails :malformed
  }

  expect shore.volume.kind("copy") is none
}

test "a folder, a file that the ship never had, or bytes past a file's end can't be borrowed" {
  var shore = five_nodes()
  shore.apply(:save("new", "stew"))
  if each(true, false) {
    expect borrow(
      edit shore,
      shore.volume.find(each("a", "new")),
      0,
      each("", "stew"),
    ) fails :malformed
  } else {
    borrow(edit shore, shore.volume.find("a/b"), 5)
  }

  expect shore.volume.kind("copy") is none
}

test "a header that no ship would write is refused" {
  var shore = five_nodes()
  expect shore.receive(write_packet("office", :ship, Header { ..header, ship: each(0, 2) }, [
    0,
  ])) fails :damaged
  expect shore.receive(write_packet("office", :ship, Header { ..header, batch: 2 }, [
    0,
  ])) fails :malformed
  expect shore.receive(write_packet("office", :ship, Header { ..header, received: 1 }, [
    0,
  ])) fails :malformed
}
