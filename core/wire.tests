import ./contents { Contents }
import ./patch { Loan }

const stamp = Stamp { issuer: 1, serial: 300 }
const place = Place { folder: Stamp { issuer: 0, serial: 0 }, name: "é" }

fn encoded(change: Change) -> List<u8> {
  var out = List<u8>()
  put_change(edit out, change)
  out
}

fn samples(id: Stamp, version: Stamp, patch: Patch) -> List<Change> {
  seen = Seen { id: version, place, version: id }
  from = Place { folder: id, name: "x" }
  [
    :make_folder(id, place),
    :make_file(id, place, none, version, patch),
    :make_file(id, place, seen, version, patch),
    :rewrite(seen, none, none, id, patch),
    :rewrite(seen, from, none, id, patch),
    :rewrite(seen, none, Tie { is_after_move: false, ashore: version }, id, patch),
    :rewrite(seen, from, Tie { is_after_move: true, ashore: version }, id, patch),
    :move(id, from, place, none, none),
    :move(id, from, place, seen, none),
    :move(id, from, place, none, Backup { earlier: version, edited: none }),
    :move(id, from, place, seen, Backup { earlier: version, edited: id }),
    :remove(seen),
  ]
}

test "a new folder's change has the bytes that were worked out by hand" {
  expect encoded(:make_folder(stamp, place)) == [0, 1, 0xac, 0x02, 0, 0, 2, 0xc3, 0xa9]
}

test "each form of change keeps its tag" {
  patch = Patch { kept: 0, size: 0, pieces: [] }
  tags = samples(stamp, stamp, patch).map(change => encoded(change)[0])
  expect tags == [0, 1, 1, 2, 6, 7, 8, 3, 3, 5, 5, 4]
  loan = Loan { file: stamp, contents: Contents.empty() }
  expect encoded(:make_file(stamp, place, none, stamp, Patch { ..patch, loan }))[0] == 9
}

test "every kind of change reads back" (
  id: Stamp,
  version: Stamp,
  kept: Size,
  size: Size,
  pieces: List<Piece>,
) {
  for change in samples(id, version, Patch { kept, size, pieces }) {
    expect read_change(encoded(change)) == (change, none)
    borrowing = change.with_loan(Loan { file: id, contents: Contents.of("soup") })
    expect read_change(encoded(borrowing)) == (change, borrowing.loan()?.lender())
  }
}

test "a change that's cut short or too long is refused" {
  patch = Patch {
    kept: 1,
    size: 9,
    pieces: [Piece { gap: 2, source: :bytes([7, 8]) }, Piece { gap: 0, source: :basis(3, 4) }],
    loan: if each(true, false) { Loan { file: stamp, contents: Contents.empty() } } else { none },
  }

  for change in samples(stamp, stamp, patch) {
    bytes = encoded(change)
    for size in 0..bytes.size { expect read_change(bytes[..size]) fails Malformed {} }
    expect read_change(bytes + [0]) fails Malformed {}
  }
}

test "a name that no path could reach is refused" {
  name = each("", ".", "..", "a/b")
  expect read_change(encoded(:make_folder(stamp, Place { ..place, name }))) fails Malformed {}
}
