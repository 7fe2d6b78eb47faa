// The bytes that say how the shore's tree differs from a baseline. They use wire.stet's parts.
//
//   update   the number of nodes that are gone, their ids, and then each node that's new or changed
//   node     id, an optional place, and an optional body. A part that's left out hasn't changed
//   body     version, and then 0 for a folder, or 1, a basis and a patch
//   basis    the position of a `BasisTag` from 0, and then a node's id, or a shelf's path and slot

import cursor { Cursor }
import ./baseline { Baseline, Basis, Shelf }
import ./bases { Bases }
import ./builder { Builder }
import ./cheapest { Candidate, cheapest }
import ./contents { Contents }
import ./patcher { Patcher }
import ./states { States }
import ./volume { State, Volume }
import ./wire {
  Malformed, get_flag, get_patch, get_place, get_size, get_stamp, get_text, put_flag, put_patch,
  put_place, put_size, put_stamp,
}

// The order is part of the format.
type BasisTag = empty | node | brought

internal fn write_update(baseline: Baseline, volume: Volume) -> List<u8> {
  var out = List<u8>()
  gone = baseline.nodes.keys().filter(id => volume.node(id) is none)
  put_size(edit out, gone.size)
  for id in gone { put_stamp(edit out, id) }

  var bases = Bases.of(baseline, volume), patcher = Patcher.new()
  for id in volume.ids() {
    node = volume.existing(id)
    known = baseline.nodes.get(id)
    (is_moved, is_edited) = (known?.place != node.place, known?.version != node.version)
    if not is_moved and not is_edited { continue }
    put_stamp(edit out, id)
    put_flag(edit out, is_moved)
    if is_moved { put_place(edit out, node.place) }
    put_flag(edit out, is_edited)
    if not is_edited { continue }
    put_stamp(edit out, node.version)
    put_flag(edit out, node.kind() is :file)
    if node.body is :file(contents) {
      put_file(edit out, baseline, bases.for_file(id, node.place, contents), contents, edit patcher)
    }
  }

  out
}

// Adds a file in the shortest way, as one of these bases and a patch.
fn put_file(
  edit out: List<u8>,
  baseline: Baseline,
  bases: [Basis],
  file: Contents,
  edit patcher: Patcher,
) {
  var name = List<u8>()
  candidates = bases.map(basis => {
    name.clear()
    put_basis(edit name, basis)
    Candidate.of(baseline.contents(basis) else panic("it's in the baseline"), file, name.size)
  })

  found = cheapest(candidates, file, none, edit patcher)
  put_basis(edit out, bases[found.at])
  put_patch(edit out, found.priced.patch)
}

fn put_basis(edit out: List<u8>, basis: Basis) {
  match basis {
    :empty => put_size(edit out, Int(BasisTag.empty))
    :node(id) => {
      put_size(edit out, Int(BasisTag.node))
      put_stamp(edit out, id)
    }
    :brought(shelf) => {
      put_size(edit out, Int(BasisTag.brought))
      cursor.put_length_prefixed(edit out, shelf.path)
      put_size(edit out, shelf.slot)
    }
  }
}

// Returns all of the shore's nodes.
internal fn read_update(bytes: [u8], baseline: Baseline) -> States fails Malformed {
  var input = cursor.new(bytes), nodes = copy baseline.nodes, builder = Builder.new()
  for _ in 0..get_size(edit input) { nodes.swap_remove(get_stamp(edit input)) }

  while not input.is_at_end() {
    id = get_stamp(edit input)
    known = baseline.nodes.get(id)
    place = if get_flag(edit input) {
      get_place(edit input)
    } else {
      known?.place else fail Malformed {}
    }

    nodes[id] = if get_flag(edit input) {
      version = get_stamp(edit input)
      State { place, version, contents: get_contents(edit input, baseline, edit builder) }
    } else {
      State { ..(known else fail Malformed {}), place }
    }
  }

  nodes
}

fn get_contents(edit input: Cursor, baseline: Baseline, edit builder: Builder) -> Contents?
    fails Malformed {
  if not get_flag(edit input) { return none }
  basis = baseline.contents(get_basis(edit input)) else fail Malformed {}
  patch = get_patch(edit input)
  if not patch.fits(basis) { fail Malformed {} }
  builder.apply(patch, basis)
}

fn get_basis(edit input: Cursor) -> Basis fails Malformed {
  tag = BasisTag.all.get(get_size(edit input)) else fail Malformed {}
  match tag {
    :empty => :empty
    :node => :node(get_stamp(edit input))
    :brought => :brought(Shelf { path: get_text(edit input), slot: get_size(edit input) })
  }
}
