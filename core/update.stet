// The bytes that say how the shore's tree differs from a baseline. They use wire.stet's parts.
//
//   update   the number of nodes that are gone, their ids, and then each node that's new or changed
//   node     id, an optional place, and an optional body. A part that's left out hasn't changed
//   body     version, and then 0 for a folder, or 1 and a patch from the file's bytes in the baseline

import cursor { Cursor }
import ./baseline { Baseline }
import ./compare { compare }
import ./contents { Contents }
import ./states { States }
import ./volume { Node, State, Volume }
import ./wire {
  Malformed, get_flag, get_patch, get_place, get_size, get_stamp, put_flag, put_patch, put_place,
  put_size, put_stamp,
}

internal fn write_update(baseline: Baseline, volume: Volume) -> List<u8> {
  var out = List<u8>()
  gone = baseline.nodes.keys().filter(id => volume.node(id) is none)
  put_size(edit out, gone.size)
  for id in gone { put_stamp(edit out, id) }

  for id in volume.ids() {
    node = volume.existing(id)
    known = baseline.nodes.get(id)
    (is_moved, is_edited) = (known?.place != node.place, known?.version != node.version)
    if not is_moved and not is_edited { continue }
    put_stamp(edit out, id)
    put_flag(edit out, is_moved)
    if is_moved { put_place(edit out, node.place) }
    put_flag(edit out, is_edited)
    if is_edited {
      put_body(edit out, node, known?.contents else Contents.empty())
    }
  }

  out
}

fn put_body(edit out: List<u8>, node: Node, basis: Contents) {
  put_stamp(edit out, node.version)
  put_flag(edit out, node.kind() is :file)
  :file(contents) = node.body else return
  put_patch(edit out, compare(basis, contents))
}

// Returns all of the shore's nodes.
internal fn read_update(bytes: [u8], baseline: Baseline) -> States fails Malformed {
  var input = cursor.new(bytes), nodes = copy baseline.nodes
  for _ in 0..get_size(edit input) { nodes.swap_remove(get_stamp(edit input)) }

  while not input.is_at_end() {
    id = get_stamp(edit input)
    known = baseline.nodes.get(id)
    place = if get_flag(edit input) {
      get_place(edit input)
    } else {
      known?.place else fail Malformed {}
    }

    nodes[id] = if get_flag(edit input) {
      State {
        place,
        version: get_stamp(edit input),
        contents: get_contents(edit input, known?.contents else Contents.empty()),
      }
    } else {
      State { ..(known else fail Malformed {}), place }
    }
  }

  nodes
}

fn get_contents(edit input: Cursor, basis: Contents) -> Contents? fails Malformed {
  if not get_flag(edit input) { return none }
  patch = get_patch(edit input)
  if not patch.fits(basis) { fail Malformed {} }
  patch.applied_to(basis)
}
