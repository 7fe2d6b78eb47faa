// What it means for a volume to be a tree. Only claims use this module.

import ./volume { Id, Place, Volume, is_name, root }

internal spec fn is_tree(volume: Volume) -> Bool { is_linked(volume) and is_rooted(volume) }

// The root is a folder. Every other node is listed by its folder, under a valid name, and nowhere
// else.
internal spec fn is_linked(volume: Volume) -> Bool {
  volume.is_folder(root)
    and volume.state(root)?.place == Place { folder: root, name: "" }
    and every id: Id {
      if id != root and volume.state(id) is some(node) { volume.listed(node.place) == id }
    }
    and every place: Place {
      if volume.listed(place) is some(id) {
        id != root and is_name(place.name) and volume.state(id)?.place == place
      }
    }
}

// Going up from any node leads to the root.
internal spec fn is_rooted(volume: Volume) -> Bool {
  every nodes: SpecSet<Id> {
    if is_cut_off(volume, nodes) {
      every id: Id { not nodes.has(id) }
    }
  }
}

// Whether going up from one of these nodes only ever leads to another, as it would in a loop.
internal spec fn is_cut_off(volume: Volume, nodes: SpecSet<Id>) -> Bool {
  every id: Id {
    if nodes.has(id) { has_parent_among(volume, id, nodes) }
  }
}

internal spec fn has_parent_among(volume: Volume, id: Id, nodes: SpecSet<Id>) -> Bool {
  id != root and volume.state(id) is some(node) and nodes.has(node.place.folder)
}

// Whether going up from `start` leads to the root without meeting `avoided`.
internal spec fn is_outside(volume: Volume, start: Id, avoided: Id) -> Bool {
  every nodes: SpecSet<Id> {
    if is_cut_off_by(volume, nodes, avoided) { not nodes.has(start) }
  }
}

// Whether these nodes have no way up to the root, except through `exit`.
internal spec fn is_cut_off_by(volume: Volume, nodes: SpecSet<Id>, exit: Id) -> Bool {
  every id: Id {
    if nodes.has(id) and id != exit { has_parent_among(volume, id, nodes) }
  }
}

internal proof fn rooted_with_same_places(was: Volume, now: Volume) {
  require is_rooted(was)
  require every id: Id {
    now.state(id) is none or now.state(id)?.place == was.state(id)?.place
  }

  claim is_rooted(now)
}

internal proof fn rooted_with_new_leaf(was: Volume, now: Volume, leaf: Id) {
  require is_tree(was) and now.only_differs_at(was, leaf)
  require was.state(leaf) is none
    and now.state(leaf) is some(node)
    and was.is_folder(node.place.folder)
  claim is_rooted(now)

  prove every nodes: SpecSet<Id> {
    if is_cut_off(now, nodes) {
      every id: Id { not nodes.has(id) }
    }
  } by {
    prove is_cut_off(was, nodes.without(leaf))
  }
}

internal proof fn rooted_after_move(was: Volume, now: Volume, moved: Id) {
  require is_rooted(was) and now.only_differs_at(was, moved)
  require now.state(moved) is some(node) and is_outside(was, node.place.folder, moved)
  claim is_rooted(now)

  // A loop can't pass through the moved node, whose new folder leads to the root. So it isn't new.
  prove every nodes: SpecSet<Id> {
    if is_cut_off(now, nodes) { is_cut_off(was, nodes) }
  } by {
    prove is_cut_off_by(was, nodes, moved)
    prove not nodes.has(moved)
  }
}
