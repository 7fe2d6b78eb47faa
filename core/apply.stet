// Applies a group of changes to a volume, all at once. A group is given as a list of changes and
// their holds, and its members are those that have no hold.

part proofs/apply

import ./builder { Builder }
import ./change { Change, Obstacle, basis, is_needed, is_sensible, spares_shore_work }
import ./group { Hold }
import ./tree {
  has_parent_among, is_cut_off, is_cut_off_by, is_linked, is_outside, is_rooted, is_tree,
}
import ./volume { Id, Node, Place, State, Volume, root }

// Whether a group can be applied: it loses none of the shore's work, and leaves a tree.
internal spec fn can_go(
  volume: Volume,
  reserved: Map<Place, Id>,
  changes: [Change],
  holds: [Hold?],
) -> Bool {
  holds.size == changes.size
    and are_safe(volume, changes, holds)
    and are_apart(changes, holds)
    and meet_all_needs(volume, reserved, changes, holds)
    and close_no_loop(volume, changes, holds)
}

internal spec fn is_member(holds: [Hold?], i: Int) -> Bool {
  0 <= i < holds.size and holds[i] is none
}

internal spec fn are_safe(volume: Volume, changes: [Change], holds: [Hold?]) -> Bool {
  every i, change in changes {
    if is_member(holds, i) { is_sensible(change) and spares_shore_work(volume, change) }
  }
}

internal spec fn are_apart(changes: [Change], holds: [Hold?]) -> Bool {
  every i, a in changes {
    every j, b in changes {
      if is_member(holds, i) and is_member(holds, j) {
        not removes_folder_of(a, b) and (i == j or not overlap(a, b))
      }
    }
  }
}

// Whether two changes are about the same node, or want the same name.
internal spec fn overlap(a: Change, b: Change) -> Bool {
  b.touches(a.id())
    or (a.victim() is some(seen) and b.touches(seen.id))
    or (a.destination() is some(to) and b.destination() == to)
}

internal spec fn removes_folder_of(a: Change, b: Change) -> Bool {
  b.destination() is some(to) and a.removes(to.folder)
}

internal spec fn meet_all_needs(
  volume: Volume,
  reserved: Map<Place, Id>,
  changes: [Change],
  holds: [Hold?],
) -> Bool {
  every i, change in changes {
    every obstacle: Obstacle {
      if is_member(holds, i) and is_needed(volume, reserved, change, obstacle) {
        any j, helper in changes { is_member(holds, j) and helper.meets(obstacle) }
      }
    }
  }
}

// Whether each node that the group puts somewhere would have a way up to the root.
internal spec fn close_no_loop(volume: Volume, changes: [Change], holds: [Hold?]) -> Bool {
  every nodes: SpecSet<Id> {
    if would_be_cut_off(volume, changes, holds, nodes) {
      every id: Id { not (nodes.has(id) and is_placed(changes, holds, id)) }
    }
  }
}

internal spec fn would_be_cut_off(
  volume: Volume,
  changes: [Change],
  holds: [Hold?],
  nodes: SpecSet<Id>,
) -> Bool {
  every id: Id {
    if nodes.has(id) {
      id != root and (is_placed(changes, holds, id) or has_parent_among(volume, id, nodes))
    }
  }
    and every i, change in changes {
      if is_member(holds, i) and nodes.has(change.id()) and change.destination() is some(to) {
        nodes.has(to.folder)
      }
    }
}

internal spec fn is_placed(changes: [Change], holds: [Hold?], id: Id) -> Bool {
  any i, change in changes { is_member(holds, i) and change.places(id) }
}

// Whether a change's node now has the place, version and bytes that it gives, and its victim is
// gone.
internal spec fn took_effect(was: Volume, now: Volume, change: Change) -> Bool {
  (change is :remove(_) or is_prepared(was, now, change))
    and if change.destination() is some(to) { now.state(change.id())?.place == to } else { true }
    and if change.victim() is some(seen) { now.state(seen.id) is none } else { true }
}

internal spec fn took_effect_alone(was: Volume, now: Volume, change: Change) -> Bool {
  took_effect(was, now, change) and every id: Id {
    change.touches(id) or identical(now.state(id), was.state(id))
  }
}

// Whether a change's node has been made or edited, though it may not be in its place yet.
spec fn is_prepared(was: Volume, now: Volume, change: Change) -> Bool {
  earlier = was.state(change.id())
  node = now.state(change.id()) else return change is :remove(_)
  match change {
    :make_folder(id, _) => node.contents is none and node.version == id
    :make_file(_, _, _, version, _) => change.builds(was, node.contents) and node.version == version
    :rewrite(_, _, _, version, _) => {
      change.builds(was, node.contents) and node.version == version and earlier?.place == node.place
    }
    :move(_, _, _, _, _) =>
      earlier is some(it) and it.version == node.version and identical(it.contents, node.contents)
    :remove(_) => true
  }
}

// Whether every node that no member is about is just as it was.
internal spec fn spares_the_rest(
  was: Volume,
  now: Volume,
  changes: [Change],
  holds: [Hold?],
) -> Bool {
  every id: Id {
    identical(now.state(id), was.state(id))
      or any i, change in changes { is_member(holds, i) and change.touches(id) }
  }
}

// Every name is vacated before any is taken, so the order of the changes doesn't matter.
internal fn apply_group(
  edit volume: Volume,
  reserved: Map<Place, Id>,
  changes: [Change],
  holds: [Hold?],
  edit builder: Builder,
) {
  proved require is_tree(volume) and can_go(volume, reserved, changes, holds)
  claim is_tree(volume)
  claim every i, change in changes {
    if is_member(holds, i) { took_effect(old volume, volume, change) }
  }

  claim spares_the_rest(old volume, volume, changes, holds)
  claim holds.has(none) or identical(volume, old volume)

  // No file loses its bytes unless a change named the very version that it has. No name loses its
  // node unless a change moves or removes that node.
  claim every id: Id {
    if (old volume).state(id) is some(node)
        and not changes.any(it => it.expects(id, node.version)) {
      volume.state(id) is some(kept)
        and kept.version == node.version
        and identical(kept.contents, node.contents)
    }
  }

  // What was written after a move never lands in a file that's anywhere but where that put it.
  claim every i, change in changes {
    if is_member(holds, i)
        and change.is_after_move()
        and change is :rewrite(file, moved_to, _, _, _) {
      volume.state(file.id)?.place == moved_to
    }
  }

  claim every name: Place {
    if (old volume).listed(name) is some(id) and not changes.any(it => it.relocates(id)) {
      volume.listed(name) == id
    }
  }

  spec was = volume
  for i, change in changes {
    invariant are_prepared(was, volume, changes, holds, i)
    invariant holds.has(none) or identical(volume, was)

    spec last = volume
    if holds[i] is none { prepare(edit volume, change, edit builder) }
    proof one_more_prepared(was, last, volume, changes, holds, i)
  }

  spec prepared = volume
  proof all_have_room(was, prepared, reserved, changes, holds)
  for i, change in changes {
    invariant are_completed(prepared, volume, changes, holds, i)
    invariant holds.has(none) or identical(volume, was)

    spec last = volume
    if holds[i] is none {
      proof still_has_room(prepared, volume, changes, holds, i)
      complete(edit volume, change)
    }

    proof one_more_completed(prepared, last, volume, changes, holds, i)
  }

  proof all_took_effect(was, prepared, volume, changes, holds)
  proof ends_linked(was, prepared, volume, changes, holds)
  proof ends_rooted(was, volume, changes, holds)
}

// Makes or edits a change's node, and vacates the names that it gives up.
fn prepare(edit volume: Volume, change: Change, edit builder: Builder) {
  proved require is_sensible(change) and spares_shore_work(volume, change)
  claim was_prepared(old volume, volume, change)

  match change {
    :make_folder(id, place) => volume.insert(id, Node { place, version: id, body: :folder(Map()) })
    :make_file(id, place, replaces, version, patch) => {
      start = basis(volume, replaces) else panic("the replaced file was checked")
      volume.insert(id, Node { place, version, body: :file(builder.apply(patch, start)) })
    }
    :rewrite(seen, _, _, version, patch) => {
      volume.edit_file(seen.id, version, (edit it) => { it = builder.apply(patch, it) })
    }
    :move(id, _, _, _, _) => volume.detach(id)
    :remove(_) => {}
  }

  if change.victim() is some(seen) and volume.node(seen.id) is not none { volume.detach(seen.id) }
}

// Forgets a change's victim, and gives its node its new name.
fn complete(edit volume: Volume, change: Change) {
  proved require is_sensible(change) and has_room(volume, change)
  claim was_completed(old volume, volume, change)

  if change.victim() is some(seen) { volume.discard(seen.id) }
  if change.destination() is some(place) { volume.attach(change.id(), place) }
}
