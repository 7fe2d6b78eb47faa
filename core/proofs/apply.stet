// Why `apply_group` leaves a tree. Its first loop prepares each member, and its second completes
// it.

part of apply

// What `prepare` does.
spec fn was_prepared(was: Volume, now: Volume, change: Change) -> Bool {
  is_prepared(was, now, change)
    and every id: Id {
      writes(change, id) or identical(now.state(id), was.state(id))
    }
    and every place: Place {
      now.listed(place) == if gives_up(was, change, place) { none } else { was.listed(place) }
    }
}

spec fn writes(change: Change, id: Id) -> Bool {
  change.id() == id and change is not :move(_, _, _, _, _) and change is not :remove(_)
}

spec fn gives_up(volume: Volume, change: Change, place: Place) -> Bool {
  (change is :move(id, _, _, _, _) and volume.state(id)?.place == place)
    or (change.victim() is some(seen) and volume.state(seen.id)?.place == place)
}

// The same, for the members among the first `done` changes.
spec fn are_prepared(
  was: Volume,
  now: Volume,
  changes: [Change],
  holds: [Hold?],
  done: Int,
) -> Bool {
  every i, change in changes {
    if i < done and is_member(holds, i) { is_prepared(was, now, change) }
  }
    and every id: Id {
      identical(now.state(id), was.state(id))
        or any i, change in changes { i < done and is_member(holds, i) and writes(change, id) }
    }
    and every place: Place {
      now.listed(place)
        == if is_given_up(was, changes, holds, done, place) { none } else { was.listed(place) }
    }
}

spec fn is_given_up(
  volume: Volume,
  changes: [Change],
  holds: [Hold?],
  done: Int,
  place: Place,
) -> Bool {
  any i, change in changes {
    i < done and is_member(holds, i) and gives_up(volume, change, place)
  }
}

proof fn one_more_prepared(
  was: Volume,
  last: Volume,
  now: Volume,
  changes: [Change],
  holds: [Hold?],
  next: Size,
) {
  require next < changes.size and are_apart(changes, holds)
  require are_prepared(was, last, changes, holds, next)
  require if is_member(holds, next) {
    was_prepared(last, now, changes[next])
  } else {
    identical(now, last)
  }

  claim are_prepared(was, now, changes, holds, next + 1)
}

// Whether a change's victim is empty, and its new name is vacant.
spec fn has_room(volume: Volume, change: Change) -> Bool {
  (if change.victim() is some(seen) { volume.is_childless(seen.id) } else { true })
    and if change.destination() is some(to) {
      volume.is_folder(to.folder) and volume.listed(to) is none
    } else {
      true
    }
}

proof fn all_have_room(
  was: Volume,
  now: Volume,
  reserved: Map<Place, Id>,
  changes: [Change],
  holds: [Hold?],
) {
  require is_linked(was) and are_prepared(was, now, changes, holds, changes.size)
  require are_safe(was, changes, holds) and meet_all_needs(was, reserved, changes, holds)
  claim every i, change in changes {
    if is_member(holds, i) { has_room(now, change) }
  }

  prove every i, change in changes {
    every to: Place {
      if is_member(holds, i) and change.destination() == to {
        now.is_folder(to.folder) and now.listed(to) is none
      }
    }
  } by {
    prove was.is_folder(to.folder)
      or is_needed(was, reserved, change, Obstacle { reason: :no_folder, node: to.folder })
    if was.listed(to) is some(node) {
      prove change.touches(node)
        or is_needed(was, reserved, change, Obstacle { reason: :name_taken, node })
      prove is_given_up(was, changes, holds, changes.size, to)
    }
  }

  prove every i, change in changes {
    every place: Place {
      if is_member(holds, i) and change.removes(place.folder) { now.listed(place) is none }
    }
  } by {
    if was.listed(place) is some(node) {
      prove is_needed(was, reserved, change, Obstacle { reason: :not_empty, node })
    }
  }
}

// What `complete` does.
spec fn was_completed(was: Volume, now: Volume, change: Change) -> Bool {
  is_completed(was, now, change)
    and every id: Id {
      change.relocates(id) or identical(now.state(id), was.state(id))
    }
    and every place: Place {
      change.destination() == place or now.listed(place) == was.listed(place)
    }
}

spec fn is_completed(was: Volume, now: Volume, change: Change) -> Bool {
  id = change.id()
  (if change.victim() is some(seen) { now.state(seen.id) is none } else { true })
    and if change.destination() is some(place) {
      now.listed(place) == id
        and was.state(id) is some(node)
        and identical(now.state(id), State { ..node, place })
    } else {
      true
    }
}

// The same, for the members among the first `done` changes.
spec fn are_completed(
  was: Volume,
  now: Volume,
  changes: [Change],
  holds: [Hold?],
  done: Int,
) -> Bool {
  every i, change in changes {
    if i < done and is_member(holds, i) { is_completed(was, now, change) }
  }
    and every id: Id {
      identical(now.state(id), was.state(id))
        or any i, change in changes { i < done and is_member(holds, i) and change.relocates(id) }
    }
    and every place: Place {
      now.listed(place) == was.listed(place) or any i, change in changes {
        i < done and is_member(holds, i) and change.destination() == place
      }
    }
}

proof fn still_has_room(was: Volume, now: Volume, changes: [Change], holds: [Hold?], next: Size) {
  require next < changes.size and is_member(holds, next) and are_apart(changes, holds)
  require are_completed(was, now, changes, holds, next) and has_room(was, changes[next])
  claim has_room(now, changes[next])
}

proof fn one_more_completed(
  was: Volume,
  last: Volume,
  now: Volume,
  changes: [Change],
  holds: [Hold?],
  next: Size,
) {
  require next < changes.size and are_apart(changes, holds)
  require are_completed(was, last, changes, holds, next)
  require if is_member(holds, next) {
    was_completed(last, now, changes[next])
  } else {
    identical(now, last)
  }

  claim are_completed(was, now, changes, holds, next + 1)
}

proof fn all_took_effect(
  was: Volume,
  prepared: Volume,
  now: Volume,
  changes: [Change],
  holds: [Hold?],
) {
  require are_safe(was, changes, holds) and are_apart(changes, holds)
  require are_prepared(was, prepared, changes, holds, changes.size)
  require are_completed(prepared, now, changes, holds, changes.size)
  claim every i, change in changes {
    if is_member(holds, i) { took_effect(was, now, change) }
  }

  claim spares_the_rest(was, now, changes, holds)
}

proof fn ends_linked(
  was: Volume,
  prepared: Volume,
  now: Volume,
  changes: [Change],
  holds: [Hold?],
) {
  require is_linked(was) and are_safe(was, changes, holds)
  require are_prepared(was, prepared, changes, holds, changes.size)
  require are_completed(prepared, now, changes, holds, changes.size)
  require every i, change in changes {
    if is_member(holds, i) { has_room(prepared, change) }
  }

  claim is_linked(now)

  prove now.is_folder(root)
  prove every id: Id {
    is_relocated(changes, holds, id) or now.state(id)?.place == was.state(id)?.place
  }

  prove every place: Place {
    if was.listed(place) is some(id) {
      is_given_up(was, changes, holds, changes.size, place) == is_relocated(changes, holds, id)
    }
  }

  prove every id: Id {
    every place: Place {
      if id != root and now.state(id)?.place == place { now.listed(place) == id }
    }
  }
}

spec fn is_relocated(changes: [Change], holds: [Hold?], id: Id) -> Bool {
  any i, change in changes { is_member(holds, i) and change.relocates(id) }
}

proof fn ends_rooted(was: Volume, now: Volume, changes: [Change], holds: [Hold?]) {
  require is_rooted(was) and close_no_loop(was, changes, holds)
  require every i, change in changes {
    if is_member(holds, i) { took_effect(was, now, change) }
  }

  require spares_the_rest(was, now, changes, holds)
  claim is_rooted(now)

  prove every id: Id {
    now.state(id) is none
      or is_placed(changes, holds, id)
      or now.state(id)?.place == was.state(id)?.place
  }
}

internal proof fn one_closes_no_loop(volume: Volume, reserved: Map<Place, Id>, change: Change) {
  require is_tree(volume) and spares_shore_work(volume, change)
  require every need: Obstacle { not is_needed(volume, reserved, change, need) }
  require if change is :move(moved, _, to, _, _) { is_outside(volume, to.folder, moved) }
  claim close_no_loop(volume, [change], [none])

  id = change.id()
  if change.destination() is some(to) {
    prove not is_needed(volume, reserved, change, Obstacle { reason: :no_folder, node: to.folder })
    prove every nodes: SpecSet<Id> {
      if would_be_cut_off(volume, [change], [none], nodes) { not nodes.has(id) }
    } by {
      if change is not :move(_, _, _, _, _) { prove is_cut_off(volume, nodes.without(id)) }
    }
  }
}
