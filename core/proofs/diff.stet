// Why replaying a difference gives its target: what's left after any step is still a difference,
// and all of a difference can go together.

part of diff

internal proof fn diff_from_alike(from: Volume, other: Volume, to: Volume, changes: [Change]) {
  require is_diff(from, to, changes) and are_alike(other, from)
  claim is_diff(other, to, changes)

  prove every change in changes { is_faithful(other, to, change) } by {
    stays_faithful(from, other, to, change)
  }
}

proof fn stays_faithful(was: Volume, now: Volume, to: Volume, change: Change) {
  require is_faithful(was, to, change)
  require every id: Id {
    if change.touches(id) { is_in_place(now, was, id) and is_up_to_date(now, was, id) }
  }

  claim is_faithful(now, to, change)

  if change is :make_file(_, _, some(seen), _, patch) | :rewrite(seen, _, _, _, patch)
      and was.state(seen.id)?.contents is some(basis)
      and now.state(seen.id)?.contents is some(other)
      and to.state(change.id())?.contents is some(after) {
    rebuilds_from_alike(patch, basis, other, after)
  }
}

// A difference stays one if a change borrows the other end's copy of the same bytes.
internal proof fn diff_with_loan(
  from: Volume,
  to: Volume,
  before: [Change],
  change: Change,
  after: [Change],
  loan: Loan,
) {
  require is_diff(from, to, before + [change] + after)
  require change.loan() is some(it) and loan.contents.is_like(it.contents)
  claim is_diff(from, to, before + [change.with_loan(loan)] + after)

  faithful_with_loan(from, to, change, loan)

  prove are_in_order(before + [change.with_loan(loan)] + after)
}

proof fn faithful_with_loan(from: Volume, to: Volume, change: Change, loan: Loan) {
  require is_faithful(from, to, change)
  require change.loan() is some(it) and loan.contents.is_like(it.contents)
  claim is_faithful(from, to, change.with_loan(loan))

  if change is :make_file(_, _, _, _, patch) | :rewrite(_, _, _, _, patch)
      and to.state(change.id())?.contents is some(after) {
    prove every basis: Contents {
      if patch.rebuilds(basis, after) { Patch { ..patch, loan }.rebuilds(basis, after) }
    } by {
      rebuilds_with_loan(patch, loan, basis, after)
    }
  }
}

proof fn faithful_is_unopposed(from: Volume, to: Volume, change: Change) {
  require is_linked(from) and is_linked(to) and is_faithful(from, to, change)
  claim is_unopposed(from, change) == not awaits_move(from, to, change)
  claim is_unopposed(from, change) == spares_shore_work(from, change)
}

// Whether the part of the difference that a change stands for is gone.
spec fn is_settled(now: Volume, to: Volume, change: Change) -> Bool {
  every id: Id {
    if change.relocates(id) { is_in_place(now, to, id) }
  } and (change is :move(_, _, _, _, _) or is_up_to_date(now, to, change.id()))
}

proof fn faithful_settles(was: Volume, now: Volume, to: Volume, change: Change) {
  require is_faithful(was, to, change) and took_effect(was, now, change)
  claim is_settled(now, to, change)
  claim every id: Id {
    if change.touches(id) and is_up_to_date(was, to, id) { is_up_to_date(now, to, id) }
  }
}

proof fn others_stay_faithful(
  was: Volume,
  now: Volume,
  to: Volume,
  applied: Change,
  other: Change,
) {
  require is_faithful(was, to, applied) and is_faithful(was, to, other)
  require took_effect_alone(was, now, applied)
  require may_precede(applied, other) or (may_precede(other, applied) and not other.goes_first())
  claim is_faithful(now, to, other)
}

// Taking one change out of a difference, and applying it, leaves a difference.
internal proof fn diff_without_one(
  was: Volume,
  now: Volume,
  to: Volume,
  before: [Change],
  applied: Change,
  after: [Change],
) {
  require is_diff(was, to, before + [applied] + after) and took_effect_alone(was, now, applied)
  require every change in before { not change.goes_first() }
  claim is_diff(now, to, before + after)

  rest = before + after

  prove every change in rest { is_faithful(now, to, change) } by {
    others_stay_faithful(was, now, to, applied, change)
  }

  faithful_settles(was, now, to, applied)
}

// No change of a difference has a conflict, though an edit may await its move. None is a backup
// that would bury an edit.
internal proof fn diff_is_unopposed(from: Volume, to: Volume, changes: [Change]) {
  require is_linked(from) and is_linked(to) and is_diff(from, to, changes)
  claim every change in changes {
    is_unopposed(from, change) != awaits_move(from, to, change)
      and is_unopposed(from, change) == spares_shore_work(from, change)
      and not buries_edit(from, change)
  } by {
    faithful_is_unopposed(from, to, change)
  }
}

internal proof fn diff_goes_together(
  from: Volume,
  to: Volume,
  reserved: Map<Place, Id>,
  changes: [Change],
) {
  require is_tree(from) and is_tree(to) and is_diff(from, to, changes)
  require every name: Place { not reserved.has(name) }
  require every change in changes { not change.goes_first() }
  claim all_fit(from, reserved, changes)

  diff_is_unopposed(from, to, changes)
  prove every change in changes { agrees_with(to, change) }
  prove relocate_once(changes)
  prove never_clash(from, changes)
  prove every change in changes {
    every need: Obstacle {
      if is_needed(from, reserved, change, need) {
        any helper in changes { helper.meets(need) }
      }
    }
  } by {
    prove not is_in_place(from, to, need.node)
  }

  diff_closes_no_loop(from, to, changes, unopposed(from, changes))
}

// Whether a change puts its node where `to` has it, and only removes what `to` lacks.
spec fn agrees_with(to: Volume, change: Change) -> Bool {
  (if change.destination() is some(place) { to.listed(place) == change.id() } else { true })
    and if change.victim() is some(seen) { to.state(seen.id) is none } else { true }
}

proof fn diff_closes_no_loop(from: Volume, to: Volume, changes: [Change], holds: [Hold?]) {
  require is_tree(to) and every change in changes { agrees_with(to, change) }
  require every id: Id {
    is_in_place(from, to, id) or any change in changes { change.relocates(id) }
  }

  require every i, change in changes { change.is_rewrite() or is_member(holds, i) }
  claim close_no_loop(from, changes, holds)

  prove every nodes: SpecSet<Id> {
    if would_be_cut_off(from, changes, holds, nodes) {
      every id: Id { not nodes.has(id) or to.state(id) is none }
    }
  } by {
    kept = nodes.filter(id => to.state(id) is not none)
    prove every id: Id {
      if kept.has(id) { has_parent_among(to, id, nodes) }
    }

    prove is_cut_off(to, kept)
  }
}

// Whether all that's left of a difference is the edits that were held, from position `next` on.
internal spec fn are_edits_left(
  from: Volume,
  to: Volume,
  changes: [Change],
  holds: [Hold?],
  next: Int,
) -> Bool {
  opaque

  are_in_order(changes)
    and every i, change in changes {
      i < next or is_member(holds, i) or (change.is_rewrite() and is_faithful(from, to, change))
    }
    and every id: Id { is_in_place(from, to, id) }
    and every id: Id {
      is_up_to_date(from, to, id) or any i, change in changes {
        i >= next and not is_member(holds, i) and change.rewrites(id)
      }
    }
}

internal proof fn group_leaves_edits(
  was: Volume,
  now: Volume,
  to: Volume,
  changes: [Change],
  holds: [Hold?],
) {
  require is_diff(was, to, changes) and spares_the_rest(was, now, changes, holds)
  require every i, change in changes {
    if is_member(holds, i) { took_effect(was, now, change) } else { change.is_after_move() }
  }

  claim are_edits_left(now, to, changes, holds, 0)

  prove every i, change in changes {
    if is_member(holds, i) {
      is_settled(now, to, change) and every id: Id {
        if change.touches(id) and is_up_to_date(was, to, id) { is_up_to_date(now, to, id) }
      }
    }
  } by {
    faithful_settles(was, now, to, change)
  }

  prove every id: Id { is_in_place(now, to, id) }
  prove every i, change in changes {
    if not is_member(holds, i) { is_faithful(now, to, change) }
  } by {
    prove every j, other in changes {
      if is_member(holds, j) and other.touches(change.id()) {
        other is :move(_, _, _, _, _) and other.id() == change.id()
      }
    }

    edit_survives_move(was, now, to, change)
  }
}

proof fn edit_survives_move(was: Volume, now: Volume, to: Volume, change: Change) {
  require is_faithful(was, to, change) and change.is_after_move()
  require is_in_place(now, to, change.id())
  require now.state(change.id())?.version == was.state(change.id())?.version
  require identical(now.state(change.id())?.contents, was.state(change.id())?.contents)
  claim is_faithful(now, to, change)
}

// The next of those edits has nothing against it, and applying it leaves the others.
internal proof fn one_edit_less(
  was: Volume,
  to: Volume,
  changes: [Change],
  holds: [Hold?],
  next: Size,
) {
  require is_linked(was) and is_linked(to) and are_edits_left(was, to, changes, holds, next)
  require next < changes.size and not is_member(holds, next)
  claim changes[next].is_rewrite() and is_unopposed(was, changes[next])
  claim every now: Volume {
    if took_effect_alone(was, now, changes[next]) {
      are_edits_left(now, to, changes, holds, next + 1)
    }
  } by {
    faithful_settles(was, now, to, changes[next])
    prove every i, change in changes {
      if i > next and not is_member(holds, i) { is_faithful(now, to, change) }
    } by {
      others_stay_faithful(was, now, to, changes[next], change)
    }
  }

  faithful_is_unopposed(was, to, changes[next])
}
