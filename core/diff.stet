// What it means for a batch to be exactly the difference between two trees. Only claims use this
// module.

part proofs/diff

import ./apply {
  close_no_loop, is_member, meet_all_needs, spares_the_rest, took_effect, took_effect_alone,
  would_be_cut_off,
}
import ./change {
  Change, Obstacle, Seen, buries_edit, is_expected, is_needed, is_unopposed, spares_shore_work,
}
import ./contents { Contents }
import ./group { Hold, all_fit, never_clash, relocate_once, unopposed }
import ./inbox { Frames }
import ./patch { Loan, Patch, rebuilds_from_alike, rebuilds_with_loan }
import ./tree { has_parent_among, is_cut_off, is_linked, is_tree }
import ./volume { Id, Place, State, Volume }
import ./wire { can_be_sent, change_bytes }

// A batch, with the tree that the ship started from and the one that it ended with.
internal data Voyage { from: Volume, to: Volume, changes: List<Change> }

internal spec fn Voyage.is_exact(self) -> Bool {
  opaque

  is_tree(@to) and is_diff(@from, @to, @changes)
}

internal spec fn Voyage.frames(self) -> Frames {
  Frames { list: @changes.map(change_bytes) + [[]] }
}

// Whether two volumes have the same nodes, in the same places, with the same versions and bytes.
internal spec fn are_alike(a: Volume, b: Volume) -> Bool {
  opaque

  every id: Id { is_in_place(a, b, id) and is_up_to_date(a, b, id) }
}

// Whether a node is in the same place in both, or in neither.
internal spec fn is_in_place(a: Volume, b: Volume, id: Id) -> Bool {
  a.state(id)?.place == b.state(id)?.place
}

// Whether a node that's in both has the same version and bytes.
internal spec fn is_up_to_date(a: Volume, b: Volume, id: Id) -> Bool {
  one = a.state(id) else return true
  other = b.state(id) else return true
  one.version == other.version
    and if one.contents is some(file) {
      other.contents is some(it) and file.is_like(it)
    } else {
      other.contents is none
    }
}

// Whether each change is true of the two trees, none is repeated, and no difference is left out.
internal spec fn is_diff(from: Volume, to: Volume, changes: [Change]) -> Bool {
  opaque

  every change in changes { is_faithful(from, to, change) }
    and are_in_order(changes)
    and every id: Id {
      is_in_place(from, to, id) or any change in changes { change.relocates(id) }
    }
    and every id: Id {
      is_up_to_date(from, to, id) or any change in changes { change.rewrites(id) }
    }
}

internal spec fn are_in_order(changes: [Change]) -> Bool {
  every j, later in changes {
    every i in 0..j { may_precede(changes[i], later) }
  }
}

// Edits go first, unless they wait for a move. No node is edited twice, or moved or removed twice.
internal spec fn may_precede(first: Change, later: Change) -> Bool {
  if later.is_rewrite() {
    return not first.rewrites(later.id()) and (first.goes_first() or later.is_after_move())
  }

  every id: Id { not (first.relocates(id) and later.relocates(id)) }
}

// Whether a change expects what `from` has, and gives what `to` has.
internal spec fn is_faithful(from: Volume, to: Volume, change: Change) -> Bool {
  opaque

  if not can_be_sent(change) { return false }
  if change.victim() is some(seen) and not is_removed(from, to, seen) { return false }
  was = from.state(change.id())
  now = to.state(change.id()) else return change is :remove(_)
  match change {
    :make_folder(id, place) =>
      was is none and now.place == place and now.version == id and now.contents is none
    :make_file(_, place, _, version, _) => {
      was is none
        and now.place == place
        and now.version == version
        and change.builds(from, now.contents)
    }
    :rewrite(seen, moved_to, _, version, _) => {
      has_moved = change.is_after_move() and is_seen(was, Seen { ..seen, place: now.place })
      (is_seen(was, seen) or has_moved)
        and (moved_to == now.place or not change.is_after_move())
        and now.version == version
        and change.builds(from, now.contents)
    }
    :move(_, origin, place, _, backup) => {
      was is some(node)
        and node.place == origin
        and now.place == place
        and origin != place
        and is_expected(node.version, backup)
        and is_expected(now.version, backup)
    }
    :remove(_) => false
  }
}

// Whether a change is an edit whose file's move is still a part of the difference.
internal spec fn awaits_move(from: Volume, to: Volume, change: Change) -> Bool {
  change.is_after_move() and not is_in_place(from, to, change.id())
}

internal spec fn is_removed(from: Volume, to: Volume, seen: Seen) -> Bool {
  is_seen(from.state(seen.id), seen) and to.state(seen.id) is none
}

internal spec fn is_seen(state: State?, seen: Seen) -> Bool {
  state is some(node) and node.place == seen.place and node.version == seen.version
}
