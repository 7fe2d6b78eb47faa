// Why a plan is exactly the difference between the log's base and the volume.

part of plan

spec fn are_rewrites(from: Volume, to: Volume, planned: [Planned]) -> Bool {
  every it in planned { it.change.is_rewrite() and is_faithful(from, to, it.change) }
    and every id: Id { rewrites_of(id, planned) <= 1 }
}

spec fn rewrites_of(id: Id, planned: [Planned]) -> Int {
  planned.count(it => it.change.rewrites(id))
}

spec fn is_tied_rightly(log: Log, volume: Volume, unsettled: Unsettled, change: Change) -> Bool {
  :rewrite(file, moved_to, tie, _, _) = change else return true
  was_edited_away = log.entries.get(file.id)?.left_with != volume.state(file.id)?.version
  change.is_after_move() == (was_edited_away and not is_in_place(log.base, volume, file.id))
    and (tie is not none) == (change.is_after_move() or unsettled.moves.has(file.id))
    and (moved_to else file.place) == volume.state(file.id)?.place
}

spec fn are_relocations(from: Volume, to: Volume, planned: [Planned]) -> Bool {
  every it in planned {
    not it.change.is_rewrite() and is_faithful(from, to, it.change)
  } and every id: Id { relocations_of(id, planned) <= 1 }
}

spec fn relocations_of(id: Id, planned: [Planned]) -> Int {
  planned.count(it => it.change.relocates(id))
}

spec fn rewrite_all(from: Volume, to: Volume, planned: [Planned]) -> Bool {
  are_rewrites(from, to, planned) and every id: Id {
    is_up_to_date(from, to, id) or any it in planned { it.change.id() == id }
  }
}

spec fn relocate_all(from: Volume, to: Volume, planned: [Planned]) -> Bool {
  are_relocations(from, to, planned) and every id: Id {
    is_in_place(from, to, id) or relocations_of(id, planned) == 1
  }
}

spec fn has_edits_first(planned: [Planned]) -> Bool {
  every j, it in planned {
    every i in 0..j { planned[i].change.goes_first() or not it.change.goes_first() }
  }
}

proof fn make_a_diff(from: Volume, to: Volume, edits: [Planned], rest: [Planned], all: [Planned]) {
  require rewrite_all(from, to, edits) and relocate_all(from, to, rest)
  require is_permutation(all, edits + rest) and has_edits_first(all)
  claim is_diff(from, to, all.map(it => it.change))

  prove every id: Id { relocations_of(id, all) == relocations_of(id, rest) }
  prove every id: Id { rewrites_of(id, all) == rewrites_of(id, edits) }
  prove every j, it in all {
    every i in 0..j { may_precede(all[i].change, it.change) }
  }
}

spec fn are_removed_files(from: Volume, to: Volume, vacated: Map<Place, Seen>) -> Bool {
  every place, it in vacated {
    it.place == place and is_removed(from, to, it) and not from.is_folder(it.id)
  }
}

// Whether a node that's gone was a file, and another has taken its name.
spec fn is_replaced(from: Volume, vacated: Map<Place, Seen>, id: Id) -> Bool {
  from.state(id) is some(node) and node.contents is not none and not vacated.has(node.place)
}
