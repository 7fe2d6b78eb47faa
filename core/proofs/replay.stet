// Why a replay stays on course for a target.

part of replay

proof fn stays_on_course(
  earlier: Replay,
  was: Volume,
  replay: Replay,
  now: Volume,
  change: Change,
  target: Volume,
  coming: [Change],
) {
  require is_tree(was) and admitted(earlier, was, replay, now, change)
  require earlier.heads_for(was, target, [change] + coming)
  claim replay.heads_for(now, target, coming)

  all = earlier.waiting + [change] + coming
  diff_is_unopposed(was, target, all)
  if change.reused_name() is none and is_free(was, earlier.reserved, change) {
    diff_without_one(was, now, target, earlier.waiting, change, coming)
  }
}

// Whether these changes are all that's between a volume and a target, and no name is reserved.
spec fn is_last_step(
  volume: Volume,
  target: Volume,
  reserved: Map<Place, Id>,
  changes: [Change],
) -> Bool {
  opaque

  is_tree(target)
    and is_diff(volume, target, changes)
    and every change in changes { not change.is_rewrite() }
    and every name: Place { not reserved.has(name) }
}
