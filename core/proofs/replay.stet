// Why a replay stays on course for a target.

part of replay

proof fn stays_on_course(
  earlier: Replay,
  was: Volume,
  replay: Replay,
  now: Volume,
  change: Change,
  target: Volume,
  coming: [Change],
) {
  require is_tree(was) and admitted(earlier, was, replay, now, change)
  require earlier.heads_for(was, target, [change] + coming)
  claim replay.heads_for(now, target, coming)

  all = earlier.waiting + [change] + coming
  diff_is_unopposed(was, target, all)
  if change.reused_name() is none and is_free(was, earlier.reserved, change) {
    diff_without_one(was, now, target, earlier.waiting, change, coming)
  }
}

proof fn release_stays_on_course(
  earlier: Replay,
  was: Volume,
  replay: Replay,
  now: Volume,
  target: Volume,
  coming: [Change],
) {
  require earlier.heads_for(was, target, coming) and identical(replay.reserved, earlier.reserved)
  require (identical(now, was) and identical(replay.waiting, earlier.waiting))
    or (earlier.waiting.last() is some(last)
      and last.is_after_move()
      and identical(earlier.waiting, replay.waiting + [last])
      and took_effect_alone(was, now, last))
  claim replay.heads_for(now, target, coming)

  if replay.waiting.size < earlier.waiting.size {
    diff_without_one(was, now, target, replay.waiting, earlier.waiting[replay.waiting.size], coming)
  }
}

// Whether these changes are all that's between a volume and a target, and no name is reserved.
spec fn is_last_step(
  volume: Volume,
  target: Volume,
  reserved: Map<Place, Id>,
  changes: [Change],
) -> Bool {
  opaque

  is_tree(target)
    and is_diff(volume, target, changes)
    and every change in changes { not change.goes_first() }
    and every name: Place { not reserved.has(name) }
}

// In the last step, all goes together but the edits that await their moves.
proof fn last_step_leaves_edits(
  was: Volume,
  now: Volume,
  target: Volume,
  reserved: Map<Place, Id>,
  changes: [Change],
  holds: [Hold?],
) {
  require is_tree(was) and is_last_step(was, target, reserved, changes)
  require if all_fit(was, reserved, changes) { has_all_unopposed(was, changes, holds) }
  require spares_the_rest(was, now, changes, holds)
  require every i, change in changes {
    if is_member(holds, i) { took_effect(was, now, change) }
  }

  claim are_edits_left(now, target, changes, holds, 0)

  diff_goes_together(was, target, reserved, changes)
  diff_is_unopposed(was, target, changes)
  group_leaves_edits(was, now, target, changes, holds)
}

internal proof fn on_course_with_loan(
  replay: Replay,
  volume: Volume,
  target: Volume,
  change: Change,
  coming: [Change],
  loan: Loan,
) {
  require replay.heads_for(volume, target, [change] + coming)
  require change.loan() is some(it) and loan.contents.is_like(it.contents)
  claim replay.heads_for(volume, target, [change.with_loan(loan)] + coming)

  diff_with_loan(volume, target, replay.waiting, change, coming, loan)
}
