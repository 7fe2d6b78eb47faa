// Applies a batch of changes to the shore's volume, and holds back the ones that conflict.
//
// A change is applied as it arrives, if it can be. The others wait for the end of the batch, since
// some only work together, as when two files have traded names. A backup always waits, and so does
// whatever takes its old name. Otherwise another ship's edit could follow the file between the two.
// An edit that depends on its file's move arrives just before it, and is applied just after it.

part proofs/replay

import ./apply {
  apply_group, can_go, is_member, one_closes_no_loop, spares_the_rest, took_effect,
  took_effect_alone,
}
import ./builder { Builder }
import ./change {
  Change, Obstacle, blames_target, buries_edit, is_needed, is_unopposed, mismatch, needs,
}
import ./contents { Contents }
import ./diff {
  are_alike, are_edits_left, diff_goes_together, diff_is_unopposed, diff_with_loan,
  diff_without_one, group_leaves_edits, is_diff, one_edit_less,
}
import ./group { Hold, all_fit, are_all_stuck, has_all_unopposed, is_for_loop, judge, never_clash }
import ./patch { Loan }
import ./tree { is_outside, is_tree }
import ./volume { Id, Place, Volume }

internal type Replay {
  count: Size = 0,
  waiting: List<Change> = [],
  // Each waiting change's position in the batch.
  numbers: List<Size> = [],
  // Where this batch has put each node. The shore may have moved it since.
  placed: Map<Id, Place> = Map(),
  // The bytes that this batch has given each file. The shore may have edited it since.
  internal readonly written: Map<Id, Contents> = Map(),
  // The backups' old names, which nothing may take. At the end of the batch, each is released
  // unless its file was edited ashore.
  reserved: Map<Place, Id> = Map(),
  // The files that had nothing against their tied edits but their place, when the batch ended.
  astray: Set<Id> = Set(),
  builder: Builder = Builder.new(),
  // The batch so far, and the positions in it of the changes that have been applied.
  internal readonly offered: ProofOnly<List<Change>> = proof_only([]),
  internal readonly applied: ProofOnly<SpecSet<Size>> = proof_only(SpecSet<Size>()),
}

// Whether each change so far has either been applied or is waiting, and not both.
internal spec fn Replay.accounts_for_all(self) -> Bool {
  @offered.size == @count
    and @accounts_up_to(@count)
    and every n: Size { n < @count or not @applied.has(n) }
}

// The same, for the changes before position `end`. None after those is waiting.
spec fn Replay.accounts_up_to(self, end: Int) -> Bool {
  @are_unapplied(@waiting, @numbers)
    and every n in @numbers { n < end }
    and every n: Size { n >= end or @applied.has(n) or @numbers.has(n) }
}

// Whether these are changes of the batch, in order, that haven't been applied.
spec fn Replay.are_unapplied(self, changes: [Change], numbers: [Size]) -> Bool {
  changes.size == numbers.size and every i, n in numbers {
    @is_unapplied(changes[i], n) and every j in 0..i { numbers[j] < n }
  }
}

spec fn Replay.is_unapplied(self, change: Change, number: Size) -> Bool {
  number < @offered.size and identical(change, @offered[number]) and not @applied.has(number)
}

// Whether this replay remembers all that it had applied earlier.
internal spec fn Replay.remembers(self, earlier: Replay) -> Bool {
  every n: Size { @applied.has(n) or not earlier.applied.has(n) }
}

// Whether the waiting changes and the `coming` ones are all that's between a volume and a target.
internal spec fn Replay.heads_for(self, volume: Volume, target: Volume, coming: [Change]) -> Bool {
  opaque

  is_tree(target)
    and is_diff(volume, target, @waiting + coming)
    and every change in @waiting { not change.goes_first() }
    and every name, _ in @reserved {
      any change in @waiting { change.reused_name() == name }
    }
}

// What `admit` does to the waiting changes, the reserved names and the volume.
spec fn admitted(
  earlier: Replay,
  was: Volume,
  replay: Replay,
  now: Volume,
  change: Change,
) -> Bool {
  every name: Place {
    change.reused_name() == name or replay.reserved.get(name) == earlier.reserved.get(name)
  }
    and if change.reused_name() is none and is_free(was, earlier.reserved, change) {
      took_effect_alone(was, now, change) and identical(replay.waiting, earlier.waiting)
    } else {
      identical(now, was) and identical(replay.waiting, earlier.waiting + [change])
    }
}

// A change that was held back. Here `hold.waits_for` is a position in the batch, as `number` is.
internal data Held { number: Size, hold: Hold, is_about_target: Bool = false }

internal fn Replay.new() -> Replay { Replay {} }

// Takes the batch's next change.
internal fn Replay.offer(edit self, edit volume: Volume, take change: Change) {
  proved require is_tree(volume) and @accounts_for_all()
  claim is_tree(volume) and @accounts_for_all() and @remembers(old self)
  claim identical(@offered, old @offered + [change])
  claim every target: Volume {
    every coming: List<Change> {
      if (old self).heads_for(old volume, target, [change] + coming) {
        @heads_for(volume, target, coming)
      }
    }
  }

  @admit(edit volume, change)
  @release_edit(edit volume)
}

// If the latest change was applied, and the one before is an edit that was waiting for it, that's
// tried again.
fn Replay.release_edit(edit self, edit volume: Volume) {
  proved require is_tree(volume) and @accounts_for_all()
  claim is_tree(volume) and @accounts_for_all() and @remembers(old self)
  claim every target: Volume {
    every coming: List<Change> {
      if (old self).heads_for(old volume, target, coming) { @heads_for(volume, target, coming) }
    }
  } by {
    release_stays_on_course(old self, old volume, self, volume, target, coming)
  }

  if @numbers.last() == @count - 2 and @waiting.last() is some(last) and last.is_after_move() {
    number = @numbers.remove(@numbers.size - 1)
    @try_alone(edit volume, @waiting.remove(@waiting.size - 1), number)
  }
}

// Applies a change, or has it wait.
fn Replay.admit(edit self, edit volume: Volume, take change: Change) {
  proved require is_tree(volume) and @accounts_for_all()
  claim is_tree(volume) and @accounts_for_all() and @remembers(old self)
  claim identical(@offered, old @offered + [change])

  // A change that has nothing in its way is applied at once, unless it's a backup. Any other waits.
  claim admitted(old self, old volume, self, volume, change)
  claim every target: Volume {
    every coming: List<Change> {
      if (old self).heads_for(old volume, target, [change] + coming) {
        @heads_for(volume, target, coming)
      }
    }
  } by {
    stays_on_course(old self, old volume, self, volume, change, target, coming)
  }

  @offered = proof_only(@offered + [change])
  if change.reused_name() is some(name) {
    @reserved[name] = change.id()
    @wait(change, @count)
  } else {
    @try_alone(edit volume, change, @count)
  }

  @count += 1
}

// Ends the batch, and returns the changes that can't be applied, in order.
internal fn Replay.finish(edit self, edit volume: Volume) -> List<Held> {
  proved require is_tree(volume) and @accounts_for_all()
  claim is_tree(volume) and @accounts_for_all() and @remembers(old self)

  claim @holds_only_what_it_must(volume, result)

  // A batch that's the difference between the volume and some target gives that target.
  claim every target: Volume {
    if (old self).heads_for(old volume, target, []) {
      result.is_empty() and are_alike(volume, target)
    }
  }

  // Only a backup's old name is kept from others, and only if its file was edited ashore.
  claim every name, _ in @reserved { (old @reserved).has(name) }
  claim every change in old @waiting {
    if change.reused_name() is some(name) and @reserved.has(name) {
      buries_edit(old volume, change)
    }
  }

  for i, change in @waiting {
    invariant every name, _ in @reserved {
      (old @reserved).has(name) and every j in 0..i {
        @waiting[j].reused_name() != name or buries_edit(volume, @waiting[j])
      }
    }

    if change.reused_name() is some(name) and not buries_edit(volume, change) {
      @reserved.swap_remove(name)
    }
  }

  // This has to be seen now, before the ship's own files take the backups' old names.
  @astray = Set.of(@waiting.filter_map(change => {
    is_tied = change is :rewrite(_, _, some(_), _, _)
    if is_tied and mismatch(volume, change)?.reason == :moved { change.id() } else { none }
  }))

  prove every target: Volume {
    if (old self).heads_for(volume, target, []) {
      is_last_step(volume, target, @reserved, @waiting)
    }
  } by {
    diff_is_unopposed(volume, target, @waiting)
  }

  // What's applied in one round may clear the way for more. The reasons come from a round in which
  // nothing was, so they describe the final tree.
  loop {
    invariant every target: Volume {
      if (old self).heads_for(old volume, target, []) {
        is_last_step(volume, target, @reserved, @waiting)
      }
    }

    before = @waiting.size
    holds = @try_waiting(edit volume)
    if @waiting.size == before { return @explain(volume, holds) }
  }
}

// Whether none of the waiting changes could go alone, and all are reported, apart from a removal
// of what's gone. Unless folder moves closed a loop, no group of them could go either.
spec fn Replay.holds_only_what_it_must(self, volume: Volume, held: [Held]) -> Bool {
  every change in @waiting { not is_free(volume, @reserved, change) }
    and every i, number in @numbers {
      is_moot(volume, @waiting.get(i)) or any it in held { it.number == number }
    }
    and (are_all_stuck(volume, @reserved, @waiting)
      or any it in held { is_for_loop(it.hold) }
      or not never_clash(volume, @waiting))
}

spec fn is_moot(volume: Volume, change: Change?) -> Bool {
  change is some(:remove(seen)) and volume.state(seen.id) is none
}

// Whether each waiting change has a hold, and none could go alone. Unless folder moves closed a
// loop, no group of them could go either.
spec fn Replay.is_stuck(self, volume: Volume, holds: [Hold?]) -> Bool {
  holds.size == @waiting.size
    and every i, change in @waiting {
      holds[i] is not none and not is_free(volume, @reserved, change)
    }
    and (are_all_stuck(volume, @reserved, @waiting)
      or holds.any(is_for_loop)
      or not never_clash(volume, @waiting))
}

// Applies the waiting changes that can go together, and then those that can go alone. It returns
// why the others couldn't go with the first.
fn Replay.try_waiting(edit self, edit volume: Volume) -> List<Hold?> {
  proved require is_tree(volume) and @accounts_for_all()
  claim is_tree(volume) and @accounts_for_all() and @remembers(old self)
  claim if @waiting.size == old @waiting.size { @is_stuck(volume, result) }
  claim every target: Volume {
    if is_last_step(old volume, target, @reserved, old @waiting) {
      @waiting.is_empty() and is_last_step(volume, target, @reserved, @waiting)
    }
  }

  changes = @waiting.take()
  numbers = @numbers.take()
  holds = judge(volume, @reserved, changes)
  @apply_together(edit volume, changes, proof_only(numbers), holds)
  prove every target: Volume {
    if is_last_step(old volume, target, @reserved, changes) {
      are_edits_left(volume, target, changes, holds, 0)
    }
  } by {
    last_step_leaves_edits(old volume, volume, target, @reserved, changes, holds)
  }

  spec judged = self
  spec tree = volume
  spec round = changes
  for i, change in take changes {
    invariant @accounts_up_to(numbers.get(i) else @count)
    invariant every n: Size {
      n < (numbers.get(i) else @count) or @applied.has(n) == judged.applied.has(n)
    }

    invariant every target: Volume {
      if is_last_step(old volume, target, @reserved, round) {
        @waiting.is_empty() and are_edits_left(volume, target, round, holds, i)
      }
    }

    invariant if @waiting.size == i {
      identical(volume, tree)
        and identical(@waiting, round[..i])
        and @numbers == numbers[..i]
        and every j in 0..i {
          holds[j] is not none and not is_free(tree, @reserved, round[j])
        }
    }

    if holds[i] is none { continue }
    spec last = volume
    @try_alone(edit volume, change, numbers[i])
    prove every target: Volume {
      if is_last_step(old volume, target, @reserved, round) {
        is_free(last, @reserved, round[i]) and are_edits_left(volume, target, round, holds, i + 1)
      }
    } by {
      one_edit_less(last, target, round, holds, i)
    }
  }

  holds
}

// Works out what each conflict should say, once no waiting change can go.
fn Replay.explain(self, volume: Volume, holds: [Hold?]) -> List<Held> {
  proved require @accounts_for_all() and @is_stuck(volume, holds)
  claim @holds_only_what_it_must(volume, result) and result.size <= @waiting.size

  var held = List<Held>()
  for i, change in @waiting {
    invariant held.size <= i
    invariant every j in 0..i {
      is_moot(volume, @waiting[j]) or any it in held { it.number == @numbers[j] }
    }

    invariant every j in 0..i {
      not is_for_loop(holds[j]) or any it in held { is_for_loop(it.hold) }
    }

    hold = holds[i] else panic("every waiting change is held")
    obstacle = @ashore(volume, change, hold.obstacle) else continue

    // An edit's move is the next change, and if that's still here, it's held too.
    next = @numbers[i] + 1
    needs_next =
      obstacle.reason is :moved and change.is_after_move() and @numbers.get(i + 1) == next
    waits_for = if needs_next { next } else { hold.waits_for.map(other => @numbers[other]) }
    is_about_target = blames_target(volume, change, obstacle)
    held.push(Held { number: @numbers[i], hold: Hold { obstacle, waits_for }, is_about_target })
  }

  held
}

// Returns the part of an obstacle that's the shore's doing. If it's the ship that gave a node's old
// name to another, then all that happened ashore is that it was moved or removed.
fn Replay.ashore(self, volume: Volume, change: Change, obstacle: Obstacle) -> Obstacle? {
  if change is :rewrite(seen, _, _, _, _)
      and obstacle.reason is :replaced
      and @astray.has(seen.id) {
    return Obstacle { reason: :moved, node: seen.id }
  }

  if obstacle.reason is not :replaced or volume.node(change.id()) is not none { return obstacle }
  if @placed.get(obstacle.node) != volume.node(obstacle.node)?.place { return obstacle }
  if change is :remove(_) { none } else { Obstacle { reason: :removed, node: change.id() } }
}

fn Replay.try_alone(edit self, edit volume: Volume, take change: Change, number: Size) {
  proved require is_tree(volume) and @accounts_up_to(number) and @is_unapplied(change, number)
  claim is_tree(volume) and @accounts_up_to(number + 1)
  claim every n: Size { n == number or @applied.has(n) == (old @applied).has(n) }
  claim if is_free(old volume, @reserved, change) {
    @applied.has(number)
      and took_effect_alone(old volume, volume, change)
      and identical(@waiting, old @waiting)
  } else {
    identical(volume, old volume)
      and identical(@waiting, old @waiting + [change])
      and @numbers == old @numbers + [number]
  }

  if can_go_alone(volume, @reserved, change) {
    @apply_together(edit volume, [change], proof_only([number]), [none])
  } else {
    @wait(change, number)
  }
}

fn Replay.wait(edit self, take change: Change, number: Size) {
  @waiting.push(change)
  @numbers.push(number)
}

// Whether a change has no conflict, needs no other change, and closes no loop.
spec fn is_free(volume: Volume, reserved: Map<Place, Id>, change: Change) -> Bool {
  opaque

  is_unopposed(volume, change)
    and every need: Obstacle { not is_needed(volume, reserved, change, need) }
    and if change is :move(id, _, to, _, _) { is_outside(volume, to.folder, id) } else { true }
}

fn can_go_alone(volume: Volume, reserved: Map<Place, Id>, change: Change) -> Bool {
  proved require is_tree(volume)
  claim result == is_free(volume, reserved, change)
  claim if result { can_go(volume, reserved, [change], [none]) } by {
    one_closes_no_loop(volume, reserved, change)
  }

  mismatch(volume, change) is none
    and needs(volume, reserved, change).is_empty()
    and not (change is :move(id, _, to, _, _) and volume.is_within(to.folder, id))
}

// This is the only way that a replay changes the volume.
fn Replay.apply_together(
  edit self,
  edit volume: Volume,
  changes: [Change],
  numbers: ProofOnly<List<Size>>,
  holds: [Hold?],
) {
  proved require is_tree(volume) and can_go(volume, @reserved, changes, holds)

  // No change is applied twice.
  proved require @are_unapplied(changes, numbers)
  claim apply_group.calls.size == 1
  claim every n: Size {
    @applied.has(n) == ((old @applied).has(n) or is_among(n, numbers, holds, numbers.size))
  }

  claim is_tree(volume)
  claim every i, change in changes {
    if is_member(holds, i) { took_effect(old volume, volume, change) }
  }

  claim spares_the_rest(old volume, volume, changes, holds)
  claim holds.has(none) or identical(volume, old volume)

  apply_group(edit volume, @reserved, changes, holds, edit @builder)
  for i, change in changes {
    if holds[i] is not none { continue }
    @applied = proof_only(@applied.with_key(numbers[i]))
    if change.destination() is some(to) { @placed[change.id()] = to }
    if change is :make_file(_, _, _, _, _) | :rewrite(_, _, _, _, _)
        and volume.existing(change.id()).body is :file(contents) {
      @written[change.id()] = contents
    }
  }
}

// Whether a number belongs to a member among the first `done` changes.
spec fn is_among(number: Size, numbers: [Size], holds: [Hold?], done: Int) -> Bool {
  any i, n in numbers { i < done and is_member(holds, i) and n == number }
}
