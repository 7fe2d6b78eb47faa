// Why the changes that `settle` doesn't hold can be applied together.

part of group

// Whether these verdicts have all the holds and links of earlier ones.
spec fn Verdicts.follows(self, earlier: Verdicts) -> Bool {
  @holds.size == earlier.holds.size
    and identical(@movers, earlier.movers)
    and every i in 0..@holds.size {
      if is_member(@holds, i) { is_member(earlier.holds, i) }
    }
    and every helper: Size {
      every change: Size {
        if earlier.links(helper, change) { @links(helper, change) }
      }
    }
}

// Whether a change is on record as counting on a helper.
spec fn Verdicts.links(self, helper: Int, change: Int) -> Bool {
  0 <= helper < @dependents.size and any it in @dependents[helper] { it.change == change }
}

spec fn Verdicts.has_helpers(
  self,
  volume: Volume,
  reserved: Map<Place, Id>,
  changes: [Change],
  change: Int,
) -> Bool {
  0 <= change < changes.size and every need: Obstacle {
    if is_needed(volume, reserved, changes[change], need) { @has_helper(changes, change, need) }
  }
}

spec fn Verdicts.has_helper(self, changes: [Change], change: Int, need: Obstacle) -> Bool {
  @movers.get(need.node) is some(helper)
    and helper < changes.size
    and changes[helper].meets(need)
    and @links(helper, change)
}

// Whether all that counts on a held change is held too, apart from the `fresh` holds.
spec fn Verdicts.has_passed_on(self, fresh: [Size]) -> Bool {
  every helper: Size {
    every change: Size {
      if helper < @holds.size and @links(helper, change) and is_member(@holds, change) {
        is_member(@holds, helper) or fresh.has(helper)
      }
    }
  }
}

proof fn helpers_are_members(
  volume: Volume,
  reserved: Map<Place, Id>,
  changes: [Change],
  linked: Verdicts,
  now: Verdicts,
) {
  require linked.holds.size == changes.size and now.follows(linked) and now.has_passed_on([])
  require every i in 0..changes.size {
    if is_member(linked.holds, i) { linked.has_helpers(volume, reserved, changes, i) }
  }

  claim meet_all_needs(volume, reserved, changes, now.holds)
}

spec fn are_movers(found: Map<Id, Size>, changes: [Change]) -> Bool {
  every id, i in found { i < changes.size and changes[i].relocates(id) }
}

spec fn is_noted(change: Change, nodes: Set<Id>, places: Set<Place>) -> Bool {
  opaque

  nodes.has(change.id())
    and if change.victim() is some(seen) { nodes.has(seen.id) } else { true }
    and if change.destination() is some(to) { places.has(to) } else { true }
}

// Whether these are the folders that the members among the first `done` changes put their nodes in.
spec fn are_new_parents(
  parents: Map<Id, Id>,
  changes: [Change],
  holds: [Hold?],
  done: Int,
) -> Bool {
  every i, change in changes {
    if i < done and is_member(holds, i) and change.destination() is not none {
      parents.has(change.id())
    }
  }
    and every id, folder in parents {
      any i, change in changes {
        is_member(holds, i) and change.id() == id and change.destination()?.folder == folder
      }
    }
}

proof fn none_closes_a_loop(
  volume: Volume,
  parents: Map<Id, Id>,
  changes: [Change],
  holds: [Hold?],
) {
  require are_new_parents(parents, changes, holds, changes.size)
  require every id, _ in parents { reaches_root(volume, parents, id) }
  claim close_no_loop(volume, changes, holds)

  prove every nodes: SpecSet<Id> {
    if would_be_cut_off(volume, changes, holds, nodes) { is_cut_off_with(volume, parents, nodes) }
  }
}

spec fn parent_with(volume: Volume, parents: Map<Id, Id>, id: Id) -> Id? {
  parents.get(id) else volume.state(id)?.place.folder
}

spec fn is_cut_off_with(volume: Volume, parents: Map<Id, Id>, nodes: SpecSet<Id>) -> Bool {
  every id: Id {
    if nodes.has(id) {
      id != root and parent_with(volume, parents, id) is some(up) and nodes.has(up)
    }
  }
}

spec fn reaches_root(volume: Volume, parents: Map<Id, Id>, id: Id) -> Bool {
  every nodes: SpecSet<Id> {
    if is_cut_off_with(volume, parents, nodes) { not nodes.has(id) }
  }
}

proof fn reaches_root_by_parent(volume: Volume, parents: Map<Id, Id>, id: Id) {
  claim reaches_root(volume, parents, root)
  claim if parent_with(volume, parents, id) is some(up) and reaches_root(volume, parents, up) {
    reaches_root(volume, parents, id)
  }
}

// ## Why nothing is held without cause

spec fn are_forced(
  volume: Volume,
  reserved: Map<Place, Id>,
  changes: [Change],
  holds: [Hold?],
) -> Bool {
  every i in 0..holds.size {
    is_member(holds, i) or is_stuck(volume, reserved, changes, i)
  }
}

spec fn keeps_unopposed(volume: Volume, changes: [Change], was: [Hold?], now: [Hold?]) -> Bool {
  every i, change in changes {
    if is_member(was, i) and is_unopposed(volume, change) { is_member(now, i) }
  }
}

spec fn has_all_movers(found: Map<Id, Size>, changes: [Change]) -> Bool {
  every change in changes {
    every id: Id { found.has(id) or not change.relocates(id) }
  }
}

proof fn stuck_without_helper(
  volume: Volume,
  reserved: Map<Place, Id>,
  changes: [Change],
  found: Map<Id, Size>,
  change: Size,
  need: Obstacle,
) {
  require relocate_once(changes) and are_movers(found, changes) and has_all_movers(found, changes)
  require change < changes.size and is_needed(volume, reserved, changes[change], need)
  claim is_stuck(volume, reserved, changes, change)
    or (found.get(need.node) is some(helper)
      and changes[helper].meets(need)
      and not is_stuck(volume, reserved, changes, helper))
}

// Whether each change that's on record as counting on a helper can't go without it.
spec fn Verdicts.are_links_real(
  self,
  volume: Volume,
  reserved: Map<Place, Id>,
  changes: [Change],
) -> Bool {
  every helper: Size {
    every change: Size {
      if @links(helper, change) and is_stuck(volume, reserved, changes, helper) {
        is_stuck(volume, reserved, changes, change)
      }
    }
  }
}

// Whether a chain of links leads from one of the `starts` to a change.
spec fn Verdicts.leads_to(self, starts: [Size], change: Int) -> Bool {
  opaque

  every set: SpecSet<Int> {
    if @is_closed(starts, set) { set.has(change) }
  }
}

spec fn Verdicts.is_closed(self, starts: [Size], set: SpecSet<Int>) -> Bool {
  every start in starts { set.has(start) } and every helper: Size {
    every change: Size {
      if @links(helper, change) and change < @holds.size and set.has(helper) { set.has(change) }
    }
  }
}

proof fn leads_on(verdicts: Verdicts, starts: [Size], helper: Size, change: Size) {
  require verdicts.leads_to(starts, helper)
    and verdicts.links(helper, change)
    and change < verdicts.holds.size
  claim verdicts.leads_to(starts, change)
}

spec fn Verdicts.only_adds_dependents(self, earlier: Verdicts, starts: [Size]) -> Bool {
  @holds.size == earlier.holds.size and every i, hold in earlier.holds {
    @holds[i] == hold or (hold is none and earlier.leads_to(starts, i))
  }
}

proof fn dependents_are_forced(
  volume: Volume,
  reserved: Map<Place, Id>,
  changes: [Change],
  was: Verdicts,
  starts: [Size],
  now: Verdicts,
) {
  require are_forced(volume, reserved, changes, was.holds)
    and was.are_links_real(volume, reserved, changes)
  require every start in starts { start < was.holds.size and not is_member(was.holds, start) }
  require now.only_adds_dependents(was, starts)
  claim are_forced(volume, reserved, changes, now.holds)

  stuck =
    SpecSet.of(range_list(0, was.holds.size)).filter(i => is_stuck(volume, reserved, changes, i))
  prove every i in 0..was.holds.size { stuck.has(i) == is_stuck(volume, reserved, changes, i) }
}

proof fn only_conflicts_are_held(
  volume: Volume,
  reserved: Map<Place, Id>,
  changes: [Change],
  holds: [Hold?],
) {
  require holds.size == changes.size
  require all_fit(volume, reserved, changes) and are_forced(volume, reserved, changes, holds)
  require every i, change in changes { is_unopposed(volume, change) or not is_member(holds, i) }
  claim has_all_unopposed(volume, changes, holds) and close_no_loop(volume, changes, holds)

  group = unopposed(volume, changes)
  prove every i in 0..changes.size { is_member(holds, i) == is_member(group, i) }
}

proof fn all_reach_root(volume: Volume, parents: Map<Id, Id>, changes: [Change], holds: [Hold?]) {
  require are_new_parents(parents, changes, holds, changes.size)
  require are_apart(changes, holds) and close_no_loop(volume, changes, holds)
  claim every id, _ in parents { reaches_root(volume, parents, id) }
}

// Whether going up from `start` passes just the nodes of `trail`, and then comes to `end`.
spec fn is_way_up(volume: Volume, parents: Map<Id, Id>, start: Id, trail: [Id], end: Id) -> Bool {
  (start == end or trail.has(start)) and every id in trail {
    id != root and parent_with(volume, parents, id) is some(up) and (up == end or trail.has(up))
  }
}

proof fn never_reaches_root(volume: Volume, parents: Map<Id, Id>, start: Id, trail: [Id], end: Id) {
  require is_way_up(volume, parents, start, trail, end) and trail.has(end)
  claim not reaches_root(volume, parents, start)

  prove is_cut_off_with(volume, parents, SpecSet.of(trail))
}
