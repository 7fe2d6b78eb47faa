// Decides which of a group of changes can be applied together.
//
// It starts by supposing that they all can. It holds each one that conflicts with the shore, and
// then each one that needed something of a held one. So nothing is held without a chain of needs
// that leads to a conflict.

part proofs/group

import ./apply {
  are_apart, are_safe, can_go, close_no_loop, is_member, is_placed, meet_all_needs, overlap,
  removes_folder_of, would_be_cut_off,
}
import ./change {
  Change, Obstacle, is_needed, is_sensible, is_unopposed, mismatch, needs, spares_shore_work,
}
import ./tangle { untangle }
import ./tree { has_parent_among, is_linked }
import ./volume { Id, Place, Volume, root }

// `waits_for` is the held change that would have cleared the obstacle, if there is one.
internal data Hold { obstacle: Obstacle, waits_for: Size? = none }

internal fn is_for_loop(hold: Hold?) -> Bool {
  hold is some(it) and it.obstacle.reason is :inside_itself
}

// A change that counts on another one to clear an obstacle.
data Dependent { change: Size, obstacle: Obstacle }

type Verdicts {
  holds: List<Hold?>,
  dependents: List<List<Dependent>>,
  // The change that makes, moves or removes each node.
  movers: Map<Id, Size>,
}

// Whether a group has no conflict of its own, and depends on no change outside it.
internal spec fn is_independent(
  volume: Volume,
  reserved: Map<Place, Id>,
  changes: [Change],
  group: [Hold?],
) -> Bool {
  every i, change in changes {
    if is_member(group, i) { is_unopposed(volume, change) }
  } and meet_all_needs(volume, reserved, changes, group)
}

// Whether a change has a conflict or depends on one, however indirectly.
internal spec fn is_stuck(
  volume: Volume,
  reserved: Map<Place, Id>,
  changes: [Change],
  i: Int,
) -> Bool {
  opaque

  every group: List<Hold?> {
    not (is_member(group, i) and is_independent(volume, reserved, changes, group))
  }
}

internal spec fn are_all_stuck(
  volume: Volume,
  reserved: Map<Place, Id>,
  changes: [Change],
) -> Bool {
  every i in 0..changes.size { is_stuck(volume, reserved, changes, i) }
}

// Whether no two changes contradict each other, as forged ones could.
internal spec fn never_clash(volume: Volume, changes: [Change]) -> Bool {
  relocate_once(changes) and every i, a in changes {
    every j, b in changes {
      if is_unopposed(volume, a) and is_unopposed(volume, b) {
        not removes_folder_of(a, b) and (i == j or not overlap(a, b))
      }
    }
  }
}

internal spec fn relocate_once(changes: [Change]) -> Bool {
  every i, a in changes {
    every j, b in changes {
      every id: Id { i == j or not (a.relocates(id) and b.relocates(id)) }
    }
  }
}

// Whether there's no reason to hold any of these changes that has no conflict of its own.
internal spec fn all_fit(volume: Volume, reserved: Map<Place, Id>, changes: [Change]) -> Bool {
  opaque

  never_clash(volume, changes)
    and is_independent(volume, reserved, changes, unopposed(volume, changes))
    and close_no_loop(volume, changes, unopposed(volume, changes))
}

// The group of all the changes that have no conflict of their own.
internal spec fn unopposed(volume: Volume, changes: [Change]) -> [Hold?] {
  opaque

  claim result.size == changes.size
  claim every i, change in changes { is_member(result, i) == is_unopposed(volume, change) }

  hold: Hold? = Hold { obstacle: Obstacle { reason: :invalid, node: root } }
  changes.map(change => if is_unopposed(volume, change) { none } else { hold })
}

internal spec fn has_all_unopposed(volume: Volume, changes: [Change], holds: [Hold?]) -> Bool {
  every i, change in changes { is_member(holds, i) or not is_unopposed(volume, change) }
}

// Returns why each change has to be held, or none for those that can be applied together.
internal fn judge(volume: Volume, reserved: Map<Place, Id>, changes: [Change]) -> List<Hold?> {
  proved require is_linked(volume)
  claim can_go(volume, reserved, changes, result)
  claim if never_clash(volume, changes) and not result.has(none) and not result.any(is_for_loop) {
    are_all_stuck(volume, reserved, changes)
  }

  claim if all_fit(volume, reserved, changes) { has_all_unopposed(volume, changes, result) }

  holds = settle(volume, reserved, changes, List<Hold?>.filled(changes.size, none))
  if holds.has(none) { return holds }
  freed = untangle(volume, reserved, changes, holds)
  if freed.is_empty() { return holds }
  var proposed = copy holds
  for change in freed { proposed[change] = none }
  settled = settle(volume, reserved, changes, proposed)
  if settled.has(none) { settled } else { holds }
}

// Adds to the holds, until the other changes can be applied together.
internal fn settle(
  volume: Volume,
  reserved: Map<Place, Id>,
  changes: [Change],
  take holds: List<Hold?>,
) -> List<Hold?> {
  spec is_whole = all_fit(volume, reserved, changes) and every hold in old holds { hold is none }
  require holds.size == changes.size
  proved require is_linked(volume)
  claim can_go(volume, reserved, changes, result)
  claim if never_clash(volume, changes) and are_forced(volume, reserved, changes, holds) {
    result.any(is_for_loop) or are_forced(volume, reserved, changes, result)
  }

  claim if is_whole { has_all_unopposed(volume, changes, result) }

  spec is_fair = never_clash(volume, changes) and are_forced(volume, reserved, changes, holds)
  var verdicts = Verdicts {
    holds,
    dependents: List.filled(changes.size, List<Dependent>()),
    movers: movers(changes),
  }

  verdicts.hold_mismatches(volume, changes)
  verdicts.hold_clashes(changes)
  spec checked = verdicts
  for i in 0..changes.size {
    invariant verdicts.follows(checked)
    invariant if is_fair {
      are_forced(volume, reserved, changes, verdicts.holds)
        and verdicts.are_links_real(volume, reserved, changes)
    }

    if verdicts.holds[i] is none { verdicts.link_needs(volume, reserved, changes, i) }
  }

  var fresh = List<Size>()
  for i, hold in verdicts.holds {
    invariant every j in 0..i { is_member(verdicts.holds, j) or fresh.has(j) }

    if hold is not none { fresh.push(i) }
  }

  // A move that's held leaves its folder where it was, which can close another loop.
  spec linked = verdicts
  spec first = fresh
  loop {
    invariant verdicts.holds.any(is_for_loop) or (identical(verdicts, linked) and fresh == first)
    invariant if is_whole { identical(verdicts, linked) and fresh == first }

    verdicts.hold_dependents(fresh)
    proof if is_fair and (is_whole or not verdicts.holds.any(is_for_loop)) {
      dependents_are_forced(volume, reserved, changes, linked, first, verdicts)
    }

    proof if is_whole {
      only_conflicts_are_held(volume, reserved, changes, verdicts.holds)
    }

    fresh = verdicts.break_loops(volume, changes)
    if fresh.is_empty() {
      proof helpers_are_members(volume, reserved, changes, linked, verdicts)
      return verdicts.holds
    }
  }
}

internal fn movers(changes: [Change]) -> Map<Id, Size> {
  claim are_movers(result, changes) and has_all_movers(result, changes)

  var movers = Map<Id, Size>()
  for i, change in changes {
    if change.destination() is not none { movers[change.id()] = i }
    if change.victim() is some(seen) { movers[seen.id] = i }
  }

  movers
}

fn Verdicts.hold_mismatches(edit self, volume: Volume, changes: [Change]) {
  claim @follows(old self) and are_safe(volume, changes, @holds)
  claim if is_linked(volume) { keeps_unopposed(volume, changes, old @holds, @holds) }
  claim every i, change in changes {
    if is_linked(volume) and is_member(@holds, i) { is_unopposed(volume, change) }
  }

  for i, change in changes {
    if mismatch(volume, change) is some(obstacle) { @holds[i] = Hold { obstacle } }
  }
}

// A ship's changes all lead to one tree, but forged ones could contradict each other.
fn Verdicts.hold_clashes(edit self, changes: [Change]) {
  spec is_clear = are_apart(changes, old @holds)
    and every n, it in changes { is_sensible(it) or not is_member(old @holds, n) }
  claim @follows(old self) and are_apart(changes, @holds)
  claim if is_clear { identical(@holds, old @holds) }

  var victims = Set<Id>(), nodes = Set<Id>(), places = Set<Place>()
  for i, change in changes {
    invariant every j in 0..i {
      if is_member(@holds, j) and changes[j].victim() is some(seen) { victims.has(seen.id) }
    }

    invariant every id in victims {
      any j in 0..i { is_member(@holds, j) and changes[j].removes(id) }
    }

    if @holds[i] is none and change.victim() is some(seen) { victims.add(seen.id) }
  }

  for i, change in changes {
    invariant @follows(old self)
    invariant every j in 0..i {
      if is_member(@holds, j) {
        is_noted(changes[j], nodes, places)
          and not (changes[j].destination() is some(to) and victims.has(to.folder))
          and every k in 0..i {
            k == j or not is_member(@holds, k) or not overlap(changes[j], changes[k])
          }
      }
    }

    invariant if is_clear { identical(@holds, old @holds) }
    invariant every id in nodes {
      any j in 0..i { is_member(old @holds, j) and changes[j].touches(id) }
    }

    invariant every to in places {
      any j in 0..i { is_member(old @holds, j) and changes[j].destination() == to }
    }

    if @holds[i] is not none { continue }
    is_first = note(change, edit nodes, edit places)
    if not is_first or (change.destination() is some(to) and victims.has(to.folder)) {
      @holds[i] = Hold { obstacle: Obstacle { reason: :invalid, node: change.id() } }
    }
  }
}

// Adds a change's nodes and its new name to the sets, and returns whether it's the first with each.
fn note(change: Change, edit nodes: Set<Id>, edit places: Set<Place>) -> Bool {
  claim is_noted(change, nodes, places)
  claim result
    or not is_sensible(change)
    or any id in old nodes { change.touches(id) }
    or any to in old places { change.destination() == to }
  claim every other: Change {
    if is_noted(other, old nodes, old places) {
      is_noted(other, nodes, places)
        and not (result and (overlap(change, other) or overlap(other, change)))
    }
  }

  var is_first = change is :remove(_) or nodes.add(change.id())
  if change.victim() is some(seen) and not nodes.add(seen.id) { is_first = false }
  if change.destination() is some(to) and not places.add(to) { is_first = false }
  is_first
}

// Finds the change that meets each of this one's needs, and holds this one if some need has none.
fn Verdicts.link_needs(
  edit self,
  volume: Volume,
  reserved: Map<Place, Id>,
  changes: [Change],
  change: Size,
) {
  spec is_fair = relocate_once(changes)
    and are_forced(volume, reserved, changes, old @holds)
    and (old self).are_links_real(volume, reserved, changes)
  proved require is_linked(volume)
    and are_movers(@movers, changes)
    and has_all_movers(@movers, changes)
  claim @follows(old self)
  claim if is_member(@holds, change) { @has_helpers(volume, reserved, changes, change) }
  claim if is_fair {
    are_forced(volume, reserved, changes, @holds) and @are_links_real(volume, reserved, changes)
  }

  obstacles = needs(volume, reserved, changes[change])
  for i, obstacle in obstacles {
    invariant every j in 0..i { @has_helper(changes, change, obstacles[j]) }

    proof if is_fair {
      stuck_without_helper(volume, reserved, changes, @movers, change, obstacle)
    }

    if @movers.get(obstacle.node) is some(helper) and clears(changes[helper], obstacle) {
      @link(helper, Dependent { change, obstacle })
    } else {
      @holds[change] = Hold { obstacle }
      return
    }
  }
}

fn Verdicts.link(edit self, helper: Size, dependent: Dependent) {
  claim every a: Size {
    every b: Size {
      @links(a, b) == ((old self).links(a, b) or (a == helper and b == dependent.change))
    }
  }

  @dependents[helper].push(dependent)
}

fn clears(helper: Change, obstacle: Obstacle) -> Bool {
  obstacle.reason is not :no_folder or helper is :make_folder(_, _)
}

// Holds whatever depends on the `fresh` holds, directly or not.
fn Verdicts.hold_dependents(edit self, take fresh: List<Size>) {
  proved require @has_passed_on(fresh)
  claim @follows(old self) and @has_passed_on([])
  claim @only_adds_dependents(old self, fresh)
  claim if fresh.is_empty() { @holds == old @holds }

  while fresh.pop() is some(held) {
    invariant if (old fresh).is_empty() { fresh.is_empty() and @holds == old @holds }
    invariant @follows(old self) and @has_passed_on(fresh)
    invariant @only_adds_dependents(old self, old fresh)
      and every it in fresh { (old self).leads_to(old fresh, it) }

    for i, dependent in @dependents[held] {
      invariant @follows(old self) and @has_passed_on(fresh + [held])
      invariant @only_adds_dependents(old self, old fresh)
        and every it in fresh { (old self).leads_to(old fresh, it) }
      invariant every j in 0..i { not is_member(@holds, @dependents[held][j].change) }

      if @holds[dependent.change] is not none { continue }
      proof leads_on(old self, old fresh, held, dependent.change)
      @holds[dependent.change] = Hold { obstacle: dependent.obstacle, waits_for: held }
      fresh.push(dependent.change)
    }
  }
}

// Looks for folders that would end up inside themselves. It holds one change in each such loop, and
// returns those.
fn Verdicts.break_loops(edit self, volume: Volume, changes: [Change]) -> List<Size> {
  proved require @has_passed_on([])
  claim @follows(old self) and @has_passed_on(result)
  claim if result.is_empty() {
    close_no_loop(volume, changes, @holds) and identical(@holds, old @holds)
  } else {
    @holds.any(is_for_loop)
  }

  // A move is only held if there really is a loop.
  claim if are_apart(changes, old @holds) and close_no_loop(volume, changes, old @holds) {
    result.is_empty()
  }

  var arrivals = Map<Id, Size>(), parents = Map<Id, Id>()
  for i, change in changes {
    invariant are_new_parents(parents, changes, @holds, i)

    if @holds[i] is none and change.destination() is some(to) {
      arrivals[change.id()] = i
      parents[change.id()] = to.folder
    }
  }

  found = loops(volume, parents, parents.keys())
  proof if found.is_empty() { none_closes_a_loop(volume, parents, changes, @holds) }
  proof if are_apart(changes, @holds) and close_no_loop(volume, changes, @holds) {
    all_reach_root(volume, parents, changes, @holds)
  }

  var broken = List<Size>()
  for i, nodes in found {
    invariant @follows(old self) and @has_passed_on(broken)
    invariant broken.size == i and (i > 0 or identical(@holds, old @holds))
    invariant i == 0 or @holds.any(is_for_loop)

    last = nodes.filter_map(id => arrivals.get(id)).max() else panic("the shore's tree has no loop")
    waits_for = nodes.filter(id => not arrivals.has(id)).filter_map(id => @movers.get(id)).first()
    obstacle = Obstacle { reason: :inside_itself, node: parents[changes[last].id()] }
    @holds[last] = Hold { obstacle, waits_for }
    broken.push(last)
  }

  broken
}

// Returns the nodes of each loop that would be above the `starts`, if some nodes had new parents.
internal fn loops(volume: Volume, parents: Map<Id, Id>, starts: [Id]) -> List<List<Id>> {
  spec is_open = every it in starts { reaches_root(volume, parents, it) }
  claim if result.is_empty() {
    every id in starts { reaches_root(volume, parents, id) }
  }

  claim if is_open { result.is_empty() }

  var found = List<List<Id>>(), visited = Set<Id>(), trail = List<Id>()
  for i, start in starts {
    invariant if found.is_empty() {
      every id in visited { reaches_root(volume, parents, id) }
        and every j in 0..i { reaches_root(volume, parents, starts[j]) }
    }

    invariant if is_open { found.is_empty() }

    spec settled = visited
    var at = start
    trail.clear()
    while at != root and visited.add(at) {
      invariant every id in visited { settled.has(id) or trail.has(id) }
      invariant if reaches_root(volume, parents, at) {
        reaches_root(volume, parents, start)
          and every id in trail { reaches_root(volume, parents, id) }
      }

      invariant is_way_up(volume, parents, start, trail, at)

      proof reaches_root_by_parent(volume, parents, at)
      trail.push(at)
      at = parents.get(at) else volume.existing(at).place.folder
    }

    proof reaches_root_by_parent(volume, parents, at)
    proof if trail.has(at) { never_reaches_root(volume, parents, start, trail, at) }
    if trail.find(at) is some(first) { found.push(copy trail[first..]) }
  }

  found
}
