// Decides which of a group of changes can be applied together.
//
// It starts by supposing that they all can. It holds each one that conflicts with the shore, and
// then each one that needed something of a held one. So nothing is held without a chain of needs
// that leads to a conflict.

import ./change { Change, Obstacle, mismatch, needs, spares_shore_work }
import ./tangle { untangle }
import ./volume { Id, Place, Volume, root }

// `waits_for` is the held change that would have cleared the obstacle, if there is one.
internal data Hold { obstacle: Obstacle, waits_for: Size? = none }

// A change that counts on another one to clear an obstacle.
data Dependent { change: Size, obstacle: Obstacle }

type Verdicts {
  holds: List<Hold?>,
  dependents: List<List<Dependent>>,
  // The change that makes, moves or removes each node.
  movers: Map<Id, Size>,
}

// Returns why each change has to be held, or none for those that can be applied together.
internal fn judge(volume: Volume, reserved: Map<Place, Id>, changes: [Change]) -> List<Hold?> {
  claim result.size == changes.size
  claim every i, hold in result { hold is not none or spares_shore_work(volume, changes[i]) }

  var holds = settle(volume, reserved, changes, List<Hold?>.filled(changes.size, none))
  if holds.has(none) { return holds }
  freed = untangle(volume, reserved, changes, holds)
  if freed.is_empty() { return holds }
  for change in freed { holds[change] = none }
  settle(volume, reserved, changes, holds)
}

// Adds to the holds, until the other changes can be applied together.
fn settle(
  volume: Volume,
  reserved: Map<Place, Id>,
  changes: [Change],
  take holds: List<Hold?>,
) -> List<Hold?> {
  require holds.size == changes.size
  claim result.size == changes.size
  claim every i, hold in result { hold is not none or spares_shore_work(volume, changes[i]) }

  for i, change in changes {
    invariant holds.size == changes.size
    invariant every j in 0..i {
      holds[j] is not none or spares_shore_work(volume, changes[j])
    }

    if mismatch(volume, change) is some(obstacle) { holds[i] = Hold { obstacle } }
  }

  var verdicts = Verdicts {
    holds,
    dependents: List.filled(changes.size, List<Dependent>()),
    movers: movers(changes),
  }

  verdicts.hold_clashes(changes)
  for i in 0..changes.size {
    if verdicts.holds[i] is none { verdicts.link_needs(volume, reserved, changes, i) }
  }

  var fresh = List<Size>()
  for i, hold in verdicts.holds {
    if hold is not none { fresh.push(i) }
  }

  // A move that's held leaves its folder where it was, which can close another loop.
  loop {
    verdicts.hold_dependents(fresh)
    fresh = verdicts.break_loops(volume, changes)
    if fresh.is_empty() { return verdicts.holds }
  }
}

internal fn movers(changes: [Change]) -> Map<Id, Size> {
  var movers = Map<Id, Size>()
  for i, change in changes {
    if change.destination() is not none { movers[change.id()] = i }
    if change.victim() is some(seen) { movers[seen.id] = i }
  }

  movers
}

// A ship's changes all lead to one tree, but forged ones could contradict each other.
fn Verdicts.hold_clashes(edit self, changes: [Change]) {
  var victims = Set<Id>(), nodes = Set<Id>(), places = Set<Place>()
  for i, change in changes {
    if @holds[i] is none and change.victim() is some(seen) { victims.add(seen.id) }
  }

  for i, change in changes {
    if @holds[i] is not none { continue }
    var is_clear = change is :remove(_) or nodes.add(change.id())
    if change.victim() is some(seen) and not nodes.add(seen.id) { is_clear = false }
    if change.destination() is some(to) and (victims.has(to.folder) or not places.add(to)) {
      is_clear = false
    }

    if not is_clear {
      @holds[i] = Hold { obstacle: Obstacle { reason: :invalid, node: change.id() } }
    }
  }
}

// Finds the change that meets each of this one's needs, and holds this one if some need has none.
fn Verdicts.link_needs(
  edit self,
  volume: Volume,
  reserved: Map<Place, Id>,
  changes: [Change],
  change: Size,
) {
  for obstacle in needs(volume, reserved, changes[change]) {
    if @movers.get(obstacle.node) is some(helper) and clears(changes[helper], obstacle) {
      @dependents[helper].push(Dependent { change, obstacle })
    } else {
      @holds[change] = Hold { obstacle }
      return
    }
  }
}

fn clears(helper: Change, obstacle: Obstacle) -> Bool {
  obstacle.reason is not :no_folder or helper is :make_folder(_, _)
}

// Holds whatever depends on the `fresh` holds, directly or not.
fn Verdicts.hold_dependents(edit self, take fresh: List<Size>) {
  while fresh.pop() is some(held) {
    for dependent in @dependents[held].take() {
      if @holds[dependent.change] is not none { continue }
      @holds[dependent.change] = Hold { obstacle: dependent.obstacle, waits_for: held }
      fresh.push(dependent.change)
    }
  }
}

// Looks for folders that would end up inside themselves. It holds one change in each such loop, and
// returns those.
fn Verdicts.break_loops(edit self, volume: Volume, changes: [Change]) -> List<Size> {
  var arrivals = Map<Id, Size>(), parents = Map<Id, Id>()
  for i, change in changes {
    if @holds[i] is none and change.destination() is some(to) {
      arrivals[change.id()] = i
      parents[change.id()] = to.folder
    }
  }

  var broken = List<Size>()
  for nodes in loops(volume, parents, parents.keys()) {
    last = nodes.filter_map(id => arrivals.get(id)).max() else panic("the shore's tree has no loop")
    waits_for = nodes.filter(id => not arrivals.has(id)).filter_map(id => @movers.get(id)).first()
    obstacle = Obstacle { reason: :inside_itself, node: parents[changes[last].id()] }
    @holds[last] = Hold { obstacle, waits_for }
    broken.push(last)
  }

  broken
}

// Returns the nodes of each loop that would be above the `starts`, if some nodes had new parents.
internal fn loops(volume: Volume, parents: Map<Id, Id>, starts: [Id]) -> List<List<Id>> {
  var found = List<List<Id>>(), visited = Set<Id>(), trail = List<Id>()
  for start in starts {
    var at = start
    trail.clear()
    while at != root and visited.add(at) {
      trail.push(at)
      at = parents.get(at) else volume.existing(at).place.folder
    }

    if trail.find(at) is some(first) { found.push(copy trail[first..]) }
  }

  found
}
