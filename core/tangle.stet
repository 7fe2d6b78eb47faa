// Searches the changes that were held for a loop of folders, for some that can go after all.
//
// Holding a loop's last move always opens it, but may hold too much. Moves that need that one might
// have gone with it, if another of the loop's moves had been held instead. Only a search can tell.
// It just proposes a group, which is then judged like any other.

import ./change { Change, needs }
import ./group { Hold, is_for_loop, loops, movers }
import ./volume { Id, Place, Volume }

// How many groups are tried for each move. The number of them can double with each move in a
// tangle, and without a limit one ship could keep the shore busy for good. A move that's a loop's
// only way out takes no try.
const max_tries = 1 << 12

type Choice = undecided | chosen | ruled_out

type Search {
  // The group has to fit each of these.
  volumes: [read Volume],
  reserved: read Map<Place, Id>,
  changes: [Change],
  movers: Map<Id, Size>,
  choices: List<Choice>,
  // The changes that have been decided, in order, so that the latest can be undone.
  trail: List<Size> = [],
  // The folder that each chosen change puts its node in.
  parents: Map<Id, Id> = Map(),
  tries_left: Size = 0,
}

// Returns the positions of some changes that can be applied together, though `holds` has them all.
internal fn untangle(
  volume: Volume,
  reserved: Map<Place, Id>,
  changes: [Change],
  holds: [Hold?],
) -> List<Size> {
  if not holds.any(is_for_loop) { return [] }
  choices = holds.map(hold => {
    if is_for_loop(hold) or hold?.waits_for is not none { Choice.undecided } else { :ruled_out }
  })

  // Any other change needs a held one, so every group has a move that was held for a loop.
  volumes: [read Volume; 1] = [volume]
  var search = Search { volumes, reserved, changes, movers: movers(changes), choices }
  for change, hold in holds {
    if is_for_loop(hold) { search.try_afresh(change) }
  }

  search.chosen()
}

// Takes the holds that leave a group that fits several volumes. It returns that group's positions,
// with all the held changes that can join it.
internal fn enlarge(volumes: [read Volume], changes: [Change], holds: [Hold?]) -> List<Size> {
  var group = List<Size>(), dependents = List.filled(changes.size, List<Size>())
  for change, hold in holds {
    if hold is none { group.push(change) }
    if hold?.waits_for is some(helper) { dependents[helper].push(change) }
  }

  reserved = Map<Place, Id>()
  choices = List.filled(changes.size, Choice.undecided)
  var search = Search { volumes, reserved, changes, movers: movers(changes), choices }
  if not search.choose(group) { panic("a group that fits has all that it needs") }
  var next = search.trail.size
  for change, hold in holds {
    if is_for_loop(hold) { search.try_afresh(change) }
  }

  // Any other change is only worth trying once what it waits for has been chosen.
  while search.trail.get(next) is some(helper) {
    next += 1
    if search.choices[helper] is not :chosen { continue }
    for change in dependents[helper] { search.try_afresh(change) }
  }

  search.chosen()
}

fn Search.chosen(self) -> List<Size> { @trail.filter(change => @choices[change] is :chosen) }

fn Search.try_afresh(edit self, change: Size) {
  @tries_left = max_tries
  _ = @try_with(change, [])
}

// Adds a change to the group, with whatever else it takes. If that can't be done, it rules the
// change out and returns false. `looped` has a node from each of the group's loops.
fn Search.try_with(edit self, change: Size, looped: [Id]) -> Bool {
  if @choices[change] is not :undecided or @tries_left == 0 { return false }
  @tries_left -= 1
  mark = @trail.size

  // allow(may-not-terminate): each level uses up one of the tries.
  if @open_loops(change, looped) { return true }
  for undone in @trail.split_off(mark) {
    if @choices[undone] is :chosen { @parents.swap_remove(@changes[undone].id()) }
    @choices[undone] = :undecided
  }

  @decide(change, :ruled_out)
  false
}

// Chooses some changes and all that they need. It returns false if one is ruled out or missing.
fn Search.choose(edit self, take wanted: List<Size>) -> Bool {
  while wanted.pop() is some(next) {
    if @choices[next] is :ruled_out { return false }
    if @choices[next] is :chosen { continue }
    @decide(next, :chosen)
    change = @changes[next]
    if change.destination() is some(to) { @parents[change.id()] = to.folder }
    for volume in @volumes {
      for obstacle in needs(volume, @reserved, change) {
        wanted.push(@movers.get(obstacle.node) else return false)
      }
    }
  }

  true
}

// Chooses a change, and opens each loop by moving another of its folders. If every loop has several
// ways out, the one with the fewest goes first, so that a hopeless group is given up early.
fn Search.open_loops(edit self, first: Size, take looped: List<Id>) -> Bool {
  var forced: List<Size> = [first]
  loop {
    mark = @trail.size
    if not @choose(forced) { return false }

    // A new loop passes through a node that has just moved, so the rest needn't be looked at.
    moved = @trail[mark..].map(change => @changes[change].id()).filter(id => @parents.has(id))
    looped.extend(moved)
    found = @volumes.flat_map(volume => {
      loops(volume, @parents, looped.filter(id => @parents.has(id) or volume.node(id) is not none))
    })

    looped = found.map(nodes => nodes[0])
    ways_out = found.map(nodes => {
      nodes.filter_map(id => @movers.get(id)).filter(change => @choices[change] is :undecided)
    })

    fewest = ways_out.min_by(moves => moves.size) else return true
    if fewest.size != 1 { return fewest.any(change => @try_with(change, looped)) }
    forced = ways_out.filter(moves => moves.size == 1).map(moves => moves[0])
  }
}

fn Search.decide(edit self, change: Size, choice: Choice) {
  @choices[change] = choice
  @trail.push(change)
}
