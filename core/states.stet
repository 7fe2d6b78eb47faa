// A volume as a flat table of its nodes. Unlike a volume, a table can be edited in any order, and
// needn't be a tree until it's assembled.

import ./operation { make }
import ./tree { is_tree }
import ./volume { Body, Id, State, Volume, is_name, root }

internal type States = Map<Id, State>

// Whether a volume has just these nodes.
internal spec fn describe(states: States, volume: Volume) -> Bool {
  every id: Id { identical(volume.state(id), states.get(id)) }
}

// Whether a volume has only some of these nodes.
spec fn include(states: States, volume: Volume) -> Bool {
  every id: Id {
    volume.state(id) is none or identical(volume.state(id), states.get(id))
  }
}

// Gives a node a state, or removes it.
internal fn set_state(edit states: States, id: Id, take state: State?) {
  if take state is some(it) { states[id] = it } else { states.swap_remove(id) }
}

// Returns the volume that has these nodes, or none if they aren't a tree.
internal fn assemble(states: States) -> Volume? {
  claim if result is some(volume) { is_tree(volume) and describe(states, volume) }

  var volume = Volume.empty()
  if states.get(root) != volume.existing(root).state() { return none }
  for id, _ in states {
    invariant is_tree(volume) and include(states, volume)
    invariant every done, _ in states { _rest.has(done) or volume.state(done) is not none }

    if not add_with_folders(edit volume, states, id) { return none }
  }

  volume
}

// Adds a node, after the folders above it. It returns false if one of them can't be added.
fn add_with_folders(edit volume: Volume, states: States, id: Id) -> Bool {
  proved require is_tree(volume) and include(states, volume)
  claim if result {
    is_tree(volume) and include(states, volume) and volume.state(id) is not none
  }

  claim if result {
    every it: Id {
      (old volume).state(it) is none or volume.state(it) is not none
    }
  }

  var trail = List<Id>(), at = id
  while volume.node(at) is none {
    invariant (trail.first() else at) == id

    if trail.size == states.size { return false }  // They form a loop.
    trail.push(at)
    at = (states.get(at) else return false).place.folder
  }

  while trail.pop() is some(next) {
    if not add_leaf(edit volume, next, states[next]) { return false }
  }

  true
}

// Returns false if there's no room for the node.
fn add_leaf(edit volume: Volume, id: Id, state: State) -> Bool {
  proved require is_tree(volume)
  claim is_tree(volume) and volume.only_differs_at(old volume, id)
  claim if result { identical(volume.state(id), state) }

  place = state.place
  has_room = volume.node(id) is none
    and volume.node(place.folder)?.body is some(:folder(_))
    and is_name(place.name)
    and volume.occupant(place) is none
  if not has_room { return false }
  body: Body = if state.contents is some(file) { :file(file) } else { :folder(Map()) }
  make(edit volume, id, place, state.version, body)
  true
}
