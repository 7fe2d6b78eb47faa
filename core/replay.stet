// Applies a batch of changes to the shore's volume, and holds back the ones that conflict.
//
// A change is applied as it arrives, if it can be. The others wait for the end of the batch, since
// some only work together, as when two files have traded names. A backup always waits, and so does
// whatever takes its old name. Otherwise another ship's edit could follow the file between the two.

import ./change { Change, Obstacle, basis, buries_edit, mismatch, needs, spares_shore_work }
import ./group { Hold, judge }
import ./volume { Id, Node, Place, Volume }

internal type Replay {
  count: Size = 0,
  waiting: List<Change> = [],
  // Each waiting change's position in the batch.
  numbers: List<Size> = [],
  // The nodes that this batch has put in their places.
  placed: Set<Id> = Set(),
  // The backups' old names, which nothing may take. At the end of the batch, each is released
  // unless its file was edited ashore.
  reserved: Map<Place, Id> = Map(),
}

// A change that was held back. Here `hold.waits_for` is a position in the batch, as `number` is.
internal data Held { number: Size, hold: Hold }

internal fn Replay.new() -> Replay { Replay {} }

// Takes the batch's next change.
internal fn Replay.offer(edit self, edit volume: Volume, take change: Change) {
  if change.reused_name() is some(name) {
    @reserved[name] = change.id()
    @wait(change, @count)
  } else {
    @try_alone(edit volume, change, @count)
  }

  @count += 1
}

// Ends the batch, and returns the changes that can't be applied, in order.
internal fn Replay.finish(edit self, edit volume: Volume) -> List<Held> {
  for change in @waiting {
    if change.reused_name() is some(name) and not buries_edit(volume, change) {
      @reserved.swap_remove(name)
    }
  }

  loop {
    holds = judge(volume, @reserved, @waiting)
    before = @waiting.size
    var ready = List<Change>(), rest = List<(Change, Size)>(), held = List<Held>()
    numbers = @numbers.take()
    for i, change in take @waiting.take() {
      hold = holds[i] else {
        ready.push(change)
        continue
      }

      waits_for = hold.waits_for.map(other => numbers[other])
      if @ashore(change, hold.obstacle) is some(obstacle) {
        held.push(Held { number: numbers[i], hold: Hold { obstacle, waits_for } })
      }

      rest.push((change, numbers[i]))
    }

    // What's applied now may clear the way for more. The reasons come from a round in which nothing
    // was, so they describe the final tree.
    @apply_together(edit volume, ready)
    for (change, number) in take rest { @try_alone(edit volume, change, number) }
    if @waiting.size == before { return held }
  }
}

// Returns the part of an obstacle that's the shore's doing. If a node's old name went to another of
// the ship's nodes, then all that happened ashore is that it was removed.
fn Replay.ashore(self, change: Change, obstacle: Obstacle) -> Obstacle? {
  if obstacle.reason is not :replaced or not @placed.has(obstacle.node) { return obstacle }
  if change is :remove(_) { none } else { Obstacle { reason: :removed, node: change.id() } }
}

fn Replay.try_alone(edit self, edit volume: Volume, take change: Change, number: Size) {
  if can_go_alone(volume, @reserved, change) {
    @apply_together(edit volume, [change])
  } else {
    @wait(change, number)
  }
}

fn Replay.wait(edit self, take change: Change, number: Size) {
  @waiting.push(change)
  @numbers.push(number)
}

fn can_go_alone(volume: Volume, reserved: Map<Place, Id>, change: Change) -> Bool {
  mismatch(volume, change) is none
    and needs(volume, reserved, change).is_empty()
    and not (change is :move(id, _, to, _, _) and volume.is_within(to.folder, id))
}

// Every name is vacated before any is taken, so the order of the changes doesn't matter.
fn Replay.apply_together(edit self, edit volume: Volume, changes: [Change]) {
  proved require every change in changes { spares_shore_work(volume, change) }

  for change in changes {
    match change {
      :make_folder(id, place) =>
        volume.insert(id, Node { place, version: id, body: :folder(Map()) })
      :make_file(id, place, replaces, version, patch) => {
        start = basis(volume, replaces) else panic("the replaced file was checked")
        volume.insert(id, Node { place, version, body: :file(patch.applied_to(start)) })
      }
      :rewrite(seen, version, patch) => {
        volume.edit_file(seen.id, version, (edit it) => { it = patch.applied_to(it) })
      }
      :move(id, _, _, _, _) => volume.detach(id)
      :remove(_) => {}
    }

    if change.victim() is some(seen) and volume.node(seen.id) is not none { volume.detach(seen.id) }
  }

  for change in changes {
    if change.victim() is some(seen) { volume.discard(seen.id) }
    if change.destination() is some(place) {
      volume.attach(change.id(), place)
      @placed.add(change.id())
    }
  }
}
