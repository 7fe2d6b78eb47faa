// A change is what the log has left of a node's operations. It carries the earlier state that it
// was made against, and this module checks that against the shore's volume.

import ./contents { Contents }
import ./patch { Loan, Patch }
import ./tree { is_linked }
import ./volume { Id, Place, State, Version, Volume, is_name, root }

// A node as the ship last knew it ashore.
internal data Seen { id: Id, place: Place, version: Version }

internal fn Seen.of(id: Id, take state: State) -> Seen {
  State { place, version, .. } = take state
  Seen { id, place, version }
}

// A file is moved as a backup if something else of the ship's ends up with its old name. An edit
// made ashore mustn't go with it, so it has to have its `earlier` version still, or else the one
// that the ship's own edit gives it.
internal data Backup { earlier: Version, edited: Version? }

// An edit is tied to its file's place if it was made after a move that the shore may not have. If
// it `is_after_move`, that's a move in the same batch, and the shore must have the file where that
// puts it. Otherwise an earlier batch's move was held, and the place that the ship saw will do too.
// `ashore` is the version that the shore's file has if nobody else has edited it. That's older than
// the one that the ship saw, if an earlier edit was held.
internal data Tie { is_after_move: Bool, ashore: Version }

// A file that ends up with a removed file's name `replaces` it, in the same change, so the shore
// never loses the one without getting the other. A new file's patch has that file as its basis.
// A rewrite says where its file has `moved_to` at sea, though that move is a change of its own.
internal type Change =
  | make_folder(id: Id, to: Place)
  | make_file(id: Id, to: Place, replaces: Seen?, version: Version, patch: Patch)
  | rewrite(file: Seen, moved_to: Place?, tie: Tie?, version: Version, patch: Patch)
  | move(id: Id, from: Place, to: Place, replaces: Seen?, backup: Backup?)
  | remove(node: Seen)

// How the shore differs from what a change expected.
pub type Reason =
  | edited         // The file's contents have changed.
  | moved          // It has another name, or is in another folder.
  | removed        // It isn't there.
  | replaced       // Something else has its old name.
  | name_taken     // Something else has the name that it was to get.
  | no_folder      // The folder that it was to go in isn't there.
  | not_empty      // The folder to be removed has something in it.
  | inside_itself  // The move would put a folder inside itself.
  | invalid        // No ship makes such a change, so the packets were forged.

// `node` is what's in the way, or what's missing.
internal data Obstacle { reason: Reason, node: Id }

internal fn Change.id(self) -> Id {
  match self {
    :make_folder(id, _) | :make_file(id, _, _, _, _) | :move(id, _, _, _, _) => id
    :rewrite(seen, _, _, _, _) | :remove(seen) => seen.id
  }
}

internal fn Change.destination(self) -> read Place? {
  match self {
    :make_folder(_, to) | :make_file(_, to, _, _, _) | :move(_, _, to, _, _) => to
    :rewrite(_, _, _, _, _) | :remove(_) => none
  }
}

// Returns the node that this change removes or replaces.
internal fn Change.victim(self) -> read Seen? {
  match self {
    :make_file(_, _, replaces, _, _) | :move(_, _, _, replaces, _) => try replaces
    :remove(seen) => seen
    :make_folder(_, _) | :rewrite(_, _, _, _, _) => none
  }
}

internal fn Change.loan(self) -> read Loan? {
  :make_file(_, _, _, _, patch) | :rewrite(_, _, _, _, patch) = self else return none
  try patch.loan
}

// Returns the same change, with another loan for its patch if it has one.
internal fn Change.with_loan(take self, take loan: Loan?) -> Change {
  match take self {
    :make_file(id, to, replaces, version, patch) =>
      :make_file(id, to, replaces, version, Patch { ..patch, loan })
    :rewrite(file, moved_to, tie, version, patch) =>
      :rewrite(file, moved_to, tie, version, Patch { ..patch, loan })
    other => other
  }
}

// Returns a backup's old name, or none for any other change.
internal fn Change.reused_name(self) -> read Place? {
  if self is :move(_, from, _, _, some(_)) { from } else { none }
}

// Whether this is an edit that depends on its file's move, which is the batch's next change.
internal fn Change.is_after_move(self) -> Bool {
  self is :rewrite(_, _, some(tie), _, _) and tie.is_after_move
}

// Whether this is any other edit. Those are sent ahead of all the rest.
internal fn Change.goes_first(self) -> Bool {
  self is :rewrite(_, _, _, _, _) and not @is_after_move()
}

internal spec fn Change.places(self, id: Id) -> Bool { @id() == id and @destination() is not none }

internal spec fn Change.removes(self, id: Id) -> Bool { @victim() is some(seen) and seen.id == id }

internal spec fn Change.relocates(self, id: Id) -> Bool { @places(id) or @removes(id) }

internal spec fn Change.touches(self, id: Id) -> Bool { @id() == id or @removes(id) }

internal spec fn Change.is_rewrite(self) -> Bool { self is :rewrite(_, _, _, _, _) }

internal spec fn Change.rewrites(self, id: Id) -> Bool { @is_rewrite() and @id() == id }

// Whether this change is meant to overwrite or remove this version of a node.
internal spec fn Change.expects(self, id: Id, version: Version) -> Bool {
  (self is :rewrite(file, _, _, _, _) and file.id == id and file.version == version)
    or (@victim() is some(seen) and seen.id == id and seen.version == version)
}

// Whether this change's patch makes these bytes, out of what a volume has.
internal spec fn Change.builds(self, volume: Volume, contents: Contents?) -> Bool {
  file = contents else return false
  match self {
    :make_file(_, _, none, _, patch) => patch.rebuilds(Contents.empty(), file)
    :make_file(_, _, some(seen), _, patch) | :rewrite(seen, _, _, _, patch) =>
      volume.state(seen.id)?.contents is some(start) and patch.rebuilds(start, file)
    else => false
  }
}

// Whether this change makes the folder that another one lacks, or takes a node out of its way.
internal spec fn Change.meets(self, need: Obstacle) -> Bool {
  @relocates(need.node) and (need.reason is not :no_folder or self is :make_folder(_, _))
}

// No ship changes the root, gives a bad name, or has a node replace itself or its own folder.
internal fn is_sensible(change: Change) -> Bool {
  if change.id() == root { return false }
  to = change.destination() else return true
  if not is_name(to.name) { return false }
  victim = change.victim() else return true
  victim.id != root and victim.id != change.id() and victim.id != to.folder
}

// Whether all that a change would overwrite, remove or move is still as the ship saw it. It's
// written apart from `mismatch` and its helpers, so that a slip in those can't hide here too.
internal spec fn spares_shore_work(volume: Volume, change: Change) -> Bool {
  match change {
    :make_folder(id, _) | :make_file(id, _, none, _, _) => volume.node(id) is none
    :make_file(id, _, some(seen), _, _) => volume.node(id) is none and is_as_seen(volume, seen)
    :rewrite(seen, moved_to, tie, _, _) => {
      volume.node(seen.id) is some(node)
        and node.version == seen.version
        and (tie is none
          or node.place == moved_to
          or (node.place == seen.place and tie?.is_after_move == false))
    }
    :move(id, from, to, replaces, backup) => {
      volume.node(id) is some(node)
        and (node.place == to or (node.place == from and is_expected(node.version, backup)))
        and if replaces is some(seen) { is_as_seen(volume, seen) } else { true }
    }
    :remove(seen) => is_as_seen(volume, seen)
  }
}

internal spec fn is_expected(version: Version, backup: Backup?) -> Bool {
  known = backup else return true
  version == known.earlier or known.edited == version
}

// A node that's already gone has nothing left to lose.
spec fn is_as_seen(volume: Volume, seen: Seen) -> Bool {
  node = volume.node(seen.id) else return true
  node.version == seen.version and node.place == seen.place
}

// Whether nothing ashore conflicts with a change itself, though it may still need other changes.
internal spec fn is_unopposed(volume: Volume, change: Change) -> Bool {
  opaque

  is_sensible(change) and spares_shore_work(volume, change) and match change {
    :make_folder(_, _) | :move(_, _, _, none, _) => true
    :make_file(_, _, none, _, patch) => patch.fits(Contents.empty())
    :make_file(_, _, some(seen), _, patch) =>
      volume.state(seen.id)?.contents is some(it) and patch.fits(it)
    :rewrite(seen, moved_to, _, _, patch) => {
      (has_no_rival(volume, seen.id, seen.place) or volume.state(seen.id)?.place == moved_to)
        and volume.state(seen.id)?.contents is some(it)
        and patch.fits(it)
    }
    :move(_, _, _, some(seen), _) | :remove(seen) =>
      volume.state(seen.id) is not none or has_no_rival(volume, change.id(), seen.place)
  }
}

spec fn has_no_rival(volume: Volume, id: Id, place: Place) -> Bool {
  (volume.listed(place) else id) == id
}

// Checks the earlier state of the nodes that a change is about. No other change can make up for a
// difference here, except that a tied edit passes once its file's move has been applied.
internal fn mismatch(volume: Volume, change: Change) -> Obstacle? {
  claim if result is none { is_sensible(change) and spares_shore_work(volume, change) }
  claim if is_linked(volume) { (result is none) == is_unopposed(volume, change) }

  if not is_sensible(change) { return Obstacle { reason: :invalid, node: change.id() } }
  if buries_edit(volume, change) { return Obstacle { reason: :edited, node: change.id() } }
  if change.victim() is some(seen) and victim_mismatch(volume, seen, change.id()) is some(found) {
    return found
  }

  match change {
    :make_folder(id, _) => unless(volume.node(id) is none, :invalid, id)
    :make_file(id, _, replaces, _, patch) => {
      if replaces is some(seen) and volume.node(seen.id) is none { return gone(volume, seen) }
      unless(volume.node(id) is none and fits(patch, basis(volume, replaces)), :invalid, id)
    }
    :rewrite(seen, moved_to, tied, _, patch) => {
      node = volume.node(seen.id) else return gone(volume, seen)

      // An edit follows a file that was renamed ashore, unless its name went to another. Then the
      // old file is likely a backup, where the edit would never be seen. That's no danger if the
      // ship has put the file there too.
      rival = if moved_to == node.place { none } else { volume.occupant(seen.place) }
      if tied is some(tie)
          and node.place != moved_to
          and (tie.is_after_move or node.place != seen.place) {
        astray = Obstacle { reason: :moved, node: seen.id }
        return superseded(volume, Seen { ..seen, version: tie.ashore }, rival) else astray
      }

      superseded(volume, seen, rival) else unless(fits(patch, node.contents()), :invalid, seen.id)
    }
    :move(id, from, to, _, _) => {
      node = volume.node(id) else return gone_from(volume, id, from)
      unless(node.place == from or node.place == to, :moved, id)
    }
    :remove(_) => none
  }
}

// Whether a change would make a backup of a file that was edited ashore. If the shore has made the
// same move, it has put its edit there itself.
internal fn buries_edit(volume: Volume, change: Change) -> Bool {
  :move(id, _, to, _, some(backup)) = change else return false
  node = volume.node(id) else return false
  node.place != to and node.version != backup.earlier and backup.edited != node.version
}

// Whether a change is a move, and is held because of the file that it was to replace.
internal fn blames_target(volume: Volume, change: Change, obstacle: Obstacle) -> Bool {
  change is :move(id, _, _, some(seen), _) and victim_mismatch(volume, seen, id) == obstacle
}

// A node may be removed if it's just as the ship saw it, or if the shore has removed it too.
fn victim_mismatch(volume: Volume, seen: Seen, successor: Id) -> Obstacle? {
  node = volume.node(seen.id) else {
    other = try volume.occupant(seen.place)
    return unless(other == successor, :replaced, other)
  }

  // If its name has gone to another file ashore, that one is the rival of the ship's replacement.
  occupant = volume.occupant(seen.place)
  is_replacement = successor != seen.id
  rival = if is_replacement and occupant != successor { occupant } else { none }
  superseded(volume, seen, rival) else unless(node.place == seen.place, :moved, seen.id)
}

// Checks whether the shore has edited a node, or given its name to a rival. If it has done both, a
// rival file is what's reported, since the edited one is likely just its backup.
fn superseded(volume: Volume, seen: Seen, rival: Id?) -> Obstacle? {
  is_unedited = volume.existing(seen.id).version == seen.version
  if rival is some(other)
      and other != seen.id
      and (is_unedited or volume.existing(other).kind() is :file) {
    return Obstacle { reason: :replaced, node: other }
  }

  unless(is_unedited, :edited, seen.id)
}

fn gone(volume: Volume, seen: Seen) -> Obstacle { gone_from(volume, seen.id, seen.place) }

fn gone_from(volume: Volume, id: Id, place: Place) -> Obstacle {
  other = volume.occupant(place) else return Obstacle { reason: :removed, node: id }
  Obstacle { reason: :replaced, node: other }
}

fn unless(is_fine: Bool, reason: Reason, node: Id) -> Obstacle? {
  if is_fine { none } else { Obstacle { reason, node } }
}

fn fits(patch: Patch, contents: Contents?) -> Bool { contents is some(it) and patch.fits(it) }

// Returns the bytes that a new file's patch starts from.
internal fn basis(volume: Volume, replaces: Seen?) -> Contents? {
  seen = replaces else return Contents.empty()
  (try volume.node(seen.id)).contents()
}

internal spec fn is_needed(
  volume: Volume,
  reserved: Map<Place, Id>,
  change: Change,
  need: Obstacle,
) -> Bool {
  opaque

  node = need.node
  match need.reason {
    :no_folder =>
      change.destination() is some(to) and to.folder == node and not volume.is_folder(node)
    :name_taken => {
      change.destination() is some(to)
        and (volume.listed(to) else reserved.get(to)) == node
        and not change.touches(node)
    }
    :not_empty =>
      node != root and volume.state(node) is some(child) and change.removes(child.place.folder)
    else => false
  }
}

// Returns what has to be made, or to get out of the way, before a change can be applied. Another of
// the ship's changes may see to that. A `reserved` name counts as its node's, even if it's vacant.
internal fn needs(volume: Volume, reserved: Map<Place, Id>, change: Change) -> List<Obstacle> {
  claim if is_linked(volume) {
    every need: Obstacle {
      result.has(need) == is_needed(volume, reserved, change, need)
    }
  }

  var found = List<Obstacle>()
  if change.destination() is some(to) {
    if not volume.node(to.folder)?.body is some(:folder(_)) {
      found.push(Obstacle { reason: :no_folder, node: to.folder })
    }

    if (volume.occupant(to) else reserved.get(to)) is some(other)
        and other != change.id()
        and other != change.victim()?.id {
      found.push(Obstacle { reason: :name_taken, node: other })
    }
  }

  if change.victim() is some(seen) {
    for child in volume.children(seen.id) {
      found.push(Obstacle { reason: :not_empty, node: child })
    }
  }

  found
}
