// What a user can do to a volume. An operation is first checked and turned into a step, and then
// performed, so that the log can look at the volume in between.

import ./contents { Contents, max_file_size }
import ./tree {
  is_outside, is_tree, rooted_after_move, rooted_with_new_leaf, rooted_with_same_places,
}
import ./volume { Body, Id, Node, PathError, PathProblem, Place, Stamp, State, Volume, root }

pub type Operation =
  | make_folder(path: Str)
  // Creates a file, or replaces all that it holds.
  | save(path: Str, bytes: [u8])
  // Overwrites part of a file. If the offset is past the end, the gap reads as zeros.
  | write(path: Str, offset: Int, bytes: [u8])
  // Cuts a file short, or extends it with zeros.
  | resize(path: Str, size: Int)
  // Saves a file's present bytes under another path. Its gaps stay gaps.
  | copy(from: Str, to: Str)
  // Moves a file or a folder. A file may replace another file.
  | rename(from: Str, to: Str)
  // Removes a file, or an empty folder.
  | remove(path: Str)

// Returns the path of the file that an operation saves or writes.
internal fn Operation.written_path(self) -> Str? {
  match self {
    :save(path, _) | :write(path, _, _) | :resize(path, _) | :copy(_, path) => path
    :make_folder(_) | :rename(_, _) | :remove(_) => none
  }
}

internal data Step { id: Id, action: Action }

// The file that's being copied.
internal data Original { id: Id, contents: Contents }

internal type Action =
  | make_folder(Place)
  | make_file(Place, bytes: [u8])
  | make_copy(Place, Original)
  | save(bytes: [u8])
  | copy_over(Original)
  | write(offset: Size, bytes: [u8])
  | resize(Size)
  | move(Place, replaced: Id?)
  | remove

// Whether a step can be taken, and would leave a tree.
internal spec fn is_allowed(volume: Volume, step: Step) -> Bool {
  id = step.id
  if step.action is :make_copy(_, original) | :copy_over(original)
      and not identical(volume.state(original.id)?.contents, original.contents) {
    return false
  }

  match step.action {
    :make_folder(place) | :make_file(place, _) | :make_copy(place, _) =>
      volume.state(id) is none and volume.can_hold(place) and volume.listed(place) is none
    :write(_, []) => false
    :save(_) | :copy_over(_) | :write(_, _) | :resize(_) => volume.state(id)?.contents is not none
    :move(place, replaced) => {
      id != root
        and volume.state(id) is not none
        and volume.can_hold(place)
        and is_outside(volume, place.folder, id)
        and volume.listed(place) == replaced
        and if replaced is some(other) { other != id and not volume.is_folder(other) } else { true }
    }
    :remove => id != root and volume.state(id) is not none and volume.is_childless(id)
  }
}

// Whether `now` is what a step makes of `was`. Whatever it makes or edits has `stamp` as its
// version.
internal spec fn took_step(was: Volume, now: Volume, step: Step, stamp: Stamp) -> Bool {
  is_outcome(was.state(step.id), now.state(step.id), step.action, stamp) and every id: Id {
    if step.action is :move(_, replaced) and replaced == id {
      now.state(id) is none
    } else {
      id == step.id or identical(now.state(id), was.state(id))
    }
  }
}

spec fn is_outcome(was: State?, now: State?, action: Action, stamp: Stamp) -> Bool {
  node = now else return action is :remove
  match action {
    :make_folder(place) => node.place == place and node.version == stamp and node.contents is none
    :make_file(place, bytes) => node.place == place and node.version == stamp and holds(node, bytes)
    :make_copy(place, original) =>
      identical(node, State { place, version: stamp, contents: original.contents })
    :copy_over(original) => was?.place == node.place
      and node.version == stamp
      and identical(node.contents, original.contents)
    :save(bytes) => was?.place == node.place
      and holds(node, bytes)
      and (node.version == stamp or identical(now, was))
    :write(_, _) | :resize(_) => {
      was?.place == node.place
        and node.version == stamp
        and was?.contents is some(earlier)
        and node.contents is some(file)
        and is_edit(earlier, file, action)
    }
    :move(place, _) => was is some(earlier) and identical(node, State { ..earlier, place })
    :remove => false
  }
}

spec fn holds(node: State, bytes: [u8]) -> Bool {
  node.contents is some(file) and file.size == bytes.size and file.has_at(0, bytes)
}

spec fn is_edit(was: Contents, now: Contents, action: Action) -> Bool {
  match action {
    :write(offset, bytes) => {
      now.size == max(was.size, offset + bytes.size)
        and every at: Size { now.byte(at) == (bytes.get(at - offset) else was.byte(at)) }
    }
    :resize(size) => now.size == size and every at in 0..size { now.byte(at) == was.byte(at) }
    else => false
  }
}

// Whether each node has the version and bytes that it had, or a version that was issued since.
// `serials` has the issuer's last serial number then and now.
internal spec fn stamps_edits(
  was: Volume,
  now: Volume,
  issuer: Size,
  serials: (Size, Size),
) -> Bool {
  every id: Id {
    if now.state(id) is some(node) {
      (node.version.issuer == issuer and serials.0 < node.version.serial <= serials.1)
        or (was.state(id) is some(it)
          and it.version == node.version
          and identical(it.contents, node.contents))
    }
  }
}

// Whether the file at a place has the bytes that another had, and all the rest are as they were.
internal spec fn has_copy(was: Volume, now: Volume, original: Id, place: Place) -> Bool {
  id = now.listed(place) else return false
  was.state(original)?.contents is some(bytes)
    and now.state(id)?.contents is some(file)
    and file.is_like(bytes)
    and now.only_differs_at(was, id)
}

// Checks an operation, and returns none if it has nothing to do. `stamp` is the id for a new node.
internal fn resolve(volume: Volume, operation: Operation, stamp: Stamp) -> Step? fails PathError {
  from operation
  proved require is_tree(volume) and volume.state(stamp) is none
  claim if succeeds and result is some(step) { is_allowed(volume, step) }
  claim if succeeds and result is some(step) and volume.state(step.id) is none { step.id == stamp }

  match operation {
    :make_folder(path) => {
      place = volume.locate(path) else fail refusal(path, :exists)
      if volume.occupant(place) is not none { fail refusal(path, :exists) }
      Step { id: stamp, action: :make_folder(place) }
    }
    :save(path, bytes) => {
      place = volume.locate(path) else fail refusal(path, :not_a_file)
      id = volume.occupant(place) else return Step { id: stamp, action: :make_file(place, bytes) }
      if volume.existing(id).kind() is :folder { fail refusal(path, :not_a_file) }
      Step { id, action: :save(bytes) }
    }
    :write(path, offset, bytes) => {
      id = find_file(volume, path)
      if not 0 <= offset <= max_file_size - bytes.size { fail refusal(path, :out_of_range) }
      if bytes.is_empty() { none } else { Step { id, action: :write(offset, bytes) } }
    }
    :resize(path, size) => {
      id = find_file(volume, path)
      if not 0 <= size <= max_file_size { fail refusal(path, :out_of_range) }
      Step { id, action: :resize(size) }
    }
    :copy(from, to) => resolve_copy(volume, from, to, stamp)
    :rename(from, to) => resolve_rename(volume, from, to)
    :remove(path) => {
      id = find_below_root(volume, path)
      if volume.existing(id).body is :folder(children) and not children.is_empty() {
        fail refusal(path, :not_empty)
      }

      Step { id, action: :remove }
    }
  }
}

fn resolve_copy(volume: Volume, from: Str, to: Str, stamp: Stamp) -> Step? fails PathError {
  from constants
  proved require is_tree(volume) and volume.state(stamp) is none
  claim if succeeds and result is some(step) { is_allowed(volume, step) }
  claim if succeeds and result is some(step) and volume.state(step.id) is none { step.id == stamp }

  source = volume.find(from)
  :file(contents) = volume.existing(source).body else fail refusal(from, :not_a_file)
  original = Original { id: source, contents }
  place = volume.locate(to) else fail refusal(to, :not_a_file)
  id = volume.occupant(place) else return Step { id: stamp, action: :make_copy(place, original) }
  :file(present) = volume.existing(id).body else fail refusal(to, :not_a_file)
  if present == contents { none } else { Step { id, action: :copy_over(original) } }
}

fn resolve_rename(volume: Volume, from: Str, to: Str) -> Step? fails PathError {
  from constants
  proved require is_tree(volume)
  claim if succeeds and result is some(step) { is_allowed(volume, step) }

  id = find_below_root(volume, from)
  place = volume.locate(to) else fail refusal(to, :is_root)
  replaced = volume.occupant(place)
  if replaced == id { return none }
  if volume.is_within(place.folder, id) { fail refusal(to, :inside_itself) }
  if replaced is some(other) and [id, other].any(each => volume.existing(each).kind() is :folder) {
    fail refusal(to, :exists)
  }

  Step { id, action: :move(place, replaced) }
}

fn find_file(volume: Volume, path: Str) -> Id fails PathError {
  id = volume.find(path)
  if volume.existing(id).kind() is :folder { fail refusal(path, :not_a_file) }
  id
}

fn find_below_root(volume: Volume, path: Str) -> Id fails PathError {
  place = volume.locate(path) else fail refusal(path, :is_root)
  volume.occupant(place) else fail refusal(path, :missing)
}

fn refusal(path: Str, problem: PathProblem) -> PathError { PathError { path, problem } }

// Takes a step that `resolve` returned. `stamp` is the new version of a file that it edits.
internal fn perform(edit volume: Volume, step: Step, stamp: Stamp) {
  proved require is_tree(volume) and is_allowed(volume, step)
  claim is_tree(volume) and took_step(old volume, volume, step, stamp)

  id = step.id
  match step.action {
    :make_folder(place) => make(edit volume, id, place, stamp, :folder(Map()))
    :make_file(place, bytes) => make(edit volume, id, place, stamp, :file(Contents.of(bytes)))
    :make_copy(place, original) => make(edit volume, id, place, stamp, :file(original.contents))
    :copy_over(original) => volume.edit_file(id, stamp, (edit it) => { it = original.contents })
    :save(bytes) => {
      // Saving a file unchanged keeps its version, so that it can't cause a conflict.
      saved = Contents.of(bytes)
      if volume.existing(id).contents() != saved {
        volume.edit_file(id, stamp, (edit contents) => { contents = saved })
      }
    }
    :write(offset, bytes) => volume.edit_file(id, stamp, (edit it) => it.write(offset, bytes))
    :resize(size) => volume.edit_file(id, stamp, (edit it) => it.resize(size))
    :move(place, replaced) => {
      if replaced is some(other) { remove(edit volume, other) }
      move(edit volume, id, place)
    }
    :remove => remove(edit volume, id)
  }
}

internal fn make(edit volume: Volume, id: Id, place: Place, version: Stamp, take body: Body) {
  proved require is_tree(volume) and volume.state(id) is none
  proved require volume.can_hold(place) and volume.listed(place) is none
  proved require if body is :folder(children) { children.is_empty() }
  claim is_tree(volume)

  volume.insert(id, Node { place, version, body })
  volume.attach(id, place)
  proof rooted_with_new_leaf(old volume, volume, id)
}

fn move(edit volume: Volume, id: Id, place: Place) {
  proved require is_tree(volume) and id != root and is_outside(volume, place.folder, id)
  proved require volume.can_hold(place) and volume.listed(place) is none
  claim is_tree(volume)

  volume.detach(id)
  volume.attach(id, place)
  proof rooted_after_move(old volume, volume, id)
}

fn remove(edit volume: Volume, id: Id) {
  proved require is_tree(volume) and id != root and volume.is_childless(id)
  claim is_tree(volume)

  volume.detach(id)
  volume.discard(id)
  proof rooted_with_same_places(old volume, volume)
}
