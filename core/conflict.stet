// A change that was held back, as the shore reports it and as the ship's user sees it.
//
//   report   the change's number, a cause, an optional number of the change that it waits for, and
//            a node. An optional starts with a 0 or a 1
//   cause    one number, as `Cause.number` gives it
//   node     0 for none, or else its number. A batch's reports count the shore's nodes from 1, and
//            the first to name one adds its path and its body
//   body     0 for a folder. For a file, one more than its slot in the baseline, and its patch from
//            an empty file

import cursor
import ./baseline { Baseline, Shelf }
import ./change { Reason }
import ./contents { Contents }
import ./patch { Patch }
import ./plan { Attempt, Note }
import ./replay { Held }
import ./volume { Id, Volume }
import ./wire { Malformed, get_flag, get_patch, get_size, get_text, put_flag, put_patch, put_size }

const no_node = 0

// What the shore has, and still keeps. A folder has no contents.
pub data Ashore { path: Text, contents: Contents? }

pub data Conflict {
  attempt: Attempt,
  // The path on the ship. For a removal, it's the path that the ship found it at.
  path: Text,
  reason: Reason,
  // If the change was held only because another one was, this is that one's path. An edit only
  // ever waits for its own file's move.
  waits_for: Text?,
  // The ship's file when the change was sent. It's none for a folder or a removal.
  ours: Contents?,
  // What's in the change's way. It's none if that's something missing, or another held change.
  theirs: Ashore?,
  // Whether a move was held because of the file that it was to replace. Then `reason` and `theirs`
  // are about that file, and not the one that was moved.
  is_about_target: Bool = false,
}

Conflict is Shown {
  fn text(self) -> Text {
    what = match @attempt {
      :create => "create '{@path}'"
      :edit_file => "edit '{@path}'"
      :move(from) => "move '{from}' to '{@path}'"
      :remove => "remove '{@path}'"
    }

    if @waits_for is some(other) {
      helper = if @attempt is :edit_file { "the file's move" } else { "'{other}'" }
      return "couldn't {what}: it depends on {helper}"
    }

    target = "the file that it was to replace"
    why = match @reason {
      :edited if @is_about_target => "{target} has changed"
      :moved if @is_about_target => "{target} is at '{@theirs?.path else ""}'"
      :replaced if @is_about_target => "the shore has something else in place of {target}"
      :edited => "the shore's file has changed"
      :moved => "the shore has it at '{@theirs?.path else ""}'"
      :removed => "the shore doesn't have it"
      :replaced => "the shore has something else in its place"
      :name_taken => "the name is taken ashore"
      :no_folder => "the shore doesn't have its folder"
      :not_empty => "the shore's folder isn't empty"
      :inside_itself => "ashore, that would put it inside itself"
      :invalid => "the shore couldn't make sense of the change"
    }

    "couldn't {what}: {why}"
  }
}

// Why a change was held. The two parts share one number, so that they only take a byte.
data Cause { reason: Reason, is_about_target: Bool }

// The lowest bit is `is_about_target`, and the rest are the reason's position.
fn Cause.number(self) -> Size {
  2 * Int(@reason) + if @is_about_target { 1 } else { 0 }
}

fn Cause.of(number: Size) -> Cause? {
  Cause { reason: try Reason.all.get(number / 2), is_about_target: number % 2 == 1 }
}

// `sent` numbers the nodes that the batch's reports have carried so far.
internal fn write_report(
  volume: Volume,
  held: Held,
  edit sent: Map<Id, Size>,
  edit baseline: Baseline,
) -> List<u8> {
  var out = List<u8>()
  put_held(edit out, held)
  node = held.hold.obstacle.node
  if held.hold.waits_for is none and volume.node(node) is not none {
    is_new = not sent.has(node)
    put_size(edit out, sent.get_or_insert(node, sent.size + 1))
    if is_new { put_ashore(edit out, volume, node, edit baseline) }
  } else {
    put_size(edit out, no_node)
  }

  out
}

// Returns the report that says no to a question. It carries nothing of the shore's.
internal fn write_refusal(held: Held) -> List<u8> {
  var out = List<u8>()
  put_held(edit out, held)
  put_size(edit out, no_node)
  out
}

fn put_held(edit out: List<u8>, held: Held) {
  cause = Cause { reason: held.hold.obstacle.reason, is_about_target: held.is_about_target }
  put_size(edit out, held.number)
  put_size(edit out, cause.number())
  put_flag(edit out, held.hold.waits_for is not none)
  if held.hold.waits_for is some(other) { put_size(edit out, other) }
}

fn put_ashore(edit out: List<u8>, volume: Volume, id: Id, edit baseline: Baseline) {
  cursor.put_length_prefixed(edit out, volume.path(id))
  if volume.existing(id).body is :file(contents) {
    put_size(edit out, baseline.add_reported(volume, id, contents).slot + 1)
    put_patch(edit out, Patch.whole(contents))
  } else {
    put_size(edit out, 0)
  }
}

// Returns the change's number, and its conflict. `notes` has what the ship remembers of each change
// in the batch, and `received` has what the batch's reports have carried so far.
internal fn read_report(
  bytes: [u8],
  notes: [Note],
  edit received: List<Ashore>,
  edit baseline: Baseline,
) -> (Size, Conflict) fails Malformed {
  var input = cursor.new(bytes)
  number = get_size(edit input)
  note = notes.get(number) else fail Malformed {}
  Cause { reason, is_about_target } = Cause.of(get_size(edit input)) else fail Malformed {}
  var waits_for: Text? = none, theirs: Ashore? = none
  if get_flag(edit input) {
    waits_for = (notes.get(get_size(edit input)) else fail Malformed {}).path
  }

  node = get_size(edit input)
  if node == received.size + 1 { received.push(get_ashore(edit input, edit baseline)) }
  if node != no_node { theirs = received.get(node - 1) else fail Malformed {} }
  if not input.is_at_end() { fail Malformed {} }
  Note { attempt, path, ours, .. } = note
  (number, Conflict { attempt, path, reason, waits_for, ours, theirs, is_about_target })
}

fn get_ashore(edit input: cursor.Cursor, edit baseline: Baseline) -> Ashore fails Malformed {
  path = get_text(edit input)
  slot = Size.of(get_size(edit input) - 1) else return Ashore { path, contents: none }
  patch = get_patch(edit input)
  if not patch.fits(Contents.empty()) { fail Malformed {} }
  contents = patch.applied_to(Contents.empty())
  baseline.add_received(Shelf { path, slot }, contents)
  Ashore { path, contents }
}
