// The bytes that stand for a change. Every number but a checksum is an unsigned LEB128 varint.
//
//   stamp    issuer, serial
//   text     size, UTF-8
//   place    the folder's stamp, the name's text
//   seen     id, place, version
//   victim   0, or 1 with the id and version of the file that's at the change's destination
//   backup   the earlier version, and then 0, or 1 and the edited version
//   tie      0, or 1 if it's after a move in the same batch, and then the version ashore
//   piece    gap, and then 0, size and bytes, or else 1 and an offset and a length in the basis
//   patch    kept, size, the number of pieces, the pieces
//   change   a tag, and then its case's values in order
//   tag      the position of its case in `Tag`, from 0
//   frame    a change. If its patch has a loan, that tag, its id and its 4-byte checksum come first

part proofs/wire

import cursor { Cursor }
import leb128
import ./change { Backup, Change, Seen, Tie }
import ./patch { Lender, Patch, Piece, ReusedLength, Source }
import ./volume { Id, Place, Stamp, is_name }

// Which change follows, and which of its optional parts it has. The order is part of the format.
type Tag =
  | make_folder
  | make_file
  | rewrite
  | move
  | remove
  | backup_move
  | moved_rewrite
  | tied_rewrite
  | moved_tied_rewrite
  | loan

// The bytes aren't what any ship or shore would write.
internal data Malformed {}

// Whether a change's names are valid, and any file that it replaces is at its destination.
internal spec fn can_be_sent(change: Change) -> Bool {
  match change {
    :make_folder(_, to) => is_name(to.name)
    :make_file(_, to, replaces, _, _) => is_name(to.name) and is_at(replaces, to)
    :rewrite(seen, none, _, _, _) | :remove(seen) => is_name(seen.place.name)
    :rewrite(seen, some(to), _, _, _) => is_name(seen.place.name) and is_name(to.name)
    :move(_, from, to, replaces, _) =>
      is_name(from.name) and is_name(to.name) and is_at(replaces, to)
  }
}

spec fn is_at(victim: Seen?, place: Place) -> Bool { victim is none or victim?.place == place }

internal fn put_size(edit out: List<u8>, n: Size) {
  claim out == old out + size_bytes(n)

  leb128.put(edit out, u64(n))
}

internal fn get_size(edit input: Cursor) -> Size fails Malformed {
  claim every sent: Size {
    if (old input.rest).starts_with(size_bytes(sent)) {
      succeeds and result == sent and old input.rest == size_bytes(sent) + input.rest
    }
  }

  input.varint_size() catch _ { fail Malformed {} }
}

internal fn get_bytes(edit input: Cursor) -> [u8] fails Malformed {
  claim every sent: List<u8> {
    if (old input.rest).starts_with(counted_bytes(sent)) {
      succeeds and result == sent and old input.rest == counted_bytes(sent) + input.rest
    }
  }

  input.length_prefixed() catch _ { fail Malformed {} }
}

internal fn get_text(edit input: Cursor) -> Text fails Malformed {
  claim every sent: Text {
    if (old input.rest).starts_with(counted_bytes(sent)) {
      succeeds and result == sent and old input.rest == counted_bytes(sent) + input.rest
    }
  }

  get_bytes(edit input).utf8() else fail Malformed {}
}

internal fn put_flag(edit out: List<u8>, flag: Bool) {
  claim out == old out + flag_bytes(flag)

  out.push(if flag { 1 } else { 0 })
}

internal fn get_flag(edit input: Cursor) -> Bool fails Malformed {
  claim every sent: Bool {
    if (old input.rest).starts_with(flag_bytes(sent)) {
      succeeds and result == sent and old input.rest == flag_bytes(sent) + input.rest
    }
  }

  n = get_size(edit input)
  if n > 1 { fail Malformed {} }
  n == 1
}

internal fn put_change(edit out: List<u8>, change: Change) {
  claim out == old out + change_bytes(change)

  if change.loan() is some(loan) {
    put_tag(edit out, :loan)
    put_lender(edit out, loan.lender())
  }

  match change {
    :make_folder(id, to) => {
      put_tag(edit out, :make_folder)
      put_stamp(edit out, id)
      put_place(edit out, to)
    }
    :make_file(id, to, replaces, version, patch) => {
      put_tag(edit out, :make_file)
      put_stamp(edit out, id)
      put_place(edit out, to)
      put_victim(edit out, replaces)
      put_stamp(edit out, version)
      put_patch(edit out, patch)
    }
    :rewrite(seen, moved_to, tie, version, patch) => {
      put_tag(edit out, rewrite_tag(moved_to is not none, tie is not none))
      put_seen(edit out, seen)
      if moved_to is some(to) { put_place(edit out, to) }
      if tie is some(it) { put_tie(edit out, it) }
      put_stamp(edit out, version)
      put_patch(edit out, patch)
    }
    :move(id, from, to, replaces, backup) => {
      put_tag(edit out, if backup is none { :move } else { :backup_move })
      put_stamp(edit out, id)
      put_place(edit out, from)
      put_place(edit out, to)
      put_victim(edit out, replaces)
      if backup is some(versions) { put_backup(edit out, versions) }
    }
    :remove(seen) => {
      put_tag(edit out, :remove)
      put_seen(edit out, seen)
    }
  }
}

table rewrite_tag(is_moved: Bool, is_tied: Bool) -> Tag {
  false | false => :rewrite
  true  | false => :moved_rewrite
  false | true  => :tied_rewrite
  true  | true  => :moved_tied_rewrite
}

fn put_tag(edit out: List<u8>, tag: Tag) {
  claim out == old out + size_bytes(Int(tag))

  put_size(edit out, Int(tag))
}

fn get_tag(edit input: Cursor) -> Tag fails Malformed {
  Tag.all.get(get_size(edit input)) else fail Malformed {}
}

// Reads a change that takes up all of `bytes`. It comes without its loan, and with its lender.
internal fn read_change(bytes: [u8]) -> (Change, Lender?) fails Malformed {
  claim never panics
  claim every sent: Change {
    if bytes == change_bytes(sent) and can_be_sent(sent) {
      succeeds and result == (sent.with_loan(none), sent.loan()?.lender())
    }
  } by {
    fields_lack_loan(sent)
  }

  claim if succeeds { result.0.loan() is none }

  var input = cursor.new(bytes), tag = get_tag(edit input), lender: Lender? = none
  if tag is :loan {
    (lender, tag) = (get_lender(edit input), get_tag(edit input))
  }

  change = get_change(edit input, tag)
  if not input.is_at_end() { fail Malformed {} }
  (change, lender)
}

fn get_change(edit input: Cursor, tag: Tag) -> Change {
  claim every sent: Change {
    if tag_of(sent) == Int(tag) and is_next(sent, old input.rest) {
      succeeds and result == sent and old input.rest == fields_bytes(sent) + input.rest
    }
  }

  match tag {
    :make_folder => :make_folder(get_stamp(edit input), get_place(edit input))
    :make_file => get_new_file(edit input)
    :rewrite | :moved_rewrite | :tied_rewrite | :moved_tied_rewrite => get_rewrite(edit input, tag)
    :move | :backup_move => get_move(edit input, tag)
    :remove => :remove(get_seen(edit input))
    :loan => fail Malformed {}  // A change has one at most.
  }
}

fn get_new_file(edit input: Cursor) -> Change {
  claim every sent: Change {
    if sent is :make_file(_, _, _, _, _) and is_next(sent, old input.rest) {
      succeeds and result == sent and old input.rest == fields_bytes(sent) + input.rest
    }
  }

  id = get_stamp(edit input)
  to = get_place(edit input)
  replaces = get_victim(edit input, to)
  :make_file(id, to, replaces, get_stamp(edit input), get_patch(edit input))
}

fn get_move(edit input: Cursor, tag: Tag) -> Change {
  claim every sent: Change {
    if sent is :move(_, _, _, _, _) and tag_of(sent) == Int(tag) and is_next(sent, old input.rest) {
      succeeds and result == sent and old input.rest == fields_bytes(sent) + input.rest
    }
  }

  id = get_stamp(edit input)
  from = get_place(edit input)
  to = get_place(edit input)
  replaces = get_victim(edit input, to)
  :move(id, from, to, replaces, if tag is :backup_move { get_backup(edit input) } else { none })
}

fn get_rewrite(edit input: Cursor, tag: Tag) -> Change {
  claim every sent: Change {
    if sent.is_rewrite() and tag_of(sent) == Int(tag) and is_next(sent, old input.rest) {
      succeeds and result == sent and old input.rest == fields_bytes(sent) + input.rest
    }
  }

  seen = get_seen(edit input)
  moved_to = if tag is :moved_rewrite | :moved_tied_rewrite { get_place(edit input) } else { none }
  tie = if tag is :tied_rewrite | :moved_tied_rewrite { get_tie(edit input) } else { none }
  :rewrite(seen, moved_to, tie, get_stamp(edit input), get_patch(edit input))
}

internal fn put_stamp(edit out: List<u8>, stamp: Stamp) {
  claim out == old out + stamp_bytes(stamp)

  put_size(edit out, stamp.issuer)
  put_size(edit out, stamp.serial)
}

internal fn get_stamp(edit input: Cursor) -> Stamp {
  claim every sent: Stamp {
    if (old input.rest).starts_with(stamp_bytes(sent)) {
      succeeds and result == sent and old input.rest == stamp_bytes(sent) + input.rest
    }
  }

  Stamp { issuer: get_size(edit input), serial: get_size(edit input) }
}

fn put_lender(edit out: List<u8>, lender: Lender) {
  claim out == old out + lender_bytes(lender)

  put_stamp(edit out, lender.file)
  out.put_le32(lender.checksum)
}

fn get_lender(edit input: Cursor) -> Lender {
  claim every sent: Lender {
    if (old input.rest).starts_with(lender_bytes(sent)) {
      succeeds and result == sent and old input.rest == lender_bytes(sent) + input.rest
    }
  }

  Lender { file: get_stamp(edit input), checksum: get_checksum(edit input) }
}

fn get_checksum(edit input: Cursor) -> u32 fails Malformed {
  claim every sent: u32 {
    if (old input.rest).starts_with(checksum_bytes(sent)) {
      succeeds and result == sent and old input.rest == checksum_bytes(sent) + input.rest
    }
  }

  input.le32() catch _ { fail Malformed {} }
}

internal fn put_place(edit out: List<u8>, place: Place) {
  claim out == old out + place_bytes(place)

  put_stamp(edit out, place.folder)
  cursor.put_length_prefixed(edit out, place.name)
}

// The root's own name is empty, so no change can move or remove the root.
internal fn get_place(edit input: Cursor) -> Place {
  claim every sent: Place {
    if (old input.rest).starts_with(place_bytes(sent)) and is_name(sent.name) {
      succeeds and result == sent and old input.rest == place_bytes(sent) + input.rest
    }
  }

  place = Place { folder: get_stamp(edit input), name: get_text(edit input) }
  if not is_name(place.name) { fail Malformed {} }
  place
}

fn put_seen(edit out: List<u8>, seen: Seen) {
  claim out == old out + seen_bytes(seen)

  put_stamp(edit out, seen.id)
  put_place(edit out, seen.place)
  put_stamp(edit out, seen.version)
}

fn get_seen(edit input: Cursor) -> Seen {
  claim every sent: Seen {
    if (old input.rest).starts_with(seen_bytes(sent)) and is_name(sent.place.name) {
      succeeds and result == sent and old input.rest == seen_bytes(sent) + input.rest
    }
  }

  Seen { id: get_stamp(edit input), place: get_place(edit input), version: get_stamp(edit input) }
}

fn put_victim(edit out: List<u8>, victim: Seen?) {
  claim out == old out + victim_bytes(victim)

  put_flag(edit out, victim is not none)
  seen = victim else return
  put_stamp(edit out, seen.id)
  put_stamp(edit out, seen.version)
}

fn get_victim(edit input: Cursor, place: Place) -> Seen? {
  claim every sent: Seen? {
    if (old input.rest).starts_with(victim_bytes(sent)) and is_at(sent, place) {
      succeeds and result == sent and old input.rest == victim_bytes(sent) + input.rest
    }
  }

  if not get_flag(edit input) { return none }
  Seen { id: get_stamp(edit input), place, version: get_stamp(edit input) }
}

fn put_backup(edit out: List<u8>, backup: Backup) {
  claim out == old out + backup_bytes(backup)

  put_stamp(edit out, backup.earlier)
  put_flag(edit out, backup.edited is not none)
  if backup.edited is some(version) { put_stamp(edit out, version) }
}

fn get_backup(edit input: Cursor) -> Backup {
  claim every sent: Backup {
    if (old input.rest).starts_with(backup_bytes(sent)) {
      succeeds and result == sent and old input.rest == backup_bytes(sent) + input.rest
    }
  }

  earlier = get_stamp(edit input)
  Backup { earlier, edited: if get_flag(edit input) { get_stamp(edit input) } else { none } }
}

fn put_tie(edit out: List<u8>, tie: Tie) {
  claim out == old out + tie_bytes(tie)

  put_flag(edit out, tie.is_after_move)
  put_stamp(edit out, tie.ashore)
}

fn get_tie(edit input: Cursor) -> Tie {
  claim every sent: Tie {
    if (old input.rest).starts_with(tie_bytes(sent)) {
      succeeds and result == sent and old input.rest == tie_bytes(sent) + input.rest
    }
  }

  Tie { is_after_move: get_flag(edit input), ashore: get_stamp(edit input) }
}

internal fn put_patch(edit out: List<u8>, patch: Patch) {
  claim out == old out + patch_bytes(patch)

  put_size(edit out, patch.kept)
  put_size(edit out, patch.size)
  put_size(edit out, patch.pieces.size)
  spec head = out
  for i, piece in patch.pieces {
    invariant out == head + patch.pieces[..i].flat_map(piece_bytes)

    put_size(edit out, piece.gap)
    put_source(edit out, piece.source)
  }
}

fn put_source(edit out: List<u8>, source: Source) {
  claim out == old out + source_bytes(source)

  match source {
    :bytes(bytes) => {
      put_flag(edit out, false)
      cursor.put_length_prefixed(edit out, bytes)
    }
    :basis(from, length) => {
      put_flag(edit out, true)
      put_size(edit out, from)
      put_size(edit out, length)
    }
  }
}

internal fn get_patch(edit input: Cursor) -> Patch fails Malformed {
  claim every sent: Patch {
    if (old input.rest).starts_with(patch_bytes(sent)) and sent.loan is none {
      succeeds and result == sent and old input.rest == patch_bytes(sent) + input.rest
    }
  }

  Patch { kept: get_size(edit input), size: get_size(edit input), pieces: get_pieces(edit input) }
}

fn get_pieces(edit input: Cursor) -> List<Piece> {
  claim every sent: List<Piece> {
    if (old input.rest).starts_with(pieces_bytes(sent)) {
      succeeds and result == sent and old input.rest == pieces_bytes(sent) + input.rest
    }
  }

  count = get_size(edit input)
  var pieces = List<Piece>()
  for i in 0..count {
    invariant every sent: List<Piece> {
      if (old input.rest).starts_with(pieces_bytes(sent)) {
        count == sent.size
          and pieces == sent[..i]
          and old input.rest == size_bytes(count) + sent[..i].flat_map(piece_bytes) + input.rest
      }
    }

    pieces.push(get_piece(edit input))
  }

  pieces
}

fn get_piece(edit input: Cursor) -> Piece {
  claim every sent: Piece {
    if (old input.rest).starts_with(piece_bytes(sent)) {
      succeeds and result == sent and old input.rest == piece_bytes(sent) + input.rest
    }
  }

  Piece { gap: get_size(edit input), source: get_source(edit input) }
}

fn get_source(edit input: Cursor) -> Source {
  claim every sent: Source {
    if (old input.rest).starts_with(source_bytes(sent)) {
      succeeds and result == sent and old input.rest == source_bytes(sent) + input.rest
    }
  }

  if not get_flag(edit input) { return :bytes(get_bytes(edit input)) }
  :basis(get_size(edit input), ReusedLength.of(get_size(edit input)) else fail Malformed {})
}
