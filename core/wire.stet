// The bytes that stand for a change. Every number is an unsigned LEB128 varint.
//
//   stamp    issuer, serial
//   text     size, UTF-8
//   place    the folder's stamp, the name's text
//   seen     id, place, version
//   victim   0, or 1 with the id and version of the file that's at the change's destination
//   backup   the earlier version, and then 0, or 1 and the edited version
//   piece    gap, and then 0, size and bytes, or else 1 and an offset and a length in the basis
//   patch    kept, size, the number of pieces, the pieces
//   change   a tag from 0 to 4, or 5 for a move with a backup, and then its case's values in order

import cursor { Cursor }
import leb128
import ./change { Backup, Change, Seen }
import ./patch { Patch, Piece, ReusedLength, Source }
import ./volume { Place, Stamp, is_name }

// The bytes aren't what any ship or shore would write.
internal data Malformed {}

internal fn put_size(edit out: List<u8>, n: Size) { leb128.put(edit out, u64(n)) }

internal fn get_size(edit input: Cursor) -> Size fails Malformed {
  input.varint_size() catch _ { fail Malformed {} }
}

internal fn get_bytes(edit input: Cursor) -> [u8] fails Malformed {
  input.length_prefixed() catch _ { fail Malformed {} }
}

internal fn get_text(edit input: Cursor) -> Text fails Malformed {
  get_bytes(edit input).utf8() else fail Malformed {}
}

internal fn put_flag(edit out: List<u8>, flag: Bool) {
  out.push(if flag { 1 } else { 0 })
}

internal fn get_flag(edit input: Cursor) -> Bool fails Malformed {
  n = get_size(edit input)
  if n > 1 { fail Malformed {} }
  n == 1
}

internal fn put_change(edit out: List<u8>, change: Change) {
  match change {
    :make_folder(id, to) => {
      out.push(0)
      put_stamp(edit out, id)
      put_place(edit out, to)
    }
    :make_file(id, to, replaces, version, patch) => {
      out.push(1)
      put_stamp(edit out, id)
      put_place(edit out, to)
      put_victim(edit out, replaces)
      put_stamp(edit out, version)
      put_patch(edit out, patch)
    }
    :rewrite(seen, version, patch) => {
      out.push(2)
      put_seen(edit out, seen)
      put_stamp(edit out, version)
      put_patch(edit out, patch)
    }
    :move(id, from, to, replaces, backup) => {
      out.push(if backup is none { 3 } else { 5 })
      put_stamp(edit out, id)
      put_place(edit out, from)
      put_place(edit out, to)
      put_victim(edit out, replaces)
      if backup is some(versions) { put_backup(edit out, versions) }
    }
    :remove(seen) => {
      out.push(4)
      put_seen(edit out, seen)
    }
  }
}

// Reads a change that takes up all of `bytes`.
internal fn read_change(bytes: [u8]) -> Change fails Malformed {
  claim never panics

  var input = cursor.new(bytes)
  tag = get_size(edit input)
  change: Change = match tag {
    0 => :make_folder(get_stamp(edit input), get_place(edit input))
    1 => {
      id = get_stamp(edit input)
      to = get_place(edit input)
      replaces = get_victim(edit input, to)
      :make_file(id, to, replaces, get_stamp(edit input), get_patch(edit input))
    }
    2 => :rewrite(get_seen(edit input), get_stamp(edit input), get_patch(edit input))
    3 | 5 => {
      id = get_stamp(edit input)
      from = get_place(edit input)
      to = get_place(edit input)
      replaces = get_victim(edit input, to)
      :move(id, from, to, replaces, if tag == 5 { get_backup(edit input) } else { none })
    }
    4 => :remove(get_seen(edit input))
    else => fail Malformed {}
  }

  if not input.is_at_end() { fail Malformed {} }
  change
}

fn put_stamp(edit out: List<u8>, stamp: Stamp) {
  put_size(edit out, stamp.issuer)
  put_size(edit out, stamp.serial)
}

fn get_stamp(edit input: Cursor) -> Stamp {
  Stamp { issuer: get_size(edit input), serial: get_size(edit input) }
}

fn put_place(edit out: List<u8>, place: Place) {
  put_stamp(edit out, place.folder)
  cursor.put_length_prefixed(edit out, place.name)
}

// The root's own name is empty, so no change can move or remove the root.
fn get_place(edit input: Cursor) -> Place {
  place = Place { folder: get_stamp(edit input), name: get_text(edit input) }
  if not is_name(place.name) { fail Malformed {} }
  place
}

fn put_seen(edit out: List<u8>, seen: Seen) {
  put_stamp(edit out, seen.id)
  put_place(edit out, seen.place)
  put_stamp(edit out, seen.version)
}

fn get_seen(edit input: Cursor) -> Seen {
  Seen { id: get_stamp(edit input), place: get_place(edit input), version: get_stamp(edit input) }
}

fn put_victim(edit out: List<u8>, victim: Seen?) {
  put_flag(edit out, victim is not none)
  seen = victim else return
  put_stamp(edit out, seen.id)
  put_stamp(edit out, seen.version)
}

fn get_victim(edit input: Cursor, place: Place) -> Seen? {
  if not get_flag(edit input) { return none }
  Seen { id: get_stamp(edit input), place, version: get_stamp(edit input) }
}

fn put_backup(edit out: List<u8>, backup: Backup) {
  put_stamp(edit out, backup.earlier)
  put_flag(edit out, backup.edited is not none)
  if backup.edited is some(version) { put_stamp(edit out, version) }
}

fn get_backup(edit input: Cursor) -> Backup {
  earlier = get_stamp(edit input)
  Backup { earlier, edited: if get_flag(edit input) { get_stamp(edit input) } else { none } }
}

internal fn put_patch(edit out: List<u8>, patch: Patch) {
  put_size(edit out, patch.kept)
  put_size(edit out, patch.size)
  put_size(edit out, patch.pieces.size)
  for piece in patch.pieces {
    put_size(edit out, piece.gap)
    match piece.source {
      :bytes(bytes) => {
        put_flag(edit out, false)
        cursor.put_length_prefixed(edit out, bytes)
      }
      :basis(from, length) => {
        put_flag(edit out, true)
        put_size(edit out, from)
        put_size(edit out, length)
      }
    }
  }
}

internal fn get_patch(edit input: Cursor) -> Patch fails Malformed {
  var patch = Patch { kept: get_size(edit input), size: get_size(edit input), pieces: [] }
  for _ in 0..get_size(edit input) {
    patch.pieces.push(Piece { gap: get_size(edit input), source: get_source(edit input) })
  }

  patch
}

fn get_source(edit input: Cursor) -> Source {
  if not get_flag(edit input) { return :bytes(get_bytes(edit input)) }
  :basis(get_size(edit input), ReusedLength.of(get_size(edit input)) else fail Malformed {})
}
