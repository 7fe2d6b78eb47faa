// The format again, for the proof that a change reads back. Each writer claims to add these bytes,
// and each reader to give back the value that they stand for.

part of wire

internal spec fn size_bytes(n: Int) -> List<u8> { leb128.encoding(max(n, 0)) }

spec fn counted_bytes(bytes: [u8]) -> List<u8> { size_bytes(bytes.size) + bytes }

spec fn flag_bytes(flag: Bool) -> List<u8> {
  size_bytes(if flag { 1 } else { 0 })
}

spec fn stamp_bytes(stamp: Stamp) -> List<u8> {
  size_bytes(stamp.issuer) + size_bytes(stamp.serial)
}

spec fn checksum_bytes(n: u32) -> List<u8> {
  [u8.wrap(n), u8.wrap(n >> 8), u8.wrap(n >> 16), u8.wrap(n >> 24)]
}

spec fn lender_bytes(lender: Lender) -> List<u8> {
  stamp_bytes(lender.file) + checksum_bytes(lender.checksum)
}

spec fn place_bytes(place: Place) -> List<u8> {
  stamp_bytes(place.folder) + counted_bytes(place.name)
}

spec fn seen_bytes(seen: Seen) -> List<u8> {
  stamp_bytes(seen.id) + place_bytes(seen.place) + stamp_bytes(seen.version)
}

spec fn victim_bytes(victim: Seen?) -> List<u8> {
  seen = victim else return flag_bytes(false)
  flag_bytes(true) + stamp_bytes(seen.id) + stamp_bytes(seen.version)
}

spec fn backup_bytes(backup: Backup) -> List<u8> {
  edited = backup.edited else return stamp_bytes(backup.earlier) + flag_bytes(false)
  stamp_bytes(backup.earlier) + flag_bytes(true) + stamp_bytes(edited)
}

spec fn tie_bytes(tie: Tie) -> List<u8> { flag_bytes(tie.is_after_move) + stamp_bytes(tie.ashore) }

spec fn source_bytes(source: Source) -> List<u8> {
  match source {
    :bytes(bytes) => flag_bytes(false) + counted_bytes(bytes)
    :basis(from, length) => flag_bytes(true) + size_bytes(from) + size_bytes(length)
  }
}

spec fn piece_bytes(piece: Piece) -> List<u8> { size_bytes(piece.gap) + source_bytes(piece.source) }

spec fn pieces_bytes(pieces: [Piece]) -> List<u8> {
  size_bytes(pieces.size) + pieces.flat_map(piece_bytes)
}

spec fn patch_bytes(patch: Patch) -> List<u8> {
  size_bytes(patch.kept) + size_bytes(patch.size) + pieces_bytes(patch.pieces)
}

// The numbers are written out here, so that a change to the order of `Tag` fails the proof.
spec fn tag_of(change: Change) -> Int {
  match change {
    :make_folder(_, _) => 0
    :make_file(_, _, _, _, _) => 1
    :rewrite(_, none, none, _, _) => 2
    :rewrite(_, some(_), none, _, _) => 6
    :rewrite(_, none, some(_), _, _) => 7
    :rewrite(_, some(_), some(_), _, _) => 8
    :move(_, _, _, _, backup) => if backup is none { 3 } else { 5 }
    :remove(_) => 4
  }
}

// What follows a change's tag.
spec fn fields_bytes(change: Change) -> List<u8> {
  opaque

  match change {
    :make_folder(id, to) => stamp_bytes(id) + place_bytes(to)
    :make_file(id, to, replaces, version, patch) => {
      stamp_bytes(id)
        + place_bytes(to)
        + victim_bytes(replaces)
        + stamp_bytes(version)
        + patch_bytes(patch)
    }
    :rewrite(seen, moved_to, tie, version, patch) => {
      seen_bytes(seen)
        + (if moved_to is some(to) { place_bytes(to) } else { [] })
        + (if tie is some(it) { tie_bytes(it) } else { [] })
        + stamp_bytes(version)
        + patch_bytes(patch)
    }
    :move(id, from, to, replaces, backup) => {
      fields = stamp_bytes(id) + place_bytes(from) + place_bytes(to) + victim_bytes(replaces)
      if backup is some(it) { fields + backup_bytes(it) } else { fields }
    }
    :remove(seen) => seen_bytes(seen)
  }
}

// Whether some bytes start with the fields of a change that can be sent, and has no loan.
spec fn is_next(change: Change, bytes: [u8]) -> Bool {
  bytes.starts_with(fields_bytes(change)) and can_be_sent(change) and change.loan() is none
}

internal spec fn change_bytes(change: Change) -> List<u8> {
  opaque

  claim not result.is_empty()

  loan_bytes(change) + size_bytes(tag_of(change)) + fields_bytes(change)
}

spec fn loan_bytes(change: Change) -> List<u8> {
  if change.loan() is some(loan) { size_bytes(9) + lender_bytes(loan.lender()) } else { [] }
}

// A change's fields don't show whether it has a loan.
proof fn fields_lack_loan(change: Change) {
  spec bare = change.with_loan(none)
  claim fields_bytes(bare) == fields_bytes(change) and tag_of(bare) == tag_of(change)
  claim can_be_sent(bare) == can_be_sent(change) and bare.loan() is none
}
