// Picks out short runs of bytes by what they hold, so that most are found again in a file where the
// bytes have shifted.

import ./contents { Contents }
import ./reuse { hash_at, min_match }

// Of each this many offsets, the one whose bytes have the lowest hash is a landmark.
const spacing = 256

data Landmark { hash: u64, at: Int }

fn landmarks(bytes: [u8]) -> List<Landmark> {
  var found = List<Landmark>()
  end = bytes.size - min_match + 1
  for start in 0..end by spacing {
    var lowest = Landmark { hash: 0, at: start }
    for at in start..min(start + spacing, end) {
      // Zeros hash to 0 and say little about a file, so this puts them last.
      hash = hash_at(bytes, at)
      if hash -% 1 < lowest.hash -% 1 { lowest = Landmark { hash, at } }
    }

    if lowest.hash != 0 { found.push(lowest) }
  }

  found
}

// Returns the first offset of each of a file's landmarks, by its hash.
internal fn landmarks_in(file: Contents) -> Map<u64, Size> {
  var offsets = Map<u64, Size>()
  for page in file.stored_offsets() {
    for it in landmarks(file.stored_from(page)) { _ = offsets.get_or_insert(it.hash, page + it.at) }
  }

  offsets
}
