// Picks out short runs of bytes by what they hold, so that most are found again in a file where the
// bytes have shifted.

import ./contents { Contents }
import ./reuse { hash_at, min_match }

// Of each this many offsets, the one whose bytes have the lowest hash is a landmark.
const spacing = 256

// Returns the hash of each of a file's landmarks.
internal fn landmarks_in(file: Contents) -> Set<u64> {
  var found = Set<u64>()
  for page in file.stored_offsets() {
    bytes = file.stored_from(page)
    end = bytes.size - min_match + 1
    for start in 0..end by spacing {
      var lowest: u64 = 0
      for at in start..min(start + spacing, end) {
        // Zeros hash to 0 and say little about a file, so this puts them last.
        hash = hash_at(bytes, at)
        if hash -% 1 < lowest -% 1 { lowest = hash }
      }

      if lowest != 0 { found.add(lowest) }
    }
  }

  found
}
