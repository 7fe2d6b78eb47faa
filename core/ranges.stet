// The parts of a file that have been written. A byte that's written twice is counted once.

import sorted { Entry, SortedMap }

// `ends` maps each range's start to its end.
internal type Ranges { ends: SortedMap<Int, Int>, internal readonly total: Int }
  claim @ends.is_valid() and are_apart(@ends.entries())

// No range is empty, and no two overlap or touch.
spec fn are_apart(ranges: [Entry<Int, Int>]) -> Bool {
  every a in ranges {
    0 <= a.key < a.value and every b in ranges {
      (a.key == b.key and a.value == b.value) or a.value < b.key or b.value < a.key
    }
  }
}

internal spec fn Ranges.has(self, at: Int) -> Bool { cover(@ends.entries(), at) }

spec fn cover(ranges: [Entry<Int, Int>], at: Int) -> Bool {
  opaque

  any range in ranges { range.key <= at < range.value }
}

internal fn Ranges.empty() -> Ranges {
  claim every at: Int { not result.has(at) }

  Ranges { ends: SortedMap.new(), total: 0 }
}

// Adds the bytes from `start` up to `end`, and absorbs the ranges that they touch.
internal fn Ranges.add(edit self, start: Size, end: Int) {
  claim every at: Int { @has(at) == ((old self).has(at) or start <= at < end) }

  if start >= end { return }
  var low = start, high = end
  while last_starting_by(@ends, high) is some((from, to)) and to >= low {
    invariant @ends.is_valid() and are_apart(@ends.entries()) and low == start and high >= end
    invariant every at: Int {
      (cover(@ends.entries(), at) or low <= at < high) == ((old self).has(at) or start <= at < end)
    }

    high = max(high, to)
    @total -= to - from
    if from <= low {
      low = from  // Its entry is overwritten below, and no earlier range can touch it.
      break
    }

    _ = @ends.remove(from)
  }

  _ = @ends.put(low, high)
  @total += high - low
}

// Drops everything from `size` on.
internal fn Ranges.cut(edit self, size: Int) {
  claim every at: Int { @has(at) == ((old self).has(at) and at < size) }

  while last_starting_by(@ends, Int.max_value()) is some((from, to)) and to > size {
    invariant every at: Int {
      at >= size or cover(@ends.entries(), at) == (old self).has(at)
    }

    @total -= to - max(from, size)
    _ = if from < size { @ends.put(from, size) } else { @ends.remove(from) }
  }
}

// Returns each range's start and end, in order.
internal fn Ranges.list(self) -> List<(Int, Int)> {
  claim are_in_order(result)
  claim every at: Int {
    @has(at) == any range in result { range.0 <= at < range.1 }
  }

  @ends.iter().map((from, to) => (from, to))
}

internal spec fn are_in_order(ranges: [(Int, Int)]) -> Bool {
  every i, range in ranges {
    0 <= range.0 < range.1 and every j in 0..i { ranges[j].1 < range.0 }
  }
}

fn last_starting_by(ends: SortedMap<Int, Int>, limit: Int) -> (Int, Int)? {
  proved require ends.is_valid()
  claim if result is some((from, to)) {
    from <= limit and any it in ends.entries() { it.key == from and it.value == to }
  }

  claim every it in ends.entries() {
    it.key > limit or (result is some((from, _)) and it.key <= from)
  }

  for range in ends.iter().at_most(limit).descending() { return (range.key, range.value) }
  none
}
