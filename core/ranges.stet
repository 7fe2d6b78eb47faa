// The parts of a file that have been written. A byte that's written twice is counted once.

import sorted { SortedMap }

// `ends` maps each range's start to its end. No two ranges overlap or touch.
internal type Ranges { ends: SortedMap<Int, Int>, internal readonly total: Int }

internal fn Ranges.empty() -> Ranges { Ranges { ends: SortedMap.new(), total: 0 } }

// Adds the bytes from `start` up to `end`, and absorbs the ranges that they touch.
internal fn Ranges.add(edit self, start: Int, end: Int) {
  if start >= end { return }
  var low = start, high = end
  while @last_starting_by(high) is some((from, to)) and to >= low {
    high = max(high, to)
    @total -= to - from
    if from <= low {
      low = from  // Its entry is overwritten below, and no earlier range can touch it.
      break
    }

    _ = @ends.remove(from)
  }

  _ = @ends.put(low, high)
  @total += high - low
}

// Drops everything from `size` on.
internal fn Ranges.cut(edit self, size: Int) {
  while @last_starting_by(Int.max_value()) is some((from, to)) and to > size {
    @total -= to - max(from, size)
    _ = if from < size { @ends.put(from, size) } else { @ends.remove(from) }
  }
}

// Returns each range's start and end, in order.
internal fn Ranges.list(self) -> List<(Int, Int)> { @ends.iter().map((from, to) => (from, to)) }

fn Ranges.last_starting_by(self, limit: Int) -> (Int, Int)? {
  for range in @ends.iter().at_most(limit).descending() { return (range.key, range.value) }
  none
}
