// Keeps a result that took long to make, but only once its key has come up a second time.
//
// Most keys never come up again. Keeping a result at first sight would make each of those pay for a
// copy of its patch, and hold all of their bytes until the batch ends. This way, a key that's used
// many times is only worked out twice.

internal type Repeats<K: Key + Owned + Copy, Result: Owned> {
  seen: Set<K> = Set(),
  results: Map<K, Result> = Map(),
}

internal fn Repeats.new() -> Repeats<K, Result> { Repeats {} }

internal fn Repeats.get(self, key: K) -> read Result? { @results.get(key) }

// Counts a key whose result has just been made. If it has come up before, that is worth keeping.
internal fn Repeats.comes_again(edit self, key: K) -> Bool { not @seen.add(key) }

internal fn Repeats.keep(edit self, key: K, take result: Result) { @results[key] = result }
