// Finds the runs of new bytes that a basis has too, for a patch that's made at either end.
//
// Short runs are looked for first. In a table whose lines look alike, those match each line with a
// part of the wrong one. So while there are many, it looks for longer ones that cover them.

import ./blocks { Blocks }
import ./contents { Contents, worth_reading }
import ./reuse { Index, Match, are_matches, common_length, extended_back, is_match, min_match }

// The last is the most that one piece can reuse.
const block_widths: [Size; 4] = [1 << 8, 1 << 12, 1 << 16, 1 << 20]

// Fewer pieces than this cost too little to be worth another look at both files.
const few_runs = 4

// A file may really have many changes. So blocks are only sought all through it if they would join
// up one of this many runs with the next.
const max_samples = 16

// It looks in these ranges of its basis. Each index is made when it's first needed.
internal type Finder {
  ranges: List<(Int, Int)>,
  index: Index? = none,
  blocks: Map<Size, Blocks> = Map(),
}

internal fn Finder.of(basis: Contents) -> Finder { Finder.of_displaced(basis, 0, []) }

// Only looks in what was overwritten or cut off, which keeps a small edit to a large file cheap.
internal fn Finder.of_displaced(basis: Contents, kept: Size, written: [(Int, Int)]) -> Finder {
  var ranges =
    written.filter_map(((start, end)) => if start < kept { (start, min(end, kept)) } else { none })
  if kept >= basis.size { return Finder { ranges } }
  for page in basis.stored_offsets() {
    start = max(page, kept)
    end = min(page + worth_reading(basis.stored_from(page).size), basis.size)
    if edit ranges.last() is some(last) and last.1 == start and start < end {
      last.1 = end
    } else if start < end {
      ranges.push((start, end))
    }
  }

  Finder { ranges }
}

// Returns matches for `bytes`, in order and apart. They're at `offset` in a file of `size` bytes.
internal fn Finder.matches(
  edit self,
  basis: Contents,
  bytes: [u8],
  offset: Size,
  size: Size,
) -> List<Match> {
  claim are_matches(result, basis, bytes, bytes.size)

  if min(bytes.size, basis.size) < min_match { return [] }

  // What's before a file's first change is as far from its start as it was, and what's after the
  // last as far from its end.
  var runs = List<Match>(), start = 0, end = bytes.size
  head = Match { at: 0, from: offset, length: common_length(basis, offset, bytes) }
  if head.length >= min_match {
    runs.push(head)
    start = head.length
  }

  tail_end = basis.size - (size - offset - bytes.size)
  if 0 <= tail_end <= basis.size {
    tail = extended_back(Match { at: end, from: tail_end, length: 0 }, basis, bytes, start)
    if tail.length >= min_match {
      runs.push(tail)
      end = tail.at
    }
  }

  for run in @search(basis, bytes[start..end], offset + start) {
    runs.push(Match { ..run, at: start + run.at })
  }

  fewest(runs, basis, bytes)
}

fn Finder.search(edit self, basis: Contents, bytes: [u8], offset: Size) -> List<Match> {
  claim every run in result { is_match(run, basis, bytes) }

  if bytes.size < min_match { return [] }
  if @index is none { @index = Index.of(basis, @ranges) }
  var runs = (@index else panic("it was just made")).matches(basis, bytes, offset)
  for width in block_widths {
    invariant every run in runs { is_match(run, basis, bytes) }

    tried = samples(runs, width)
    if width > bytes.size or tried.size < few_runs { continue }
    edit blocks = @blocks.get_or_insert_by(width, () => Blocks.of(basis, @ranges, width))
    if tried.any(i => blocks.joins(basis, bytes, runs[i], runs[i + 1])) {
      runs = fewest(runs + blocks.matches(basis, bytes), basis, bytes)
    }
  }

  runs
}

// Returns the positions of some of the runs that are shorter than a block, apart from the last.
fn samples(runs: [Match], width: Size) -> List<Int> {
  short = List.filled_by(max(runs.size - 1, 0), i => i).filter(i => runs[i].length < width)
  count = min(short.size, max_samples)
  List.filled_by(count, n => short[n * short.size / count])
}

// Covers what some matches do with as few as it can, by always going on with the one that reaches
// furthest.
fn fewest(take runs: List<Match>, _basis: Contents, _bytes: [u8]) -> List<Match> {
  proved require every run in runs { is_match(run, _basis, _bytes) }
  claim are_matches(result, _basis, _bytes, _bytes.size)

  runs.sort_by_int(it => it.at)
  var found = List<Match>(), done = 0, next = 0
  while next < runs.size {
    invariant are_matches(found, _basis, _bytes, done) and 0 <= done <= _bytes.size

    var best = runs[next]
    at = max(done, best.at)
    while runs.get(next) is some(run) and run.at <= at {
      invariant is_match(best, _basis, _bytes) and best.at <= at

      if run.end() > best.end() { best = run }
      next += 1
    }

    if best.end() - at >= min_match / 2 {
      found.push(Match { at, from: best.from + at - best.at, length: best.end() - at })
      done = best.end()
    }
  }

  found
}
