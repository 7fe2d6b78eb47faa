// Makes the patches of one batch or one update, without going over a large file again for each of
// many small files or copies.

import ./compare { compare }
import ./contents { Contents, Fingerprint, equal_is_alike, page_size }
import ./finder { Finder }
import ./log { Edits }
import ./patch { Patch, rebuilds_from_alike }
import ./repeats { Repeats }
import ./wire { put_patch }

// A patch, the two files that it's between, and the bytes that it takes.
internal type Priced {
  start: Contents,
  after: Contents,
  internal readonly patch: Patch,
  internal readonly cost: Size,
}
  claim @patch.rebuilds(@start, @after) and @patch.loan is none

internal fn Priced.into_patch(take self) -> Patch { take @patch }

internal type Patcher {
  // For each file that has dwarfed one that was matched against it.
  finders: Map<Fingerprint, Finder> = Map(),
  // The patches between pairs of large files.
  pairs: Repeats<(Fingerprint, Fingerprint), Frozen<Priced>> = Repeats.new(),
}

internal fn Patcher.new() -> Patcher { Patcher {} }

// Returns a patch between two files. Without `edits` to say how they differ, they're compared.
internal fn Patcher.patch(
  edit self,
  start: Contents,
  after: Contents,
  edits: Edits? = none,
) -> Frozen<Priced> {
  proved require if edits is some(it) { it.explain(start, after) }
  claim result.patch.rebuilds(start, after) and result.patch.loan is none

  is_small_edit = edits is some(it) and it.kept == start.size and it.written.total <= page_size
  if is_small_edit or after.size <= page_size { return @make(start, after, edits) }

  pair = (start.fingerprint(), after.fingerprint())
  if @pairs.get(pair) is some(known) and known.start == start and known.after == after {
    // Equal files have the same bytes, so a patch between the one pair is one between the other.
    proof equal_is_alike(known.start, start)
    proof equal_is_alike(known.after, after)
    proof rebuilds_from_alike(known.patch, known.start, start, known.after)
    return known
  }

  made = @make(start, after, edits)
  if @pairs.comes_again(pair) { @pairs.keep(pair, made) }
  made
}

fn Patcher.make(edit self, start: Contents, after: Contents, edits: Edits?) -> Frozen<Priced> {
  proved require if edits is some(it) { it.explain(start, after) }
  claim result.patch.rebuilds(start, after) and result.patch.loan is none

  patch = if start.dwarfs(after) {
    edit shared = @finders.get_or_insert_by(start.fingerprint(), () => Finder.of(start))
    found_by(edit shared, start, after, edits)
  } else {
    var own = Finder.of_displaced(start, edits?.kept else 0, edits?.written.list() else [])
    found_by(edit own, start, after, edits)
  }

  var bytes = List<u8>()
  put_patch(edit bytes, patch)
  Frozen.of(Priced { start, after, patch, cost: bytes.size })
}

fn found_by(edit finder: Finder, start: Contents, after: Contents, edits: Edits?) -> Patch {
  proved require if edits is some(it) { it.explain(start, after) }
  claim result.rebuilds(start, after) and result.loan is none

  if edits is some(it) { return Patch.between(start, after, it, edit finder) }
  patch = compare(start, after, edit finder)
  rebuilt = patch.applied_to(start)
  if rebuilt != after { panic("a comparison's patch rebuilds its file") }
  proof equal_is_alike(rebuilt, after)
  patch
}
