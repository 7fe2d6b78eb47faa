// Finds the files of a baseline that one of the shore's may be sent as a patch of.
//
// A save through a temporary file leaves a new node, with nothing to tie it to the one that it
// replaced, and it may have been moved since. So the files that are gone are looked up both by
// their places and by their bytes.

import ./baseline { Baseline, Basis }
import ./contents { Contents, Fingerprint }
import ./landmarks { landmarks_in }
import ./volume { Id, Place, Volume }

// A file in `gone` that has a landmark, and whether others have it too.
data Owner { file: Size, is_shared: Bool }

internal type Bases {
  baseline: read Baseline,
  // Where conflicts have left each of the shore's files, in any of its versions.
  brought: Map<Id, List<Basis>> = Map(),
  // The files that the shore no longer has. Their landmarks aren't found until they're needed.
  gone: List<Basis> = [],
  gone_from: Map<Place, Basis> = Map(),
  owners: Map<u64, Owner>? = none,
  // The answers so far of `most_like`, so that a file's copies aren't read again.
  likest: Map<Fingerprint, Basis?> = Map(),
}

internal fn Bases.of(baseline: Baseline, volume: Volume) -> Bases {
  from baseline

  var bases = Bases { baseline }
  for id, node in baseline.nodes {
    if node.contents is not none and volume.node(id) is none {
      bases.add_gone(:node(id), node.place)
    }
  }

  for shelf, file in baseline.reported {
    bases.brought.get_or_insert(file.id, []).push(:brought(shelf))
    if volume.node(file.id) is none { bases.add_gone(:brought(shelf), file.place) }
  }

  bases
}

fn Bases.add_gone(edit self, basis: Basis, place: Place) {
  @gone.push(basis)
  @gone_from[place] = basis
}

// Returns those that are worth trying for a file. There's at least one.
internal fn Bases.for_file(edit self, id: Id, place: Place, file: Contents) -> List<Basis> {
  var found = List<Basis>()
  if @baseline.nodes.get(id)?.contents is not none { found.push(:node(id)) }
  if @brought.get(id) is some(shelved) { found.extend(shelved) }
  if not @gone.is_empty() and @baseline.nodes.get(id)?.place != place {
    if @gone_from.get(place) is some(basis) { found.push(basis) }
    if @most_like(file) is some(basis) { found.push_unique(basis) }
  }

  if found.is_empty() { [:empty] } else { found }
}

// Returns the file that's gone and has the most of this one's landmarks. Those that several have,
// such as a letterhead's, only break a tie.
fn Bases.most_like(edit self, file: Contents) -> Basis? {
  if @likest.get(file.fingerprint()) is some(known) { return known }
  landmarks = landmarks_in(file)
  if landmarks.is_empty() { return none }
  if @owners is none { @owners = owners_among(@baseline, @gone) }
  owners = @owners else panic("they were just found")
  var votes = Map<Size, (Int, Int)>()
  for hash in landmarks {
    owner = owners.get(hash) else continue
    edit tally = votes.get_or_insert(owner.file, (0, 0))
    if owner.is_shared { tally.1 += 1 } else { tally.0 += 1 }
  }

  found = votes.keys().max_by(it => votes[it]).map(it => @gone[it])
  @likest[file.fingerprint()] = found
  found
}

// Of files that have the same bytes, only the first is read.
fn owners_among(baseline: Baseline, gone: [Basis]) -> Map<u64, Owner> {
  var owners = Map<u64, Owner>(), seen = Set<Fingerprint>()
  for file, basis in gone {
    contents = baseline.contents(basis) else panic("it's in the baseline")
    if not seen.add(contents.fingerprint()) { continue }
    for hash in landmarks_in(contents) {
      owners[hash] = Owner { file, is_shared: owners.has(hash) }
    }
  }

  owners
}
