// Runs a voyage from lists of operations, and puts its outcome in words.

import logbook { Conflict, Contents, Operation, Ship, Shore }
import ./model { tree_of }

// What the shore ends up with, and the conflicts. Both are sorted.
pub data Outcome { files: List<Text>, conflicts: List<Text> = [] }

pub fn voyage(at_launch: [Operation], at_sea: [Operation], ashore: [Operation]) -> (Ship, Shore) {
  var shore = Shore.new("office")
  for operation in at_launch { shore.apply(operation) }
  var ship = shore.launch()
  for operation in at_sea { ship.apply(operation) }
  for operation in ashore { shore.apply(operation) }
  (ship, shore)
}

pub fn replayed(at_launch: [Operation], at_sea: [Operation], ashore: [Operation]) -> Outcome {
  var (ship, shore) = voyage(at_launch, at_sea, ashore)
  _ = ship.replay(edit shore)
  outcome(edit ship, shore)
}

pub fn outcome(edit ship: Ship, shore: Shore) -> Outcome {
  files = tree_of(shore.volume).map((path, entry) => {
    if entry is :file(bytes) { "{path}={bytes.utf8_lossy()}" } else { "{path}/" }
  })

  Outcome { files: files.sorted(), conflicts: ship.take_conflicts().map(described).sorted() }
}

pub fn described(conflict: Conflict) -> Text {
  var text = "{conflict}"
  if conflict.ours is some(file) { text.add("; ours {words(file)}") }
  if conflict.theirs is some(it) and it.contents is some(file) {
    text.add("; theirs {it.path}={words(file)}")
  }

  text
}

fn words(file: Contents) -> Text { file.text() else panic("these files hold text") }
