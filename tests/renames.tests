// What's written after a rename mustn't land in the shore's file while that rename is held.

import logbook { Operation }
import ./voyage { Link, Outcome, outcome, replay_over, voyage }

const at_launch: List<Operation> = [:save("jan8", "Ann"), :make_folder("old")]
const renaming: List<Operation> = [:rename("jan8", "jan15")]
const typing: List<Operation> = [:save("jan15", "Bo")]
const filing: List<Operation> = [:rename("jan8", "old/jan8")]
const taking_name: List<Operation> = [:save("jan15", "Cai")]

const edit_waits = "couldn't edit 'jan15': it depends on the file's move; ours Bo"

const name_taken =
  "couldn't move 'jan8' to 'jan15': the name is taken ashore; ours Bo; theirs jan15=Cai"

const filed =
  "couldn't move 'jan8' to 'jan15': the shore has it at 'old/jan8'; ours Bo; theirs old/jan8=Ann"

const edit_astray =
  "couldn't edit 'jan15': the shore has it at 'old/jan8'; ours Bo; theirs old/jan8=Ann"

// Runs over each kind of link. The outcome has the last replay's conflicts.
fn after(replays: [List<Operation>], ashore: [Operation]) -> Outcome {
  var (ship, shore) = voyage(at_launch, [], ashore)
  link = each(Link.all)
  for at_sea in replays {
    _ = ship.take_conflicts()
    for operation in at_sea { ship.apply(operation) }
    replay_over(link, edit ship, edit shore)
  }

  outcome(edit ship, shore)
}

test "an edit waits for its file's move, if the new name is taken ashore" {
  expect after([renaming + typing + [:save("rota", "Eli")]], taking_name) == Outcome {
    files: ["jan15=Cai", "jan8=Ann", "old/", "rota=Eli"],
    conflicts: [edit_waits, name_taken],
  }
}

test "an edit waits for its file's move, if the shore has moved the file elsewhere" {
  expect after([renaming + typing], filing)
    == Outcome { files: ["old/", "old/jan8=Ann"], conflicts: [edit_waits, filed] }
}

test "a new file under the old name waits for the move too" {
  expect after([renaming + typing + [:save("jan8", "Ann")]], taking_name) == Outcome {
    files: ["jan15=Cai", "jan8=Ann", "old/"],
    conflicts: ["couldn't create 'jan8': it depends on 'jan15'; ours Ann", edit_waits, name_taken],
  }
}

test "an edit that was made wholly before the move goes in" {
  expect after([[Operation.save("jan8", "Bo")] + renaming], taking_name)
    == Outcome { files: ["jan15=Cai", "jan8=Bo", "old/"], conflicts: [name_taken] }
}

test "an edit goes in with its move, or if the shore has made that move" {
  expect after([renaming + typing], renaming[..each(0, 1)])
    == Outcome { files: ["jan15=Bo", "old/"] }
}

test "a move doesn't wait for its edit" {
  expect after([renaming + typing], [:save("jan8", "Dev")]) == Outcome {
    files: ["jan15=Dev", "old/"],
    conflicts: ["couldn't edit 'jan15': the shore's file has changed; ours Bo; theirs jan15=Dev"],
  }
}

test "an edit in a later replay is held too, until a refresh" {
  var (ship, shore) = voyage(at_launch, renaming, filing)
  link = each(Link.all)
  replay_over(link, edit ship, edit shore)
  expect outcome(edit ship, shore).conflicts == [filed.replace("Bo", "Ann")]

  ship.apply(:save("jan15", "Bo"))
  replay_over(link, edit ship, edit shore)
  expect outcome(edit ship, shore)
    == Outcome { files: ["old/", "old/jan8=Ann"], conflicts: [edit_astray] }

  ship.refresh(shore)
  ship.apply(:save("old/jan8", "Ann, Dev"))
  replay_over(link, edit ship, edit shore)
  expect outcome(edit ship, shore) == Outcome { files: ["old/", "old/jan8=Ann, Dev"] }
}
