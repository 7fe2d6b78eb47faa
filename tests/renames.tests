// What's written after a rename mustn't land in the shore's file while that rename is held.

import logbook { Operation }
import ./cruise { Cruise, shown }
import ./voyage { Outcome, described, outcome, voyage }

const at_launch: List<Operation> = [:save("jan8", "Ann"), :make_folder("old")]
const renaming: List<Operation> = [:rename("jan8", "jan15")]
const typing: List<Operation> = [:save("jan15", "Bo")]
const filing: List<Operation> = [:rename("jan8", "old/jan8")]
const taking_name: List<Operation> = [:save("jan15", "Cai")]

const edit_waits = "couldn't edit 'jan15': it depends on the file's move; ours Bo"

const name_taken =
  "couldn't move 'jan8' to 'jan15': the name is taken ashore; ours Bo; theirs jan15=Cai"

const filed =
  "couldn't move 'jan8' to 'jan15': the shore has it at 'old/jan8'; ours Bo; theirs old/jan8=Ann"

const edit_astray =
  "couldn't edit 'jan15': the shore has it at 'old/jan8'; ours Bo; theirs old/jan8=Ann"

// Runs over each kind of link. The outcome has the last replay's conflicts.
fn after(replays: [List<Operation>], ashore: [Operation]) -> Outcome {
  var cruise = Cruise.over_each_link(at_launch), last = Outcome { files: [] }
  cruise.ashore(ashore)
  for at_sea in replays {
    cruise.at_sea(at_sea)
    last = cruise.outcome()
  }

  last
}

test "an edit waits for its file's move, if the new name is taken ashore" {
  expect after([renaming + typing + [:save("rota", "Eli")]], taking_name) == Outcome {
    files: ["jan15=Cai", "jan8=Ann", "old/", "rota=Eli"],
    conflicts: [edit_waits, name_taken],
  }
}

test "an edit waits for its file's move, if the shore has moved the file elsewhere" {
  expect after([renaming + typing], filing)
    == Outcome { files: ["old/", "old/jan8=Ann"], conflicts: [edit_waits, filed] }
}

test "a new file under a moved file's old name waits for that move" {
  expect after([renaming + typing + [:save("jan8", "Ann")]], taking_name) == Outcome {
    files: ["jan15=Cai", "jan8=Ann", "old/"],
    conflicts: ["couldn't create 'jan8': it depends on 'jan15'; ours Ann", edit_waits, name_taken],
  }
}

test "an edit that was made wholly before the move goes in" {
  expect after([[Operation.save("jan8", "Bo")] + renaming], taking_name)
    == Outcome { files: ["jan15=Cai", "jan8=Bo", "old/"], conflicts: [name_taken] }
}

test "an edit goes in with its move, or if the shore has made that move" {
  expect after([renaming + typing], renaming[..each(0, 1)])
    == Outcome { files: ["jan15=Bo", "old/"] }
}

test "a move doesn't wait for its edit" {
  expect after([renaming + typing], [:save("jan8", "Dev")]) == Outcome {
    files: ["jan15=Dev", "old/"],
    conflicts: ["couldn't edit 'jan15': the shore's file has changed; ours Bo; theirs jan15=Dev"],
  }
}

test "after a file's move is held, its edits in later replays are held until a refresh" {
  var cruise = Cruise.over_each_link(at_launch)
  cruise.at_sea(renaming)
  cruise.ashore(filing)
  expect cruise.outcome().conflicts == [filed.replace("Bo", "Ann")]

  cruise.at_sea(typing)
  expect cruise.outcome() == Outcome { files: ["old/", "old/jan8=Ann"], conflicts: [edit_astray] }

  cruise.ship.refresh(cruise.shore)
  cruise.at_sea([:save("old/jan8", "Ann, Dev")])
  expect cruise.outcome() == Outcome { files: ["old/", "old/jan8=Ann, Dev"] }
}

test "an edit is held whole if any of it was made away from the file's first place" {
  at_sea: List<Operation> = match each(0, 1) {
    0 => [Operation.save("jan8", "B")] + renaming + [:write("jan15", 1, "o")]
    else =>
      renaming + [:save("jan15", "B"), :rename("jan15", "jan8"), :write("jan8", 1, "o")] + renaming
  }

  expect after([at_sea], filing)
    == Outcome { files: ["old/", "old/jan8=Ann"], conflicts: [edit_waits, filed] }
}

test "an earlier trip, or saving the same bytes again, doesn't tie an edit to the move" {
  trip = renaming + [:rename("jan15", "jan8")]
  at_sea = trip + [:save("jan8", "B")] + trip + [:save("jan8", "Bo")] + renaming + typing
  expect after([at_sea], taking_name)
    == Outcome { files: ["jan15=Cai", "jan8=Bo", "old/"], conflicts: [name_taken] }
}

test "an edit of a file that ends up back in its place goes in" {
  expect after([renaming + typing + [:rename("jan15", "jan8")]], filing)
    == Outcome { files: ["old/", "old/jan8=Bo"] }
}

test "an edit inside a folder whose move is held goes in" {
  at_sea: List<Operation> = [:rename("old", "jan15"), :save("jan15/jan8", "Bo")]
  expect after([filing, at_sea, [:save("jan15/jan8", "Dev")]], taking_name)
    == Outcome { files: ["jan15=Cai", "old/", "old/jan8=Dev"] }
}

test "the ship's own new file under the old name isn't taken for the shore's" {
  expect after([renaming + typing + [:save("jan8", "Dev")]], filing)
    == Outcome { files: ["jan8=Dev", "old/", "old/jan8=Ann"], conflicts: [edit_waits, filed] }
}

test "typing on after a held edit doesn't say that the shore's file has changed" {
  expect after([renaming + [:save("jan15", "B")], typing], filing)
    == Outcome { files: ["old/", "old/jan8=Ann"], conflicts: [edit_astray] }
}

test "a later edit keeps its reason if the shore has edited the file" {
  expect after([renaming, typing], filing + [:save("old/jan8", "Dev")]).conflicts
    == ["couldn't edit 'jan15': the shore's file has changed; ours Bo; theirs old/jan8=Dev"]
}

test "a later edit is held though it was made before yet another move" {
  expect after([renaming, typing + [:rename("jan15", "jan22")]], filing) == Outcome {
    files: ["old/", "old/jan8=Ann"],
    conflicts: [
      edit_astray.replace("jan15", "jan22"),
      filed.replace("jan15", "jan22").replace("'jan8'", "'jan15'"),
    ],
  }
}

test "a later edit goes in once either side has given the file the other's name" {
  var (ship, shore) = voyage(at_launch, renaming, filing)
  _ = ship.replay(edit shore)
  _ = ship.take_conflicts()
  ship.apply(:save("jan15", "Bo"))
  path = each("jan15", "old/jan8")
  ship.apply(:rename("jan15", path))
  shore.apply(:rename("old/jan8", path))
  _ = ship.replay(edit shore)
  expect ship.take_conflicts().is_empty() and shore.volume.read(path).text() == "Bo"
}

test "once a later move has gone in, an edit follows the shore's renames again" {
  var (ship, shore) = voyage(at_launch, renaming, taking_name)
  _ = ship.replay(edit shore)
  _ = ship.take_conflicts()
  ship.apply(:rename("jan15", "jan8"))
  _ = ship.replay(edit shore)
  shore.apply(:rename("jan8", "old/jan8"))
  ship.apply(:save("jan8", "Bo"))
  _ = ship.replay(edit shore)
  expect outcome(edit ship, shore) == Outcome { files: ["jan15=Cai", "old/", "old/jan8=Bo"] }
}

test "an edit that builds on a held one is held, though the shore has since made the move" {
  var (ship, shore) = voyage(at_launch, renaming + [:save("jan15", "B")], filing)
  _ = ship.replay(edit shore)
  _ = ship.take_conflicts()
  shore.apply(:rename("old/jan8", "jan15"))
  ship.apply(:write("jan15", 1, "o"))
  _ = ship.replay(edit shore)
  expect outcome(edit ship, shore) == Outcome {
    files: ["jan15=Ann", "old/"],
    conflicts: ["couldn't edit 'jan15': the shore's file has changed; ours Bo; theirs jan15=Ann"],
  }
}

test "a renamed file that's then replaced counts as removed, and not as moved" {
  expect after([renaming + [:save("tmp", "Bo"), :rename("tmp", "jan15")]], taking_name) == Outcome {
    files: ["jan15=Cai", "old/"],
    conflicts: ["couldn't create 'jan15': the name is taken ashore; ours Bo; theirs jan15=Cai"],
  }
}

test "an edit that's made while the rename is being replayed is held too" {
  var (ship, shore) = voyage(at_launch, renaming, filing)
  _ = ship.next_packet()
  ship.apply(:save("jan15", "Bo"))
  _ = ship.replay(edit shore)
  expect outcome(edit ship, shore) == Outcome {
    files: ["old/", "old/jan8=Ann"],
    conflicts: [edit_astray, filed.replace("Bo", "Ann")],
  }
}

test "an edit shows together with its move, so the shore can work on from there" {
  text = "Bo".repeat(each(1..40))
  at_sea = renaming + [:save("jan15", text), :save("a long rota", "Eli".repeat(50))]
  var (ship, shore) = voyage(at_launch, at_sea, [])
  while shore.volume.kind("jan15") is none {
    expect shore.volume.read("jan8").text() == "Ann"
    ship.receive(shore.receive(ship.next_packet(64) else panic("there's more")))
  }

  expect shore.volume.read("jan15").text() == text and shore.volume.kind("a long rota") is none
  shore.apply(:rename("jan15", "old/jan15"))
  _ = ship.replay(edit shore)
  expect ship.take_conflicts().is_empty()
}

test "an edit that follows a move only sends what's new, even if the old name is reused" {
  var (ship, shore) = voyage([:save("jan8", "Ann, ".repeat(10_000))], renaming, [])
  ship.apply(:write("jan15", 25_000, "Bo"))
  if each(true, false) { ship.apply(:save("jan8", "")) }
  expect ship.replay(edit shore).sent < 120
  expect shore.volume.read("jan15") == ship.volume.read("jan15")
}

test "a move that the shore made too counts as done, though it kept the file to be replaced" {
  at_sea = renaming + typing
  ashore = [Operation.rename("jan15", "old/jan15")] + renaming
  var (ship, shore) = voyage(at_launch + taking_name, at_sea, ashore)
  _ = ship.replay(edit shore)
  expect outcome(edit ship, shore).files == ["jan15=Bo", "old/", "old/jan15=Cai"]
}

test "a rename over a file is held if the shore has edited that file, but not if it's removed" {
  files: List<Operation> = [:save("a", "A"), :save("b", "B")]
  var (ship, shore) = voyage(files, [:rename("a", "b")], [:save("b", "B2")])
  _ = ship.replay(edit shore)
  [conflict] = ship.take_conflicts() else panic("there's one conflict")
  expect conflict.is_about_target and shown(shore.volume) == "a=A, b=B2"
  expect described(conflict)
    == "couldn't move 'a' to 'b': the file that it was to replace has changed; ours A; theirs b=B2"

  (ship, shore) = voyage(files, [:rename("a", "b")], [:remove("b")])
  _ = ship.replay(edit shore)
  expect outcome(edit ship, shore) == Outcome { files: ["b=A"] } and ship.volume == shore.volume
}
