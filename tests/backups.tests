// Saves by editors that rename the document to a backup, and write a new file under its name.

import logbook { Operation }
import ./cruise { Cruise }
import ./voyage { Outcome, outcome, replayed, voyage }

const menu: List<Operation> = [:save("menu.txt", "Pea soup")]

const backup_save: List<Operation> = [
  :rename("menu.txt", "menu.bak"),
  :save("menu.txt", "Fish stew"),
]

const salad: List<Operation> = [:save("menu.txt", "Green salad")]

const move_held = "couldn't move 'menu.txt' to 'menu.bak': the shore's file has changed; ours Pea soup; theirs menu.txt=Green salad"
const creation_held = "couldn't create 'menu.txt': it depends on 'menu.bak'; ours Fish stew"

test "a backup isn't made of a file that was edited ashore, over any link" {
  var cruise = Cruise.over_each_link(menu)
  cruise.at_sea(backup_save + [:save("rota.txt", "Ann")])
  cruise.ashore(salad)
  expect cruise.outcome() == Outcome {
    files: ["menu.txt=Green salad", "rota.txt=Ann"],
    conflicts: [creation_held, move_held],
  }
}

test "a backup that's held leaves the older backup alone" {
  at_sea: List<Operation> = [
    :save("menu.tmp", "Fish stew"),
    :rename("menu.txt", "menu.bak"),
    :rename("menu.tmp", "menu.txt"),
  ]

  at_launch = menu + [:save("menu.bak", "Old")]
  expect replayed(at_launch, at_sea, salad) == Outcome {
    files: ["menu.bak=Old", "menu.txt=Green salad"],
    conflicts: [creation_held, move_held],
  }

  // The conflict is about the document, even if the older backup has changed too.
  expect replayed(at_launch, at_sea, salad + [:save("menu.bak", "Older")]) == Outcome {
    files: ["menu.bak=Older", "menu.txt=Green salad"],
    conflicts: [creation_held, move_held],
  }
}

test "the ship's own edits to a backup aren't a change ashore" {
  leek: List<Operation> = [:save("menu.txt", "Leek soup")]
  expect replayed(menu, leek + backup_save, [])
    == Outcome { files: ["menu.bak=Leek soup", "menu.txt=Fish stew"] }
  expect replayed(menu, leek + menu + backup_save, [])
    == Outcome { files: ["menu.bak=Pea soup", "menu.txt=Fish stew"] }

  // Here the ship's edit is held, and the shore's file is still as it was.
  ashore: List<Operation> = [:rename("menu.txt", "menu.old"), :save("menu.txt", "Green salad")]
  expect replayed(menu, leek + backup_save, ashore).conflicts.has(
    "couldn't move 'menu.txt' to 'menu.bak': the shore has it at 'menu.old'; ours Leek soup; theirs menu.old=Pea soup"
  )
}

test "if a moved file's old name is left vacant, the shore's edit goes with the move" {
  expect replayed(menu, backup_save + [:remove("menu.txt")], salad)
    == Outcome { files: ["menu.bak=Green salad"] }
}

test "a trade of names is held if one of the files was edited ashore" {
  at_sea: List<Operation> = [:rename("a", "t"), :rename("b", "a"), :rename("t", "b")]
  expect replayed([:save("a", "A"), :save("b", "B")], at_sea, [:save("a", "A2")]) == Outcome {
    files: ["a=A2", "b=B"],
    conflicts: [
      "couldn't move 'a' to 'b': the shore's file has changed; ours A; theirs a=A2",
      "couldn't move 'b' to 'a': it depends on 'b'; ours B",
    ],
  }
}

test "of numbered backups, only the one that was edited ashore is held" {
  at_sea: List<Operation> = [
    :rename("menu.1", "menu.2"),
    :rename("menu.txt", "menu.1"),
    :save("menu.txt", "Fish stew"),
  ]

  expect replayed(menu + [:save("menu.1", "Old")], at_sea, salad) == Outcome {
    files: ["menu.2=Old", "menu.txt=Green salad"],
    conflicts: [creation_held, move_held].map(it => it.replace("menu.bak", "menu.1")),
  }
}

test "the same backup on both sides is no conflict" {
  expect replayed(menu, backup_save, salad + [:rename("menu.txt", "menu.bak")])
    == Outcome { files: ["menu.bak=Green salad", "menu.txt=Fish stew"] }
}

test "a file that the shore edited and renamed still holds back what was to take its name" {
  at_sea: List<Operation> = [:rename("menu.txt", "menu.txt.bak"), :save("menu.txt", "Fish stew")]
  renaming: List<Operation> = [:rename("menu.txt", "dinner")]
  expect replayed(menu, at_sea, salad + renaming) == Outcome {
    files: ["dinner=Green salad"],
    conflicts: [
      "couldn't create 'menu.txt': it depends on 'menu.txt.bak'; ours Fish stew",
      "couldn't move 'menu.txt' to 'menu.txt.bak': the shore's file has changed; ours Pea soup; theirs dinner=Green salad",
    ],
  }

  expect replayed(menu, at_sea, renaming).files == ["dinner=Pea soup", "menu.txt=Fish stew"]
}

test "a folder that was to take a held backup's name is held too, with what's in it" {
  at_sea: List<Operation> = [
    :rename("menu.txt", "menu.bak"),
    :make_folder("menu.txt"),
    :save("menu.txt/fish", "Stew"),
  ]

  expect replayed(menu, at_sea, salad) == Outcome {
    files: ["menu.txt=Green salad"],
    conflicts: [
      "couldn't create 'menu.txt': it depends on 'menu.bak'",
      "couldn't create 'menu.txt/fish': it depends on 'menu.txt'; ours Stew",
      move_held,
    ],
  }
}

test "a folder moves, whatever was edited inside it" {
  at_sea: List<Operation> = [:rename("d", "old"), :make_folder("d"), :save("d/a", "Fish stew")]
  expect replayed([:make_folder("d"), :save("d/a", "A")], at_sea, [:save("d/a", "A2")])
    == Outcome { files: ["d/", "d/a=Fish stew", "old/", "old/a=A2"] }
}

test "a move is a plain one if its old name is only reused in a later replay" {
  var (ship, shore) = voyage(menu, [:rename("menu.txt", "menu.bak")], salad)
  _ = ship.next_packet()
  ship.apply(:save("menu.txt", "Fish stew"))
  _ = ship.replay(edit shore)
  expect outcome(edit ship, shore)
    == Outcome { files: ["menu.bak=Green salad", "menu.txt=Fish stew"] }
}

test "if the shore's editor keeps the backup, the conflict still has the shore's new version" {
  ashore: List<Operation> = [:rename("menu.txt", "menu.old"), :save("menu.txt", "Green salad")]
  twice = backup_save + backup_save
  expect replayed(menu, twice, ashore) == Outcome {
    files: ["menu.bak=Fish stew", "menu.old=Pea soup", "menu.txt=Green salad"],
    conflicts: [
      "couldn't create 'menu.txt': the shore has something else in its place; ours Fish stew; theirs menu.txt=Green salad",
    ],
  }
}

test "a conflict has the shore's new version even if the shore had edited what became its backup" {
  ashore: List<Operation> = salad + [:rename("menu.txt", "menu.old"), :save("menu.txt", "Pie")]
  at_sea: List<Operation> = [:remove("menu.txt"), :save("menu.txt", "Fish stew")]
  rest =
    "'menu.txt': the shore has something else in its place; ours Fish stew; theirs menu.txt=Pie"
  expect replayed(menu, at_sea[1..], ashore).conflicts == ["couldn't edit {rest}"]
  expect replayed(menu, at_sea, ashore).conflicts == ["couldn't create {rest}"]
}

test "the shore's file is sent once, though three conflicts carry it" {
  at_sea = [Operation.save("menu.txt", "Leek soup")] + backup_save
  var (ship, shore) = voyage(menu, at_sea, [:remove("menu.txt")])
  shore.apply(:save("menu.txt", "Green salad".repeat(1000)))
  expect ship.replay(edit shore).received < 11_100
  conflicts = ship.take_conflicts()
  expect conflicts.count(it => it.theirs?.contents == shore.volume.read("menu.txt")) == 3
}

// Returns the conflicts, if the shore does something as the ship's backup replaces an older one.
fn over_old_backup(ashore: [Operation]) -> List<Text> {
  ending = replayed(menu + [:save("menu.bak", "old")], backup_save, ashore)
  if not ashore.any(it => it is :save("menu.txt", _) | :rename("menu.txt", _)) {
    expect ending.files.has("menu.txt=Pea soup") and ending.conflicts.has(creation_held)
  }

  ending.conflicts
    .filter(it => it != creation_held)
    .map(it => it.trim_prefix("couldn't move 'menu.txt' to 'menu.bak': "))
}

test "a move that's held because of the file that it was to replace says so" {
  expect over_old_backup([:rename("menu.bak", "archive")])
    == ["the file that it was to replace is at 'archive'; ours Pea soup; theirs archive=old"]
  expect over_old_backup([:save("menu.bak", "Green salad")])
    == ["the file that it was to replace has changed; ours Pea soup; theirs menu.bak=Green salad"]
  expect over_old_backup([:remove("menu.bak"), :save("menu.bak", "Pie")]) == [
    "the shore has something else in place of the file that it was to replace; ours Pea soup; theirs menu.bak=Pie",
  ]
}

test "a move that's held because of its own file doesn't blame the one that it was to replace" {
  expect over_old_backup([:rename("menu.txt", "archive")])
    == ["the shore has it at 'archive'; ours Pea soup; theirs archive=Pea soup"]
  expect over_old_backup(salad)
    == ["the shore's file has changed; ours Pea soup; theirs menu.txt=Green salad"]
}
