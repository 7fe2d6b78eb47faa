import ./logging { log_of }
import ./operation { Operation }

// Returns the plan for some operations on a volume that has the files "a" and "d/b".
fn plan_for(operations: [Operation]) -> List<Planned> {
  var volume = Volume.empty()
  _ = log_of(edit volume, 0, [:save("a", "one"), :make_folder("d"), :save("d/b", "two")])
  var log = log_of(edit volume, 1, operations)
  log.forget_canceled_edits(edit volume)
  plan(log, volume, Unsettled.new(), Map())
}

fn summary(operations: [Operation]) -> List<Text> {
  plan_for(operations).map(planned => "{planned.note.attempt} {planned.note.path}")
}

test "a chain of renames becomes one move" {
  planned = plan_for([:rename("a", "x"), :rename("x", "d/y"), :rename("d", "e")])
  expect planned.map(it => (it.note.attempt, it.note.path))
    == [(:move("d"), "e"), (:move("a"), "e/y")]
}

test "edits that cancel out aren't sent" {
  expect summary([:write("a", 0, "two"), :resize("a", 9), :save("a", "one")]).is_empty()
}

test "edits go first, then removals from the leaves up, and then the rest from the root down" {
  operations: List<Operation> = [
    :rename("d", "e"),
    :remove("e/b"),
    :remove("e"),
    :make_folder("x"),
    :save("x/y", ""),
    :write("a", 0, "O"),
  ]

  expect summary(operations) == ["edit_file a", "remove d/b", "remove d", "create x", "create x/y"]
}

test "a backup goes ahead of what takes its name" {
  expect summary([:rename("a", "a.bak"), :save("a", "new")]) == [`move("a") a.bak`, "create a"]
}

test "a file that takes a removed file's name replaces it in one change" {
  expect plan_for([:save("t", "new"), :rename("t", "a")])
    is [Planned { change: :make_file(_, _, some(_), _, _), .. }]
  expect plan_for([:remove("a"), :rename("d/b", "a")])
    is [Planned { change: :move(_, _, _, some(_), _), .. }]
}
