import ./logging { log_of }
import ./operation { Operation }
import ./plan { plan }
import ./unsettled { Unsettled }

// Returns the paths of the shore's files with their text, and what was held.
fn replayed(at_sea: [Operation], ashore: [Operation]) -> (List<Text>, List<Text>) {
  var shore = Volume.empty(), replay = Replay.new()
  _ = log_of(edit shore, 1, [
    :save("a", "A"),
    :make_folder("d"),
    :make_folder("d/e"),
    :save("d/e/b", "B"),
    :make_folder("f"),
  ])
  var ship = copy shore
  log = log_of(edit ship, 2, at_sea)
  _ = log_of(edit shore, 3, ashore)
  planned = plan(log, ship, Unsettled.new(), Map())
  for each in planned { replay.offer(edit shore, each.change) }
  held = replay.finish(edit shore).map(it => {
    cause = it.hold.waits_for.map(other => " after {planned[other].note.path}") else ""
    "{planned[it.number].note.path} {it.hold.obstacle.reason}{cause}"
  })

  (files(shore, ""), held)
}

fn files(volume: Volume, folder: Str) -> List<Text> {
  volume.list(folder).flat_map(item => {
    path = "{folder}{item.name}"
    if item.kind is :folder { return files(volume, "{path}/") }
    ["{path}={volume.read(path).text() else "?"}"]
  })
}

const swap_files: List<Operation> = [
  :rename("a", "t"),
  :rename("d/e/b", "a"),
  :rename("t", "d/e/b"),
]

const invert: List<Operation> = [:rename("d/e", "t"), :rename("d", "t/e"), :rename("t", "d")]

test "files can trade names, and folders can trade levels" {
  expect replayed(swap_files, []) == (["a=B", "d/e/b=A"], [])
  expect replayed(invert, []) == (["a=A", "d/b=B"], [])
}

test "half of a trade is held only if it needs the other half" {
  expect replayed(swap_files, [:rename("a", "z")]) == (["a=B", "z=A"], ["d/e/b moved"])
  expect replayed(swap_files, [:rename("a", "z"), :save("a", "Z")])
    == (["a=Z", "d/e/b=B", "z=A"], ["a name_taken", "d/e/b moved"])
}

test "a folder that can't be made holds back what goes in it, and nothing else" {
  at_sea: List<Operation> = [
    :make_folder("n"),
    :save("n/x", "X"),
    :rename("a", "n/a"),
    :write("n/a", 1, "!"),
    :save("y", "Y"),
  ]
  expect replayed(at_sea, [:save("n", "N")])
    == (
      ["a=A", "d/e/b=B", "n=N", "y=Y"],
      ["n name_taken", "n/x no_folder after n", "n/a moved after n/a", "n/a no_folder after n"],
    )
}

test "a file that was edited ashore keeps the folders above it" {
  at_sea: List<Operation> = [:remove("d/e/b"), :remove("d/e"), :remove("d"), :remove("a")]
  expect replayed(at_sea, [:save("d/e/b", "new")])
    == (["d/e/b=new"], ["d/e/b edited", "d/e not_empty after d/e/b", "d not_empty after d/e"])
}

test "a file isn't removed unless its replacement arrives" {
  expect replayed([:rename("d/e/b", "a")], [:remove("d/e/b")]) == (["a=A"], ["a removed"])
}

test "two moves that would make a loop don't both happen" {
  expect replayed([:rename("d", "f/d")], [:rename("f", "d/e/f")])
    == (["a=A", "d/e/b=B"], ["f/d inside_itself"])
  expect replayed([:rename("d/e", "e"), :rename("d", "e/d")], [:save("e", "E")]).1
    == ["e name_taken", "e/d inside_itself after e"]
}

test "the same move or removal on both sides is no conflict" {
  both: List<Operation> = [:rename("a", "f/a"), :remove("d/e/b"), :remove("d/e")]
  expect replayed(both, both) == (["f/a=A"], [])
}

test "the same replacement on both sides is no conflict" {
  expect replayed([:rename("d/e/b", "a")], [:rename("d/e/b", "a")]) == (["a=B"], [])
}

test "the ship's own new file isn't mistaken for the shore's replacement" {
  expect replayed([:rename("a", "f/a"), :save("a", "new")], [:remove("a")]).1 == ["f/a removed"]
}
