// One ship's folder moves mustn't be able to stall the shore.

import logbook { Shore }
import tasks
import ./model { tree_of }

test "the search of a tangle gives up within a second, and every held move comes back" {
  tasks.isolated(limits: tasks.Limits { cpu: :total(1s) }, () => replay_hopeless_tangle())
}

// It has 30 loops with two ways out each, and only the last shows that no choice will do.
fn replay_hopeless_tangle() {
  var names: List<Text> = ["m0", "a0", "b0", "c0"]
  for n in 1..=30 { names.append(["m{n}", "a{n}", "b{n}"]) }
  var shore = Shore.new("office")
  for depth in 1..=names.size { shore.apply(:make_folder(names[..depth].join("/"))) }

  var ship = shore.launch()
  for i in reverse 1..names.size { ship.apply(:rename(names[..i + 1].join("/"), names[i])) }
  for n in reverse 1..=30 { ship.apply(:rename("m{n}", "b{n}/m{n + 1}")) }
  ship.apply(:rename("m0", "c0/m1"))
  for name in ["z", "m0"] { ship.apply(:make_folder(name)) }
  for name in ["a0", "b0", "c0"] { ship.apply(:rename(name, "z/{name}")) }
  for n in 1..=30 {
    for name in ["a{n}", "b{n}"] { ship.apply(:rename(name, "m0/{name}")) }
  }

  shore.apply(:make_folder("z"))
  before = tree_of(shore.volume)
  _ = ship.replay(edit shore)
  expect tree_of(shore.volume) == before
  conflicts = ship.take_conflicts()
  expect conflicts.size == 96
  expect Set.of(conflicts.map(it => it.path)) == Set.of(tree_of(ship.volume).keys())
}
