// The words of each refusal, as a user reads them.

import logbook { Backlog, Operation }
import ./office { office }

test "a refused operation says why, and leaves the backlog empty" {
  var shore = office(), ship = shore.launch()
  refused: List<(Operation, Str)> = [
    (:save("a/../b", ""), "'a/../b' has . or .. in it"),
    (:remove("bar"), "'bar' doesn't exist"),
    (:make_folder("crew"), "'crew' already exists"),
    (:save("crew", ""), "'crew' is a folder"),
    (:save("menu/x", ""), "'menu/x' has a file where a folder is needed"),
    (:remove("/"), "'/' is the root"),
    (:rename("crew", "crew/x"), "'crew/x' is inside the folder that's being moved"),
    (:resize("menu", -1), "'menu' can't have a negative offset or size, or one over 2^56"),
  ]

  for (operation, words) in refused {
    expect ship.apply(operation) fails it and "{it}" == words
    expect ship.backlog() == Backlog { entries: 0, bytes: 0 }
  }
}

test "a refused refresh says why" {
  var shore = office(), ship = shore.launch()
  ship.apply(:save("menu", "stew"))
  expect ship.refresh(shore) fails it
    and "{it}" == "the ship has changes that haven't been replayed"
  ship.catch_up()
  expect ship.refresh(shore) fails it and "{it}" == "the ship is catching up"
}

test "a refused packet says why" {
  var shore = office()
  expect shore.receive("abc") fails it
    and "{it}" == "the packet is damaged, or is meant for another volume or ship"
}
