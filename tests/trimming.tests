import logbook { Backlog }
import ./office { office }

test "overwritten bytes are dropped from the log" {
  var shore = office(), ship = shore.launch()
  for _ in 0..100 { ship.apply(:write("menu", 0, "stew")) }
  ship.apply(:write("menu", 2, "ew or"))
  expect ship.backlog() == Backlog { entries: 1, bytes: 7 }
  ship.apply(:resize("menu", 3))
  expect ship.backlog() == Backlog { entries: 1, bytes: 3 }
  ship.apply(:save("menu", "x"))
  expect ship.backlog() == Backlog { entries: 1, bytes: 1 }
  ship.apply(:remove("menu"))
  expect ship.backlog() == Backlog { entries: 1, bytes: 0 }
}

test "what's made and then removed leaves nothing in the log" {
  var shore = office(), ship = shore.launch()
  ship.apply(:make_folder("tmp"))
  ship.apply(:save("tmp/draft", "Dear guest"))
  ship.apply(:rename("tmp/draft", "crew/draft"))
  ship.apply(:rename("menu", "tmp/menu"))
  expect ship.backlog() == Backlog { entries: 3, bytes: 10 }
  ship.apply(:rename("tmp/menu", "menu"))
  ship.apply(:remove("tmp"))
  ship.apply(:remove("crew/draft"))
  expect ship.backlog() == Backlog { entries: 0, bytes: 0 }
}

test "saving through a temporary file keeps only the last copy" {
  var shore = office(), ship = shore.launch()
  for day in 10..100 {
    ship.apply(:save("menu.tmp", "day {day}"))
    ship.apply(:rename("menu.tmp", "menu"))
  }

  // One entry is the new file, and the other is the removal of the first one.
  expect ship.backlog() == Backlog { entries: 2, bytes: 6 }
  expect ship.volume.read("menu").text() == "day 99"
  expect shore.volume.read("menu").text() == "soup and bread"
}

test "an operation that's refused isn't logged" {
  var shore = office(), ship = shore.launch()
  expect ship.apply(:remove("crew")) fails _
  expect ship.backlog() == Backlog { entries: 0, bytes: 0 }
}
