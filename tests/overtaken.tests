// Saves through a temporary file, where a catch-up ends between the save and the rename.

import logbook { Operation, PathError }
import ./cruise { Cruise, shown }
import ./voyage { Link, voyage }

// The shore has saved the menu, and the ship has saved two temporary files during the fetch.
fn overtaken() -> Cruise {
  ashore: List<Operation> = if each(true, false) {
    [:save("menu", "Green salad")]
  } else {
    [:save("tmp", "Green salad"), :rename("tmp", "menu")]
  }

  (ship, shore) = voyage([:save("menu", "Pea soup"), :save("rota", "Ann")], [], ashore)
  var cruise = Cruise { ship, shore, link: each(Link.all) }
  cruise.ship.catch_up()
  _ = cruise.ship.next_packet()
  cruise.at_sea([:save("menu.tmp", "Fish stew"), :save("rota.tmp", "Bo")])
  cruise.catch_up()
  if each(true, false) { expect cruise.replay().is_empty() }
  cruise
}

// Replays, and returns what both sides then have.
fn Cruise.settled(edit self) -> Text {
  _ = @replay_cost()
  shown(@shore.volume)
}

test "a file that was written during a fetch can't replace what the catch-up changed" {
  var cruise = overtaken()
  before = (cruise.ship.volume, cruise.ship.backlog())
  expect cruise.ship.apply(:rename("menu.tmp", "menu")) fails PathError { path: "menu", .. }
  expect (cruise.ship.volume, cruise.ship.backlog()) == before
  cruise.at_sea([:rename("rota.tmp", "rota")])
  expect cruise.settled() == "menu.tmp=Fish stew, menu=Green salad, rota=Bo"
}

test "it can once it has been saved again" {
  var cruise = overtaken()
  expect cruise.ship.apply(:rename("menu.tmp", "menu")) fails PathError { .. }
  cruise.at_sea([:save("menu.tmp", "Fish stew"), :rename("menu.tmp", "menu")])
  expect cruise.settled() == "menu=Fish stew, rota.tmp=Bo, rota=Ann"
}

test "it can take the name if the shore's version is kept as a backup" {
  var cruise = overtaken()
  cruise.at_sea([:rename("menu", "menu.bak"), :rename("menu.tmp", "menu")])
  expect cruise.settled() == "menu.bak=Green salad, menu=Fish stew, rota.tmp=Bo, rota=Ann"
}
