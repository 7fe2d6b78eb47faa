// Saves through a temporary file, where a catch-up ends between the save and the rename.

import logbook { Operation, PathError }
import random
import ./cruise { Cruise, Link, shown }
import ./model { Act, Tree, files_of, operation, tree_of }
import ./voyage { voyage }

const at_launch: List<Operation> = [:save("menu", "Pea soup"), :save("rota", "Ann")]

// The shore has saved the menu, and the ship has saved two temporary files during the fetch.
fn overtaken() -> Cruise {
  ashore: List<Operation> = if each(true, false) {
    [:save("menu", "Green salad")]
  } else {
    [:save("tmp", "Green salad"), :rename("tmp", "menu")]
  }

  var cruise = Cruise.of(each(Link.all), at_launch)
  cruise.ashore(ashore)
  cruise.ship.catch_up()
  _ = cruise.ship.next_packet()
  cruise.at_sea([:save("menu.tmp", "Fish stew"), :save("rota.tmp", "Bo")])
  cruise.catch_up()
  if each(true, false) { expect cruise.replay().is_empty() }
  cruise
}

// Replays, and returns what both sides then have.
fn Cruise.settled(edit self) -> Text {
  _ = @cost_of(:replay)
  shown(@shore.volume)
}

fn Cruise.expect_refusal(edit self, from: Str, to: Str) {
  expect @ship.apply(:rename(from, to)) fails PathError { problem: :changed_by_catch_up, .. }
}

test "a file that was written during a fetch can't replace what the catch-up changed" {
  var cruise = overtaken()
  before = (cruise.ship.volume, cruise.ship.backlog())
  var words: Text = ""
  cruise.ship.apply(:rename("menu.tmp", "menu")) catch e { words = "{e}" }
  expect words == "'menu' can't be replaced, since a catch-up changed it"
  expect (cruise.ship.volume, cruise.ship.backlog()) == before
  cruise.at_sea([:rename("rota.tmp", "rota")])
  expect cruise.settled() == "menu.tmp=Fish stew, menu=Green salad, rota=Bo"
}

// Saves or writes a file that has "Fish stew", without changing its bytes.
fn same_bytes(path: Str) -> Operation {
  match each(0..4) {
    0 => :save(path, "Fish stew")
    1 => :write(path, 0, "Fish")
    2 => :resize(path, 9)
    else => :copy(path, path)
  }
}

test "a refused rename is allowed once its file is written again, even with the same bytes" {
  var cruise = overtaken()
  cruise.expect_refusal("menu.tmp", "menu")
  cruise.at_sea([same_bytes("menu.tmp"), :rename("menu.tmp", "menu")])
  expect cruise.settled() == "menu=Fish stew, rota.tmp=Bo, rota=Ann"
}

test "a file written during a fetch can take a changed file's name if that's kept as a backup" {
  var cruise = overtaken()
  cruise.at_sea([:rename("menu", "menu.bak"), :rename("menu.tmp", "menu")])
  expect cruise.settled() == "menu.bak=Green salad, menu=Fish stew, rota.tmp=Bo, rota=Ann"
}

test "saving the same bytes during the fetch counts as writing the file" {
  var cruise = Cruise.new(:good)
  cruise.at_sea([:save("tmp", "Fish stew")])
  cruise.ashore([:save("menu", "Green salad")])
  cruise.ship.catch_up()
  _ = cruise.ship.next_packet()
  cruise.at_sea([same_bytes("tmp")])
  cruise.catch_up()
  cruise.expect_refusal("tmp", "menu")
}

test "a file isn't changed by getting the same bytes, or by its folder's move to a free name" {
  var cruise = Cruise.new(:good)
  cruise.ashore([:make_folder("crew"), :rename("rota", "crew/rota"), :rename("jan8", "old/rota")])
  cruise.catch_up()
  cruise.ashore([:write("menu", 0, "Pea"), :rename("crew", "staff"), :rename("old", "crew")])
  cruise.ship.catch_up()
  _ = cruise.ship.next_packet()
  cruise.at_sea([:save("a", "Fish stew"), :save("b", "Bo"), :save("c", "Cai")])
  cruise.catch_up()
  cruise.at_sea([:rename("a", "menu"), :rename("b", "staff/rota")])
  cruise.expect_refusal("c", "crew/rota")  // That path now names another file.
}

// The ship has saved "tmp" during a fetch, which has since brought this work.
fn overtaken_by(ashore: [Operation]) -> Cruise {
  var cruise = Cruise.of(:good, at_launch)
  cruise.ashore(ashore)
  cruise.ship.catch_up()
  _ = cruise.ship.next_packet()
  cruise.at_sea([:save("tmp", "Fish stew")])
  cruise.catch_up()
  cruise
}

test "a file that a catch-up edited is protected through saves and renames, until a refresh" {
  var cruise = overtaken_by([:save("menu", "Green salad")])
  cruise.at_sea([:rename("tmp", "draft")])
  cruise.expect_refusal("draft", "menu")
  cruise.at_sea([:save("menu", "Curry")])
  cruise.expect_refusal("draft", "menu")
  cruise.at_sea([:rename("menu", "lunch")])
  cruise.expect_refusal("draft", "lunch")
  expect cruise.replay().is_empty()
  cruise.ship.refresh(cruise.shore)
  cruise.at_sea([:rename("draft", "lunch")])
  expect cruise.settled() == "lunch=Fish stew, rota=Ann"
}

test "a file that a catch-up only moved is protected under that name alone" {
  var cruise = overtaken_by([:rename("rota", "crew")])
  cruise.expect_refusal("tmp", "crew")
  cruise.at_sea([:rename("crew", "staff"), :rename("tmp", "staff")])
  expect cruise.settled() == "menu=Pea soup, staff=Fish stew"
}

// What a user who watches the ship's files knows of one of them.
data Watched {
  is_written_in_this_fetch: Bool = false,
  was_written_in_last_fetch: Bool = false,
  // What the last catch-up did to it.
  has_new_bytes: Bool = false,
  put_at: Text? = none,
}

data Watcher { files: Map<Text, Watched> = Map(), is_fetching: Bool = false }

fn Watcher.forbids(self, act: Act) -> Bool {
  :rename(from, to) = act else return false
  (ours, theirs) = (@files.get(from) else Watched {}, @files.get(to) else Watched {})
  from != to and ours.was_written_in_last_fetch and (theirs.has_new_bytes or theirs.put_at == to)
}

fn Watcher.see(edit self, act: Act) {
  match act {
    :rename(from, to) => @files[to] = @files.swap_remove(from) else Watched {}
    :remove(path) | :make_folder(path) => { @files.swap_remove(path) }
    :save(path, _) | :write(path, _, _) | :resize(path, _) | :copy(_, path) => {
      edit file = @files.get_or_insert(path, Watched {})
      (file.is_written_in_this_fetch, file.was_written_in_last_fetch) = (@is_fetching, false)
    }
  }
}

// No two files are ever alike, so one that has moved is known by its bytes.
fn Watcher.see_catch_up(edit self, before: Tree, after: Tree) {
  var files = Map<Text, Watched>()
  for path, entry in after {
    :file(bytes) = entry else continue
    files[path] = Watched {
      was_written_in_last_fetch: @files.get(path)?.is_written_in_this_fetch == true,
      has_new_bytes: not files_of(before).has(bytes),
      put_at: if before.get(path) == entry { none } else { path },
    }
  }

  self = Watcher { files }
}

fn chore(edit rng: random.Rng, tree: Tree) -> Act {
  path = "{rng.below(6)}"
  file = rng.choice(tree.keys()) else return :save(path, rng.bytes(20))
  match rng.below(10) {
    0..=3 => :save(path, rng.bytes(20))
    4 => :write(file, rng.below(30), rng.bytes(20))
    5 => :remove(file)
    else => :rename(file, path)
  }
}

test "in any voyage, a rename is refused just if it would bury what a catch-up brought" (
  seed: u64,
) {
  var rng = random.new(seed), (ship, shore) = voyage([], [], []), watcher = Watcher {}
  for _ in 0..60 {
    for _ in 0..rng.below(4) {
      shore.apply(operation(chore(edit rng, tree_of(shore.volume))))
    }

    // A fetch begins, or one ends, or there's a replay and perhaps a refresh.
    if watcher.is_fetching {
      before = tree_of(ship.volume)
      while ship.is_catching_up() and ship.next_packet(64) is some(packet) {
        ship.receive(shore.receive(packet))
      }

      watcher.see_catch_up(before, tree_of(ship.volume))
    } else if rng.chance(0.6) {
      ship.catch_up()
      _ = ship.next_packet()
      watcher.is_fetching = true
    } else {
      _ = ship.replay(edit shore)
      if rng.chance(0.3) {
        ship.refresh(shore)
        watcher = Watcher {}
      }
    }

    for _ in 0..rng.below(5) {
      act = chore(edit rng, tree_of(ship.volume))
      if watcher.forbids(act) {
        expect ship.apply(operation(act)) fails PathError { problem: :changed_by_catch_up, .. }
      } else {
        ship.apply(operation(act))
        watcher.see(act)
      }
    }
  }
}
