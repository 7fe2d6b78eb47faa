// What a copy does. borrowing.tests has what it costs.

import logbook { Backlog, Operation, PathError, Traffic }
import random
import ./cruise { Cruise, Link }
import ./voyage { Outcome, replayed }

const at_launch: List<Operation> = [:save("menu", "Pea soup"), :save("rota", "Ann")]

test "a copy over a file that the shore edited is a conflict, as a save would be" {
  var cruise = Cruise.new(each(Link.all))
  cruise.ashore([:save("menu", "Green salad")])
  cruise.at_sea([:copy("rota", "menu")])
  expect cruise.replay()
    == ["couldn't edit 'menu': the shore's file has changed; ours Ann; theirs menu=Green salad"]
  expect cruise.shore.volume.read("menu").text() == "Green salad"
}

test "a copy keeps its bytes, whatever either side does to the original" {
  work: List<Operation> = [
    :write("menu", 0, "Tea"),
    :resize("menu", 1),
    :rename("rota", "menu"),
    :rename("menu", "dinner"),
    :remove("menu"),
  ]

  next = work[each(0..work.size)..][..1]
  copying: List<Operation> = [:copy("menu", "lunch")]
  outcome = if each(true, false) {
    replayed(at_launch, copying + next, [])
  } else {
    replayed(at_launch, copying, next)
  }

  expect outcome.files.has("lunch=Pea soup") and outcome.conflicts.is_empty()
}

test "a copy of the bytes that a file has already is no change, on either side" {
  twins = at_launch + [:save("jan8", "Ann")]
  (copying, saving) = (Operation.copy("rota", "jan8"), Operation.save("jan8", "Bo"))
  expected = Outcome { files: ["jan8=Bo", "menu=Pea soup", "rota=Ann"] }
  expect replayed(twins, [copying], [saving]) == expected
  expect replayed(twins, [saving], [copying]) == expected
}

test "a copy is refused if the first path isn't a file, or wherever a save would be" {
  var cruise = Cruise.new(:good)
  before = cruise.shore.volume
  refused: List<(Operation, PathError)> = [
    (:copy("nothing", "x"), PathError { path: "nothing", problem: :missing }),
    (:copy("old", "x"), PathError { path: "old", problem: :not_a_file }),
    (:copy("menu", "old"), PathError { path: "old", problem: :not_a_file }),
    (:copy("menu", "nowhere/x"), PathError { path: "nowhere/x", problem: :missing }),
    (:copy("", "x"), PathError { path: "", problem: :not_a_file }),
    (:copy("old", "old"), PathError { path: "old", problem: :not_a_file }),
    (:copy("menu", "/"), PathError { path: "/", problem: :not_a_file }),
    (:copy("menu", "rota/x"), PathError { path: "rota/x", problem: :not_a_folder }),
    (:copy("menu", "old/.."), PathError { path: "old/..", problem: :bad_name }),
  ]

  for (operation, error) in refused {
    expect cruise.ship.apply(operation) fails it and it == error
    expect cruise.shore.apply(operation) fails it and it == error
  }

  cruise.at_sea([:copy("list", "list"), :copy("rota", "jan8")])
  cruise.ashore([:copy("list", "list"), :copy("rota", "jan8")])
  expect cruise.ship.volume == before and cruise.shore.volume == before
  expect cruise.ship.backlog() == Backlog { entries: 0, bytes: 0 }
}

test "a copy only adds its original's unsent bytes to the log, and nothing once it's removed" {
  var cruise = Cruise.new(:good)
  cruise.at_sea([:copy("list", "jan15")])
  expect cruise.ship.backlog() == Backlog { entries: 1, bytes: 0 }
  cruise.at_sea([:write("jan15", 5, "Bo"), :copy("jan15", "jan22")])
  expect cruise.ship.backlog() == Backlog { entries: 2, bytes: 4 }
  cruise.at_sea([:copy("list", "rota"), :copy("jan8", "rota"), :remove("jan15"), :remove("jan22")])
  expect cruise.ship.replay(edit cruise.shore) == Traffic { sent: 0, received: 0 }
}

test "a copy's gaps stay gaps" {
  var cruise = Cruise.new(each(Link.all))
  size = 1 << 56
  cruise.at_sea([:save("big", "A"), :write("big", size - 1, "Z"), :copy("big", "old/big")])
  for paths in [["big", "old/big"], ["list", "bigger"]] {
    expect cruise.cost_of(:replay) < 2000
    for path in paths {
      file = cruise.shore.volume.read(path)
      expect file.size == size and file.slice(0, 2) + file.slice(size - 2, size) == "A\0\0Z".bytes
    }

    cruise.at_sea([:copy("big", "list"), :copy("big", "bigger")])
  }
}

test "copies that share a patch keep their own bytes, however they're then written" (seed: u64) {
  var rng = random.new(seed), cruise = Cruise.new(:good)
  cruise.at_sea([:save("menu", rng.bytes(10_000))])
  for n in 0..8 { cruise.at_sea([:copy("menu", "{n}")]) }
  cruise.catch_up()
  for is_at_sea in [true, false] {
    for _ in 0..12 {
      (from, to, text) = ("{rng.below(8)}", "{rng.below(8)}", "{rng.below(2)}")
      work: Operation = if rng.chance(0.6) {
        :copy(from, to)
      } else {
        :write(to, 5000 * rng.below(3), text)
      }

      if is_at_sea { cruise.at_sea([work]) } else { cruise.ashore([work]) }
    }

    if not is_at_sea { cruise.ship.catch_up() }
    _ = cruise.cost_of(:replay)
  }
}
