import random
import ./volume { Place }
import ../tests/office { office, random_office }

test "a volume is assembled from its nodes, in any order" (seed: u64) {
  var rng = random.new(seed)
  volume = random_office(edit rng).volume
  var nodes = volume.states().map((id, state) => (id, state))
  rng.shuffle(edit nodes)
  expect assemble(Map.of_pairs(nodes)) == volume
}

test "nodes that aren't a tree are refused" {
  volume = office().volume
  (menu, crew, other) = (volume.find("menu"), volume.find("crew"), volume.find("old"))
  var states = volume.states()
  match each(0..7) {
    0 => states.swap_remove(root)
    1 => states.swap_remove(crew)
    2 => states[root].place.folder = crew
    3 => states[menu].place.name = "prices"
    4 => states[menu].place.name = ".."
    5 => states[crew].place.folder = menu
    else => {
      states[crew].place = Place { folder: other, name: "in" }
      states[other].place = Place { folder: crew, name: "in" }
    }
  }

  expect assemble(states) is none
}
