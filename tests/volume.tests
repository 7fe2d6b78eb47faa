import logbook { Item, PathError, Shore }
import random
import ./model { Tree, operation, perform, random_act, tree_of }

test "a volume allows and does just what the plain file system does" (seed: u64) {
  var rng = random.new(seed), shore = Shore.new("office"), tree = Tree()
  for _ in 0..60 {
    act = random_act(edit rng, tree)
    if perform(edit tree, act) {
      shore.apply(operation(act))
    } else {
      expect shore.apply(operation(act)) fails PathError { .. }
    }

    expect tree_of(shore.volume) == tree
  }
}

test "a refusal says what's wrong" {
  var shore = Shore.new("office")
  shore.apply(:make_folder("crew"))
  shore.apply(:save("crew/rota", "Ann"))
  expect shore.apply(:save("crew/../x", "")) fails PathError { problem: :bad_name, .. }
  expect shore.apply(:save("deck/x", "")) fails PathError { path: "deck/x", problem: :missing }
  expect shore.apply(:make_folder("crew")) fails PathError { problem: :exists, .. }
  expect shore.apply(:write("crew", 0, "x")) fails PathError { problem: :not_a_file, .. }
  expect shore.apply(:save("crew/rota/x", "")) fails PathError { problem: :not_a_folder, .. }
  expect shore.apply(:remove("crew")) fails PathError { problem: :not_empty, .. }
  expect shore.volume.read("crew") fails PathError { problem: :not_a_file, .. }
  expect shore.volume.list("crew/rota") fails PathError { problem: :not_a_folder, .. }
  expect shore.apply(:make_folder("")) fails PathError { problem: :exists, .. }
  expect shore.apply(:save("", "")) fails PathError { problem: :not_a_file, .. }
  expect shore.apply(:rename("crew", "")) fails PathError { problem: :is_root, .. }
  expect shore.apply(:remove("/")) fails PathError { problem: :is_root, .. }
  expect shore.apply(:rename("crew", "crew/x")) fails PathError { problem: :inside_itself, .. }
  for offset in [-1, 1 << 56, Int.max_value()] {
    expect shore.apply(:write("crew/rota", offset, "x")) fails PathError {
      problem: :out_of_range,
      ..,
    }
  }

  expect shore.apply(:resize("crew/rota", -1)) fails PathError { problem: :out_of_range, .. }
  expect "{PathError { path: "crew", problem: :not_empty }}" == "'crew' isn't empty"
}

test "extra slashes mean nothing, and a listing is sorted" {
  var shore = Shore.new("office")
  shore.apply(:save("/menu", "soup"))
  shore.apply(:make_folder("crew//"))
  expect shore.volume.list("/")
    == [Item { name: "crew", kind: :folder }, Item { name: "menu", kind: :file }]
  expect shore.volume.kind("menu") == :file and shore.volume.kind("bar") is none
}
