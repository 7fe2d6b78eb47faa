// A small office for the examples to start from.

import logbook { Shore }
import random
import ./model { Tree, operation, random_acts }

pub fn office() -> Shore {
  var shore = Shore.new("office")
  shore.apply(:save("menu", "soup and bread"))
  shore.apply(:save("prices", "tea 2"))
  shore.apply(:make_folder("crew"))
  shore.apply(:save("crew/rota", "Ann, Bo"))
  shore.apply(:make_folder("old"))
  shore
}

// Returns a shore with some random files and folders.
pub fn random_office(edit rng: random.Rng) -> Shore {
  var shore = Shore.new("office"), tree = Tree()
  for act in random_acts(edit rng, edit tree, 25) { shore.apply(operation(act)) }
  shore
}
