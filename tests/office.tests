// A small office for the examples to start from.

import logbook { Shore }

pub fn office() -> Shore {
  var shore = Shore.new("office")
  shore.apply(:save("menu", "soup and bread"))
  shore.apply(:save("prices", "tea 2"))
  shore.apply(:make_folder("crew"))
  shore.apply(:save("crew/rota", "Ann, Bo"))
  shore.apply(:make_folder("old"))
  shore
}
