import ./shore { Shore }
import ./volume { Stamp }

const fresh = Stamp { issuer: 1, serial: 1 }
const keep_four = Patch { kept: 4, size: 4, pieces: [] }

fn menu_and_crew() -> Shore {
  var shore = Shore.new("office")
  shore.apply(:save("menu", "soup"))
  shore.apply(:make_folder("crew"))
  shore
}

fn seen(shore: Shore, path: Str) -> Seen {
  id = shore.volume.find(path)
  Seen.of(id, shore.volume.existing(id).state())
}

fn place(shore: Shore, path: Str) -> Place { shore.volume.locate(path) else panic("it's the root") }

// Returns what the shore says to an edit, a move, a removal and a replacement of the menu.
fn reasons(before: Shore, after: Shore) -> List<Reason?> {
  menu = seen(before, "menu")
  changes: List<Change> = [
    :rewrite(menu, none, none, fresh, keep_four),
    :move(menu.id, menu.place, place(before, "crew/menu"), none, none),
    :remove(menu),
    :make_file(fresh, menu.place, menu, fresh, keep_four),
  ]

  changes.map(change => mismatch(after.volume, change)?.reason)
}

test "each change is checked against its file's and its name's earlier state" {
  var after = menu_and_crew()
  expect reasons(menu_and_crew(), after) == [none, none, none, none]
  after.apply(:write("menu", 0, "stew"))
  expect reasons(menu_and_crew(), after) == [:edited, none, :edited, :edited]

  after = menu_and_crew()
  after.apply(:rename("menu", "menu.bak"))
  expect reasons(menu_and_crew(), after) == [none, :moved, :moved, :moved]
  after.apply(:save("menu", "stew"))
  expect reasons(menu_and_crew(), after) == [:replaced, :moved, :moved, :replaced]
  after.apply(:remove("menu.bak"))
  expect reasons(menu_and_crew(), after) == [:replaced, :replaced, :replaced, :replaced]
  after.apply(:remove("menu"))
  expect reasons(menu_and_crew(), after) == [:removed, :removed, none, :removed]

  after = menu_and_crew()
  after.apply(:rename("menu", "crew/menu"))
  expect reasons(menu_and_crew(), after) == [none, none, :moved, :moved]
}

test "a folder that took an edited file's name isn't another version of it" {
  var after = menu_and_crew()
  after.apply(:write("menu", 0, "stew"))
  after.apply(:rename("menu", "dinner"))
  after.apply(:make_folder("menu"))
  expect reasons(menu_and_crew(), after) == [:edited, :moved, :edited, :edited]
}

test "a change needs its folder, a vacant name, and nothing left in what it removes" {
  var shore = menu_and_crew()
  crew = seen(shore, "crew")
  arrival = Change.make_folder(fresh, place(shore, "crew/deck"))
  expect needs(shore.volume, Map(), arrival) == []
    and needs(shore.volume, Map(), :remove(crew)) == []

  shore.apply(:save("crew/deck", ""))
  node = shore.volume.find("crew/deck")
  expect needs(shore.volume, Map(), arrival) == [Obstacle { reason: :name_taken, node }]
  expect needs(shore.volume, Map(), :remove(crew)) == [Obstacle { reason: :not_empty, node }]

  shore.apply(:remove("crew/deck"))
  shore.apply(:remove("crew"))
  expect needs(shore.volume, Map(), arrival) == [Obstacle { reason: :no_folder, node: crew.id }]
}
