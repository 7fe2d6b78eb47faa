import logbook { Operation }
import ./cruise { Cruise, Link, noise, shown }

// Starts a long catch-up, and stops once the ship has taken 100 replies.
fn Cruise.run_to_midway(edit self) {
  @limit = 64
  @shore.apply(:save("brochure", noise(1, 100_000)))
  @ship.catch_up()
  for _ in 0..100 { expect @step() and @ship.is_catching_up() }
}

fn midway(ashore: [Operation]) -> Cruise {
  var cruise = Cruise.new(each(Link.all))
  cruise.ashore(ashore)
  cruise.run_to_midway()
  cruise
}

// Returns what the ship has, apart from the whole brochure.
fn Cruise.aboard(self) -> Text {
  expect @ship.volume.read("brochure").bytes() == noise(1, 100_000)
  shown(@ship.volume).replace("brochure, ", "")
}

test "a catch-up replays our work, and brings the shore's and another ship's" {
  var cruise = Cruise.new(each(Link.all)), other = cruise.shore.launch()
  cruise.ashore([:save("menu", "Green salad"), :rename("jan8", "old/jan8"), :remove("rota")])
  other.apply(:save("weather", "Calm"))
  _ = other.replay(edit cruise.shore)
  cruise.at_sea([:save("bar", "Gin")])
  cruise.catch_up()
  expect shown(cruise.ship.volume)
    == "bar=Gin, list, menu=Green salad, old/, old/jan8=Ann, weather=Calm"
  expect cruise.is_level()

  cruise.at_sea([:save("menu", "Curry")])
  expect cruise.replay().is_empty() and cruise.shore.volume.read("menu").text() == "Curry"
}

test "the ship shows one moment's tree, all at once, and old packets then change nothing" {
  var cruise = midway([:save("menu", "Green salad"), :save("rota", "Bo")])
  cruise.ashore([:save("menu", "Curry"), :remove("brochure")])
  expect cruise.ship.refresh(cruise.shore) fails :catching_up
  launched = cruise.ship.volume
  expect shown(launched) == "jan8=Ann, list, menu=Pea soup, old/, rota=Ann"
  while cruise.ship.is_catching_up() {
    expect cruise.ship.volume == launched
    cruise.ship.catch_up()  // Asking again changes nothing.
    expect cruise.step()
  }

  expect cruise.aboard() == "jan8=Ann, list, menu=Green salad, old/, rota=Bo" and not cruise.step()

  first = cruise.packets.size
  cruise.catch_up()
  for i in 0..first {
    cruise.ship.receive(cruise.shore.receive(cruise.packets[i]))
    cruise.ship.receive(cruise.replies[i])
  }

  expect shown(cruise.ship.volume) == "jan8=Ann, list, menu=Curry, old/, rota=Bo"
  expect cruise.is_level() and not cruise.step()
}

test "a catch-up ends while a till keeps writing, and puts off a file that both sides saved" {
  var cruise = midway([:save("menu", "Green salad"), :save("rota", "Bo")]), sales = 0
  cruise.at_sea([:save("menu", "Fish stew")])
  while cruise.ship.is_catching_up() {
    expect cruise.step()
    sales += 1
    cruise.ship.apply(:save("till", "{sales}"))
  }

  expect cruise.aboard() == "jan8=Ann, list, menu=Fish stew, old/, rota=Bo, till={sales}"
  expect cruise.ship.put_off() == ["menu"]
  expect cruise.replay() == [
    "couldn't edit 'menu': the shore's file has changed; ours Fish stew; theirs menu=Green salad",
  ]
  expect cruise.shore.volume.read("till").text() == "{sales}"

  cruise.catch_up()
  expect cruise.is_level() and cruise.ship.volume.read("menu").text() == "Green salad"
}

test "a folder that holds our work stays, and so does a name that we've taken" {
  var cruise = midway([
    :remove("old"),
    :make_folder("tours"),
    :save("tours/rome", "Full"),
    :save("rota", "Bo"),
  ])
  cruise.at_sea([:save("old/note", "Hi"), :save("tours", "None")])
  cruise.catch_up()
  expect cruise.aboard() == "jan8=Ann, list, menu=Pea soup, old/, old/note=Hi, rota=Bo, tours=None"
  expect cruise.ship.put_off() == ["old", "tours", "tours/rome"]
  expect cruise.replay() == [
    "couldn't create 'old/note': the shore doesn't have its folder; ours Hi",
    "couldn't create 'tours': the name is taken ashore; ours None",
  ]
}

test "the hold on a file's later edits lasts while that file is put off" {
  var cruise = Cruise.new(each(Link.all))
  cruise.at_sea([:rename("jan8", "jan15")])
  cruise.ashore([:rename("jan8", "old/jan8")])
  expect cruise.replay().size == 1
  cruise.run_to_midway()
  cruise.at_sea([:save("jan15", "Bo")])
  cruise.catch_up()
  expect cruise.aboard() == "jan15=Bo, list, menu=Pea soup, old/, rota=Ann"
  expect cruise.ship.put_off() == ["old/jan8"]
  expect cruise.replay()
    == ["couldn't edit 'jan15': the shore has it at 'old/jan8'; ours Bo; theirs old/jan8=Ann"]

  cruise.catch_up()
  expect cruise.aboard() == "list, menu=Pea soup, old/, old/jan8=Ann, rota=Ann"

  // With the hold ended, an edit even follows the file if the shore moves it again.
  path = each("old/jan8", "jan22")
  cruise.ashore([:rename("old/jan8", path)])
  cruise.at_sea([:save("old/jan8", "Cai")])
  expect cruise.replay().is_empty() and cruise.shore.volume.read(path).text() == "Cai"
}

test "our work follows a folder that the shore moved, but not a file into its backup" {
  var cruise =
    midway([:rename("old", "archive"), :rename("menu", "menu.bak"), :save("menu", "Green salad")])
  cruise.at_sea([:save("old/note", "Hi"), :save("menu", "Fish stew")])
  cruise.catch_up()
  expect cruise.aboard() == "archive/, archive/note=Hi, jan8=Ann, list, menu=Fish stew, rota=Ann"
  expect cruise.ship.put_off() == ["menu", "menu.bak"]
  expect cruise.replay() == [
    "couldn't edit 'menu': the shore has something else in its place; ours Fish stew; theirs menu=Green salad",
  ]
  expect cruise.shore.volume.read("archive/note").text() == "Hi"
  expect cruise.shore.volume.read("menu.bak").text() == "Pea soup"
}

test "a catch-up that's asked for during a replay also replays what was logged since" {
  var cruise = Cruise.new(each(Link.all))
  cruise.at_sea([:save("photo", noise(1, 200_000))])
  expect cruise.step() and not cruise.ship.is_catching_up()
  cruise.at_sea([:save("bar", "Gin")])
  cruise.ship.catch_up()
  expect cruise.ship.is_catching_up() and cruise.ship.refresh(cruise.shore) fails :catching_up
  cruise.catch_up()
  expect cruise.is_level() and cruise.shore.volume.read("bar").text() == "Gin"
}

test "a catch-up after a refresh is exact, even if the shore has undone what that brought" {
  var cruise = Cruise.new(:good)
  cruise.ashore([:rename("jan8", "jan15"), :save("bar", "Gin")])
  cruise.ship.refresh(cruise.shore)
  cruise.ashore([:rename("jan15", "jan8"), :remove("bar")])
  cruise.catch_up()
  expect cruise.is_level()
}

test "work that has canceled out puts nothing off" {
  var cruise = midway([:save("menu", "Green salad"), :remove("rota"), :rename("jan8", "old/jan8")])
  cruise.at_sea([:save("menu", "Pea soup"), :save("rota", "Bo"), :save("rota", "Ann")])
  cruise.at_sea([:rename("jan8", "jan15"), :rename("jan15", "jan8")])
  cruise.catch_up()
  expect cruise.is_level() and not cruise.step()
}

test "a move or a removal that both sides made isn't put off, but what needs the old name is" {
  both: List<Operation> = [:remove("rota"), :rename("jan8", "jan15")]
  var cruise = midway(both + [:save("jan8", "Bo")])
  cruise.at_sea(both)
  cruise.catch_up()
  expect cruise.aboard() == "jan15=Ann, list, menu=Pea soup, old/"
  expect cruise.ship.put_off() == ["jan8"] and cruise.replay().is_empty()
  cruise.catch_up()
  expect cruise.is_level()
}

test "a file is put off with its name and its bytes, and the one that it was to replace stays" {
  var cruise = midway([:save("rota", "Bo"), :rename("rota", "crew"), :rename("jan8", "menu")])
  cruise.at_sea([:save("crew", "Cai"), :save("jan8", "Dev")])
  cruise.catch_up()
  expect cruise.aboard() == "crew=Cai, jan8=Dev, list, menu=Pea soup, old/, rota=Ann"
  expect cruise.ship.put_off() == ["crew", "menu"]

  // The ship never saw the shore's rota, so it mustn't overwrite it.
  cruise.at_sea([:save("rota", "Eli")])
  _ = cruise.replay()
  expect cruise.shore.volume.read("crew").text() == "Bo"
}

test "a file that we removed stays removed, and the shore keeps its edit" {
  var cruise = midway([:save("menu", "Green salad")])
  cruise.at_sea([:remove("menu")])
  cruise.catch_up()
  expect cruise.ship.volume.kind("menu") is none and cruise.ship.put_off() == ["menu"]
  expect cruise.replay()
    == ["couldn't remove 'menu': the shore's file has changed; theirs menu=Green salad"]
}
