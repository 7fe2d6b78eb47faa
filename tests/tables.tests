// What it costs to add or remove a line of a table whose lines look alike.

import logbook { Operation }
import ./cruise { Cruise }
import ./voyage { voyage }

type Way = in_place | temporary | after_copy | after_rename

// Returns the operations that save "list".
fn saving(way: Way, text: [u8]) -> List<Operation> {
  match way {
    :in_place => [:save("list", text)]
    :temporary => [:save("tmp", text), :rename("tmp", "list")]
    :after_copy => [:copy("list", "list.bak"), :save("list", text)]
    :after_rename => [:rename("list", "list.bak"), :save("list", text)]
  }
}

fn launched_with(text: [u8]) -> Cruise {
  (ship, shore) = voyage([:save("list", text)], [], [])
  Cruise { ship, shore, link: :good }
}

fn cost_at_sea(before: [Text], after: [Text], way: Way) -> Int {
  var cruise = launched_with(before.join(""))
  cruise.at_sea(saving(way, after.join("")))
  cruise.replay_cost()
}

fn passenger(n: Int) -> Text {
  "{n.zero_pad(5)},Southampton,New York,2027-01-15,confirmed\n"
}

test "a line that's taken out of a passenger list, or added to it, costs little" {
  before = List.filled_by(25_000, n => passenger(n))
  var after = copy before
  if each(true, false) { _ = after.remove(1) } else { after.insert(1, passenger(29_999)) }
  expect cost_at_sea(before, after, each(Way.all)) < 200
}

test "so does one that's taken out of a list of padded lines" {
  before = List.filled_by(25_000, n => "cabin {n.zero_pad(5)}".pad_end(39) + "\n")
  expect cost_at_sea(before, before[..12_500] + before[12_501..], each(Way.all)) < 200
}
