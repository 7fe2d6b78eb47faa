import ./change { Obstacle }
import ./group { Hold }
import ./shore { Shore }
import ./volume { root }

fn notes() -> List<Note> {
  [
    Note { id: root, attempt: :edit_file, path: "menu", ours: Contents.of("stew") },
    Note { id: root, attempt: :move("a"), path: "b", ours: none },
  ]
}

fn report(number: Size, waits_for: Size?) -> List<u8> {
  var shore = Shore.new("office")
  shore.apply(:save("dinner", "soup"))
  shore.apply(:write("dinner", 1 << 40, "fish"))
  obstacle = Obstacle { reason: :edited, node: shore.volume.find("dinner") }
  var sent = Map<Id, Size>(), baseline = Baseline.of(shore.volume)
  write_report(
    shore.volume,
    Held { number, hold: Hold { obstacle, waits_for } },
    edit sent,
    edit baseline,
  )
}

fn read_first(bytes: [u8]) -> Conflict {
  var received = List<Ashore>(), baseline = Baseline.of(Volume.empty())
  read_report(bytes, notes(), edit received, edit baseline).1
}

test "a conflict has both versions, and a gap in the shore's costs nothing to send" {
  conflict = read_first(report(0, none))
  var theirs = Contents.of("soup")
  theirs.write(1 << 40, "fish")
  expect conflict.ours == Contents.of("stew")
  expect conflict.theirs == Ashore { path: "dinner", contents: theirs }
  expect "{conflict}" == "couldn't edit 'menu': the shore's file has changed"
  expect report(0, none).size < 40
}

test "a dependent change names the one that it waits for" {
  conflict = read_first(report(1, 0))
  expect conflict.waits_for == "menu" and conflict.theirs is none
  expect "{conflict}" == "couldn't move 'a' to 'b': it depends on 'menu'"
}

test "a report that's cut short, or about no change that was sent, is refused" {
  bytes = report(0, none)
  for size in 0..bytes.size { expect read_first(bytes[..size]) fails Malformed {} }

  expect read_first(report(2, none)) fails Malformed {}
  expect read_first(report(1, 2)) fails Malformed {}
}

test "a report can't refer to a file that wasn't sent" {
  expect read_first([0, 0, 0, 2]) fails Malformed {}
}
