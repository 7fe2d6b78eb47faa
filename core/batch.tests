import ./packet { Header }

const header = Header { ship: 1, batch: 1, received: 1, offset: 0, limit: 64 }

fn empty_batch() -> Batch {
  Batch.of(:replay, [], proof_only(Volume.empty()), proof_only(Volume.empty()))
}

test "a report that can't be read stops the replay, and isn't skipped" {
  var batch = empty_batch(), conflicts = List<Conflict>(), unsettled = Unsettled.new()
  var baseline = Baseline.of(Volume.empty())
  reply = Packet { header, payload: [1, 99, 0] }
  for _ in 0..2 {
    expect batch.receive(reply, edit conflicts, edit unsettled, edit baseline) fails :malformed
  }

  expect not batch.is_finished()
}

test "the shore can't confirm more than was sent" {
  var batch = empty_batch(), conflicts = List<Conflict>(), unsettled = Unsettled.new()
  var baseline = Baseline.of(Volume.empty())
  reply = Packet { header: Header { ..header, received: 2 }, payload: [] }
  expect batch.receive(reply, edit conflicts, edit unsettled, edit baseline) fails :malformed
}
