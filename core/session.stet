// The shore's side of one replay.

import ./conflict { write_report }
import ./inbox { Inbox, put_frame }
import ./packet { LinkError, Packet }
import ./replay { Replay }
import ./tree { is_tree }
import ./volume { Volume }
import ./wire { read_change }

type Stage = open | finished | broken

internal type Session {
  internal readonly batch: Size,
  internal readonly changes: Inbox = Inbox.new(),
  replay: Replay = Replay.new(),
  // The stream of conflicts. It's kept until the next batch, in case a reply is lost.
  internal readonly reports: List<u8> = [],
  stage: Stage = :open,
}
  claim @replay.accounts_for_all()

internal fn Session.new(batch: Size) -> Session { Session { batch } }

// What the shore has for a ship that hasn't sent anything yet.
internal fn Session.before_first() -> Session { Session { batch: 0, stage: :finished } }

internal fn Session.is_finished(self) -> Bool { @stage is :finished }

// Takes one of the ship's packets for this batch, and replays the changes that it completes.
internal fn Session.receive(edit self, edit volume: Volume, packet: Packet) fails LinkError {
  proved require is_tree(volume)
  claim is_tree(volume)

  if @stage is :broken or packet.header.received > @reports.size { fail :malformed }
  if @stage is :finished { return }
  @changes.accept(packet.header.offset, packet.payload)
  while @changes.next_frame() is some(frame) {
    if frame.is_empty() { return @finish(edit volume) }
    change = read_change(frame) catch _ {
      @stage = :broken  // Carrying on would pass over a change in silence.
      fail :malformed
    }

    @replay.offer(edit volume, change)
  }
}

fn Session.finish(edit self, edit volume: Volume) {
  proved require is_tree(volume)
  claim is_tree(volume)

  var replay = replace(edit @replay, Replay.new())
  for held in replay.finish(edit volume) { put_frame(edit @reports, write_report(volume, held)) }
  put_frame(edit @reports, [])
  @stage = :finished
}
