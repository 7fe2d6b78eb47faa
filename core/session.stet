// The shore's side of one batch, of any kind.

part proofs/session

import ./baseline { Baseline, Effect }
import ./change { Change }
import ./conflict { write_refusal, write_report }
import ./diff { Voyage, are_alike, diff_from_alike }
import ./inbox { Frames, Inbox, put_frame, stream_of }
import ./kinds { BatchKind }
import ./packet { LinkError, Packet }
import ./patch { Lender }
import ./replay { Replay, on_course_with_loan }
import ./tree { is_tree }
import ./update { write_update }
import ./volume { Id, Volume }
import ./wire { can_be_sent, change_bytes, read_change }

type Stage = open | finished | broken

internal type Session {
  internal readonly batch: Size,
  // What the frames so far show it to be.
  kind: BatchKind = :replay,
  internal readonly changes: Inbox = Inbox.new(),
  replay: Replay = Replay.new(),
  // Each change's effect so far.
  effects: List<Effect?> = [],
  // The stream of conflicts. It's kept until the next batch, in case a reply is lost.
  internal readonly reports: List<u8> = [],
  // The stream that's sent instead, for a fetch.
  update: List<u8> = [],
  stage: Stage = :open,
}
  claim @replay.accounts_for_all()
  // The replay has been offered one change for each frame that has come out, in order.
  claim @stage is not :open or were_read_from(@replay.offered, @changes.handed_out)
  // A batch only ends at its empty frame.
  claim @stage is not :finished
    or @batch == 0
    or (@changes.handed_out.last() is some(frame) and frame.is_empty())

spec fn were_read_from(changes: [Change], frames: [List<u8>]) -> Bool {
  changes.size == frames.size and every i, frame in frames { was_read_from(changes[i], frame) }
}

spec fn was_read_from(change: Change, frame: [u8]) -> Bool {
  opaque

  frame.size <= 1 << 48
    and decoded(frame) is some((it, _))
    and identical(it, change.with_loan(none))
}

fn decoded(frame: [u8]) -> (Change, Lender?)? {
  claim if result is some((change, _)) { change.loan() is none }
  claim every sent: Change {
    if frame == change_bytes(sent) and can_be_sent(sent) {
      result == (sent.with_loan(none), sent.loan()?.lender())
    }
  }

  read_change(frame) catch _ { none }
}

// Returns a frame's change, with the bytes that it borrows. They're the baseline's, so nothing that
// has happened to that file since can affect it. It's none if they don't have the ship's checksum.
fn change_in(frame: [u8], baseline: Baseline) -> Change? {
  claim if result is some(change) { was_read_from(change, frame) }
  claim every sent: Change {
    if frame == change_bytes(sent) and can_be_sent(sent) {
      if result is some(change) {
        (baseline.backs(sent) or baseline.collides_with(sent))
          and baseline.backs(change)
          and identical(
            change,
            sent.with_loan(if sent.loan() is some(it) { baseline.loan(it.file) } else { none }),
          )
      } else {
        not baseline.backs(sent)
      }
    }
  }

  (change, lender) = try decoded(frame)
  Lender { file, checksum } = lender else return change
  loan = try baseline.loan(file)
  if loan.contents.checksum() == checksum { change.with_loan(loan) } else { none }
}

// Whether nothing is left to do with the bytes that have arrived.
internal spec fn Session.is_at_rest(self) -> Bool { @stage is not :open or @changes.is_drained() }

// Whether the shore is done with the first `size` bytes of a batch.
internal spec fn Session.is_past(self, batch: Size, size: Int) -> Bool {
  batch < @batch or (batch == @batch and (@stage is not :open or @changes.has_received(size)))
}

// Whether this is a later batch, or else the same one, with nothing forgotten or opened again.
internal spec fn Session.goes_on_from(self, earlier: Session) -> Bool {
  if @batch != earlier.batch { return @batch > earlier.batch }
  earlier.changes.handed_out.is_prefix_of(@changes.handed_out)
    and every size: Int {
      @changes.has_received(size) or not earlier.changes.has_received(size)
    }
    and (@stage is not :open or (earlier.stage is :open and @replay.remembers(earlier.replay)))
}

// Whether the rest of a voyage's batch will give the ship's tree, or it has, with no conflict. It
// may only stop short if the baseline lacks some bytes that the batch borrows.
internal spec fn Session.is_replaying(
  self,
  volume: Volume,
  baseline: Baseline,
  voyage: Voyage,
) -> Bool {
  opaque

  match @stage {
    :open => {
      @changes.is_reading(voyage.frames())
        and @reports.is_empty()
        and every change in voyage.changes { can_be_sent(change) }
        and baseline.collides_with_none(voyage.changes)
        and @replay.offered.size <= voyage.changes.size
        and @replay.heads_for(volume, voyage.to, voyage.changes[@replay.offered.size..])
    }
    :finished => are_alike(volume, voyage.to) and @reports == [0]
    :broken => not baseline.backs_all(voyage.changes)
  }
}

internal fn Session.new(batch: Size) -> Session {
  claim every volume: Volume {
    every voyage: Voyage {
      every baseline: Baseline {
        if voyage.is_exact()
            and are_alike(volume, voyage.from)
            and baseline.collides_with_none(voyage.changes) {
          result.is_replaying(volume, baseline, voyage)
        }
      }
    }
  } by {
    diff_from_alike(voyage.from, volume, voyage.to, voyage.changes)
  }

  Session { batch }
}

// What the shore has for a ship that hasn't sent anything yet.
internal fn Session.before_first() -> Session { Session { batch: 0, stage: :finished } }

internal fn Session.is_finished(self) -> Bool { @stage is :finished }

// Returns the stream to send back.
internal fn Session.answer(self) -> [u8] {
  match @kind {
    :replay | :questions => @reports
    :fetch => @update
  }
}

// Takes one of the ship's packets for this batch, and replays the changes that it completes.
internal fn Session.receive(edit self, edit volume: Volume, edit baseline: Baseline, packet: Packet)
    fails LinkError {
  spec end = packet.header.offset + packet.payload.size
  proved require is_tree(volume) and @is_at_rest()
  claim is_tree(volume) and @is_at_rest() and @goes_on_from(old self)
  claim identical(volume, old volume)
    or (@is_past(@batch, end) and not (old self).is_past(@batch, end))

  claim if old @stage is not :open { identical(self, old self) and identical(volume, old volume) }

  // A packet is taken whole, unless there's a gap before it.
  claim if succeeds and (old self).is_past(@batch, packet.header.offset) { @is_past(@batch, end) }
  claim every frames: Frames {
    if (old @changes).is_reading(frames) and packet.is_part_of(stream_of(frames)) {
      @changes.is_reading(frames)
    }
  }

  claim every voyage: Voyage {
    if (old self).is_replaying(old volume, old baseline, voyage)
        and packet.is_part_of(stream_of(voyage.frames())) {
      @is_replaying(volume, baseline, voyage)
    }
  }

  if @stage is :broken or packet.header.received > @answer().size { fail :malformed }
  if @stage is :finished { return }
  @changes.accept(packet.header.offset, packet.payload)
  spec accepted = @changes
  while @take_frame(edit volume, edit baseline) {
    // Each frame keeps the claims above, so the whole packet does.
    invariant is_tree(volume) and @stage is :open and @goes_on_from(old self)
    invariant every size: Int { @changes.has_received(size) == accepted.has_received(size) }
    invariant if accepted.is_drained() { @changes.is_drained() and identical(volume, old volume) }
    invariant every frames: Frames {
      if accepted.is_reading(frames) { @changes.is_reading(frames) }
    }

    invariant every voyage: Voyage {
      if (old self).is_replaying(old volume, old baseline, voyage)
          and packet.is_part_of(stream_of(voyage.frames())) {
        @is_replaying(volume, baseline, voyage)
      }
    }
  }
}

// Replays the next frame, if all of it has arrived. It returns whether to look for another.
fn Session.take_frame(edit self, edit volume: Volume, edit baseline: Baseline) -> Bool
    fails LinkError {
  proved require is_tree(volume) and @stage is :open
  claim is_tree(volume) and @goes_on_from(old self) and not fails :damaged
  claim if succeeds and result { @stage is :open } else { @is_at_rest() }
  claim if (old @changes).is_drained() {
    identical(self, old self) and identical(volume, old volume)
  }

  claim every size: Int {
    @changes.has_received(size) == (old @changes).has_received(size)
  }

  claim every frames: Frames {
    if (old @changes).is_reading(frames) { @changes.is_reading(frames) }
  }

  claim every voyage: Voyage {
    if (old self).is_replaying(old volume, old baseline, voyage) {
      @is_replaying(volume, baseline, voyage)
    }
  }

  frame = @changes.next_frame() else return false
  prove every voyage: Voyage {
    if (old self).is_replaying(volume, baseline, voyage) {
      @changes.is_reading(voyage.frames()) and is_next(voyage, @replay.offered.size, frame)
    }
  }

  if frame.is_empty() {
    @stage = :finished
    @kind = @kind.once_ended(@changes.position())
    @finish(edit volume, edit baseline)
    return false
  }

  change = change_in(frame, baseline) else {
    @stage = :broken  // Carrying on would pass over a change in silence.
    fail :malformed
  }

  prove every voyage: Voyage {
    if (old self).is_replaying(volume, baseline, voyage) {
      @replay.heads_for(volume, voyage.to, [change] + voyage.changes[@replay.offered.size + 1..])
    }
  } by {
    next = @replay.offered.size
    if change.loan() is some(loan) {
      on_course_with_loan(
        @replay,
        volume,
        voyage.to,
        voyage.changes[next],
        voyage.changes[next + 1..],
        loan,
      )
    }
  }

  @kind = BatchKind.of(change)
  @effects.push(Effect.of(change))
  @replay.offer(edit volume, change)
  true
}

fn Session.finish(edit self, edit volume: Volume, edit baseline: Baseline) {
  proved require is_tree(volume) and @is_finished()
  claim is_tree(volume)
  claim every target: Volume {
    if (old @replay).heads_for(old volume, target, []) {
      are_alike(volume, target) and @reports == old @reports + [0]
    }
  }

  var replay = replace(edit @replay, Replay.new()), sent = Map<Id, Size>()
  var effects = @effects.take()
  for held in replay.finish(edit volume) {
    report = if effects[held.number].take()?.sent_in == :questions {
      write_refusal(held)
    } else {
      write_report(volume, held, edit sent, edit baseline)
    }

    put_frame(edit @reports, report)
  }

  put_frame(edit @reports, [])
  baseline.add_batch(effects, (_, id) => replay.written.get(id))

  // The ship sends no other batch until it has all of this, so the baseline can move on at once.
  if @kind is :fetch {
    put_frame(edit @update, write_update(baseline, volume))
    baseline = Baseline.of(volume)
  }
}
