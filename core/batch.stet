// The ship's side of one replay, or of the questions before one. fetch.stet has the third kind.
//
// A batch is a log that has been sealed. It never changes again, since the ship can't know how much
// of it the shore has applied. What's done at sea in the meantime goes into a new log.

import ./baseline { Baseline, Effect }
import ./conflict { Ashore, Conflict, read_report }
import ./diff { Voyage }
import ./inbox { Frames, Inbox, put_frame, stream_of }
import ./kinds { BatchKind }
import ./packet { LinkError, Packet }
import ./plan { Note, Planned }
import ./unsettled { Unsettled }
import ./volume { Volume }
import ./wire { change_bytes, put_change }

type Stage = open | finished | broken

internal type Batch {
  kind: BatchKind,
  internal readonly stream: List<u8>,
  notes: List<Note>,
  // Each change's effect, or none once it has come back as a conflict.
  effects: List<Effect?>,
  // How much of the stream the shore is known to have.
  internal readonly confirmed: Size = 0,
  internal readonly reports: Inbox = Inbox.new(),
  // What the reports have carried so far, which later ones may refer to.
  theirs: List<Ashore> = [],
  stage: Stage = :open,
  internal readonly voyage: ProofOnly<Voyage>,
}
  claim @stream == stream_of(@voyage.frames())
  claim @stage is not :open or @reports.is_drained()

internal fn Batch.of(
  kind: BatchKind,
  take planned: List<Planned>,
  from: ProofOnly<Volume>,
  to: ProofOnly<Volume>,
) -> Batch {
  spec changes = (old planned).map(it => it.change)
  claim identical(result.voyage, Voyage { from, to, changes })

  voyage: ProofOnly<Voyage> = proof_only(Voyage { from, to, changes })
  effects: List<Effect?> = planned.map(it => Effect.of(it.change))
  var stream = List<u8>(), notes = List<Note>(), frame = List<u8>()
  for i, Planned { change, note } in take planned {
    invariant stream == stream_of(Frames { list: voyage.frames().list[..i] })

    frame.clear()
    put_change(edit frame, change)
    put_frame(edit stream, frame)
    notes.push(note)
  }

  put_frame(edit stream, [])
  Batch { kind, stream, notes, effects, voyage }
}

// Whether the shore has replayed it all, and every conflict has come back.
internal fn Batch.is_finished(self) -> Bool { @stage is :finished }

// Takes one of the shore's replies about this batch, and adds the conflicts that it completes.
internal fn Batch.receive(
  edit self,
  reply: Packet,
  edit conflicts: List<Conflict>,
  edit unsettled: Unsettled,
  edit baseline: Baseline,
) fails LinkError {
  claim if @is_finished() and not (old self).is_finished() { reply.header.received == @stream.size }

  if @stage is :broken or not @is_possible(reply) { fail :malformed }
  @confirmed = max(@confirmed, reply.header.received)
  @reports.accept(reply.header.offset, reply.payload)
  while @stage is :open and @reports.next_frame() is some(frame) {
    invariant if reply.payload.is_empty() {
      @stage == old @stage and identical(@reports, old @reports)
    }

    if frame.is_empty() {
      @stage = :finished
      baseline.add_batch(@effects, (number, _) => @notes[number].ours)
    } else {
      (number, conflict) = read_report(frame, @notes, edit @theirs, edit baseline) catch _ {
        @stage = :broken  // Carrying on would pass over a conflict in silence.
        fail :malformed
      }

      @effects[number] = none
      if @kind is :questions { continue }
      conflicts.push(conflict)
      unsettled.add(@notes[number])
    }
  }
}

// A shore that replies has some of the batch. It has reports to send exactly when it has all of it.
fn Batch.is_possible(self, reply: Packet) -> Bool {
  received = reply.header.received
  if reply.payload.is_empty() { 0 < received < @stream.size } else { received == @stream.size }
}
