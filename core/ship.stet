// The ship's end: a copy of the shore's volume, and a log of what has been done to it.

import ./baseline { Baseline }
import ./batch { Batch }
import ./conflict { Conflict }
import ./diff { are_alike }
import ./fetch { Fetch, brings_part_of, is_given_by }
import ./kinds { fetch_stream }
import ./loans { BatchPlan, plan_batch }
import ./log { Backlog, Log }
import ./merge { merge }
import ./operation { Operation, Step, has_copy, perform, resolve, stamps_edits }
import ./origins { Lineages, Origins }
import ./overtaken { Overtaken }
import ./packet { Header, LinkError, PacketSize, is_intact, read_packet, write_packet }
import ./shore { Shore }
import ./tree { is_tree }
import ./unsettled { Unsettled }
import ./volume { Id, PathError, Stamp, Volume }

const default_packet_size = 64 * 1024

// How far a catch-up has got.
type CatchUpStage =
  | idle
  | asked      // The log is still to be sealed.
  | replaying  // The batch has the last of what has to go first.
  | fetching(Fetch)

// A sealed log that's waiting for the shore's answers, with the volume as it then was.
internal data Sealed { log: Log, volume: Volume, lineages: Lineages }

// It can't be copied, since two copies would issue the same stamps for different things.
pub unique type Ship {
  // The name of the shore's volume.
  internal readonly home: Text,
  internal readonly number: Size,
  pub readonly volume: Volume,
  serial: Size = 0,
  internal readonly log: Log,
  // The replay that's under way. That or a fetch is the last of the `batches` that have begun.
  internal readonly batch: Batch? = none,
  internal readonly batches: Size = 0,
  internal readonly sealed: Sealed? = none,
  conflicts: List<Conflict> = [],
  unsettled: Unsettled = Unsettled.new(),
  origins: Origins = Origins.new(),
  overtaken: Overtaken = Overtaken.new(),
  // The ship's last stamp before its latest refresh, unless it has caught up since.
  refreshed: Stamp? = none,
  stage: CatchUpStage = :idle,
  internal readonly baseline: Baseline,
  put_off_paths: List<Text> = [],
}
  claim is_tree(@volume) and is_tree(@log.base)
  claim @log.tracks(@volume)
  claim every method { @serial >= old @serial and @number == old @number }
  claim if @batch is some(batch) { batch.voyage.is_exact() and not batch.is_finished() }
  claim (@batch is none and @sealed is none) or @stage is not :fetching(_)
  claim if @sealed is some(it) {
    is_tree(it.volume) and is_tree(it.log.base) and it.log.tracks(it.volume)
  }
  // A batch's number is never used for other changes, or again once the batch has ended.
  claim every method {
    @batches > old @batches
      or (@batches == old @batches and (@batch is none or @batch?.stream == (old @batch)?.stream))
  }

// Whether all that was logged has been sealed into a batch, or else had canceled out.
spec fn Ship.has_sealed(self, earlier: Ship) -> Bool {
  @volume.only_differs_in_versions(earlier.volume)
    and identical(@log.base, @volume)
    and @has_started(earlier, earlier.log.base, @volume)
}

// Whether a new batch leads from one tree to another, and only borrows from the baseline. Or else
// it changes nothing, and that work is still waiting.
spec fn Ship.has_started(self, earlier: Ship, from: Volume, to: Volume) -> Bool {
  batch = @batch else return @sealed is none and are_alike(from, to)
  @batches == earlier.batches + 1
    and earlier.baseline.backs_all(batch.voyage.changes)
    and identical(batch.voyage.from, from)
    and if @sealed is some(it) {
      identical(batch.voyage.to, from) and identical(it.log.base, from) and identical(it.volume, to)
    } else {
      identical(batch.voyage.to, to)
    }
}

// Whether the work that was waiting is now under way, and the present log has been left alone.
spec fn Ship.has_resumed(self, earlier: Ship) -> Bool {
  earlier.sealed is some(it)
    and @sealed is none
    and @has_started(earlier, it.log.base, it.volume)
    and identical(@volume, earlier.volume)
    and identical(@log, earlier.log)
}

// Whether the next packet seals the log. A catch-up that has sealed it once doesn't again.
internal spec fn Ship.is_about_to_seal(self) -> Bool {
  @batch is none and @sealed is none and @stage is :idle | :asked
}

// Whether the next packet starts on a sealed log, whose questions have been answered.
internal spec fn Ship.is_about_to_resume(self) -> Bool { @batch is none and @sealed is not none }

// Whether each node that showed unsent work has the same place and bytes, and the next replay will
// still expect the shore to have it as the ship saw it before that work.
spec fn Ship.keeps_work(self, earlier: Ship) -> Bool {
  every id: Id {
    earlier.volume.shows_alike(earlier.log.base, id)
      or (@volume.shows_alike(earlier.volume, id)
        and identical(@log.base.state(id), earlier.log.base.state(id)))
  }
}

spec fn Ship.is_fetching(self, update: List<u8>) -> Bool {
  @stage is :fetching(fetch) and fetch.is_reading(update)
}

// The bytes that crossed the link in each direction.
pub data Traffic { sent: Size, received: Size }

pub type RefreshError = unsent_changes | other_volume | catching_up

RefreshError is Shown {
  fn text(self) -> Text {
    match self {
      :unsent_changes => "the ship has changes that haven't been replayed"
      :other_volume => "the ship was launched from another volume"
      :catching_up => "the ship is catching up"
    }
  }
}

internal fn Ship.launched(home: Str, number: Size, take volume: Volume) -> Ship {
  proved require is_tree(volume)

  Ship { home, number, log: Log.new(volume), baseline: Baseline.of(volume), volume }
}

// Makes a change at sea, and logs it. If it fails, nothing has changed.
pub fn Ship.apply(edit self, operation: Operation) fails PathError {
  claim if fails { identical(self, old self) }
  claim identical(@log.base, old @log.base)

  // Every edit gives its file a version that this ship has never given out before.
  claim stamps_edits(old @volume, @volume, @number, (old @serial, @serial))

  // A copy has exactly its original's bytes, and changes no other file.
  claim if succeeds
      and operation is :copy(from, to)
      and (old @volume).find(from) returns original
      and (old @volume).locate(to) returns target {
    target is some(place) and has_copy(old @volume, @volume, original, place)
  }

  stamp = @next_stamp()
  resolved = resolve(@volume, operation, stamp)
  if operation is :rename(_, path)
      and resolved is some(Step { id, action: :move(place, some(target)) })
      and @overtaken.forbids(id, target, place) {
    fail PathError { path, problem: :changed_by_catch_up }
  }

  // A write counts even if it changes nothing, and so has no step.
  if operation.written_path() is some(path) {
    file = resolved?.id else @volume.find(path)
    @overtaken.record_write(file, is_during_fetch: @stage is :replaying | :fetching(_))
  }

  step = resolved else return
  @serial = stamp.serial
  @origins.record(@log, @volume, step)
  @log.record(@volume, step)
  perform(edit @volume, step, stamp)
}

// It also skips a forged id whose node has been removed, since the log still has that removal.
fn Ship.next_stamp(self) -> Stamp {
  claim result.issuer == @number and result.serial > @serial
  claim @volume.state(result) is none and not @log.entries.has(result)

  var stamp = @volume.next_stamp(@number, @serial)
  while @log.entries.has(stamp) { stamp = @volume.next_stamp(@number, stamp.serial) }
  stamp
}

// Returns what's left in the log after trimming. That leaves out a replay that's under way.
pub fn Ship.backlog(self) -> Backlog { @log.backlog() }

// Asks for a catch-up, unless one is under way. The next packets replay what's been logged, and
// then fetch the shore's tree, which the volume shows all at once at the end.
pub fn Ship.catch_up(edit self) {
  if @stage is :idle { @stage = :asked }
}

// Whether a catch-up has been asked for, and hasn't ended.
pub fn Ship.is_catching_up(self) -> Bool { @stage is not :idle }

// Returns what the latest catch-up to end put off, sorted. Each is the shore's path, or the ship's
// where the shore lacks it.
pub fn Ship.put_off(self) -> List<Text> { @put_off_paths }

// Returns the packet to send now, or none once everything has been replayed and any catch-up has
// ended. Neither it nor its reply has more than `limit` bytes. If no reply comes, just call this
// again.
//
// What's logged by the first call of a replay can't be trimmed against later operations, so wait
// until the link is up.
pub fn Ship.next_packet(edit self, limit: PacketSize = default_packet_size) -> List<u8>? {
  claim if (old self).is_about_to_seal() {
    @has_sealed(old self)
  } else if (old self).is_about_to_resume() {
    @has_resumed(old self)
  } else if old @batch is none and old @stage is :replaying {
    identical(@volume, old @volume) and identical(@log, old @log)
  } else {
    identical(self, old self)
  }

  claim @is_catching_up() == (old self).is_catching_up()
  claim if @stage is :fetching(_) and old @stage is not :fetching(_) {
    every update: List<u8> { @is_fetching(update) }
  }

  claim if @batch is some(batch) {
    result is some(bytes)
      and read_packet(@home, :ship, bytes) returns packet
      and packet.header.ship == @number
      and packet.header.batch == @batches
      and packet.is_part_of(batch.stream)
  } else {
    (result is none) == not @is_catching_up()
  }

  if @batch is none { @begin() }
  if @stage is :fetching(fetch) {
    asking = Header { ship: @number, batch: @batches, received: fetch.received(), offset: 0, limit }
    return write_packet(@home, :ship, asking, fetch_stream)
  }

  batch = try @batch
  header = Header {
    ship: @number,
    batch: @batches,
    received: batch.reports.received(),
    offset: batch.confirmed,
    limit,
  }

  write_packet(@home, :ship, header, batch.stream)
}

// Starts a replay or a fetch, if one is due. A catch-up only seals the log once, or a busy office
// would keep it from ever fetching.
fn Ship.begin(edit self) {
  proved require @batch is none

  if @sealed is not none {
    @resume()
  } else if @stage is :idle | :asked {
    @seal()
    if @stage is :asked { @stage = :replaying }
  }

  if @stage is :replaying and @batch is none {
    @stage = :fetching(Fetch.new())
    @batches += 1
  }
}

fn Ship.seal(edit self) {
  proved require @is_about_to_seal()
  claim @has_sealed(old self)

  @log.forget_canceled_edits(edit @volume)
  log = replace(edit @log, Log.new(@volume))
  lineages = @origins.seal(log, @volume, @baseline)
  first = plan_batch(log, @volume, @unsettled, @baseline, lineages, @refreshed, may_ask: true)
  if first.kind is :questions { @sealed = Sealed { log, volume: @volume, lineages } }
  @start(first, log.base, proof_only(@volume))
}

// Plans the sealed log once the shore has answered, with only what the baseline now has.
fn Ship.resume(edit self) {
  proved require @is_about_to_resume()
  claim @has_resumed(old self)

  sealed = @sealed.take() else panic("a log is waiting")
  second = plan_batch(
    sealed.log,
    sealed.volume,
    @unsettled,
    @baseline,
    sealed.lineages,
    @refreshed,
    may_ask: false,
  )
  if second.kind is not :replay or second.planned.is_empty() {
    panic("it has the same changes, and only the baseline's files were offered")
  }

  @start(second, sealed.log.base, proof_only(sealed.volume))
}

fn Ship.start(edit self, take next: BatchPlan, from: ProofOnly<Volume>, to: ProofOnly<Volume>) {
  proved require @batch is none and @stage is not :fetching(_)
  proved require is_tree(from) and is_tree(to) and next.leads(from, to)

  BatchPlan { kind, planned } = take next
  if planned.is_empty() { return }
  @unsettled.start_batch(planned)
  @batch = Batch.of(kind, planned, from, proof_only(if kind is :questions { from } else { to }))
  @batches += 1
}

// Takes a reply from the shore. It's safe to pass the same one again, or an old one.
pub fn Ship.receive(edit self, bytes: [u8]) fails LinkError {
  // A reply with a wrong checksum is refused as damaged, and a damaged reply changes nothing.
  claim if not is_intact(old @home, :shore, bytes) { fails :damaged }
  claim if fails :damaged { identical(self, old self) }

  // The ship only lets go of a batch when a reply says that the shore has all of it.
  claim if old @batch is some(sent) and @batch is none {
    read_packet(@home, :shore, bytes) returns last
      and last.header.ship == @number
      and last.header.batch == @batches
      and last.header.received == sent.stream.size
  }

  // No reply loses or undoes unsent work, and only the one that ends a catch-up shows any change.
  claim @keeps_work(old self) and identical(@sealed, old @sealed)
  claim @volume.only_differs_in_versions(old @volume)
    or (old @stage is :fetching(_) and @stage is :idle)
  claim if old @stage is :fetching(_) { identical(@conflicts, old @conflicts) }

  // However the parts of the shore's answer come, a ship with nothing in its log ends with just the
  // tree that the answer gives.
  claim if read_packet(old @home, :shore, bytes) returns part {
    every update: List<u8> {
      if (old self).is_fetching(update)
          and brings_part_of(part, update)
          and (old @log.entries).is_empty() {
        (@is_fetching(update) and identical(@baseline, old @baseline) and @log.entries.is_empty())
          or (@stage is :idle
            and is_given_by(@volume, update, old @baseline)
            and @put_off_paths.is_empty())
      }
    }
  }

  reply = read_packet(@home, :shore, bytes)
  if reply.header.ship != @number { fail :damaged }
  if reply.header.batch != @batches { return }
  if edit @stage is :fetching(fetch) {
    if fetch.receive(reply, @baseline) is some(theirs) { @bring_in(theirs) }
    return
  }

  edit batch = @batch else return
  batch.receive(reply, edit @conflicts, edit @unsettled, edit @baseline)
  if batch.is_finished() { @batch = none }
}

// Ends a catch-up, with the tree that it fetched.
fn Ship.bring_in(edit self, take theirs: Volume) fails LinkError {
  proved require is_tree(theirs)
  claim @keeps_work(old self) and not fails :damaged
  claim if fails { @volume.only_differs_in_versions(old @volume) } else { @stage is :idle }
  claim if (old @log.entries).is_empty() {
    succeeds and identical(@volume, old theirs) and @put_off_paths.is_empty()
  }

  baseline = Baseline.of(theirs)
  @log.forget_canceled_work(edit @volume)
  merged = merge(@volume, @log, theirs) else fail :malformed
  @origins.catch_up(@baseline, baseline, @volume, merged.behind)
  @overtaken.catch_up(@volume, merged.volume)
  @volume = merged.volume
  @log = merged.log
  @unsettled.keep_only(merged.behind)
  @put_off_paths = merged.put_off
  @baseline = baseline
  @refreshed = none
  @stage = :idle
}

// Replays everything, and runs any catch-up, against a shore that's in the same program.
pub fn Ship.replay(edit self, edit shore: Shore) -> Traffic fails LinkError {
  var traffic = Traffic { sent: 0, received: 0 }, last = List<u8>()
  while @next_packet() is some(packet) {
    // Nothing is lost here, so a packet that has to go twice would go forever.
    if packet == last { fail :malformed }
    reply = shore.receive(packet)
    @receive(reply)
    traffic.sent += packet.size
    traffic.received += reply.size
    last = packet
  }

  traffic
}

// Hands over the conflicts that have come back since the last call.
pub fn Ship.take_conflicts(edit self) -> List<Conflict> { @conflicts.take() }

// Replaces the ship's volume with a copy of the shore's, after a replay. The ship's side of each
// conflict is then only in its Conflict, from which it can be saved again.
pub fn Ship.refresh(edit self, shore: Shore) fails RefreshError {
  claim fails
    == (shore.name != @home
      or @is_catching_up()
      or @batch is not none
      or @sealed is not none
      or not @log.entries.is_empty())
  claim identical(@volume, if succeeds { shore.volume } else { old @volume })
  claim identical(@conflicts, old @conflicts)

  if shore.name != @home { fail :other_volume }
  if @is_catching_up() { fail :catching_up }
  if @batch is not none or @sealed is not none or not @log.entries.is_empty() {
    fail :unsent_changes
  }

  @volume = shore.volume
  @log = Log.new(@volume)
  @unsettled = Unsettled.new()
  @origins = Origins.new()
  @overtaken = Overtaken.new()
  @refreshed = Stamp { issuer: @number, serial: @serial }
}
