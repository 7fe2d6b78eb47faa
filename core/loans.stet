// Plans a batch that only borrows what's in the baseline.
//
// The shore doesn't hear of a refresh, so it may not have kept a file that one brought. Before the
// ship borrows such a file, it sends a batch of questions, which kinds.stet describes.

import ./baseline { Baseline }
import ./change { Change, Seen }
import ./contents { equal_is_alike }
import ./diff { is_diff, is_faithful }
import ./kinds { BatchKind, question_about }
import ./log { Log }
import ./offers { Offer, Offers, loan_cost }
import ./origins { Lineages }
import ./patch { Loan }
import ./plan { Note, Planned, plan }
import ./tree { is_tree }
import ./unsettled { Unsettled }
import ./volume { Id, Stamp, Version, Volume }

// More than a batch with one question takes, both ways, apart from the file's name.
const question_cost = 128

// What to send next for a sealed log: its replay, or the questions that have to go before that.
internal data BatchPlan { kind: BatchKind, planned: List<Planned> }

// Whether the changes are the difference between two trees, or else questions that change nothing.
internal spec fn BatchPlan.leads(self, from: Volume, to: Volume) -> Bool {
  changes = @planned.map(it => it.change)
  match @kind {
    :replay => is_diff(from, to, changes)
    :questions => is_diff(from, from, changes) and not @planned.is_empty()
    :fetch => false
  }
}

// `refreshed` is the ship's last stamp before its latest refresh, if that still matters.
internal fn plan_batch(
  log: Log,
  volume: Volume,
  unsettled: Unsettled,
  baseline: Baseline,
  lineages: Lineages,
  refreshed: Stamp?,
  may_ask: Bool,
) -> BatchPlan {
  proved require log.tracks(volume) and is_tree(log.base) and is_tree(volume)
  claim result.leads(log.base, volume)
  claim every it in result.planned { baseline.backs(it.change) }

  var offers = Offers()
  for id, lineage in lineages {
    var found = lineage.files.filter_map(file => Offer { loan: try baseline.loan(file) })
    if may_ask and lineage.may_ask {
      for file in lineage.files {
        state = log.state_before(volume, file) else continue
        contents = state.contents else continue
        if is_worth_asking(baseline, unsettled, refreshed, file, state.version) {
          cost = loan_cost + question_cost + state.place.name.size
          found.push(Offer { loan: Loan { file, contents }, cost })
        }
      }
    }

    offers[id] = found
  }

  planned = plan(log, volume, unsettled, offers)
  unknown = unknown_files(planned, baseline)
  if unknown.is_empty() { return BatchPlan { kind: :replay, planned } }
  BatchPlan { kind: :questions, planned: questions(log, volume, unknown) }
}

// Returns the files that are borrowed with bytes that the baseline lacks.
fn unknown_files(planned: [Planned], baseline: Baseline) -> Set<Id> {
  claim if result.is_empty() {
    every it in planned { baseline.backs(it.change) }
  }

  var unknown = Set<Id>()
  for it in planned {
    loan = it.change.loan() else continue
    if baseline.loan(loan.file) is some(known) and known.contents == loan.contents {
      proof equal_is_alike(known.contents, loan.contents)
    } else {
      unknown.add(loan.file)
    }
  }

  unknown
}

// Whether the shore may have a version of a file, though the baseline doesn't.
fn is_worth_asking(
  baseline: Baseline,
  unsettled: Unsettled,
  refreshed: Stamp?,
  file: Id,
  version: Version,
) -> Bool {
  known = baseline.nodes.get(file)?.version
  if known == version { return false }

  // The baseline drops a file whose move was held, if another of the ship's then takes its name.
  if known is none and unsettled.moves.has(file) { return true }
  refreshed is some(last) and (version.issuer != last.issuer or version.serial <= last.serial)
}

fn questions(log: Log, volume: Volume, files: Set<Id>) -> List<Planned> {
  proved require log.tracks(volume) and is_tree(log.base)
  claim is_diff(log.base, log.base, result.map(it => it.change))
  claim result.is_empty() == files.is_empty() and every it in result { it.change.loan() is none }

  var planned = List<Planned>()
  for id in files {
    invariant every i, it in planned {
      changes_nothing(log.base, it.change)
        and not _rest.has(it.change.id())
        and every j in 0..i { planned[j].change.id() != it.change.id() }
    }

    planned.push(question(log, volume, id))
  }

  planned
}

spec fn changes_nothing(base: Volume, change: Change) -> Bool {
  change.goes_first() and change.loan() is none and is_faithful(base, base, change)
}

fn question(log: Log, volume: Volume, id: Id) -> Planned {
  proved require log.tracks(volume) and is_tree(log.base)
  claim changes_nothing(log.base, result.change) and result.change.id() == id

  state = log.state_before(volume, id) else panic("it was offered")
  file = state.contents else panic("only files are offered")
  Planned {
    change: question_about(Seen.of(id, state), file.size),
    note: Note { id, attempt: :edit_file, path: state.place.name, ours: file },
  }
}
