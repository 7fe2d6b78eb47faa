// Plans a batch that only borrows what's in the baseline.
//
// The shore doesn't hear of a refresh, so it may not have kept a file that one brought. Before the
// ship borrows such a file, it sends a batch of questions. Each is an edit that changes nothing. If
// the shore still has that version, it goes in, and so adds the file to the baseline at both ends.

import ./baseline { Baseline }
import ./change { Change, Seen }
import ./cheapest { Offer, Offers, loan_cost }
import ./diff { is_diff }
import ./log { Log }
import ./origins { Lenders }
import ./patch { Loan, Patch }
import ./plan { Note, Planned, plan }
import ./tree { is_tree }
import ./unsettled { Unsettled }
import ./volume { Id, Stamp, Volume }

// More than a batch with one question takes, both ways, apart from the file's name.
const question_cost = 128

// A batch's changes, or the questions that have to go before them.
internal data Draft { planned: List<Planned>, only_asks: Bool }

// `refreshed` is the ship's last stamp before a refresh whose files are worth asking about.
internal fn draft(
  log: Log,
  volume: Volume,
  unsettled: Unsettled,
  baseline: Baseline,
  lenders: Lenders,
  refreshed: Stamp?,
) -> Draft {
  proved require log.tracks(volume) and is_tree(log.base) and is_tree(volume)

  var offers = Offers()
  for id, sources in lenders {
    var found = sources.files.filter_map(file => Offer { loan: try baseline.loan(file) })
    if sources.may_ask and refreshed is some(stamp) {
      found.append(
        sources.files.filter_map(file => offer_of_refresh(log, volume, baseline, file, stamp))
      )
    }

    offers[id] = found
  }

  planned = plan(log, volume, unsettled, offers)
  var unknown = Set<Id>()
  for it in planned {
    if it.change.loan() is some(loan) and baseline.loan(loan.file) != loan {
      unknown.add(loan.file)
    }
  }

  if unknown.is_empty() { return Draft { planned, only_asks: false } }
  Draft { planned: unknown.map(file => question(log, volume, file)), only_asks: true }
}

// Returns an offer of a file as the refresh brought it, if the baseline lacks that version.
fn offer_of_refresh(
  log: Log,
  volume: Volume,
  baseline: Baseline,
  file: Id,
  refreshed: Stamp,
) -> Offer? {
  state = try log.state_before(volume, file)
  is_ours_since =
    state.version.issuer == refreshed.issuer and state.version.serial > refreshed.serial
  if is_ours_since or baseline.nodes.get(file)?.version == state.version { return none }
  Offer {
    loan: Loan { file, contents: try state.contents },
    cost: loan_cost + question_cost + state.place.name.size,
  }
}

fn question(log: Log, volume: Volume, id: Id) -> Planned {
  state = log.state_before(volume, id) else panic("it was offered")
  file = state.contents else panic("only files are offered")
  unchanged = Patch { kept: file.size, size: file.size, pieces: [] }
  Planned {
    change: :rewrite(
      Seen { id, place: state.place, version: state.version },
      none,
      none,
      state.version,
      unchanged,
    ),
    note: Note { id, attempt: :edit_file, path: state.place.name, ours: file },
  }
}
