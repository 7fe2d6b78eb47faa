// Does work on a bare volume and logs it, as a ship would, for the tests that need the log itself.

import ./log { Log }
import ./operation { Operation, perform, resolve }
import ./volume { Stamp, Volume }

// If it fails, nothing has changed.
pub fn apply_logged(edit volume: Volume, edit log: Log, operation: Operation, stamp: Stamp) {
  step = resolve(volume, operation, stamp) else return
  log.record(volume, step)
  perform(edit volume, step, stamp)
}

// Performs operations on a volume, and returns their log.
pub fn log_of(edit volume: Volume, issuer: Size, operations: [Operation]) -> Log {
  var log = Log.new(volume)
  for i, operation in operations {
    apply_logged(edit volume, edit log, operation, Stamp { issuer, serial: i + 1 })
  }

  log
}
