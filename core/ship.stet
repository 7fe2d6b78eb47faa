// The ship's end: a copy of the shore's volume, and a log of what has been done to it.

import ./log { Backlog, Log }
import ./operation { Operation, perform, resolve }
import ./volume { PathError, Stamp, Volume }

// It can't be copied, since two copies would issue the same stamps for different things.
pub unique type Ship {
  number: Size,
  pub readonly volume: Volume,
  serial: Size = 0,
  log: Log = Log.empty(),
}

internal fn Ship.launched(number: Size, take volume: Volume) -> Ship { Ship { number, volume } }

// Makes a change at sea, and logs it. If it fails, nothing has changed.
pub fn Ship.apply(edit self, operation: Operation) fails PathError {
  stamp = Stamp { issuer: @number, serial: @serial + 1 }
  step = resolve(@volume, operation, stamp) else return
  @serial += 1
  @log.record(@volume, step)
  perform(edit @volume, step, stamp)
}

// Returns what's left in the log after trimming.
pub fn Ship.backlog(self) -> Backlog { @log.backlog() }
