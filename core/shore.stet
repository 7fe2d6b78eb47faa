// The shore's end: the volume that everyone shares.

import ./operation { Operation, perform, resolve }
import ./ship { Ship }
import ./volume { PathError, Stamp, Volume }

// It can't be copied, since two copies would issue the same stamps for different things.
pub unique type Shore {
  pub readonly name: Text,
  pub readonly volume: Volume,
  serial: Size = 0,
  ships: Size = 0,
}

// Makes an empty volume. Give each volume a name of its own.
pub fn Shore.new(name: Str) -> Shore { Shore { name, volume: Volume.empty() } }

// Makes a change ashore. If it fails, nothing has changed.
pub fn Shore.apply(edit self, operation: Operation) fails PathError {
  stamp = Stamp { issuer: 0, serial: @serial + 1 }
  step = resolve(@volume, operation, stamp) else return
  @serial += 1
  perform(edit @volume, step, stamp)
}

// Returns a new ship, with its own copy of the volume. Files share their bytes until they're
// edited.
pub fn Shore.launch(edit self) -> Ship {
  @ships += 1
  Ship.launched(@ships, @volume)
}
