// What a ship and the shore both know of the shore's tree. Each end keeps a copy, so a catch-up
// only has to send how the tree differs from it.
//
// It's apart from the ship's volume, which also shows what was held or is unsent, and lacks what
// was put off. A refresh leaves it alone, since the shore doesn't hear of one.

import ./states { States }
import ./volume { Volume }

internal type Baseline {
  // The tree at the ship's launch or its latest catch-up.
  internal readonly nodes: States,
}

internal fn Baseline.of(volume: Volume) -> Baseline { Baseline { nodes: volume.states() } }
