// All of a day's draws. They're made before anything is played, and without sight of any boat or
// stock, so what happens in one place can't shift the luck of another.

import random
import ./market { Swing }

pub data Luck {
  // Each boat's place in the draw for berths.
  lots: List<Size>,
  // For each port, how many crates of each good its town makes or uses.
  changes: List<List<Int>>,
}

// `swings` has each port's for each good.
pub fn draw(seed: Int, day: Size, boats: Size, swings: [List<Swing>]) -> Luck {
  claim result.lots.size == boats and result.changes.size == swings.size
  claim every port, changes in result.changes {
    changes.size == swings[port].size
      and every good, swing in swings[port] { swing.least <= changes[good] <= swing.most }
  }

  var rng = random.stream(seed, day)
  var lots: List<Size> = List.filled_by(boats, boat => boat)
  rng.shuffle(edit lots)

  var changes = List<List<Int>>()
  for at_port in swings {
    var drawn = List<Int>()
    for swing in at_port { drawn.push(rng.between(swing.least, swing.most)) }
    changes.push(drawn)
  }

  Luck { lots, changes }
}
