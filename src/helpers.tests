// What the tests of several modules use to make their inputs, and to see why one is refused.

import ./lines { Mistake, Problem }
import ./market { Amount, Trade }

// An order file, with `body` between its heading and its `end`.
pub fn order_file(game: Str, turn: Int, player: Str, body: Str = "") -> List<u8> {
  concat(["game {game}\nturn {turn}\nplayer {player}\n{body}\nend"])
}

// The arguments go in the order of an order file's `buy 5 sugar at 9`.
pub fn buy(crates: Amount, good: Size, limit: Amount) -> Trade {
  Trade { side: :buy, good, crates, limit }
}

pub fn sell(crates: Amount, good: Size, limit: Amount) -> Trade {
  Trade { side: :sell, good, crates, limit }
}

// The line and the problem for which `reader` refuses a file, or none if it doesn't.
pub fn mistake_in<T>(file: [u8], reader: fn([u8]) -> T fails Mistake) -> (Int, Problem)? {
  _ = reader(file) catch mistake { return (mistake.line, mistake.problem) }
  none
}
