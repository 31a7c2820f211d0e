// Decides which of a turn's files count, from what they say and never from when they came.

import ./chart { Chart }
import ./lines { Mistake }
import ./orders { Orders, read_orders }

// What became of a file. Each case but `refused` holds the player whose file it is.
pub type Verdict =
  | accepted(Size)
  // The player has a file with a higher revision.
  | replaced(Size)
  // The player has different orders with the same revision, so counts as missing.
  | conflicting(Size)
  | refused(Mistake)

// What became of a player's orders for a turn. A number is a revision, and a file that was refused
// counts as never handed in.
pub type Receipt =
  | accepted(Int)
  // Different orders shared the player's highest revision, so none were taken.
  | set_aside(Int)
  | no_file

// The one outcome of a player's files. The orders that are taken, the receipt and the verdict on
// each file all follow from it, so they can't disagree.
pub type Ruling =
  | accepted(Orders)
  // Different orders shared this revision, which was the player's highest.
  | set_aside(Int)
  | no_file

pub fn Ruling.receipt(self) -> Receipt {
  claim result.tells_of(@orders())

  match self {
    :accepted(orders) => :accepted(orders.revision)
    :set_aside(revision) => :set_aside(revision)
    :no_file => :no_file
  }
}

// `orders` are from one of the files that were ruled on.
fn Ruling.verdict_on(self, orders: Orders) -> Verdict {
  match self {
    :accepted(taken) if taken == orders => :accepted(orders.player)
    :set_aside(revision) if revision == orders.revision => :conflicting(orders.player)
    else => :replaced(orders.player)
  }
}

// Returns a ruling for each player.
pub fn settle(files: [List<u8>], chart: Chart, turn: Size) -> List<Ruling> {
  claim result.size == chart.players.size
  claim readable(files, chart, turn) returns _
  claim every player, ruling in result { ruling.suits(player, readable(files, chart, turn)) }
  claim every ruling in result {
    if ruling is :accepted(orders) { orders.is_on_chart(chart) }
  }

  handed_in = readable(files, chart, turn)
  List.filled_by(chart.players.size, player => rule_on(handed_in, player))
}

fn rule_on(handed_in: [Orders], player: Size) -> Ruling {
  claim result.suits(player, handed_in)
  claim every orders in handed_in {
    if orders.player == player and is_last_word(orders, handed_in) { result.orders() == orders }
  }

  theirs = handed_in.filter(orders => orders.player == player)
  latest = theirs.max_by(orders => orders.revision) else return :no_file
  is_tied = theirs.any(other => other.revision == latest.revision and other != latest)
  if is_tied { :set_aside(latest.revision) } else { :accepted(latest) }
}

// Returns a verdict for each file.
pub fn judge(files: [List<u8>], chart: Chart, turn: Size) -> List<Verdict> {
  claim are_fair(result, files, chart, turn)

  // What's accepted is just what's obeyed.
  claim if settle(files, chart, turn) returns obeyed {
    every player, ruling in obeyed {
      are_accepted(ruling.orders(), player, result, files, chart, turn)
    }
  }

  rulings = settle(files, chart, turn)
  files.map(file => judge_one(file, rulings, chart, turn))
}

fn judge_one(file: [u8], rulings: [Ruling], chart: Chart, turn: Size) -> Verdict {
  claim orders_in(file, chart, turn) returns _
  claim if orders_in(file, chart, turn) is some(orders) {
    orders.player < rulings.size and result == rulings[orders.player].verdict_on(orders)
  } else {
    result is :refused(_)
  }

  orders = read_orders(file, chart, turn) catch mistake { return :refused(mistake) }
  rulings[orders.player].verdict_on(orders)
}

fn readable(files: [List<u8>], chart: Chart, turn: Size) -> List<Orders> {
  claim every orders in result {
    any file in files { orders_in(file, chart, turn) == orders }
  }

  claim every file in files {
    if orders_in(file, chart, turn) is some(orders) { result.has(orders) }
  }

  files.filter_map(file => orders_in(file, chart, turn))
}

// `judge` is what tells the caller why a file was left out.
fn orders_in(file: [u8], chart: Chart, turn: Size) -> Orders? {
  read_orders(file, chart, turn) catch _ { none }
}

// The orders that are taken, or none if the player counts as missing.
pub spec fn Ruling.orders(self) -> Orders? {
  if self is :accepted(orders) { orders } else { none }
}

spec fn Ruling.suits(self, player: Int, handed_in: [Orders]) -> Bool {
  @receipt().suits(player, handed_in)
    and if self is :accepted(orders) { orders.player == player and is_last_word(orders, handed_in) }
}

// A file is refused only if it can't be read. Otherwise its verdict depends on nothing but the
// readable files of the same player.
pub spec fn are_fair(verdicts: [Verdict], files: [List<u8>], chart: Chart, turn: Size) -> Bool {
  verdicts.size == files.size
    and readable(files, chart, turn) returns _
    and every i, verdict in verdicts {
      orders_in(files[i], chart, turn) returns _
        and if orders_in(files[i], chart, turn) is some(orders) {
          verdict.suits(orders, readable(files, chart, turn))
        } else {
          verdict is :refused(_)
        }
    }
}

spec fn Verdict.suits(self, orders: Orders, handed_in: [Orders]) -> Bool {
  is_outdone = any other in handed_in {
    other.player == orders.player and other.revision > orders.revision
  }

  is_tied = any other in handed_in {
    other.player == orders.player and other.revision == orders.revision and other != orders
  }

  match self {
    :accepted(player) => player == orders.player and not is_outdone and not is_tied
    :replaced(player) => player == orders.player and is_outdone
    :conflicting(player) => player == orders.player and not is_outdone and is_tied
    :refused(_) => false
  }
}

// Whether `orders` are what each file that's accepted for a player says, or none if there's no such
// file.
pub spec fn are_accepted(
  orders: Orders?,
  player: Int,
  verdicts: [Verdict],
  files: [List<u8>],
  chart: Chart,
  turn: Size,
) -> Bool {
  verdicts.size == files.size
    and (orders is not none)
      == (any verdict in verdicts { verdict is :accepted(whose) and whose == player })
    and every i, verdict in verdicts {
      if verdict is :accepted(whose) and whose == player {
        orders_in(files[i], chart, turn) returns _ and orders_in(files[i], chart, turn) == orders
      }
    }
}

// Each player's receipt is true of their own readable files, whatever else was handed in.
pub spec fn are_receipts_for(
  receipts: [Receipt],
  files: [List<u8>],
  chart: Chart,
  turn: Size,
) -> Bool {
  receipts.size == chart.players.size
    and readable(files, chart, turn) returns _
    and every player, receipt in receipts { receipt.suits(player, readable(files, chart, turn)) }
}

spec fn Receipt.suits(self, player: Int, handed_in: [Orders]) -> Bool {
  match self {
    :accepted(revision) => any orders in handed_in {
      orders.player == player and orders.revision == revision and is_last_word(orders, handed_in)
    }
    :set_aside(revision) => any orders in handed_in {
      orders.player == player
        and orders.revision == revision
        and Verdict.conflicting(orders.player).suits(orders, handed_in)
    }
    :no_file => every orders in handed_in { orders.player != player }
  }
}

// Whether it names a revision as accepted just if `taken` are that revision's orders.
pub spec fn Receipt.tells_of(self, taken: Orders?) -> Bool {
  if self is :accepted(revision) { taken?.revision == revision } else { taken is none }
}

// Whether these orders were handed in, and all of their player's others have lower revisions.
spec fn is_last_word(orders: Orders, handed_in: [Orders]) -> Bool {
  handed_in.has(orders) and every other in handed_in {
    other.player != orders.player or other == orders or other.revision < orders.revision
  }
}

pub spec fn are_same_files(a: [List<u8>], b: [List<u8>]) -> Bool {
  (every file in a { b.has(file) }) and every file in b { a.has(file) }
}

// The same orders count, and the same receipts are given, however the files are shuffled or
// repeated.
pub proof fn arrival_is_ignored(a: [List<u8>], b: [List<u8>], chart: Chart, turn: Size) {
  require are_same_files(a, b)
  claim if settle(a, chart, turn) returns from_a {
    if settle(b, chart, turn) returns from_b { from_a == from_b }
  }

  if readable(a, chart, turn) returns in_a {
    if readable(b, chart, turn) returns in_b {
      prove every player in 0..chart.players.size {
        rule_on(in_a, player) == rule_on(in_b, player)
      } by {
        ruling_ignores_order(in_a, in_b, player)
      }
    }
  }
}

proof fn ruling_ignores_order(a: List<Orders>, b: List<Orders>, player: Size) {
  require every orders in a { b.has(orders) }
  require every orders in b { a.has(orders) }
  claim rule_on(a, player) == rule_on(b, player)
}
