import ./helpers { buy, sell }

const sugar = 0
const coffee = 1

// Its crates cost 10, 9, 8 and so on down to 1.
fn sloping(stock: Amount) -> Stall { Stall { stock, room: 10, cheapest: 1, dearest: 10 } }

fn flat(stock: Amount) -> Stall { Stall { stock, room: 10, cheapest: 2, dearest: 2 } }

// Has one boat trade alone, and returns its hold.
fn alone(take stalls: List<Stall>, hold: Hold, trades: List<Trade>) -> Hold {
  var holds = [hold]
  _ = trade(edit stalls, edit holds, [Trader { boat: 0, trades }])
  holds[0]
}

test "a port quotes the next crate each way, if there is one" {
  expect sloping(4).quote() == Quote { stock: 4, buy_at: 7, sell_at: 6 }
  expect sloping(0).quote() == Quote { stock: 0, buy_at: none, sell_at: 10 }
  expect sloping(10).quote() == Quote { stock: 10, buy_at: 1, sell_at: none }
  expect Stall {}.quote() == Quote { stock: 0, buy_at: none, sell_at: none }
  expect Stall { stock: 1, room: 1, cheapest: 3, dearest: 8 }.quote().buy_at == 8
}

test "a town stays between an empty warehouse and a full one" {
  var stall = sloping(4)
  for (change, stock) in [(2, 6), (9, 10), (-11, 0)] {
    stall.restock(change)
    expect stall.stock == stock
  }
}

test "buying stops at the order's size, its limit, the purse, the hold or the stock" {
  roomy = Hold.new(99, 100, 1)
  expect alone([sloping(10)], roomy, [buy(2, sugar, 99)]) == Hold { ..roomy, coins: 97, cargo: [2] }
  expect alone([sloping(10)], roomy, [buy(99, sugar, 3)]) == Hold { ..roomy, coins: 94, cargo: [3] }
  expect alone([sloping(10)], Hold.new(99, 10, 1), [buy(99, sugar, 99)]).cargo == [4]
  expect alone([sloping(10)], Hold.new(5, 100, 1), [buy(99, sugar, 99)]).cargo == [5]
  expect alone([sloping(6)], roomy, [buy(99, sugar, 99)]).cargo == [6]
}

test "selling stops at the limit, the cargo or a full warehouse" {
  laden = Hold { capacity: 5, coins: 0, cargo: [5] }
  expect alone([sloping(0)], laden, [sell(99, sugar, 9)]) == Hold { ..laden, coins: 19, cargo: [3] }
  expect alone([sloping(0)], laden, [sell(99, sugar, 0)]) == Hold { ..laden, coins: 40, cargo: [0] }
  expect alone([sloping(8)], laden, [sell(99, sugar, 0)]) == Hold { ..laden, coins: 3, cargo: [3] }
}

test "a sale makes room and money for a purchase, even one that's written first" {
  laden = Hold { capacity: 3, coins: 0, cargo: [3, 0] }
  expect alone([flat(0), flat(9)], laden, [buy(9, coffee, 2), sell(9, sugar, 2)]).cargo == [0, 3]
}

test "the trade that's written first gets the room in the hold" {
  trades: List<Trade> = [buy(2, coffee, 2), buy(9, sugar, 2)]
  expect alone([flat(9), flat(9)], Hold.new(3, 99, 2), trades).cargo == [1, 2]
}

test "scarce cargo is shared evenly, and the odd crate goes to the first at the quay" {
  var stalls = [flat(8)], holds = List.filled(4, Hold.new(99, 99, 1))
  _ = trade(edit stalls, edit holds, [
    Trader { boat: 2, trades: [buy(99, sugar, 2)] },
    Trader { boat: 0, trades: [buy(99, sugar, 2)] },
    Trader { boat: 1, trades: [buy(1, sugar, 2)] },
  ])

  expect holds.map(hold => hold.cargo[0]) == [3, 1, 4, 0] and stalls[0].stock == 0
}

test "buying a port's stock and selling it back earns nothing" (stall: Stall, crates: u8) {
  before = Hold.new(255, max_amount, 1)
  var stalls = [stall], holds = [before]
  for order in [buy(crates, sugar, max_amount), sell(crates, sugar, 0)] {
    _ = trade(edit stalls, edit holds, [Trader { boat: 0, trades: [order] }])
  }

  expect holds[0] == before and stalls[0] == stall
}

// Has one boat trade alone, and returns the crates, coins and reason of each trade.
fn told(take stalls: List<Stall>, hold: Hold, trades: List<Trade>) -> List<(Size, Size, Reason?)> {
  var holds = [hold]
  outcomes = trade(edit stalls, edit holds, [Trader { boat: 0, trades }])
  expect outcomes[0].map(outcome => outcome.ordered) == trades
  outcomes[0].map(outcome => (outcome.crates, outcome.coins, outcome.stopped))
}

test "a trade that does all its crates gives no reason, even if it could do no more" {
  expect told([sloping(10)], Hold.new(2, 3, 1), [buy(2, sugar, 2)]) == [(2, 3, none)]
  expect told([Stall {}], Hold.new(2, 3, 1), [buy(0, sugar, 2)]) == [(0, 0, none)]
}

// In each, the later reasons hold too, as far as they can.
test "a purchase that falls short gives the first reason that holds" {
  expect told([Stall {}], Hold.new(0, 0, 1), [buy(9, sugar, 0)]) == [(0, 0, :not_dealt_in)]
  expect told([flat(2)], Hold.new(2, 4, 1), [buy(9, sugar, 2)]) == [(2, 4, :hold_full)]
  expect told([flat(2)], Hold.new(3, 4, 1), [buy(9, sugar, 2)]) == [(2, 4, :sold_out)]
  expect told([sloping(10)], Hold.new(3, 3, 1), [buy(9, sugar, 2)]) == [(2, 3, :too_dear(3))]
  expect told([sloping(10)], Hold.new(3, 5, 1), [buy(9, sugar, 3)]) == [(2, 3, :too_few_coins(3))]
}

test "a sale that falls short gives the first reason that holds" {
  laden = Hold { capacity: 2, coins: 0, cargo: [2] }
  expect told([Stall {}], Hold.new(2, 0, 1), [sell(9, sugar, 0)]) == [(0, 0, :not_dealt_in)]
  expect told([sloping(8)], laden, [sell(9, sugar, 1)]) == [(2, 3, :none_aboard)]
  expect told([sloping(9)], laden, [sell(9, sugar, 1)]) == [(1, 1, :warehouse_full)]
  expect told([sloping(0)], laden, [sell(9, sugar, 10)]) == [(1, 10, :too_cheap(9))]
}

test "a trade of all gives a reason, even after a million crates" {
  var stalls = [Stall { stock: max_amount, room: max_amount }], holds = [Hold.new(max_amount, 0, 1)]
  for (order, reason) in [
    (buy(max_amount, sugar, 0), Reason.hold_full),
    (sell(max_amount, sugar, 0), Reason.none_aboard),
  ] {
    expect trade(edit stalls, edit holds, [Trader { boat: 0, trades: [order] }])
      == [[Outcome { ordered: order, crates: max_amount, stopped: reason }]]
  }
}

test "a reason is the one that holds when everyone has finished" {
  // The purchase is first held up by a full hold, and then by the price that the rival leaves.
  var stalls = [flat(0), sloping(10)]
  var holds = [Hold { capacity: 1, coins: 9, cargo: [1, 0] }, Hold.new(9, 99, 2)]
  outcomes = trade(edit stalls, edit holds, [
    Trader { boat: 0, trades: [buy(1, coffee, 1), sell(1, sugar, 2)] },
    Trader { boat: 1, trades: [buy(4, coffee, 9)] },
  ])

  expect outcomes[0].map(outcome => outcome.stopped) == [:too_dear(5), none]
}
