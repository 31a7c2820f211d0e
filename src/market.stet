// A port's prices, and how its cargo is shared among the boats at its berths.

import bytes { Bytes }
import ./news { Quote }

// Bounds the numbers that files give, so that prices and purses stay far from overflow.
pub const max_amount = 1_000_000

pub type Amount = Int where 0 <= it <= max_amount
pub type Change = Int where -max_amount <= it <= max_amount

// A port's warehouse for one good. The price falls evenly from `dearest` for the first crate in it
// to `cheapest` for the last that fits. With no room, the port doesn't deal in that good.
pub data Stall {
  stock: Amount = 0,
  room: Amount = 0,
  cheapest: Amount = 0,
  dearest: Amount = 0,
  least_change: Change = 0,
  most_change: Change = 0,
} where stock <= room and cheapest <= dearest and least_change <= most_change

// A crate is priced by its place in the warehouse, whichever way it's going. So nobody can make
// money by buying a port's stock and selling it straight back.
fn Stall.price_of(self, crate: Int) -> Size {
  require 1 <= crate <= @room
  claim @cheapest <= result <= @dearest

  if crate == 1 { return @dearest }
  @dearest - (@dearest - @cheapest) * (crate - 1) / (@room - 1)
}

pub fn Stall.quote(self) -> Quote {
  claim result.stock == @stock
  claim (result.buy_at is none) == (@stock == 0) and (result.sell_at is none) == (@stock == @room)

  Quote {
    stock: @stock,
    buy_at: if @stock > 0 { @price_of(@stock) } else { none },
    sell_at: if @stock < @room { @price_of(@stock + 1) } else { none },
  }
}

// The range of a town's daily change in one good.
pub data Swing { least: Change, most: Change } where least <= most

pub fn Stall.swing(self) -> Swing { Swing { least: @least_change, most: @most_change } }

// Whether nothing but the stock differs.
pub spec fn Stall.has_terms_of(self, other: Stall) -> Bool {
  @room == other.room
    and @cheapest == other.cheapest
    and @dearest == other.dearest
    and @least_change == other.least_change
    and @most_change == other.most_change
}

// The town makes or uses some crates. It can't use what it lacks, or store more than fits.
pub fn Stall.restock(edit self, change: Int) { @stock = (@stock + change).clamp(0, @room) }

pub type Side = buy | sell

// An order for up to `crates` of a good. `limit` is the most to pay for each, or the least to take.
pub data Trade { side: Side, good: Size, crates: Amount, limit: Amount }

// What a boat carries. `cargo` has the crates of each good.
pub type Hold {
  pub readonly capacity: Amount,
  pub readonly coins: Size,
  pub readonly cargo: List<Size>,
}
  claim @cargo.sum() <= @capacity

pub Hold is Bytes

pub fn Hold.new(capacity: Amount, coins: Amount, goods: Size) -> Hold {
  Hold { capacity, coins, cargo: List.filled(goods, 0) }
}

pub spec fn Hold.crates_of(self, good: Int) -> Int { @cargo.get(good) else 0 }

spec fn Hold.can_deal(self, stall: Stall, trade: Trade) -> Bool {
  quote = stall.quote()
  match trade.side {
    :buy =>
      quote.buy_at is some(price) and price <= min(trade.limit, @coins) and @cargo.sum() < @capacity
    :sell => quote.sell_at is some(price) and price >= trade.limit and @crates_of(trade.good) > 0
  }
}

// Buys or sells one crate, and returns whether it could.
fn Hold.deal(edit self, edit stall: Stall, trade: Trade) -> Bool {
  require trade.good < @cargo.size
  spec quote = (old stall).quote()
  spec had = (old self).crates_of(trade.good)

  claim result == (old self).can_deal(old stall, trade)

  // A crate changes hands at the quoted price, and never beyond the player's limit.
  claim if result and trade.side is :buy {
    @crates_of(trade.good) == had + 1
      and quote.buy_at == old @coins - @coins
      and old @coins - @coins <= trade.limit
  }

  claim if result and trade.side is :sell {
    @crates_of(trade.good) == had - 1
      and quote.sell_at == @coins - old @coins
      and @coins - old @coins >= trade.limit
  }

  claim if not result { self == old self and stall == old stall }
  claim stall.has_terms_of(old stall)
  claim stall.stock + @crates_of(trade.good) == old stall.stock + had
  claim every good: Int {
    good == trade.good or @crates_of(good) == (old self).crates_of(good)
  }

  match trade.side {
    :buy => {
      price = stall.quote().buy_at else return false
      if price > trade.limit or price > @coins or @cargo.sum() == @capacity { return false }
      @coins -= price
      @cargo[trade.good] += 1
      stall.stock -= 1
    }
    :sell => {
      price = stall.quote().sell_at else return false
      if price < trade.limit or @cargo[trade.good] == 0 { return false }
      @coins += price
      @cargo[trade.good] -= 1
      stall.stock += 1
    }
  }

  true
}

// A boat at a berth, with what it has still to trade.
pub data Trader { boat: Size, trades: List<Trade> }

// The traders take turns, a crate at a time, until none can do any more. So scarce cargo is shared
// evenly, and so are the best prices. `holds` has every boat's hold, and `stalls` every good's.
pub fn trade(edit stalls: [Stall], edit holds: [Hold], take traders: List<Trader>) {
  // No crate is made or lost.
  claim every good in 0..stalls.size {
    stalls[good].stock + crates_aboard(holds, good)
      == (old stalls)[good].stock + crates_aboard(old holds, good)
  }

  claim every good in 0..stalls.size { stalls[good].has_terms_of((old stalls)[good]) }

  // A boat trades only as its own orders allow, and one that has no berth doesn't trade.
  claim if are_different_boats(old traders) {
    every trader in old traders {
      if trader.boat < holds.size {
        holds[trader.boat].has_kept_to(trader.trades, (old holds)[trader.boat])
      }
    }
  }

  claim every boat in 0..holds.size {
    (any trader in old traders { trader.boat == boat }) or holds[boat] == (old holds)[boat]
  }

  // Trading goes on until no more of any order can be done.
  claim if are_different_boats(old traders) {
    every trader in old traders {
      if trader.boat < holds.size {
        holds[trader.boat].has_finished(trader.trades, (old holds)[trader.boat], stalls)
      }
    }
  }

  spec ordered = traders
  var is_busy = true
  while is_busy {
    invariant are_part_way(traders, holds, ordered, old holds)
    invariant is_busy or every trader in traders {
      trader.boat < holds.size and not holds[trader.boat].can_deal_any(stalls, trader.trades)
    }

    is_busy = false
    for edit trader in traders {
      invariant are_part_way(traders, holds, ordered, old holds)

      if deal_next(edit stalls, edit holds[trader.boat], edit trader.trades) { is_busy = true }
    }
  }
}

pub spec fn are_different_boats(traders: [Trader]) -> Bool {
  every i in 0..traders.size {
    every j in 0..i { traders[i].boat != traders[j].boat }
  }
}

spec fn are_part_way(traders: [Trader], holds: [Hold], ordered: [Trader], before: [Hold]) -> Bool {
  traders.size == ordered.size and holds.size == before.size and every i, trader in traders {
    trader.boat == ordered[i].boat
      and if are_different_boats(ordered) and trader.boat < holds.size {
        holds[trader.boat].has_done(ordered[i].trades, trader.trades, before[trader.boat])
      }
  }
}

// Whether a hold has changed only by some of the crates that were ordered, within their limits.
pub spec fn Hold.has_kept_to(self, ordered: [Trade], before: Hold) -> Bool {
  any left: List<Trade> { @has_done(ordered, left, before) }
}

// The same, and no more of the orders can be done at these stalls.
pub spec fn Hold.has_finished(self, ordered: [Trade], before: Hold, stalls: [Stall]) -> Bool {
  any left: List<Trade> {
    @has_done(ordered, left, before) and not @can_deal_any(stalls, left)
  }
}

// `left` is the part of each trade that wasn't done. The boat has at least the coins that it would
// have if each crate had gone at its limit.
spec fn Hold.has_done(self, ordered: [Trade], left: [Trade], before: Hold) -> Bool {
  left.size == ordered.size
    and (every i, rest in left {
      rest.side == ordered[i].side
        and rest.good == ordered[i].good
        and rest.limit == ordered[i].limit
        and rest.crates <= ordered[i].crates
    })
    and (every good: Int {
      @crates_of(good) - before.crates_of(good)
        == crates_wanted(ordered, good) - crates_wanted(left, good)
    })
    and before.coins - @coins <= cost_at_limits(ordered) - cost_at_limits(left)
    and @capacity == before.capacity
    and @cargo.size == before.cargo.size
}

// In these two, a sale counts as less than nothing.
spec fn crates_wanted(trades: [Trade], good: Int) -> Int {
  trades.sum(trade => if trade.good != good {
    0
  } else if trade.side is :buy {
    trade.crates
  } else {
    -trade.crates
  })
}

spec fn cost_at_limits(trades: [Trade]) -> Int {
  trades.sum(trade => if trade.side is :buy {
    trade.crates * trade.limit
  } else {
    -(trade.crates * trade.limit)
  })
}

pub spec fn crates_aboard(holds: [Hold], good: Int) -> Int {
  holds.sum(hold => hold.crates_of(good))
}

spec fn Hold.can_deal_any(self, stalls: [Stall], trades: [Trade]) -> Bool {
  any trade in trades {
    trade.crates > 0 and stalls.get(trade.good) is some(stall) and @can_deal(stall, trade)
  }
}

// Deals one crate of the first trade that can still be done, and returns whether there was one.
fn deal_next(edit stalls: [Stall], edit hold: Hold, edit trades: [Trade]) -> Bool {
  claim every good in 0..stalls.size {
    stalls[good].stock + hold.crates_of(good)
      == (old stalls)[good].stock + (old hold).crates_of(good)
  }

  claim every good in 0..stalls.size { stalls[good].has_terms_of((old stalls)[good]) }

  claim hold.has_done(old trades, trades, old hold)
  claim result == (old hold).can_deal_any(old stalls, old trades)
  claim result or stalls == old stalls and hold == old hold and trades == old trades

  for edit wanted in trades {
    if wanted.crates > 0 and hold.deal(edit stalls[wanted.good], wanted) {
      wanted.crates -= 1
      return true
    }
  }

  false
}
