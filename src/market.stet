// A port's prices, and how its cargo is shared among the boats at its berths.

import bytes { Bytes }
import ./news { Quote }

// Bounds the numbers that files give, so that prices and purses stay far from overflow.
pub const max_amount = 1_000_000

pub type Amount = Int where 0 <= it <= max_amount
pub type Change = Int where -max_amount <= it <= max_amount

// A port's warehouse for one good. The price falls evenly from `dearest` for the first crate in it
// to `cheapest` for the last that fits. With no room, the port doesn't deal in that good.
pub data Stall {
  stock: Amount = 0,
  room: Amount = 0,
  cheapest: Amount = 0,
  dearest: Amount = 0,
  least_change: Change = 0,
  most_change: Change = 0,
} where stock <= room and cheapest <= dearest and least_change <= most_change

// A crate is priced by its place in the warehouse, whichever way it's going. So nobody can make
// money by buying a port's stock and selling it straight back.
fn Stall.price_of(self, crate: Int) -> Size {
  require 1 <= crate <= @room
  claim @cheapest <= result <= @dearest

  if crate == 1 { return @dearest }
  @dearest - (@dearest - @cheapest) * (crate - 1) / (@room - 1)
}

pub fn Stall.quote(self) -> Quote {
  claim result.stock == @stock
  claim (result.buy_at is none) == (@stock == 0) and (result.sell_at is none) == (@stock == @room)

  Quote {
    stock: @stock,
    buy_at: if @stock > 0 { @price_of(@stock) } else { none },
    sell_at: if @stock < @room { @price_of(@stock + 1) } else { none },
  }
}

// The range of a town's daily change in one good.
pub data Swing { least: Change, most: Change } where least <= most

pub fn Stall.swing(self) -> Swing { Swing { least: @least_change, most: @most_change } }

// Whether nothing but the stock differs.
pub spec fn Stall.has_terms_of(self, other: Stall) -> Bool {
  @room == other.room
    and @cheapest == other.cheapest
    and @dearest == other.dearest
    and @least_change == other.least_change
    and @most_change == other.most_change
}

// The town makes or uses some crates. It can't use what it lacks, or store more than fits.
pub fn Stall.restock(edit self, change: Int) { @stock = (@stock + change).clamp(0, @room) }

pub type Side = buy | sell

// An order for up to `crates` of a good. `limit` is the most to pay for each, or the least to take.
pub data Trade { side: Side, good: Size, crates: Amount, limit: Amount }

// What a boat carries. `cargo` has the crates of each good.
pub type Hold {
  pub readonly capacity: Amount,
  pub readonly coins: Size,
  pub readonly cargo: List<Size>,
}
  claim @cargo.sum() <= @capacity

pub Hold is Bytes

pub fn Hold.new(capacity: Amount, coins: Amount, goods: Size) -> Hold {
  Hold { capacity, coins, cargo: List.filled(goods, 0) }
}

pub spec fn Hold.crates_of(self, good: Int) -> Int { @cargo.get(good) else 0 }

spec fn Hold.can_deal(self, stall: Stall, trade: Trade) -> Bool {
  quote = stall.quote()
  match trade.side {
    :buy =>
      quote.buy_at is some(price) and price <= min(trade.limit, @coins) and @cargo.sum() < @capacity
    :sell => quote.sell_at is some(price) and price >= trade.limit and @crates_of(trade.good) > 0
  }
}

// Buys or sells one crate, and returns whether it could.
fn Hold.deal(edit self, edit stall: Stall, trade: Trade) -> Bool {
  require trade.good < @cargo.size
  spec quote = (old stall).quote()
  spec had = (old self).crates_of(trade.good)

  claim result == (old self).can_deal(old stall, trade)

  // A crate changes hands at the quoted price, and never beyond the player's limit.
  claim if result and trade.side is :buy {
    @crates_of(trade.good) == had + 1
      and quote.buy_at == old @coins - @coins
      and old @coins - @coins <= trade.limit
  }

  claim if result and trade.side is :sell {
    @crates_of(trade.good) == had - 1
      and quote.sell_at == @coins - old @coins
      and @coins - old @coins >= trade.limit
  }

  claim if not result { self == old self and stall == old stall }
  claim stall.has_terms_of(old stall)
  claim stall.stock + @crates_of(trade.good) == old stall.stock + had
  claim every good: Int {
    good == trade.good or @crates_of(good) == (old self).crates_of(good)
  }

  match trade.side {
    :buy => {
      price = stall.quote().buy_at else return false
      if price > trade.limit or price > @coins or @cargo.sum() == @capacity { return false }
      @coins -= price
      @cargo[trade.good] += 1
      stall.stock -= 1
    }
    :sell => {
      price = stall.quote().sell_at else return false
      if price < trade.limit or @cargo[trade.good] == 0 { return false }
      @coins += price
      @cargo[trade.good] -= 1
      stall.stock += 1
    }
  }

  true
}

// Why a trade stopped. A price is that of the next crate.
pub type Reason =
  | not_dealt_in
  | hold_full
  | sold_out
  | too_dear(Size)
  | too_few_coins(Size)
  | none_aboard
  | warehouse_full
  | too_cheap(Size)

// The first thing that keeps a boat from dealing another crate, if anything does.
fn Hold.obstacle(self, stall: Stall, trade: Trade) -> Reason? {
  claim (result is none) == @can_deal(stall, trade)
  claim if result is some(reason) { @is_stopped_by(reason, stall, trade) }

  if stall.room == 0 { return :not_dealt_in }
  match trade.side {
    :buy => {
      if @cargo.sum() == @capacity { return :hold_full }
      price = stall.quote().buy_at else return :sold_out
      if price > trade.limit { return :too_dear(price) }
      if price > @coins { return :too_few_coins(price) }
    }
    :sell => {
      if @cargo[trade.good] == 0 { return :none_aboard }
      price = stall.quote().sell_at else return :warehouse_full
      if price < trade.limit { return :too_cheap(price) }
    }
  }

  none
}

// Whether a reason holds, and none that goes before it does.
spec fn Hold.is_stopped_by(self, reason: Reason, stall: Stall, trade: Trade) -> Bool {
  is_buying = trade.side is :buy and stall.room > 0
  is_selling = trade.side is :sell and stall.room > 0
  has_room = @cargo.sum() < @capacity
  has_some = @crates_of(trade.good) > 0
  quote = stall.quote()
  match reason {
    :not_dealt_in => stall.room == 0
    :hold_full => is_buying and not has_room
    :sold_out => is_buying and has_room and stall.stock == 0
    :too_dear(price) => is_buying and has_room and quote.buy_at == price and price > trade.limit
    :too_few_coins(price) =>
      is_buying and has_room and quote.buy_at == price and @coins < price <= trade.limit
    :none_aboard => is_selling and not has_some
    :warehouse_full => is_selling and has_some and stall.stock == stall.room
    :too_cheap(price) => is_selling and has_some and quote.sell_at == price and price < trade.limit
  }
}

// What became of a trade: the crates that changed hands, and the coins for them in all. `stopped`
// is none if it was for a number of crates, and did them all.
pub data Outcome { ordered: Trade, crates: Size = 0, coins: Size = 0, stopped: Reason? = none }

// A boat at a berth, with its call's trades.
pub data Trader { boat: Size, trades: List<Trade> }

// The traders take turns, a crate at a time, until none can do any more. So scarce cargo is shared
// evenly, and so are the best prices. `holds` has every boat's hold, and `stalls` every good's.
// Returns what became of each trader's trades.
pub fn trade(edit stalls: [Stall], edit holds: [Hold], traders: [Trader]) -> List<List<Outcome>> {
  // No crate is made or lost.
  claim every good in 0..stalls.size {
    stalls[good].stock + crates_aboard(holds, good)
      == (old stalls)[good].stock + crates_aboard(old holds, good)
  }

  claim every good in 0..stalls.size { stalls[good].has_terms_of((old stalls)[good]) }

  // A boat trades only as its own orders allow, and one that has no berth doesn't trade.
  claim are_told_truly(result, traders, holds, old holds)
  claim every boat in 0..holds.size {
    (any trader in traders { trader.boat == boat }) or holds[boat] == (old holds)[boat]
  }

  // Trading goes on until no more of any order can be done.
  claim every at, trader in traders {
    trader.boat < holds.size and holds[trader.boat].has_finished(result[at], stalls)
  }

  var outcomes = traders.map(trader => trader.trades.map(ordered => Outcome { ordered }))
  var is_busy = true
  while is_busy {
    // After every round, the outcomes so far account for all that has changed in the holds.
    invariant are_told_truly(outcomes, traders, holds, old holds)
    invariant is_busy or every at, trader in traders {
      trader.boat < holds.size and not holds[trader.boat].can_deal_any(stalls, outcomes[at])
    }

    is_busy = false
    for at, trader in traders {
      invariant are_told_truly(outcomes, traders, holds, old holds)

      if deal_next(edit stalls, edit holds[trader.boat], edit outcomes[at]) { is_busy = true }
    }
  }

  for at, trader in traders { give_reasons(edit outcomes[at], holds[trader.boat], stalls) }
  outcomes
}

pub spec fn are_different_boats(traders: [Trader]) -> Bool {
  every i in 0..traders.size {
    every j in 0..i { traders[i].boat != traders[j].boat }
  }
}

spec fn are_told_truly(
  outcomes: [List<Outcome>],
  traders: [Trader],
  holds: [Hold],
  before: [Hold],
) -> Bool {
  outcomes.size == traders.size and holds.size == before.size and every at, trader in traders {
    are_outcomes_of(outcomes[at], trader.trades)
      and if are_different_boats(traders) and trader.boat < holds.size {
        holds[trader.boat].has_done(outcomes[at], before[trader.boat])
      }
  }
}

pub spec fn are_outcomes_of(outcomes: [Outcome], ordered: [Trade]) -> Bool {
  outcomes.size == ordered.size and every i, outcome in outcomes { outcome.ordered == ordered[i] }
}

// Whether a hold has changed only by some of the crates that were ordered, within their limits.
pub spec fn Hold.has_kept_to(self, ordered: [Trade], before: Hold) -> Bool {
  any outcomes: List<Outcome> {
    are_outcomes_of(outcomes, ordered) and @has_done(outcomes, before)
  }
}

// Whether a hold has changed by just these crates and coins, and they're within what was ordered.
pub spec fn Hold.has_done(self, outcomes: [Outcome], before: Hold) -> Bool {
  (every outcome in outcomes { outcome.is_within_order() })
    and (every good: Int {
      @crates_of(good) == before.crates_of(good) + crates_gained(outcomes, good)
    })
    and @coins == before.coins + coins_gained(outcomes)
    and @capacity == before.capacity
    and @cargo.size == before.cargo.size
}

spec fn Outcome.is_within_order(self) -> Bool {
  at_limit = @crates * @ordered.limit
  @crates <= @ordered.crates
    and if @ordered.side is :buy { @coins <= at_limit } else { @coins >= at_limit }
}

spec fn crates_gained(outcomes: [Outcome], good: Int) -> Int {
  outcomes.sum(outcome => if outcome.ordered.good != good {
    0
  } else if outcome.ordered.side is :buy {
    outcome.crates
  } else {
    -outcome.crates
  })
}

spec fn coins_gained(outcomes: [Outcome]) -> Int {
  outcomes.sum(outcome => if outcome.ordered.side is :buy { -outcome.coins } else { outcome.coins })
}

pub spec fn crates_aboard(holds: [Hold], good: Int) -> Int {
  holds.sum(hold => hold.crates_of(good))
}

// Whether no more of these trades can be done at these stalls, and each gives the right reason.
pub spec fn Hold.has_finished(self, outcomes: [Outcome], stalls: [Stall]) -> Bool {
  not @can_deal_any(stalls, outcomes) and every outcome in outcomes { @explains(outcome, stalls) }
}

spec fn Hold.explains(self, outcome: Outcome, stalls: [Stall]) -> Bool {
  ordered = outcome.ordered
  if outcome.crates >= ordered.crates and ordered.crates < max_amount {
    return outcome.stopped is none
  }

  stalls.get(ordered.good) is some(stall)
    and if outcome.stopped is some(reason) {
      @is_stopped_by(reason, stall, ordered)
    } else {
      @can_deal(stall, ordered)
    }
}

spec fn Hold.can_deal_any(self, stalls: [Stall], outcomes: [Outcome]) -> Bool {
  any outcome in outcomes {
    outcome.crates < outcome.ordered.crates
      and stalls.get(outcome.ordered.good) is some(stall)
      and @can_deal(stall, outcome.ordered)
  }
}

// Deals one crate of the first trade that can still be done, and returns whether there was one.
fn deal_next(edit stalls: [Stall], edit hold: Hold, edit outcomes: [Outcome]) -> Bool {
  claim every good in 0..stalls.size {
    stalls[good].stock + hold.crates_of(good)
      == (old stalls)[good].stock + (old hold).crates_of(good)
  }

  claim every good in 0..stalls.size { stalls[good].has_terms_of((old stalls)[good]) }

  claim every i, outcome in outcomes { outcome.ordered == (old outcomes)[i].ordered }
  claim every start: Hold {
    if (old hold).has_done(old outcomes, start) { hold.has_done(outcomes, start) }
  }

  claim result == (old hold).can_deal_any(old stalls, old outcomes)
  claim result or stalls == old stalls and hold == old hold and outcomes == old outcomes

  purse = hold.coins
  for edit outcome in outcomes {
    ordered = outcome.ordered
    if outcome.crates < ordered.crates and hold.deal(edit stalls[ordered.good], ordered) {
      outcome.crates += 1
      outcome.coins += (hold.coins - purse).abs()
      return true
    }
  }

  false
}

// This waits until everyone has finished, since a trade that's held up may go on after another.
fn give_reasons(edit outcomes: [Outcome], hold: Hold, stalls: [Stall]) {
  claim every i, outcome in outcomes {
    outcome == Outcome { ..(old outcomes)[i], stopped: outcome.stopped }
      and hold.explains(outcome, stalls)
  }

  for edit outcome in outcomes {
    ordered = outcome.ordered
    wanted_more = outcome.crates < ordered.crates or ordered.crates == max_amount
    outcome.stopped = if wanted_more { hold.obstacle(stalls[ordered.good], ordered) } else { none }
  }
}
