// A slow, plain version of the rules in README.md and NOTES.md, and nothing else. It forgets
// nothing: everyone keeps every fact that has ever reached them. It shares only types with the
// library, so that a slip can't be in both.

import random
import /src/account { BoatAccount, CallsLeft, Entry, Event, Taking, Visit }
import /src/inbox { Receipt, Verdict }
import /src/market { Outcome, Reason, Trade }
import /src/news { BoatNews, Fact, MarketNews, News, Quote }
import /src/orders { Call }
import /src/report { BoatOrders, Due, Homecoming }
import /src/sailing { Instructions }

// What `all` stands for.
pub const all_crates = 1_000_000

// With no room, the port doesn't deal in the good.
pub data Stall {
  stock: Int = 0,
  room: Int = 0,
  low: Int = 0,
  high: Int = 0,
  least: Int = 0,
  most: Int = 0,
}

pub data Port { league: Int, berths: Int, stalls: List<Stall> }
pub data Deal { is_buying: Bool, good: Int, crates: Int, limit: Int, done: Int = 0, coins: Int = 0 }
pub data Stop { port: Int, deals: List<Deal> }

// `text` has the route's lines in an order file.
pub data Route { is_voyage: Bool, boat: Int, stops: List<Stop>, text: Text }

// An order file. `is_sound` is false if its text has a mistake.
pub data File { player: Int, revision: Int, routes: Set<Route>, is_sound: Bool, text: List<u8> }

// An entry with its place in its boat's account, and the calls that the boat then had left.
pub data Page { boat: Int, number: Int, entry: Entry, left: List<Call> }

// An evening on which a boat lay at home with no calls left, and whether it had waited for a berth
// since the last such.
pub data Rest { day: Int, has_waited: Bool }

pub data Boat {
  owner: Int,
  league: Int,
  home: Int,
  capacity: Int,
  coins: Int,
  cargo: List<Int>,
  stops: List<Stop> = [],
  voyage: List<Stop> = [],
  standing: List<Stop> = [],
  waited: Int = 0,
  has_waited: Bool = false,
  rests: List<Rest> = [],
  knows: Set<News> = Set(),
  pages: Set<Page> = Set(),
}

// `reported` has the pages that were home before this turn.
pub data Home {
  league: Int,
  knows: Set<News> = Set(),
  pages: Set<Page> = Set(),
  reported: Set<Page> = Set(),
  receipt: Receipt? = none,
}

pub data Model {
  seed: Int,
  goods: Int,
  day: Int = 0,
  ports: List<Port> = [],
  boats: List<Boat> = [],
  homes: List<Home> = [],
}

fn Stall.price(self, crate: Int) -> Int { @high - (@high - @low) * (crate - 1) / max(@room - 1, 1) }

// What becomes of a file, or none if it's refused.
pub fn verdict_on(file: File, files: [File]) -> Verdict? {
  if not file.is_sound { return none }

  theirs = files.filter(other => other.is_sound and other.player == file.player)
  if theirs.any(other => other.revision > file.revision) { return :replaced(file.player) }
  if theirs.any(other => other.revision == file.revision and other.routes != file.routes) {
    return :conflicting(file.player)
  }

  :accepted(file.player)
}

pub fn Model.play_turn(edit self, files: [File]) {
  for edit home in @homes { home.receipt = :no_file }
  for file in files {
    verdict = verdict_on(file, files)
    if verdict is some(:conflicting(_)) { @homes[file.player].receipt = :set_aside(file.revision) }
    if verdict is not some(:accepted(_)) { continue }

    @homes[file.player].receipt = :accepted(file.revision)
    for route in file.routes {
      edit boat = @boats[route.boat]
      if route.is_voyage { boat.voyage = route.stops } else { boat.standing = route.stops }
    }
  }

  for edit home in @homes { home.reported = home.pages }
  for _ in 0..7 { @play_day() }
}

fn Boat.write(edit self, boat: Int, day: Int, event: Event) -> Page {
  entry = Entry { day, event, coins: @coins, cargo: @cargo.map(crates => Size(crates)) }
  number = @pages.count(page => page.boat == boat)
  page = Page { boat, number, entry, left: as_calls(@stops) }
  @pages.add(page)
  page
}

pub fn Model.play_day(edit self) {
  @day += 1
  var luck = random.stream(@seed, @day), lots = List.filled_by(@boats.size, boat => boat)
  luck.shuffle(edit lots)

  at_dawn = @boats.map(boat => boat.league)
  var calling = List<Int>()
  for number, edit boat in @boats {
    if boat.stops.is_empty() and boat.league == boat.home {
      boat.stops = if boat.voyage.is_empty() { boat.standing } else { boat.voyage }
      if not boat.stops.is_empty() {
        taking = Taking {
          kind: if boat.voyage.is_empty() { :standing } else { :voyage },
          calls: as_calls(boat.stops),
        }

        @homes[boat.owner].pages.add(boat.write(number, @day, :took(taking)))
      }

      boat.voyage = []
    }

    goal = if boat.stops.is_empty() { boat.home } else { @ports[boat.stops[0].port].league }
    if goal > boat.league {
      boat.league += 1
    } else if goal < boat.league {
      boat.league -= 1
    } else if not boat.stops.is_empty() {
      calling.push(number)
    }
  }

  for port in 0..@ports.size {
    @work(port, calling.filter(boat => @boats[boat].league == @ports[port].league), lots)
  }

  for edit port in @ports {
    for edit stall in port.stalls {
      stall.stock = min(max(stall.stock + luck.between(stall.least, stall.most), 0), stall.room)
    }
  }

  at_noon = copy @boats
  for a, edit boat in @boats {
    for b, other in at_noon {
      if at_dawn[a] == other.league and at_dawn[b] == boat.league { boat.hear(other) }
    }
  }

  @spend_night()
  for edit boat in @boats {
    if boat.waited > 0 { boat.has_waited = true }
    if boat.stops.is_empty() and boat.league == boat.home {
      boat.rests.push(Rest { day: @day, has_waited: replace(edit boat.has_waited, false) })
    }
  }
}

fn Boat.hear(edit self, other: Boat) {
  @knows.add_all(other.knows)
  if other.owner == @owner { @pages.add_all(other.pages) }
}

fn Model.work(edit self, port: Int, take queue: List<Int>, lots: [Int]) {
  var berthed = List<Int>()
  while berthed.size < @ports[port].berths
      and queue.find_max_by(boat => @boats[boat].waited * lots.size - lots[boat]) is some(next) {
    berthed.push(queue.remove(next))
  }

  loop {
    before = berthed.map(boat => copy @boats[boat].stops)
    for boat in berthed { @boats[boat].deal_a_crate(edit @ports[port].stalls) }
    if berthed.map(boat => copy @boats[boat].stops) == before { break }
  }

  for boat in queue { @boats[boat].waited += 1 }
  for number in berthed {
    edit boat = @boats[number]
    trades = boat.stops.remove(0).deals.map(deal => Outcome {
      ordered: as_trade(deal),
      crates: deal.done,
      coins: deal.coins,
      stopped: boat.reason(deal, @ports[port].stalls[deal.good]),
    })

    _ = boat.write(number, @day, :called(Visit { port, days_waited: boat.waited, trades }))
    boat.waited = 0
  }
}

fn Boat.reason(self, deal: Deal, stall: Stall) -> Reason? {
  if deal.done == deal.crates and deal.crates != all_crates { return none }

  price = stall.price(if deal.is_buying { stall.stock } else { stall.stock + 1 })
  if stall.room == 0 { return :not_dealt_in }
  if deal.is_buying and @cargo.sum() == @capacity { return :hold_full }
  if deal.is_buying and stall.stock == 0 { return :sold_out }
  if deal.is_buying and price > deal.limit { return :too_dear(price) }
  if deal.is_buying and price > @coins { return :too_few_coins(price) }
  if not deal.is_buying and @cargo[deal.good] == 0 { return :none_aboard }
  if not deal.is_buying and stall.stock == stall.room { return :warehouse_full }
  if not deal.is_buying and price < deal.limit { return :too_cheap(price) }
  panic("a trade that stops has a reason")
}

fn Boat.deal_a_crate(edit self, edit stalls: [Stall]) {
  for edit deal in @stops[0].deals {
    edit stall = stalls[deal.good]
    price = stall.price(if deal.is_buying { stall.stock } else { stall.stock + 1 })
    can_buy =
      stall.stock > 0 and price <= deal.limit and price <= @coins and @cargo.sum() < @capacity
    can_sell = stall.stock < stall.room and price >= deal.limit and @cargo[deal.good] > 0
    if deal.done == deal.crates or not (if deal.is_buying { can_buy } else { can_sell }) {
      continue
    }

    gain = if deal.is_buying { 1 } else { -1 }
    deal.done += 1
    deal.coins += price
    stall.stock -= gain
    @cargo[deal.good] += gain
    @coins -= gain * price
    return
  }
}

pub fn Model.spend_night(edit self) {
  var sights = List<(Int, Fact)>()
  for number, boat in @boats {
    cargo: List<Size> = boat.cargo.map(crates => Size(crates))
    seen = BoatNews { boat: number, league: boat.league, coins: boat.coins, cargo }
    sights.push((boat.league, :boat(seen)))
  }

  for number, port in @ports {
    quotes = port.stalls.map(stall => Quote {
      stock: stall.stock,
      buy_at: if stall.stock == 0 { none } else { stall.price(stall.stock) },
      sell_at: if stall.stock == stall.room { none } else { stall.price(stall.stock + 1) },
    })

    sights.push((port.league, :market(MarketNews { port: number, quotes })))
  }

  at_dusk = copy @boats
  for edit boat in @boats {
    for (league, fact) in sights {
      if league == boat.league { boat.knows.add(News { day: @day, fact }) }
    }

    for other in at_dusk {
      if other.league == boat.league { boat.hear(other) }
    }

    for edit home in @homes {
      if home.league == boat.league { home.knows.add_all(boat.knows) }
    }

    if boat.league == boat.home { @homes[boat.owner].pages.add_all(boat.pages) }
  }
}

pub fn Model.news_for(self, player: Int) -> List<News> {
  facts = @homes[player].knows.keys()
  var latest = List<News>()
  for port in 0..@ports.size {
    about = facts.filter(news => news.fact is :market(seen) and seen.port == port)
    if about.max_by(news => news.day) is some(news) { latest.push(news) }
  }

  for boat in 0..@boats.size {
    about = facts.filter(news => news.fact is :boat(seen) and seen.boat == boat)
    if about.max_by(news => news.day) is some(news) { latest.push(news) }
  }

  latest
}

pub fn Model.orders_for(self, player: Int) -> List<BoatOrders> {
  var shown = List<BoatOrders>()
  for number, boat in @boats {
    waiting = Instructions { voyage: as_calls(boat.voyage), standing: as_calls(boat.standing) }
    if boat.owner == player { shown.push(BoatOrders { boat: number, waiting }) }
  }

  shown
}

pub fn Model.accounts_for(self, player: Int) -> List<BoatAccount> {
  home = @homes[player]
  var shown = List<BoatAccount>()
  for number, boat in @boats {
    if boat.owner != player { continue }
    pages = home.pages.keys().filter(page => page.boat == number).sorted_by(page => page.number)
    shown.push(BoatAccount {
      boat: number,
      entries: pages.filter(page => not home.reported.has(page)).map(page => page.entry),
      left: pages.last().map(page => CallsLeft { day: page.entry.day, calls: page.left }),
    })
  }

  shown
}

pub fn Model.homecomings_for(self, player: Int) -> List<Homecoming> {
  @orders_for(player).map(shown => {
    boat = @boats[shown.boat]
    counted = @day_counted(shown.boat)
    is_overdue = boat.league != boat.home and counted <= @day
    day = if is_overdue { @day + 1 } else { counted }
    missed: Size? = if is_overdue { counted } else { none }
    Homecoming { boat: shown.boat, due: Due { day, turn: (day + 1).ceil_div(7), missed } }
  })
}

// A boat that's away is counted from its newest page at home, as a player would do on the map.
fn Model.day_counted(self, number: Int) -> Int {
  boat = @boats[number]
  if boat.league == boat.home {
    return @walk(@day, boat.home, as_calls(boat.stops), boat.home)
  }

  pages = @homes[boat.owner].pages.keys().filter(page => page.boat == number)
  newest = pages.max_by(page => page.number) else panic("it took its orders at home")
  match newest.entry.event {
    :took(_) => @walk(newest.entry.day - 1, boat.home, newest.left, boat.home)
    :called(visit) => @walk(newest.entry.day, @ports[visit.port].league, newest.left, boat.home)
  }
}

// The evening on which a boat is home with no calls left, if it always finds a berth.
fn Model.walk(self, day: Int, league: Int, calls: [Call], home: Int) -> Int {
  goal = if calls.is_empty() { home } else { @ports[calls[0].port].league }
  if goal != league {
    return @walk(day + 1, league + (goal - league).sign(), calls, home)
  }

  if calls.is_empty() { day } else { @walk(day + 1, league, calls[1..], home) }
}

fn as_calls(stops: [Stop]) -> List<Call> {
  stops.map(stop => Call { port: stop.port, trades: stop.deals.map(as_trade) })
}

fn as_trade(deal: Deal) -> Trade {
  Trade {
    side: if deal.is_buying { :buy } else { :sell },
    good: deal.good,
    crates: deal.crates,
    limit: deal.limit,
  }
}
