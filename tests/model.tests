// Plays random games through the library's exports, and through a slow, plain version of the rules
// in README.md. The model forgets nothing: everyone keeps every fact that has ever reached them.

import random
import /src/account { BoatAccount, CallsLeft, Entry, Event, Taking, Visit }
import /src/helpers { order_file }
import /src/inbox { Receipt, Verdict }
import /src/market { Outcome, Reason, Trade }
import /src/news { BoatNews, Fact, MarketNews, News, Quote }
import /src/orders { Call }
import /src/report { BoatOrders, Due, Homecoming, Report }
import /src/sailing { Instructions }
import /turns { Game }

// What `all` stands for.
const all_crates = 1_000_000

// With no room, the port doesn't deal in the good.
data Stall {
  stock: Int = 0,
  room: Int = 0,
  low: Int = 0,
  high: Int = 0,
  least: Int = 0,
  most: Int = 0,
}

data Port { league: Int, berths: Int, stalls: List<Stall> }
data Deal { is_buying: Bool, good: Int, crates: Int, limit: Int, done: Int = 0, coins: Int = 0 }
data Stop { port: Int, deals: List<Deal> }

// `text` has the route's lines in an order file.
data Route { is_voyage: Bool, boat: Int, stops: List<Stop>, text: Text }

// An order file. `is_sound` is false if its text has a mistake.
data File { player: Int, revision: Int, routes: Set<Route>, is_sound: Bool, text: List<u8> }

// An entry with its place in its boat's account, and the calls that the boat then had left.
data Page { boat: Int, number: Int, entry: Entry, left: List<Call> }

// An evening on which a boat lay at home with no calls left, and whether it had waited for a berth
// since the last such.
data Rest { day: Int, has_waited: Bool }

data Boat {
  owner: Int,
  league: Int,
  home: Int,
  capacity: Int,
  coins: Int,
  cargo: List<Int>,
  stops: List<Stop> = [],
  voyage: List<Stop> = [],
  standing: List<Stop> = [],
  waited: Int = 0,
  has_waited: Bool = false,
  rests: List<Rest> = [],
  knows: Set<News> = Set(),
  pages: Set<Page> = Set(),
}

// `reported` has the pages that were home before this turn.
data Home {
  league: Int,
  knows: Set<News> = Set(),
  pages: Set<Page> = Set(),
  reported: Set<Page> = Set(),
  receipt: Receipt? = none,
}

data Model {
  seed: Int,
  goods: Int,
  day: Int = 0,
  ports: List<Port> = [],
  boats: List<Boat> = [],
  homes: List<Home> = [],
}

fn Stall.price(self, crate: Int) -> Int { @high - (@high - @low) * (crate - 1) / max(@room - 1, 1) }

// What becomes of a file, or none if it's refused.
fn verdict_on(file: File, files: [File]) -> Verdict? {
  if not file.is_sound { return none }

  theirs = files.filter(other => other.is_sound and other.player == file.player)
  if theirs.any(other => other.revision > file.revision) { return :replaced(file.player) }
  if theirs.any(other => other.revision == file.revision and other.routes != file.routes) {
    return :conflicting(file.player)
  }

  :accepted(file.player)
}

fn Model.play_turn(edit self, files: [File]) {
  for edit home in @homes { home.receipt = :no_file }
  for file in files {
    verdict = verdict_on(file, files)
    if verdict is some(:conflicting(_)) { @homes[file.player].receipt = :set_aside(file.revision) }
    if verdict is not some(:accepted(_)) { continue }

    @homes[file.player].receipt = :accepted(file.revision)
    for route in file.routes {
      edit boat = @boats[route.boat]
      if route.is_voyage { boat.voyage = route.stops } else { boat.standing = route.stops }
    }
  }

  for edit home in @homes { home.reported = home.pages }
  for _ in 0..7 { @play_day() }
}

fn Boat.write(edit self, boat: Int, day: Int, event: Event) -> Page {
  entry = Entry { day, event, coins: @coins, cargo: @cargo.map(crates => Size(crates)) }
  number = @pages.count(page => page.boat == boat)
  page = Page { boat, number, entry, left: as_calls(@stops) }
  @pages.add(page)
  page
}

fn Model.play_day(edit self) {
  @day += 1
  var luck = random.stream(@seed, @day), lots = List.filled_by(@boats.size, boat => boat)
  luck.shuffle(edit lots)

  at_dawn = @boats.map(boat => boat.league)
  var calling = List<Int>()
  for number, edit boat in @boats {
    if boat.stops.is_empty() and boat.league == boat.home {
      boat.stops = if boat.voyage.is_empty() { boat.standing } else { boat.voyage }
      if not boat.stops.is_empty() {
        taking = Taking {
          kind: if boat.voyage.is_empty() { :standing } else { :voyage },
          calls: as_calls(boat.stops),
        }

        @homes[boat.owner].pages.add(boat.write(number, @day, :took(taking)))
      }

      boat.voyage = []
    }

    goal = if boat.stops.is_empty() { boat.home } else { @ports[boat.stops[0].port].league }
    if goal > boat.league {
      boat.league += 1
    } else if goal < boat.league {
      boat.league -= 1
    } else if not boat.stops.is_empty() {
      calling.push(number)
    }
  }

  for port in 0..@ports.size {
    @work(port, calling.filter(boat => @boats[boat].league == @ports[port].league), lots)
  }

  for edit port in @ports {
    for edit stall in port.stalls {
      stall.stock = min(max(stall.stock + luck.between(stall.least, stall.most), 0), stall.room)
    }
  }

  at_noon = copy @boats
  for a, edit boat in @boats {
    for b, other in at_noon {
      if at_dawn[a] == other.league and at_dawn[b] == boat.league { boat.hear(other) }
    }
  }

  @spend_night()
  for edit boat in @boats {
    if boat.waited > 0 { boat.has_waited = true }
    if boat.stops.is_empty() and boat.league == boat.home {
      boat.rests.push(Rest { day: @day, has_waited: replace(edit boat.has_waited, false) })
    }
  }
}

fn Boat.hear(edit self, other: Boat) {
  @knows.add_all(other.knows)
  if other.owner == @owner { @pages.add_all(other.pages) }
}

fn Model.work(edit self, port: Int, take queue: List<Int>, lots: [Int]) {
  var berthed = List<Int>()
  while berthed.size < @ports[port].berths
      and queue.find_max_by(boat => @boats[boat].waited * lots.size - lots[boat]) is some(next) {
    berthed.push(queue.remove(next))
  }

  loop {
    before = berthed.map(boat => copy @boats[boat].stops)
    for boat in berthed { @boats[boat].deal_a_crate(edit @ports[port].stalls) }
    if berthed.map(boat => copy @boats[boat].stops) == before { break }
  }

  for boat in queue { @boats[boat].waited += 1 }
  for number in berthed {
    edit boat = @boats[number]
    trades = boat.stops.remove(0).deals.map(deal => Outcome {
      ordered: as_trade(deal),
      crates: deal.done,
      coins: deal.coins,
      stopped: boat.reason(deal, @ports[port].stalls[deal.good]),
    })

    _ = boat.write(number, @day, :called(Visit { port, days_waited: boat.waited, trades }))
    boat.waited = 0
  }
}

fn Boat.reason(self, deal: Deal, stall: Stall) -> Reason? {
  if deal.done == deal.crates and deal.crates != all_crates { return none }

  price = stall.price(if deal.is_buying { stall.stock } else { stall.stock + 1 })
  if stall.room == 0 { return :not_dealt_in }
  if deal.is_buying and @cargo.sum() == @capacity { return :hold_full }
  if deal.is_buying and stall.stock == 0 { return :sold_out }
  if deal.is_buying and price > deal.limit { return :too_dear(price) }
  if deal.is_buying and price > @coins { return :too_few_coins(price) }
  if not deal.is_buying and @cargo[deal.good] == 0 { return :none_aboard }
  if not deal.is_buying and stall.stock == stall.room { return :warehouse_full }
  if not deal.is_buying and price < deal.limit { return :too_cheap(price) }
  panic("a trade that stops has a reason")
}

fn Boat.deal_a_crate(edit self, edit stalls: [Stall]) {
  for edit deal in @stops[0].deals {
    edit stall = stalls[deal.good]
    price = stall.price(if deal.is_buying { stall.stock } else { stall.stock + 1 })
    can_buy =
      stall.stock > 0 and price <= deal.limit and price <= @coins and @cargo.sum() < @capacity
    can_sell = stall.stock < stall.room and price >= deal.limit and @cargo[deal.good] > 0
    if deal.done == deal.crates or not (if deal.is_buying { can_buy } else { can_sell }) {
      continue
    }

    gain = if deal.is_buying { 1 } else { -1 }
    deal.done += 1
    deal.coins += price
    stall.stock -= gain
    @cargo[deal.good] += gain
    @coins -= gain * price
    return
  }
}

fn Model.spend_night(edit self) {
  var sights = List<(Int, Fact)>()
  for number, boat in @boats {
    cargo: List<Size> = boat.cargo.map(crates => Size(crates))
    seen = BoatNews { boat: number, league: boat.league, coins: boat.coins, cargo }
    sights.push((boat.league, :boat(seen)))
  }

  for number, port in @ports {
    quotes = port.stalls.map(stall => Quote {
      stock: stall.stock,
      buy_at: if stall.stock == 0 { none } else { stall.price(stall.stock) },
      sell_at: if stall.stock == stall.room { none } else { stall.price(stall.stock + 1) },
    })

    sights.push((port.league, :market(MarketNews { port: number, quotes })))
  }

  at_dusk = copy @boats
  for edit boat in @boats {
    for (league, fact) in sights {
      if league == boat.league { boat.knows.add(News { day: @day, fact }) }
    }

    for other in at_dusk {
      if other.league == boat.league { boat.hear(other) }
    }

    for edit home in @homes {
      if home.league == boat.league { home.knows.add_all(boat.knows) }
    }

    if boat.league == boat.home { @homes[boat.owner].pages.add_all(boat.pages) }
  }
}

fn Model.news_for(self, player: Int) -> List<News> {
  facts = @homes[player].knows.keys()
  var latest = List<News>()
  for port in 0..@ports.size {
    about = facts.filter(news => news.fact is :market(seen) and seen.port == port)
    if about.max_by(news => news.day) is some(news) { latest.push(news) }
  }

  for boat in 0..@boats.size {
    about = facts.filter(news => news.fact is :boat(seen) and seen.boat == boat)
    if about.max_by(news => news.day) is some(news) { latest.push(news) }
  }

  latest
}

fn Model.orders_for(self, player: Int) -> List<BoatOrders> {
  var shown = List<BoatOrders>()
  for number, boat in @boats {
    waiting = Instructions { voyage: as_calls(boat.voyage), standing: as_calls(boat.standing) }
    if boat.owner == player { shown.push(BoatOrders { boat: number, waiting }) }
  }

  shown
}

fn Model.accounts_for(self, player: Int) -> List<BoatAccount> {
  home = @homes[player]
  var shown = List<BoatAccount>()
  for number, boat in @boats {
    if boat.owner != player { continue }
    pages = home.pages.keys().filter(page => page.boat == number).sorted_by(page => page.number)
    shown.push(BoatAccount {
      boat: number,
      entries: pages.filter(page => not home.reported.has(page)).map(page => page.entry),
      left: pages.last().map(page => CallsLeft { day: page.entry.day, calls: page.left }),
    })
  }

  shown
}

fn Model.homecomings_for(self, player: Int) -> List<Homecoming> {
  @orders_for(player).map(shown => {
    boat = @boats[shown.boat]
    counted = @day_counted(shown.boat)
    is_overdue = boat.league != boat.home and counted <= @day
    day = if is_overdue { @day + 1 } else { counted }
    missed: Size? = if is_overdue { counted } else { none }
    Homecoming { boat: shown.boat, due: Due { day, turn: (day + 1).ceil_div(7), missed } }
  })
}

// A boat that's away is counted from its newest page at home, as a player would do on the map.
fn Model.day_counted(self, number: Int) -> Int {
  boat = @boats[number]
  if boat.league == boat.home {
    return @walk(@day, boat.home, as_calls(boat.stops), boat.home)
  }

  pages = @homes[boat.owner].pages.keys().filter(page => page.boat == number)
  newest = pages.max_by(page => page.number) else panic("it took its orders at home")
  match newest.entry.event {
    :took(_) => @walk(newest.entry.day - 1, boat.home, newest.left, boat.home)
    :called(visit) => @walk(newest.entry.day, @ports[visit.port].league, newest.left, boat.home)
  }
}

// The evening on which a boat is home with no calls left, if it always finds a berth.
fn Model.walk(self, day: Int, league: Int, calls: [Call], home: Int) -> Int {
  goal = if calls.is_empty() { home } else { @ports[calls[0].port].league }
  if goal != league {
    return @walk(day + 1, league + (goal - league).sign(), calls, home)
  }

  if calls.is_empty() { day } else { @walk(day + 1, league, calls[1..], home) }
}

fn as_calls(stops: [Stop]) -> List<Call> {
  stops.map(stop => Call { port: stop.port, trades: stop.deals.map(as_trade) })
}

fn as_trade(deal: Deal) -> Trade {
  Trade {
    side: if deal.is_buying { :buy } else { :sell },
    good: deal.good,
    crates: deal.crates,
    limit: deal.limit,
  }
}

// Makes up a short, crowded coast, and returns it with its setup file.
fn random_start(edit rng: random.Rng) -> (Model, Text) {
  var model = Model { seed: rng.below(1000), goods: rng.between(1, 3) }
  names = List.filled_by(model.goods, good => "g{good}").join(" ")
  var file: Text = "game G\nseed {model.seed}\ngoods {names}\n"

  // The ports are listed in any order, and so are their stalls.
  for number, league in rng.sample(List.filled_by(8, league => league), rng.between(2, 4)) {
    var port = Port {
      league,
      berths: rng.between(1, 2),
      stalls: List.filled(model.goods, Stall {}),
    }

    file += "port P{number} league {league} berths {port.berths}\n"
    for good in some_goods(edit rng, model) {
      port.stalls[good] = random_stall(edit rng, edit file, good)
    }

    model.ports.push(port)
  }

  for player in 0..rng.between(2, 4) {
    port = rng.below(model.ports.size)
    home = model.ports[port].league
    model.homes.push(Home { league: home })
    file += "player J{player} home P{port}\n"
    for _ in 0..if rng.chance(0.1) { 0 } else { rng.between(1, 3) } {
      boat = Boat {
        owner: player,
        league: home,
        home,
        capacity: rng.below(13),
        coins: rng.below(60),
        cargo: List.filled(model.goods, 0),
      }

      file += "boat B{model.boats.size} hold {boat.capacity} coins {boat.coins}\n"
      model.boats.push(boat)
    }
  }

  model.spend_night()
  (model, file + "end")
}

// Most of the goods, in any order.
fn some_goods(edit rng: random.Rng, model: Model) -> List<Int> {
  var goods = List<Int>()
  for good in 0..model.goods {
    if rng.chance(0.75) { goods.push(good) }
  }

  rng.shuffle(edit goods)
  goods
}

// Makes up a stall, and adds its line to a setup file. Some towns only make a good, some only use
// it, and some change by the same amount every day.
fn random_stall(edit rng: random.Rng, edit file: Text, good: Int) -> Stall {
  room = rng.between(1, 12)
  least = rng.between(-5, 2)
  stall = Stall {
    stock: rng.between(0, room),
    room,
    low: rng.below(4),
    high: rng.between(3, 9),
    least,
    most: least + rng.below(7),
  }

  file += "stall g{good} stock {stall.stock} room {room} "
  file += "price {stall.low} {stall.high} change {least} {stall.most}\n"
  stall
}

// Makes up a route, and adds its calls to its text.
fn random_stops(edit rng: random.Rng, edit file: Text, model: Model) -> List<Stop> {
  var stops = List<Stop>()
  for _ in 0..rng.below(4) {
    var stop = Stop { port: rng.below(model.ports.size), deals: [] }
    file += "call P{stop.port}\n"
    for good in some_goods(edit rng, model) {
      crates = if rng.chance(0.3) { all_crates } else { rng.below(10) }
      deal = Deal { is_buying: rng.chance(0.5), good, crates, limit: rng.below(10) }
      verb = if deal.is_buying { "buy" } else { "sell" }
      number: Text = if crates == all_crates { "all" } else { "{crates}" }
      file += "{verb} {number} g{good} at {deal.limit}\n"
      stop.deals.push(deal)
    }

    stops.push(stop)
  }

  stops
}

fn random_routes(edit rng: random.Rng, model: Model, player: Int) -> Set<Route> {
  var routes = Set<Route>()
  for number, boat in model.boats {
    for kind in ["voyage", "standing"] {
      if boat.owner != player or rng.chance(0.4) { continue }
      var text: Text = "{kind} B{number}\n"
      stops = random_stops(edit rng, edit text, model)
      routes.add(Route { is_voyage: kind == "voyage", boat: number, stops, text })
    }
  }

  routes
}

// Types a file, with its routes in any order, and now and then spoils it.
fn typed(
  edit rng: random.Rng,
  model: Model,
  turn: Int,
  player: Int,
  revision: Int,
  routes: Set<Route>,
) -> File {
  var body: Text = ""
  if revision > 1 or rng.chance(0.5) { body += "revision {revision}\n" }
  for route in rng.sample(routes.keys(), routes.size) { body += route.text }

  var text = order_file("G", turn, "J{player}", body.trim_end())
  is_sound = rng.chance(0.8)
  if not is_sound { text = spoiled(edit rng, text, model, player) }
  File { player, revision, routes, is_sound, text }
}

// Cuts a file short, or gives it a mistake at its start or at its end.
fn spoiled(edit rng: random.Rng, text: [u8], model: Model, player: Int) -> List<u8> {
  // If there's no rival's boat, this names one that doesn't exist.
  rival = model.boats.find_where(boat => boat.owner != player) else model.boats.size
  match rng.below(5) {
    0 => copy text[..rng.below(text.size)]
    1 => text.replace("turn ", "turn 1")
    2 => text.replace("game G", "game H")
    3 => text.replace("\nend", "\ncall Nowhere\nend")
    else => text.replace("\nend", "\nvoyage B{rival}\ncall P0\nend")
  }
}

// Makes up a turn's files, in any order. A player may have none or several, and some are copied or
// typed again.
fn random_files(edit rng: random.Rng, model: Model, turn: Int) -> List<File> {
  var files = List<File>()
  for player in 0..model.homes.size {
    for _ in 0..rng.below(4) {
      revision = rng.between(1, 3)
      routes = random_routes(edit rng, model, player)
      file = typed(edit rng, model, turn, player, revision, routes)
      files.push(file)
      if rng.chance(0.2) {
        files.push(typed(edit rng, model, turn, player, revision, routes))
      }

      if rng.chance(0.2) {
        files.push(File { ..file, text: concat(["# A copy\n", file.text]) })
      }
    }
  }

  rng.shuffle(edit files)
  files
}

test "every verdict and report agrees with the model's, through saving and loading" (seed: u32) {
  set_time_limit(120s)

  var rng = random.new(seed)
  var (model, setup) = random_start(edit rng)
  var game = Game.new(setup)
  chart = game.chart()
  for turn in 1..=6 {
    for player in 0..model.homes.size {
      expect game.report(player) == Report {
        chart,
        player,
        day: model.day,
        next_turn: turn,
        receipt: model.homes[player].receipt,
        news: model.news_for(player),
        orders: model.orders_for(player),
        accounts: model.accounts_for(player),
        homecomings: model.homecomings_for(player),
      }
    }

    if turn == 6 { break }
    files = random_files(edit rng, model, turn)
    contents = files.map(file => file.text)
    foretold = game.check(contents)
    expect game.play(contents) == foretold
    expect foretold.map(verdict => if verdict is :refused(_) { none } else { some(verdict) })
      == files.map(file => verdict_on(file, files))

    model.play_turn(files)
    game = Game.load(game.save())
  }
}

// What a player can work out of one boat from its entries alone.
data Tally { day: Int, coins: Int, cargo: List<Int>, calls: List<Call> = [] }

// An entry that was repeated or missed wouldn't be the next of the calls, or would come too soon.
fn Tally.add(edit self, entry: Entry) {
  match entry.event {
    :took(taking) => {
      expect @calls.is_empty() and not taking.calls.is_empty() and entry.day > @day
      @calls = taking.calls
      @day = entry.day - 1
    }
    :called(visit) => {
      ordered = visit.trades.map(outcome => outcome.ordered)
      expect @calls.remove(0) == Call { port: visit.port, trades: ordered }
      expect entry.day > @day + visit.days_waited
      @day = entry.day
      for outcome in visit.trades {
        gain = if outcome.ordered.side is :buy { 1 } else { -1 }
        @cargo[outcome.ordered.good] += gain * outcome.crates
        @coins -= gain * outcome.coins
      }
    }
  }

  expect entry.coins == @coins and entry.cargo.map(crates => Int(crates)) == @cargo
}

// This doesn't use the model's rules, only its random games.
test "over a player's reports, each account adds up, with nothing repeated or missing" (seed: u32) {
  set_time_limit(120s)

  var rng = random.new(seed)
  (start, setup) = random_start(edit rng)
  var game = Game.new(setup)
  var tallies = start.boats.map(boat => Tally { day: 0, coins: boat.coins, cargo: boat.cargo })
  for turn in 1..=12 {
    _ = game.play(random_files(edit rng, start, turn).map(file => file.text))
    for player in 0..start.homes.size {
      report = game.report(player) else panic("the player is in the setup")
      for account in report.accounts {
        expect start.boats[account.boat].owner == player
        edit tally = tallies[account.boat]
        for entry in account.entries {
          tally.add(entry)

          // Nothing comes home faster than a boat could bring it.
          if entry.event is :called(visit) {
            distance = (start.ports[visit.port].league - start.homes[player].league).abs()
            expect entry.day + distance <= report.day
          }
        }

        expect (account.left?.calls else []) == tally.calls

        // A boat that's home tonight has handed in everything.
        for news in report.news {
          if news.day == report.day and news.fact is :boat(seen) and seen.boat == account.boat {
            expect seen.coins == tally.coins
              and seen.cargo.map(crates => Int(crates)) == tally.cargo
          }
        }
      }
    }
  }
}

// This uses only the model's sailing, and not its count of the days.
test "no boat is home before it's due, and one that never waits is home just then" (seed: u32) {
  set_time_limit(120s)

  var rng = random.new(seed)
  var (model, setup) = random_start(edit rng)
  var game = Game.new(setup), reports = List<Report>()
  for turn in 1..=8 {
    files = random_files(edit rng, model, turn)
    _ = game.play(files.map(file => file.text))
    model.play_turn(files)
    for player in 0..model.homes.size {
      reports.push(game.report(player) else panic("the player is in the setup"))
    }
  }

  while model.boats.any(boat => boat.rests.all(rest => rest.day < 8 * 7)) { model.play_day() }
  for report in reports {
    for homecoming in report.homecomings {
      due = homecoming.due else panic("this game has always kept accounts")
      rests = model.boats[homecoming.boat].rests
      rest = rests.first_where(rest => rest.day >= report.day) else panic("all have come home")
      expect report.day <= due.day <= rest.day
      expect rest.has_waited or due.day == rest.day
      expect (due.day == report.day) == (rest.day == report.day)

      // One that's called overdue really is late, and missed that day on the voyage that it's on.
      if due.missed is some(missed) {
        expect missed <= report.day < rest.day and rest.has_waited
        expect rests.all(other => other.day < missed or other.day > report.day)
      }
    }
  }
}
