// Plays random games through the library's exports, and through a slow, plain version of the rules
// in README.md. The model forgets nothing: everyone keeps every fact that has ever reached them.

import random
import /src/news { BoatNews, Fact, MarketNews, News, Quote }
import /turns { Game }

const goods = 2
const port_count = 3
const player_count = 3
const boat_count = 6

data Stall { stock: Int, room: Int, low: Int, high: Int }
data Port { league: Int, berths: Int, stalls: List<Stall> }
data Deal { is_buying: Bool, good: Int, crates: Int, limit: Int }
data Stop { port: Int, deals: List<Deal> }

data Boat {
  league: Int,
  home: Int,
  capacity: Int,
  coins: Int,
  cargo: List<Int> = [0, 0],
  stops: List<Stop> = [],
  voyage: List<Stop> = [],
  standing: List<Stop> = [],
  waited: Int = 0,
  knows: Set<News> = Set(),
}

data Home { league: Int, knows: Set<News> = Set() }

data Model {
  seed: Int,
  day: Int = 0,
  ports: List<Port> = [],
  boats: List<Boat> = [],
  homes: List<Home> = [],
}

fn Stall.price(self, crate: Int) -> Int { @high - (@high - @low) * (crate - 1) / max(@room - 1, 1) }

fn Model.play_day(edit self) {
  @day += 1
  var luck = random.stream(@seed, @day), lots = List.filled_by(boat_count, boat => boat)
  luck.shuffle(edit lots)

  at_dawn = @boats.map(boat => boat.league)
  var calling = List<Int>()
  for number, edit boat in @boats {
    if boat.stops.is_empty() and boat.league == boat.home {
      boat.stops = if boat.voyage.is_empty() { boat.standing } else { boat.voyage }
      boat.voyage = []
    }

    goal = if boat.stops.is_empty() { boat.home } else { @ports[boat.stops[0].port].league }
    if goal > boat.league {
      boat.league += 1
    } else if goal < boat.league {
      boat.league -= 1
    } else if not boat.stops.is_empty() {
      calling.push(number)
    }
  }

  for port in 0..port_count {
    @work(port, calling.filter(boat => @boats[boat].league == @ports[port].league), lots)
  }

  for edit port in @ports {
    for edit stall in port.stalls {
      stall.stock = min(max(stall.stock + luck.between(-2, 2), 0), stall.room)
    }
  }

  at_noon = copy @boats
  for a, edit boat in @boats {
    for b, other in at_noon {
      if at_dawn[a] == other.league and at_dawn[b] == boat.league {
        boat.knows.add_all(other.knows)
      }
    }
  }

  @spend_night()
}

fn Model.work(edit self, port: Int, take queue: List<Int>, lots: [Int]) {
  var berthed = List<Int>()
  while berthed.size < @ports[port].berths
      and queue.find_max_by(boat => @boats[boat].waited * boat_count - lots[boat]) is some(next) {
    berthed.push(queue.remove(next))
  }

  // No boat's deals come to more than 2 goods of 9 crates.
  for _ in 0..18 {
    for boat in berthed { @boats[boat].deal_a_crate(edit @ports[port].stalls) }
  }

  for boat in queue { @boats[boat].waited += 1 }
  for boat in berthed {
    @boats[boat].waited = 0
    _ = @boats[boat].stops.remove(0)
  }
}

fn Boat.deal_a_crate(edit self, edit stalls: [Stall]) {
  for edit deal in @stops[0].deals {
    edit stall = stalls[deal.good]
    price = stall.price(if deal.is_buying { stall.stock } else { stall.stock + 1 })
    can_buy =
      stall.stock > 0 and price <= deal.limit and price <= @coins and @cargo.sum() < @capacity
    can_sell = stall.stock < stall.room and price >= deal.limit and @cargo[deal.good] > 0
    if deal.crates == 0 or not (if deal.is_buying { can_buy } else { can_sell }) { continue }

    gain = if deal.is_buying { 1 } else { -1 }
    deal.crates -= 1
    stall.stock -= gain
    @cargo[deal.good] += gain
    @coins -= gain * price
    return
  }
}

fn Model.spend_night(edit self) {
  var sights = List<(Int, Fact)>()
  for number, boat in @boats {
    cargo: List<Size> = [boat.cargo[0], boat.cargo[1]]
    seen = BoatNews { boat: number, league: boat.league, coins: boat.coins, cargo }
    sights.push((boat.league, :boat(seen)))
  }

  for number, port in @ports {
    quotes = port.stalls.map(stall => Quote {
      stock: stall.stock,
      buy_at: if stall.stock == 0 { none } else { stall.price(stall.stock) },
      sell_at: if stall.stock == stall.room { none } else { stall.price(stall.stock + 1) },
    })

    sights.push((port.league, :market(MarketNews { port: number, quotes })))
  }

  at_dusk = copy @boats
  for edit boat in @boats {
    for (league, fact) in sights {
      if league == boat.league { boat.knows.add(News { day: @day, fact }) }
    }

    for other in at_dusk {
      if other.league == boat.league { boat.knows.add_all(other.knows) }
    }

    for edit home in @homes {
      if home.league == boat.league { home.knows.add_all(boat.knows) }
    }
  }
}

fn Home.latest(self) -> List<News> {
  facts = @knows.keys()
  var latest = List<News>()
  for port in 0..port_count {
    about = facts.filter(news => news.fact is :market(seen) and seen.port == port)
    if about.max_by(news => news.day) is some(news) { latest.push(news) }
  }

  for boat in 0..boat_count {
    about = facts.filter(news => news.fact is :boat(seen) and seen.boat == boat)
    if about.max_by(news => news.day) is some(news) { latest.push(news) }
  }

  latest
}

// Makes up a short, crowded coast, and returns it with its setup file. Player p has boats 2p and
// 2p + 1.
fn random_start(edit rng: random.Rng) -> (Model, Text) {
  var model = Model { seed: rng.below(1000) }, league = 0
  var file: Text = "game G\nseed {model.seed}\ngoods g0 g1\n"
  for number in 0..port_count {
    league += rng.between(1, 3)
    var port = Port { league, berths: rng.between(1, 2), stalls: [] }
    file += "port P{number} league {league} berths {port.berths}\n"
    for good in 0..goods {
      room = rng.between(1, 12)
      stall = Stall {
        stock: rng.between(0, room),
        room,
        low: rng.below(4),
        high: rng.between(3, 9),
      }

      file += "stall g{good} stock {stall.stock} room {room} "
      file += "price {stall.low} {stall.high} change -2 2\n"
      port.stalls.push(stall)
    }

    model.ports.push(port)
  }

  for player in 0..player_count {
    port = rng.below(port_count)
    home = model.ports[port].league
    model.homes.push(Home { league: home })
    file += "player J{player} home P{port}\n"
    for _ in 0..2 {
      boat = Boat { league: home, home, capacity: rng.below(9), coins: rng.below(60) }
      file += "boat B{model.boats.size} hold {boat.capacity} coins {boat.coins}\n"
      model.boats.push(boat)
    }
  }

  model.spend_night()
  (model, file + "end")
}

// Makes up a route, and adds its lines to an order file.
fn random_route(edit rng: random.Rng, edit file: Text) -> List<Stop> {
  var stops = List<Stop>()
  for _ in 0..rng.below(4) {
    var stop = Stop { port: rng.below(port_count), deals: [] }
    file += "call P{stop.port}\n"
    for good in rng.sample([0, 1], rng.below(3)) {
      deal = Deal { is_buying: rng.chance(0.5), good, crates: rng.below(10), limit: rng.below(10) }
      verb = if deal.is_buying { "buy" } else { "sell" }
      file += "{verb} {deal.crates} g{good} at {deal.limit}\n"
      stop.deals.push(deal)
    }

    stops.push(stop)
  }

  stops
}

// Makes up a turn's files, in any order and with some players missing, and tells the model.
fn random_files(edit rng: random.Rng, edit model: Model, turn: Int) -> List<List<u8>> {
  var files = List<List<u8>>()
  for player in 0..player_count {
    if rng.chance(0.3) { continue }

    var file: Text = "game G\nturn {turn}\nplayer J{player}\n"
    for boat in [2 * player, 2 * player + 1] {
      if rng.chance(0.5) {
        file += "voyage B{boat}\n"
        model.boats[boat].voyage = random_route(edit rng, edit file)
      }

      if rng.chance(0.5) {
        file += "standing B{boat}\n"
        model.boats[boat].standing = random_route(edit rng, edit file)
      }
    }

    files.push(concat([file, "end"]))
  }

  rng.shuffle(edit files)
  files
}

test "every report agrees with the model's, through saving and loading" (seed: u32) {
  set_time_limit(120s)

  var rng = random.new(seed)
  var (model, setup) = random_start(edit rng)
  var game = Game.new(setup)
  for turn in 1..=5 {
    expect game.play(random_files(edit rng, edit model, turn))
      .all(verdict => verdict is :accepted(_))
    for _ in 0..7 { model.play_day() }

    game = Game.load(game.save())
    for player, home in model.homes { expect game.report(player)?.news == home.latest() }
  }
}
