// Makes up games and order files, each both as the model holds it and as the library reads it.

import random
import ./model { Boat, Deal, File, Home, Model, Port, Route, Stall, Stop, all_crates }
import /src/helpers { order_file }

// Makes up a short, crowded coast, and returns it with its setup file.
pub fn random_start(edit rng: random.Rng) -> (Model, Text) {
  var model = Model { seed: rng.below(1000), goods: rng.between(1, 3) }
  names = List.filled_by(model.goods, good => "g{good}").join(" ")
  var file: Text = "game G\nseed {model.seed}\ngoods {names}\n"

  // The ports are listed in any order, and so are their stalls.
  for number, league in rng.sample(List.filled_by(8, league => league), rng.between(2, 4)) {
    var port = Port {
      league,
      berths: rng.between(1, 2),
      stalls: List.filled(model.goods, Stall {}),
    }

    file += "port P{number} league {league} berths {port.berths}\n"
    for good in some_goods(edit rng, model) {
      port.stalls[good] = random_stall(edit rng, edit file, good)
    }

    model.ports.push(port)
  }

  for player in 0..rng.between(2, 4) {
    port = rng.below(model.ports.size)
    home = model.ports[port].league
    model.homes.push(Home { league: home })
    file += "player J{player} home P{port}\n"
    for _ in 0..if rng.chance(0.1) { 0 } else { rng.between(1, 3) } {
      boat = Boat {
        owner: player,
        league: home,
        home,
        capacity: rng.below(13),
        coins: rng.below(60),
        cargo: List.filled(model.goods, 0),
      }

      file += "boat B{model.boats.size} hold {boat.capacity} coins {boat.coins}\n"
      model.boats.push(boat)
    }
  }

  model.spend_night()
  (model, file + "end")
}

// Most of the goods, in any order.
fn some_goods(edit rng: random.Rng, model: Model) -> List<Int> {
  var goods = List<Int>()
  for good in 0..model.goods {
    if rng.chance(0.75) { goods.push(good) }
  }

  rng.shuffle(edit goods)
  goods
}

// Makes up a stall, and adds its line to a setup file. Some towns only make a good, some only use
// it, and some change by the same amount every day.
fn random_stall(edit rng: random.Rng, edit file: Text, good: Int) -> Stall {
  room = rng.between(1, 12)
  least = rng.between(-5, 2)
  stall = Stall {
    stock: rng.between(0, room),
    room,
    low: rng.below(4),
    high: rng.between(3, 9),
    least,
    most: least + rng.below(7),
  }

  file += "stall g{good} stock {stall.stock} room {room} "
  file += "price {stall.low} {stall.high} change {least} {stall.most}\n"
  stall
}

// Makes up a route, and adds its calls to its text.
fn random_stops(edit rng: random.Rng, edit file: Text, model: Model) -> List<Stop> {
  var stops = List<Stop>()
  for _ in 0..rng.below(4) {
    var stop = Stop { port: rng.below(model.ports.size), deals: [] }
    file += "call P{stop.port}\n"
    for good in some_goods(edit rng, model) {
      crates = if rng.chance(0.3) { all_crates } else { rng.below(10) }
      deal = Deal { is_buying: rng.chance(0.5), good, crates, limit: rng.below(10) }
      verb = if deal.is_buying { "buy" } else { "sell" }
      number: Text = if crates == all_crates { "all" } else { "{crates}" }
      file += "{verb} {number} g{good} at {deal.limit}\n"
      stop.deals.push(deal)
    }

    stops.push(stop)
  }

  stops
}

fn random_routes(edit rng: random.Rng, model: Model, player: Int) -> Set<Route> {
  var routes = Set<Route>()
  for number, boat in model.boats {
    for kind in ["voyage", "standing"] {
      if boat.owner != player or rng.chance(0.4) { continue }
      var text: Text = "{kind} B{number}\n"
      stops = random_stops(edit rng, edit text, model)
      routes.add(Route { is_voyage: kind == "voyage", boat: number, stops, text })
    }
  }

  routes
}

// Types a file, with its routes in any order, and now and then spoils it.
fn typed(
  edit rng: random.Rng,
  model: Model,
  turn: Int,
  player: Int,
  revision: Int,
  routes: Set<Route>,
) -> File {
  var body: Text = ""
  if revision > 1 or rng.chance(0.5) { body += "revision {revision}\n" }
  for route in rng.sample(routes.keys(), routes.size) { body += route.text }

  var text = order_file("G", turn, "J{player}", body.trim_end())
  is_sound = rng.chance(0.8)
  if not is_sound { text = spoiled(edit rng, text, model, player) }
  File { player, revision, routes, is_sound, text }
}

// Cuts a file short, or gives it a mistake at its start or at its end.
fn spoiled(edit rng: random.Rng, text: [u8], model: Model, player: Int) -> List<u8> {
  // If there's no rival's boat, this names one that doesn't exist.
  rival = model.boats.find_where(boat => boat.owner != player) else model.boats.size
  match rng.below(5) {
    0 => copy text[..rng.below(text.size)]
    1 => text.replace("turn ", "turn 1")
    2 => text.replace("game G", "game H")
    3 => text.replace("\nend", "\ncall Nowhere\nend")
    else => text.replace("\nend", "\nvoyage B{rival}\ncall P0\nend")
  }
}

// Makes up a turn's files, in any order. A player may have none or several, and some are copied or
// typed again.
pub fn random_files(edit rng: random.Rng, model: Model, turn: Int) -> List<File> {
  var files = List<File>()
  for player in 0..model.homes.size {
    for _ in 0..rng.below(4) {
      revision = rng.between(1, 3)
      routes = random_routes(edit rng, model, player)
      file = typed(edit rng, model, turn, player, revision, routes)
      files.push(file)
      if rng.chance(0.2) {
        files.push(typed(edit rng, model, turn, player, revision, routes))
      }

      if rng.chance(0.2) {
        files.push(File { ..file, text: concat(["# A copy\n", file.text]) })
      }
    }
  }

  rng.shuffle(edit files)
  files
}
