// Reads one player's order file. README.md describes it.
//
// The reader sees only the chart and the turn's number, so a refusal can't give away any news.

import ./chart { Chart, is_same_name }
import ./lines { Line, Mistake, read_lines }
import ./market { Side, Trade, max_amount }

// A day at a port's berth, and what to trade there.
pub data Call { port: Size, trades: List<Trade> = [] }

// A voyage is sailed once. Standing orders are sailed whenever the boat has no voyage waiting.
pub type Kind = voyage | standing

pub data Route { kind: Kind, boat: Size, calls: List<Call> = [] }

// The routes go by boat and then by kind, however they were typed, so the same orders are equal.
pub data Orders { player: Size, revision: Int, routes: List<Route> }

// Whether every port and good that's named is one of the chart's.
pub spec fn Orders.is_on_chart(self, chart: Chart) -> Bool {
  every route in @routes { are_on_chart(route.calls, chart) }
}

pub spec fn are_on_chart(calls: [Call], chart: Chart) -> Bool {
  every call in calls {
    call.port < chart.ports.size and every trade in call.trades { trade.good < chart.goods.size }
  }
}

pub fn read_orders(file: [u8], chart: Chart, turn: Size) -> Orders fails Mistake {
  // No file, however damaged, can stop a turn.
  claim never panics

  // Nobody gives orders to another player's boat.
  claim if succeeds {
    every route in result.routes { chart.boats.get(route.boat)?.owner == result.player }
  }

  claim if succeeds { result.is_on_chart(chart) }

  // A boat has one voyage at most, and one set of standing orders.
  claim if succeeds {
    every i, route in result.routes {
      every earlier in result.routes[..i] {
        earlier.boat != route.boat or earlier.kind != route.kind
      }
    }
  }

  lines = read_lines(file)
  player = read_heading(lines, chart, turn)

  var revision = 1, body = lines[3..lines.size - 1]
  if lines[3].words is ["revision", number] {
    revision = lines[3].number_in(number, 1, Int.max_value())
    body = body[1..]
  }

  var routes = List<Route>()
  for line in body {
    match line.words {
      ["voyage", name] =>
        start_route(edit routes, :voyage, own_boat(line, name, chart, player), line)
      ["standing", name] =>
        start_route(edit routes, :standing, own_boat(line, name, chart, player), line)
      else => {
        edit route =
          routes.last() else fail line.mistake(:expected("`voyage BOAT` or `standing BOAT`"))
        extend_route(edit route.calls, line, chart)
      }
    }
  }

  routes.sort_by(route => (route.boat, Int(route.kind)))
  Orders { player, revision, routes }
}

// Checks the first three lines, and returns the player that they name.
fn read_heading(lines: [Line], chart: Chart, turn: Size) -> Size {
  require lines.size > 0 and lines[lines.size - 1].words is ["end"]

  // The last line is `end`, which none of these match, so each that passes has another after it.
  ["game", game] = lines[0].words else fail lines[0].mistake(:expected("`game NAME`"))
  if not is_same_name(game, chart.game) { fail lines[0].mistake(:wrong_game(chart.game)) }

  ["turn", number] = lines[1].words else fail lines[1].mistake(:expected("`turn NUMBER`"))
  if lines[1].number_in(number, 1, Int.max_value()) != turn {
    fail lines[1].mistake(:wrong_turn(turn))
  }

  ["player", name] = lines[2].words else fail lines[2].mistake(:expected("`player NAME`"))
  lines[2].known(chart.find_player(name), name)
}

fn own_boat(line: Line, name: Str, chart: Chart, player: Size) -> Size {
  boat = line.known(chart.find_boat(name), name)
  if chart.boats[boat].owner != player { fail line.mistake(:not_your_boat(name)) }
  boat
}

fn start_route(edit routes: List<Route>, kind: Kind, boat: Size, line: Line) {
  if routes.any(route => route.kind == kind and route.boat == boat) {
    fail line.mistake(:repeated(line.words.join(" ")))
  }

  routes.push(Route { kind, boat })
}

fn extend_route(edit calls: List<Call>, line: Line, chart: Chart) {
  if line.words is ["call", port] {
    calls.push(Call { port: line.known(chart.find_port(port), port) })
    return
  }

  trade = read_trade(line, chart)
  edit call = calls.last() else fail line.mistake(:expected("a `call` before its trades"))

  // Otherwise a short file could have a boat buy and sell the same crates all day.
  if call.trades.any(other => other.good == trade.good) {
    fail line.mistake(:repeated(chart.goods[trade.good]))
  }

  call.trades.push(trade)
}

fn read_trade(line: Line, chart: Chart) -> Trade {
  form = "`call PORT`, `buy NUMBER GOOD at PRICE` or `sell NUMBER GOOD at PRICE`"
  [verb, crates, good, "at", limit] = line.words else fail line.mistake(:expected(form))

  Trade {
    side: Side.from_name(verb) else fail line.mistake(:expected(form)),
    good: line.known(chart.find_good(good), good),
    crates: if crates == "all" { max_amount } else { line.amount(crates) },
    limit: line.amount(limit),
  }
}
