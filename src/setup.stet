// Reads the file that a game starts from. README.md describes it.

import ./chart { Boat, Chart, Player, Port, is_same_name }
import ./lines { Line, Mistake, read_lines }
import ./market { Amount, Stall, max_amount }

// `markets` has each port's stall for each good, and `purses` each boat's coins.
pub data Setup {
  chart: Chart,
  seed: Int,
  markets: List<List<Stall>> = [],
  purses: List<Amount> = [],
}

pub spec fn Setup.is_whole(self) -> Bool {
  @chart.is_whole()
    and @markets.size == @chart.ports.size
    and every stalls in @markets { stalls.size == @chart.goods.size }
}

pub fn read_setup(file: [u8]) -> Setup fails Mistake {
  claim if succeeds { result.is_whole() }

  lines = read_lines(file)

  // The last line is `end`, which none of these match, so each that passes has another after it.
  ["game", game] = lines[0].words else fail lines[0].mistake(:expected("`game NAME`"))
  ["seed", seed] = lines[1].words else fail lines[1].mistake(:expected("`seed NUMBER`"))
  var setup = Setup {
    chart: Chart { game, goods: read_goods(lines[2]) },
    seed: lines[1].number_in(seed, 0, Int.max_value()),
  }

  for line in lines[3..lines.size - 1] {
    match line.words {
      ["port", ..] => setup.add_port(line)
      ["stall", ..] => setup.add_stall(line)
      ["player", ..] => setup.add_player(line)
      ["boat", ..] => setup.add_boat(line)
      else => fail line.mistake(:expected("`port`, `stall`, `player`, `boat` or `end`"))
    }
  }

  setup
}

fn read_goods(line: Line) -> List<Text> {
  if line.words is not ["goods", _, ..] { fail line.mistake(:expected("`goods NAME NAME ...`")) }

  var goods = List<Text>()
  for name in line.words[1..] {
    if goods.any(good => is_same_name(good, name)) { fail line.mistake(:repeated(name)) }
    goods.push(name)
  }

  goods
}

fn Setup.add_port(edit self, line: Line) {
  ["port", name, "league", league, "berths", berths] =
    line.words else fail line.mistake(:expected("`port NAME league NUMBER berths NUMBER`"))

  // With no berth, a boat that called here would wait for ever.
  port = Port { name, league: line.amount(league), berths: line.number_in(berths, 1, max_amount) }
  if @chart.find_port(name) is not none { fail line.mistake(:repeated(name)) }
  if @chart.ports.any(other => other.league == port.league) { fail line.mistake(:repeated(league)) }

  @chart.ports.push(port)
  @markets.push(List.filled(@chart.goods.size, Stall {}))
}

fn Setup.add_stall(edit self, line: Line) {
  if @markets.is_empty() { fail line.mistake(:expected("a `port` before its stalls")) }
  ["stall", name, "stock", stock, "room", room, "price", low, high, "change", least, most] =
    line.words else fail line.mistake(
      :expected("`stall GOOD stock NUMBER room NUMBER price LOW HIGH change LOW HIGH`")
    )

  edit stall = @markets[@markets.size - 1][line.known(@chart.find_good(name), name)]
  if stall.room > 0 { fail line.mistake(:repeated(name)) }

  crates = line.number_in(room, 1, max_amount)
  cheapest = line.amount(low)
  least_change = line.number_in(least, -max_amount, max_amount)
  stall = Stall {
    stock: line.number_in(stock, 0, crates),
    room: crates,
    cheapest,
    dearest: line.number_in(high, cheapest, max_amount),
    least_change,
    most_change: line.number_in(most, least_change, max_amount),
  }
}

fn Setup.add_player(edit self, line: Line) {
  ["player", name, "home", home] =
    line.words else fail line.mistake(:expected("`player NAME home PORT`"))

  if @chart.find_player(name) is not none { fail line.mistake(:repeated(name)) }
  @chart.players.push(Player { name, home: line.known(@chart.find_port(home), home) })
}

fn Setup.add_boat(edit self, line: Line) {
  if @chart.players.is_empty() {
    fail line.mistake(:expected("a `player` before their boats"))
  }

  ["boat", name, "hold", capacity, "coins", coins] =
    line.words else fail line.mistake(:expected("`boat NAME hold NUMBER coins NUMBER`"))

  if @chart.find_boat(name) is not none { fail line.mistake(:repeated(name)) }
  @chart.boats.push(Boat { name, owner: @chart.players.size - 1, capacity: line.amount(capacity) })
  @purses.push(line.amount(coins))
}
