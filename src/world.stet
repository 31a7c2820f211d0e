// The whole truth of a game, which no player sees, and the order of events in a day.

import bytes { Bytes }
import ./berths { Waiting }
import ./chart { Chart }
import ./luck { Luck }
import ./market { Hold, Stall, Swing, Trader }
import ./meetings { spread, was_told }
import ./news { BoatNews, Logbook, MarketNews, News, Subject }
import ./orders { Orders }
import ./sailing { Course, Instructions }
import ./setup { Setup }

pub const days_in_turn = 7

pub data World {
  chart: Chart,
  seed: Int,
  // The last day that has been played. The game begins on the evening of day 0.
  day: Size,
  // For each port, a stall for each good.
  markets: List<List<Stall>>,
  // For each boat.
  instructions: List<Instructions>,
  courses: List<Course>,
  holds: List<Hold>,
  logbooks: List<Logbook>,
  // For each player, the news that boats have brought to their home port.
  homes: List<Logbook>,
}

pub World is Bytes

pub fn World.new(setup: Setup) -> World {
  claim result.no_news_outran_the_boats()

  chart = setup.chart
  var world = World {
    chart,
    seed: setup.seed,
    day: 0,
    markets: setup.markets,
    instructions: List.filled(chart.boats.size, Instructions {}),
    courses: chart.boats.map(boat => Course { league: chart.home_league(boat.owner) }),
    holds: List.filled_by(chart.boats.size, boat => {
      Hold.new(chart.boats[boat].capacity, setup.purses[boat], chart.goods.size)
    }),
    logbooks: List.filled(chart.boats.size, Logbook.new()),
    homes: List.filled(chart.players.size, Logbook.new()),
  }

  world.spend_night()
  world
}

// The turn that's to be played next, counting from 1.
pub fn World.turn(self) -> Size { turn_after(@day) }

pub fn turn_after(day: Size) -> Size { day / days_in_turn + 1 }

// `orders` has each player's, or none for one who's missing.
pub fn World.play_turn(edit self, orders: [Orders?]) {
  claim @is_as_fresh_as(old self)
  claim if (old self).no_news_outran_the_boats() { @no_news_outran_the_boats() }

  sailing.leave_at_home(edit @instructions, orders, @chart)
  for _ in 0..days_in_turn { @play_day() }
}

// No boat or home has older news on any subject than it had in `earlier`.
pub spec fn World.is_as_fresh_as(self, earlier: World) -> Bool {
  are_as_fresh(@logbooks, earlier.logbooks) and are_as_fresh(@homes, earlier.homes)
}

spec fn are_as_fresh(later: [Logbook], earlier: [Logbook]) -> Bool {
  later.size == earlier.size and every i in 0..later.size { later[i].is_as_fresh_as(earlier[i]) }
}

// Nobody knows anything sooner than a boat could have brought it from where it happened.
pub spec fn World.no_news_outran_the_boats(self) -> Bool {
  @logbooks.size == @courses.size
    and (every boat in 0..@logbooks.size {
      is_in_reach(@logbooks[boat], @courses[boat].league, @day, @chart)
    })
    and every player in 0..@homes.size {
      is_in_reach(@homes[player], @chart.home_league(player), @day, @chart)
    }
}

spec fn is_in_reach(logbook: Logbook, league: Int, day: Int, chart: Chart) -> Bool {
  every subject: Subject {
    if logbook.about(subject) is some(news) { could_arrive(news, league, day, chart) }
  }
}

spec fn could_arrive(news: News, league: Int, day: Int, chart: Chart) -> Bool {
  match news.fact {
    :boat(seen) => (league - seen.league).abs() <= day - news.day
    :market(seen) =>
      chart.ports.get(seen.port) is some(port) and (league - port.league).abs() <= day - news.day
  }
}

fn World.play_day(edit self) {
  claim @is_as_fresh_as(old self)
  claim if (old self).no_news_outran_the_boats() { @no_news_outran_the_boats() }

  // A home learns only what's in the logbook of a boat that lies in its port that night.
  claim @homes_heard_only_boats(old @homes)

  @day += 1
  at_dawn = @leagues()
  @sail_and_trade()
  @meet_at_sea(at_dawn)
  @spend_night()
}

spec fn World.homes_heard_only_boats(self, earlier: [Logbook]) -> Bool {
  earlier.size == @homes.size and every player in 0..@homes.size {
    every subject: Subject {
      @homes[player].about(subject) == earlier[player].about(subject)
        or was_told(@homes[player], subject, @chart.home_league(player), @logbooks, @leagues())
    }
  }
}

fn World.leagues(self) -> List<Size> { @courses.map(course => course.league) }

fn World.sail_and_trade(edit self) {
  claim @courses.size == old @courses.size
  claim every boat in 0..@courses.size {
    (@courses[boat].league - (old @courses)[boat].league).abs() <= 1
  }

  drawn = @luck()
  queues = @sail_or_queue(drawn.lots)
  for port, queue in queues { @work_port(port, queue) }

  for port, edit stalls in @markets {
    for good, edit stall in stalls { stall.restock(drawn.changes[port][good]) }
  }
}

fn World.luck(self) -> Luck { luck.draw(@seed, @day, @courses.size, @swings()) }

fn World.swings(self) -> List<List<Swing>> {
  @markets.map(stalls => stalls.map(stall => stall.swing()))
}

// Whether two worlds have the same setup, as far as luck goes. Their boats and stocks may differ.
pub spec fn World.has_odds_of(self, other: World) -> Bool {
  @seed == other.seed
    and @courses.size == other.courses.size
    and @markets.size == other.markets.size
    and every port, stalls in @markets {
      stalls.size == other.markets[port].size
        and every good, stall in stalls { stall.has_terms_of(other.markets[port][good]) }
    }
}

// Luck carries no news: a day's draws are the same whatever the players have done.
pub proof fn luck_ignores_play(a: World, b: World) {
  require a.has_odds_of(b), a.day == b.day
  claim if a.luck() returns for_a {
    if b.luck() returns for_b { for_a == for_b }
  }
}

// Sails each boat that isn't at its next call, and returns each port's queue of those that are.
fn World.sail_or_queue(edit self, lots: [Size]) -> List<List<Waiting>> {
  var queues = List.filled(@chart.ports.size, List<Waiting>())
  for boat, edit course in @courses {
    home = @chart.home_league(@chart.boats[boat].owner)
    course.take_orders(edit @instructions[boat], home)
    if course.port_reached(@chart) is some(port) {
      queues[port].push(Waiting { boat, days_waited: course.days_waited, lot: lots[boat] })
    } else {
      course.sail(@chart, home)
    }
  }

  queues
}

// The boats that get a berth make their call, and the rest wait another day.
fn World.work_port(edit self, port: Size, queue: [Waiting]) {
  for waiting in queue { @courses[waiting.boat].days_waited += 1 }

  var traders = List<Trader>()
  for berthed in berths.allot(queue, @chart.ports[port].berths) {
    edit course = @courses[berthed.boat]
    course.days_waited = 0
    traders.push(Trader { boat: berthed.boat, trades: course.calls.remove(0).trades })
  }

  market.trade(edit @markets[port], edit @holds, traders)
}

// Boats that cross during the day hail each other. The sum of a boat's two leagues is twice its
// position at noon.
fn World.meet_at_sea(edit self, at_dawn: [Size]) {
  at_noon: List<Size> = List.filled_by(at_dawn.size, boat => at_dawn[boat] + @courses[boat].league)
  spread(edit @logbooks, at_noon, copy @logbooks, at_noon)
}

// Each boat writes up its logbook. Those that lie together then share their news, with each other
// and with the players whose home port it is.
fn World.spend_night(edit self) {
  claim if (old self).no_news_outran_the_boats() { @no_news_outran_the_boats() }

  for boat in 0..@courses.size {
    for news in @seen_from(boat) { @logbooks[boat].note(news) }
  }

  leagues = @leagues()
  spread(edit @logbooks, leagues, copy @logbooks, leagues)

  home_leagues: List<Size> = List.filled_by(@homes.size, player => @chart.home_league(player))
  spread(edit @homes, home_leagues, @logbooks, leagues)
}

// What a boat sees for itself. Everything is seen at one moment of the day, so two pieces of news
// with the same subject and date never disagree.
fn World.seen_from(self, boat: Size) -> List<News> {
  // It's dated today, and is about the place where the boat lies.
  claim every news in result {
    news.day == @day and could_arrive(news, @courses[boat].league, @day, @chart)
  }

  league = @courses[boat].league
  hold = @holds[boat]
  itself = BoatNews { boat, league, coins: hold.coins, cargo: hold.cargo }
  var seen: List<News> = [News { day: @day, fact: :boat(itself) }]

  if @chart.ports.find_where(port => port.league == league) is some(port) {
    quotes = @markets[port].map(stall => stall.quote())
    seen.push(News { day: @day, fact: :market(MarketNews { port, quotes }) })
  }

  seen
}
