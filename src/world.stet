// The whole truth of a game, which no player sees, and the order of events in a day. The rules that
// its claims name are in claims/, and the forms in which it's saved are in save_versions.stet.

part claims/bookkeeping
part claims/fitting
part claims/homecoming
part claims/locality
part claims/secrecy
part claims/terms
part claims/voyages
part save_versions

import bytes { Bytes }
import ./account { Account, Entry, Taking, Visit, days_waited_in, waits_in }
import ./chart { Chart }
import ./harbor { Harbor }
import ./inbox { Receipt, Ruling }
import ./luck { Luck }
import ./market { Hold, Stall, Swing }
import ./meetings { spread, was_told }
import ./news { BoatNews, Logbook, MarketNews, News, Subject }
import ./orders { Orders, are_on_chart }
import ./sailing { Course, Instructions, days_from }
import ./setup { Setup }

pub const days_in_turn = 7

pub data World {
  chart: Chart,
  seed: Int,
  // The last day that has been played. The game begins on the evening of day 0.
  day: Size,
  // For each port, a stall for each good.
  markets: List<List<Stall>>,
  // For each boat.
  instructions: List<Instructions>,
  courses: List<Course>,
  holds: List<Hold>,
  logbooks: List<Logbook>,
  accounts: List<Account>,
  // For each player, the news that boats have brought to their home port.
  homes: List<Logbook>,
  // For each player, what became of their orders for the last turn. It's empty in a new game, and
  // in one that was saved before there were receipts, until a turn is played.
  receipts: List<Receipt> = [],
}

pub fn World.new(setup: Setup) -> World {
  claim result.no_news_outran_the_boats()
  claim if setup.is_whole() { result.fits_its_chart() }
  claim result.day == 0 and result.knows_only_what_it_sees()

  chart = setup.chart
  var world = World {
    chart,
    seed: setup.seed,
    day: 0,
    markets: setup.markets,
    instructions: List.filled(chart.boats.size, Instructions {}),
    courses: chart.boats.map(boat => Course { league: chart.player_home_league(boat.owner) }),
    holds: List.filled_by(chart.boats.size, boat => {
      Hold.new(chart.boats[boat].capacity, setup.purses[boat], chart.goods.size)
    }),
    logbooks: List.filled(chart.boats.size, Logbook.new()),
    accounts: List.filled(chart.boats.size, Account {}),
    homes: List.filled(chart.players.size, Logbook.new()),
  }

  world.spend_night()
  world
}

// The turn that's to be played next, counting from 1.
pub fn World.turn(self) -> Size { turn_after(@day) }

pub fn turn_after(day: Size) -> Size { day / days_in_turn + 1 }

// `rulings` has one for each player.
pub fn World.play_turn(edit self, rulings: [Ruling]) {
  claim @is_as_fresh_as(old self)
  claim if (old self).no_news_outran_the_boats() { @no_news_outran_the_boats() }
  claim @is_turn_after(old self, rulings) and @has_receipts_of(rulings)
  claim @reports_each_entry_once(old self)
  claim if (old self).fits_its_chart()
      and rulings.size == @chart.players.size
      and every ruling in rulings {
        if ruling is :accepted(orders) { orders.is_on_chart(@chart) }
      } {
    @fits_its_chart()
  }

  sailing.leave_at_home(edit @instructions, rulings, @chart)
  @receipts = rulings.map(ruling => ruling.receipt())

  // What came home in the last turn was in its reports.
  for edit account in @accounts { account.arrived.clear() }
  @play_week()
}

fn World.play_week(edit self) {
  claim @is_as_fresh_as(old self)
  claim if (old self).no_news_outran_the_boats() { @no_news_outran_the_boats() }
  claim @is_days_after(old self, 7)
  claim @continues_accounts_of(old self)
  claim if (old self).fits_its_chart() { @fits_its_chart() }

  for day in 0..days_in_turn {
    invariant @is_days_after(old self, day)

    spec eve = self
    @play_day()
    proof if eve.fits_its_chart() { day_keeps_fitting(self, eve) }
    proof day_continues_accounts(self, eve)
  }
}

// A day has five steps. Each rule that's claimed of it is spelled out and explained in claims/.
fn World.play_day(edit self) {
  spec eve = old self
  spec dawn = eve.next_dawn()

  claim @day == eve.day + 1 and @has_odds_of(eve)
  claim eve.next_dawn() returns _ and @has_worked_from(dawn)
  claim @has_kept_rules_of_sailing(dawn, eve) by { work_keeps_its_rules(self, dawn) }
  claim @has_kept_accounts(dawn, eve)
  claim @is_as_fresh_as(eve) and @all_was_noted() and @homes_heard_only_boats(eve.homes)
  claim @boats_learned_fairly(eve) and @boats_told_all(eve) by { meetings_pass_news(self, eve) }
  claim if eve.no_news_outran_the_boats() { @no_news_outran_the_boats() }

  @begin_day()
  at_dawn = @leagues()
  @sail_and_trade()
  @meet_at_sea(at_dawn)
  prove @are_heard_at_sea(@logbooks, eve) by { noon_is_where_boats_meet(self, at_dawn, eve) }
  @spend_night()
  @carry_accounts(at_dawn)
}

fn World.leagues(self) -> List<Size> {
  claim result.size == @courses.size and every boat, league in result { @lies_at(boat, league) }

  @courses.map(course => course.league)
}

// The boats that are free at home take up their orders.
fn World.begin_day(edit self) {
  claim @day == old @day + 1
  claim @courses.size == old @courses.size and @instructions.size == old @instructions.size
  claim every boat in 0..@courses.size {
    @chart.boat_home_league(boat) returns _
      and boat < @instructions.size
      and @courses[boat].has_taken_orders(
        @instructions[boat],
        (old @courses)[boat],
        (old @instructions)[boat],
        @chart.boat_home_league(boat),
      )
  }

  claim @accounts.size == old @accounts.size
  claim every boat in 0..@accounts.size { @has_entered_orders(old self, boat) }

  @day += 1
  for boat, edit course in @courses {
    home = @chart.boat_home_league(boat)
    kind = course.take_orders(edit @instructions[boat], home) else continue
    days = Size(course.days_to_home(@chart, home))
    @accounts[boat].note_orders(@day, Taking { kind, calls: course.calls }, days, @holds[boat])
  }
}

// Each boat that's at its next call spends the day in that harbor, and the others sail.
fn World.sail_and_trade(edit self) {
  spec dawn = old self

  claim @courses.size == dawn.courses.size and @holds.size == dawn.holds.size
  claim every boat in 0..@courses.size {
    (@courses[boat].league - dawn.courses[boat].league).abs() <= 1
  }

  claim @has_worked_from(dawn)
  claim @has_odds_of(dawn)

  claim @accounts.size == dawn.accounts.size
  claim every boat, account in @accounts { @has_entered_call(account, dawn, boat) }

  drawn = @luck()
  queues = List.filled_by(@markets.size, port => @queue_at(port))
  harbors = List.filled_by(@markets.size, port => @harbor(port, drawn).at_dusk())
  @markets = harbors.map(harbor => harbor.stalls)
  for boat, edit course in @courses {
    // Without this, the proof takes a long search.
    invariant every done in 0..boat { @has_boat_worked_from(dawn, done) }

    if course.port_reached(@chart) is some(port) {
      place = queues[port].find(boat) else panic("a boat that's at its call is in the queue")
      @holds[boat] = harbors[port].holds[place]
      if harbors[port].outcomes[place] is some(trades) {
        visit = Visit { port, days_waited: course.days_waited, trades }
        @accounts[boat].note_call(boat, @day, visit, @holds[boat])
      }

      course = harbors[port].courses[place]
    } else {
      course.sail(@chart, @chart.boat_home_league(boat))
    }
  }
}

// The boats that want a berth at a port today.
fn World.queue_at(self, port: Size) -> List<Size> {
  claim result == @queue_among(@courses.size, port)

  var queue = List<Size>()
  for boat, course in @courses {
    if course.port_reached(@chart) == port { queue.push(boat) }
  }

  queue
}

fn World.harbor(self, port: Size, drawn: Luck) -> Harbor {
  queue = @queue_at(port)
  Harbor {
    berths: @chart.ports[port].berths,
    stalls: @markets[port],
    changes: drawn.changes[port],
    lots: queue.map(boat => drawn.lots[boat]),
    courses: queue.map(boat => @courses[boat]),
    holds: queue.map(boat => @holds[boat]),
  }
}

fn World.luck(self) -> Luck { luck.draw(@seed, @day, @courses.size, @swings()) }

fn World.swings(self) -> List<List<Swing>> {
  @markets.map(stalls => stalls.map(stall => stall.swing()))
}

// The sum of a boat's two leagues is twice its position at noon.
fn World.places_at_noon(self, at_dawn: [Size]) -> List<Size> {
  List.filled_by(at_dawn.size, boat => at_dawn[boat] + @courses[boat].league)
}

// Boats that cross during the day hail each other.
fn World.meet_at_sea(edit self, at_dawn: [Size]) {
  at_noon = @places_at_noon(at_dawn)
  spread(edit @logbooks, at_noon, copy @logbooks, at_noon)
}

// Accounts change hands at the same two meetings as news does, but only within a fleet.
fn World.carry_accounts(edit self, at_dawn: [Size]) {
  claim @accounts.size == old @accounts.size
  claim every boat, written in old @accounts { @has_carried(written, at_dawn, boat) }

  at_noon = @places_at_noon(at_dawn)
  at_night = @leagues()
  for boat, edit account in @accounts {
    if account.away.is_empty() { continue }

    fleet = @chart.boats_of(@chart.boats[boat].owner)
    account.travel(fleet, at_noon, at_night, @chart.boat_home_league(boat))
  }
}

// Each boat writes up its logbook. Those that lie together then share their news, with each other
// and with the players whose home port it is.
fn World.spend_night(edit self) {
  claim if (old self).no_news_outran_the_boats() { @no_news_outran_the_boats() }
  claim @is_as_fresh_as(old self) and @all_was_noted() and @homes_heard_only_boats(old @homes)
  claim @has_talked_at_night(old @logbooks)

  @write_logbooks()
  leagues = @leagues()
  spread(edit @logbooks, leagues, copy @logbooks, leagues)

  home_leagues: List<Size> =
    List.filled_by(@homes.size, player => @chart.player_home_league(player))
  spread(edit @homes, home_leagues, @logbooks, leagues)
}

fn World.write_logbooks(edit self) {
  claim @logbooks.size == old @logbooks.size
  claim every boat, logbook in @logbooks { logbook.is_as_fresh_as((old @logbooks)[boat]) }
  claim every boat, logbook in @logbooks {
    every subject: Subject {
      logbook.about(subject) == (old @logbooks)[boat].about(subject)
        or logbook.about(subject) is some(news) and @shows(news, @league_of(boat))
    }
  }

  claim every boat in 0..@courses.size { @has_written_up(boat) }

  for boat in 0..@courses.size {
    seen = @seen_from(boat)
    for at, news in seen {
      invariant every i in 0..at {
        boat < @logbooks.size and @logbooks[boat].date_of(seen[i].subject()) >= @day
      }

      @logbooks[boat].note(news)
    }
  }
}

// What a boat sees for itself. Everything is seen at one moment of the day, so two pieces of news
// with the same subject and date never disagree.
fn World.seen_from(self, boat: Size) -> List<News> {
  // It's true this evening, and is about the place where the boat lies.
  claim every news in result { @shows(news, @league_of(boat)) }
  claim result.first()?.subject() == Subject.boat(boat)
  claim if @chart.ports.find_where(port => port.league == @league_of(boat)) is some(port) {
    result.get(1)?.subject() == Subject.market(port)
  }

  league = @courses[boat].league
  hold = @holds[boat]
  itself = BoatNews { boat, league, coins: hold.coins, cargo: hold.cargo }
  var seen: List<News> = [News { day: @day, fact: :boat(itself) }]

  if @chart.ports.find_where(port => port.league == league) is some(port) {
    quotes = @markets[port].map(stall => stall.quote())
    seen.push(News { day: @day, fact: :market(MarketNews { port, quotes }) })
  }

  seen
}
