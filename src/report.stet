// What one player is told. Nothing else about the world leaves the library but the saved game.

import ./account { Account, BoatAccount }
import ./chart { Chart }
import ./inbox { Receipt }
import ./news { Logbook, News, Subject }
import ./sailing { Course, Instructions }
import ./world { World, turn_after }

pub data Report {
  chart: Chart,
  player: Size,
  // The evening on which it's written.
  day: Size,
  // The turn that the player's next file should name.
  next_turn: Size,
  // What became of the player's own orders for the turn before that. It's none in a new game, and
  // in one that was saved before there were receipts, until a turn is played.
  receipt: Receipt?,
  // The latest that has reached home on each port, and then on each boat, in the chart's order.
  // Those that there's no news of are left out.
  news: List<News>,
  // What's waiting at home for each of the player's own boats, in the chart's order.
  orders: List<BoatOrders>,
  // What has come home of each one's account, in the same order.
  accounts: List<BoatAccount>,
  // When each is due home, in the same order.
  homecomings: List<Homecoming>,
}

pub data BoatOrders { boat: Size, waiting: Instructions }

// `due` is none only for a boat that has been away since before its game kept accounts.
pub data Homecoming { boat: Size, due: Due? }

// The evening on which a boat lies at home with no calls left, and the turn of the next morning.
// The day is the report's own just if the boat is home now, and is otherwise later.
pub data Due {
  day: Size,
  turn: Size,
  // The day that the boat has missed, or none if it isn't overdue. If it is, `day` is tomorrow.
  missed: Size? = none,
}

// This is given the whole world, and must take from it only what's at the player's home. Nothing in
// its types sees to that. Its claim and `only_home_matters` do, so a new field needs a line in
// `tells_home`, and whatever it's made from needs one in `have_same_home`.
pub fn report_for(world: World, player: Size) -> Report {
  claim result.tells_home(world, player)

  chart = world.chart
  home = world.homes[player]
  fleet = chart.boats_of(player)
  Report {
    chart,
    player,
    day: world.day,
    next_turn: turn_after(world.day),
    receipt: world.receipts.get(player),
    news: latest_news(home, chart),
    orders: fleet.map(boat => BoatOrders { boat, waiting: world.instructions[boat] }),
    accounts: fleet.map(boat => world.accounts[boat].at_home(boat)),
    homecomings: fleet.map(boat => {
      Homecoming { boat, due: when_due(chart, boat, world.day, home, world.accounts[boat]) }
    }),
  }
}

fn latest_news(home: Logbook, chart: Chart) -> List<News> {
  claim is_all_news_in(result, home, chart)

  subjects = List.filled_by(chart.ports.size, port => Subject.market(port))
    + List.filled_by(chart.boats.size, boat => Subject.boat(boat))

  var news = List<News>()
  for at, subject in subjects {
    invariant every i in 0..at {
      if home.about(subjects[i]) is some(latest) { news.has(latest) }
    }

    if home.about(subject) is some(latest) { news.push(latest) }
  }

  news
}

// This isn't given the boat's course, which would tell of waits that home hasn't heard of.
fn when_due(chart: Chart, boat: Size, today: Size, home: Logbook, account: Account) -> Due? {
  // A boat that lies at home has handed in all its entries, but may be waiting for a berth there.
  league = chart.boat_home_league(boat)
  if home.has_seen(boat, league, today) {
    days = Course { league, calls: account.calls_left }.days_to_home(chart, league)
    return due_on(Size(today + days))
  }

  // An account that was opened at sea holds nothing that home knows until an entry comes.
  if not account.has_any_entry_come_home() { return none }

  // A boat that's overdue can't be home before tomorrow.
  counted = try account.due_day
  if counted <= today { Due { ..due_on(today + 1), missed: counted } } else { due_on(counted) }
}

fn due_on(day: Size) -> Due { Due { day, turn: turn_after(day) } }

// Whether a report has the receipt, news, orders, accounts and due days that are at the player's
// home, and no others.
pub spec fn Report.tells_home(self, world: World, player: Int) -> Bool {
  @chart == world.chart
    and @player == player
    and @day == world.day
    and @next_turn == world.day / 7 + 1
    and @receipt == world.receipts.get(player)
    and world.homes.get(player) is some(home)
    and is_all_news_in(@news, home, @chart)
    and @lists_own_boats()
    and (every shown in @orders { world.instructions.get(shown.boat) == shown.waiting })
    and (every shown in @accounts { is_account_at_home(shown, world) })
    and every shown in @homecomings { is_due_as_home_counts(shown, world) }
}

spec fn is_all_news_in(shown: [News], home: Logbook, chart: Chart) -> Bool {
  (every news in shown { home.about(news.subject()) == news })
    and (every port in 0..chart.ports.size {
      if home.about(:market(port)) is some(news) { shown.has(news) }
    })
    and every boat in 0..chart.boats.size {
      if home.about(:boat(boat)) is some(news) { shown.has(news) }
    }
}

// The three lists of boats run side by side. They have each of the player's boats once, in the
// chart's order, and no rival's.
spec fn Report.lists_own_boats(self) -> Bool {
  boats = @orders.map(shown => shown.boat)
  @accounts.map(shown => shown.boat) == boats
    and @homecomings.map(shown => shown.boat) == boats
    and (every boat in boats { @chart.boats.get(boat)?.owner == @player })
    and (every i in 1..boats.size { boats[i - 1] < boats[i] })
    and every boat, listed in @chart.boats {
      if listed.owner == @player { boats.has(boat) }
    }
}

spec fn is_account_at_home(shown: BoatAccount, world: World) -> Bool {
  world.accounts.get(shown.boat) is some(account)
    and shown.entries == account.arrived
    and shown.left?.day == account.home_day
    and if shown.left is some(left) { left.calls == account.calls_left }
}

spec fn is_due_as_home_counts(shown: Homecoming, world: World) -> Bool {
  world.is_told_due(shown.boat, shown.due?.day)
    and world.is_told_missed(shown.boat, if shown.due is some(due) { due.missed } else { none })
    and if shown.due is some(due) { 7 * (due.turn - 1) < due.day + 1 <= 7 * due.turn }
}

// Whether two worlds have the same chart and date, and the same receipt, news, orders and accounts
// at a player's home. A boat that lies there has its calls with it.
pub spec fn have_same_home(a: World, b: World, player: Int) -> Bool {
  identical(a.chart, b.chart)
    and a.day == b.day
    and a.receipts.get(player) == b.receipts.get(player)
    and identical(a.homes.get(player), b.homes.get(player))
    and every boat, listed in a.chart.boats {
      if listed.owner == player {
        a.instructions.get(boat) == b.instructions.get(boat)
          and a.accounts.get(boat) is some(in_a)
          and b.accounts.get(boat) is some(in_b)
          and in_a.arrived == in_b.arrived
          and in_a.home_day == in_b.home_day
          and (in_a.home_day is none or in_a.calls_left == in_b.calls_left)
          and (in_a.home_day is none or in_a.due_day == in_b.due_day)
          and if a.is_seen_at_home(boat) { in_a.calls_left == in_b.calls_left }
      }
    }
}

// However two worlds differ away from a player's home, that player gets the same report.
pub proof fn only_home_matters(a: World, b: World, player: Size) {
  require have_same_home(a, b, player)
  claim if report_for(a, player) returns from_a {
    if report_for(b, player) returns from_b { from_a == from_b }
  }
}
