// What one player is told. Nothing else about the world leaves the library but the saved game.

import ./account { Account, BoatAccount }
import ./chart { Chart }
import ./inbox { Receipt }
import ./news { Logbook, News, Subject }
import ./sailing { Course, Instructions }
import ./world { World, turn_after }

pub data Report {
  chart: Chart,
  player: Size,
  // The evening on which it's written.
  day: Size,
  // The turn that the player's next file should name.
  next_turn: Size,
  // What became of the player's own orders for the turn before that. It's none in a new game, and
  // in one that was saved before there were receipts, until a turn is played.
  receipt: Receipt?,
  // The latest that has reached home on each port, and then on each boat, in the chart's order.
  // Those that there's no news of are left out.
  news: List<News>,
  // What's waiting at home for each of the player's own boats.
  orders: List<BoatOrders>,
  // What has come home of the account of each of the player's own boats, in the chart's order.
  accounts: List<BoatAccount>,
  // When each of the player's own boats is due home, in the same order.
  homecomings: List<Homecoming>,
}

pub data BoatOrders { boat: Size, waiting: Instructions }

// `due` is none only for a boat that has been away since before its game kept accounts.
pub data Homecoming { boat: Size, due: Due? }

// The evening on which a boat lies at home with no calls left, and the turn of the next morning.
// The day is the report's own just if the boat is home now, and is otherwise later.
pub data Due {
  day: Size,
  turn: Size,
  // The day that the boat has missed, or none if it isn't overdue. If it is, `day` is tomorrow.
  missed: Size? = none,
}

pub fn report_for(world: World, player: Size) -> Report {
  claim result.tells_home(world, player)

  write_report(
    world.chart,
    player,
    world.day,
    world.receipts.get(player),
    world.homes[player],
    own_orders(world, player),
    own_accounts(world, player),
    own_homecomings(world, player),
  )
}

// Whether a report has the receipt, news, orders, accounts and due days that are at the player's
// home, and no others.
pub spec fn Report.tells_home(self, world: World, player: Int) -> Bool {
  @chart == world.chart
    and @player == player
    and @day == world.day
    and @next_turn == world.day / 7 + 1
    and @receipt == world.receipts.get(player)
    and world.homes.get(player) is some(home)
    and @has_news_of(home)
    and are_own_orders(@orders, world, player)
    and are_own_accounts(@accounts, world, player)
    and are_own_homecomings(@homecomings, world, player)
    and @homecomings.size == @accounts.size
    and every i, shown in @homecomings { shown.boat == @accounts[i].boat }
}

spec fn Report.has_news_of(self, home: Logbook) -> Bool {
  (every news in @news { home.about(news.subject()) == news })
    and (every port in 0..@chart.ports.size {
      if home.about(:market(port)) is some(news) { @news.has(news) }
    })
    and every boat in 0..@chart.boats.size {
      if home.about(:boat(boat)) is some(news) { @news.has(news) }
    }
}

spec fn are_own_orders(orders: [BoatOrders], world: World, player: Int) -> Bool {
  (every shown in orders {
    world.chart.boats.get(shown.boat)?.owner == player
      and world.instructions.get(shown.boat) == shown.waiting
  })
    and every boat, listed in world.chart.boats {
      if listed.owner == player {
        any shown in orders { shown.boat == boat }
      }
    }
}

// Each of the player's boats is there once, in the chart's order, and no rival's is.
spec fn are_own_accounts(accounts: [BoatAccount], world: World, player: Int) -> Bool {
  (every shown in accounts {
    world.chart.boats.get(shown.boat)?.owner == player
      and world.accounts.get(shown.boat) is some(account)
      and shown.entries == account.arrived
      and shown.left?.day == account.home_day
      and if shown.left is some(left) { left.calls == account.calls_left }
  })
    and (every i in 1..accounts.size { accounts[i - 1].boat < accounts[i].boat })
    and every boat, listed in world.chart.boats {
      if listed.owner == player {
        any shown in accounts { shown.boat == boat }
      }
    }
}

spec fn are_own_homecomings(homecomings: [Homecoming], world: World, player: Int) -> Bool {
  (every shown in homecomings {
    world.chart.boats.get(shown.boat)?.owner == player
      and world.is_told_due(shown.boat, shown.due?.day)
      and world.is_told_missed(shown.boat, if shown.due is some(due) { due.missed } else { none })
      and if shown.due is some(due) { 7 * (due.turn - 1) < due.day + 1 <= 7 * due.turn }
  })
    and every boat, listed in world.chart.boats {
      if listed.owner == player {
        any shown in homecomings { shown.boat == boat }
      }
    }
}

// This isn't given the world, so it can't let anything slip.
fn write_report(
  chart: Chart,
  player: Size,
  day: Size,
  receipt: Receipt?,
  home: Logbook,
  orders: [BoatOrders],
  accounts: [BoatAccount],
  homecomings: [Homecoming],
) -> Report {
  claim result.has_news_of(home)

  subjects = List.filled_by(chart.ports.size, port => Subject.market(port))
    + List.filled_by(chart.boats.size, boat => Subject.boat(boat))

  var news = List<News>()
  for at, subject in subjects {
    invariant every i in 0..at {
      if home.about(subjects[i]) is some(latest) { news.has(latest) }
    }

    if home.about(subject) is some(latest) { news.push(latest) }
  }

  Report {
    chart,
    player,
    day,
    next_turn: turn_after(day),
    receipt,
    news,
    orders,
    accounts,
    homecomings,
  }
}

fn own_orders(world: World, player: Size) -> List<BoatOrders> {
  // Only what's at home is shown, and never a rival's orders.
  claim are_own_orders(result, world, player)

  world.chart.boats_of(player).map(boat => BoatOrders { boat, waiting: world.instructions[boat] })
}

fn own_accounts(world: World, player: Size) -> List<BoatAccount> {
  claim are_own_accounts(result, world, player)

  world.chart.boats_of(player).map(boat => world.accounts[boat].at_home(boat))
}

fn own_homecomings(world: World, player: Size) -> List<Homecoming> {
  claim are_own_homecomings(result, world, player)

  world.chart.boats_of(player).map(boat => {
    due = when_due(world.chart, boat, world.day, world.homes[player], world.accounts[boat])
    Homecoming { boat, due }
  })
}

// This isn't given the boat's course, which would tell of waits that home hasn't heard of.
fn when_due(chart: Chart, boat: Size, today: Size, home: Logbook, account: Account) -> Due? {
  // A boat that lies at home has handed in all its entries, but may be waiting for a berth there.
  league = chart.boat_home_league(boat)
  if home.has_seen(boat, league, today) {
    days = Course { league, calls: account.calls_left }.days_to_home(chart, league)
    return due_on(Size(today + days))
  }

  // An account that was opened at sea holds nothing that home knows until an entry comes.
  if account.home_day is none { return none }

  // A boat that's overdue can't be home before tomorrow.
  counted = try account.due_day
  if counted <= today { Due { ..due_on(today + 1), missed: counted } } else { due_on(counted) }
}

fn due_on(day: Size) -> Due { Due { day, turn: turn_after(day) } }

// Whether two worlds have the same chart and date, and the same receipt, news, orders and accounts
// at a player's home. A boat that lies there has its calls with it.
pub spec fn have_same_home(a: World, b: World, player: Int) -> Bool {
  identical(a.chart, b.chart)
    and a.day == b.day
    and a.receipts.get(player) == b.receipts.get(player)
    and identical(a.homes.get(player), b.homes.get(player))
    and every boat, listed in a.chart.boats {
      if listed.owner == player {
        a.instructions.get(boat) == b.instructions.get(boat)
          and a.accounts.get(boat) is some(in_a)
          and b.accounts.get(boat) is some(in_b)
          and in_a.arrived == in_b.arrived
          and in_a.home_day == in_b.home_day
          and (in_a.home_day is none or in_a.calls_left == in_b.calls_left)
          and (in_a.home_day is none or in_a.due_day == in_b.due_day)
          and if a.is_seen_at_home(boat) { in_a.calls_left == in_b.calls_left }
      }
    }
}

// However two worlds differ away from a player's home, that player gets the same report.
pub proof fn only_home_matters(a: World, b: World, player: Size) {
  require have_same_home(a, b, player)
  claim if report_for(a, player) returns from_a {
    if report_for(b, player) returns from_b { from_a == from_b }
  }
}
