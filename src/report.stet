// What one player is told. Nothing else about the world leaves the library but the saved game.

import ./chart { Chart }
import ./news { Logbook, News, Subject }
import ./sailing { Instructions }
import ./world { World, turn_after }

pub data Report {
  chart: Chart,
  player: Size,
  // The evening on which it's written.
  day: Size,
  // The turn that the player's next file should name.
  next_turn: Size,
  // The latest that has reached home on each port, and then on each boat, in the chart's order.
  // Those that there's no news of are left out.
  news: List<News>,
  // What's waiting at home for each of the player's own boats.
  orders: List<BoatOrders>,
}

pub data BoatOrders { boat: Size, waiting: Instructions }

pub fn report_for(world: World, player: Size) -> Report {
  // All of its news has reached the player's home.
  claim every news in result.news { world.homes[player].about(news.subject()) == news }

  write_report(world.chart, player, world.day, world.homes[player], own_orders(world, player))
}

// This isn't given the world, so it can't let anything slip.
fn write_report(
  chart: Chart,
  player: Size,
  day: Size,
  home: Logbook,
  orders: [BoatOrders],
) -> Report {
  subjects = List.filled_by(chart.ports.size, port => Subject.market(port))
    + List.filled_by(chart.boats.size, boat => Subject.boat(boat))

  var news = List<News>()
  for subject in subjects {
    if home.about(subject) is some(latest) { news.push(latest) }
  }

  Report { chart, player, day, next_turn: turn_after(day), news, orders }
}

fn own_orders(world: World, player: Size) -> List<BoatOrders> {
  // Only what's at home is shown, and never a rival's orders.
  claim every shown in result { world.chart.boats[shown.boat].owner == player }
  claim every shown in result { world.instructions.get(shown.boat) == shown.waiting }

  var orders = List<BoatOrders>()
  for boat, listed in world.chart.boats {
    if listed.owner == player {
      orders.push(BoatOrders { boat, waiting: world.instructions[boat] })
    }
  }

  orders
}

// However two worlds differ away from a player's home, that player gets the same report.
pub proof fn only_home_matters(a: World, b: World, player: Size) {
  require identical(a.chart, b.chart), a.day == b.day
  require player < a.homes.size, player < b.homes.size, identical(a.homes[player], b.homes[player])
  require identical(own_orders(a, player), own_orders(b, player))
  claim if report_for(a, player) returns from_a {
    if report_for(b, player) returns from_b { from_a == from_b }
  }
}
