// The whole truth of a game, which no player sees, and the order of events in a day.

import random
import ./berths { Waiting }
import ./chart { Chart }
import ./market { Hold, Stall, Trader }
import ./orders { Orders }
import ./sailing { Course, Instructions }
import ./setup { Setup }

pub const days_in_turn = 7

pub data World {
  chart: Chart,
  seed: Int,
  // The last day that has been played. The game begins on the evening of day 0.
  day: Size,
  // For each port, a stall for each good.
  markets: List<List<Stall>>,
  // For each boat.
  instructions: List<Instructions>,
  courses: List<Course>,
  holds: List<Hold>,
}

pub fn World.new(setup: Setup) -> World {
  chart = setup.chart
  World {
    chart,
    seed: setup.seed,
    day: 0,
    markets: setup.markets,
    instructions: List.filled(chart.boats.size, Instructions {}),
    courses: chart.boats.map(boat => Course { league: chart.home_league(boat.owner) }),
    holds: List.filled_by(chart.boats.size, boat => {
      Hold.new(chart.boats[boat].capacity, setup.purses[boat], chart.goods.size)
    }),
  }
}

// The turn that's to be played next, counting from 1.
pub fn World.turn(self) -> Size { @day / days_in_turn + 1 }

// `orders` has each player's, or none for one who's missing.
pub fn World.play_turn(edit self, orders: [Orders?]) {
  sailing.leave_at_home(edit @instructions, orders, @chart)
  for _ in 0..days_in_turn { @play_day() }
}

fn World.play_day(edit self) {
  @day += 1

  // How much is drawn never depends on what the players do, so luck carries no news.
  var luck = random.stream(@seed, @day)
  var lots: List<Size> = List.filled_by(@courses.size, boat => boat)
  luck.shuffle(edit lots)

  queues = @sail_or_queue(lots)
  for port, queue in queues { @work_port(port, queue) }

  for edit stalls in @markets {
    for edit stall in stalls {
      stall.restock(luck.between(stall.least_change, stall.most_change))
    }
  }
}

// Sails each boat that isn't at its next call, and returns each port's queue of those that are.
fn World.sail_or_queue(edit self, lots: [Size]) -> List<List<Waiting>> {
  var queues = List.filled(@chart.ports.size, List<Waiting>())
  for boat, edit course in @courses {
    home = @chart.home_league(@chart.boats[boat].owner)
    course.take_orders(edit @instructions[boat], home)
    if course.port_reached(@chart) is some(port) {
      queues[port].push(Waiting { boat, days_waited: course.days_waited, lot: lots[boat] })
    } else {
      course.sail(@chart, home)
    }
  }

  queues
}

// The boats that get a berth make their call, and the rest wait another day.
fn World.work_port(edit self, port: Size, queue: [Waiting]) {
  for waiting in queue { @courses[waiting.boat].days_waited += 1 }

  var traders = List<Trader>()
  for berthed in berths.allot(queue, @chart.ports[port].berths) {
    edit course = @courses[berthed.boat]
    course.days_waited = 0
    traders.push(Trader { boat: berthed.boat, trades: course.calls.remove(0).trades })
  }

  market.trade(edit @markets[port], edit @holds, traders)
}
