import ./inbox { settle }
import ./orders { Call }
import ./samples { coast, coast_file }
import ./setup { read_setup }

const ana = 0
const beto = 1

// The game after some turns, in the first of which Ana sent Paloma to Baracoa and back.
fn after(turns: Size, setup: Str = coast) -> World {
  var game = World.new(read_setup(setup))
  file = coast_file(1, "Ana", "voyage Paloma\ncall Baracoa")
  for _ in 0..turns { game.play_turn(settle([file], game.chart, game.turn())) }

  game
}

fn dates(report: Report) -> List<(Subject, Size)> {
  report.news.map(news => (news.subject(), news.day))
}

test "a report has the date of each piece of news, and nothing on what's unheard of" {
  report = report_for(after(2), ana)
  expect report.day == 14 and report.next_turn == 3
  expect dates(report) == [(:market(0), 14), (:boat(0), 0), (:boat(1), 14)]

  // Paloma lay at Baracoa on days 9 and 10, passed Matanzas on 17, and was home on 19.
  expect dates(report_for(after(3), ana)) == [
    (:market(0), 21),
    (:market(1), 17),
    (:market(2), 10),
    (:boat(0), 21),
    (:boat(1), 21),
    (:boat(2), 10),
  ]
}

test "what's different far away changes a report only once a boat is back from there" {
  elsewhere = coast.replace("stock 30", "stock 1").replace("coins 200", "coins 3")
  turns = each(0..4)
  is_same = report_for(after(turns), ana) == report_for(after(turns, elsewhere), ana)
  expect is_same == (turns < 3)
}

test "a report shows the orders that wait for the player's own boats, and no others" {
  var game = after(0)
  game.instructions[1].standing.push(Call { port: 1 })
  expect report_for(game, ana).orders == [
    BoatOrders { boat: 0, waiting: Instructions {} },
    BoatOrders { boat: 1, waiting: game.instructions[1] },
  ]

  expect report_for(game, beto) == report_for(after(0), beto)
}
