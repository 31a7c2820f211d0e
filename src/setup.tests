import ./lines { Problem }
import ./samples { coast }

test "a setup gives the chart, the markets and the purses" {
  setup = read_setup(coast)
  expect setup.chart.game == "Norte" and setup.seed == 7
  expect setup.chart.goods == ["sugar", "coffee"]
  expect setup.chart.ports[1] == Port { name: "Matanzas", league: 2, berths: 1 }
  expect setup.chart.players[1] == Player { name: "Beto", home: 2 }
  expect setup.chart.boats[2] == Boat { name: "Tiburón", owner: 1, capacity: 20 }
  expect setup.markets[2] == [Stall {}, Stall { stock: 30, room: 50, cheapest: 5, dearest: 20 }]
  expect setup.purses == [100, 50, 200]
}

// The mistake in the sample, once some of its text is replaced.
fn mistake_with(right: Str, wrong: Str) -> (Int, Problem)? {
  _ = read_setup(coast.replace(right, wrong)) catch mistake {
    return (mistake.line, mistake.problem)
  }

  none
}

test "a name or a league can't be used twice" {
  expect mistake_with("sugar coffee", "sugar sugar") == (3, :repeated("sugar"))
  expect mistake_with("port Matanzas", "port Habana") == (6, :repeated("Habana"))
  expect mistake_with("league 9", "league 2") == (8, :repeated("2"))
  expect mistake_with("port Matanzas league 2 berths 1", "") == (7, :repeated("sugar"))
  expect mistake_with("Beto", "Ana") == (13, :repeated("Ana"))
  expect mistake_with("Tiburón", "Paloma") == (14, :repeated("Paloma"))
}

test "numbers are checked against each other" {
  expect mistake_with("berths 2", "berths 0") == (4, :bad_number("0"))
  expect mistake_with("stock 30", "stock 51") == (9, :bad_number("51"))
  expect mistake_with("price 5 20", "price 5 4") == (9, :bad_number("4"))
  expect mistake_with("20 change 0 0", "20 change -1 -2") == (9, :bad_number("-2"))
}

test "a name has to be given before it's used" {
  expect mistake_with("stall coffee", "stall rum") == (9, :unknown_name("rum"))
  expect mistake_with("home Baracoa", "home Moa") == (13, :unknown_name("Moa"))
  expect mistake_with("port Habana league 0 berths 2", "") is some((5, :expected(_)))
  expect mistake_with("player Ana home Habana", "") is some((11, :expected(_)))
}

test "a setup needs its first three lines" {
  start = each("", "game Norte\n", "game Norte\nseed 7\n", "game Norte\nseed 7\ngoods\n")
  expect read_setup("{start}end") fails Mistake { problem: :expected(_), .. }
}
