import ./helpers { mistake_in }
import ./samples { coast }

test "a setup gives the chart, the markets and the purses" {
  setup = read_setup(coast)
  expect setup.chart.game == "Isla" and setup.seed == 7
  expect setup.chart.goods == ["sugar", "coffee"]
  expect setup.chart.ports[1] == Port { name: "Matanzas", league: 2, berths: 1 }
  expect setup.chart.players[1] == Player { name: "Beto", home: 2 }
  expect setup.chart.boats[2] == Boat { name: "Tiburón", owner: 1, capacity: 20 }
  expect setup.markets[2] == [Stall {}, Stall { stock: 30, room: 50, cheapest: 5, dearest: 20 }]
  expect setup.purses == [100, 50, 200]
}

test "a name or a league can't be used twice" {
  expect mistake_in(coast.replace("sugar coffee", "sugar sugar"), read_setup)
    == (3, :repeated("sugar"))
  expect mistake_in(coast.replace("port Matanzas", "port Habana"), read_setup)
    == (6, :repeated("Habana"))
  expect mistake_in(coast.replace("league 9", "league 2"), read_setup) == (8, :repeated("2"))
  expect mistake_in(coast.replace("port Matanzas league 2 berths 1", ""), read_setup)
    == (7, :repeated("sugar"))
  expect mistake_in(coast.replace("Beto", "Ana"), read_setup) == (13, :repeated("Ana"))
  expect mistake_in(coast.replace("Tiburón", "Paloma"), read_setup) == (14, :repeated("Paloma"))
}

test "numbers are checked against each other" {
  expect mistake_in(coast.replace("berths 2", "berths 0"), read_setup) == (4, :bad_number("0"))
  expect mistake_in(coast.replace("stock 30", "stock 51"), read_setup) == (9, :bad_number("51"))
  expect mistake_in(coast.replace("price 5 20", "price 5 4"), read_setup) == (9, :bad_number("4"))
  expect mistake_in(coast.replace("20 change 0 0", "20 change -1 -2"), read_setup)
    == (9, :bad_number("-2"))
}

test "a name has to be given before it's used" {
  expect mistake_in(coast.replace("stall coffee", "stall rum"), read_setup)
    == (9, :unknown_name("rum"))
  expect mistake_in(coast.replace("home Baracoa", "home Moa"), read_setup)
    == (13, :unknown_name("Moa"))
  expect mistake_in(coast.replace("port Habana league 0 berths 2", ""), read_setup)
    is some((5, :expected(_)))
  expect mistake_in(coast.replace("player Ana home Habana", ""), read_setup)
    is some((11, :expected(_)))
}

test "a setup needs its first three lines" {
  start = each("", "game Isla\n", "game Isla\nseed 7\n", "game Isla\nseed 7\ngoods\n")
  expect read_setup("{start}end") fails Mistake { problem: :expected(_), .. }
}
