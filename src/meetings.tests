import ./news { MarketNews, News }

fn knowing(port: Size, day: Size) -> Logbook {
  var logbook = Logbook.new()
  logbook.note(News { day, fact: :market(MarketNews { port, quotes: [] }) })
  logbook
}

// The date of a logbook's news of each of three ports.
fn dates(logbook: Logbook) -> List<Size?> {
  [0, 1, 2].map(port => logbook.about(:market(port))?.day)
}

test "boats in one place pool their news, and one elsewhere hears nothing" {
  tellers = [knowing(0, 1), knowing(1, 2), knowing(2, 3), knowing(0, 4)]
  var boats = copy tellers
  spread(edit boats, [5, 5, 6, 5], tellers, [5, 5, 6, 5])
  for boat in [0, 1, 3] { expect dates(boats[boat]) == [4, 2, none] }
  expect dates(boats[2]) == [none, none, 3]
}

test "a home hears only the boats in its port, and keeps what it has that's newer" {
  var homes = [knowing(0, 9), Logbook.new()]
  spread(edit homes, [5, 7], [knowing(0, 1), knowing(1, 2), knowing(2, 3)], [5, 5, 6])
  expect dates(homes[0]) == [9, 2, none] and homes[1] == Logbook.new()
}
