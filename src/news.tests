fn seen(boat: Size, day: Size, league: Size) -> News {
  News { day, fact: :boat(BoatNews { boat, league, coins: 0, cargo: [] }) }
}

fn logbook_of(items: [News]) -> Logbook {
  var logbook = Logbook.new()
  for news in items { logbook.note(news) }
  logbook
}

test "the newer news is kept, whichever is heard first" {
  stale = seen(0, 3, 10)
  fresh = seen(0, 4, 11)
  expect logbook_of([stale, fresh]).about(:boat(0)) == fresh
  expect logbook_of([fresh, stale]).about(:boat(0)) == fresh
}

test "news of the same day doesn't replace what's known" {
  expect logbook_of([seen(0, 3, 10), seen(0, 3, 99)]).about(:boat(0)) == seen(0, 3, 10)
}

test "a port and a boat with the same number are different subjects" {
  market = News { day: 0, fact: :market(MarketNews { port: 0, quotes: [] }) }
  logbook = logbook_of([seen(0, 9, 1), market])
  expect logbook.about(:market(0)) == market and logbook.about(:market(1)) is none
}

test "hearing a logbook takes the newer news on each subject, with its own date" {
  var mine = logbook_of([seen(0, 5, 1), seen(1, 2, 1)])
  mine.hear(logbook_of([seen(0, 4, 2), seen(1, 3, 2), seen(2, 0, 2)]))
  expect mine == logbook_of([seen(0, 5, 1), seen(1, 3, 2), seen(2, 0, 2)])
}
