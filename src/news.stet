// Dated news, and the logbook in which a boat or a home keeps the latest on each subject.

import bytes { Bytes }

// What a port has of one good, and its price for the next crate. `buy_at` is none if it has no
// crate to sell, and `sell_at` is none if it has no room for another.
pub data Quote { stock: Size, buy_at: Size?, sell_at: Size? }

// A port's market, with a quote for each good.
pub data MarketNews { port: Size, quotes: List<Quote> }

// Where a boat lay, and what it held. `cargo` has the crates of each good.
pub data BoatNews { boat: Size, league: Size, coins: Size, cargo: List<Size> }

pub type Fact = market(MarketNews) | boat(BoatNews)

// A fact, as it was seen on the evening of `day`. The date stays the same however it's passed on.
pub data News { day: Size, fact: Fact }

pub type Subject = market(Size) | boat(Size)

pub fn News.subject(self) -> Subject {
  match @fact {
    :market(market) => :market(market.port)
    :boat(boat) => :boat(boat.boat)
  }
}

pub type Logbook { latest: Map<Subject, News> }
  claim every subject, news in @latest { news.subject() == subject }

pub Logbook is Bytes

pub fn Logbook.new() -> Logbook {
  claim every subject: Subject { result.about(subject) is none }

  Logbook { latest: Map() }
}

pub fn Logbook.about(self, subject: Subject) -> read News? { @latest.get(subject) }

// Whether the latest news of a boat is that it lay at this league on this day.
pub fn Logbook.has_seen(self, boat: Size, league: Size, day: Size) -> Bool {
  @about(:boat(boat)) is some(news)
    and news.day == day
    and news.fact is :boat(seen)
    and seen.league == league
}

pub fn Logbook.all(self, test: fn(News) -> Bool) -> Bool {
  claim result == every subject: Subject {
    if @about(subject) is some(news) { test(news) }
  }

  @latest.all((_, news) => test(news))
}

// The date of the latest news on a subject, or a day before the game began if there's none.
pub spec fn Logbook.date_of(self, subject: Subject) -> Int {
  if @about(subject) is some(news) { news.day } else { -1 }
}

pub spec fn Logbook.is_as_fresh_as(self, other: Logbook) -> Bool {
  every subject: Subject { @date_of(subject) >= other.date_of(subject) }
}

// Writes down a piece of news, unless the logbook already has some as fresh on that subject.
pub fn Logbook.note(edit self, news: News) {
  claim every subject: Subject {
    if subject == news.subject() and news.day > (old self).date_of(subject) {
      @about(subject) == news
    } else {
      @about(subject) == (old self).about(subject)
    }
  }

  // Older news never replaces newer.
  claim @is_as_fresh_as(old self)

  if @about(news.subject()) is some(known) and known.day >= news.day { return }
  @latest[news.subject()] = news
}

// Copies whatever is fresher in another logbook.
pub fn Logbook.hear(edit self, other: Logbook) {
  claim every subject: Subject {
    if other.date_of(subject) > (old self).date_of(subject) {
      @about(subject) == other.about(subject)
    } else {
      @about(subject) == (old self).about(subject)
    }
  }

  claim @is_as_fresh_as(old self) and @is_as_fresh_as(other)

  for _, news in other.latest { @note(news) }
}
