// What happens in one place has no effect on another that day. So the facts that a boat writes in
// its logbook hold no news of anywhere else.

part of world

// Each market, and each boat that called, is as that one harbor left it. The other boats sailed.
spec fn World.has_worked_from(self, dawn: World) -> Bool {
  opaque
  dawn.luck() returns _
    and @markets.size == dawn.markets.size
    and @courses.size == dawn.courses.size
    and (every port in 0..@markets.size {
      dawn.worked(port) returns _ and @markets[port] == dawn.worked(port).stalls
    })
    and every boat in 0..@courses.size { @has_boat_worked_from(dawn, boat) }
}

spec fn World.has_boat_worked_from(self, dawn: World, boat: Int) -> Bool {
  course = @courses.get(boat) else return false
  before = dawn.courses.get(boat) else return false
  if before.calls.first() is some(call) and before.is_calling_at(call.port, dawn.chart) {
    dawn.worked(call.port) returns _
      and dawn.queue_among(dawn.courses.size, call.port).find(boat) is some(place)
      and dawn.worked(call.port).courses.get(place) == course
      and dawn.worked(call.port).holds.get(place) == @holds.get(boat)
  } else {
    dawn.chart.boat_home_league(boat) returns _
      and course.has_sailed_from(before, dawn.chart, dawn.chart.boat_home_league(boat))
      and @holds.get(boat) == dawn.holds.get(boat)
  }
}

// Whether two worlds have the same setup, as far as luck goes. Their boats and stocks may differ,
// so nothing that's played changes the luck of the days to come.
pub spec fn World.has_odds_of(self, other: World) -> Bool {
  @seed == other.seed
    and @courses.size == other.courses.size
    and @markets.size == other.markets.size
    and every port, stalls in @markets {
      stalls.size == other.markets[port].size
        and every good, stall in stalls { stall.has_terms_of(other.markets[port][good]) }
    }
}

// Luck carries no news: a day's draws are the same whatever the players have done.
pub proof fn luck_ignores_play(a: World, b: World) {
  require a.has_odds_of(b), a.day == b.day
  claim if a.luck() returns for_a {
    if b.luck() returns for_b { for_a == for_b }
  }
}

// Whether two worlds have the same market and the same boats at a league, and the same orders
// waiting for those of the boats whose home it is. Everything elsewhere may differ.
pub spec fn World.is_alike_at(self, other: World, league: Int) -> Bool {
  @chart == other.chart
    and @day == other.day
    and @has_odds_of(other)
    and @has_market_of(other, league)
    and every boat in 0..@courses.size {
      if @courses[boat].league == league or other.courses[boat].league == league {
        @has_boat_of(other, boat)
          and if @chart.spec_boat_home_league(boat) == league {
            @instructions.get(boat) == other.instructions.get(boat)
          }
      }
    }
}

spec fn World.has_market_of(self, other: World, league: Int) -> Bool {
  every port, listed in @chart.ports {
    if listed.league == league { @markets.get(port) == other.markets.get(port) }
  }
}

spec fn World.has_boat_of(self, other: World, boat: Int) -> Bool {
  @courses.get(boat) == other.courses.get(boat) and @holds.get(boat) == other.holds.get(boat)
}

// However two worlds differ elsewhere, a place's market ends the day the same in both, and so does
// each boat that began the day there.
pub proof fn only_the_place_matters(a: World, b: World, league: Int) {
  require a.is_alike_at(b, league)
  claim if a.next_day() returns after_a {
    if b.next_day() returns after_b { after_a.ends_alike(after_b, a, league) }
  }

  if a.next_day() returns after_a {
    if b.next_day() returns after_b {
      work_is_alike(a.next_dawn(), b.next_dawn(), after_a, after_b, league)
    }
  }
}

spec fn World.ends_alike(self, other: World, start: World, league: Int) -> Bool {
  (every port, listed in start.chart.ports {
    if listed.league == league { @markets.get(port) == other.markets.get(port) }
  })
    and every boat, course in start.courses {
      if course.league == league { @has_boat_of(other, boat) }
    }
}

proof fn work_is_alike(a: World, b: World, after_a: World, after_b: World, league: Int) {
  require a.is_alike_at(b, league), after_a.has_worked_from(a), after_b.has_worked_from(b)
  claim after_a.ends_alike(after_b, a, league)

  prove every port, listed in a.chart.ports {
    if listed.league == league and port < a.markets.size {
      a.worked(port) == b.worked(port)
        and a.queue_among(a.courses.size, port) == b.queue_among(b.courses.size, port)
    }
  } by {
    queues_are_alike(a, b, a.courses.size, port, league)
    harbors_are_alike(a, b, port, league)
  }
}

proof fn harbors_are_alike(a: World, b: World, port: Size, league: Int) {
  require a.is_alike_at(b, league), a.chart.ports.get(port)?.league == league
  claim if a.worked(port) returns at_a {
    if b.worked(port) returns at_b { at_a == at_b }
  }

  luck_ignores_play(a, b)
  queues_are_alike(a, b, a.courses.size, port, league)
  if a.luck() returns drawn {
    if a.harbor(port, drawn) returns at_a {
      if b.harbor(port, drawn) returns at_b {
        prove at_a.lots == at_b.lots
        prove at_a.courses == at_b.courses
        prove at_a.holds == at_b.holds
      }
    }
  }
}

proof fn queues_are_alike(a: World, b: World, count: Int, port: Int, league: Int) {
  require a.is_alike_at(b, league), a.chart.ports.get(port)?.league == league
  claim a.queue_among(count, port) == b.queue_among(count, port)

  if count > 0 { queues_are_alike(a, b, count - 1, port, league) }
}
