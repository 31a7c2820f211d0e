// Where each piece of news comes from, how fast it can travel, and that it was true on its date.

part of world

// No boat or home has older news on any subject than it had in `earlier`.
pub spec fn World.is_as_fresh_as(self, earlier: World) -> Bool {
  are_as_fresh(@logbooks, earlier.logbooks) and are_as_fresh(@homes, earlier.homes)
}

spec fn are_as_fresh(later: [Logbook], earlier: [Logbook]) -> Bool {
  later.size == earlier.size and every i in 0..later.size { later[i].is_as_fresh_as(earlier[i]) }
}

// Nobody knows anything sooner than a boat could have brought it from where it happened.
pub spec fn World.no_news_outran_the_boats(self) -> Bool {
  @logbooks.size == @courses.size
    and (every boat in 0..@logbooks.size {
      is_in_reach(@logbooks[boat], @courses[boat].league, @day, @chart)
    })
    and every player in 0..@homes.size {
      is_in_reach(@homes[player], @chart.spec_player_home_league(player), @day, @chart)
    }
}

pub spec fn is_in_reach(logbook: Logbook, league: Int, day: Int, chart: Chart) -> Bool {
  every subject: Subject {
    if logbook.about(subject) is some(news) { could_arrive(news, league, day, chart) }
  }
}

pub spec fn could_arrive(news: News, league: Int, day: Int, chart: Chart) -> Bool {
  match news.fact {
    :boat(seen) => (league - seen.league).abs() <= day - news.day
    :market(seen) =>
      chart.ports.get(seen.port) is some(port) and (league - port.league).abs() <= day - news.day
  }
}

// Whether a piece of news is just what can be seen at a league this evening.
pub spec fn World.shows(self, news: News, league: Int) -> Bool {
  news.day == @day and match news.fact {
    :boat(seen) => seen.league == league
      and @lies_at(seen.boat, league)
      and @holds.get(seen.boat) is some(hold)
      and seen.coins == hold.coins
      and seen.cargo == hold.cargo
    :market(seen) => @chart.ports.get(seen.port)?.league == league
      and @markets.get(seen.port) is some(stalls)
      and seen.quotes.size == stalls.size
      and every good, stall in stalls { seen.quotes[good] == stall.quote() }
  }
}

// Whether two boats have spent the day side by side, or have crossed. A boat is beside itself.
spec fn World.met_by_day(self, a: Int, b: Int, eve: World) -> Bool {
  eve.league_of(a) == eve.league_of(b) and @league_of(a) == @league_of(b)
    or eve.league_of(a) == @league_of(b) and @league_of(a) == eve.league_of(b)
}

// Each boat has heard all that was in last night's logbooks of those that it met by day, and
// nothing else.
spec fn World.are_heard_at_sea(self, logbooks: [Logbook], eve: World) -> Bool {
  logbooks.size == eve.logbooks.size and every boat, logbook in logbooks {
    (every subject: Subject {
      any teller, told in eve.logbooks {
        told.about(subject) == logbook.about(subject) and @met_by_day(teller, boat, eve)
      }
    })
      and every teller, told in eve.logbooks {
        if @met_by_day(teller, boat, eve) { logbook.is_as_fresh_as(told) }
      }
  }
}

// No boat moves more than a league, so those in one place at noon are side by side or crossing.
proof fn noon_is_where_boats_meet(world: World, at_dawn: [Size], eve: World) {
  require at_dawn.size == world.courses.size
  require every boat, league in at_dawn {
    eve.league_of(boat) == league and (world.courses[boat].league - league).abs() <= 1
  }

  claim every a in 0..at_dawn.size {
    every b in 0..at_dawn.size {
      (at_dawn[a] + world.courses[a].league == at_dawn[b] + world.courses[b].league)
        == world.met_by_day(a, b, eve)
    }
  }
}

// Each boat has heard all that was in the `earlier` logbooks of those that it lies with. Anything
// else that it knows, it sees tonight.
spec fn World.has_talked_at_night(self, earlier: [Logbook]) -> Bool {
  @logbooks.size == earlier.size and every boat, logbook in @logbooks {
    (every subject: Subject {
      logbook.about(subject) is some(news) and @shows(news, @league_of(boat))
        or any teller, told in earlier {
          told.about(subject) == logbook.about(subject) and @league_of(teller) == @league_of(boat)
        }
    })
      and every teller, told in earlier {
        if @league_of(teller) == @league_of(boat) { logbook.is_as_fresh_as(told) }
      }
  }
}

// Whether what was in the teller's logbook last night can reach the listener today: the teller met
// by day a boat that lies with the listener tonight. That boat may be either of the two.
spec fn World.can_tell(self, teller: Int, listener: Int, eve: World) -> Bool {
  any go_between in 0..@courses.size {
    @met_by_day(teller, go_between, eve) and @league_of(go_between) == @league_of(listener)
  }
}

// Whatever is new in a boat's logbook, it sees tonight or has heard, word for word, from a boat
// that it met.
spec fn World.boats_learned_fairly(self, eve: World) -> Bool {
  @logbooks.size == eve.logbooks.size and every boat, logbook in @logbooks {
    every subject: Subject {
      logbook.about(subject) == eve.logbooks[boat].about(subject)
        or logbook.about(subject) is some(news) and @shows(news, @league_of(boat))
        or any teller, told in eve.logbooks {
          told.about(subject) == logbook.about(subject) and @can_tell(teller, boat, eve)
        }
    }
  }
}

// No boat keeps anything back from those that it meets.
spec fn World.boats_told_all(self, eve: World) -> Bool {
  every boat, logbook in @logbooks {
    every teller, told in eve.logbooks {
      if @can_tell(teller, boat, eve) { logbook.is_as_fresh_as(told) }
    }
  }
}

// Those two rules follow from the day's two meetings, at sea and then at night.
proof fn meetings_pass_news(dusk: World, eve: World) {
  require dusk.logbooks.size == dusk.courses.size
  require any heard: List<Logbook> {
    dusk.are_heard_at_sea(heard, eve) and dusk.has_talked_at_night(heard)
  }

  claim dusk.boats_learned_fairly(eve) and dusk.boats_told_all(eve)
}

// Whatever is new at a home is in the logbook of a boat that lies in its port tonight.
spec fn World.homes_heard_only_boats(self, earlier: [Logbook]) -> Bool {
  earlier.size == @homes.size and every player in 0..@homes.size {
    every subject: Subject {
      @homes[player].about(subject) == earlier[player].about(subject)
        or was_told(
          @homes[player],
          subject,
          @chart.spec_player_home_league(player),
          @logbooks,
          @leagues(),
        )
    }
  }
}

// Whether a boat has tonight's news of itself, and of the port where it lies.
spec fn World.has_written_up(self, boat: Int) -> Bool {
  logbook = @logbooks.get(boat) else return false
  logbook.date_of(:boat(boat)) >= @day
    and if @chart.ports.find_where(port => port.league == @league_of(boat)) is some(port) {
      logbook.date_of(:market(port)) >= @day
    }
}

// Each boat has tonight's news of the boats and the port where it lies, and has told all that it
// knows to the homes there.
spec fn World.all_was_noted(self) -> Bool {
  @logbooks.size == @courses.size and every boat, logbook in @logbooks {
    league = @league_of(boat)
    (every other in 0..@courses.size {
      if @lies_at(other, league) { logbook.date_of(:boat(other)) >= @day }
    })
      and @has_written_up(boat)
      and every player, home in @homes {
        if @chart.spec_player_home_league(player) == league { home.is_as_fresh_as(logbook) }
      }
  }
}

// Nobody knows anything but what can be seen from where they are, as at the start of a game.
pub spec fn World.knows_only_what_it_sees(self) -> Bool {
  (every boat, logbook in @logbooks { @shows_all_of(logbook, @league_of(boat)) })
    and every player, home in @homes { @shows_all_of(home, @chart.spec_player_home_league(player)) }
}

spec fn World.shows_all_of(self, logbook: Logbook, league: Int) -> Bool {
  every subject: Subject {
    if logbook.about(subject) is some(news) { @shows(news, league) }
  }
}

// `evenings` has a game's world on each evening from its first, and `waiting` the orders that lay
// at home the next morning and `kept` the accounts, whatever they were. Every piece of news, aboard
// or at home, is just what could be seen on the evening of its date.
pub proof fn news_was_true_on_its_date(
  evenings: [World],
  waiting: [List<Instructions>],
  kept: [List<Account>],
) {
  require evenings.size == waiting.size + 1, kept.size == waiting.size
  require evenings[0].day == 0 and evenings[0].knows_only_what_it_sees()
  require every day in 0..waiting.size {
    evenings[day + 1].is_day_after(World {
      ..evenings[day],
      instructions: waiting[day],
      accounts: kept[day],
    })
  }

  claim every day, world in evenings { world.day == day and world.remembers_truly(evenings) }

  truth_lasts(evenings, waiting, kept, evenings.size)
}

spec fn World.remembers_truly(self, evenings: [World]) -> Bool {
  (every logbook in @logbooks { is_true(logbook, evenings) })
    and every home in @homes { is_true(home, evenings) }
}

spec fn is_true(logbook: Logbook, evenings: [World]) -> Bool {
  every subject: Subject {
    if logbook.about(subject) is some(news) {
      evenings.get(news.day) is some(then) and any league: Int { then.shows(news, league) }
    }
  }
}

proof fn truth_lasts(
  evenings: [World],
  waiting: [List<Instructions>],
  kept: [List<Account>],
  days: Int,
) {
  require evenings.size == waiting.size + 1, kept.size == waiting.size, 1 <= days <= evenings.size
  require evenings[0].day == 0 and evenings[0].knows_only_what_it_sees()
  require every day in 0..waiting.size {
    evenings[day + 1].is_day_after(World {
      ..evenings[day],
      instructions: waiting[day],
      accounts: kept[day],
    })
  }

  claim every day in 0..days {
    evenings[day].day == day and evenings[day].remembers_truly(evenings)
  }

  if days > 1 {
    truth_lasts(evenings, waiting, kept, days - 1)
    truth_lasts_a_day(
      World { ..evenings[days - 2], instructions: waiting[days - 2], accounts: kept[days - 2] },
      evenings[days - 1],
      evenings,
    )
  }
}

proof fn truth_lasts_a_day(eve: World, dusk: World, evenings: [World]) {
  require dusk.is_day_after(eve), eve.remembers_truly(evenings)
  require eve.day + 1 < evenings.size, identical(evenings[eve.day + 1], dusk)
  claim dusk.day == eve.day + 1 and dusk.remembers_truly(evenings)

  prove dusk.boats_learned_fairly(eve) and dusk.homes_heard_only_boats(eve.homes)
}
