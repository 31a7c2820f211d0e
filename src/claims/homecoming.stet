// What a boat's due day says about when it really gets home.

part of world

// Whether this is the day that its owner is to be told, from what's at home.
pub spec fn World.is_told_due(self, boat: Size, told: Size?) -> Bool {
  account = @accounts.get(boat) else return false
  home = @chart.spec_boat_home_league(boat)
  if @is_seen_at_home(boat) {
    return told is some(day) and day == @day + days_from(home, account.calls_left, @chart, home)
  }

  if account.home_day is not none and account.due_day is some(due) {
    told is some(day) and day == max(due, @day + 1)
  } else {
    told is none
  }
}

// A boat is overdue just if it's away, and the day counted from its newest entry to have come home
// is today or earlier. That's the day that its owner is told it has missed.
pub spec fn World.is_told_missed(self, boat: Size, told: Size?) -> Bool {
  account = @accounts.get(boat) else return false
  is_overdue = not @is_seen_at_home(boat)
    and account.home_day is not none
    and account.due_day is some(due)
    and due <= @day

  if is_overdue { told == account.due_day } else { told is none }
}

// Whether the news at a boat's home is that it lies there tonight.
pub spec fn World.is_seen_at_home(self, boat: Size) -> Bool {
  @chart.boats.get(boat) is some(listed)
    and @homes.get(listed.owner) is some(home)
    and home.about(:boat(boat)) is some(news)
    and news.day == @day
    and news.fact is :boat(seen)
    and seen.league == @chart.spec_boat_home_league(boat)
}

// Whether a boat lies at home with no calls left.
spec fn World.is_free(self, boat: Int) -> Bool {
  @courses.get(boat) is some(course) and course.is_free_at(@chart.spec_boat_home_league(boat))
}

// `evenings` has a game's world on each evening from one on which a boat is free at home to the
// next, and `eves` has each as the next day found it. If its owner is `told` a day on any evening
// after the first, the boat isn't home before that day. If it never waits for a berth, it's home
// just then.
pub proof fn due_day_is_kept(evenings: [World], eves: [World], boat: Size, at: Size, told: Size?) {
  require are_days_of_a_voyage(evenings, eves, boat), evenings[eves.size].is_free(boat)
  require 1 <= at <= eves.size, evenings[at].is_told_due(boat, told)

  spec back = evenings[eves.size]
  claim told is some(day) and evenings[at].day <= day <= back.day
  claim (told == evenings[at].day) == (at == eves.size)
  claim if every evening in evenings { evening.days_waited(boat) == 0 } { told == back.day }

  // So the same holds of its next voyage.
  claim back.days_waited(boat) == 0

  voyage_is_counted(evenings, eves, boat, eves.size)
  home_sees_its_boat(evenings[at], eves[at - 1], boat)
  day_keeps_fitting(evenings[at], eves[at - 1])
  homecoming_leaves_nothing_away(evenings[at], eves[at - 1], boat)
}

// If a boat's owner is told on the last of these evenings that it has `missed` a day, that day has
// come and the boat isn't home. It has been kept waiting for a berth, and but for the waits that
// home hasn't heard of, it would have been home on just that day.
pub proof fn overdue_boat_is_late(evenings: [World], eves: [World], boat: Size, missed: Size) {
  require are_days_of_a_voyage(evenings, eves, boat), eves.size >= 1
  require evenings[eves.size].is_told_missed(boat, missed)

  spec now = evenings[eves.size]
  claim missed <= now.day and now.league_of(boat) != now.chart.spec_boat_home_league(boat)
  claim any evening in evenings { evening.days_waited(boat) > 0 }
  claim missed == now.soonest_home(boat) - now.unheard_waits(boat)

  voyage_is_counted(evenings, eves, boat, eves.size)
  home_sees_its_boat(now, eves[eves.size - 1], boat)
}

// The boat is free on the first evening, and not again before the last.
pub spec fn are_days_of_a_voyage(evenings: [World], eves: [World], boat: Size) -> Bool {
  evenings.size == eves.size + 1
    and evenings[0].is_free(boat)
    and evenings[0].days_waited(boat) == 0
    and (every i in 1..eves.size { not evenings[i].is_free(boat) })
    and every i, eve in eves {
      eve.fits_its_chart() and eve.goes_on_from(evenings[i]) and evenings[i + 1].is_day_after(eve)
    }
}

// Between two days, any orders may be left at home, and the last reports' entries put away.
spec fn World.goes_on_from(self, evening: World) -> Bool {
  identical(self, World { ..evening, instructions: @instructions, accounts: @accounts })
    and (identical(@accounts, evening.accounts) or are_put_away(@accounts, evening.accounts))
}

// The day on which a boat really gets home, if it waits no more.
spec fn World.soonest_home(self, boat: Int) -> Int {
  course = @courses.get(boat) else return @day
  @day + days_from(course.league, course.calls, @chart, @chart.spec_boat_home_league(boat))
}

// The days that a boat has waited, and that are in no entry at home.
spec fn World.unheard_waits(self, boat: Int) -> Int {
  account = @accounts.get(boat) else return 0
  waits_in(account.away) + @days_waited(boat)
}

// A boat that's under orders is behind its due day by just the waits that home hasn't heard of.
spec fn World.is_counted(self, boat: Int) -> Bool {
  course = @courses.get(boat) else return false
  (if course.calls.is_empty() { course.days_waited == 0 })
    and if not @is_free(boat) {
      @accounts.get(boat) is some(account)
        and account.home_day is not none
        and account.due_day is some(due)
        and due + @unheard_waits(boat) == @soonest_home(boat)
    }
}

proof fn voyage_is_counted(evenings: [World], eves: [World], boat: Size, days: Size) {
  require are_days_of_a_voyage(evenings, eves, boat), days <= eves.size
  claim every i in 0..=days { evenings[i].is_counted(boat) }
  claim every i in 1..=days {
    evenings[i].soonest_home(boat) <= evenings[days].soonest_home(boat)
  }

  claim if every evening in evenings { evening.days_waited(boat) == 0 } {
    every i in 1..=days {
      evenings[i].soonest_home(boat) == evenings[days].soonest_home(boat)
        and (evenings[i].is_free(boat) or evenings[i].unheard_waits(boat) == 0)
    }
  }

  if days > 0 {
    voyage_is_counted(evenings, eves, boat, days - 1)
    before = evenings[days - 1]
    eve = eves[days - 1]
    prove eve.is_counted(boat) and eve.is_free(boat) == before.is_free(boat)
    day_is_counted(evenings[days], eve, boat)
  }
}

// Only a day of waiting puts a boat back, and nothing brings it forward.
proof fn day_is_counted(dusk: World, eve: World, boat: Size) {
  require dusk.is_day_after(eve), eve.fits_its_chart(), eve.is_counted(boat)
  claim dusk.is_counted(boat)
  claim if not eve.is_free(boat) {
    eve.soonest_home(boat) <= dusk.soonest_home(boat)
      and if dusk.days_waited(boat) == 0 { dusk.soonest_home(boat) == eve.soonest_home(boat) }
  }

  claim if not dusk.is_free(boat)
      and dusk.days_waited(boat) == 0
      and (eve.is_free(boat) or eve.unheard_waits(boat) == 0) {
    dusk.unheard_waits(boat) == 0
  }

  dawn = eve.next_dawn()
  prove dusk.chart == eve.chart and dusk.day == eve.day + 1
  prove dusk.has_obeyed_orders(eve) and dusk.has_kept_accounts(dawn, eve)
  prove any written: Account { dusk.has_kept_account(written, dawn, eve, boat) }
  prove every written: Account {
    if dusk.has_kept_account(written, dawn, eve, boat) { dusk.is_counted(boat) }
  } by {
    if dusk.has_kept_account(written, dawn, eve, boat) {
      call_is_counted(dusk, written, dawn, boat)
      travel_is_counted(dusk, written, dawn.leagues(), boat)
    }
  }
}

proof fn call_is_counted(dusk: World, written: Account, dawn: World, boat: Size) {
  require dusk.has_entered_call(written, dawn, boat), boat < dawn.courses.size
  claim written.due_day == dawn.accounts[boat].due_day
  claim waits_in(written.away)
    == waits_in(dawn.accounts[boat].away)
      + if dusk.courses.get(boat)?.calls == dawn.courses[boat].calls {
        0
      } else {
        dawn.days_waited(boat)
      }
}

// A wait that comes home moves from the entries that are away to the due day.
proof fn travel_is_counted(dusk: World, written: Account, at_dawn: [Size], boat: Size) {
  require dusk.has_carried(written, at_dawn, boat)
  claim if written.due_day is some(was) {
    dusk.accounts[boat].due_day is some(due)
      and due + waits_in(dusk.accounts[boat].away) == was + waits_in(written.away)
  }
}

// A home has tonight's news of its boat lying there just if it does.
proof fn home_sees_its_boat(dusk: World, eve: World, boat: Size) {
  require dusk.is_day_after(eve), eve.fits_its_chart(), boat < eve.courses.size
  claim dusk.is_seen_at_home(boat)
    == (dusk.league_of(boat) == dusk.chart.spec_boat_home_league(boat))

  day_keeps_fitting(dusk, eve)
  prove dusk.chart == eve.chart and dusk.day == eve.day + 1
  prove dusk.boats_learned_fairly(eve) and dusk.homes_heard_only_boats(eve.homes)
  prove dusk.all_was_noted()
  prove every logbook in eve.logbooks { logbook.date_of(:boat(boat)) <= eve.day }
  prove every home in eve.homes { home.date_of(:boat(boat)) <= eve.day }
  prove every logbook in dusk.logbooks {
    if logbook.about(:boat(boat)) is some(news) and news.day == dusk.day {
      news.fact is :boat(seen) and seen.league == dusk.league_of(boat)
    }
  }
}
