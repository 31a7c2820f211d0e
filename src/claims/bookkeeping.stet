// What a day adds to each boat's account, and how far its entries get.

part of world

// Each boat has entered just what it did, and then the entries have gone just as far as its owner's
// boats took them. `dawn` is the world once the boats had looked for orders.
spec fn World.has_kept_accounts(self, dawn: World, eve: World) -> Bool {
  @accounts.size == eve.accounts.size and every boat in 0..@accounts.size {
    any written: Account { @has_kept_account(written, dawn, eve, boat) }
  }
}

// `written` is the boat's account with the day's entries, before they've gone anywhere.
spec fn World.has_kept_account(self, written: Account, dawn: World, eve: World, boat: Int) -> Bool {
  dawn.has_entered_orders(eve, boat)
    and @has_entered_call(written, dawn, boat)
    and dawn.leagues() returns _
    and @has_carried(written, dawn.leagues(), boat)
}

// A boat that has taken orders has entered them and counted their days, and its whole account is
// home. Any other has entered nothing.
spec fn World.has_entered_orders(self, eve: World, boat: Int) -> Bool {
  account = @accounts.get(boat) else return false
  before = eve.accounts.get(boat) else return false
  course = eve.courses.get(boat) else return account == before
  waiting = eve.instructions.get(boat) else return false
  eve.chart.boat_home_league(boat) returns _
    and if course.kind_taken(waiting, eve.chart.boat_home_league(boat)) is some(kind) {
      account.arrived.last() is some(entry)
        and account.has_noted_orders(before, entry)
        and @is_state_in(entry, boat)
        and entry.event is :took(taking)
        and taking.kind == kind
        and taking.calls == course.calls_with(waiting, eve.chart.boat_home_league(boat))
        and account.due_day is some(due)
        and due == eve.day + days_from(course.league, taking.calls, eve.chart, course.league)
    } else {
      identical(account, before)
    }
}

// A boat that has made a call has entered it, with its wait and with just the trades that changed
// its hold. Any other has entered nothing, and its hold hasn't changed.
spec fn World.has_entered_call(self, account: Account, dawn: World, boat: Int) -> Bool {
  before = dawn.accounts.get(boat) else return false
  course = dawn.courses.get(boat) else return identical(account, before)
  if @courses.get(boat)?.calls == course.calls {
    return identical(account, before) and @holds.get(boat) == dawn.holds.get(boat)
  }

  account.away.last() is some(entry)
    and account.has_noted_call(before, entry, boat)
    and @is_state_in(entry, boat)
    and @courses.get(boat) is some(after)
    and after.has_called(course)
    and entry.tells_of(course.calls[0])
    and entry.event is :called(visit)
    and visit.days_waited == course.days_waited
    and dawn.holds.get(boat) is some(laden)
    and @holds.get(boat) is some(hold)
    and hold.has_done(visit.trades, laden)
    and dawn.is_outcome_in_harbor(visit, boat)
}

// Whether these are the outcomes, and so the reasons, that `Harbor.at_dusk` gave this boat.
spec fn World.is_outcome_in_harbor(self, visit: Visit, boat: Int) -> Bool {
  @worked(visit.port) returns _
    and @queue_among(@courses.size, visit.port).find(boat) is some(place)
    and @worked(visit.port).outcomes.get(place) is some(some(outcomes))
    and outcomes == visit.trades
}

spec fn World.is_state_in(self, entry: Entry, boat: Int) -> Bool {
  entry.day == @day
    and @holds.get(boat) is some(hold)
    and entry.coins == hold.coins
    and entry.cargo == hold.cargo
}

// The boats of its owner have pooled a boat's entries when they met by day, and again at night, and
// those at home have handed them in. No other boat has had any part in it.
spec fn World.has_carried(self, written: Account, at_dawn: [Size], boat: Int) -> Bool {
  account = @accounts.get(boat) else return false
  if written.away.is_empty() { return identical(account, written) }

  listed = @chart.boats.get(boat) else return false
  @chart.boats_of(listed.owner) returns _
    and @leagues() returns _
    and @places_at_noon(at_dawn) returns _
    and account.has_travelled(
      written,
      @chart.boats_of(listed.owner),
      @places_at_noon(at_dawn),
      @leagues(),
      @chart.spec_player_home_league(listed.owner),
    )
}

// No entry is stranded: when a boat lies at home, so does all of its account. So a save can't keep
// the entries of a boat that keeps coming home.
pub proof fn homecoming_leaves_nothing_away(dusk: World, eve: World, boat: Size) {
  require dusk.is_day_after(eve), eve.fits_its_chart(), boat < eve.accounts.size
  claim if dusk.league_of(boat) == dusk.chart.spec_boat_home_league(boat) {
    dusk.accounts[boat].away.is_empty()
  }

  day_keeps_fitting(dusk, eve)
  prove dusk.has_kept_accounts(eve.next_dawn(), eve)
}

// The entries that come home in a turn, followed by those that don't, are those that were away
// before it and then only newer ones. So no report repeats an entry, or skips one.
pub spec fn World.reports_each_entry_once(self, before: World) -> Bool {
  @accounts.size == before.accounts.size and every boat, account in @accounts {
    continues(account.entries(), before.accounts[boat].away, before.day)
  }
}

spec fn World.continues_accounts_of(self, earlier: World) -> Bool {
  @day >= earlier.day
    and @accounts.size == earlier.accounts.size
    and every boat, account in @accounts {
      continues(account.entries(), earlier.accounts[boat].entries(), earlier.day)
    }
}

// Whether `entries` are `earlier`, and then some that were made after `day`.
spec fn continues(entries: [Entry], earlier: [Entry], day: Int) -> Bool {
  earlier.size <= entries.size and every i, entry in entries {
    if i < earlier.size { entry == earlier[i] } else { entry.day > day }
  }
}

proof fn day_continues_accounts(dusk: World, eve: World) {
  require dusk.is_day_after(eve)
  claim dusk.continues_accounts_of(eve)

  dawn = eve.next_dawn()
  prove dusk.has_kept_accounts(dawn, eve) and dusk.day == eve.day + 1 and dawn.day == dusk.day
}
