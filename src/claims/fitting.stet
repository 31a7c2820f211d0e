// Play keeps a world within its chart, so a game that's saved can always be loaded again.

part of world

// Whether each list has an entry for all that the chart lists, and each number is one of the
// chart's.
pub spec fn World.fits_its_chart(self) -> Bool {
  @has_fitting_state() and @has_fitting_news() and @has_fitting_accounts()
}

pub spec fn World.has_fitting_state(self) -> Bool {
  boats = @chart.boats.size
  @chart.is_whole()
    and @instructions.size == boats
    and @courses.size == boats
    and @holds.size == boats
    and @logbooks.size == boats
    and @homes.size == @chart.players.size
    and (@receipts.is_empty() or @receipts.size == @chart.players.size)
    and @markets.size == @chart.ports.size
    and (every stalls in @markets { stalls.size == @chart.goods.size })
    and (every hold in @holds { hold.cargo.size == @chart.goods.size })
    and (every boat, hold in @holds { hold.capacity == @chart.boats[boat].capacity })
    and (every course in @courses {
      @chart.reaches(course.league) and are_on_chart(course.calls, @chart)
    })
    and every left in @instructions {
      are_on_chart(left.voyage, @chart) and are_on_chart(left.standing, @chart)
    }
}

pub spec fn World.has_fitting_news(self) -> Bool {
  (every logbook in @logbooks { @fits_logbook(logbook) })
    and every home in @homes { @fits_logbook(home) }
}

pub spec fn World.has_fitting_accounts(self) -> Bool {
  @accounts.size == @courses.size
    and every boat, account in @accounts { @has_fitting_account(account, boat) }
}

spec fn World.has_fitting_account(self, account: Account, boat: Size) -> Bool {
  account.fits(@chart, @day)
    and @courses.get(boat) is some(course)
    and account.is_in_step(boat, course.calls)
}

pub spec fn World.fits_logbook(self, logbook: Logbook) -> Bool {
  every subject: Subject {
    if logbook.about(subject) is some(news) { @fits_news(news) }
  }
}

pub spec fn World.fits_news(self, news: News) -> Bool {
  news.day <= @day and match news.fact {
    :market(seen) => seen.port < @chart.ports.size and seen.quotes.size == @chart.goods.size
    :boat(seen) => seen.boat < @chart.boats.size
      and seen.cargo.size == @chart.goods.size
      and @chart.reaches(seen.league)
  }
}

proof fn day_keeps_fitting(dusk: World, eve: World) {
  require dusk.is_day_after(eve), eve.fits_its_chart()
  claim dusk.fits_its_chart()

  prove dusk.chart == eve.chart and dusk.day == eve.day + 1
  prove dusk.has_obeyed_orders(eve) and dusk.has_odds_of(eve)
  prove dusk.boats_learned_fairly(eve) and dusk.homes_heard_only_boats(eve.homes)
  prove dusk.holds.size == eve.holds.size
  prove every boat in 0..dusk.courses.size { dusk.holds[boat].cargo.size == dusk.chart.goods.size }
  prove every boat in 0..dusk.courses.size { dusk.chart.reaches(dusk.courses[boat].league) }
  prove every boat in 0..dusk.courses.size { are_on_chart(dusk.courses[boat].calls, dusk.chart) }
  prove dusk.has_fitting_state()
  prove every logbook in dusk.logbooks { dusk.fits_logbook(logbook) }

  dawn = eve.next_dawn()
  prove dusk.has_kept_accounts(dawn, eve)
  prove dawn.is_morning_after(eve)
  prove every written: Account {
    every boat in 0..dusk.accounts.size {
      if dusk.has_kept_account(written, dawn, eve, boat) {
        dusk.has_fitting_account(dusk.accounts[boat], boat)
      }
    }
  } by {
    if dusk.has_kept_account(written, dawn, eve, boat) {
      orders_keep_fitting(dawn, eve, boat)
      call_keeps_fitting(dusk, written, dawn, boat)
      travel_keeps_fitting(dusk, written, dawn.leagues(), boat)
    }
  }

  prove dusk.has_fitting_accounts()
}

spec fn World.is_morning_after(self, eve: World) -> Bool {
  @chart == eve.chart
    and @day == eve.day + 1
    and @holds == eve.holds
    and @courses.size == eve.courses.size
    and every boat, course in @courses {
      eve.chart.boat_home_league(boat) returns _
        and boat < eve.instructions.size
        and course.calls
          == eve.courses[boat].calls_with(eve.instructions[boat], eve.chart.boat_home_league(boat))
    }
}

proof fn orders_keep_fitting(dawn: World, eve: World, boat: Size) {
  require eve.has_fitting_state(), eve.has_fitting_accounts(), dawn.is_morning_after(eve)
  require dawn.has_entered_orders(eve, boat)
  claim dawn.has_fitting_account(dawn.accounts[boat], boat)
}

proof fn call_keeps_fitting(dusk: World, written: Account, dawn: World, boat: Size) {
  require dusk.has_fitting_state(), dusk.chart == dawn.chart, dusk.day == dawn.day
  require dusk.has_entered_call(written, dawn, boat),
    dawn.has_fitting_account(dawn.accounts[boat], boat)
  claim dusk.has_fitting_account(written, boat)
}

proof fn travel_keeps_fitting(dusk: World, written: Account, at_dawn: [Size], boat: Size) {
  require dusk.has_carried(written, at_dawn, boat), dusk.has_fitting_account(written, boat)
  claim dusk.has_fitting_account(dusk.accounts[boat], boat)
}
