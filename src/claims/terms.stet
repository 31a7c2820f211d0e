// The words that several files of claims share: what a day and a turn are, and where the boats lie.

part of world

// These two are only for claims, which can't call what edits a world.
fn World.next_dawn(self) -> World {
  var next = copy self
  next.begin_day()
  next
}

pub fn World.next_day(self) -> World {
  var next = copy self
  next.play_day()
  next
}

// Whether this is the world that one day's play makes of `eve`.
pub spec fn World.is_day_after(self, eve: World) -> Bool {
  opaque
  eve.next_day() returns _ and identical(self, eve.next_day())
}

// Whether a turn was begun with these rulings, and then seven days were played, and nothing else
// happened. So all that's claimed of `play_day` holds for each day of a turn.
pub spec fn World.is_turn_after(self, before: World, rulings: [Ruling]) -> Bool {
  any start: World {
    start.has_begun_turn(before, rulings) and @is_days_after(start, 7)
  }
}

// The orders were left at home, the receipts written, and the entries of the last reports put away.
spec fn World.has_begun_turn(self, before: World, rulings: [Ruling]) -> Bool {
  identical(self, World {
    ..before,
    instructions: @instructions,
    receipts: @receipts,
    accounts: @accounts,
  })
    and sailing.are_left(@instructions, before.instructions, rulings, before.chart)
    and @has_receipts_of(rulings)
    and are_put_away(@accounts, before.accounts)
}

spec fn World.has_receipts_of(self, rulings: [Ruling]) -> Bool {
  @receipts.size == rulings.size
    and every player, ruling in rulings { @receipts[player] == ruling.receipt() }
}

spec fn World.is_days_after(self, start: World, days: Int) -> Bool {
  decreases days

  if days <= 0 { return identical(self, start) }
  any eve: World { eve.is_days_after(start, days - 1) and @is_day_after(eve) }
}

// Whether each account has lost the entries that were home, and nothing else.
spec fn are_put_away(accounts: [Account], before: [Account]) -> Bool {
  accounts.size == before.size and every boat, account in accounts {
    identical(account, Account { ..before[boat], arrived: [] })
  }
}

spec fn World.lies_at(self, boat: Int, league: Int) -> Bool { @courses.get(boat)?.league == league }

// It's -1 for a boat that the world lacks.
spec fn World.league_of(self, boat: Int) -> Int { @courses.get(boat)?.league else -1 }

// The days that a boat has waited so far for its next berth.
spec fn World.days_waited(self, boat: Int) -> Int { @courses.get(boat)?.days_waited else 0 }

// Those of the first `count` boats that want a berth at a port, each once.
spec fn World.queue_among(self, count: Int, port: Int) -> [Int] {
  claim every boat: Int {
    result.has(boat)
      == (boat < count
        and @courses.get(boat) is some(course)
        and course.is_calling_at(port, @chart))
  }

  claim every boat in result { 0 <= boat < count }
  claim every place in 1..result.size { result[place - 1] < result[place] }

  if count <= 0 { return [] }
  earlier = @queue_among(count - 1, port)
  if @courses.get(count - 1) is some(course) and course.is_calling_at(port, @chart) {
    earlier + [count - 1]
  } else {
    earlier
  }
}

// A port's harbor as the day's work leaves it. `self` is the world at dawn.
fn World.worked(self, port: Size) -> Harbor { @harbor(port, @luck()).at_dusk() }
