// The forms in which a world has been saved, newest first, and how each is brought up to date.
//
// A change needs a new version only if an older save must have something worked out for it. Due
// days did, since a boat that was under way would otherwise have had none, and so did accounts.
// Receipts didn't: the field's default is an empty list, which is just right for a game that never
// kept any. So version 3 was saved both with and without them.

part of world

pub World is Bytes {
  is_saved = true
  version = 3

  // The due days are worked out, and there are no receipts until a turn is played.
  fn upgrade(take old: WorldV2) -> World {
    World {
      accounts: List.filled_by(old.accounts.size, boat => {
        Account { ..old.accounts[boat], due_day: old.due_day(boat) }
      }),
      chart: old.chart,
      seed: old.seed,
      day: old.day,
      markets: old.markets,
      instructions: old.instructions,
      courses: old.courses,
      holds: old.holds,
      logbooks: old.logbooks,
      homes: old.homes,
      receipts: [],
    }
  }
}

// A world as it was saved before accounts had due days.
data WorldV2 {
  chart: Chart,
  seed: Int,
  day: Size,
  markets: List<List<Stall>>,
  instructions: List<Instructions>,
  courses: List<Course>,
  holds: List<Hold>,
  logbooks: List<Logbook>,
  accounts: List<Account>,
  homes: List<Logbook>,
}

// Such a save doesn't say where a boat was at its newest entry to have come home. But only waits
// have held it back since, so without those its own course gives the same day. It's none for a boat
// that's free at home, and for one that doesn't fit the chart, which `load` then refuses.
fn WorldV2.due_day(self, boat: Size) -> Size? {
  course = try @courses.get(boat)
  owner = try @chart.players.get(try @chart.boats.get(boat)?.owner)
  home = try @chart.ports.get(owner.home)?.league
  if course.league == home and course.calls.is_empty() { return none }
  if course.calls.any(call => call.port >= @chart.ports.size) { return none }

  unheard = days_waited_in(try @accounts.get(boat)?.away) + course.days_waited
  Size.of(@day + course.days_to_home(@chart, home) - unheard)
}

pub WorldV2 is Bytes {
  is_saved = true
  version = 2

  // The accounts begin empty, with the calls that the boats are on.
  fn upgrade(take old: WorldV1) -> WorldV2 {
    WorldV2 {
      accounts: old.courses.map(course => Account { calls_left: course.calls }),
      chart: old.chart,
      seed: old.seed,
      day: old.day,
      markets: old.markets,
      instructions: old.instructions,
      courses: old.courses,
      holds: old.holds,
      logbooks: old.logbooks,
      homes: old.homes,
    }
  }
}

// A world as it was saved before boats kept accounts.
data WorldV1 {
  chart: Chart,
  seed: Int,
  day: Size,
  markets: List<List<Stall>>,
  instructions: List<Instructions>,
  courses: List<Course>,
  holds: List<Hold>,
  logbooks: List<Logbook>,
  homes: List<Logbook>,
}

pub WorldV1 is Bytes
