// A boat's account of its orders and calls, and how far toward home each entry has got.

import ./chart { Chart }
import ./market { Hold, Outcome, are_outcomes_of }
import ./orders { Call, Kind, are_on_chart }

// The voyage or the standing orders that a boat took.
pub data Taking { kind: Kind, calls: List<Call> }

// A call that a boat made, and what became of each of its trades.
pub data Visit { port: Size, days_waited: Size, trades: List<Outcome> }

pub type Event = took(Taking) | called(Visit)

// What a boat did on `day`, with its coins and its crates of each good just afterwards.
pub data Entry { day: Size, event: Event, coins: Size, cargo: List<Size> }

// The days that the boats spent waiting for the berths of these entries.
pub fn days_waited_in(entries: [Entry]) -> i128 {
  claim result == waits_in(entries)

  var days: i128 = 0
  for entry in entries {
    if entry.event is :called(visit) { days += visit.days_waited }
  }

  days
}

pub spec fn waits_in(entries: [Entry]) -> Int {
  claim result >= 0

  entries.sum(entry => if entry.event is :called(visit) { visit.days_waited } else { 0 })
}

// Each entry is kept once, however many boats carry it, and only until its turn's report is past.
pub data Account {
  // The entries that have come home in this turn, and those that haven't yet, oldest first. Those
  // that are away are all calls.
  arrived: List<Entry> = [],
  away: List<Entry> = [],
  // The day of the newest entry that has ever come home, or none if no entry has.
  home_day: Size? = none,
  // The calls that the boat had left after that entry, or when the account was opened.
  calls_left: List<Call> = [],
  // Boats pass on all that they carry, so one that has an entry has all those before it. This has
  // the day of the newest that each was given.
  carriers: Map<Size, Size> = Map(),
  // The day on which the boat ends `calls_left` at home, if it waits for none of their berths.
  due_day: Size? = none,
}

// The calls that a boat had still to make just after its entry of `day`.
pub data CallsLeft { day: Size, calls: List<Call> }

// What an owner knows of a boat's account.
pub data BoatAccount {
  boat: Size,
  // Those that first reached home in the turn just played, oldest first.
  entries: List<Entry>,
  // As of the newest entry to have reached home in any turn, or none if no entry has.
  left: CallsLeft?,
}

pub fn Account.at_home(self, boat: Size) -> BoatAccount {
  left = @home_day.map(day => CallsLeft { day, calls: @calls_left })
  BoatAccount { boat, entries: @arrived, left }
}

// Whether one has in any turn, and not just in this one.
pub fn Account.has_any_entry_come_home(self) -> Bool { @home_day is not none }

// A boat carries the entries that are away up to this day.
pub fn Account.day_aboard(self, boat: Size) -> Size { @carriers.get(boat) else 0 }

// Orders are taken at home, so the whole account is home at once. They take `days` days, counting
// this one.
pub fn Account.note_orders(edit self, day: Size, take taking: Taking, days: Size, hold: Hold) {
  claim @arrived.last() is some(entry) and @has_noted_orders(old self, entry)
  claim @due_day is some(due) and due == day + days - 1

  @bring_home(@away.size)
  @home_day = day
  @calls_left = taking.calls
  @due_day = day + days - 1
  @arrived.push(Entry { day, event: :took(taking), coins: hold.coins, cargo: hold.cargo })
}

// `boat` is the one whose account this is.
pub fn Account.note_call(edit self, boat: Size, day: Size, take visit: Visit, hold: Hold) {
  claim @away.last() is some(entry) and @has_noted_call(old self, entry, boat)

  @away.push(Entry { day, event: :called(visit), coins: hold.coins, cargo: hold.cargo })
  @carriers[boat] = day
}

// Takes the entries as far as the owner's boats do in a day. `at_noon` and `at_night` have every
// boat's place, and `home` is a league.
pub fn Account.travel(edit self, fleet: [Size], at_noon: [Size], at_night: [Size], home: Size) {
  claim @has_travelled(old self, fleet, at_noon, at_night, home)

  @pass_on(fleet, at_noon)
  @pass_on(fleet, at_night)
  @hand_in(fleet, at_night, home)
}

// Those of the owner's boats that are in one place pool what they carry.
fn Account.pass_on(edit self, fleet: [Size], places: [Size]) {
  claim every boat in fleet { boat < places.size }
  claim every boat in fleet {
    any teller in fleet {
      places[teller] == places[boat] and (old self).day_aboard(teller) == @day_aboard(boat)
    }
  }

  claim every boat in fleet {
    every teller in fleet {
      if places[teller] == places[boat] { (old self).day_aboard(teller) <= @day_aboard(boat) }
    }
  }

  claim every boat: Size {
    fleet.has(boat) or @day_aboard(boat) == (old self).day_aboard(boat)
  }

  var newest = Map<Size, Size>()
  for at, boat in fleet {
    invariant every place, day in newest {
      any teller in fleet { places.get(teller) == place and @day_aboard(teller) == day }
    }

    invariant every i in 0..at {
      fleet[i] < places.size and @day_aboard(fleet[i]) <= (newest.get(places[fleet[i]]) else 0)
    }

    day = @day_aboard(boat)
    if day > (newest.get(places[boat]) else 0) { newest[places[boat]] = day }
  }

  for at, boat in fleet {
    invariant every other: Size {
      @day_aboard(other) == (old self).day_aboard(other)
        or fleet.has(other) and newest.get(places[other]) == @day_aboard(other)
    }

    invariant every i in 0..at {
      @day_aboard(fleet[i]) == (newest.get(places[fleet[i]]) else 0)
    }

    if newest.get(places[boat]) is some(day) { @carriers[boat] = day }
  }
}

// The owner's boats that lie at home tonight hand in what they carry.
fn Account.hand_in(edit self, fleet: [Size], leagues: [Size], home: Size) {
  claim @has_handed_in(old self, fleet, leagues, home)

  at_home = fleet.filter(boat => leagues[boat] == home)
  newest = at_home.map(boat => @day_aboard(boat)).max() else return
  @bring_home(@away.find_where(entry => entry.day > newest) else @away.size)
}

fn Account.bring_home(edit self, count: Size) {
  claim @has_brought_home(old self, count)

  if count == 0 { return }

  @home_day = @away[count - 1].day
  if @due_day is some(day) { @due_day = Size(day + days_waited_in(@away[..count])) }
  @arrived.extend(@away[..count])
  @away.remove_range(0, count)
  @calls_left.remove_range(0, count)
}

// All the entries that haven't been in an earlier turn's report.
pub spec fn Account.entries(self) -> [Entry] { @arrived + @away }

pub spec fn Account.has_noted_orders(self, before: Account, entry: Entry) -> Bool {
  @arrived == before.entries() + [entry]
    and @away.is_empty()
    and @home_day == entry.day
    and entry.event is :took(taking)
    and @calls_left == taking.calls
    and identical(@carriers, before.carriers)
}

// Only the boat itself carries its new entry.
pub spec fn Account.has_noted_call(self, before: Account, entry: Entry, boat: Int) -> Bool {
  @arrived == before.arrived
    and @away == before.away + [entry]
    and @home_day == before.home_day
    and @calls_left == before.calls_left
    and @due_day == before.due_day
    and every carrier: Size {
      @day_aboard(carrier) == if carrier == boat { entry.day } else { before.day_aboard(carrier) }
    }
}

// Each boat of the fleet carries just what those that could reach it today did, and those at home
// have handed that in. What any other boat carries is neither changed nor used.
pub spec fn Account.has_travelled(
  self,
  before: Account,
  fleet: [Size],
  at_noon: [Size],
  at_night: [Size],
  home: Int,
) -> Bool {
  (every boat in fleet {
    any teller in fleet {
      can_pass(teller, boat, fleet, at_noon, at_night)
        and before.day_aboard(teller) == @day_aboard(boat)
    }
  })
    and (every boat in fleet {
      every teller in fleet {
        if can_pass(teller, boat, fleet, at_noon, at_night) {
          before.day_aboard(teller) <= @day_aboard(boat)
        }
      }
    })
    and (every boat: Size {
      fleet.has(boat) or @day_aboard(boat) == before.day_aboard(boat)
    })
    and @has_handed_in(before, fleet, at_night, home)
}

// The teller met by day one of the fleet that lies with the listener tonight. That may be either.
spec fn can_pass(
  teller: Int,
  listener: Int,
  fleet: [Size],
  at_noon: [Size],
  at_night: [Size],
) -> Bool {
  any go_between in fleet {
    at_noon.get(teller) == at_noon.get(go_between)
      and at_night.get(go_between) == at_night.get(listener)
  }
}

// Entries have come home for as long as a boat of the fleet that's there carries the next one.
spec fn Account.has_handed_in(
  self,
  before: Account,
  fleet: [Size],
  leagues: [Size],
  home: Int,
) -> Bool {
  count = before.away.size - @away.size
  @has_brought_home(before, count)
    and (every i in 0..count { @is_aboard_at(before.away[i], fleet, leagues, home) })
    and (@away.is_empty() or not @is_aboard_at(@away[0], fleet, leagues, home))
}

spec fn Account.is_aboard_at(
  self,
  entry: Entry,
  fleet: [Size],
  leagues: [Size],
  league: Int,
) -> Bool {
  any boat in fleet {
    leagues.get(boat) == league and entry.day <= @day_aboard(boat)
  }
}

// The oldest `count` entries that were away have come home, in their order. Their waits, and no
// others, have put the due day back.
spec fn Account.has_brought_home(self, before: Account, count: Int) -> Bool {
  0 <= count <= min(before.away.size, before.calls_left.size)
    and @arrived == before.arrived + before.away[..count]
    and @away == before.away[count..]
    and @calls_left == before.calls_left[count..]
    and (if before.due_day is some(was) {
      @due_day is some(due) and due == was + waits_in(before.away[..count])
    } else {
      @due_day is none
    })
    and if count == 0 {
      @home_day == before.home_day
    } else {
      @home_day == before.away[count - 1].day
    }
}

// Whether each number is one of the chart's, and nothing is dated after today.
pub spec fn Account.fits(self, chart: Chart, today: Int) -> Bool {
  (every entry in @arrived { entry.fits(chart, today) })
    and (every entry in @away { entry.fits(chart, today) })
    and (@home_day else 0) <= today
    and are_on_chart(@calls_left, chart)
    and every boat: Size { @day_aboard(boat) <= today }
}

pub spec fn Entry.fits(self, chart: Chart, today: Int) -> Bool {
  @day <= today and @cargo.size == chart.goods.size and match @event {
    :took(taking) => are_on_chart(taking.calls, chart)
    :called(visit) => visit.port < chart.ports.size
      and every outcome in visit.trades { outcome.ordered.good < chart.goods.size }
  }
}

// Whether the calls left, as home knows them, are just those that the boat has made since and then
// the `calls` that it's still on. The boat itself carries the entries for all that it has made.
pub spec fn Account.is_in_step(self, boat: Size, calls: [Call]) -> Bool {
  @calls_left.size == @away.size + calls.size
    and @calls_left[@away.size..] == calls
    and every i, entry in @away {
      entry.tells_of(@calls_left[i]) and entry.day <= @day_aboard(boat)
    }
}

pub spec fn Entry.tells_of(self, call: Call) -> Bool {
  @event is :called(visit)
    and visit.port == call.port
    and are_outcomes_of(visit.trades, call.trades)
}
