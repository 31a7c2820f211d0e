// A boat's account of its orders and calls, and how far toward home each entry has got.

import ./chart { Chart }
import ./market { Hold, Outcome, are_outcomes_of }
import ./orders { Call, Kind, are_on_chart }

// The voyage or the standing orders that a boat took.
pub data Taking { kind: Kind, calls: List<Call> }

// A call that a boat made, and what became of each of its trades.
pub data Visit { port: Size, days_waited: Size, trades: List<Outcome> }

pub type Event = took(Taking) | called(Visit)

// What a boat did on `day`, with its coins and its crates of each good just afterwards.
pub data Entry { day: Size, event: Event, coins: Size, cargo: List<Size> }

// Each entry is kept once, however many boats carry it, and only until its turn's report is past.
pub data Account {
  // The entries that have come home in this turn, and those that haven't yet, oldest first. Those
  // that are away are all calls.
  arrived: List<Entry> = [],
  away: List<Entry> = [],
  // The day of the newest entry that has ever come home.
  home_day: Size? = none,
  // The calls that the boat had left after that entry, or when the account was opened.
  calls_left: List<Call> = [],
  // Boats pass on all that they carry, so one that has an entry has all those before it. This has
  // the day of the newest that each was given.
  carriers: Map<Size, Size> = Map(),
}

// The calls that a boat had still to make just after its entry of `day`.
pub data CallsLeft { day: Size, calls: List<Call> }

// What an owner knows of a boat's account.
pub data BoatAccount {
  boat: Size,
  // Those that first reached home in the turn just played, oldest first.
  entries: List<Entry>,
  // As of the newest entry to have reached home in any turn, or none if no entry has.
  left: CallsLeft?,
}

pub fn Account.at_home(self, boat: Size) -> BoatAccount {
  left = @home_day.map(day => CallsLeft { day, calls: @calls_left })
  BoatAccount { boat, entries: @arrived, left }
}

// A boat carries the entries that are away up to this day.
pub fn Account.day_aboard(self, boat: Size) -> Size { @carriers.get(boat) else 0 }

// Orders are taken at home, so the whole account is home at once.
pub fn Account.note_orders(edit self, day: Size, take taking: Taking, hold: Hold) {
  @bring_home(@away.size)
  @home_day = day
  @calls_left = taking.calls
  @arrived.push(Entry { day, event: :took(taking), coins: hold.coins, cargo: hold.cargo })
}

// `boat` is the one whose account this is.
pub fn Account.note_call(edit self, boat: Size, day: Size, take visit: Visit, hold: Hold) {
  @away.push(Entry { day, event: :called(visit), coins: hold.coins, cargo: hold.cargo })
  @carriers[boat] = day
}

// Those of the owner's boats that are in one place pool what they carry. `places` has every boat's.
pub fn Account.pass_on(edit self, fleet: [Size], places: [Size]) {
  var newest = Map<Size, Size>()
  for boat in fleet {
    day = @day_aboard(boat)
    if day > (newest.get(places[boat]) else 0) { newest[places[boat]] = day }
  }

  for boat in fleet {
    if newest.get(places[boat]) is some(day) { @carriers[boat] = day }
  }
}

// The owner's boats that lie at home tonight hand in what they carry.
pub fn Account.hand_in(edit self, fleet: [Size], leagues: [Size], home: Size) {
  var newest: Size = 0
  for boat in fleet {
    if leagues[boat] == home { newest = max(newest, @day_aboard(boat)) }
  }

  @bring_home(@away.find_where(entry => entry.day > newest) else @away.size)
}

fn Account.bring_home(edit self, count: Size) {
  if count == 0 { return }

  @home_day = @away[count - 1].day
  @arrived.extend(@away[..count])
  @away.remove_range(0, count)
  @calls_left.remove_range(0, count)
}

// Whether each number is one of the chart's, and nothing is dated after today.
pub spec fn Account.fits(self, chart: Chart, today: Int) -> Bool {
  (every entry in @arrived { entry.fits(chart, today) })
    and (every entry in @away { entry.fits(chart, today) })
    and (@home_day else 0) <= today
    and are_on_chart(@calls_left, chart)
    and every _, day in @carriers { day <= today }
}

pub spec fn Entry.fits(self, chart: Chart, today: Int) -> Bool {
  @day <= today and @cargo.size == chart.goods.size and match @event {
    :took(taking) => are_on_chart(taking.calls, chart)
    :called(visit) => visit.port < chart.ports.size
      and every outcome in visit.trades { outcome.ordered.good < chart.goods.size }
  }
}

// Whether the calls left, as home knows them, are just those that the boat has made since and then
// the `calls` that it's still on. The boat itself carries the entries for all that it has made.
pub spec fn Account.is_in_step(self, boat: Size, calls: [Call]) -> Bool {
  @calls_left.size == @away.size + calls.size
    and @calls_left[@away.size..] == calls
    and every i, entry in @away {
      entry.tells_of(@calls_left[i]) and entry.day <= @day_aboard(boat)
    }
}

pub spec fn Entry.tells_of(self, call: Call) -> Bool {
  @event is :called(visit)
    and visit.port == call.port
    and are_outcomes_of(visit.trades, call.trades)
}
