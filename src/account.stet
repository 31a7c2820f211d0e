// A boat's account of its orders and calls, and how far toward home each entry has got.

import ./market { Hold, Outcome }
import ./orders { Call, Kind }

// The voyage or the standing orders that a boat took.
pub data Taking { kind: Kind, calls: List<Call> }

// A call that a boat made, and what became of each of its trades.
pub data Visit { port: Size, days_waited: Size, trades: List<Outcome> }

pub type Event = took(Taking) | called(Visit)

// What a boat did on `day`, with its coins and its crates of each good just afterwards.
pub data Entry { day: Size, event: Event, coins: Size, cargo: List<Size> }

// Each entry is kept once, however many boats carry it, and only until its turn's report is past.
pub data Account {
  // The entries that have come home in this turn, and those that haven't yet, oldest first. Those
  // that are away are all calls.
  arrived: List<Entry> = [],
  away: List<Entry> = [],
  // The day of the newest entry that has ever come home.
  home_day: Size? = none,
  // The calls that the boat had left after that entry, or when the account was opened.
  calls_left: List<Call> = [],
  // Boats pass on all that they carry, so one that has an entry has all those before it. This has
  // the day of the newest that each was given.
  carriers: Map<Size, Size> = Map(),
}

// The calls that a boat had still to make just after its entry of `day`.
pub data CallsLeft { day: Size, calls: List<Call> }

// What an owner knows of a boat's account.
pub data BoatAccount {
  boat: Size,
  // Those that first reached home in the turn just played, oldest first.
  entries: List<Entry>,
  // As of the newest entry to have reached home in any turn, or none if no entry has.
  left: CallsLeft?,
}

pub fn Account.at_home(self, boat: Size) -> BoatAccount {
  left = @home_day.map(day => CallsLeft { day, calls: @calls_left })
  BoatAccount { boat, entries: @arrived, left }
}

// A boat carries the entries that are away up to this day.
pub fn Account.day_aboard(self, boat: Size) -> Size { @carriers.get(boat) else 0 }

// Orders are taken at home, so the whole account is home at once.
pub fn Account.note_orders(edit self, day: Size, take taking: Taking, hold: Hold) {
  @bring_home(@away.size)
  @home_day = day
  @calls_left = taking.calls
  @arrived.push(Entry { day, event: :took(taking), coins: hold.coins, cargo: hold.cargo })
}

// `boat` is the one whose account this is.
pub fn Account.note_call(edit self, boat: Size, day: Size, take visit: Visit, hold: Hold) {
  @away.push(Entry { day, event: :called(visit), coins: hold.coins, cargo: hold.cargo })
  @carriers[boat] = day
}

// Those of the owner's boats that are in one place pool what they carry. `places` has every boat's.
pub fn Account.pass_on(edit self, fleet: [Size], places: [Size]) {
  var newest = Map<Size, Size>()
  for boat in fleet {
    day = @day_aboard(boat)
    if day > (newest.get(places[boat]) else 0) { newest[places[boat]] = day }
  }

  for boat in fleet {
    if newest.get(places[boat]) is some(day) { @carriers[boat] = day }
  }
}

// The owner's boats that lie at home tonight hand in what they carry.
pub fn Account.hand_in(edit self, fleet: [Size], leagues: [Size], home: Size) {
  var newest: Size = 0
  for boat in fleet {
    if leagues[boat] == home { newest = max(newest, @day_aboard(boat)) }
  }

  @bring_home(@away.find_where(entry => entry.day > newest) else @away.size)
}

fn Account.bring_home(edit self, count: Size) {
  if count == 0 { return }

  @home_day = @away[count - 1].day
  @arrived.extend(@away[..count])
  @away.remove_range(0, count)
  @calls_left.remove_range(0, count)
}
