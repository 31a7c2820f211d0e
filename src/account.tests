const route: List<Call> = [Call { port: 1 }, Call { port: 2 }, Call { port: 3 }]

// Boat 2 is a rival's.
const fleet: List<Size> = [0, 1, 3]

fn Account.call_on(edit self, day: Size, days_waited: Size = 0) {
  @note_call(0, day, Visit { port: 1, days_waited, trades: [] }, Hold.new(5, 9, 1))
}

// The account of boat 0, which took 20 days' orders on day 1 and made a call on day 3.
fn under_way() -> Account {
  var account = Account {}
  account.note_orders(1, Taking { kind: :voyage, calls: route }, 20, Hold.new(5, 9, 1))
  account.call_on(3)
  account
}

fn days(entries: [Entry]) -> List<Size> { entries.map(entry => entry.day) }

fn Account.days_aboard(self) -> List<Size> { [0, 1, 2, 3].map(boat => @day_aboard(boat)) }

test "orders are home at once, and a call isn't" {
  account = under_way()
  taking = Taking { kind: :voyage, calls: route }
  expect account.arrived == [Entry { day: 1, event: :took(taking), coins: 9, cargo: [0] }]
  expect days(account.away) == [3] and account.home_day == 1 and account.calls_left == route
}

test "entries pass to the owner's boats in the same place, and never to a rival's" {
  var account = under_way()
  account.pass_on(fleet, [5, 5, 5, 6])
  expect account.days_aboard() == [3, 3, 0, 0]

  account.call_on(4)
  account.pass_on(fleet, [5, 6, 6, 6])
  expect account.days_aboard() == [4, 3, 0, 3]

  account.pass_on(fleet, [6, 6, 6, 7])
  expect account.days_aboard() == [4, 4, 0, 3]
}

test "a boat hands in just what it carries, and nothing comes home twice" {
  var account = under_way()
  account.pass_on(fleet, [5, 5, 5, 6])
  account.call_on(4)
  account.hand_in(fleet, [5, 1, 0, 0], 0)
  expect days(account.arrived) == [1] and account.home_day == 1

  for _ in 0..2 {
    account.hand_in(fleet, [5, 0, 0, 0], 0)
    expect days(account.arrived) == [1, 3] and days(account.away) == [4]
    expect account.home_day == 3 and account.calls_left == route[1..]
  }

  account.hand_in(fleet, [0, 0, 0, 0], 0)
  expect days(account.arrived) == [1, 3, 4] and account.away.is_empty()
  expect account.home_day == 4 and account.calls_left == route[2..]
}

test "a wait puts the due day back when its entry comes home, and not before" {
  var account = under_way()
  account.call_on(7, days_waited: 2)
  account.pass_on(fleet, [5, 5, 5, 6])
  account.call_on(12, days_waited: 3)
  expect account.due_day == 20

  for _ in 0..2 {
    account.hand_in(fleet, [5, 0, 0, 0], 0)
    expect account.due_day == 22
  }

  account.hand_in(fleet, [0, 0, 0, 0], 0)
  expect account.due_day == 25
}
