import ./account { Account, Taking, Visit, days_waited_in }
import ./inbox { settle }
import ./market { Hold, Outcome, Trade }
import ./news { BoatNews, MarketNews }
import ./samples { coast, coast_file }
import ./setup { read_setup }
import /tests/saves/saves { before_accounts_long, before_due_days }

// A game with a boat at sea, orders at home and news aboard.
fn under_way() -> World {
  var world = World.new(read_setup(coast))
  routes = "voyage Paloma\ncall Baracoa\nbuy 3 coffee at 20\nstanding Paloma\ncall Matanzas"
  file = coast_file(1, "Ana", routes)
  world.play_turn(settle([file], world.chart, 1))
  world
}

test "a saved game loads as it was" { expect load(save(under_way())) == under_way() }

test "some other file isn't taken for a game" { expect load(each("", coast)) fails :not_a_game }

test "a save that's cut short, or has any byte changed, is refused" {
  saved = save(under_way())
  for at in mark.size..saved.size {
    expect load(saved[..at]) fails :damaged

    var changed = copy saved
    changed[at] ^= 1
    expect load(changed) fails :damaged
  }
}

fn with_checksum(encoded: [u8]) -> List<u8> {
  var saved = concat([mark, encoded])
  saved.put_le32(crc32(0, saved))
  saved
}

test "a save with a later version, a new field or a new case is from a newer program" {
  var encoded = bytes.encode(World { ..under_way(), receipts: [:no_file, :no_file] })

  // A record has its count of fields, two bytes for each name, and then the values, version first.
  values = 1 + 2 * Int(encoded[0] - 128)
  match each(0..3) {
    0 => encoded[values] += 1
    1 => encoded =
      concat([[encoded[0] + 1], encoded[1..values], [0xff, 0xff], encoded[values..], [1]])
    else => encoded = encoded.replace(
      bytes.number_of_name("no_file").le_bytes(),
      bytes.number_of_name("too_late").le_bytes(),
    )
  }

  expect bytes.Tree.read(encoded) is not none
  expect load(with_checksum(encoded)) fails :newer
}

test "a world that doesn't fit its chart is refused, even with a good checksum" {
  var world = under_way()
  afloat = BoatNews { boat: 2, league: 9, coins: 0, cargo: [0, 0] }
  match each(0..14) {
    0 => world.chart.players[0].home = 3
    1 => world.chart.boats[0].owner = 2
    2 => world.holds.truncate(2)
    3 => world.homes.truncate(1)
    4 => world.markets[1].truncate(1)
    5 => world.courses[0].league = 10
    6 => world.courses[0].calls[0].trades[0].good = 2
    7 => world.instructions[0].standing[0].port = 3
    8 => world.homes[0].note(News { day: 8, fact: :boat(afloat) })
    9 => world.homes[0].note(News { day: 1, fact: :boat(BoatNews { ..afloat, boat: 3 }) })
    10 => world.homes[0].note(News { day: 1, fact: :boat(BoatNews { ..afloat, league: 10 }) })
    11 => world.holds[1] = Hold.new(world.chart.boats[1].capacity + 1, 50, 2)
    12 => world.receipts = [:no_file]
    else =>
      world.logbooks[1].note(News { day: 1, fact: :market(MarketNews { port: 2, quotes: [] }) })
  }

  expect load(save(world)) fails :damaged
}

test "an account that doesn't fit the chart or its boat is refused, even with a good checksum" {
  // Paloma has made a call at Matanzas that isn't home yet, and is on her way to Baracoa.
  var world = World.new(read_setup(coast))
  routes = "voyage Paloma\ncall Matanzas\nbuy 1 sugar at 9\ncall Baracoa"
  file = coast_file(1, "Ana", routes)
  world.play_turn(settle([file], world.chart, 1))
  expect load(save(world)) == world

  ordered = Trade { side: :buy, good: 2, crates: 1, limit: 9 }
  visit = Visit { port: 1, days_waited: 0, trades: [] }
  var account = copy world.accounts[0]
  match each(0..13) {
    0 => world.accounts.truncate(2)
    1 => account.arrived[0].cargo.push(1)
    2 => account.arrived[0].day = 8
    3 => account.arrived[0].event = :took(Taking { kind: :voyage, calls: [Call { port: 3 }] })
    4 => account.arrived[0].event = :called(Visit { ..visit, port: 3 })
    5 => account.arrived[0].event = :called(Visit { ..visit, trades: [Outcome { ordered }] })
    6 => account.away[0].cargo.push(1)
    7 => account.away[0].event = :called(visit)
    8 => account.home_day = 8
    9 => account.calls_left.clear()
    10 => account.calls_left[1].port = 0
    11 => account.carriers[0] = 2
    else => account.carriers[1] = 8
  }

  world.accounts[0] = account
  expect load(save(world)) fails :damaged
}

test "news that outran the boats is refused, even with a good checksum" {
  var world = under_way()
  (day, is_possible) = each((0, true), (1, false))

  // It's day 7. Paloma is at league 7, and Ana's home is at league 0.
  (is_aboard, league) = each((true, 0), (false, 7))
  seen = News { day, fact: :boat(BoatNews { boat: 2, league, coins: 0, cargo: [0, 0] }) }
  edit logbook = if is_aboard { world.logbooks[0] } else { world.homes[0] }
  logbook.note(seen)

  if is_possible {
    expect load(save(world)) == world
  } else {
    expect load(save(world)) fails :damaged
  }
}

test "a game that was saved before boats kept accounts opens them empty" {
  world = load(before_accounts_long)
  calls_left = world.courses[0].calls
  expect world.day == 7 and calls_left.map(call => call.port) == [1, 0, 2]
  expect world.accounts == [Account { calls_left, due_day: 28 }, Account {}, Account {}]
  expect load(save(world)) == world
}

test "a game that was saved without due days gets those that home could have counted" {
  world = load(before_due_days)
  expect world.accounts.all(account => account.arrived.is_empty())
  expect world.accounts.all(account => days_waited_in(account.away) > 0)
  expect world.courses.any(course => course.days_waited > 0)

  // Home has heard only that Paloma waited a day at Habana.
  expect world.accounts.map(account => account.due_day) == [20, 19, 18]
  expect load(save(world)) == world
}

test "an older save with a changed byte and a good checksum is refused or fits, and never panics" {
  set_time_limit(120s)

  end = before_due_days.size - checksum_size
  for at in mark.size..end {
    var changed = copy before_due_days[..end]
    changed[at] ^= 0x10
    changed.put_le32(crc32(0, changed))
    world = load(changed) catch refusal {
      can_be_read = bytes.try_decode<World>(changed[mark.size..end]) is not none
      expect refusal == if can_be_read { :damaged } else { :newer }
      continue
    }

    expect fits_its_chart(world)
  }
}
