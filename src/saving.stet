// A saved game is a mark, the world in Stet's binary format, and a checksum of both.

import bytes
import crc { crc32 }
import ./account { Account, Entry }
import ./chart { Chart }
import ./news { Logbook, News }
import ./orders { Call, are_on_chart }
import ./world { World, is_in_reach }

pub type BadSave =
  | not_a_game
  | damaged
  // Its checksum is right, but it's in a form that this program can't read.
  | newer

const mark = "Turns Carried by Hand\n"
const checksum_size = 4

pub fn save(world: World) -> List<u8> {
  // What's loaded is just what was saved, and a sound world is never refused.
  claim if load(result) returns loaded { identical(loaded, world) }
  claim if world.fits_its_chart() and world.no_news_outran_the_boats() { load(result) succeeds }

  proof maps_go_by_entries()
  encoded = bytes.encode(world)
  var saved = concat([mark, encoded])
  spec marked = saved
  saved.put_le32(crc32(0, saved))
  prove saved[..saved.size - checksum_size] == marked
  prove saved[mark.size..saved.size - checksum_size] == encoded
  prove saved.starts_with(mark)
  prove saved.le32(saved.size - checksum_size) == crc32(0, marked)
  prove identical(decode(saved), world)
  saved
}

pub fn load(saved: [u8]) -> World fails BadSave {
  claim if succeeds {
    result.fits_its_chart() and result.no_news_outran_the_boats()
  }

  // A save that's just as it was written is called damaged only if it holds an impossible game, and
  // one that isn't is never put down to a newer program.
  spec end = saved.size - checksum_size
  claim if saved.starts_with(mark)
      and end >= mark.size
      and saved.le32(end) == crc32(0, saved[..end]) {
    if bytes.try_decode<World>(saved[mark.size..end]) is some(held) {
      if held.fits_its_chart() and held.no_news_outran_the_boats() {
        succeeds
      } else {
        fails :damaged
      }
    } else {
      fails :newer
    }
  } else {
    if saved.starts_with(mark) { fails :damaged } else { fails :not_a_game }
  }

  world = decode(saved)
  if not fits_its_chart(world) or has_impossible_news(world) { fail :damaged }
  world
}

fn decode(saved: [u8]) -> World fails BadSave {
  if not saved.starts_with(mark) { fail :not_a_game }

  end = saved.size - checksum_size
  if end < mark.size or saved.le32(end) != crc32(0, saved[..end]) { fail :damaged }
  bytes.try_decode<World>(saved[mark.size..end]) else fail :newer
}

// The caller indexes the chart with a report's numbers, so even a file with a good checksum mustn't
// bring in one that's out of range.
//
// This and the checks below it repeat spec functions on purpose, some under the same names. A spec
// function such as `World.fits_its_chart` states a rule and never runs, so `load` needs code that
// tests it, and each check is proved to agree with its rule. Don't merge the two, or one slip would
// change both.
fn fits_its_chart(world: World) -> Bool {
  claim result == world.fits_its_chart()

  chart = world.chart
  sizes_by_boat = [
    world.instructions.size,
    world.courses.size,
    world.holds.size,
    world.logbooks.size,
    world.accounts.size,
  ]

  chart.players.all(player => player.home < chart.ports.size)
    and chart.boats.all(boat => boat.owner < chart.players.size)
    and sizes_by_boat.all(size => size == chart.boats.size)
    and world.homes.size == chart.players.size
    and (world.receipts.is_empty() or world.receipts.size == chart.players.size)
    and world.markets.size == chart.ports.size
    and world.markets.all(stalls => stalls.size == chart.goods.size)
    and world.holds.all(hold => hold.cargo.size == chart.goods.size)
    and world.holds.map(hold => hold.capacity) == chart.boats.map(boat => boat.capacity)
    and world.courses.all(
      course => course.league <= chart.last_league() and calls_fit(course.calls, chart)
    )
    and world.instructions.all(
      left => calls_fit(left.voyage, chart) and calls_fit(left.standing, chart)
    )
    and world.logbooks.all(logbook => logbook_fits(logbook, world))
    and world.homes.all(home => logbook_fits(home, world))
    and accounts_fit(world)
}

fn accounts_fit(world: World) -> Bool {
  require world.accounts.size == world.courses.size
  claim result == world.has_fitting_accounts()

  for boat, account in world.accounts {
    if not account_fits(account, world)
        or not is_in_step(account, boat, world.courses[boat].calls) {
      return false
    }
  }

  true
}

fn account_fits(account: Account, world: World) -> Bool {
  claim result == account.fits(world.chart, world.day)

  account.arrived.all(entry => entry_fits(entry, world))
    and account.away.all(entry => entry_fits(entry, world))
    and (account.home_day else 0) <= world.day
    and calls_fit(account.calls_left, world.chart)
    and account.carriers.all((_, day) => day <= world.day)
}

fn entry_fits(entry: Entry, world: World) -> Bool {
  claim result == entry.fits(world.chart, world.day)

  chart = world.chart
  entry.day <= world.day and entry.cargo.size == chart.goods.size and match entry.event {
    :took(taking) => calls_fit(taking.calls, chart)
    :called(visit) => visit.port < chart.ports.size
      and visit.trades.all(outcome => outcome.ordered.good < chart.goods.size)
  }
}

// Each entry that comes home takes one of the calls left off the list, so it has to be there.
fn is_in_step(account: Account, boat: Size, calls: [Call]) -> Bool {
  claim result == account.is_in_step(boat, calls)

  made = account.away.size
  if account.calls_left.size != made + calls.size or account.calls_left[made..] != calls {
    return false
  }

  for i, entry in account.away {
    if not tells_of(entry, account.calls_left[i]) or entry.day > account.day_aboard(boat) {
      return false
    }
  }

  true
}

// This is the check that runs, and `Entry.tells_of` is the rule that it's proved to agree with.
fn tells_of(entry: Entry, call: Call) -> Bool {
  claim result == entry.tells_of(call)

  entry.event is :called(visit)
    and visit.port == call.port
    and visit.trades.map(outcome => outcome.ordered) == call.trades
}

fn calls_fit(calls: [Call], chart: Chart) -> Bool {
  claim result == are_on_chart(calls, chart)

  calls.all(
    call => call.port < chart.ports.size and call.trades.all(trade => trade.good < chart.goods.size)
  )
}

fn logbook_fits(logbook: Logbook, world: World) -> Bool {
  claim result == world.fits_logbook(logbook)

  logbook.all(news => news_fits(news, world))
}

fn news_fits(news: News, world: World) -> Bool {
  claim result == world.fits_news(news)

  chart = world.chart
  news.day <= world.day and match news.fact {
    :market(seen) => seen.port < chart.ports.size and seen.quotes.size == chart.goods.size
    :boat(seen) => seen.boat < chart.boats.size
      and seen.cargo.size == chart.goods.size
      and seen.league <= chart.last_league()
  }
}

// Whether anyone knows something sooner than a boat could have brought it. No game that's been
// played has such news, so it's refused, and the rule holds for every game that's loaded.
fn has_impossible_news(world: World) -> Bool {
  proved require world.fits_its_chart()
  claim result == not world.no_news_outran_the_boats()

  for boat, logbook in world.logbooks {
    if not could_know(logbook, world.courses[boat].league, world) { return true }
  }

  for player, home in world.homes {
    if not could_know(home, world.chart.player_home_league(player), world) { return true }
  }

  false
}

fn could_know(logbook: Logbook, league: Size, world: World) -> Bool {
  claim result == is_in_reach(logbook, league, world.day, world.chart)

  logbook.all(news => {
    days = world.day - news.day
    match news.fact {
      :boat(seen) => (league - seen.league).abs() <= days
      :market(seen) =>
        world.chart.ports.get(seen.port) is some(port) and (league - port.league).abs() <= days
    }
  })
}
