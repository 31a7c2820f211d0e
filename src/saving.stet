// A saved game is a mark, the world in Stet's binary format, and a checksum of both.

import bytes
import crc { crc32 }
import ./chart { Chart }
import ./news { News }
import ./orders { Call }
import ./world { World }

pub type BadSave = not_a_game | damaged

const mark = "Turns Carried by Hand\n"
const checksum_size = 4

pub fn save(world: World) -> List<u8> {
  var saved = concat([mark, bytes.encode(world)])
  saved.put_le32(crc32(0, saved))
  saved
}

pub fn load(saved: [u8]) -> World fails BadSave {
  if not saved.starts_with(mark) { fail :not_a_game }

  end = saved.size - checksum_size
  if end < mark.size or saved.le32(end) != crc32(0, saved[..end]) { fail :damaged }

  world = bytes.try_decode<World>(saved[mark.size..end]) else fail :damaged
  if not fits_its_chart(world) { fail :damaged }
  world
}

// The caller indexes the chart with a report's numbers, so even a file with a good checksum mustn't
// bring in one that's out of range.
fn fits_its_chart(world: World) -> Bool {
  chart = world.chart
  sizes_by_boat = [
    world.instructions.size,
    world.courses.size,
    world.holds.size,
    world.logbooks.size,
  ]

  chart.players.all(player => player.home < chart.ports.size)
    and chart.boats.all(boat => boat.owner < chart.players.size)
    and sizes_by_boat.all(size => size == chart.boats.size)
    and world.homes.size == chart.players.size
    and world.markets.size == chart.ports.size
    and world.markets.all(stalls => stalls.size == chart.goods.size)
    and world.holds.all(hold => hold.cargo.size == chart.goods.size)
    and world.courses.all(
      course => course.league <= chart.last_league() and calls_fit(course.calls, chart)
    )
    and world.instructions.all(
      left => calls_fit(left.voyage, chart) and calls_fit(left.standing, chart)
    )
    and (world.logbooks + world.homes).all(logbook => logbook.all(news => news_fits(news, world)))
}

fn calls_fit(calls: [Call], chart: Chart) -> Bool {
  calls.all(
    call => call.port < chart.ports.size and call.trades.all(trade => trade.good < chart.goods.size)
  )
}

fn news_fits(news: News, world: World) -> Bool {
  chart = world.chart
  news.day <= world.day and match news.fact {
    :market(seen) => seen.port < chart.ports.size and seen.quotes.size == chart.goods.size
    :boat(seen) => seen.boat < chart.boats.size
      and seen.cargo.size == chart.goods.size
      and seen.league <= chart.last_league()
  }
}
