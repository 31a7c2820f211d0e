// Unicode can store an accented letter as one character, or as the letter and then its accent.
// Nobody can see which, so it mustn't matter for any kind of name.

import /src/helpers { order_file }
import /src/lines { Mistake }
import /turns { Game }

// Fills in each ? of a text with an ó, stored either way.
fn with_accents(text: [u8]) -> List<u8> {
  var file = List<u8>()
  for byte in text {
    if byte == '?' { file.extend(each("\u{f3}", "o\u{301}")) } else { file.push(byte) }
  }

  file
}

const setup = """
  game Cicl?n
  seed 1
  goods lim?n
  port Gir?n league 0 berths 1
    stall lim?n stock 9 room 9 price 1 1 change 0 0
  player Ram?n home Gir?n
    boat Tibur?n hold 5 coins 5
  end
  """

const orders = order_file("Cicl?n", 1, "Ram?n", "voyage Tibur?n\ncall Gir?n\nbuy 3 lim?n at 1")

test "orders are obeyed however they and the setup store their accents" {
  var game = Game.new(with_accents(setup))
  expect game.play([with_accents(orders)]) == [:accepted(0)]
  expect game.report(0)?.news.last()?.fact is some(:boat(seen)) and seen.cargo == [3]
}

test "a caller finds a player by name, however it's stored" {
  game = Game.new(setup.replace("?", each("\u{f3}", "o\u{301}")))
  latin_1: List<u8> = ['R', 'a', 'm', 0xf3, 'n']
  expect game.find_player(with_accents("Ram?n")) == 0
  expect game.find_player("Ramon") is none and game.find_player(latin_1) is none
}

test "a name can't be given twice by storing its accent the other way" {
  twice = each(
    "goods lim?n lim?n",
    "goods a\nport Gir?n league 0 berths 1\nport Gir?n league 1 berths 1",
    "goods a\nport P league 0 berths 1\nplayer Ram?n home P\nplayer Ram?n home P",
    "goods a\nport P league 0 berths 1\nplayer J home P\n"
      + "boat Tibur?n hold 1 coins 1\n".repeat(2),
  )

  file = with_accents("game G\nseed 1\n{twice}\nend")
  expect Game.new(file) fails Mistake { problem: :repeated(_), .. }
}

test "capitals, and which accent a letter has, still tell names apart" {
  game = Game.new(setup.replace("?", "ó"))
  wrong = each("Tiburon", "Tiburòn", "tiburón")
  file = orders.replace("Tibur?n", wrong).replace("?", "ó")
  expect game.check([file]) == [:refused(Mistake { line: 4, problem: :unknown_name(wrong) })]
}
