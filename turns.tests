import ./src/samples { coast, coast_file }

const buy_sugar = "call Matanzas\nbuy all sugar at 4"

test "a turn is played from its files, and reported" {
  var game = Game.new(coast)
  expect game.play([coast_file(1, "Ana", "voyage Paloma\n{buy_sugar}")]) == [:accepted(0)]
  expect game.turn() == 2

  told = game.report(0) else panic("Ana is player 0")
  expect told.news.any(news => news.fact is :boat(seen) and seen.cargo == [10, 0])
  expect game.report(-1) is none and game.report(2) is none
}

test "last week's file is refused, and its player is missing" {
  var game = Game.new(coast), without = Game.new(coast)
  _ = game.play([])
  expect game.play([coast_file(1, "Ana", "voyage Paloma\n{buy_sugar}")]) is [:refused(mistake)]
    and describe(mistake) == "line 2: the turn being played is 2"

  for _ in 0..2 { _ = without.play([]) }
  expect game == without
}

test "a file with a mistake near its end isn't half obeyed" {
  var game = Game.new(coast), without = Game.new(coast)
  _ = game.play([coast_file(1, "Ana", "voyage Paloma\n{buy_sugar}\nvoyage Gaviota\ncall Moa")])
  _ = without.play([])
  expect game == without
}

test "the same orders typed again, with the boats the other way round, are no conflict" {
  paloma = "voyage Paloma\n{buy_sugar}"
  gaviota = "standing Gaviota\ncall Baracoa"
  files = [coast_file(1, "Ana", "{paloma}\n{gaviota}"), coast_file(1, "Ana", "{gaviota}\n{paloma}")]

  var game = Game.new(coast), expected = Game.new(coast)
  expect game.play(files) == [:accepted(0), :accepted(0)]
  _ = expected.play([files[0]])
  expect game == expected
}

// Both look like "Tiburón". In the second, the accent is a character of its own.
test "a name is the same whether its accent is stored with its letter or after it" {
  var game = Game.new(coast)
  expect game.play([coast_file(1, "Beto", "voyage Tiburo\u{301}n\ncall Habana")]) == [:accepted(1)]
  expect Game.new(coast.replace("Paloma", "Tiburo\u{301}n")) fails Mistake {
    line: 14,
    problem: :repeated(_),
  }
}

test "every order of arrival gives the same game" {
  files = [
    coast_file(1, "Ana", "voyage Paloma\ncall Baracoa"),
    coast_file(1, "Ana", "revision 2\nvoyage Paloma\n{buy_sugar}\nvoyage Gaviota\n{buy_sugar}"),
    coast_file(1, "Beto", "voyage Tiburón\n{buy_sugar}"),
    coast_file(1, "Beto", "voyage Tiburón\ncall Habana"),
    coast_file(1, "Eva"),
  ]

  var left = copy files[..], shuffled = List<List<u8>>()
  while not left.is_empty() { shuffled.push(left.remove(each(0..left.size))) }

  var game = Game.new(coast), expected = Game.new(coast)
  _ = game.play(shuffled)
  _ = expected.play([files[1]])
  expected.world.receipts[1] = :set_aside(1)
  expect game == expected
}
