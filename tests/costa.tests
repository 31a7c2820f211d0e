// A small game that the tests of reports share, played through the library's exports.

import /src/helpers { order_file }
import /src/report { Report }
import /turns { Game }

pub const costa: Str = embed "costa.txt"

pub const sugar = 0
pub const coffee = 1
pub const habana = 0
pub const matanzas = 1
pub const gibara = 2
pub const ana = 0
pub const beto = 1
pub const paloma = 0
pub const gaviota = 1
pub const sardina = 2

// The game after its first turn, with these routes for Ana and for Beto.
pub fn started(anas: Str, betos: Str = "", setup: Str = costa) -> Game {
  var game = Game.new(setup)
  files = [order_file("Costa", 1, "Ana", anas), order_file("Costa", 1, "Beto", betos)]
  expect game.play(files) == [:accepted(ana), :accepted(beto)]
  game
}

// The game after more turns, with no orders, saved and loaded on the way.
pub fn later(game: Game, turns: Size = 1) -> Game {
  var next = Game.load(game.save())
  for _ in 0..turns { _ = next.play([]) }
  next
}

pub fn report(game: Game, player: Size) -> Report {
  game.report(player) else panic("there are two")
}
