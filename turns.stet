// Resolves the turns of a coastal trading game in which news travels only aboard boats. The caller
// keeps the files and draws the map.

import ./src/chart { Chart }
import ./src/inbox { Ruling, Verdict }
import ./src/lines { Mistake }
import ./src/market
import ./src/report { Report }
import ./src/saving { BadSave }
import ./src/setup { read_setup }
import ./src/world { World }

// A game in progress. What's in it can only be seen through a player's report.
pub type Game { world: World }
  claim @world.fits_its_chart()

  // No boat carries more than the chart says that it can.
  claim every boat, listed in @world.chart.boats {
    @world.holds.get(boat) is some(hold) and hold.cargo.sum() <= listed.capacity
  }

  // Nobody knows anything sooner than a boat could have brought it.
  claim @world.no_news_outran_the_boats()

// The largest number that a file may give. A trade of `all` is one for this many crates.
export const max_amount = market.max_amount

// Starts a game from the contents of a setup file.
export fn Game.new(setup: [u8]) -> Game fails Mistake {
  claim if succeeds {
    result.world.day == 0
      and result.world.knows_only_what_it_sees()
      and result.world.receipts.is_empty()
  }

  Game { world: World.new(read_setup(setup)) }
}

// Returns the whole game, for the keeper's file. It has every secret, so it isn't for the players.
export fn Game.save(self) -> List<u8> {
  // It can always be loaded, and is then the very same game. So whatever holds of a game that stays
  // in memory holds of one that's saved between its turns.
  claim identical(Game.load(result), self)

  saving.save(@world)
}

// Takes a game up again from what `save` returned.
export fn Game.load(saved: [u8]) -> Game fails BadSave { Game { world: saving.load(saved) } }

// The names, leagues, homes, berths and sizes of holds. All the players may see this.
export fn Game.chart(self) -> Chart { @world.chart }

// The number of the player with this name, matched as in an order file, or none.
export fn Game.find_player(self, name: [u8]) -> Int? { @world.chart.find_player(try name.utf8()) }

// The turn that `play` will resolve next, counting from 1.
export fn Game.turn(self) -> Size {
  claim result == @world.day / 7 + 1

  @world.turn()
}

// Says what `play` would do with each order file, and changes nothing.
export fn Game.check(self, files: [List<u8>]) -> List<Verdict> {
  claim inbox.are_fair(result, files, @world.chart, @turn())

  inbox.judge(files, @world.chart, @turn())
}

// Plays one turn from the contents of its order files, and returns a verdict for each. A player
// with no accepted file is missing, and the turn is played all the same.
export fn Game.play(edit self, files: [List<u8>]) -> List<Verdict> {
  // Older news never replaces newer.
  claim @world.is_as_fresh_as(old @world)

  // Each entry of an account is in one report at most, and none is skipped.
  claim @world.reports_each_entry_once(old @world)

  claim result == (old self).check(files)

  // Every player gets a receipt for this turn's files.
  claim inbox.are_receipts_for(@world.receipts, files, (old @world).chart, (old self).turn())

  // The turn is played with the orders of the accepted files, and with no others. A receipt names a
  // revision as accepted just if those are its orders.
  claim any rulings: List<Ruling> {
    @world.is_turn_after(old @world, rulings)
      and rulings.size == @world.receipts.size
      and every player, ruling in rulings {
        inbox.are_accepted(
          ruling.orders(),
          player,
          result,
          files,
          (old @world).chart,
          (old self).turn(),
        ) and @world.receipts[player].tells_of(ruling.orders())
      }
  }

  verdicts = @check(files)
  @world.play_turn(inbox.settle(files, @world.chart, @turn()))
  verdicts
}

// Returns what has reached a player's home, or none if the chart has no player with that number.
export fn Game.report(self, player: Int) -> Report? {
  claim (result is not none) == (0 <= player < @world.chart.players.size)
  claim if result is some(told) { told.tells_home(@world, player) }

  if not 0 <= player < @world.chart.players.size { return none }
  report.report_for(@world, player)
}

// Puts a mistake into English, as in "line 3: the turn being played is 5".
export fn describe(mistake: Mistake) -> Text { "{mistake}" }

// Whether two sets of files leave a game in the same state. It's only here to be proved.
pub fn plays_alike(game: Game, a: [List<u8>], b: [List<u8>]) -> ProofOnly<Bool> {
  // The order in which files arrive never changes the result, and nor do second copies.
  claim if inbox.are_same_files(a, b) { result }

  var first = copy game, second = copy game
  _ = first.play(a)
  _ = second.play(b)
  proof if inbox.are_same_files(a, b) {
    inbox.arrival_is_ignored(a, b, game.world.chart, game.turn())
  }

  proof_only(identical(first, second))
}

// However two games differ away from a player's home, that player gets the same report. And anyone
// who checks some files gets the same verdicts, so a refusal gives nothing away.
pub proof fn nothing_else_shows(a: Game, b: Game, player: Size, files: [List<u8>]) {
  require report.have_same_home(a.world, b.world, player)
  claim if a.report(player) returns from_a {
    if b.report(player) returns from_b { from_a == from_b }
  }

  claim if a.check(files) returns from_a {
    if b.check(files) returns from_b { from_a == from_b }
  }
}
