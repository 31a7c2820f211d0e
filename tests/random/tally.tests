// Checks the accounts of random games from their reports alone, without the model's rules.

import random
import ./maker { random_files, random_start }
import /src/account { Entry }
import /src/orders { Call }
import /turns { Game }

// What a player can work out of one boat from its entries alone.
data Tally { day: Int, coins: Int, cargo: List<Int>, calls: List<Call> = [] }

// An entry that was repeated or missed wouldn't be the next of the calls, or would come too soon.
fn Tally.add(edit self, entry: Entry) {
  match entry.event {
    :took(taking) => {
      expect @calls.is_empty() and not taking.calls.is_empty() and entry.day > @day
      @calls = taking.calls
      @day = entry.day - 1
    }
    :called(visit) => {
      ordered = visit.trades.map(outcome => outcome.ordered)
      expect @calls.remove(0) == Call { port: visit.port, trades: ordered }
      expect entry.day > @day + visit.days_waited
      @day = entry.day
      for outcome in visit.trades {
        gain = if outcome.ordered.side is :buy { 1 } else { -1 }
        @cargo[outcome.ordered.good] += gain * outcome.crates
        @coins -= gain * outcome.coins
      }
    }
  }

  expect entry.coins == @coins and entry.cargo.map(crates => Int(crates)) == @cargo
}

test "over a player's reports, each account adds up, with nothing repeated or missing" (seed: u32) {
  set_time_limit(120s)

  var rng = random.new(seed)
  (start, setup) = random_start(edit rng)
  var game = Game.new(setup)
  var tallies = start.boats.map(boat => Tally { day: 0, coins: boat.coins, cargo: boat.cargo })
  for turn in 1..=12 {
    _ = game.play(random_files(edit rng, start, turn).map(file => file.text))
    for player in 0..start.homes.size {
      report = game.report(player) else panic("the player is in the setup")
      for account in report.accounts {
        expect start.boats[account.boat].owner == player
        edit tally = tallies[account.boat]
        for entry in account.entries {
          tally.add(entry)

          // Nothing comes home faster than a boat could bring it.
          if entry.event is :called(visit) {
            distance = (start.ports[visit.port].league - start.homes[player].league).abs()
            expect entry.day + distance <= report.day
          }
        }

        expect (account.left?.calls else []) == tally.calls

        // A boat that's home tonight has handed in everything.
        for news in report.news {
          if news.day == report.day and news.fact is :boat(seen) and seen.boat == account.boat {
            expect seen.coins == tally.coins
              and seen.cargo.map(crates => Int(crates)) == tally.cargo
          }
        }
      }
    }
  }
}
