// Plays random games through the library's exports and through the model, and compares the two.

import random
import ./maker { random_files, random_start }
import ./model { verdict_on }
import /src/report { Report }
import /turns { Game }

test "every verdict and report agrees with the model's, through saving and loading" (seed: u32) {
  set_time_limit(120s)

  var rng = random.new(seed)
  var (model, setup) = random_start(edit rng)
  var game = Game.new(setup)
  chart = game.chart()
  for turn in 1..=6 {
    for player in 0..model.homes.size {
      expect game.report(player) == Report {
        chart,
        player,
        day: model.day,
        next_turn: turn,
        receipt: model.homes[player].receipt,
        news: model.news_for(player),
        orders: model.orders_for(player),
        accounts: model.accounts_for(player),
        homecomings: model.homecomings_for(player),
      }
    }

    if turn == 6 { break }
    files = random_files(edit rng, model, turn)
    contents = files.map(file => file.text)
    foretold = game.check(contents)
    expect game.play(contents) == foretold
    expect foretold.map(verdict => if verdict is :refused(_) { none } else { some(verdict) })
      == files.map(file => verdict_on(file, files))

    model.play_turn(files)
    game = Game.load(game.save())
  }
}

// This uses only the model's sailing, and not its count of the days.
test "no boat is home before it's due, and one that never waits is home just then" (seed: u32) {
  set_time_limit(120s)

  var rng = random.new(seed)
  var (model, setup) = random_start(edit rng)
  var game = Game.new(setup), reports = List<Report>()
  for turn in 1..=8 {
    files = random_files(edit rng, model, turn)
    _ = game.play(files.map(file => file.text))
    model.play_turn(files)
    for player in 0..model.homes.size {
      reports.push(game.report(player) else panic("the player is in the setup"))
    }
  }

  while model.boats.any(boat => boat.rests.all(rest => rest.day < 8 * 7)) { model.play_day() }
  for report in reports {
    for homecoming in report.homecomings {
      due = homecoming.due else panic("this game has always kept accounts")
      rests = model.boats[homecoming.boat].rests
      rest = rests.first_where(rest => rest.day >= report.day) else panic("all have come home")
      expect report.day <= due.day <= rest.day
      expect rest.has_waited or due.day == rest.day
      expect (due.day == report.day) == (rest.day == report.day)

      // One that's called overdue really is late, and missed that day on the voyage that it's on.
      if due.missed is some(missed) {
        expect missed <= report.day < rest.day and rest.has_waited
        expect rests.all(other => other.day < missed or other.day > report.day)
      }
    }
  }
}
