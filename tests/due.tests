// When a player is told that each boat is due home, through the library's exports.

import ./costa { ana, beto, costa, gaviota, later, paloma, report, sardina, started }
import ./saves/saves { before_accounts_long, before_due_days }
import /src/helpers { order_file }
import /src/report as reports { Due, Homecoming }
import /turns { Game }

fn homecomings(game: Game, player: Size = ana) -> List<Homecoming> {
  report(game, player).homecomings
}

fn due(game: Game, boat: Size = paloma) -> Due? { homecomings(game)[boat].due }

fn on(day: Size, turn: Size) -> Due { Due { day, turn } }

test "a boat that's home with no calls left is due on the report's own day" {
  (game, today) = each((Game.new(costa), on(0, 1)), (started(""), on(7, 2)))
  expect homecomings(game)
    == [Homecoming { boat: paloma, due: today }, Homecoming { boat: gaviota, due: today }]
  expect homecomings(game, beto) == [Homecoming { boat: sardina, due: today }]
}

test "a voyage takes a day for each league and each call" {
  game = started("voyage Paloma\ncall Gibara")
  expect due(game) == on(13, 2) and due(later(game)) == on(14, 3)
}

test "a boat that's due on a turn's last day is free in the next" {
  expect due(started("voyage Paloma\ncall Matanzas\ncall Gibara")) == on(14, 3)
}

test "a boat whose last call is at home is due on the day of that call" {
  expect due(started("voyage Paloma\ncall Gibara\ncall Habana")) == on(14, 3)
}

test "a call at home on the way isn't coming home, and waiting orders add nothing" {
  var game = started("voyage Paloma\ncall Matanzas\ncall Habana\ncall Gibara")
  expect due(game) == on(19, 3)

  file = order_file("Costa", 2, "Ana", "voyage Paloma\ncall Matanzas")
  expect game.play([file]) == [:accepted(ana)]
  expect due(game) == on(19, 3) and due(later(game)) == on(24, 4)
}

test "only the round of standing orders that a boat is on counts" {
  game = started("standing Paloma\ncall Matanzas")
  expect [0, 1, 2].map(turns => due(later(game, turns))) == [on(10, 2), on(15, 3), on(25, 4)]
}

test "a wait that home has heard of counts" {
  route = "call Habana\ncall Gibara"
  game = started("voyage Paloma\n{route}\nvoyage Gaviota\n{route}")
  [first, second] = report(game, ana).accounts.sorted_by(told => told.left?.day else 0) else {
    panic("Ana has two boats")
  }

  expect due(game, first.boat) == on(14, 3) and due(game, second.boat) == on(15, 3)
  expect due(later(game), first.boat) == on(14, 3) and due(later(game), second.boat) == on(15, 3)
}

test "a boat that lies at home with calls left isn't home yet" {
  // On day 7, she has sailed in for her last call.
  game = started("voyage Paloma\ncall Matanzas\ncall Matanzas\ncall Matanzas\ncall Habana")
  expect due(game) == on(8, 2)

  // Here she's passing, on her way from Habana to Gibara.
  setup = costa.replace("Ana home Habana", "Ana home Matanzas")
  expect due(started("voyage Paloma\n{"call Habana\n".repeat(3)}call Gibara", setup: setup))
    == on(16, 3)
}

test "a boat that's still waiting for a berth at home is counted from today" {
  route = "call Habana\n".repeat(4) + "call Gibara"
  game = started("voyage Paloma\n{route}\nvoyage Gaviota\n{route}")

  // They take turns at the berth, so one has a call to make there on day 8.
  expect homecomings(game).map(told => told.due?.day else 0).sorted() == [20, 21]
}

// Paloma makes some calls at Gibara, where Beto lives, and `rivals` of his boats keep calling too.
fn crowded(calls: Size, rivals: Size) -> Game {
  setup = costa.replace("Beto home Habana", "Beto home Gibara\nboat Pargo hold 1 coins 1")
  rounds = ["standing Sardina\ncall Gibara\n", "standing Pargo\ncall Gibara\n"]
  started("voyage Paloma\n{"call Gibara\n".repeat(calls)}", rounds[..rivals].join(""), setup)
}

test "a wait that no boat has carried home doesn't show" {
  turns = each(0, 1)
  expect due(later(crowded(6, 0), turns)) == on(18, 3)
  expect report(later(crowded(6, each(1, 2)), turns), ana)
    == report(later(crowded(6, 0), turns), ana)
}

test "an overdue boat has missed its day and is due tomorrow, however late it really is" {
  expect due(later(crowded(6, 0), 2)) == on(21, 4)
  expect due(later(crowded(6, each(1, 2)), 2)) == Due { day: 22, turn: 4, missed: 18 }
}

test "a boat that's late, but lies at home waiting for a berth, isn't overdue" {
  route = "call Habana\n".repeat(6)
  game = started("voyage Paloma\n{route}\nvoyage Gaviota\n{route}", "voyage Sardina\n{route}")
  told = homecomings(later(game)) + homecomings(later(game), beto)
  expect told.all(shown => shown.due is some(due) and due.day > 14 and due.missed is none)
}

test "a game that was saved without due days gives the reports that a newer one does" {
  calls = "call Gibara\n".repeat(6)
  routes = "voyage Paloma\ncall Habana\n{calls}voyage Gaviota\ncall Habana\n{calls}"
  newer = later(started(routes, "voyage Sardina\n{calls}"))
  (player, turns) = (each(ana, beto), each(0..4))
  var expected = report(later(newer, turns), player)
  if turns == 0 { expected.receipt = none }
  expect report(later(Game.load(before_due_days), turns), player) == expected
}

test "a boat that was away before there were accounts has a due day once an entry comes home" {
  game = Game.load(before_accounts_long)
  expect due(game) is none and due(game, gaviota) == on(7, 2)
  expect due(later(game)) == on(28, 5) and due(later(game, 2)) == on(28, 5)
}
