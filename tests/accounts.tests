// What a player reads in the captains' accounts, through the library's exports.

import ./costa {
  ana, beto, coffee, costa, gaviota, gibara, habana, later, matanzas, paloma, report, sardina,
  started, sugar,
}
import ./saves/saves { before_accounts, before_accounts_long }
import /src/account { BoatAccount, CallsLeft, Entry, Taking, Visit }
import /src/helpers { buy, sell }
import /src/market { Outcome, Reason, Trade, max_amount }
import /src/news { BoatNews, News }
import /src/orders { Call, Kind }
import /src/report as reports { Report }
import /turns { Game }

const all = max_amount

fn accounts(game: Game, player: Size = ana) -> List<BoatAccount> { report(game, player).accounts }

fn days(account: BoatAccount) -> List<Size> { account.entries.map(entry => entry.day) }

fn did(ordered: Trade, crates: Size, coins: Size, stopped: Reason?) -> Outcome {
  Outcome { ordered, crates, coins, stopped }
}

fn took(day: Size, kind: Kind, calls: List<Call>, coins: Size) -> Entry {
  Entry { day, event: :took(Taking { kind, calls }), coins, cargo: [0, 0] }
}

fn called(day: Size, port: Size, trades: List<Outcome>, coins: Size, cargo: List<Size>) -> Entry {
  Entry { day, event: :called(Visit { port, days_waited: 0, trades }), coins, cargo }
}

fn told(boat: Size, entries: List<Entry>, day: Size, calls: List<Call> = []) -> BoatAccount {
  BoatAccount { boat, entries, left: CallsLeft { day, calls } }
}

fn nothing(boat: Size) -> BoatAccount { BoatAccount { boat, entries: [], left: none } }

test "a voyage that's home within the turn is told whole, and only once" {
  game =
    started("voyage Paloma\ncall Matanzas\nbuy 5 sugar at 5\ncall Habana\nsell all sugar at 18")
  purchase = buy(5, sugar, 5)
  sale = sell(all, sugar, 18)
  calls: List<Call> = [
    Call { port: matanzas, trades: [purchase] },
    Call { port: habana, trades: [sale] },
  ]
  entries: List<Entry> = [
    took(1, :voyage, calls, 100),
    called(3, matanzas, [did(purchase, 3, 12, :too_dear(6))], 88, [3, 0]),
    called(6, habana, [did(sale, 2, 37, :too_cheap(17))], 125, [1, 0]),
  ]

  expect accounts(game) == [told(paloma, entries, 6), nothing(gaviota)]
  expect accounts(later(game)) == [told(paloma, [], 6), nothing(gaviota)]
}

// The entry for a boat's one call, at Matanzas.
fn at_matanzas(boat: Size, trades: Str) -> Entry {
  name = if boat == paloma { "Paloma" } else { "Gaviota" }
  accounts(started("voyage {name}\ncall Matanzas\n{trades}"))[boat].entries[1]
}

test "each trade says why it stopped" {
  both: List<Outcome> = [
    did(buy(1, coffee, 9), 0, 0, :not_dealt_in),
    did(buy(all, sugar, 20), 2, 7, :too_few_coins(5)),
  ]

  expect at_matanzas(gaviota, "buy 1 coffee at 9\nbuy all sugar at 20")
    == called(3, matanzas, both, 3, [2, 0])
  expect at_matanzas(gaviota, "buy all sugar at 4")
    == called(3, matanzas, [did(buy(all, sugar, 4), 2, 7, :too_dear(5))], 3, [2, 0])
  expect at_matanzas(paloma, "buy all sugar at 20")
    == called(3, matanzas, [did(buy(all, sugar, 20), 5, 25, :hold_full)], 75, [5, 0])
  expect at_matanzas(paloma, "sell 1 sugar at 0")
    == called(3, matanzas, [did(sell(1, sugar, 0), 0, 0, :none_aboard)], 100, [0, 0])
}

const far_voyage = "voyage Paloma\ncall Matanzas\nbuy 2 sugar at 9\ncall Gibara\nbuy 5 coffee at 9"

const far_calls: List<Call> = [
  Call { port: matanzas, trades: [buy(2, sugar, 9)] },
  Call { port: gibara, trades: [buy(5, coffee, 9)] },
]

const far_start = took(1, :voyage, far_calls, 100)
const far_sugar = called(3, matanzas, [did(buy(2, sugar, 9), 2, 7, none)], 93, [2, 0])
const far_coffee = called(8, gibara, [did(buy(5, coffee, 9), 2, 10, :sold_out)], 83, [2, 2])

test "a long voyage's calls are told when the boat is back" {
  game = started(far_voyage)
  expect accounts(game) == [told(paloma, [far_start], 1, far_calls), nothing(gaviota)]
  expect accounts(later(game)) == [told(paloma, [far_sugar, far_coffee], 8), nothing(gaviota)]
}

// The account of a boat that went to Matanzas and back, with no trades.
fn errand(boat: Size, coins: Size) -> BoatAccount {
  told(
    boat,
    [took(1, :voyage, [Call { port: matanzas }], coins), called(3, matanzas, [], coins, [0, 0])],
    3,
  )
}

test "another of my boats brings an entry home early, and it isn't told again" {
  game = started("{far_voyage}\nvoyage Gaviota\ncall Matanzas")
  expect accounts(game)
    == [told(paloma, [far_start, far_sugar], 3, far_calls[1..]), errand(gaviota, 10)]
  expect accounts(later(game)) == [told(paloma, [far_coffee], 8), told(gaviota, [], 3)]
}

test "a rival's boat brings news of mine, but none of its account, even to the same port" {
  game = started(far_voyage, "voyage Sardina\ncall Matanzas")
  seen = BoatNews { boat: paloma, league: 2, coins: 93, cargo: [2, 0] }
  expect report(game, ana).news.has(News { day: 3, fact: :boat(seen) })
  expect accounts(game) == accounts(started(far_voyage))
  expect accounts(later(game)) == accounts(later(started(far_voyage)))

  expect accounts(game, beto) == [errand(sardina, 100)]
  expect accounts(later(game), beto) == [told(sardina, [], 3)]
}

test "a call says how long the boat waited for its berth" {
  game = started("voyage Paloma\ncall Habana\nvoyage Gaviota\ncall Habana")
  in_order = accounts(game).sorted_by(account => account.left?.day else 0)
  for days_waited, account in in_order {
    coins = if account.boat == paloma { 100 } else { 10 }
    visit = Visit { port: habana, days_waited, trades: [] }
    expect account.entries == [
      took(1, :voyage, [Call { port: habana }], coins),
      Entry { day: 1 + days_waited, event: :called(visit), coins, cargo: [0, 0] },
    ]
  }
}

test "standing orders are entered each time they're taken, and the save doesn't grow" {
  game = started("standing Paloma\ncall Matanzas")
  calls: List<Call> = [Call { port: matanzas }]
  entries: List<Entry> = [
    took(1, :standing, calls, 100),
    called(3, matanzas, [], 100, [0, 0]),
    took(6, :standing, calls, 100),
    called(8, matanzas, [], 100, [0, 0]),
    took(11, :standing, calls, 100),
    called(13, matanzas, [], 100, [0, 0]),
  ]

  expect accounts(game)[paloma] == told(paloma, entries[..3], 6, calls)
  expect accounts(later(game))[paloma] == told(paloma, entries[3..5], 11, calls)
  expect accounts(later(game, 2))[paloma].entries[0] == entries[5]
  expect later(game, 199).save().size < 2 * later(game, 9).save().size
}

test "an older save plays on, with accounts that begin on that day" {
  // Paloma is on `far_voyage`.
  game = Game.load(before_accounts)
  expect accounts(game) == [nothing(paloma), nothing(gaviota)]
  expect accounts(later(game)) == [told(paloma, [far_coffee], 8), nothing(gaviota)]
  expect Report { ..report(later(game), ana), accounts: [] }
    == Report { ..report(later(started(far_voyage)), ana), accounts: [] }
}

test "an older save's boat tells the calls that it has left, though it never told of taking them" {
  calls: List<Call> = [Call { port: habana }, Call { port: gibara, trades: [sell(1, sugar, 3)] }]
  expect accounts(later(Game.load(before_accounts_long)))[paloma]
    == told(paloma, [Entry { ..far_sugar, day: 12 }], 12, calls)
}

test "a reason is taken before the town's change" {
  setup = costa.replace("price 5 5 change 0 0", "price 5 5 change 2 2")
  expect accounts(later(started(far_voyage, setup: setup)))[paloma].entries[1] == far_coffee
}

test "entries come home however old they are" {
  game = started("voyage Paloma\n{"call Gibara\n".repeat(30)}")
  expect days(accounts(later(game, 4))[paloma]).is_empty()
  expect days(accounts(later(game, 5))[paloma]) == List.filled_by(30, call => 7 + call)
}
