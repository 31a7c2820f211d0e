import ./orders { read_orders }
import ./samples { coast, coast_file }
import ./setup { read_setup }

fn start(setup: Str = coast) -> World { World.new(read_setup(setup)) }

fn World.orders_from(self, player: Str, routes: Str) -> Ruling {
  :accepted(read_orders(coast_file(@turn(), player, routes), @chart, @turn()))
}

// Leaves Ana's orders at home, for a test that goes a day at a time.
fn World.tell_ana(edit self, routes: Str) {
  sailing.leave_at_home(edit @instructions, [@orders_from("Ana", routes), :no_file], @chart)
}

fn World.play_days(edit self, days: Size) {
  for _ in 0..days { @play_day() }
}

// It takes six days: two out, one to buy, two back and one to sell.
const sugar_run = "call Matanzas\nbuy all sugar at 4\ncall Habana\nsell all sugar at 9"

test "a call takes a day at a berth, after the days of sailing" {
  var world = start()
  world.tell_ana("voyage Paloma\n{sugar_run}")
  for (league, sugar) in [(1, 0), (2, 0), (2, 10), (1, 10), (0, 10), (0, 0), (0, 0)] {
    world.play_day()
    expect world.courses[0].league == league and world.holds[0].cargo[0] == sugar
  }

  expect world.holds[0].coins == 150
  expect world.markets[0][0].stock == 10 and world.markets[1][0].stock == 90
}

test "a missing player's boats follow their standing orders, and stay home if they have none" {
  var world = start()
  world.play_turn([world.orders_from("Ana", "standing Paloma\n{sugar_run}"), :no_file])
  for _ in 0..5 { world.play_turn([:no_file, :no_file]) }
  expect world.turn() == 7 and world.holds[0].coins == 100 + 7 * 50
  expect world.courses[1] == Course { league: 0 } and world.courses[2] == Course { league: 9 }
}

test "each turn replaces the last one's receipts" {
  var world = start()
  world.play_turn([world.orders_from("Ana", "revision 3"), :set_aside(2)])
  expect world.receipts == [:accepted(3), :set_aside(2)]

  world.play_turn([:no_file, :no_file])
  expect world.receipts == [:no_file, :no_file]
}

test "a boat finishes its voyage before it finds new orders" {
  var world = start()
  world.tell_ana("standing Paloma\n{sugar_run}")
  world.play_days(1)
  world.tell_ana("standing Paloma")
  world.play_days(20)
  expect world.holds[0].coins == 150 and world.courses[0] == Course { league: 0 }
}

// The crates that Paloma and Gaviota have after racing for the one berth at Matanzas.
fn race(seed: Int, days: Size) -> (Int, Int) {
  var world = start(coast.replace("seed 7", "seed {seed}"))
  world.tell_ana("voyage Paloma\n{sugar_run}\nvoyage Gaviota\n{sugar_run}")
  world.play_days(days)
  (world.holds[0].cargo[0], world.holds[1].cargo[0])
}

test "of two boats that want one berth, the draw picks either, and the other goes next" {
  var paloma_first = 0
  for seed in 0..100 {
    expect race(seed, 3) is (10, 0) | (0, 5) and race(seed, 4) == (10, 5)
    if race(seed, 3) == (10, 0) { paloma_first += 1 }
  }

  expect 35 <= paloma_first <= 65
}

test "a boat that calls at a port again and again can't keep another out" (seed: u16) {
  var world = start(coast.replace("seed 7", "seed {seed}"))
  blockade = "call Matanzas\n".repeat(9)
  world.tell_ana("voyage Paloma\n{blockade}voyage Gaviota\n{sugar_run}")
  world.play_days(4)
  expect world.holds[1].cargo[0] == 5
}

test "a town's stock changes each day by any amount in its range" {
  var world = start(coast.replace("price 9 9 change 0 0", "price 9 9 change 1 3"))
  var changes = Set<Int>()
  for _ in 0..30 {
    before = world.markets[0][0].stock
    world.play_day()
    changes.add(world.markets[0][0].stock - before)
  }

  expect changes == Set.of([1, 2, 3])
}

// Habana's town makes sugar, so its warehouse stays full unless Paloma buys some.
test "a trade at one port changes no other port's stock" (seed: u16) {
  setup = coast
    .replace("seed 7", "seed {seed}")
    .replace("stock 0 room 100 price 9 9 change 0 0", "stock 100 room 100 price 9 9 change 0 1")
    .replace("price 5 20 change 0 0", "price 5 20 change -3 3")

  var busy = start(setup), idle = start(setup)
  busy.tell_ana("voyage Paloma\ncall Habana\nbuy all sugar at 9")
  for _ in 0..days_in_turn {
    busy.play_day()
    idle.play_day()
    expect busy.markets[0] != idle.markets[0] and busy.markets[1..] == idle.markets[1..]
  }
}

const ana = 0
const beto = 1

fn World.date_at_home(self, player: Size, subject: Subject) -> Size? {
  @homes[player].about(subject)?.day
}

test "a game begins with each home knowing only its own port and the boats in it" {
  world = start()
  subjects: List<Subject> = [:market(0), :market(1), :market(2), :boat(0), :boat(1), :boat(2)]
  expect subjects.map(subject => world.date_at_home(ana, subject)) == [0, none, none, 0, 0, none]
  expect subjects.map(subject => world.date_at_home(beto, subject))
    == [none, none, 0, none, none, 0]
}

test "news of a port, and of the boat itself, comes home with the boat" {
  var world = start()
  world.tell_ana("voyage Paloma\n{sugar_run}")
  world.play_days(4)
  expect world.date_at_home(ana, :market(1)) is none and world.date_at_home(ana, :boat(0)) == 0

  world.play_day()
  expect world.date_at_home(ana, :boat(0)) == 5
  expect world.homes[ana].about(:market(1)) is some(News { day: 3, fact: :market(seen) })
    and seen.quotes[0].stock == 90
}

test "with no boat in port, even the home market's news grows old" {
  var world = start()
  world.tell_ana("voyage Paloma\ncall Baracoa\nvoyage Gaviota\ncall Baracoa")
  world.play_days(7)
  expect world.date_at_home(ana, :market(0)) == 0
}

test "a rival's boat brings news too" {
  var world = start()
  world.tell_ana("voyage Paloma\ncall Baracoa")
  world.play_days(8)
  expect world.date_at_home(beto, :market(0)) is none

  // It only passed Matanzas, but it lay there for a night.
  world.play_day()
  expect world.date_at_home(beto, :market(0)) == 0 and world.date_at_home(beto, :market(1)) == 2
}

test "boats that cross between two nights exchange news" {
  var world = start()
  rulings: List<Ruling> = [
    world.orders_from("Ana", "voyage Paloma\ncall Baracoa"),
    world.orders_from("Beto", "voyage Tiburón\ncall Habana"),
  ]

  sailing.leave_at_home(edit world.instructions, rulings, world.chart)
  world.play_days(4)
  expect world.leagues() == [4, 0, 5] and world.logbooks[0].about(:market(2)) is none

  world.play_day()
  expect world.leagues() == [5, 0, 4]
  expect world.logbooks[0].about(:market(2))?.day == 0
    and world.logbooks[2].about(:boat(0))?.day == 4
}

test "a boat that comes home with old news doesn't spoil newer news" {
  var world = start()
  world.tell_ana("voyage Paloma\ncall Matanzas")
  world.play_days(5)
  expect world.date_at_home(ana, :market(1)) == 3

  stale = News { day: 1, fact: :market(MarketNews { port: 1, quotes: [] }) }
  for edit logbook in world.logbooks {
    logbook = Logbook.new()
    logbook.note(stale)
  }

  world.play_day()
  expect world.date_at_home(ana, :market(1)) == 3
}

// The days of the entries of a boat's account that have come home in this turn.
fn World.days_home(self, boat: Size) -> List<Size> {
  @accounts[boat].arrived.map(entry => entry.day)
}

test "a boat that only passes its home hands in its account" {
  var world = start(coast.replace("Ana home Habana", "Ana home Matanzas"))
  world.tell_ana("voyage Paloma\ncall Habana\ncall Baracoa")
  world.play_days(4)
  expect world.days_home(0) == [1] and world.days_home(1).is_empty()

  world.play_day()
  expect world.days_home(0) == [1, 3] and world.accounts[0].calls_left.size == 1
}

test "boats of one owner that cross between two nights exchange their accounts" {
  var world = start()
  world.tell_ana("voyage Paloma\ncall Baracoa")
  world.play_days(11)

  // Paloma called on day 10, and is bound for home. Gaviota calls on day 14, and crosses her on 16.
  world.tell_ana("voyage Gaviota\ncall Matanzas\ncall Baracoa")
  world.play_days(5)
  expect world.leagues()[..2] == [3, 4]

  world.play_days(3)
  expect world.days_home(0) == [1, 10] and world.days_home(1) == [12, 14]
}
