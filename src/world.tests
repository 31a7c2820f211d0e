import ./orders { read_orders }
import ./samples { coast }
import ./setup { read_setup }

fn start(setup: Str = coast) -> World { World.new(read_setup(setup)) }

fn World.orders_from(self, player: Str, routes: Str) -> Orders {
  read_orders("game Norte\nturn {@turn()}\nplayer {player}\n{routes}\nend", @chart, @turn())
}

// Leaves Ana's orders at home, for a test that goes a day at a time.
fn World.tell_ana(edit self, routes: Str) {
  sailing.leave_at_home(edit @instructions, [@orders_from("Ana", routes), none], @chart)
}

fn World.play_days(edit self, days: Size) {
  for _ in 0..days { @play_day() }
}

// It takes six days: two out, one to buy, two back and one to sell.
const sugar_run = "call Matanzas\nbuy all sugar at 4\ncall Habana\nsell all sugar at 9"

test "a call takes a day at a berth, after the days of sailing" {
  var world = start()
  world.tell_ana("voyage Paloma\n{sugar_run}")
  for (league, sugar) in [(1, 0), (2, 0), (2, 10), (1, 10), (0, 10), (0, 0), (0, 0)] {
    world.play_day()
    expect world.courses[0].league == league and world.holds[0].cargo[0] == sugar
  }

  expect world.holds[0].coins == 150
  expect world.markets[0][0].stock == 10 and world.markets[1][0].stock == 90
}

test "a missing player's boats follow their standing orders, and stay home if they have none" {
  var world = start()
  world.play_turn([world.orders_from("Ana", "standing Paloma\n{sugar_run}"), none])
  for _ in 0..5 { world.play_turn([none, none]) }
  expect world.turn() == 7 and world.holds[0].coins == 100 + 7 * 50
  expect world.courses[1] == Course { league: 0 } and world.courses[2] == Course { league: 9 }
}

test "a boat finishes its voyage before it finds new orders" {
  var world = start()
  world.tell_ana("standing Paloma\n{sugar_run}")
  world.play_days(1)
  world.tell_ana("standing Paloma")
  world.play_days(20)
  expect world.holds[0].coins == 150 and world.courses[0] == Course { league: 0 }
}

// The crates that Paloma and Gaviota have after racing for the one berth at Matanzas.
fn race(seed: Int, days: Size) -> (Int, Int) {
  var world = start(coast.replace("seed 7", "seed {seed}"))
  world.tell_ana("voyage Paloma\n{sugar_run}\nvoyage Gaviota\n{sugar_run}")
  world.play_days(days)
  (world.holds[0].cargo[0], world.holds[1].cargo[0])
}

test "of two boats that want one berth, the draw picks either, and the other goes next" {
  var paloma_first = 0
  for seed in 0..100 {
    expect race(seed, 3) is (10, 0) | (0, 5) and race(seed, 4) == (10, 5)
    if race(seed, 3) == (10, 0) { paloma_first += 1 }
  }

  expect 35 <= paloma_first <= 65
}

test "a boat that calls at a port again and again can't keep another out" (seed: u16) {
  var world = start(coast.replace("seed 7", "seed {seed}"))
  blockade = "call Matanzas\n".repeat(9)
  world.tell_ana("voyage Paloma\n{blockade}voyage Gaviota\n{sugar_run}")
  world.play_days(4)
  expect world.holds[1].cargo[0] == 5
}

test "a town's stock changes each day by any amount in its range" {
  var world = start(coast.replace("price 9 9 change 0 0", "price 9 9 change 1 3"))
  var changes = Set<Int>()
  for _ in 0..30 {
    before = world.markets[0][0].stock
    world.play_day()
    changes.add(world.markets[0][0].stock - before)
  }

  expect changes == Set.of([1, 2, 3])
}
