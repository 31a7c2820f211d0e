import ./orders { Route }
import ./samples { coast }
import ./setup { read_setup }

const to_matanzas: List<Call> = [Call { port: 1 }]
const to_baracoa: List<Call> = [Call { port: 2 }]

test "new orders replace only the routes that they name" {
  before = Instructions { voyage: to_matanzas, standing: to_matanzas }
  routes: List<Route> = [
    Route { kind: :standing, boat: 0, calls: to_baracoa },
    Route { kind: :voyage, boat: 1 },
  ]

  var waiting = List.filled(3, before)
  rulings: List<Ruling> = [:accepted(Orders { player: 0, revision: 1, routes }), :no_file]
  leave_at_home(edit waiting, rulings, read_setup(coast).chart)
  expect waiting[0] == Instructions { voyage: to_matanzas, standing: to_baracoa }
  expect waiting[1] == Instructions { voyage: [], standing: to_matanzas }
  expect waiting[2] == before
}

test "a voyage is taken once, and standing orders every time after that" {
  var waiting = Instructions { voyage: to_baracoa, standing: to_matanzas }
  for calls in [to_baracoa, to_matanzas, to_matanzas] {
    var course = Course { league: 0 }
    kind: Kind = if calls == to_baracoa { :voyage } else { :standing }
    expect course.take_orders(edit waiting, 0) == kind
    expect course.calls == calls
  }
}

test "a boat that's away, or only passing its home, doesn't get new orders" {
  before = each(Course { league: 1 }, Course { league: 0, calls: to_matanzas })
  var course = copy before, waiting = Instructions { voyage: to_baracoa }
  expect course.take_orders(edit waiting, 0) is none
  expect course == before and waiting.voyage == to_baracoa
}

test "a boat sails a league a day to its call, and home when it has none" {
  chart = read_setup(coast).chart
  var course = Course { league: 0, calls: to_matanzas }
  course.sail(chart, 0)
  expect course.league == 1 and course.port_reached(chart) is none
  course.sail(chart, 0)
  expect course.league == 2 and course.port_reached(chart) == 1

  course.calls.clear()
  for league in [1, 0, 0] {
    course.sail(chart, 0)
    expect course.league == league
  }
}

test "the way home takes a day for each league and each call" {
  (league, ports, home, days) = each(
    (0, "", 0, 0),
    (7, "", 2, 5),
    (0, "0", 0, 1),
    (0, "1", 0, 5),
    (2, "11", 0, 4),
    (5, "12", 0, 21),
    (2, "0120", 2, 26),
  )

  calls = ports.bytes.map(digit => Call { port: digit - '0' })
  expect Course { league, calls }.days_to_home(read_setup(coast).chart, home) == days
}
