import ./lines { Problem }
import ./samples { coast }
import ./setup { read_setup }

const sample = """
  game Norte
  turn 3
  player Ana
  revision 2
  voyage Paloma
    call Baracoa
      sell all sugar at 8
      buy 5 coffee at 12
    call Matanzas
  standing Gaviota
  end
  """

fn read_on_turn_3(file: [u8]) -> Orders { read_orders(file, read_setup(coast).chart, 3) }

test "an order file gives each boat's routes" {
  trades: List<Trade> = [
    Trade { side: :sell, good: 0, crates: max_amount, limit: 8 },
    Trade { side: :buy, good: 1, crates: 5, limit: 12 },
  ]

  expect read_on_turn_3(sample) == Orders {
    player: 0,
    revision: 2,
    routes: [
      Route { kind: :voyage, boat: 0, calls: [Call { port: 2, trades }, Call { port: 1 }] },
      Route { kind: :standing, boat: 1 },
    ],
  }
}

test "a file needs no routes, and is revision 1 unless it says otherwise" {
  expect read_on_turn_3("game Norte\nturn 3\nplayer Beto\nend")
    == Orders { player: 1, revision: 1, routes: [] }
}

test "a revision can be as large as an Int" {
  file = sample.replace("revision 2", "revision {Int.max_value()}")
  expect read_on_turn_3(file).revision == Int.max_value()
}

test "a file that's cut off anywhere is refused" {
  expect read_on_turn_3(sample.bytes[..each(0..sample.size)]) fails Mistake { .. }
}

// The mistake in the sample, once some of its text is replaced.
fn mistake_with(right: Str, wrong: Str) -> (Int, Problem)? {
  _ = read_on_turn_3(sample.replace(right, wrong)) catch mistake {
    return (mistake.line, mistake.problem)
  }

  none
}

test "a file is for one game, one turn and one player's boats" {
  expect mistake_with("Norte", "Sur") == (1, :wrong_game("Norte"))
  expect mistake_with("turn 3", "turn 2") == (2, :wrong_turn(3))
  expect mistake_with("Ana", "Eva") == (3, :unknown_name("Eva"))
  expect mistake_with("Gaviota", "Tiburón") == (10, :not_your_boat("Tiburón"))
}

test "a route's mistakes are refused with their lines" {
  expect mistake_with("revision 2", "revision 0") == (4, :bad_number("0"))
  expect mistake_with("voyage Paloma", "") is some((6, :expected(_)))
  expect mistake_with("call Baracoa", "") is some((7, :expected(_)))
  expect mistake_with("Baracoa", "Moa") == (6, :unknown_name("Moa"))
  expect mistake_with("buy 5", "steal 5") is some((8, :expected(_)))
  expect mistake_with("buy 5", "buy -5") == (8, :bad_number("-5"))
  expect mistake_with("coffee", "rum") == (8, :unknown_name("rum"))
  expect mistake_with("coffee", "sugar") == (8, :repeated("sugar"))
  expect mistake_with("standing Gaviota", "voyage Paloma") == (10, :repeated("voyage Paloma"))
  expect mistake_with("standing Gaviota", "standing Paloma") is none
}
