import ./helpers { mistake_in }
import ./samples { coast, coast_file }
import ./setup { read_setup }

// This is typed out in full, since the tests below count its lines.
const sample = """
  game Isla
  turn 3
  player Ana
  revision 2
  voyage Paloma
    call Baracoa
      sell all sugar at 8
      buy 5 coffee at 12
    call Matanzas
  standing Gaviota
  end
  """

// Reads an order file for turn 3.
fn read_file(file: [u8]) -> Orders { read_orders(file, read_setup(coast).chart, 3) }

test "an order file gives each boat's routes" {
  trades: List<Trade> = [
    Trade { side: :sell, good: 0, crates: max_amount, limit: 8 },
    Trade { side: :buy, good: 1, crates: 5, limit: 12 },
  ]

  expect read_file(sample) == Orders {
    player: 0,
    revision: 2,
    routes: [
      Route { kind: :voyage, boat: 0, calls: [Call { port: 2, trades }, Call { port: 1 }] },
      Route { kind: :standing, boat: 1 },
    ],
  }
}

test "a file needs no routes, and is revision 1 unless it says otherwise" {
  expect read_file(coast_file(3, "Beto")) == Orders { player: 1, revision: 1, routes: [] }
}

test "a revision can be as large as an Int" {
  file = sample.replace("revision 2", "revision {Int.max_value()}")
  expect read_file(file).revision == Int.max_value()
}

test "a file that's cut off anywhere is refused" {
  expect read_file(sample.bytes[..each(0..sample.size)]) fails Mistake { .. }
}

test "a file is for one game, one turn and one player's boats" {
  expect mistake_in(sample.replace("Isla", "Sur"), read_file) == (1, :wrong_game("Isla"))
  expect mistake_in(sample.replace("turn 3", "turn 2"), read_file) == (2, :wrong_turn(3))
  expect mistake_in(sample.replace("Ana", "Eva"), read_file) == (3, :unknown_name("Eva"))
  expect mistake_in(sample.replace("Gaviota", "Tiburón"), read_file)
    == (10, :not_your_boat("Tiburón"))
}

test "a route's mistakes are refused with their lines" {
  expect mistake_in(sample.replace("revision 2", "revision 0"), read_file) == (4, :bad_number("0"))
  expect mistake_in(sample.replace("voyage Paloma", ""), read_file) is some((6, :expected(_)))
  expect mistake_in(sample.replace("call Baracoa", ""), read_file) is some((7, :expected(_)))
  expect mistake_in(sample.replace("Baracoa", "Moa"), read_file) == (6, :unknown_name("Moa"))
  expect mistake_in(sample.replace("buy 5", "steal 5"), read_file) is some((8, :expected(_)))
  expect mistake_in(sample.replace("buy 5", "buy -5"), read_file) == (8, :bad_number("-5"))
  expect mistake_in(sample.replace("coffee", "rum"), read_file) == (8, :unknown_name("rum"))
  expect mistake_in(sample.replace("coffee", "sugar"), read_file) == (8, :repeated("sugar"))
  expect mistake_in(sample.replace("standing Gaviota", "voyage Paloma"), read_file)
    == (10, :repeated("voyage Paloma"))
  expect mistake_in(sample.replace("standing Gaviota", "standing Paloma"), read_file) is none
}
