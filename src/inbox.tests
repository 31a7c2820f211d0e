import ./samples { coast, coast_file }
import ./setup { read_setup }

// An order file for turn 1 that sends Paloma to a port.
fn from_ana(revision: Int, port: Str) -> List<u8> {
  coast_file(1, "Ana", "revision {revision}\nvoyage Paloma\ncall {port}")
}

fn verdicts(files: [List<u8>]) -> List<Verdict> { judge(files, read_setup(coast).chart, 1) }

fn receipts(files: [List<u8>]) -> List<Receipt> {
  settle(files, read_setup(coast).chart, 1).map(ruling => ruling.receipt())
}

// The port that the orders which count send Paloma to.
fn destination(files: [List<u8>]) -> Size? {
  :accepted(orders) = settle(files, read_setup(coast).chart, 1)[0] else return none
  orders.routes[0].calls[0].port
}

test "the highest revision counts, whenever it arrives" {
  early = from_ana(1, "Matanzas")
  late = from_ana(2, "Baracoa")
  expect destination([early, late]) == 2 and destination([late, early]) == 2
  expect verdicts([late, early]) == [:accepted(0), :replaced(0)]
}

test "a second copy is no conflict, even with a comment added" {
  file = from_ana(1, "Matanzas")
  files = [file, concat(["# Carried by Beto\r\n", file])]
  expect destination(files) == 1 and verdicts(files) == [:accepted(0), :accepted(0)]
}

test "different orders with the highest revision leave the player missing" {
  files = [from_ana(1, "Habana"), from_ana(2, "Matanzas"), from_ana(2, "Baracoa")]
  expect destination(files) is none
  expect verdicts(files) == [:replaced(0), :conflicting(0), :conflicting(0)]
  expect receipts(files) == [:set_aside(2), :no_file]
}

test "a higher revision settles a conflict" {
  files = [from_ana(1, "Habana"), from_ana(2, "Matanzas"), from_ana(1, "Baracoa")]
  expect destination(files) == 1 and verdicts(files) == [:replaced(0), :accepted(0), :replaced(0)]
  expect receipts(files) == [:accepted(2), :no_file]
}

test "a refused file, or another player's, takes nothing from a good one" {
  beto = coast_file(1, "Beto", "revision 5")
  files = [from_ana(2, "Moa"), from_ana(1, "Matanzas"), beto]
  mistake = Mistake { line: 6, problem: :unknown_name("Moa") }
  expect destination(files) == 1
  expect verdicts(files) == [:refused(mistake), :accepted(0), :accepted(1)]
  expect receipts(files) == [:accepted(1), :accepted(5)]
}
