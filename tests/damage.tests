// Shows what damage to an order file is caught, and what isn't. A file has no checksum, since
// players type it.

import /src/helpers { mistake_in }
import /src/inbox { Verdict }
import /src/lines { Mistake }
import /src/orders { read_orders }
import /src/saving
import /src/setup { read_setup }
import /src/world { World }
import /turns { Game }

const norte: [u8] = embed "../examples/norte/setup.txt"
const ana_1: [u8] = embed "../examples/norte/ana-1.txt"

// The accounts are left out, since they repeat the orders whether or not those made a difference.
fn after_turn(file: [u8]) -> World {
  var game = Game.new(norte)
  _ = game.play([copy file])
  World { ..saving.load(game.save()), accounts: [] }
}

test "a one-bit change is obeyed if it changes a number, or runs a comment into the next line" {
  chart = Game.new(norte).chart()
  meant = read_orders(ana_1, chart, 1)
  as_meant = after_turn(ana_1)

  var in_numbers = 0, after_comments = 0, changed_games = 0
  for at, byte in ana_1 {
    for bit in 0..8 {
      var damaged = copy ana_1
      damaged[at] ^= u8(1) << bit
      obeyed = read_orders(damaged, chart, 1) catch _ { continue }
      if obeyed == meant { continue }

      if byte.is_digit() {
        in_numbers += 1
      } else {
        expect ana_1[..=at].ends_with("until I say otherwise.\n")
        after_comments += 1
      }

      if after_turn(damaged) != as_meant { changed_games += 1 }
    }
  }

  expect ana_1.size * 8 == 2536
  expect in_numbers == 31 and after_comments == 3 and changed_games == 22
}

test "a file that has lost a whole line may be obeyed without it" {
  var game = Game.new(norte)
  expect game.play([ana_1.replace("    sell all sugar at 10\n", "")]) == [:accepted(0)]
  expect game.report(0)?.orders.get(1)?.waiting.standing.map(call => call.trades.size) == [1, 0]
}

test "a comment can't swallow the line after a lone carriage return" {
  file = ana_1.replace("otherwise.\n", "otherwise.\r")
  expect Game.new(norte).check([file]) == [:refused(Mistake { line: 12, problem: :not_text })]
}

test "a comment can't swallow a voyage that was wiped to zeros" {
  var file = copy ana_1
  from = file.find_bytes("Once") else panic("it's in the first comment")
  to = file.find_bytes("otherwise") else panic("it's in the second")
  for at in from..to { file[at] = 0 }
  expect Game.new(norte).check([file]) == [:refused(Mistake { line: 5, problem: :not_text })]
}

test "a comment can't swallow a voyage that was overwritten with a disk's filler" {
  var file = copy ana_1
  from = file.find_bytes("to see") else panic("it's in the first comment")
  to = file.find_bytes("until") else panic("it's in the second")
  file[from..to].fill(each(0xe5, 0xf6, 0xaa))
  expect Game.new(norte).check([file]) == [:refused(Mistake { line: 5, problem: :not_text })]
}

fn verdicts_with_comment(comment: [u8]) -> List<Verdict> {
  Game.new(norte).check([ana_1.replace("to see", comment)])
}

test "a comment can have a rule or an older encoding, but not eight of one byte of 0x80 or more" {
  latin_1: List<u8> = [0xa1, 0xa1, 0xa1, 'A', 't', 'e', 'n', 'c', 'i', 0xf3, 'n', '!', '!', '!']
  for comment in [
    latin_1,
    List.filled(7, u8(0xe5)),
    concat(["─".repeat(40)]),
    concat(["-".repeat(70)]),
  ] {
    expect verdicts_with_comment(comment) == [:accepted(0)]
  }

  expect verdicts_with_comment(List.filled(8, u8(0xe5)))
    == [:refused(Mistake { line: 5, problem: :not_text })]
}

test "a setup's line of goods can't swallow the port after a lone carriage return" {
  setup = norte.replace("coffee tobacco\n", "coffee tobacco\rport Mariel league 20 berths 2\n")
  expect Game.new(setup) fails Mistake { line: 4, problem: :not_text }
}

// A stick gives back zeros for what was never written, and 0xff for what was erased.
test "a file is refused if any stretch of it was wiped" {
  set_time_limit(120s)

  chart = Game.new(norte).chart()
  blank: u8 = each(0, 0xff)
  for from in 0..ana_1.size {
    var wiped = copy ana_1
    for at in from..ana_1.size {
      wiped[at] = blank
      expect read_orders(wiped, chart, 1) fails Mistake { .. }
    }
  }
}

type HighByte = u8 where it >= 0x80

test "eight or more of any byte from 0x80 up are refused at their line, anywhere in either file" (
  filler: HighByte,
  more: u8,
) {
  set_time_limit(120s)

  chart = Game.new(norte).chart()
  for is_setup in [true, false] {
    file = if is_setup { norte } else { ana_1 }
    for from in 0..=file.size - 8 {
      var wiped = copy file
      wiped[from..min(from + 8 + more, file.size)].fill(filler)
      mistake = if is_setup {
        mistake_in(wiped, read_setup)
      } else {
        mistake_in(wiped, orders => read_orders(orders, chart, 1))
      }

      expect mistake == (1 + file[..from].count(byte => byte == '\n'), :not_text)
    }
  }
}

// These are letters and signs in Latin-1.
type Letter = u8 where 0xa0 <= it <= 0xfe

test "a comment can have any number of shorter runs" (a: Letter, b: Letter) {
  runs = concat([List.filled(7, u8(a)), if a == b { " " } else { [u8(b)] }])
  expect verdicts_with_comment(concat([runs, runs, runs])) == [:accepted(0)]
}

// The file with another ending for one of its lines, for each line in turn.
fn with_one_ending(file: [u8], ending: Str) -> List<List<u8>> {
  var files = List<List<u8>>()
  for at, byte in file {
    if byte == '\n' { files.push(concat([file[..at], ending, file[at + 1..]])) }
  }

  files
}

// These are all the line breaks that Unicode has besides a line feed, with or without a return.
test "whatever an editor shows as a line break, the file is read as it looks or is refused" {
  ending = each("\r", "\u{b}", "\u{c}", "\u{85}", "\u{2028}", "\u{2029}")
  chart = Game.new(norte).chart()
  for file in with_one_ending(ana_1, ending) {
    obeyed = read_orders(file, chart, 1) catch _ { continue }
    expect obeyed == read_orders(ana_1, chart, 1)
  }

  // With no blank lines, each line has words after it that it could swallow.
  for file in with_one_ending(norte.replace("\n\n", "\n"), ending) {
    setup = read_setup(file) catch _ { continue }
    expect setup == read_setup(norte)
  }
}

test "a line feed ends a line, whatever returns a copy has put beside it" {
  chart = Game.new(norte).chart()
  file = ana_1.replace("\n", each("\r\n", "\r\r\n", "\n\r"))
  expect read_orders(file, chart, 1) == read_orders(ana_1, chart, 1)
}
