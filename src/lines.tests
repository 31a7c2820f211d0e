test "comments, blank lines, a byte order mark and Windows line endings are skipped" {
  expect read_lines("\u{feff}call  Cárdenas # soon\r\n\r\n\tend\r\n# bye")
    == [Line { number: 1, words: ["call", "Cárdenas"] }, Line { number: 3, words: ["end"] }]
}

test "a file has to stop at its `end`" {
  expect read_lines("") fails Mistake { line: 1, problem: :cut_short }
  expect read_lines("call Habana\nen") fails Mistake { line: 2, problem: :cut_short }
  expect read_lines("end\ncall Habana\nend") fails Mistake { line: 2, problem: :expected(_) }
}

test "words have to be printable UTF-8, but a comment can be in an older encoding" {
  latin_1: List<u8> = ['C', 0xe1, 'r']
  expect read_lines(concat(["\n", latin_1, "\nend"])) fails Mistake { line: 2, problem: :not_text }
  expect read_lines("call \u{1b}[2J\nend") fails Mistake { line: 1, problem: :not_text }
  expect read_lines(concat(["# ", latin_1, "\nend"])).size == 1
}

test "a tab can stand between words or in a comment, but no other control character can" {
  expect read_lines("call\tHabana\t#\tsoon\nend")[0].words == ["call", "Habana"]
  line = each("call\rHabana", "call\u{c}Habana", "call Habana # \u{1b}[2J")
  expect read_lines("{line}\nend") fails Mistake { line: 1, problem: :not_text }
}

test "an amount is a whole number from 0 to a million" {
  line = Line { number: 4, words: [] }
  expect line.amount("0") == 0 and line.amount("1000000") == 1_000_000
  word = each("-1", "1000001", "1.5", "ten", "99999999999999999999")
  expect line.amount(word) fails Mistake { line: 4, problem: :bad_number(_) }
}

test "a mistake says where it is and what's wrong" {
  mistake = Mistake { line: 7, problem: :unknown_name("Havana") }
  expect "{mistake}" == "line 7: `Havana` isn't a name that fits here"
}
