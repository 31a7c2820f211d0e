// What setup files and order files share: lines of words, comments after #, and a last line `end`.

import ./market { Amount, max_amount }

pub type Problem =
  | not_text
  | cut_short
  | expected(Text)
  | bad_number(Text)
  | unknown_name(Text)
  | repeated(Text)
  | wrong_game(Text)
  | wrong_turn(Size)
  | not_your_boat(Text)

// Why a file was refused. Lines count from 1.
pub data Mistake { line: Size, problem: Problem }

pub Mistake is Shown {
  fn text(self) -> Text {
    reason: Text = match @problem {
      :not_text => "this isn't plain UTF-8 text"
      :cut_short => "the file stops before its `end`"
      :expected(form) => "expected {form}"
      :bad_number(word) => "`{word}` isn't a whole number in the allowed range"
      :unknown_name(word) => "`{word}` isn't a name that fits here"
      :repeated(word) => "`{word}` is given twice"
      :wrong_game(game) => "the game being played is {game}"
      :wrong_turn(turn) => "the turn being played is {turn}"
      :not_your_boat(boat) => "{boat} is another player's boat"
    }

    "line {@line}: {reason}"
  }
}

pub data Line { number: Size, words: List<Text> }

// Returns the lines that have words, up to and including `end`. Without that mark, a file that was
// half copied to a memory stick could pass for a whole one.
pub fn read_lines(file: [u8]) -> List<Line> fails Mistake {
  claim if succeeds { result.size > 0 and result[result.size - 1].words is ["end"] }

  var lines = List<Line>(), number = 0, has_ended = false
  for raw in (file.strip_prefix("\u{feff}") else file).split('\n') {
    number += 1
    line = Line {
      number,
      words: words_of(raw) else fail Mistake { line: number, problem: :not_text },
    }

    if line.words.is_empty() { continue }
    if has_ended { fail line.mistake(:expected("nothing after `end`")) }
    has_ended = line.words is ["end"]
    lines.push(line)
  }

  if not has_ended { fail Mistake { line: number, problem: :cut_short } }
  lines
}

// Words are shown on other people's screens, so none may hold a control character.
fn words_of(raw: [u8]) -> List<Text>? {
  if could_hide_lines(raw) { return none }

  text = try raw.cut('#').0.utf8()
  words: List<Text> = text.words().map(word => copy word)
  for word in words {
    for char in word.chars {
      if char.is_unsafe_to_print() { return none }
    }
  }

  words
}

// A line break of another kind, or a stretch that was wiped, would let one line swallow the next
// ones. This goes for comments too, which otherwise needn't even be UTF-8.
fn could_hide_lines(raw: [u8]) -> Bool {
  raw.has(0xff) or has_filler(raw) or raw.trim().utf8_lossy().chars.any(char => {
    char != '\t' and char is '\u{0}'..='\u{1f}' | '\u{7f}'..='\u{9f}' | '\u{2028}' | '\u{2029}'
  })
}

const shortest_filler = 8

// Whether a byte of 0x80 or more is repeated, as where a disk was formatted. UTF-8 never has that.
fn has_filler(raw: [u8]) -> Bool {
  var run_start = 0
  for at, byte in raw {
    if byte != raw[run_start] { run_start = at }
    if byte >= 0x80 and at + 1 - run_start >= shortest_filler { return true }
  }

  false
}

pub fn Line.mistake(self, take problem: Problem) -> Mistake { Mistake { line: @number, problem } }

pub fn Line.number_in(self, word: Str, low: Int, high: Int) -> Int fails Mistake {
  claim if succeeds { low <= result <= high }

  if word.to_int() is some(number) and low <= number <= high { return number }
  fail @mistake(:bad_number(word))
}

pub fn Line.amount(self, word: Str) -> Amount fails Mistake { @number_in(word, 0, max_amount) }

// Returns what a search for `name` found, or blames this line.
pub fn Line.known(self, found: Int?, name: Str) -> Size fails Mistake {
  found else fail @mistake(:unknown_name(name))
}
