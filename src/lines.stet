// Splits the text files, a level's source and a route, into lines of words.
import random

// A line that has at least one word, not counting a comment.
pub data Line { number: Size, words: List<Str> }

pub data BadLine { number: Size, reason: Text }

pub BadLine is Shown {
  fn text(self) -> Text { "line {@number}: {@reason}" }
}

// A line ends with LF, CR LF or CR alone, which `lines` doesn't split at.
pub fn of(text: Str) -> List<Line> {
  var found = List<Line>()
  all_lines = text.trim_prefix("\u{feff}").lines().flat_map(part => part.split('\r').list())
  for index, line in all_lines {
    (content, _) = line.cut('#')
    words = content.words().list()
    if not words.is_empty() { found.push(Line { number: index + 1, words }) }
  }

  found
}

pub fn Line.error(self, reason: Str) -> BadLine { BadLine { number: @number, reason } }

// Reads one of this line's words as a number from `low` to `high`.
pub fn Line.int(self, word: Str, low: Int, high: Int) -> Int {
  claim if succeeds { low <= result <= high }

  if word.to_int() is some(number) and low <= number <= high { return number }
  fail @error("expected a whole number from {low} to {high}, but found `{word}`")
}

test "comments, blank lines and a byte-order mark are skipped" {
  found = of("\u{feff}a  b # c\r\n\n# d\n\te")
  expect found.map(line => "{line.number}:{line.words.join("+")}") == ["1:a+b", "4:e"]
}

test "each line keeps its words and its number, however the lines end" (seed: u64) {
  var rng = random.new(seed), text = "", expected = List<Text>()
  for number in 1..=8 {
    has_words = rng.chance(0.7)
    if has_words { expected.push("{number}:a+b") }
    text.add(if has_words { "a b" } else { " " })
    text.add(["", "#", " # c # d"][rng.below(3)])
    text.add(["\n", "\r\n", "\r"][rng.below(3)])
  }

  expect of(text).map(line => "{line.number}:{line.words.join("+")}") == expected
}
