// Splits the text files, a level's source and a route, into lines of words.

// A line that has at least one word, not counting a comment.
pub data Line { number: Size, words: List<Str> }

pub data BadLine { number: Size, reason: Text }

pub BadLine is Shown {
  fn text(self) -> Text { "line {@number}: {@reason}" }
}

pub fn of(text: Str) -> List<Line> {
  var found = List<Line>()
  for index, line in text.trim_prefix("\u{feff}").lines() {
    (content, _) = line.cut('#')
    words = content.words().list()
    if not words.is_empty() { found.push(Line { number: index + 1, words }) }
  }

  found
}

pub fn Line.error(self, reason: Str) -> BadLine { BadLine { number: @number, reason } }

// Reads one of this line's words as a number from `low` to `high`.
pub fn Line.int(self, word: Str, low: Int, high: Int) -> Int {
  claim if succeeds { low <= result <= high }

  if word.to_int() is some(number) and low <= number <= high { return number }
  fail @error("expected a whole number from {low} to {high}, but found `{word}`")
}

test "comments, blank lines and a byte-order mark are skipped" {
  found = of("\u{feff}a  b # c\r\n\n# d\n\te")
  expect found.map(line => "{line.number}:{line.words.join("+")}") == ["1:a+b", "4:e"]
}
