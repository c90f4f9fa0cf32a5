// Splits a level's source, a route or a file of splits into lines of words, and reads the kinds of
// word that they share.
import ./game { Tick }
import ./geometry { Point }
import ./level { Degrees }

// A line that has at least one word, not counting a comment.
pub data Line { number: Size, words: List<Str> }

pub data BadLine { number: Size, reason: Text }

pub BadLine is Shown {
  fn text(self) -> Text { "line {@number}: {@reason}" }
}

// A line ends with LF, CR LF or CR alone.
pub fn of(text: Str) -> List<Line> {
  var found = List<Line>()

  // `Str.lines` doesn't split at CR alone.
  all_lines = text.trim_prefix("\u{feff}").lines().flat_map(part => part.split('\r').list())
  for index, line in all_lines {
    (content, _) = line.cut('#')
    words = content.words().list()
    if not words.is_empty() { found.push(Line { number: index + 1, words }) }
  }

  found
}

pub fn Line.error(self, reason: Str) -> BadLine { BadLine { number: @number, reason } }

// Reads one of this line's words as a number from `low` to `high`.
pub fn Line.int(self, word: Str, low: Int, high: Int) -> Int {
  claim if succeeds { low <= result <= high }

  if word.to_int() is some(number) and low <= number <= high { return number }
  fail @not_in_range(word, low, high)
}

pub fn Line.tick(self, word: Str) -> Tick { Tick(@int(word, 0, u32.max_value())) }

pub fn Line.facing(self, word: Str) -> Degrees {
  level.read_degrees(word) else fail @not_in_range(word, 0, level.max_degrees)
}

pub fn Line.point(self, word: Str) -> Point {
  Point.read(word) else fail @error("`{word}` isn't a point, such as 128,-64,0")
}

fn Line.not_in_range(self, word: Str, low: Int, high: Int) -> BadLine {
  @error("expected a whole number from {low} to {high}, but found `{word}`")
}
