import random

test "comments, blank lines and a byte-order mark are skipped" {
  found = of("\u{feff}a  b # c\r\n\n# d\n\te")
  expect found.map(line => "{line.number}:{line.words.join("+")}") == ["1:a+b", "4:e"]
}

test "each line keeps its words and its number, however the lines end" (seed: u64) {
  var rng = random.new(seed), text = "", expected = List<Text>()
  for number in 1..=8 {
    has_words = rng.chance(0.7)
    if has_words { expected.push("{number}:a+b") }
    text.add(if has_words { "a b" } else { " " })
    text.add(["", "#", " # c # d"][rng.below(3)])
    text.add(["\n", "\r\n", "\r"][rng.below(3)])
  }

  expect of(text).map(line => "{line.number}:{line.words.join("+")}") == expected
}

test "a tick, a point and a facing are read up to their limits" {
  line = Line { number: 7, words: [] }
  expect line.tick("0") == 0 and line.tick("4294967295") == 4294967295
  expect line.point("1,-2,3") == Point { x: 1, y: -2, z: 3 }
  expect line.facing("0") == 0 and line.facing("359") == 359
}

test "a facing that's refused is told the limit" {
  word = each("-1", "360", "70000", "99999999999999999999", "east")
  expect Line { number: 7, words: [] }.facing(word) fails bad
    and "{bad}" == "line 7: expected a whole number from 0 to 359, but found `{word}`"
}
