import random
import ./level_file
import ./samples
import ./source

test "a listing is laid out as source is written" {
  text = """
    plane 0,0,1 0
      plane 1,0,0 -5
        solid
      empty
    empty

    switch lever 0,0,0 1,2,3 once needs key
      fire timer
    pickup key 0,0,0 1,2,3
    delay timer 60

    start 1,-2,3 facing 90
    state key taken
    pending timer 7

    """
  expect of(source.parse(text)) == text
}

test "a level survives a trip through its listing and its file" (seed: u64) {
  var rng = random.new(seed)
  original = samples.random_level(edit rng)
  file = level_file.encode(source.parse(of(original)))
  expect level_file.decode(file).level.objects == original.objects
  expect level_file.decode(file).level.opening == original.opening
}
