import random
import ./level { Opening }
import ./level_file
import ./route
import ./samples { clear_start, level_with }
import ./source

// Returns the practice level's opening, and its explanation.
fn explained(original: Level, route_text: Str, tick: u32) -> (Opening, Text) {
  file = level_file.encode(original)
  made = practice.make(
    level_file.decode(file),
    route.parse(route_text, original.objects),
    tick,
    clear_start,
  )
  (made.opening, text(original, made))
}

fn explanation(objects: Str, route_text: Str, tick: u32) -> Text {
  explained(level_with(objects), route_text, tick).1
}

test "an unchanged level says so" {
  expect explanation("delay timer 5\npending timer 5", "", 0)
    == "The practice level begins at tick 0 of the route.\n\nNothing had to change.\n"
}

test "a start that moved along any axis, or turned, is explained" {
  (was, row) = each(
    ("99,0,0 facing 0", "start  99,0,0 -> 100,0,0  as you asked"),
    ("100,1,0 facing 0", "start  100,1,0 -> 100,0,0  as you asked"),
    ("100,0,-1 facing 0", "start  100,0,-1 -> 100,0,0  as you asked"),
    ("100,0,0 facing 90", "facing  90 -> 0  as you asked"),
  )
  expect explained(source.parse("empty\nstart {was}"), "", 0).1
    == "The practice level begins at tick 0 of the route.\n\n{row}\n"
}

test "a row names the last sender, and the route's line that led to it" {
  objects = """
    switch lever 0,0,0 1,1,1
      fire pair
      fire many
    counter pair 2
      fire timer
    counter many 9
    delay timer 10
      open gate
    door gate 0,0,0 1,1,1
    """
  expect explanation(objects, "1 lever\n2 lever\n3 lever\n13 lever\n13 lever", 12) == """
    The practice level begins at tick 12 of the route.

    switch lever  off -> on                touched on tick 3 (route line 3)
    counter pair  0 of 2 -> 2 of 2, spent  by lever on tick 2 (route line 2)
    counter many  0 of 9 -> 3 of 9         by lever on tick 3 (route line 3)
    door gate     closed -> open           by timer on tick 12 (route line 2)

    Note: left out 2 touches after tick 12.

    """
  expect explanation(objects, "1 lever\n2 lever", 2)
    .contains("started, 10 ticks left   by pair on tick 2 (route line 2)")
}

test "events that the level began with are accounted for" {
  objects = "delay timer 5\n open gate\n open gate\ndoor gate 0,0,0 1,1,1\npending timer 1\npending timer 4\npending timer 9"
  expect explanation(objects, "", 4) == """
    The practice level begins at tick 4 of the route.

    door gate    closed -> open        by timer on tick 1 (an event that the level had)
    delay timer  1 tick left -> gone   went off on tick 1
    delay timer  4 ticks left -> gone  went off on tick 4
    delay timer  9 ticks left -> 5     was already running

    """
}

test "notes point out touches that did nothing, and what the player starts in" {
  objects = """
    trigger plate 90,0,0 91,1,1 once
    trigger lock 90,0,0 91,1,1 needs key
    pickup key 90,0,0 91,1,1
    door gate 90,0,0 91,1,1
    state gate open
    """
  expect explanation(objects, "1 plate\n2 plate\n3 lock\n9 key", 8) == """
    The practice level begins at tick 8 of the route.

    trigger plate  ready -> spent  touched on tick 1 (route line 1)

    Note: route line 2 did nothing, since plate was already spent.
    Note: route line 3 did nothing, since lock needs key.
    Note: left out 1 touch after tick 8.
    Note: the player starts in trigger lock, which isn't spent.
    Note: the player starts in pickup key, which hasn't been taken.
    Note: the player starts in door gate, which is open for now.

    """
}

test "the rows are enough to get from the old opening to the new one" (seed: u64) {
  var rng = random.new(seed)
  original = samples.random_level(edit rng)
  route_text = samples.route_text(samples.random_touches(edit rng, original))
  (opening, told) = explained(original, route_text, u32(rng.below(35)))

  for id, object in original.objects {
    rows = told.lines().filter(line => line.starts_with("{title(object)} "))
    if object.kind is not :delay(_) {
      expect rows.size == if opening.statuses[id] == original.opening.statuses[id] { 0 } else { 1 }
      expect rows.all(row => row.contains("-> {describe(object.kind, opening.statuses[id])}  "))
      continue
    }

    var left = ticks_of(original.opening, id)
    for row in rows {
      words = row.words().list()
      if words[2] != "started," {
        left.remove(left.find(number(words[2])) else panic("no such event"))
      }

      now = if words[2] == "started," { words[3] } else { words[6] }
      if now != "gone" { left.push(number(now)) }
    }

    expect left.sorted() == ticks_of(opening, id)
  }
}

fn number(word: Str) -> Int { word.to_int() else panic("{word} isn't a number") }

fn ticks_of(opening: Opening, delay: Int) -> List<Int> {
  opening.pending.filter(event => event.delay == delay).map(event => Int(event.ticks_left))
}
