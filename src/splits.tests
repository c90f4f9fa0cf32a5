import random
import ./level_file
import ./practice
import ./samples
import ./source

fn read(text: Str) -> List<Split> {
  played = source.parse("""
    empty
    start 0,0,0 facing 45
    pickup key 0,0,0 1,1,1
    switch panel 0,0,0 1,1,1 needs key
    trigger tick 0,0,0 1,1,1
    trigger used 0,0,0 1,1,1 once
    door gate 0,0,0 1,1,1
    state used spent
    """)
  touches = "10 panel\n20 panel\n20 key\n20 panel\n30 key\n30 used\n300 panel\n4294967295 tick"
  parse(text, played, route.parse(touches, played.objects))
}

fn complaint(text: Str) -> Text {
  _ = read(text) catch e { return "{e}" }
  "accepted"
}

test "splits keep their order, and face as the level does unless they say" {
  found = read("""
    # A comment
    Late-1 tick 9 1,-2,3
    floor after key 4,5,6 floor\r
    facing 1 before key 7,8,9 facing 0 # Another\rtick tick 0 0,0,0 floor facing 359
    """)
  expect found.map(split => {
    "{split.line} {split.name} {split.tick} {split.start.position} {split.on_floor} {split.start.facing}"
  })
    == [
      "2 Late-1 9 1,-2,3 false 45",
      "3 floor 20 4,5,6 true 45",
      "4 facing 19 7,8,9 false 0",
      "5 tick 0 0,0,0 true 359",
    ]
}

test "each way of saying when gives its tick" {
  (when, tick) = each(
    ("tick 4294967295", 4294967295),
    ("after panel", 20),
    ("after panel:1", 20),
    ("after panel:2", 300),
    ("after tick", 4294967295),
    ("20 before key", 0),
    ("1 before panel:2", 299),
    ("4294967295 before tick", 0),
  )
  expect read("a {when} 0,0,0")[0].tick == tick
}

test "a touch that the route doesn't have, or a tick before 0, is reported" {
  expect complaint("a after panel:3 0,0,0")
    == "line 1: there's no touch 3 of `panel`: the route has 2 that did something"
  expect complaint("a after {each("key:2", "used", "gate")} 0,0,0").contains("there's no touch")
  expect complaint("a after Key 0,0,0") == "line 1: the level has no object called `Key`"
  expect complaint("a 21 before key 0,0,0")
    == "line 1: `key` is touched on tick 20, so 21 before it is before tick 0"
}

test "a malformed split is reported with its line" {
  bad = each(
    "a",
    "a tick 5",
    "a 0,0,0",
    "a at 5 0,0,0",
    "a before key 0,0,0",
    "a 1 before key",
    "a tick -1 0,0,0",
    "a tick 4294967296 0,0,0",
    "a 0 before key 0,0,0",
    "a -1 before key 0,0,0",
    "a after key:0 0,0,0",
    "a after key: 0,0,0",
    "a after key:1:1 0,0,0",
    "a after :1 0,0,0",
    "a tick 5 0,0",
    "a tick 5 0,0,2147483648",
    "a tick 5 0,0,0 facing",
    "a tick 5 0,0,0 facing 360",
    "a tick 5 0,0,0 floor floor",
    "a tick 5 0,0,0 facing 9 floor",
    "../a tick 5 0,0,0",
  )
  expect complaint("fine tick 0 0,0,0\n\n{bad}").starts_with("line 3: ")
}

test "the first bad line is the one that's reported, whatever is wrong with it" {
  mistakes = ["A tick 1 0,0,0", "b tick", "c after key:2 0,0,0", "d 21 before key 0,0,0"]
  expect complaint("a tick 0 0,0,0\n{mistakes[each(0..4)]}\n{mistakes[each(0..4)]}")
    .starts_with("line 2: ")
}

test "names can't match even in another case, and there has to be a split" {
  expect complaint("Jump tick 0 0,0,0\nb tick 0 0,0,0\njUMP tick 1 0,0,0")
    == "line 3: the name `jUMP` is already used on line 1, ignoring case"
  expect complaint(each("", "# Nothing yet\n\n")) == "there are no splits"
}

test "the touches that count are those that do something when the route is played" (seed: u64) {
  var rng = random.new(seed)
  played = samples.random_level(edit rng)
  taken = route.parse(samples.route_text(samples.random_touches(edit rng, played)), played.objects)
  file = level_file.encode(played)
  run = practice.make(level_file.decode(file), taken, taken.end(), samples.clear_start).run
  worked = taken.touches.filter(touch => not run.ineffective.any(((other, _)) => other == touch))
  for id, ticks in counted_ticks(played, taken) {
    expect ticks == worked.filter(touch => touch.object == id).map(touch => touch.tick)
  }
}
