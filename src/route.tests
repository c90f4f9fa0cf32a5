import ./samples

fn read(text: Str) -> Route {
  parse(text, samples.level_with("delay timer 1\npickup key 0,0,0 1,1,1").objects)
}

fn complaint(text: Str) -> Text {
  _ = read(text) catch e { return "{e}" }
  "accepted"
}

test "a route may be empty, or have several touches on a tick" {
  expect read("# nothing yet").end() == 0
  expect read("3 key\n9 key").end() == 9
  expect read("7 key\n\n7 key # again").touches
    == [Touch { tick: 7, object: 1, line: 1 }, Touch { tick: 7, object: 1, line: 3 }]
}

test "a mistake is reported with its line" {
  expect complaint("key") == "line 1: expected a tick and an object's name"
  expect complaint("5 key\n4 key") == "line 2: tick 4 is earlier than tick 5, on line 1"
  expect complaint("5 lamp") == "line 1: the level has no object called `lamp`"
  expect complaint("5 timer")
    == "line 1: `timer` is a delay, which the player can't set off by touch"
  expect complaint(each("-1 key", "4294967296 key", "1.5 key")).contains("from 0 to 4294967295")
}
