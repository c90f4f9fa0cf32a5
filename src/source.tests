import ./geometry { Point }

const world = "empty\nstart 0,0,0 facing 0\n"

// Returns the message for a source that has these lines from line 3 on.
fn complaint(more: Str) -> Text {
  _ = parse(world + more) catch e { return "{e}" }
  "accepted"
}

test "every form of line is read" {
  parsed = parse("""
    plane 0,0,1 -8
      solid
    empty
    switch lever 0,0,0 1,2,3 once needs key
      toggle gate
      fire timer
    pickup key 0,0,0 1,2,3
    door gate 0,0,0 1,2,3
    counter locks 3
    delay timer 60
    trigger plate 0,0,0 1,2,3
    start 1,-2,3 facing 90
    state gate open
    state key taken
    state locks 2
    pending timer 50
    pending timer 7
    """)
  box = Area { low: Point { x: 0, y: 0, z: 0 }, high: Point { x: 1, y: 2, z: 3 } }
  expect parsed.tree.nodes == [:split(Plane { a: 0, b: 0, c: 1, d: -8 }), :solid, :empty]
  expect parsed.objects[0].links
    == [Link { action: :toggle, target: 2 }, Link { action: :fire, target: 4 }]
  expect parsed.objects.map(object => object.kind) == [
    :switch(Sensor { area: box, is_once: true, needs: 1 }),
    :pickup(box),
    :door(box),
    :counter(3),
    :delay(60),
    :trigger(Sensor { area: box }),
  ]
  expect parsed.opening == Opening {
    start: Start { position: Point { x: 1, y: -2, z: 3 }, facing: 90 },
    statuses: [:idle, :spent, :on, :counted(2), :idle, :idle],
    pending: [Pending { ticks_left: 7, delay: 4 }, Pending { ticks_left: 50, delay: 4 }],
  }
}

test "a mistake is reported with its line" {
  expect complaint("lamp a") == "line 3: this isn't one of the forms in FORMAT.md"
  expect complaint("delay a 1\ncounter a 1") == "line 4: there's already an object called `a`"
  expect complaint("delay a 1\nfire b") == "line 4: there's no object called `b`"
  expect complaint("fire a\ndelay a 1") == "line 3: a link has to follow an object"
  expect complaint("delay a 0")
    == "line 3: expected a whole number from 1 to 4294967295, but found `0`"
  expect complaint("delay a! 1") == "line 3: a name is up to 255 letters, digits, _ and -"
  expect complaint("door a 0,0,0 1,1,0") == "line 3: 0,0,0 has to be below 1,1,0 on every axis"
  expect complaint("door a 0,0,0 1,1") == "line 3: `1,1` isn't a point, such as 128,-64,0"
  expect complaint("plane 0,0,0 1") == "line 3: a plane's direction can't be 0,0,0"
  expect complaint("plane 0,0,32768 1").starts_with("line 3: expected a whole number from -32768")
  expect complaint("switch a 0,0,0 1,1,1 twice").starts_with("line 3: only `once`")
  expect complaint("start 0,0,0 facing 0") == "line 3: there's already a start"
  expect complaint("counter a 3\nstate a 1\nstate a 2") == "line 5: `a` already has a state"
}

test "the level as a whole is checked" {
  expect complaint("solid") == "the plane, solid and empty lines don't make exactly one tree"
  expect complaint("counter a 3\nstate a open") == "a can't be in that state"
  expect parse("empty") fails Incomplete.start
}
