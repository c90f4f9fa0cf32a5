import ./source

const foundry: Str = embed "../demo/foundry.txt"

// Tries a start in the demo level, with all of its doors closed or all open.
fn try_start(x: i32, y: i32, z: i32, doors: Status = :idle) -> Area {
  demo = source.parse(foundry) catch e { panic("{e}") }
  statuses = demo.objects.map(object => if object.kind is :door(_) { doors } else { Status.idle })
  place(Point { x, y, z }, demo, statuses)
}

test "the box is 32 wide and 56 high, and may touch walls, floors and ceilings" {
  expect try_start(16, 16, 0)
    == Area { low: Point { x: 0, y: 0, z: 0 }, high: Point { x: 32, y: 32, z: 56 } }
  _ = try_start(496, 496, 328)
  expect try_start(15, 16, 0) fails :wall(_)
  expect try_start(16, 15, 0) fails :wall(_)
  expect try_start(16, 16, -1) fails :wall(_)
  expect try_start(497, 496, 328) fails :wall(_)
  expect try_start(496, 497, 328) fails :wall(_)
  expect try_start(496, 496, 329) fails :wall(_)
}

test "the player may stand on the ramp, and hang over its lip" {
  _ = try_start(1484, 256, 110)
  expect try_start(1484, 256, 109) fails :wall(_)
  _ = try_start(1551, 256, 128)
  expect try_start(1551, 256, 127) fails :wall(_)
}

test "a doorway is clear only while its door is open" {
  _ = try_start(528, 256, 0, doors: :on)
  _ = try_start(496, 256, 0)
  expect try_start(497, 256, 0) fails :door(_, "gate")
  expect try_start(528, 207, 0, doors: :on) fails :wall(_)
}

test "a box can't wrap around the coordinates" {
  expect try_start(i32.max_value(), 0, 0) fails :edge_of_world
  expect try_start(0, i32.min_value(), 0) fails :edge_of_world
  expect try_start(0, 0, i32.max_value()) fails :edge_of_world
}
