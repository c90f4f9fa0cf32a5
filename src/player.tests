import random { Rng }
import ./samples { level_with }
import ./source

const foundry: Str = embed "../demo/foundry.txt"

// Tries a start in the demo level, with all of its doors closed or all open.
fn try_start(x: i32, y: i32, z: i32, doors: Status = :idle) -> Area {
  demo = source.parse(foundry) catch e { panic("{e}") }
  statuses = demo.objects.map(object => if object.kind is :door(_) { doors } else { Status.idle })
  place(Point { x, y, z }, demo, statuses)
}

test "the box is 32 wide and 56 high, and may touch walls, floors and ceilings" {
  expect try_start(16, 16, 0)
    == Area { low: Point { x: 0, y: 0, z: 0 }, high: Point { x: 32, y: 32, z: 56 } }
  _ = try_start(496, 496, 328)
  expect try_start(15, 16, 0) fails :wall(_)
  expect try_start(16, 15, 0) fails :wall(_)
  expect try_start(16, 16, -1) fails :wall(_)
  expect try_start(497, 496, 328) fails :wall(_)
  expect try_start(496, 497, 328) fails :wall(_)
  expect try_start(496, 496, 329) fails :wall(_)
}

test "the player may stand on the ramp, and hang over its lip" {
  _ = try_start(1484, 256, 110)
  expect try_start(1484, 256, 109) fails :wall(_)
  _ = try_start(1551, 256, 128)
  expect try_start(1551, 256, 127) fails :wall(_)
}

test "a doorway is clear only while its door is open" {
  _ = try_start(528, 256, 0, doors: :on)
  _ = try_start(496, 256, 0)
  expect try_start(497, 256, 0) fails :door(_, "gate")
  expect try_start(528, 207, 0, doors: :on) fails :wall(_)
}

test "a box can't wrap around the coordinates" {
  expect try_start(i32.max_value(), 0, 0) fails :edge_of_world
  expect try_start(0, i32.min_value(), 0) fails :edge_of_world
  expect try_start(0, 0, i32.max_value()) fails :edge_of_world
}

// ## Dropping

// Returns the height at which the feet come to rest.
fn landing(played: Level, x: i32, y: i32, z: i32) -> Int {
  landed = drop(Point { x, y, z }, played, played.opening.statuses)
  expect landed.x == x and landed.y == y
  landed.z
}

test "the player lands on the ramp, on its lip or in the pit" {
  demo = source.parse(foundry)
  expect landing(demo, 1484, 256, each(110, 111, 112, 300, 328)) == 110
  expect landing(demo, 1551, 256, 300) == 128
  expect landing(demo, 1552, 256, 300) == -256
}

test "a drop has to begin where there's room" {
  demo = source.parse(foundry)
  expect landing(demo, 1484, 256, each(109, 329)) fails Blocked.wall(_)
  expect landing(demo, 1376, 256, 300) fails Blocked.door(_, "crusher")
  expect landing(demo, 64, 64, i32.max_value()) fails Blocked.edge_of_world
}

test "the thinnest sheet or closed door stops the longest drop, and an open door doesn't" {
  top = i32.max_value() - 56
  sheet = "plane 0,0,32767 -32768\nempty\nplane 0,0,32767 -32767\nsolid\nempty"
  expect landing(level_with(tree: sheet), 0, 0, top) == -1

  hatch = "door hatch 15,15,6 16,16,7\ndoor beside 16,0,50 17,1,51"
  expect landing(level_with(hatch, sheet), 0, 0, top) == 7
  expect landing(level_with("{hatch}\nstate hatch open", sheet), 0, 0, top) == -1
}

test "there's no floor if the feet reach the lowest coordinate" {
  z = each(i32.max_value() - 56, 0, lowest + 1)
  expect landing(level_with(tree: "plane 0,0,1 {lowest + 1}\nsolid\nempty"), 0, 0, z) == lowest + 1
  expect landing(
    level_with(tree: "plane 0,0,1 {lowest}\nsolid\nempty"),
    0,
    0,
    z,
  ) fails Blocked.no_floor
  expect landing(level_with(), 0, 0, each(z, lowest)) fails Blocked.no_floor
}

// Slanted slabs and small doors, many of them thin, over a floor.
fn random_shaft(edit rng: Rng) -> Level {
  var tree = "plane 0,0,1 -300\nsolid\n", doors = ""
  slabs = rng.below(4)
  for _ in 0..slabs {
    normal = "{rng.between(-3, 3)},{rng.between(-3, 3)},{rng.between(1, 9)}"
    offset = rng.between(-900, 900)
    edge = "{rng.between(1, 3)},{rng.between(-3, 3)},{rng.between(-1, 1)} {rng.between(-60, 60)}"
    tree.add("plane {edge}\nplane {normal} {offset}\nempty\n")
    tree.add("plane {normal} {offset + rng.below(4)}\nsolid\nempty\n")
  }

  tree.add("empty\n")
  for id in 0..rng.below(4) {
    (x, z) = (rng.between(-40, 40), rng.between(-300, 300))
    doors.add("door d{id} {x},0,{z} {x + 9},9,{z + rng.between(1, 3)}\n")
    if rng.chance(0.3) { doors.add("state d{id} open\n") }
  }

  level_with(doors, tree)
}

fn landing_by_units(played: Level, x: i32, y: i32, from: i32) -> Int {
  _ = place(Point { x, y, z: from }, played, played.opening.statuses)
  var z = from
  loop {
    _ = place(Point { x, y, z: z - 1 }, played, played.opening.statuses) catch _ { return z }
    z -= 1
  }
}

test "a drop ends where dropping a unit at a time does" (seed: u64) {
  var rng = random.new(seed)
  shaft = random_shaft(edit rng)
  (x, y, z) = (i32(rng.between(-20, 20)), i32(rng.between(-20, 20)), i32(rng.between(-310, 400)))
  expected = landing_by_units(shaft, x, y, z) catch blocked {
    expect landing(shaft, x, y, z) fails refusal and refusal == blocked
    return
  }

  expect landing(shaft, x, y, z) == expected
}
