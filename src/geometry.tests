import big { Integer }
import random
import tasks

fn split(a: i16, b: i16, c: i16, d: i32) -> Node { :split(Plane { a, b, c, d }) }

fn tree(take nodes: List<Node>) -> Tree { Tree.of(nodes) else panic("not a tree") }

fn cube(x: i32, y: i32, z: i32, side: i32) -> Area {
  Area { low: Point { x, y, z }, high: Point { x: x + side, y: y + side, z: z + side } }
}

test "nodes have to make exactly one tree" {
  floor = split(0, 0, 1, 0)
  expect Tree.of([:solid]) is not none
  expect Tree.of([floor, floor, :solid, :empty, :empty]) is not none
  expect Tree.of([]) is none
  expect Tree.of([floor, :solid]) is none
  expect Tree.of([floor, :solid, :empty, :empty]) is none
}

test "a box may rest on the floor, but not sink into it" {
  floor = tree([split(0, 0, 1, 0), :solid, :empty])
  expect not floor.has_solid_in(cube(0, 0, 0, 10))
  expect floor.has_solid_in(cube(0, 0, -1, 10))
  expect floor.has_solid_in(cube(0, 0, -50, 10))
}

test "a thin wall is found though every corner of the box is clear" {
  wall = tree([split(1, 0, 0, 4), :empty, split(1, 0, 0, 5), :solid, :empty])
  expect wall.has_solid_in(cube(0, 0, 0, 10))
  expect not wall.has_solid_in(cube(5, 0, 0, 10))
}

test "a box may balance on a ridge, though both of its slopes' planes pass through the box" {
  ridge = tree([split(1, 0, 1, 0), split(-1, 0, 1, 0), :solid, :empty, :empty])
  expect not ridge.has_solid_in(cube(-5, 0, 0, 10))
  expect ridge.has_solid_in(cube(-5, 0, -1, 10))
}

test "a wall with no thickness is no wall" {
  sheet = tree([split(1, 1, 0, 7), :empty, split(2, 2, 0, 14), :solid, :empty])
  expect not sheet.has_solid_in(cube(0, 0, 0, 10))
}

test "boxes that only touch don't overlap" {
  expect cube(0, 0, 0, 10).overlaps(cube(9, 9, 9, 10))
  expect cube(0, 0, 0, 10).overlaps(cube(4, 4, 4, 1))
  expect not cube(0, 0, 0, 10)
    .overlaps(each(cube(10, 0, 0, 5), cube(0, -5, 0, 5), cube(0, 0, 10, 5)))
}

// ## A slow model
// It never looks at a corner. It lists the inequalities that hold inside the box and on the way to
// each solid leaf, and asks whether they have a solution, by Fourier-Motzkin elimination.

// Stands for row[0]*x + row[1]*y + row[2]*z > row[3].
fn row(a: Int, b: Int, c: Int, d: Int) -> List<Integer> { [a, b, c, d].map(Integer.from_int) }

fn has_solution(take rows: List<List<Integer>>) -> Bool {
  var left = rows
  for axis in 0..3 {
    var next = left.filter(each => each[axis].is_zero())
    for up in left.filter(each => each[axis].sign() > 0) {
      for down in left.filter(each => each[axis].sign() < 0) {
        next.push(List.filled_by(4, i => down[i].mul(up[axis]).sub(up[i].mul(down[axis]))))
      }
    }

    left = next
  }

  left.all(each => each[3].sign() < 0)
}

fn model_finds_solid(nodes: [Node], edit at: Int, rows: List<List<Integer>>) -> Bool {
  at += 1
  match nodes[at - 1] {
    :empty => false
    :solid => has_solution(rows)
    :split(Plane { a, b, c, d }) => {
      behind = model_finds_solid(nodes, edit at, rows + [row(-Int(a), -Int(b), -Int(c), -Int(d))])
      in_front = model_finds_solid(nodes, edit at, rows + [row(a, b, c, d)])
      behind or in_front
    }
  }
}

fn expect_as_model(nodes: List<Node>, area: Area) {
  Area { low, high } = area
  var rows: List<List<Integer>> = [row(1, 0, 0, low.x), row(0, 1, 0, low.y), row(0, 0, 1, low.z)]
  rows += [row(-1, 0, 0, -Int(high.x)), row(0, -1, 0, -Int(high.y)), row(0, 0, -1, -Int(high.z))]
  var at = 0
  expect tree(nodes).has_solid_in(area) == model_finds_solid(nodes, edit at, rows)
}

// A tree whose only solid is behind all of these planes.
fn one_solid(planes: [Plane]) -> List<Node> {
  planes.map(plane => Node.split(plane)) + [Node.solid] + planes.map(_ => Node.empty)
}

// Small numbers make planes that often pass exactly through a corner or along an edge.
fn small_plane(edit rng: random.Rng) -> Plane {
  loop {
    normal = List.filled_by(3, _ => i16(rng.between(-2, 2)))
    if normal.all(n => n == 0) { continue }
    return Plane { a: normal[0], b: normal[1], c: normal[2], d: i32(rng.between(-2, 2)) }
  }
}

fn small_tree(edit rng: random.Rng, depth: Int) -> List<Node> {
  if depth == 0 {
    return [if rng.below(8) == 0 { :solid } else { :empty }]
  }

  plane = small_plane(edit rng)
  behind = small_tree(edit rng, depth - 1)
  [Node.split(plane)] + behind + small_tree(edit rng, depth - 1)
}

test "small trees agree with the model" (seed: u64) {
  var rng = random.new(seed)
  for _ in 0..4 {
    area = cube(-1, -1, i32(rng.between(-2, 0)), i32(rng.between(1, 3)))
    expect_as_model(small_tree(edit rng, 4), area)
    expect_as_model(one_solid(List.filled_by(rng.between(2, 8), _ => small_plane(edit rng))), area)
  }
}

test "planes and boxes of any size agree with the model" (planes: [Plane; 4], area: Area) {
  (least, most) = (i32.min_value(), i32.max_value())
  world = Area {
    low: Point { x: least, y: least, z: least },
    high: Point { x: most, y: most, z: most },
  }

  expect_as_model(one_solid(planes), area)
  expect_as_model(one_solid(planes), world)
}

// ## Memory

fn has_solid_in_little_memory(nodes: List<Node>, area: Area) -> Bool {
  tasks.isolated(limits: tasks.Limits { memory: 4 << 20 }, () => tree(nodes).has_solid_in(area))
}

test "a box that's sliced by many planes needs little memory" {
  slices = 1000
  floor: List<Node> = [split(0, 0, 1, 0), :solid, :empty]
  nodes = List.filled_by(slices, i => split(30000, 0, 0, i32(400000 - i)))
    + [Node.empty]
    + List.filled(slices, floor).join([])
  expect not has_solid_in_little_memory(nodes, cube(0, 0, 0, 32))
}

test "a deep tree needs little memory, whichever side of each plane it goes on from" (seed: u64) {
  var rng = random.new(seed)
  share_behind = [0.0, 0.5, 1.0][rng.below(3)]
  var before = List<Node>(), after = List<List<Node>>()
  for i in 0..400 {
    offset = i32(400000 - i)
    aside: List<Node> = [split(0, 0, 1, i32(-rng.below(9))), :solid, :empty]
    if rng.chance(share_behind) {
      before.push(split(30000, 0, 0, offset))
      after.push(aside)
    } else {
      before += [split(-30000, 0, 0, -offset)] + aside
    }
  }

  nodes = before + [Node.empty] + after.reversed().join([])
  expect not has_solid_in_little_memory(nodes, cube(0, 0, 0, 32))
}
