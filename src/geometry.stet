// Points, boxes, and the tree of planes that divides solid from empty space.
import ./convex

// z is up.
pub data Point { x: i32, y: i32, z: i32 }

pub Point is Shown {
  fn text(self) -> Text { "{@x},{@y},{@z}" }
}

pub Point is FromText {
  misfit = "must be three whole numbers, as in 128,-64,0"

  fn read(text: Str) -> Point? {
    [x, y, z] = text.split(',').list() else return none
    Point {
      x: try i32.of(try x.to_int()),
      y: try i32.of(try y.to_int()),
      z: try i32.of(try z.to_int()),
    }
  }
}

// A box whose sides are parallel to the axes.
pub data Area { low: Point, high: Point } where is_below(low, high)

// A point is in front of the plane if a*x + b*y + c*z > d, and behind it if that sum is less.
pub data Plane { a: i16, b: i16, c: i16, d: i32 } where a != 0 or b != 0 or c != 0

// Any place in space whose coordinates are fractions: x / scale, y / scale and z / scale.
pub spec data Spot { x: Int, y: Int, z: Int, scale: Int }

// Whether the spot is inside the area, and not on its surface.
pub spec fn Area.has(self, spot: Spot) -> Bool {
  spot.scale > 0
    and @low.x * spot.scale < spot.x < @high.x * spot.scale
    and @low.y * spot.scale < spot.y < @high.y * spot.scale
    and @low.z * spot.scale < spot.z < @high.z * spot.scale
}

pub spec fn Area.middle(self) -> Spot {
  Spot { x: @low.x + @high.x, y: @low.y + @high.y, z: @low.z + @high.z, scale: 2 }
}

// It's positive in front of the plane, negative behind it, and 0 on it.
pub spec fn Plane.side_of(self, spot: Spot) -> Int {
  @a * spot.x + @b * spot.y + @c * spot.z - @d * spot.scale
}

// A tree is written as a list of these. A split is followed by the whole tree that's behind its
// plane, and then by the one that's in front.
pub type Node = empty | solid | split(Plane)

pub type Tree {
  pub readonly nodes: List<Node>,
  fronts: List<Size>,  // For each split, the position of the tree that's in front of it.
}
  claim @fronts.size == @nodes.size and end_of_tree(@nodes, 0) == @nodes.size
  claim every at, node in @nodes {
    if node is :split(_) { @fronts[at] == end_of_tree(@nodes, at + 1) }
  }

// The position just after the whole tree that begins at `at`.
spec fn end_of_tree(nodes: [Node], at: Int) -> Int {
  decreases max(nodes.size - at, 0)
  claim result > at

  if nodes.get(at) is some(:split(_)) {
    end_of_tree(nodes, end_of_tree(nodes, at + 1))
  } else {
    at + 1
  }
}

// Whether the spot is in a solid leaf of the tree that begins at `at`, and not on one of its sides.
spec fn is_solid_at(nodes: [Node], at: Int, spot: Spot) -> Bool {
  decreases max(nodes.size - at, 0)

  match nodes.get(at) {
    some(:solid) => true
    some(:split(plane)) if plane.side_of(spot) < 0 => is_solid_at(nodes, at + 1, spot)
    some(:split(plane)) if plane.side_of(spot) > 0 =>
      is_solid_at(nodes, end_of_tree(nodes, at + 1), spot)
    else => false
  }
}

// Whether some spot is inside both the area and a wall. Surfaces don't count, so then they share
// some volume.
pub spec fn Tree.fills_some_of(self, area: Area) -> Bool {
  any spot: Spot { area.has(spot) and is_solid_at(@nodes, 0, spot) }
}

// A piece of a box, and the tree that it has yet to be searched by, from `at` up to `end`.
data Search { at: Size, end: Size, piece: convex.Piece }

spec fn Search.size(self) -> Int { @end - @at }

// Whether the spot is in one of the pieces, and is solid by the tree that goes with it.
spec fn is_solid_in_any(nodes: [Node], searches: [Search], spot: Spot) -> Bool {
  any search in searches {
    search.piece.has(spot) and is_solid_at(nodes, search.at, spot)
  }
}

// How many times a size can be halved before it's 1.
spec fn halvings(size: Int) -> Int {
  claim result >= 0

  if size <= 1 { 0 } else { 1 + halvings(size / 2) }
}

proof fn smaller_has_fewer_halvings(small: Int, large: Int) {
  require small <= large
  claim halvings(small) <= halvings(large)

  if small > 1 { smaller_has_fewer_halvings(small / 2, large / 2) }
}

pub fn is_below(low: Point, high: Point) -> Bool {
  low.x < high.x and low.y < high.y and low.z < high.z
}

// Boxes that only touch don't overlap.
pub fn Area.overlaps(self, other: Area) -> Bool {
  is_below(@low, other.high) and is_below(other.low, @high)
}

// Returns none unless the nodes are exactly one tree.
pub fn Tree.of(take nodes: List<Node>) -> Tree? {
  claim (result is not none) == (end_of_tree(nodes, 0) == nodes.size)
  claim if result is some(tree) { tree.nodes == nodes }

  var fronts = List.filled(nodes.size, Size(0))
  var awaiting_front = List<Size>()
  for at, node in nodes {
    // The tree that begins here ends where the last waiting split's back does, and so on upward.
    invariant every split in awaiting_front { split < at and nodes[split] is :split(_) }
    invariant every depth, start in awaiting_front + [at] {
      end_of_tree(nodes, start)
        == end_of_tree(nodes, if depth == 0 { 0 } else { awaiting_front[depth - 1] + 1 })
    }

    invariant every start in awaiting_front + [at] {
      end_of_tree(nodes, start) <= end_of_tree(nodes, 0)
    }

    invariant every done in 0..at {
      if nodes[done] is :split(_) and not awaiting_front.has(done) {
        fronts[done] == end_of_tree(nodes, done + 1)
      }
    }

    if node is :split(_) {
      awaiting_front.push(at)
    } else if awaiting_front.pop() is some(split) {
      fronts[split] = at + 1
    } else {
      return if at + 1 == nodes.size { Tree { nodes, fronts } } else { none }
    }
  }

  none
}

// Whether the box shares any volume with solid space, so resting against a wall doesn't count.
//
// The box is really cut at each plane. Sending all of it down both sides would be simpler, but
// would find walls that aren't there near a slanted edge, such as the lip of a ramp.
pub fn Tree.has_solid_in(self, area: Area) -> Bool {
  claim result == @fills_some_of(area)

  var waiting: List<Search> = [Search { at: 0, end: @nodes.size, piece: convex.Piece.box(area) }]
  while waiting.pop() is some(Search { at, end, piece }) {
    // A piece can be as large as the tree, so only a few may wait, whatever the tree's shape.
    invariant waiting.size <= halvings(@nodes.size) + 1
    invariant every depth, search in waiting {
      depth + halvings(search.size()) <= halvings(@nodes.size)
    }

    invariant every search in waiting {
      search.end == end_of_tree(@nodes, search.at) and search.end <= @nodes.size
    }

    // Each cut adds at most one face, and leaves a split and its other side behind.
    invariant every search in waiting {
      2 * (search.piece.face_count - 6) + search.size() <= @nodes.size
    }

    decreases waiting.sum(search => search.size())
    invariant every spot: Spot {
      is_solid_in_any(@nodes, waiting, spot) == (area.has(spot) and is_solid_at(@nodes, 0, spot))
    }

    match @nodes[at] {
      :empty => {}
      :solid => return true
      :split(plane) => {
        // A solid of many faces has an empty leaf at each, which isn't worth a cut.
        (back, front) = (at + 1, @fronts[at])
        var later: Search? = none, sooner: Search? = none
        if @nodes[front] is not :empty and piece.in_front_of(plane) is some(part) {
          later = Search { at: front, end, piece: part }
        }

        if @nodes[back] is not :empty and piece.behind(plane) is some(part) {
          sooner = Search { at: back, end: front, piece: part }
        }

        // The smaller side goes first, so each piece that's left waiting halves the tree.
        if front - back > end - front { swap(edit later, edit sooner) }
        proof smaller_has_fewer_halvings(max(front - back, end - front), end - at)
        proof smaller_has_fewer_halvings(min(front - back, end - front), (end - at) / 2)
        if take later is some(search) { waiting.push(search) }
        if take sooner is some(search) { waiting.push(search) }
      }
    }
  }

  false
}
