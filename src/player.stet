// The player's box, and where it may start.
import ./geometry { Area, Point, Spot }
import ./level { Level, Object, Status }

const half_width = 16
const height = 56
const lowest = i32.min_value()

pub type Blocked = wall(box: Area) | door(box: Area, name: Text) | edge_of_world | no_floor

pub Blocked is Shown {
  fn text(self) -> Text {
    match self {
      :wall(box) => "the player's box, from {box.low} to {box.high}, would be inside a wall"
      :door(box, name) =>
        "the player's box, from {box.low} to {box.high}, would be inside the closed door {name}"
      :edge_of_world => "the player's box would reach past the game's coordinates"
      :no_floor => "there's no floor under the player"
    }
  }
}

// Returns the box of a player whose feet are here, if there's room for it while the level's objects
// have these statuses.
pub fn place(feet: Point, played: Level, statuses: [Status]) -> Area fails Blocked {
  require statuses.size == played.objects.size
  claim never panics
  claim terminates
  claim if succeeds {
    is_player_at(result, feet) and not played.tree.fills_some_of(result)
  }

  // A start is refused only if it has to be, and for a reason that's true.
  claim succeeds == has_room(feet, played, statuses)
  claim if fails :wall(box) { is_player_at(box, feet) and played.tree.fills_some_of(box) }
  claim if fails :door(box, name) {
    is_player_at(box, feet) and any id, object in played.objects {
      object.name == name and is_shut_on(box, object, statuses.get(id))
    }
  }

  claim if fails :edge_of_world {
    every box: Area { not is_player_at(box, feet) }
  }

  claim never fails :no_floor

  // No part of the player is in a door that isn't open.
  claim if succeeds {
    every id, object in played.objects {
      if object.kind is :door(area) and statuses[id] is not :on {
        every cell: Point { not (has_cell(area, cell) and has_cell(result, cell)) }
      }
    }
  }

  box = box_at(feet) else fail :edge_of_world
  if played.tree.has_solid_in(box) { fail :wall(box) }
  if shut_door_in(box, played.objects, statuses) is some(id) {
    fail :door(box, played.objects[id].name)
  }

  box
}

// Returns where the feet come to rest, when the player drops straight down from here by whole
// units.
pub fn drop(feet: Point, played: Level, statuses: [Status]) -> Point fails Blocked {
  require statuses.size == played.objects.size
  claim terminates
  claim if succeeds { lands_at(result, feet, played, statuses) }
  claim succeeds == can_drop(feet, played, statuses)
  claim (fails :no_floor)
    == (has_room(feet, played, statuses) and not can_drop(feet, played, statuses))

  // Each step tests all the space that the box passes through, so nothing is too thin to stop it.
  // Steps double until one is blocked, and then halve. So the longest drop takes some 64 of them,
  // and a short one never looks at what's far below.
  var box = place(feet, played, statuses), step = 1, is_closing_in = false
  while box.low.z > lowest {
    invariant step >= 1
      and box.low.z <= feet.z
      and is_player_at(box, Point { ..feet, z: box.low.z })
    invariant has_room_down_to(box.low.z, feet, played, statuses)
    decreases (box.low.z - lowest, step)

    z = i32(max(box.low.z - step, lowest))
    swept = Area { low: Point { ..box.low, z }, high: Point { ..box.high, z: box.high.z - 1 } }
    if is_clear(swept, played, statuses) {
      prove every passed: i32 {
        if z <= passed < box.low.z { has_room(Point { ..feet, z: passed }, played, statuses) }
      } by {
        has_room_inside(swept, Point { ..feet, z: passed }, played, statuses)
      }

      box = Area { low: swept.low, high: Point { ..box.high, z: z + height } }
    } else if step == 1 {
      return Point { ..feet, z: box.low.z }
    } else {
      is_closing_in = true
    }

    step = if is_closing_in { step.ceil_div(2) } else { step * 2 }
  }

  fail :no_floor
}

fn is_clear(space: Area, played: Level, statuses: [Status]) -> Bool {
  proved require statuses.size == played.objects.size
  claim result == is_free(space, played, statuses)

  shut_door_in(space, played.objects, statuses) is none and not played.tree.has_solid_in(space)
}

// Returns the first door that isn't open, and that has some of the space in it.
fn shut_door_in(space: Area, objects: [Object], statuses: [Status]) -> Size? {
  proved require statuses.size == objects.size
  claim if result is some(id) {
    id < objects.size and is_shut_on(space, objects[id], statuses.get(id))
  } else {
    every id, object in objects { not is_shut_on(space, object, statuses.get(id)) }
  }

  for id, object in objects {
    if object.kind is :door(area) and statuses[id] is not :on and area.overlaps(space) {
      spec shared = Point {
        x: max(area.low.x, space.low.x),
        y: max(area.low.y, space.low.y),
        z: max(area.low.z, space.low.z),
      }

      prove has_cell(area, shared) and has_cell(space, shared)
      return id
    }
  }

  none
}

// Whether the player's box fits the coordinates, and shares no volume with a wall or a closed door.
pub spec fn has_room(feet: Point, played: Level, statuses: [Status]) -> Bool {
  any box: Area { is_player_at(box, feet) and is_free(box, played, statuses) }
}

spec fn is_free(space: Area, played: Level, statuses: [Status]) -> Bool {
  not played.tree.fills_some_of(space)
    and every id, object in played.objects { not is_shut_on(space, object, statuses.get(id)) }
}

proof fn has_room_inside(space: Area, feet: Point, played: Level, statuses: [Status]) {
  require is_free(space, played, statuses)
  require space.low.x == feet.x - 16, space.high.x == feet.x + 16
  require space.low.y == feet.y - 16, space.high.y == feet.y + 16
  require space.low.z <= feet.z, feet.z + 56 <= space.high.z
  claim has_room(feet, played, statuses)

  box = Area { low: Point { ..space.low, z: feet.z }, high: Point { ..space.high, z: feet.z + 56 } }
  prove every spot: Spot {
    if box.has(spot) { space.has(spot) }
  }

  prove every cell: Point {
    if has_cell(box, cell) { has_cell(space, cell) }
  }

  prove is_player_at(box, feet) and is_free(box, played, statuses)
}

// Whether there's room at every height from `feet` straight down to `landing`, and none below that.
pub spec fn lands_at(landing: Point, feet: Point, played: Level, statuses: [Status]) -> Bool {
  landing.x == feet.x
    and landing.y == feet.y
    and lowest < landing.z <= feet.z
    and has_room_down_to(landing.z, feet, played, statuses)
    and not has_room(Point { ..feet, z: landing.z - 1 }, played, statuses)
}

spec fn has_room_down_to(bottom: i32, feet: Point, played: Level, statuses: [Status]) -> Bool {
  every z: i32 {
    if bottom <= z <= feet.z { has_room(Point { ..feet, z }, played, statuses) }
  }
}

// Whether there's room here, but not all the way down to the lowest coordinate.
pub spec fn can_drop(feet: Point, played: Level, statuses: [Status]) -> Bool {
  has_room(feet, played, statuses) and not has_room_down_to(lowest, feet, played, statuses)
}

// Whether the object is a door that isn't open, and that has some of the box in it.
spec fn is_shut_on(box: Area, object: Object, status: Status?) -> Bool {
  object.kind is :door(area)
    and status is not some(:on)
    and any cell: Point { has_cell(area, cell) and has_cell(box, cell) }
}

spec fn is_player_at(box: Area, feet: Point) -> Bool {
  box.low.x == feet.x - 16
    and box.low.y == feet.y - 16
    and box.low.z == feet.z
    and box.high.x == feet.x + 16
    and box.high.y == feet.y + 16
    and box.high.z == feet.z + 56
}

// Whether the area has the unit cube whose lowest corner is `cell`.
spec fn has_cell(area: Area, cell: Point) -> Bool {
  area.low.x <= cell.x < area.high.x
    and area.low.y <= cell.y < area.high.y
    and area.low.z <= cell.z < area.high.z
}

fn box_at(feet: Point) -> Area? {
  low = try moved(feet, -half_width, 0)
  high = try moved(feet, half_width, height)
  Area { low, high }
}

fn moved(point: Point, sideways: Int, up: Int) -> Point? {
  Point {
    x: try i32.of(point.x + sideways),
    y: try i32.of(point.y + sideways),
    z: try i32.of(point.z + up),
  }
}
