// Levels and routes for other modules' tests.
import random { Rng }
import ./geometry { Area, Point, Tree }
import ./level {
  Action, Id, Kind, Level, Link, Object, Opening, Pending, Positive, Sensor, Start, Status,
}
import ./source

// It's outside every object's area.
pub const clear_start = Start { position: Point { x: 100, y: 0, z: 0 }, facing: 0 }

// Builds a level that begins at `clear_start`, from the source of its objects and of its tree.
pub fn level_with(objects: Str = "", tree: Str = "empty") -> Level {
  start = "start {clear_start.position} facing {clear_start.facing}"
  source.parse("{tree}\n{start}\n{objects}") catch e { panic("a sample is invalid: {e}") }
}

// ## Random levels
// They're small and densely linked, with short delays, so that loops, ties and repeated signals are
// common.

const area = Area { low: Point { x: 0, y: 0, z: 0 }, high: Point { x: 8, y: 8, z: 8 } }

// Object 0 is always a pickup, so there's always something to touch.
pub fn random_level(edit rng: Rng) -> Level {
  kinds = [Kind.pickup(area)] + List.filled_by(rng.between(3, 11), _ => random_kind(edit rng))
  var objects = List<Object>(), pending = List<Pending>()
  for id, kind in kinds {
    links = if kind is :door(_) { List<Link>() } else { random_links(edit rng, kinds) }
    objects.push(Object { name: "o{id}", kind, links })
    if kind is :delay(_) and rng.below(3) == 0 {
      pending.push(Pending { ticks_left: Positive(rng.between(1, 30)), delay: Id(id) })
    }
  }

  statuses = kinds.map(kind => if rng.below(4) == 0 { used(kind) } else { Status.idle })
  opening = Opening {
    start: clear_start,
    statuses,
    pending: pending.sorted_by(event => event.order()),
  }

  tree = Tree.of([:empty]) else panic("one leaf is a tree")
  Level(tree, objects, opening) catch e { panic("a sample is invalid: {e}") }
}

fn random_kind(edit rng: Rng) -> Kind {
  sensor = Sensor { area, is_once: rng.chance(0.4), needs: if rng.chance(0.2) { 0 } else { none } }
  match rng.below(9) {
    0 => :trigger(sensor)
    1 => :switch(sensor)
    2 => :pickup(area)
    3 | 4 => :door(area)
    5 | 6 => :counter(Positive(rng.between(1, 4)))
    else => :delay(Positive(rng.between(1, 6)))
  }
}

fn random_links(edit rng: Rng, kinds: [Kind]) -> List<Link> {
  var links = List<Link>()
  for _ in 0..rng.below(6) {
    target = rng.below(kinds.size)
    action: Action = match kinds[target] {
      :door(_) => [Action.open, :close, :toggle][rng.below(3)]
      :counter(_) | :delay(_) => :fire
      else => continue
    }

    links.push(Link { action, target: Id(target) })
  }

  links
}

fn used(kind: Kind) -> Status {
  match kind {
    :counter(goal) if goal > 2 => :counted(1)
    _ if kind.is_one_time() => :spent
    :switch(_) | :door(_) => :on
    else => :idle
  }
}

// Returns the ticks and names of some touches, in order. Many share a tick.
pub fn random_touches(edit rng: Rng, played: Level) -> List<(Int, Text)> {
  names: List<Text> =
    played.objects.filter(object => object.kind.is_touchable()).map(object => object.name)
  List
    .filled_by(rng.below(20), _ => (rng.below(30), names[rng.below(names.size)]))
    .sorted_by(((tick, _)) => tick)
}

pub fn route_text(touches: [(Int, Text)]) -> Text {
  touches.map(((tick, name)) => "{tick} {name}\n").join("")
}
