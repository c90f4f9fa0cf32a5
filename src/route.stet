// Reads a route: what the player touched, and when.
import ./game { Tick }
import ./level { Id, Object }
import ./lines { Line }

pub data Touch { tick: Tick, object: Id, line: Size }

// The touches are in the order of their ticks, and are all of objects that a player can touch.
pub type Route { pub readonly touches: List<Touch> }
  claim every later in 0..@touches.size {
    every earlier in 0..later { @touches[earlier].tick <= @touches[later].tick }
  }

pub fn parse(text: Str, objects: [Object]) -> Route {
  // Each line that says anything becomes one touch, with that line's tick and object.
  claim if succeeds { are_written_as(result.touches, lines.of(text), objects) }

  var ids = Map<Text, Id>(), touches = List<Touch>()
  for id, object in objects {
    invariant every name, found in ids { found < id and objects[found].name == name }

    ids[object.name] = Id(id)
  }

  written = lines.of(text)
  for at, line in written {
    invariant are_written_as(touches, written[..at], objects)

    [tick_word, name] = line.words else fail line.error("expected a tick and an object's name")
    tick = line.tick(tick_word)
    if touches.last() is some(previous) and tick < previous.tick {
      fail line.error("tick {tick} is earlier than tick {previous.tick}, on line {previous.line}")
    }

    object = ids.get(name) else fail line.error("the level has no object called `{name}`")
    kind = objects[object].kind
    if not kind.is_touchable() {
      fail line.error("`{name}` is a {kind.word()}, which the player can't set off by touch")
    }

    touches.push(Touch { tick, object, line: line.number })
  }

  Route { touches }
}

spec fn are_written_as(touches: [Touch], written: [Line], objects: [Object]) -> Bool {
  touches.size == written.size
    and every at, touch in touches { is_written_as(touch, written[at], objects) }
}

spec fn is_written_as(touch: Touch, line: Line, objects: [Object]) -> Bool {
  line.words is [tick, name]
    and parsed_int(tick) == touch.tick
    and touch.object < objects.size
    and objects[touch.object].name == name
    and touch.line == line.number
}

// Returns the tick of the last touch, or 0 if there's none.
pub fn Route.end(self) -> Tick {
  claim every touch in @touches { touch.tick <= result }
  claim result == 0 or any touch in @touches { touch.tick == result }

  @touches.last()?.tick else 0
}
