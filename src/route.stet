// Reads a route: what the player touched, and when.
import ./game { Tick }
import ./level { Id, Object }
import ./lines

pub data Touch { tick: Tick, object: Id, line: Size }

// The touches are in the order of their ticks, and are all of objects that a player can touch.
pub type Route { pub readonly touches: List<Touch> }

pub fn parse(text: Str, objects: [Object]) -> Route {
  var ids = Map<Text, Id>(), touches = List<Touch>()
  for id, object in objects { ids[object.name] = Id(id) }

  for line in lines.of(text) {
    [tick_word, name] = line.words else fail line.error("expected a tick and an object's name")
    tick = Tick(line.int(tick_word, 0, u32.max_value()))
    if touches.last() is some(previous) and tick < previous.tick {
      fail line.error("tick {tick} is earlier than tick {previous.tick}, on line {previous.line}")
    }

    object = ids.get(name) else fail line.error("the level has no object called `{name}`")
    kind = objects[object].kind
    if not kind.is_touchable() {
      fail line.error("`{name}` is a {kind.word()}, which the player can't set off by touch")
    }

    touches.push(Touch { tick, object, line: line.number })
  }

  Route { touches }
}

// Returns the tick of the last touch, or 0 if there's none.
pub fn Route.end(self) -> Tick { @touches.last()?.tick else 0 }
