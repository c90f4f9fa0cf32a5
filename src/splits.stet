// Reads splits: when and where each level of a pack begins.
import ./game { Tick }
import ./history
import ./level { Level }
import ./route { Route, Touch }

// Returns the ticks of each object's touches, apart from those that did nothing.
//
// No signal reaches a trigger, a switch or a pickup, so this needn't play the game. That could take
// minutes with a looping delay and a late touch, even if every split is early.
fn counted_ticks(played: Level, taken: Route) -> List<List<Tick>> {
  claim result.size == played.objects.size
  claim every id, ticks in result { ticks == ticks_of(id, played, taken.touches) }

  var is_spent = played.opening.statuses.map(status => status is :spent)
  var ticks = List.filled(played.objects.size, List<Tick>())
  for touch in taken.touches {
    kind = played.objects[touch.object].kind
    if is_spent[touch.object] or (kind.needs() is some(pickup) and not is_spent[pickup]) {
      continue
    }

    is_spent[touch.object] = kind.is_one_time()
    ticks[touch.object].push(touch.tick)
  }

  ticks
}

spec fn ticks_of(id: Int, played: Level, touches: [Touch]) -> [Tick] {
  last = touches.last() else return []
  earlier = touches[..touches.size - 1]
  before = ticks_of(id, played, earlier)
  is_spent = played.opening.statuses.get(id) == :spent
    or (before.size > 0 and played.objects.get(id) is some(object) and history.is_once(object))
  counts = last.object == id and not is_spent and history.has_needs_of(id, played, earlier)
  if counts { before + [last.tick] } else { before }
}
