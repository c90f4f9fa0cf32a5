// What must never happen in a level, however its rules are worded: an event that's lost, late,
// repeated or made up, or an object that changes for no reason. These are for claims, and none of
// it is built.
import ./level { Level, Object, Opening, Status }
import ./route { Touch }
import ./rules { Event, Signal, World }

// ## Events

// Whether the level began with this event, or its delay was signaled exactly its ticks earlier.
pub spec fn was_started(event: Event, objects: [Object], began: Opening, world: World) -> Bool {
  (any had in began.pending { had.ticks_left == event.tick and had.delay == event.delay })
    or (objects.get(event.delay) is some(object)
      and object.kind is :delay(ticks)
      and world.signals.has(Signal { tick: event.tick - ticks, target: event.delay }))
}

// Each event that was started is either pending or has gone off once, and there are no others.
pub spec fn accounts_for_events(objects: [Object], began: Opening, world: World) -> Bool {
  every event: Event {
    Int(world.events.has(event)) + world.gone_off.count_of(event)
      == Int(was_started(event, objects, began, world))
  } and every event in world.gone_off { event.tick <= world.now }
}

// ## Doors, counters and delays

pub spec fn was_signaled(id: Int, world: World) -> Bool {
  any signal in world.signals { signal.target == id }
}

// Those that got no signal are as they began.
pub spec fn accounts_for_targets(objects: [Object], began: Opening, world: World) -> Bool {
  every id, object in objects {
    if object.kind is :door(_) | :counter(_) | :delay(_) and not was_signaled(id, world) {
      world.statuses.get(id) == began.statuses.get(id)
    }
  }
}

// ## Triggers, switches and pickups

// Whether the player touched the object by `last_tick`, while carrying any pickup that it needs.
pub spec fn was_used(id: Int, played: Level, touches: [Touch], last_tick: Int) -> Bool {
  any at, touch in touches {
    touch.object == id and touch.tick <= last_tick and has_needs_of(id, played, touches[..at])
  }
}

pub spec fn has_needs_of(id: Int, played: Level, earlier: [Touch]) -> Bool {
  if played.objects.get(id) is some(object)
      and object.kind is :trigger(sensor) | :switch(sensor)
      and sensor.needs is some(pickup) {
    played.opening.statuses.get(pickup) == :spent or any touch in earlier { touch.object == pickup }
  }
}

// Those that weren't used are as they began, and the one-time ones that were are spent.
pub spec fn accounts_for_touches(
  played: Level,
  touches: [Touch],
  last_tick: Int,
  statuses: [Status],
) -> Bool {
  every id, object in played.objects {
    if object.kind is :trigger(_) | :switch(_) | :pickup(_) {
      if was_used(id, played, touches, last_tick) {
        if is_once(object) { statuses.get(id) == :spent }
      } else {
        statuses.get(id) == played.opening.statuses.get(id)
      }
    }
  }
}

pub spec fn is_once(object: Object) -> Bool {
  object.kind is :pickup(_)
    or (object.kind is :trigger(sensor) | :switch(sensor) and sensor.is_once)
}
