// What must never happen in a level, however its rules are worded: an event that's lost, late,
// repeated or made up. These are for claims, and none of it is built.
import ./level { Object, Opening }
import ./rules { Event, Signal, World }

// Whether the level began with this event, or its delay was signaled exactly its ticks earlier.
pub spec fn was_started(event: Event, objects: [Object], began: Opening, world: World) -> Bool {
  (any had in began.pending { had.ticks_left == event.tick and had.delay == event.delay })
    or (objects.get(event.delay) is some(object)
      and object.kind is :delay(ticks)
      and world.signals.has(Signal { tick: event.tick - ticks, target: event.delay }))
}

// Each event that was started is either pending or has gone off once, and there are no others.
pub spec fn accounts_for_events(objects: [Object], began: Opening, world: World) -> Bool {
  every event: Event {
    Int(world.events.has(event)) + world.gone_off.count_of(event)
      == Int(was_started(event, objects, began, world))
  } and every event in world.gone_off { event.tick <= world.now }
}
