// FORMAT.md's rules of play, written as plainly as they can be, one tick and one signal at a time.
// None of this is built. game.stet is proved to do the same, so keep the two apart.
import ./level { Id, Level, Link, Object, Opening, Status }
import ./route { Touch }

pub spec data World {
  now: Int = 0,
  statuses: List<Status>,
  events: List<Event>,     // In no order. One that's here twice is still one event.
  waiting: List<Id> = [],  // The objects that are about to fire, in order.

  // What has happened so far. No rule reads these, but claims do (history.stet).
  signals: List<Signal> = [],  // Those that reached an object that wasn't spent.
  gone_off: List<Event> = [],  // Each has the tick on which its delay really fired.
}

// A delay goes off on a tick.
pub spec data Event { tick: Int, delay: Int }

pub spec data Signal { tick: Int, target: Int }

pub spec fn World.at(opening: Opening) -> World {
  events = opening.pending.map(event => Event { tick: event.ticks_left, delay: event.delay })
  World { statuses: opening.statuses, events }
}

// Whether the opening has these statuses and just these events, each with the ticks that it has
// left.
pub spec fn World.is_saved_in(self, opening: Opening) -> Bool {
  opening.statuses == @statuses
    and (every saved in opening.pending {
      @events.has(Event { tick: @now + saved.ticks_left, delay: saved.delay })
    })
    and every event in @events {
      any saved in opening.pending {
        @now + saved.ticks_left == event.tick and saved.delay == event.delay
      }
    }
}

// ## Signals

pub spec fn World.with_status(self, id: Int, status: Status) -> World {
  require 0 <= id < @statuses.size

  World { ..self, statuses: @statuses.with_item_at(id, status) }
}

pub spec fn World.signal(self, objects: [Object], link: Link) -> World {
  id = link.target
  if id >= objects.size or id >= @statuses.size or @statuses[id] is :spent { return self }
  noted = World { ..self, signals: @signals + [Signal { tick: @now, target: id }] }
  match objects[id].kind {
    :door(_) => {
      opens = link.action is :open or (link.action is :toggle and @statuses[id] is not :on)
      noted.with_status(id, if opens { :on } else { :idle })
    }
    :counter(goal) => {
      count = if @statuses[id] is :counted(so_far) { so_far + 1 } else { 1 }
      if count < goal { return noted.with_status(id, :counted(u32(count))) }
      World { ..noted.with_status(id, :spent), waiting: @waiting + [id] }
    }
    :delay(ticks) => World { ..noted, events: @events + [Event { tick: @now + ticks, delay: id }] }
    :trigger(_) | :switch(_) | :pickup(_) => self
  }
}

// Sends a signal down each link, in order.
pub spec fn World.send(self, objects: [Object], links: [Link]) -> World {
  claim result.now == @now and result.firings_left() == @firings_left()

  last = links.last() else return self
  @send(objects, links[..links.size - 1]).signal(objects, last)
}

// Fires the waiting objects, and the counters that they fill, first come, first served.
pub spec fn World.settle(self, objects: [Object]) -> World {
  decreases @firings_left()
  claim result.now == @now

  first = @waiting.first() else return self
  if first >= objects.size { return self }
  World { ..self, waiting: @waiting[1..] }.send(objects, objects[first].links).settle(objects)
}

// A counter is spent as it joins the queue, which is why `settle` ends.
pub spec fn World.firings_left(self) -> Int {
  @waiting.size + @statuses.count(status => status is not :spent)
}

pub spec fn World.fire(self, objects: [Object], id: Id) -> World {
  World { ..self, waiting: [id] }.settle(objects)
}

// ## The player

pub spec fn World.touch(self, objects: [Object], id: Id) -> World {
  if id >= objects.size or id >= @statuses.size or @statuses[id] is :spent { return self }
  match objects[id].kind {
    :pickup(_) => @with_status(id, :spent).fire(objects, id)
    :trigger(sensor) | :switch(sensor)
      if sensor.needs is some(pickup) and @statuses.get(pickup) != :spent => self
    :trigger(sensor) | :switch(sensor) if sensor.is_once =>
      @with_status(id, :spent).fire(objects, id)
    :trigger(_) => @fire(objects, id)
    :switch(_) => @with_status(id, if @statuses[id] is :on { :idle } else { :on }).fire(objects, id)
    :door(_) | :counter(_) | :delay(_) => self
  }
}

// How a level stands after all that happens on `last_tick` of a route.
pub spec fn outcome(played: Level, touches: [Touch], last_tick: Int) -> World {
  after_touches(played, touches, last_tick).wait_until(played.objects, last_tick)
}

pub spec fn after_touches(played: Level, touches: [Touch], last_tick: Int) -> World {
  last = touches.last() else return World.at(played.opening)
  before = after_touches(played, touches[..touches.size - 1], last_tick)
  if last.tick > last_tick { return before }
  before.wait_until(played.objects, last.tick).touch(played.objects, last.object)
}

// ## Time

// Goes through each tick up to and including this one.
pub spec fn World.wait_until(self, objects: [Object], tick: Int) -> World {
  @take_turns(objects, 0, tick)
}

// On each tick, each object has a turn to go off. It's now the turn of `id`.
pub spec fn World.take_turns(self, objects: [Object], id: Int, last_tick: Int) -> World {
  require id >= 0
  decreases (max(last_tick - @now, 0), max(objects.size - id, 0))
  claim result.now == max(@now, last_tick)

  if id >= objects.size {
    if @now >= last_tick { return self }
    return World { ..self, now: @now + 1 }.take_turns(objects, 0, last_tick)
  }

  @take_turn(objects, id).take_turns(objects, id + 1, last_tick)
}

pub spec fn World.take_turn(self, objects: [Object], id: Int) -> World {
  if Id.of(id) is some(delay) and @events.has(Event { tick: @now, delay }) {
    @use_up(delay).fire(objects, delay)
  } else {
    self
  }
}

// Takes away the delay's event for this tick, as it goes off.
pub spec fn World.use_up(self, delay: Id) -> World {
  due = Event { tick: @now, delay }
  World { ..self, events: @events.filter(event => event != due), gone_off: @gone_off + [due] }
}

// Ticks and turns on which nothing is due can be skipped.
pub proof fn skip_ahead(world: World, objects: [Object], id: Int, to: Event, last_tick: Int) {
  require 0 <= id, 0 <= to.delay <= objects.size
  require world.now < to.tick or (world.now == to.tick and id <= to.delay)
  require to.tick <= last_tick
  require every event in world.events {
    event.tick > to.tick or (event.tick == to.tick and event.delay >= to.delay)
  }

  decreases (to.tick - world.now, max(objects.size - id, 0))
  claim world.take_turns(objects, id, last_tick)
    == World { ..world, now: to.tick }.take_turns(objects, to.delay, last_tick)

  if world.now == to.tick and id == to.delay { return }
  if id < objects.size {
    skip_ahead(world, objects, id + 1, to, last_tick)
  } else {
    skip_ahead(World { ..world, now: world.now + 1 }, objects, 0, to, last_tick)
  }
}
