// Playing on from a practice level is the same as playing on from that point of the route. This is
// a proof about rules.stet, whose outcome `practice.make` is proved to save. None of it is built.
import ./level { Id, Level, Link, Object, Opening }
import ./route { Touch }
import ./rules { Event, World }

// A route is `done + rest`, and a practice level was made from it at tick `cut`. `replayed` is the
// rest, with its ticks counted from the cut. Then both ways to reach `end` save the same opening.
pub proof fn playing_on_is_the_same(
  original: Level,
  practice: Level,
  done: [Touch],
  rest: [Touch],
  replayed: [Touch],
  cut: Int,
  end: Int,
) {
  require 0 <= cut <= end, practice.objects == original.objects
  require every touch in done { touch.tick <= cut }, every touch in rest { touch.tick > cut }
  require are_counted_from(cut, rest, replayed)
  require rules.outcome(original, done + rest, cut).is_saved_in(practice.opening)
  claim every opening: Opening {
    rules.outcome(practice, replayed, end - cut).is_saved_in(opening)
      == rules.outcome(original, done + rest, end).is_saved_in(opening)
  }

  later_touches_are_left_out(original, done, rest, cut)
  routes_agree(original, practice, done, rest, replayed, cut, end, end)
}

pub spec fn are_counted_from(cut: Int, touches: [Touch], replayed: [Touch]) -> Bool {
  replayed.size == touches.size and every at, touch in touches {
    replayed[at].object == touch.object and replayed[at].tick == touch.tick - cut
  }
}

// ## No rule depends on what the clock says

// Whether two worlds are alike, but for a clock that's `lead` ticks ahead in the second.
spec fn is_behind(early: World, late: World, lead: Int) -> Bool {
  late.now == early.now + lead
    and late.statuses == early.statuses
    and (every event in early.events {
      late.events.has(Event { ..event, tick: event.tick + lead })
    })
    and every event in late.events { early.events.has(Event { ..event, tick: event.tick - lead }) }
}

proof fn sends_agree(early: World, late: World, lead: Int, objects: [Object], links: [Link]) {
  require is_behind(early, late, lead), early.waiting == late.waiting
  claim is_behind(early.send(objects, links), late.send(objects, links), lead)
  claim early.send(objects, links).waiting == late.send(objects, links).waiting

  if links.size > 0 {
    sends_agree(early, late, lead, objects, links[..links.size - 1])
  }
}

proof fn settling_agrees(early: World, late: World, lead: Int, objects: [Object]) {
  require is_behind(early, late, lead), early.waiting == late.waiting
  decreases early.firings_left()
  claim is_behind(early.settle(objects), late.settle(objects), lead)

  if early.waiting.first() is some(first) and first < objects.size {
    waiting = early.waiting[1..]
    (a, b, links) = (World { ..early, waiting }, World { ..late, waiting }, objects[first].links)
    sends_agree(a, b, lead, objects, links)
    settling_agrees(a.send(objects, links), b.send(objects, links), lead, objects)
  }
}

proof fn firings_agree(early: World, late: World, lead: Int, objects: [Object], id: Id) {
  require is_behind(early, late, lead)
  claim is_behind(early.fire(objects, id), late.fire(objects, id), lead)

  settling_agrees(World { ..early, waiting: [id] }, World { ..late, waiting: [id] }, lead, objects)
}

proof fn touches_agree(early: World, late: World, lead: Int, objects: [Object], id: Id) {
  require is_behind(early, late, lead)
  claim is_behind(early.touch(objects, id), late.touch(objects, id), lead)

  if id < early.statuses.size {
    // The object fires as it is, or with one of these statuses.
    firings_agree(early, late, lead, objects, id)
    firings_agree(early.with_status(id, :idle), late.with_status(id, :idle), lead, objects, id)
    firings_agree(early.with_status(id, :on), late.with_status(id, :on), lead, objects, id)
    firings_agree(early.with_status(id, :spent), late.with_status(id, :spent), lead, objects, id)
  }
}

proof fn turns_agree(early: World, late: World, lead: Int, objects: [Object], id: Int, tick: Int) {
  require is_behind(early, late, lead), id >= 0
  decreases (max(tick - late.now, 0), max(objects.size - id, 0))
  claim is_behind(
    early.take_turns(objects, id, tick - lead),
    late.take_turns(objects, id, tick),
    lead,
  )

  if id < objects.size {
    if Id.of(id) is some(delay) {
      firings_agree(early.use_up(delay), late.use_up(delay), lead, objects, delay)
    }

    turns_agree(
      early.take_turn(objects, id),
      late.take_turn(objects, id),
      lead,
      objects,
      id + 1,
      tick,
    )
  } else if late.now < tick {
    turns_agree(
      World { ..early, now: early.now + 1 },
      World { ..late, now: late.now + 1 },
      lead,
      objects,
      0,
      tick,
    )
  }
}

// ## Stopping at the cut changes nothing

proof fn waits_add_up(world: World, objects: [Object], id: Int, cut: Int, tick: Int) {
  require id >= 0, world.now <= cut <= tick
  decreases (cut - world.now, max(objects.size - id, 0))
  claim world.take_turns(objects, id, tick)
    == world.take_turns(objects, id, cut).take_turns(objects, objects.size, tick)

  if id < objects.size {
    waits_add_up(world.take_turn(objects, id), objects, id + 1, cut, tick)
  } else if world.now < cut {
    waits_add_up(World { ..world, now: world.now + 1 }, objects, 0, cut, tick)
  }
}

proof fn later_touches_are_left_out(played: Level, done: [Touch], rest: [Touch], cut: Int) {
  require every touch in rest { touch.tick > cut }
  claim rules.after_touches(played, done + rest, cut) == rules.after_touches(played, done, cut)

  if rest.size > 0 {
    later_touches_are_left_out(played, done, rest[..rest.size - 1], cut)
  }
}

proof fn earlier_touches_are_played(played: Level, done: [Touch], cut: Int, end: Int) {
  require 0 <= cut <= end, every touch in done { touch.tick <= cut }
  claim rules.after_touches(played, done, end) == rules.after_touches(played, done, cut)
  claim rules.after_touches(played, done, cut).now <= cut

  if done.size > 0 {
    earlier_touches_are_played(played, done[..done.size - 1], cut, end)
  }
}

proof fn routes_agree(
  original: Level,
  practice: Level,
  done: [Touch],
  rest: [Touch],
  replayed: [Touch],
  cut: Int,
  end: Int,
  tick: Int,
) {
  require 0 <= cut <= end, cut <= tick, practice.objects == original.objects
  require every touch in done { touch.tick <= cut }, are_counted_from(cut, rest, replayed)
  require rules.outcome(original, done, cut).is_saved_in(practice.opening)
  decreases rest.size

  spec objects = original.objects
  spec early = rules.after_touches(practice, replayed, end - cut)
  spec late = rules.after_touches(original, done + rest, end)
  claim is_behind(early.wait_until(objects, tick - cut), late.wait_until(objects, tick), cut)

  if rest.last() is some(last) {
    (before, replayed_before) = (rest[..rest.size - 1], replayed[..rest.size - 1])
    if last.tick > end {
      routes_agree(original, practice, done, before, replayed_before, cut, end, tick)
    } else {
      routes_agree(original, practice, done, before, replayed_before, cut, end, last.tick)
      a = rules.after_touches(practice, replayed_before, end - cut)
        .wait_until(objects, last.tick - cut)
      b = rules.after_touches(original, done + before, end).wait_until(objects, last.tick)
      touches_agree(a, b, cut, objects, last.object)
      turns_agree(early, late, cut, objects, 0, tick)
    }
  } else {
    saved = rules.outcome(original, done, cut)
    earlier_touches_are_played(original, done, cut, end)
    waits_add_up(late, objects, 0, cut, tick)
    rules.skip_ahead(saved, objects, 0, Event { tick: cut, delay: objects.size }, tick)
    turns_agree(early, saved, cut, objects, 0, tick)
  }
}
