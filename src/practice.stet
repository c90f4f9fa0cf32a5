// Makes a practice level: plays a route up to a tick, and saves how things then stand.
import ./game { Game, NoEffect, Tick }
import ./geometry { Area, Point }
import ./history
import ./level { Level, Opening, Start }
import ./level_file { LevelFile }
import ./player
import ./route { Route, Touch }
import ./rules { Event }

// What playing a route came to.
pub data Run {
  game: Game,
  ineffective: List<(Touch, NoEffect)>,
  left_out: Size,  // How many touches come after the last tick that was played.
}

pub data Practice {
  file: List<u8>,
  opening: Opening,
  asked: Point,  // The start that was asked for, before any drop to the floor.
  player_box: Area,
  run: Run,
}

// The practice level begins after all that happens on `tick`.
pub fn make(
  original: LevelFile,
  taken: Route,
  tick: Tick,
  start: Start,
  on_floor: Bool = false,
) -> Practice {
  spec outcome = rules.outcome(original.level, taken.touches, tick)

  // A start is accepted just if there's room for the player, and any floor that was asked for, with
  // the doors as the rules leave them.
  claim succeeds
    == if on_floor {
      player.can_drop(start.position, original.level, outcome.statuses)
    } else {
      player.has_room(start.position, original.level, outcome.statuses)
    }

  // The start is the one that was asked for, or the first floor under it, and is judged with the
  // doors as they're saved.
  claim if succeeds {
    Opening { start: saved, statuses, .. } = result.opening
    result.asked == start.position
      and saved.facing == start.facing
      and result.player_box == player.place(saved.position, original.level, statuses)
      and if on_floor {
        player.lands_at(saved.position, start.position, original.level, statuses)
      } else {
        saved.position == start.position
      }
  }

  // The statuses and events are just those that the game's rules give for this route and tick.
  claim if succeeds { outcome.is_saved_in(result.opening) }

  // The statuses and events are ones that this level can have, in the order that its file needs.
  claim if succeeds {
    level.are_possible(original.level.objects, result.opening.statuses)
      and level.are_events_of(original.level.objects, result.opening.pending)
  }

  // What was spent in the original is spent in the practice level.
  claim if succeeds {
    game.stays_spent(original.level.opening.statuses, result.opening.statuses)
  }

  // So is each one-time object that the route touched, if the player had any pickup that it needs.
  // The triggers, switches and pickups that weren't used in that way are as they were.
  claim if succeeds {
    history.accounts_for_touches(original.level, taken.touches, tick, result.opening.statuses)
  }

  // The doors, counters and delays that got no signal have the statuses that they had.
  claim if succeeds {
    every id, object in original.level.objects {
      if object.kind is :door(_) | :counter(_) | :delay(_)
          and not history.was_signaled(id, outcome) {
        result.opening.statuses[id] == original.level.opening.statuses[id]
      }
    }
  }

  // An event that the level had, or that a signal started, has gone off once, on its own tick, if
  // that has come. Otherwise it's pending, with the ticks that it has left. There are no others.
  claim if succeeds {
    every event: Event {
      is_real = history.was_started(event, original.level.objects, original.level.opening, outcome)
      outcome.gone_off.count_of(event) == Int(is_real and event.tick <= tick)
        and game.has_pending(result.opening, event.tick - tick, event.delay)
          == (is_real and event.tick > tick)
    }
  }

  // The file is the original's with just the opening replaced. `with_opening` claims which bytes
  // that gives.
  claim if succeeds { result.file == original.with_opening(result.opening) }

  // The game that the explanation is written from is the one that was saved, at that tick.
  claim if succeeds {
    result.run.game.now == tick and result.run.game.is_saved_in(result.opening)
  }

  run = play(original.level, taken, tick)
  asked = start.position
  position = if on_floor { player.drop(asked, original.level, run.game.statuses) } else { asked }
  opening = run.game.snapshot(Start { ..start, position })
  player_box = player.place(position, original.level, opening.statuses)
  Practice { file: original.with_opening(opening), opening, asked, player_box, run }
}

fn play(played: Level, taken: Route, last_tick: Tick) -> Run {
  claim result.game.now == last_tick
  claim result.game.objects == played.objects and result.game.began == played.opening
  claim every event in result.game.world.events { event.tick > last_tick }
  claim result.game.is_in_step()
    and result.game.world == rules.outcome(played, taken.touches, last_tick)
  claim game.stays_spent(played.opening.statuses, result.game.statuses)
  claim history.accounts_for_touches(played, taken.touches, last_tick, result.game.statuses)

  var run = Run { game: Game(played), ineffective: [], left_out: 0 }
  for at, touch in taken.touches {
    invariant run.game.world == rules.after_touches(played, taken.touches[..at], last_tick)
    invariant history.accounts_for_touches(
      played,
      taken.touches[..at],
      last_tick,
      run.game.statuses,
    )

    if touch.tick > last_tick {
      run.left_out += 1
      continue
    }

    run.game.wait_until(touch.tick)
    if run.game.touch(touch.object, touch.line) is some(why) { run.ineffective.push((touch, why)) }
  }

  run.game.wait_until(last_tick)
  run
}
