// Makes a practice level: plays a route up to a tick, and saves how things then stand.
import ./game { Game, NoEffect, Tick }
import ./geometry { Area }
import ./level { Level, Opening, Start }
import ./level_file { LevelFile }
import ./player
import ./route { Route, Touch }

// What playing a route came to.
pub data Run {
  game: Game,
  ineffective: List<(Touch, NoEffect)>,
  left_out: Size,  // How many touches come after the last tick that was played.
}

pub data Practice { file: List<u8>, opening: Opening, player_box: Area, run: Run }

// The practice level begins after all that happens on `tick`.
pub fn make(original: LevelFile, taken: Route, tick: Tick, start: Start) -> Practice {
  claim if succeeds { result.file.starts_with(original.fixed_bytes) }

  run = play(original.level, taken, tick)
  opening = run.game.snapshot(start)
  player_box = player.place(start.position, original.level, opening.statuses)
  Practice { file: original.with_opening(opening), opening, player_box, run }
}

fn play(played: Level, taken: Route, last_tick: Tick) -> Run {
  var run = Run { game: Game(played), ineffective: [], left_out: 0 }
  for touch in taken.touches {
    if touch.tick > last_tick {
      run.left_out += 1
      continue
    }

    run.game.wait_until(touch.tick)
    if run.game.touch(touch.object, touch.line) is some(why) { run.ineffective.push((touch, why)) }
  }

  run.game.wait_until(last_tick)
  run
}
