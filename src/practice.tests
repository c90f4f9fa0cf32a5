import random
import ./samples { clear_start }
import ./source

fn remade(file: [u8], touches: [(Int, Text)], tick: Int) -> List<u8> {
  original = level_file.decode(file)
  taken = route.parse(samples.route_text(touches), original.level.objects)
  make(original, taken, Tick(tick), clear_start).file
}

test "playing on from a practice level is the same as playing on from the route" (seed: u64) {
  var rng = random.new(seed)
  played = samples.random_level(edit rng)
  touches = samples.random_touches(edit rng, played)
  original = level_file.encode(played)
  for cut in 0..30 {
    // The cut may fall between two touches on the same tick.
    earliest = touches.count(((tick, _)) => tick < cut)
    done = rng.between(earliest, touches.count(((tick, _)) => tick <= cut))
    rest = touches[done..].map(((tick, name)) => (tick - cut, name))
    end = cut + rng.below(15)
    expect remade(remade(original, touches[..done], cut), rest, end - cut)
      == remade(original, touches, end)
  }
}

test "no touches and no time change nothing" (seed: u64) {
  var rng = random.new(seed)
  original = level_file.encode(samples.random_level(edit rng))
  expect remade(original, [], 0) == original
}

test "the start is judged by the doors as the route leaves them" {
  original = level_file.encode(source.parse("""
    empty
    start 0,0,0 facing 0
    trigger plate 0,0,0 1,1,1
      open gate
      fire timer
    delay timer 10
      close gate
    door gate 90,-10,0 110,10,100
    """))
  touches: List<(Int, Text)> = [(5, "plate")]
  _ = remade(original, touches, each(5, 14))
  expect remade(original, touches, each(4, 15)) fails player.Blocked.door(_, "gate")
}
