import random
import ./level_file
import ./practice
import ./samples

test "the touches that count are those that do something when the route is played" (seed: u64) {
  var rng = random.new(seed)
  played = samples.random_level(edit rng)
  taken = route.parse(samples.route_text(samples.random_touches(edit rng, played)), played.objects)
  file = level_file.encode(played)
  run = practice.make(level_file.decode(file), taken, taken.end(), samples.clear_start).run
  worked = taken.touches.filter(touch => not run.ineffective.any(((other, _)) => other == touch))
  for id, ticks in counted_ticks(played, taken) {
    expect ticks == worked.filter(touch => touch.object == id).map(touch => touch.tick)
  }
}
