import random
import ./samples { clear_start, level_with }

const box = "0,0,0 1,1,1"

fn Game.pending(self) -> List<(Int, Int)> {
  @snapshot(clear_start).pending.map(event => event.order())
}

test "an event goes off on its exact tick" {
  played = level_with("switch s {box}\n fire t\ndelay t 10\n open d\ndoor d {box}")
  var game = Game(played)
  game.wait_until(5)
  expect game.touch(0, 1) is none
  game.wait_until(14)
  expect game.statuses == [:on, :idle, :idle] and game.pending() == [(1, 1)]
  game.wait_until(15)
  expect game.statuses == [:on, :idle, :on] and game.pending() == []
  expect game.causes[2] == Cause { tick: 15, sender: 1, line: 1 }
}

test "a delay has an event for each tick on which it was signaled" {
  played = level_with("trigger s {box}\n fire t\n fire t\ndelay t 10")
  var game = Game(played)
  _ = game.touch(0, 1)
  game.wait_until(3)
  _ = game.touch(0, 2)
  expect game.pending() == [(7, 1), (10, 1)]
}

test "a one-time trigger fires once, and only with what it needs" {
  played = level_with("trigger t {box} once needs k\n fire c\npickup k {box}\ncounter c 2")
  var game = Game(played)
  expect game.touch(0, 1) == :lacks(1)
  expect game.touch(1, 2) is none and game.touch(0, 3) is none
  expect game.touch(0, 4) == :already_spent
  expect game.statuses == [:spent, :spent, :counted(1)]
}

test "a counter fires after its sender has finished, and a loop of counters ends" {
  played =
    level_with("trigger t {box}\n fire c\n close d\ncounter c 1\n fire c\n open d\ndoor d {box}")
  var game = Game(played)
  _ = game.touch(0, 1)
  expect game.statuses == [:idle, :spent, :on]
}

test "counters fire in the order that they were filled, and not in the level's order" {
  counters = "counter a 1\n open d\ncounter b 1\n close d\ndoor d {box}"
  (first, second, door) = each(("a", "b", Status.idle), ("b", "a", Status.on))
  played = level_with("trigger t {box}\n fire {first}\n fire {second}\n{counters}")
  var game = Game(played)
  _ = game.touch(0, 1)
  expect game.statuses == [:idle, :spent, :spent, door]
}

test "a counter that's filled by a counter fires after those that were already waiting" {
  counters = "counter a 1\n fire c\ncounter b 1\n close d\ncounter c 1\n open d\ndoor d {box}"
  played = level_with("trigger t {box}\n fire a\n fire b\n{counters}")
  var game = Game(played)
  _ = game.touch(0, 1)
  expect game.statuses == [:idle, :spent, :spent, :spent, :on]
}

test "delays that are due together go off in the level's order, each with its whole course" {
  delays = "delay a 5\n fire c\ndelay b 5\n close d\ncounter c 1\n open d\ndoor d {box}"
  played = level_with("trigger t {box}\n fire b\n fire a\n{delays}")
  var game = Game(played)
  _ = game.touch(0, 1)
  game.wait_until(5)
  expect game.statuses == [:idle, :idle, :idle, :spent, :idle]
  expect game.causes[4] == Cause { tick: 5, sender: 2, line: 1 }
}

test "the longest delay can start on the last tick" {
  played = level_with("trigger s {box}\n fire t\ndelay t 4294967295")
  var game = Game(played)
  game.wait_until(4294967295)
  _ = game.touch(0, 1)
  expect game.pending() == [(4294967295, 1)]
}

// ## A slow model
// It follows FORMAT.md one tick at a time. It has no clock, and counts each event down instead.

type Model { objects: [Object], statuses: List<Status>, countdowns: List<(Int, Int)> }

fn Model.step(edit self) {
  @countdowns = @countdowns.map(((left, delay)) => (left - 1, delay))
  for id in 0..@objects.size {
    if @countdowns.has((0, id)) { @fire([id]) }
  }

  @countdowns.retain(((left, _)) => left > 0)
}

fn Model.touch(edit self, id: Int) {
  if @statuses[id] == :spent { return }
  match @objects[id].kind {
    :trigger(sensor) | :switch(sensor) if sensor.needs is some(key) and @statuses[key] == :idle =>
      return
    :trigger(sensor) | :switch(sensor) if sensor.is_once => @statuses[id] = :spent
    :switch(_) => @statuses[id] = if @statuses[id] == :idle { :on } else { :idle }
    :pickup(_) => @statuses[id] = :spent
    else => {}
  }

  @fire([id])
}

// Fires these objects, and then the counters that they filled.
fn Model.fire(edit self, ids: [Int]) {
  var filled = List<Int>()
  for link in ids.flat_map(id => @objects[id].links) {
    id = Int(link.target)
    match (@objects[id].kind, @statuses[id]) {
      (:door(_), :idle) => if link.action != :close { @statuses[id] = :on }
      (:door(_), _) => if link.action != :open { @statuses[id] = :idle }
      (:delay(ticks), _) => @countdowns.push_unique((ticks, id))
      (:counter(_), :idle) => @statuses[id] = :counted(1)
      (:counter(_), :counted(count)) => @statuses[id] = :counted(count + 1)
      else => {}
    }

    if @objects[id].kind is :counter(goal) and @statuses[id] == :counted(goal) {
      @statuses[id] = :spent
      filled.push(id)
    }
  }

  if not filled.is_empty() { @fire(filled) }
}

fn expect_as_model(edit rng: random.Rng, played: Level) {
  var game = Game(played)
  var model = Model {
    objects: played.objects,
    statuses: played.opening.statuses,
    countdowns: played.opening.pending.map(event => (Int(event.ticks_left), Int(event.delay))),
  }

  for line in 0..40 {
    ticks = rng.below(4)
    game.wait_until(game.now + Tick(ticks))
    for _ in 0..ticks { model.step() }

    id = rng.below(played.objects.size)
    if played.objects[id].kind.is_touchable() {
      _ = game.touch(Id(id), line)
      model.touch(id)
    }

    expect game.statuses == model.statuses
    expect game.pending() == model.countdowns.sorted()
  }
}

test "the game agrees with the model" (seed: u64) {
  var rng = random.new(seed)
  played = samples.random_level(edit rng)
  expect_as_model(edit rng, played)
}

// A trigger starts a race between counters and delays, which may also set off one another. Each two
// of them share a door that one opens and the other closes, so the doors show who fired last.
fn random_race(edit rng: random.Rng) -> Level {
  racers = 4
  var text = "trigger t {box}\n"
  for _ in 0..racers { text.add("fire r{rng.below(racers)}\n") }
  for racer in 0..racers {
    text.add("{if rng.chance(0.7) { "counter" } else { "delay" }} r{racer} {rng.between(1, 2)}\n")
    text.add("fire r{rng.below(racers)}\n")
    for other in 0..racer { text.add("close d{other}-{racer}\n") }
    for other in racer + 1..racers { text.add("open d{racer}-{other}\n") }
    for other in 0..racer { text.add("door d{other}-{racer} {box}\n") }
  }

  level_with(text)
}

test "the game agrees with the model on who wins a race" (seed: u64) {
  var rng = random.new(seed)
  for _ in 0..5 {
    played = random_race(edit rng)
    expect_as_model(edit rng, played)
  }
}
