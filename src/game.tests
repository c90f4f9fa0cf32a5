import random
import ./samples { clear_start }
import ./source

const box = "0,0,0 1,1,1"

fn level_with(objects: Str) -> Level { source.parse("empty\nstart 0,0,0 facing 0\n{objects}") }

fn Game.pending(self) -> List<(Int, Int)> {
  @snapshot(clear_start).pending.map(event => event.order())
}

test "an event goes off on its exact tick" {
  played = level_with("switch s {box}\n fire t\ndelay t 10\n open d\ndoor d {box}")
  var game = Game(played)
  game.wait_until(5)
  expect game.touch(0, 1) is none
  game.wait_until(14)
  expect game.statuses == [:on, :idle, :idle] and game.pending() == [(1, 1)]
  game.wait_until(15)
  expect game.statuses == [:on, :idle, :on] and game.pending() == []
  expect game.causes[2] == Cause { tick: 15, sender: 1, line: 1 }
}

test "a delay has an event for each tick on which it was signaled" {
  played = level_with("trigger s {box}\n fire t\n fire t\ndelay t 10")
  var game = Game(played)
  _ = game.touch(0, 1)
  game.wait_until(3)
  _ = game.touch(0, 2)
  expect game.pending() == [(7, 1), (10, 1)]
}

test "a one-time trigger fires once, and only with what it needs" {
  played = level_with("trigger t {box} once needs k\n fire c\npickup k {box}\ncounter c 2")
  var game = Game(played)
  expect game.touch(0, 1) == :lacks(1)
  expect game.touch(1, 2) is none and game.touch(0, 3) is none
  expect game.touch(0, 4) == :already_spent
  expect game.statuses == [:spent, :spent, :counted(1)]
}

test "a counter fires after its sender has finished, and a loop of counters ends" {
  played =
    level_with("trigger t {box}\n fire c\n close d\ncounter c 1\n fire c\n open d\ndoor d {box}")
  var game = Game(played)
  _ = game.touch(0, 1)
  expect game.statuses == [:idle, :spent, :on]
}

test "the longest delay can start on the last tick" {
  played = level_with("trigger s {box}\n fire t\ndelay t 4294967295")
  var game = Game(played)
  game.wait_until(4294967295)
  _ = game.touch(0, 1)
  expect game.pending() == [(4294967295, 1)]
}

// ## A slow model
// It follows FORMAT.md one tick at a time. It has no clock, and counts each event down instead.

type Model { objects: [Object], statuses: List<Status>, countdowns: List<(Int, Int)> }

fn Model.step(edit self) {
  @countdowns = @countdowns.map(((left, delay)) => (left - 1, delay))
  for id in 0..@objects.size {
    if @countdowns.has((0, id)) { @fire([id]) }
  }

  @countdowns.retain(((left, _)) => left > 0)
}

fn Model.touch(edit self, id: Int) {
  if @statuses[id] == :spent { return }
  match @objects[id].kind {
    :trigger(sensor) | :switch(sensor) if sensor.needs is some(key) and @statuses[key] == :idle =>
      return
    :trigger(sensor) | :switch(sensor) if sensor.is_once => @statuses[id] = :spent
    :switch(_) => @statuses[id] = if @statuses[id] == :idle { :on } else { :idle }
    :pickup(_) => @statuses[id] = :spent
    else => {}
  }

  @fire([id])
}

// Fires these objects, and then the counters that they filled.
fn Model.fire(edit self, ids: [Int]) {
  var filled = List<Int>()
  for link in ids.flat_map(id => @objects[id].links) {
    id = Int(link.target)
    match (@objects[id].kind, @statuses[id]) {
      (:door(_), :idle) => if link.action != :close { @statuses[id] = :on }
      (:door(_), _) => if link.action != :open { @statuses[id] = :idle }
      (:delay(ticks), _) => @countdowns.push_unique((ticks, id))
      (:counter(_), :idle) => @statuses[id] = :counted(1)
      (:counter(_), :counted(count)) => @statuses[id] = :counted(count + 1)
      else => {}
    }

    if @objects[id].kind is :counter(goal) and @statuses[id] == :counted(goal) {
      @statuses[id] = :spent
      filled.push(id)
    }
  }

  if not filled.is_empty() { @fire(filled) }
}

test "the game agrees with the model" (seed: u64) {
  var rng = random.new(seed)
  played = samples.random_level(edit rng)
  var game = Game(played)
  var model = Model {
    objects: played.objects,
    statuses: played.opening.statuses,
    countdowns: played.opening.pending.map(event => (Int(event.ticks_left), Int(event.delay))),
  }

  for line in 0..40 {
    ticks = rng.below(4)
    game.wait_until(game.now + Tick(ticks))
    for _ in 0..ticks { model.step() }

    id = rng.below(played.objects.size)
    if played.objects[id].kind.is_touchable() {
      _ = game.touch(Id(id), line)
      model.touch(id)
    }

    expect game.statuses == model.statuses
    expect game.pending() == model.countdowns.sorted()
  }
}
