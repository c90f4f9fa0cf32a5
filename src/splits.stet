// Reads splits: when and where each level of a pack begins.
import ./file_names { max_level_name_size }
import ./game { Tick }
import ./geometry { Point }
import ./history
import ./level { Degrees, Level, Name, Start }
import ./lines { Line }
import ./route { Route, Touch }

// A name, and the options that `make` would be given.
pub data Split { name: Name, line: Size, tick: Tick, start: Start, on_floor: Bool }

pub data NoSplits {}

pub NoSplits is Shown {
  fn text(self) -> Text { "there are no splits" }
}

// For each object's name, the ticks of the touches that count.
type Timings = Map<Text, List<Tick>>

// Fails at the first line that has anything wrong with it.
pub fn parse(text: Str, played: Level, taken: Route) -> List<Split> {
  // Each line that says anything becomes one split, with that line's name, tick and start.
  claim if succeeds {
    written = lines.of(text)
    result.size == written.size and every at, split in result {
      has_name_and_start_of(written[at], split, played.opening.start.facing)
        and has_tick_of(written[at], split, played, taken)
    }
  }

  // Each level's file name, NAME.lvl, fits in the 255 bytes that disks allow.
  claim if succeeds {
    every split in result { split.name.size + ".lvl".size <= 255 }
  }

  // No two levels would go in the same file.
  claim if succeeds {
    every later, split in result {
      every earlier in result[..later] { earlier.name.lower_ascii() != split.name.lower_ascii() }
    }
  }

  var timings = Timings()
  for id, ticks in counted_ticks(played, taken) {
    invariant are_timings_of(timings, played, taken)

    timings[played.objects[id].name] = ticks
  }

  var found = List<Split>(), name_lines = Map<Text, Size>()
  written = lines.of(text)
  for at, line in written {
    invariant found.size == at and every done, split in found {
      has_name_and_start_of(written[done], split, played.opening.start.facing)
        and has_tick_of(written[done], split, played, taken)
    }

    invariant every split in found { name_lines.has(split.name.lower_ascii()) }

    split = read_split(line, timings, played.opening.start.facing)
    key = split.name.lower_ascii()
    if name_lines.get(key) is some(earlier) {
      fail line.error("the name `{split.name}` is already used on line {earlier}, ignoring case")
    }

    name_lines[key] = line.number
    found.push(split)
  }

  if found.is_empty() { fail NoSplits {} }
  found
}

spec fn has_name_and_start_of(line: Line, split: Split, usual_facing: Degrees) -> Bool {
  at = if line.words is [_, "tick" | "after", ..] { 3 } else { 4 }
  line.words.size > at
    and split.name == line.words[0]
    and split.line == line.number
    and Point.read(line.words[at]) == split.start.position
    and match line.words[at + 1..] {
      [] => not split.on_floor and split.start.facing == usual_facing
      ["floor"] => split.on_floor and split.start.facing == usual_facing
      ["facing", degrees] => not split.on_floor and parsed_int(degrees) == split.start.facing
      ["floor", "facing", degrees] => split.on_floor and parsed_int(degrees) == split.start.facing
      else => false
    }
}

spec fn has_tick_of(line: Line, split: Split, played: Level, taken: Route) -> Bool {
  match line.words {
    [_, "tick", tick, ..] => parsed_int(tick) == split.tick
    [_, "after", touch, ..] => is_touched_on(split.tick, touch, played, taken)
    [_, lead, "before", touch, ..] => parsed_int(lead) is some(ticks)
      and ticks >= 1
      and is_touched_on(split.tick + ticks, touch, played, taken)
    else => false
  }
}

spec fn is_touched_on(tick: Int, word: Str, played: Level, taken: Route) -> Bool {
  (name, count) = word.cut(':')
  nth = if count is some(digits) { parsed_int(digits) else 0 } else { 1 }
  any id, object in played.objects {
    object.name == name
      and ticks_that_count(id, played, taken.touches).get(nth - 1) is some(found)
      and found == tick
  }
}

spec fn are_timings_of(timings: Timings, played: Level, taken: Route) -> Bool {
  every name, ticks in timings {
    any id, object in played.objects {
      object.name == name and ticks == ticks_that_count(id, played, taken.touches)
    }
  }
}

fn read_split(line: Line, timings: Timings, usual_facing: Degrees) -> Split {
  (tick, rest) = match line.words {
    [_, "tick", tick, _, ..] => (line.tick(tick), line.words[3..])
    [_, "after", touch, _, ..] => (read_touch(line, touch, timings), line.words[3..])
    [_, lead, "before", touch, _, ..] =>
      (read_before_touch(line, lead, touch, timings), line.words[4..])
    else => fail line.error(
      "expected a name, then `tick N`, `after OBJECT` or `N before OBJECT`, and then a point"
    )
  }

  if line.words[0].size > max_level_name_size or not level.is_name(line.words[0]) {
    fail line.error("a split's name is up to {max_level_name_size} letters, digits, _ and -")
  }

  name = Name(line.words[0])
  position = line.point(rest[0])
  on_floor = rest is [_, "floor", ..]
  facing = match rest[if on_floor { 2 } else { 1 }..] {
    [] => usual_facing
    ["facing", degrees] => line.facing(degrees)
    else => fail line.error("only `floor` and then `facing DEGREES` can follow the point")
  }

  Split { name, line: line.number, tick, start: Start { position, facing }, on_floor }
}

// Returns the tick of the touch that `OBJECT` or `OBJECT:N` names.
fn read_touch(line: Line, word: Str, timings: Timings) -> Tick {
  (name, count) = word.cut(':')
  ticks = timings.get(name) else fail line.error("the level has no object called `{name}`")
  nth = if count is some(digits) { line.int(digits, 1, u32.max_value()) } else { 1 }
  ticks.get(nth - 1) else fail line.error(
    "there's no touch {nth} of `{name}`: the route has {ticks.size} that did something"
  )
}

fn read_before_touch(line: Line, lead_word: Str, word: Str, timings: Timings) -> Tick {
  lead = line.int(lead_word, 1, u32.max_value())
  touched = read_touch(line, word, timings)
  Tick.of(touched - lead) else fail line.error(
    "`{word}` is touched on tick {touched}, so {lead} before it is before tick 0"
  )
}

// Returns the ticks of each object's touches, apart from those that did nothing.
//
// No signal reaches a trigger, a switch or a pickup, so this needn't play the game. That could take
// minutes with a looping delay and a late touch, even if every split is early.
fn counted_ticks(played: Level, taken: Route) -> List<List<Tick>> {
  require every touch in taken.touches { played.objects[touch.object].kind.is_touchable() }
  claim result.size == played.objects.size
  claim every id, ticks in result { ticks == ticks_that_count(id, played, taken.touches) }

  var is_spent = played.opening.statuses.map(status => status is :spent)
  var ticks = List.filled(played.objects.size, List<Tick>())
  for at, touch in taken.touches {
    invariant every id, so_far in ticks {
      so_far == ticks_that_count(id, played, taken.touches[..at])
    }

    invariant every id, object in played.objects {
      is_spent[id]
        == (played.opening.statuses[id] is :spent
          or (history.is_once(object) and ticks[id].size > 0))
    }

    invariant every id, object in played.objects {
      if object.kind is :pickup(_) {
        is_spent[id]
          == (played.opening.statuses[id] is :spent
            or any earlier in taken.touches[..at] { earlier.object == id })
      }
    }

    kind = played.objects[touch.object].kind
    if is_spent[touch.object] or (kind.needs() is some(pickup) and not is_spent[pickup]) {
      continue
    }

    is_spent[touch.object] = kind.is_one_time()
    ticks[touch.object].push(touch.tick)
  }

  ticks
}

// The ticks on which the object was touched while it wasn't spent, with any pickup that it needs.
spec fn ticks_that_count(id: Int, played: Level, touches: [Touch]) -> [Tick] {
  last = touches.last() else return []
  earlier = touches[..touches.size - 1]
  before = ticks_that_count(id, played, earlier)
  is_spent = played.opening.statuses.get(id) == :spent
    or (before.size > 0 and played.objects.get(id) is some(object) and history.is_once(object))
  counts = last.object == id and not is_spent and history.has_needs_of(id, played, earlier)
  if counts { before + [last.tick] } else { before }
}
