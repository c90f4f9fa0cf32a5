// Reads splits: when and where each level of a pack begins.
import ./game { Tick }
import ./history
import ./level { Degrees, Level, Name, Start }
import ./lines { Line }
import ./route { Route, Touch }
import ./source

// A name, and the options that `make` would be given.
pub data Split { name: Name, line: Size, tick: Tick, start: Start, on_floor: Bool }

pub data NoSplits {}

pub NoSplits is Shown {
  fn text(self) -> Text { "there are no splits" }
}

// For each object's name, the ticks of the touches that count.
type Timings = Map<Text, List<Tick>>

// Fails at the first line that has anything wrong with it.
pub fn parse(text: Str, played: Level, taken: Route) -> List<Split> {
  var timings = Timings()
  for id, ticks in take counted_ticks(played, taken) { timings[played.objects[id].name] = ticks }

  var found = List<Split>(), name_lines = Map<Text, Size>()
  for line in lines.of(text) {
    split = read_split(line, timings, played.opening.start.facing)
    key = split.name.lower_ascii()
    if name_lines.get(key) is some(earlier) {
      fail line.error("the name `{split.name}` is already used on line {earlier}, ignoring case")
    }

    name_lines[key] = line.number
    found.push(split)
  }

  if found.is_empty() { fail NoSplits {} }
  found
}

fn read_split(line: Line, timings: Timings, usual_facing: Degrees) -> Split {
  (tick, rest) = match line.words {
    [_, "tick", tick, _, ..] => (Tick(line.int(tick, 0, u32.max_value())), line.words[3..])
    [_, "after", touch, _, ..] => (tick_of(line, touch, timings), line.words[3..])
    [_, lead, "before", touch, _, ..] => (tick_before(line, lead, touch, timings), line.words[4..])
    else => fail line.error(
      "expected a name, then `tick N`, `after OBJECT` or `N before OBJECT`, and then a point"
    )
  }

  name = Name.of(line.words[0]) else fail line.error("a name is up to 255 letters, digits, _ and -")
  position = source.point(line, rest[0])
  on_floor = rest is [_, "floor", ..]
  facing = match rest[if on_floor { 2 } else { 1 }..] {
    [] => usual_facing
    ["facing", degrees] => Degrees(line.int(degrees, 0, 359))
    else => fail line.error("only `floor` and then `facing DEGREES` can follow the point")
  }

  Split { name, line: line.number, tick, start: Start { position, facing }, on_floor }
}

// Reads `OBJECT` or `OBJECT:N`.
fn tick_of(line: Line, word: Str, timings: Timings) -> Tick {
  (name, count) = word.cut(':')
  ticks = timings.get(name) else fail line.error("the level has no object called `{name}`")
  nth = if count is some(digits) { line.int(digits, 1, u32.max_value()) } else { 1 }
  ticks.get(nth - 1) else fail line.error(
    "there's no touch {nth} of `{name}`: the route has {ticks.size} that did something"
  )
}

fn tick_before(line: Line, lead_word: Str, word: Str, timings: Timings) -> Tick {
  lead = line.int(lead_word, 1, u32.max_value())
  touched = tick_of(line, word, timings)
  Tick.of(touched - lead) else fail line.error(
    "`{word}` is touched on tick {touched}, so {lead} before it is before tick 0"
  )
}

// Returns the ticks of each object's touches, apart from those that did nothing.
//
// No signal reaches a trigger, a switch or a pickup, so this needn't play the game. That could take
// minutes with a looping delay and a late touch, even if every split is early.
fn counted_ticks(played: Level, taken: Route) -> List<List<Tick>> {
  claim result.size == played.objects.size
  claim every id, ticks in result { ticks == ticks_of(id, played, taken.touches) }

  var is_spent = played.opening.statuses.map(status => status is :spent)
  var ticks = List.filled(played.objects.size, List<Tick>())
  for touch in taken.touches {
    kind = played.objects[touch.object].kind
    if is_spent[touch.object] or (kind.needs() is some(pickup) and not is_spent[pickup]) {
      continue
    }

    is_spent[touch.object] = kind.is_one_time()
    ticks[touch.object].push(touch.tick)
  }

  ticks
}

spec fn ticks_of(id: Int, played: Level, touches: [Touch]) -> [Tick] {
  last = touches.last() else return []
  earlier = touches[..touches.size - 1]
  before = ticks_of(id, played, earlier)
  is_spent = played.opening.statuses.get(id) == :spent
    or (before.size > 0 and played.objects.get(id) is some(object) and history.is_once(object))
  counts = last.object == id and not is_spent and history.has_needs_of(id, played, earlier)
  if counts { before + [last.tick] } else { before }
}
