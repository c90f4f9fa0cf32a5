// Reads a level's source, the text form that FORMAT.md describes.
import ./geometry { Area, Node, Plane, Tree }
import ./level {
  Action, Id, Kind, Level, Link, Name, Object, Opening, Pending, Positive, Sensor, Start, Status,
}
import ./lines { Line }

pub table Incomplete | message: Str {
  tree               | "the plane, solid and empty lines don't make exactly one tree"
  start              | "there's no start line"
}

pub Incomplete is Shown {
  fn text(self) -> Text { @message }
}

// What has been read so far.
type Draft {
  ids: Map<Text, Id>,
  nodes: List<Node> = [],
  objects: List<Object> = [],
  start: Start? = none,
  statuses: Map<Id, Status> = Map(),
  pending: List<Pending> = [],
}

const object_words: List<Text> = ["trigger", "switch", "pickup", "door", "counter", "delay"]

pub fn parse(text: Str) -> Level {
  all_lines = lines.of(text)
  var draft = Draft { ids: number_objects(all_lines) }
  for line in all_lines { draft.add(line) }

  tree = Tree.of(draft.nodes) else fail Incomplete.tree
  opening = Opening {
    start: draft.start else fail Incomplete.start,
    statuses: List.filled_by(draft.objects.size, id => draft.statuses.get(Id(id)) else Status.idle),
    pending: draft.pending.sorted_by(event => event.order()),
  }

  Level(tree, draft.objects, opening)
}

// This comes first so that a line can name an object that's further down.
fn number_objects(all_lines: [Line]) -> Map<Text, Id> {
  var ids = Map<Text, Id>()
  for line in all_lines {
    [word, name, ..] = line.words else continue
    if not object_words.has(word) { continue }
    if ids.has(name) { fail line.error("there's already an object called `{name}`") }
    ids[name] = Id.of(ids.size) else fail line.error("there are too many objects")
  }

  ids
}

fn Draft.add(edit self, line: Line) {
  match line.words {
    ["empty"] => @nodes.push(:empty)
    ["solid"] => @nodes.push(:solid)
    ["plane", normal, offset] => @nodes.push(:split(plane(line, normal, offset)))
    ["trigger", _, low, high, ..] =>
      @add_object(line, :trigger(@sensor(line, area(line, low, high))))
    ["switch", _, low, high, ..] => @add_object(line, :switch(@sensor(line, area(line, low, high))))
    ["pickup", _, low, high] => @add_object(line, :pickup(area(line, low, high)))
    ["door", _, low, high] => @add_object(line, :door(area(line, low, high)))
    ["counter", _, goal] => @add_object(line, :counter(positive(line, goal)))
    ["delay", _, ticks] => @add_object(line, :delay(positive(line, ticks)))
    ["start", position, "facing", degrees] => {
      if @start is not none { fail line.error("there's already a start") }
      @start = Start { position: line.point(position), facing: line.facing(degrees) }
    }
    ["state", name, word] => {
      id = @id(line, name)
      if @statuses.has(id) { fail line.error("`{name}` already has a state") }
      @statuses[id] = status(line, word)
    }
    ["pending", name, ticks] => {
      @pending.push(Pending { ticks_left: positive(line, ticks), delay: @id(line, name) })
    }
    [word, name] if Action.from_name(word) is some(action) => {
      link = Link { action, target: @id(line, name) }
      edit owner = @objects.last() else fail line.error("a link has to follow an object")
      owner.links.push(link)
    }
    else => fail line.error("this isn't one of the forms in FORMAT.md")
  }
}

fn Draft.add_object(edit self, line: Line, kind: Kind) {
  name = Name.of(line.words[1]) else fail line.error("a name is up to 255 letters, digits, _ and -")
  @objects.push(Object { name, kind })
}

fn Draft.id(self, line: Line, name: Str) -> Id {
  @ids.get(name) else fail line.error("there's no object called `{name}`")
}

fn Draft.sensor(self, line: Line, area: Area) -> Sensor {
  match line.words[4..] {
    [] => Sensor { area }
    ["once"] => Sensor { area, is_once: true }
    ["needs", name] => Sensor { area, needs: @id(line, name) }
    ["once", "needs", name] => Sensor { area, is_once: true, needs: @id(line, name) }
    else => fail line.error("only `once` and then `needs PICKUP` can follow the area")
  }
}

fn status(line: Line, word: Str) -> Status {
  match word {
    "on" | "open" => :on
    "spent" | "taken" => :spent
    _ if word.to_int() is not none => :counted(positive(line, word))
    else => fail line.error("a state is on, open, spent, taken or a count")
  }
}

fn plane(line: Line, normal: Str, offset: Str) -> Plane {
  parts = normal.split(',').map(word => i16(line.int(word, i16.min_value(), i16.max_value())))
  [a, b, c] = parts else fail line.error("a plane's direction is three numbers, as in 0,0,1")
  if a == 0 and b == 0 and c == 0 { fail line.error("a plane's direction can't be 0,0,0") }
  Plane { a, b, c, d: i32(line.int(offset, i32.min_value(), i32.max_value())) }
}

fn area(line: Line, low_word: Str, high_word: Str) -> Area {
  low = line.point(low_word)
  high = line.point(high_word)
  if not geometry.is_below(low, high) {
    fail line.error("{low} has to be below {high} on every axis")
  }

  Area { low, high }
}

fn positive(line: Line, word: Str) -> Positive { Positive(line.int(word, 1, u32.max_value())) }
