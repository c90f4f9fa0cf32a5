// Reads and writes the binary level file that FORMAT.md describes.
import crc
import cursor { Cursor }
import ./geometry { Area, Node, Plane, Point, Tree }
import ./level {
  Action, Degrees, Kind, Level, Link, Name, Object, Opening, Pending, Positive, Sensor, Start,
  Status,
}

const magic = "PLV1"
const once_flag: u8 = 1
const needs_flag: u8 = 2

pub type Unreadable = not_a_level | wrong_checksum | malformed(part: Text) | invalid(level.Invalid)

pub Unreadable is Shown {
  fn text(self) -> Text {
    match self {
      :not_a_level => "it isn't a level file"
      :wrong_checksum => "it's damaged or cut short: the checksum is wrong"
      :malformed(part) => "it has a malformed {part}"
      :invalid(invalid) => "{invalid}"
    }
  }
}

// A section has 4 GiB or more, so its size can't be written.
pub data TooLarge {}

// A level, and the file that it was read from.
pub type LevelFile { pub readonly level: Level, pub readonly bytes: List<u8>, opening_at: Size }
  claim @opening_at <= @bytes.size and has_geometry(@bytes[..@opening_at])

// Returns all that comes before the opening, which is the same in a practice level.
pub fn LevelFile.fixed_bytes(self) -> [u8] { @bytes[..@opening_at] }

// Where FORMAT.md says that a file's geometry ends. It begins at byte 8.
pub spec fn geometry_end(file: [u8]) -> Int { 8 + Int(file.le32(4) else 0) }

pub spec fn has_geometry(file: [u8]) -> Bool { geometry_end(file) <= file.size }

pub spec fn same_geometry(a: [u8], b: [u8]) -> Bool {
  has_geometry(a) and has_geometry(b) and a[8..geometry_end(a)] == b[8..geometry_end(b)]
}

pub fn decode(take file: List<u8>) -> LevelFile fails Unreadable {
  claim if succeeds { result.bytes == file }

  if not file.starts_with(magic) { fail :not_a_level }
  body = file[..file.size - 4]
  if file.le32(body.size) != crc.crc32(0, body) { fail :wrong_checksum }

  (decoded, opening_at) = decode_body(body) catch e {
    match e {
      cursor.Error(_) => fail Unreadable.malformed("section, which ends too soon")
      level.Invalid(invalid) => fail Unreadable.invalid(invalid)
      Unreadable(unreadable) => fail unreadable
    }
  }

  LevelFile { level: decoded, bytes: file, opening_at }
}

pub fn encode(whole: Level) -> List<u8> fails TooLarge {
  var nodes = List<u8>(), objects = List<u8>()
  for node in whole.tree.nodes { put_node(edit nodes, node) }
  for object in whole.objects { put_object(edit objects, object) }

  var fixed_bytes = copy magic.bytes
  put_section(edit fixed_bytes, nodes)
  put_section(edit fixed_bytes, objects)
  finish(fixed_bytes, whole.opening)
}

// Returns the file with another opening. All that comes before it is copied, and not encoded anew.
pub fn LevelFile.with_opening(self, opening: Opening) -> List<u8> {
  claim is_file_of(result, @fixed_bytes(), opening)

  finish(@fixed_bytes(), opening)
}

// ## The bytes of an opening
// `finish` claims to write these, and `read_opening` to get the same opening back from them.

// Whether the file is these bytes, this opening, and then four more bytes for the checksum.
pub spec fn is_file_of(file: [u8], fixed_bytes: [u8], opening: Opening) -> Bool {
  file.size >= 4 and file[..file.size - 4] == fixed_bytes + opening_bytes(opening)
}

spec fn opening_bytes(opening: Opening) -> List<u8> {
  start_bytes(opening.start)
    + opening.statuses.flat_map(status_bytes)
    + opening.pending.flat_map(pending_bytes)
}

spec fn start_bytes(start: Start) -> List<u8> {
  point_bytes(start.position) + [u8.wrap(start.facing), u8.wrap(start.facing >> 8)]
}

spec fn point_bytes(point: Point) -> List<u8> {
  u32_bytes(u32.wrap(point.x)) + u32_bytes(u32.wrap(point.y)) + u32_bytes(u32.wrap(point.z))
}

spec fn status_bytes(status: Status) -> List<u8> {
  match status {
    :idle => [0]
    :on => [1]
    :counted(count) => [2] + u32_bytes(count)
    :spent => [3]
  }
}

spec fn pending_bytes(event: Pending) -> List<u8> {
  u32_bytes(event.ticks_left) + u32_bytes(event.delay)
}

spec fn u32_bytes(n: u32) -> List<u8> {
  [u8.wrap(n), u8.wrap(n >> 8), u8.wrap(n >> 16), u8.wrap(n >> 24)]
}

// ## Reading

// Returns the level, and where its opening begins.
fn decode_body(body: [u8]) -> (Level, Size) {
  claim if succeeds { result.1 <= body.size and has_geometry(body[..result.1]) }

  var input = cursor.new(body)
  _ = input.bytes(magic.size)
  tree = read_tree(input.bytes(input.le32()))
  objects = read_objects(input.bytes(input.le32()))
  opening_at = input.position()
  opening = read_opening(input.rest, objects.size)
  (Level(tree, objects, opening), opening_at)
}

fn read_tree(section: [u8]) -> Tree {
  var input = cursor.new(section), nodes = List<Node>()
  while not input.is_at_end() {
    nodes.push(match input.u8() {
      0 => :empty
      1 => :solid
      2 => :split(read_plane(edit input))
      else => fail Unreadable.malformed("tree")
    })
  }

  Tree.of(nodes) else fail Unreadable.malformed("tree")
}

fn read_plane(edit input: Cursor) -> Plane {
  a = i16.wrap(input.le16())
  b = i16.wrap(input.le16())
  c = i16.wrap(input.le16())
  if a == 0 and b == 0 and c == 0 { fail Unreadable.malformed("plane") }
  Plane { a, b, c, d: i32.wrap(input.le32()) }
}

fn read_objects(section: [u8]) -> List<Object> {
  var input = cursor.new(section), objects = List<Object>()
  while not input.is_at_end() {
    text = input.bytes(input.u8()).utf8() else fail Unreadable.malformed("name")
    name = Name.of(text) else fail Unreadable.malformed("name")
    kind = read_kind(edit input)
    var links = List<Link>()
    for _ in 0..input.le32() {
      action = Action.all.get(input.u8()) else fail Unreadable.malformed("link")
      links.push(Link { action, target: input.le32() })
    }

    objects.push(Object { name, kind, links })
  }

  objects
}

fn read_kind(edit input: Cursor) -> Kind {
  match input.u8() {
    0 => :trigger(read_sensor(edit input))
    1 => :switch(read_sensor(edit input))
    2 => :pickup(read_area(edit input))
    3 => :door(read_area(edit input))
    4 => :counter(Positive.of(input.le32()) else fail Unreadable.malformed("counter"))
    5 => :delay(Positive.of(input.le32()) else fail Unreadable.malformed("delay"))
    else => fail Unreadable.malformed("object")
  }
}

fn read_sensor(edit input: Cursor) -> Sensor {
  area = read_area(edit input)
  flags = input.u8()
  if flags > (once_flag | needs_flag) { fail Unreadable.malformed("sensor") }
  needs = if (flags & needs_flag) != 0 { some(input.le32()) } else { none }
  Sensor { area, is_once: (flags & once_flag) != 0, needs }
}

fn read_area(edit input: Cursor) -> Area {
  low = read_point(edit input)
  high = read_point(edit input)
  if not geometry.is_below(low, high) { fail Unreadable.malformed("area") }
  Area { low, high }
}

fn read_point(edit input: Cursor) -> Point {
  claim every point: Point {
    if (old input.rest).starts_with(point_bytes(point)) {
      succeeds and result == point and old input.rest == point_bytes(point) + input.rest
    }
  }

  x = i32.wrap(input.le32())
  y = i32.wrap(input.le32())
  Point { x, y, z: i32.wrap(input.le32()) }
}

fn read_opening(section: [u8], object_count: Size) -> Opening {
  claim every opening: Opening {
    if section == opening_bytes(opening) and object_count == opening.statuses.size {
      succeeds and result == opening
    }
  }

  var input = cursor.new(section)
  start = read_start(edit input)
  statuses = read_statuses(edit input, object_count)
  Opening { start, statuses, pending: read_all_pending(input.rest) }
}

fn read_start(edit input: Cursor) -> Start {
  claim every start: Start {
    if (old input.rest).starts_with(start_bytes(start)) {
      succeeds and result == start and old input.rest == start_bytes(start) + input.rest
    }
  }

  position = read_point(edit input)
  Start { position, facing: Degrees.of(input.le16()) else fail Unreadable.malformed("start") }
}

fn read_statuses(edit input: Cursor, count: Size) -> List<Status> {
  claim every statuses: List<Status> {
    if count == statuses.size and (old input.rest).starts_with(statuses.flat_map(status_bytes)) {
      succeeds
        and result == statuses
        and old input.rest == statuses.flat_map(status_bytes) + input.rest
    }
  }

  var found = List<Status>()
  for i in 0..count {
    invariant every statuses: List<Status> {
      if count == statuses.size and (old input.rest).starts_with(statuses.flat_map(status_bytes)) {
        found == statuses[..i]
          and old input.rest == statuses[..i].flat_map(status_bytes) + input.rest
      }
    }

    found.push(read_status(edit input))
  }

  found
}

fn read_all_pending(bytes: [u8]) -> List<Pending> {
  claim every pending: List<Pending> {
    if bytes == pending.flat_map(pending_bytes) { succeeds and result == pending }
  }

  var input = cursor.new(bytes), found = List<Pending>()
  while not input.is_at_end() {
    invariant every pending: List<Pending> {
      if bytes == pending.flat_map(pending_bytes) {
        pending.starts_with(found) and input.rest == pending[found.size..].flat_map(pending_bytes)
      }
    }

    found.push(read_pending(edit input))
  }

  found
}

fn read_pending(edit input: Cursor) -> Pending {
  claim every event: Pending {
    if (old input.rest).starts_with(pending_bytes(event)) {
      succeeds and result == event and old input.rest == pending_bytes(event) + input.rest
    }
  }

  ticks_left = Positive.of(input.le32()) else fail Unreadable.malformed("pending event")
  Pending { ticks_left, delay: input.le32() }
}

fn read_status(edit input: Cursor) -> Status {
  claim every status: Status {
    if (old input.rest).starts_with(status_bytes(status)) {
      succeeds and result == status and old input.rest == status_bytes(status) + input.rest
    }
  }

  match input.u8() {
    0 => :idle
    1 => :on
    2 => :counted(Positive.of(input.le32()) else fail Unreadable.malformed("status"))
    3 => :spent
    else => fail Unreadable.malformed("status")
  }
}

// ## Writing

fn finish(fixed_bytes: [u8], opening: Opening) -> List<u8> {
  claim is_file_of(result, fixed_bytes, opening)

  var out = copy fixed_bytes
  put_opening(edit out, opening)
  out.put_le32(crc.crc32(0, out))
  out
}

fn put_opening(edit out: List<u8>, opening: Opening) {
  claim out == old out + opening_bytes(opening)

  put_point(edit out, opening.start.position)
  out.put_le16(opening.start.facing)
  put_statuses(edit out, opening.statuses)
  put_all_pending(edit out, opening.pending)
}

fn put_statuses(edit out: List<u8>, statuses: [Status]) {
  claim out == old out + statuses.flat_map(status_bytes)

  for status in statuses { put_status(edit out, status) }
}

fn put_all_pending(edit out: List<u8>, pending: [Pending]) {
  claim out == old out + pending.flat_map(pending_bytes)

  for event in pending {
    out.put_le32(event.ticks_left)
    out.put_le32(event.delay)
  }
}

fn put_section(edit out: List<u8>, section: [u8]) {
  out.put_le32(u32.of(section.size) else fail TooLarge {})
  out.extend(section)
}

fn put_node(edit out: List<u8>, node: Node) {
  match node {
    :empty => out.push(0)
    :solid => out.push(1)
    :split(plane) => {
      out.push(2)
      for part in [plane.a, plane.b, plane.c] { out.put_le16(u16.wrap(part)) }
      out.put_le32(u32.wrap(plane.d))
    }
  }
}

fn put_object(edit out: List<u8>, object: Object) {
  out.push(u8(object.name.size))
  out.extend(object.name)
  match object.kind {
    :trigger(sensor) => {
      out.push(0)
      put_sensor(edit out, sensor)
    }
    :switch(sensor) => {
      out.push(1)
      put_sensor(edit out, sensor)
    }
    :pickup(area) => {
      out.push(2)
      put_area(edit out, area)
    }
    :door(area) => {
      out.push(3)
      put_area(edit out, area)
    }
    :counter(goal) => {
      out.push(4)
      out.put_le32(goal)
    }
    :delay(ticks) => {
      out.push(5)
      out.put_le32(ticks)
    }
  }

  out.put_le32(u32.of(object.links.size) else fail TooLarge {})
  for link in object.links {
    out.push(u8(Int(link.action)))
    out.put_le32(link.target)
  }
}

fn put_sensor(edit out: List<u8>, sensor: Sensor) {
  put_area(edit out, sensor.area)
  var flags: u8 = 0
  if sensor.is_once { flags |= once_flag }
  if sensor.needs is not none { flags |= needs_flag }
  out.push(flags)
  if sensor.needs is some(pickup) { out.put_le32(pickup) }
}

fn put_area(edit out: List<u8>, area: Area) {
  put_point(edit out, area.low)
  put_point(edit out, area.high)
}

fn put_point(edit out: List<u8>, point: Point) {
  claim out == old out + point_bytes(point)

  out.put_le32(u32.wrap(point.x))
  out.put_le32(u32.wrap(point.y))
  out.put_le32(u32.wrap(point.z))
}

fn put_status(edit out: List<u8>, status: Status) {
  claim out == old out + status_bytes(status)

  match status {
    :idle => out.push(0)
    :on => out.push(1)
    :counted(count) => {
      out.push(2)
      out.put_le32(count)
    }
    :spent => out.push(3)
  }
}
