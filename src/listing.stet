// Writes a level as source text, which builds back to the same level.
import ./geometry { Area, Tree }
import ./level { Kind, Level, Object, Sensor, Status }

// Indenting further would make a deep tree's listing grow with the square of its size.
const max_indents = 20

pub fn of(whole: Level) -> Text {
  var out = ""
  add_tree(edit out, whole.tree)
  out.add("\n")
  for object in whole.objects { add_object(edit out, object, whole.objects) }

  start = whole.opening.start
  out.add("\nstart {start.position} facing {start.facing}\n")
  for id, object in whole.objects {
    word = state_word(object.kind, whole.opening.statuses[id]) else continue
    out.add("state {object.name} {word}\n")
  }

  for event in whole.opening.pending {
    out.add("pending {whole.objects[event.delay].name} {event.ticks_left}\n")
  }

  out
}

fn add_tree(edit out: Text, tree: Tree) {
  var depth = 0
  for node in tree.nodes {
    out.add("  ".repeat(min(depth, max_indents)))
    out.add(match node {
      :empty => "empty\n"
      :solid => "solid\n"
      :split(plane) => "plane {plane.a},{plane.b},{plane.c} {plane.d}\n"
    })

    depth += if node is :split(_) { 1 } else { -1 }
  }
}

fn add_object(edit out: Text, object: Object, objects: [Object]) {
  details = match object.kind {
    :trigger(sensor) | :switch(sensor) => sensor_text(sensor, objects)
    :pickup(area) | :door(area) => area_text(area)
    :counter(number) | :delay(number) => "{number}"
  }

  out.add("{object.kind.word()} {object.name} {details}\n")
  for link in object.links {
    out.add("  {link.action.name} {objects[link.target].name}\n")
  }
}

fn sensor_text(sensor: Sensor, objects: [Object]) -> Text {
  var text = area_text(sensor.area)
  if sensor.is_once { text.add(" once") }
  if sensor.needs is some(pickup) { text.add(" needs {objects[pickup].name}") }
  text
}

fn area_text(area: Area) -> Text { "{area.low} {area.high}" }

// Returns none for an idle object, which needs no state line.
fn state_word(kind: Kind, status: Status) -> Text? {
  match status {
    :idle => none
    :on => if kind is :door(_) { "open" } else { "on" }
    :counted(count) => "{count}"
    :spent => if kind is :pickup(_) { "taken" } else { "spent" }
  }
}
