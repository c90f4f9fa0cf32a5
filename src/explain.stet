// Tells the user how a practice level differs from its original, and why.
import unicode
import ./game { Cause }
import ./level { Kind, Level, Object, Status }
import ./practice { Practice }

pub fn text(original: Level, made: Practice) -> Text {
  var out = "The practice level begins at tick {made.run.game.now} of the route.\n\n"
  rows = start_rows(original, made) + status_rows(original, made) + event_rows(original, made)
  out.add(if rows.is_empty() { "Nothing had to change.\n" } else { unicode.format_table(rows, []) })

  notes = route_notes(original, made) + start_notes(original, made)
  if not notes.is_empty() { out.add("\n") }
  for note in notes { out.add("Note: {note}.\n") }
  out
}

// ## Changes
// A row says what changed, how, and why.

type Row = List<Text>

fn start_rows(original: Level, made: Practice) -> List<Row> {
  (was, now) = (original.opening.start, made.opening.start)
  var rows = List<Row>()
  if was.position != now.position {
    why = if now.position == made.asked { "as you asked" } else { "dropped from {made.asked}" }
    rows.push(["start", "{was.position} -> {now.position}", why])
  }

  if was.facing != now.facing {
    rows.push(["facing", "{was.facing} -> {now.facing}", "as you asked"])
  }

  rows
}

fn status_rows(original: Level, made: Practice) -> List<Row> {
  var rows = List<Row>()
  for id, object in original.objects {
    (was, now) = (original.opening.statuses[id], made.opening.statuses[id])
    if was == now { continue }
    cause = made.run.game.causes[id] else panic("a status only changes with a cause")
    change = "{describe(object.kind, was)} -> {describe(object.kind, now)}"
    rows.push([title(object), change, because(cause, original.objects)])
  }

  rows
}

fn event_rows(original: Level, made: Practice) -> List<Row> {
  elapsed = made.run.game.now
  var rows = List<Row>()
  for event in original.opening.pending {
    name = title(original.objects[event.delay])
    was = ticks_left(event.ticks_left)
    if event.ticks_left <= elapsed {
      rows.push([name, "{was} -> gone", "went off on tick {event.ticks_left}"])
    } else if elapsed > 0 {
      rows.push([name, "{was} -> {event.ticks_left - elapsed}", "was already running"])
    }
  }

  for event in made.opening.pending {
    cause = made.run.game.cause_of(event) else continue  // It was listed above.
    name = title(original.objects[event.delay])
    rows.push([name, "started, {ticks_left(event.ticks_left)}", because(cause, original.objects)])
  }

  rows
}

fn title(object: Object) -> Text { "{object.kind.word()} {object.name}" }

fn ticks_left(ticks: Int) -> Text { "{ticks} {if ticks == 1 { "tick" } else { "ticks" }} left" }

fn describe(kind: Kind, status: Status) -> Text {
  match (kind, status) {
    (:counter(goal), :idle) => "0 of {goal}"
    (:counter(goal), :counted(count)) => "{count} of {goal}"
    (:counter(goal), :spent) => "{goal} of {goal}, spent"
    (:door(_), :idle) => "closed"
    (:door(_), :on) => "open"
    (:pickup(_), :idle) => "in place"
    (:pickup(_), :spent) => "taken"
    (:switch(_), :idle) => "off"
    (_, :idle) => "ready"
    else => if status is :on { "on" } else { "spent" }
  }
}

fn because(cause: Cause, objects: [Object]) -> Text {
  who = if cause.sender is some(id) { "by {objects[id].name}" } else { "touched" }
  origin = if cause.line is some(line) {
    "route line {line}"
  } else {
    "an event that the level had"
  }

  "{who} on tick {cause.tick} ({origin})"
}

// ## Notes
// These are about things that may not be what the user meant.

fn route_notes(original: Level, made: Practice) -> List<Text> {
  var notes = List<Text>()
  for (touch, why) in made.run.ineffective {
    name = original.objects[touch.object].name
    notes.push(match why {
      :already_spent => "route line {touch.line} did nothing, since {name} was already spent"
      :lacks(pickup) =>
        "route line {touch.line} did nothing, since {name} needs {original.objects[pickup].name}"
    })
  }

  if made.run.left_out > 0 {
    notes.push(
      "left out {made.run.left_out.with_noun("touch", "touches")} after tick {made.run.game.now}"
    )
  }

  notes
}

fn start_notes(original: Level, made: Practice) -> List<Text> {
  var notes = List<Text>()
  for id, object in original.objects {
    if made.opening.statuses[id] is :spent { continue }
    (area, risk) = match object.kind {
      :trigger(sensor) => (sensor.area, "isn't spent")
      :pickup(area) => (area, "hasn't been taken")
      :door(area) => (area, "is open for now")
      :switch(_) | :counter(_) | :delay(_) => continue
    }

    if area.overlaps(made.player_box) {
      notes.push("the player starts in {title(object)}, which {risk}")
    }
  }

  notes
}
