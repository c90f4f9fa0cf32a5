// Makes a practice level for each split, or none if any start is refused.
import ./explain
import ./level { Name, Opening }
import ./level_file { LevelFile }
import ./practice
import ./route { Route }
import ./splits { Split }

// A level is kept as just its opening, so that a pack doesn't hold a copy of the geometry for each.
pub data Entry { name: Name, opening: Opening, explanation: Text }

// There's a message for each split that was refused.
pub data Refused { messages: List<Text> }

pub fn make(original: LevelFile, taken: Route, wanted: [Split]) -> List<Entry> fails Refused {
  var entries = List<Entry>(), messages = List<Text>()
  for split in wanted {
    made = practice.make(original, taken, split.tick, split.start, split.on_floor) catch e {
      messages.push("line {split.line}: {split.name} can't start at {split.start.position}: {e}")
      continue
    }

    explanation = explain.text(original.level, made)
    entries.push(Entry { name: split.name, opening: made.opening, explanation })
  }

  if not messages.is_empty() { fail Refused { messages } }
  entries
}

pub fn explanation(entries: [Entry]) -> Text {
  entries.map(entry => "== {entry.name} ==\n{entry.explanation}").join("\n")
}
