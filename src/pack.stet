// Makes a practice level for each split, or none if any start is refused, and words the report.
import ./explain
import ./file_names
import ./level { Name, Opening }
import ./level_file { LevelFile }
import ./practice
import ./route { Route }
import ./splits { Split }

// A level is kept as just its opening, so that a pack doesn't hold a copy of the geometry for each.
pub data Entry { name: Name, opening: Opening, explanation: Text }

// There's a message for each split that was refused.
pub data Refused { messages: List<Text> }

pub fn make(original: LevelFile, taken: Route, wanted: [Split]) -> List<Entry> fails Refused {
  // Each level and explanation is what `practice.make` gave for that split alone.
  claim if succeeds {
    result.size == wanted.size
      and every at, entry in result { is_made_for(entry, wanted[at], original, taken) }
  }

  // A pack is only refused if one of its splits is.
  claim if fails {
    any split in wanted {
      practice.make(original, taken, split.tick, split.start, split.on_floor) fails
    }
  }

  var entries = List<Entry>(), messages = List<Text>()
  for at, split in wanted {
    invariant entries.size + messages.size == at
    invariant if messages.is_empty() {
      every done, entry in entries { is_made_for(entry, wanted[done], original, taken) }
    }

    made = practice.make(original, taken, split.tick, split.start, split.on_floor) catch e {
      messages.push("line {split.line}: {split.name} can't start at {split.start.position}: {e}")
      continue
    }

    explanation = explain.text(original.level, made)
    entries.push(Entry { name: split.name, opening: made.opening, explanation })
  }

  if not messages.is_empty() { fail Refused { messages } }
  entries
}

spec fn is_made_for(entry: Entry, split: Split, original: LevelFile, taken: Route) -> Bool {
  entry.name == split.name
    and any practice.make(level_used, route_used, tick, start, on_floor) returned made {
      identical(level_used, original)
        and identical(route_used, taken)
        and tick == split.tick
        and start == split.start
        and on_floor == split.on_floor
        and entry.opening == made.opening
        and any explain.text(_, explained) returned told {
          identical(explained, made) and told == entry.explanation
        }
    }
}

// Returns all that `pack` prints: the explanations, and then the old levels that it removed.
pub fn report(entries: [Entry], removed: [Name]) -> Text {
  claim any explanation(explained) returned text {
    explained == entries and result.starts_with(text)
  }

  if removed.is_empty() { return explanation(entries) }
  removals = removed.map(name => "Removed {file_names.of_level(name)}.\n")
  explanation(entries) + "\n" + removals.join("")
}

pub fn explanation(entries: [Entry]) -> Text {
  entries.map(entry => "== {entry.name} ==\n{entry.explanation}").join("\n")
}
