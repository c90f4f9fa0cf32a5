// Picks out the levels in a pack's folder that belong to no split, and says which of them may go.
import io
import ./file_names
import ./game
import ./level { Level, Name }

// `listing` is the folder once the levels called `saved` are in it. The result keeps its order.
pub fn old_levels(listing: [io.Entry], saved: [Name]) -> List<Name> {
  // No level that was just saved is lost.
  claim every kept in saved { not result.has(kept) }

  // Each is an ordinary file, and isn't where a level was saved, even on a disk that ignores case.
  claim every name in result {
    has_level(listing, name) and every kept in saved { is_apart(name, kept, listing) }
  }

  // No other level is left out.
  claim every name: Name {
    if has_level(listing, name) and every kept in saved { is_apart(name, kept, listing) } {
      result.has(name)
    }
  }

  levels = listing.filter_map(level_name)
  prove every name: Name { levels.has(name) == has_level(listing, name) }
  (listed, current) = (Set.of(levels), Set.of(saved))

  // A disk that ignores case may keep a file's spelling when it's replaced. So a level that was
  // saved, but isn't listed, is there in another case.
  unlisted = saved.filter(name => not listed.has(name))
  prove every name in unlisted { saved.has(name) and not has_level(listing, name) }
  respelled = Set.of(unlisted.map(name => name.lower_ascii()))
  prove every name: Name {
    if respelled.has(name.lower_ascii()) {
      any kept in unlisted { kept.lower_ascii() == name.lower_ascii() }
    }
  }

  levels.filter(name => not current.has(name) and not respelled.has(name.lower_ascii()))
}

pub spec fn has_level(listing: [io.Entry], name: Name) -> Bool {
  any entry in listing { is_level(entry, name) }
}

spec fn is_level(entry: io.Entry, name: Name) -> Bool {
  entry.stat.kind is :file and entry.name.bytes == name.bytes + ".lvl".bytes
}

// Whether the listed level `name` is known to be another file than `kept`.
pub spec fn is_apart(name: Name, kept: Name, listing: [io.Entry]) -> Bool {
  name != kept and (name.lower_ascii() != kept.lower_ascii() or has_level(listing, kept))
}

fn level_name(entry: io.Entry) -> Name? {
  claim every name: Name { (result == name) == is_level(entry, name) }

  if entry.stat.kind is not :file { return none }
  file_names.level_name(entry.name)
}

pub fn could_be_made_from(later: Level, earlier: Level) -> Bool {
  claim result == could_follow(later, earlier)

  if later.tree.nodes != earlier.tree.nodes or later.objects != earlier.objects { return false }
  for id, status in earlier.opening.statuses {
    if status is :spent and later.opening.statuses[id] is not :spent { return false }
  }

  true
}

// Whether `later` has the same walls, objects and links, and has used up all that `earlier` had.
pub spec fn could_follow(later: Level, earlier: Level) -> Bool {
  later.tree.nodes == earlier.tree.nodes
    and later.objects == earlier.objects
    and game.stays_spent(earlier.opening.statuses, later.opening.statuses)
}
