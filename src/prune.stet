// Picks out the levels in a pack's folder that belong to no split, and says which of them may go.
import io
import ./file_names
import ./game
import ./level { Name }
import ./level_file { LevelFile }

// `listing` is the folder once the levels called `saved` are in it. The result keeps its order.
pub fn old_levels(listing: [io.Entry], saved: [Name]) -> List<Name> {
  // No level that was just saved is lost.
  claim every kept in saved { not result.has(kept) }

  // Each is an ordinary file, and isn't where a level was saved, even on a disk that ignores case.
  claim every name in result {
    has_level(listing, name) and every kept in saved { is_apart(name, kept, listing) }
  }

  // No other level is left out.
  claim every name: Name {
    if has_level(listing, name) and every kept in saved { is_apart(name, kept, listing) } {
      result.has(name)
    }
  }

  levels = listing.filter_map(level_name)
  prove every name: Name { levels.has(name) == has_level(listing, name) }
  (listed, current) = (Set.of(levels), Set.of(saved))

  // A disk that ignores case may keep a file's spelling when it's replaced. So a level that was
  // saved, but isn't listed, is there in another case.
  unlisted = saved.filter(name => not listed.has(name))
  prove every name in unlisted { saved.has(name) and not has_level(listing, name) }
  respelled = Set.of(unlisted.map(name => name.lower_ascii()))
  prove every name: Name {
    if respelled.has(name.lower_ascii()) {
      any kept in unlisted { kept.lower_ascii() == name.lower_ascii() }
    }
  }

  levels.filter(name => not current.has(name) and not respelled.has(name.lower_ascii()))
}

pub spec fn has_level(listing: [io.Entry], name: Name) -> Bool {
  any entry in listing { is_level(entry, name) }
}

spec fn is_level(entry: io.Entry, name: Name) -> Bool {
  entry.stat.kind is :file and entry.name.bytes == name.bytes + ".lvl".bytes
}

// Whether the listed level `name` is known to be another file than `kept`.
pub spec fn is_apart(name: Name, kept: Name, listing: [io.Entry]) -> Bool {
  name != kept and (name.lower_ascii() != kept.lower_ascii() or has_level(listing, kept))
}

fn level_name(entry: io.Entry) -> Name? {
  claim every name: Name { (result == name) == is_level(entry, name) }

  if entry.stat.kind is not :file { return none }
  file_names.level_name(entry.name)
}

// An old level may go only if this is true of it and the level that `pack` was given.
pub fn could_be_made_from(later: LevelFile, earlier: LevelFile) -> Bool {
  claim result == could_have_been_made_from(later, earlier)

  if later.bytes == earlier.bytes { return false }
  if later.level.tree.nodes != earlier.level.tree.nodes { return false }
  if later.level.objects != earlier.level.objects { return false }
  for id, status in earlier.level.opening.statuses {
    if status is :spent and later.level.opening.statuses[id] is not :spent { return false }
  }

  true
}

// Whether `later` has the same walls, objects and links, has used up all that `earlier` had, and
// isn't a copy of it, which could be the user's original.
pub spec fn could_have_been_made_from(later: LevelFile, earlier: LevelFile) -> Bool {
  later.level.tree.nodes == earlier.level.tree.nodes
    and later.level.objects == earlier.level.objects
    and game.stays_spent(earlier.level.opening.statuses, later.level.opening.statuses)
    and later.bytes != earlier.bytes
}
