// Picks out the levels in a pack's folder that belong to no split.
import io
import ./level { Name }

// `listing` is the folder once the levels called `saved` are in it. The result keeps its order.
pub fn old_levels(listing: [io.Entry], saved: [Name]) -> List<Name> {
  levels = listing.filter_map(level_name)
  (listed, current) = (Set.of(levels), Set.of(saved))

  // A disk that ignores case may keep a file's spelling when it's replaced. So a level that was
  // saved, but isn't listed, is there in another case.
  respelled = Set.of(saved.filter(name => not listed.has(name)).map(name => name.lower_ascii()))
  levels.filter(name => not current.has(name) and not respelled.has(name.lower_ascii()))
}

fn level_name(entry: io.Entry) -> Name? {
  if entry.stat.kind is not :file { return none }
  Name.of(try entry.name.strip_suffix(".lvl"))
}
