// Removes a pack's old levels from the disk. ../prune.stet decides which they are.
part of main

// Adds each level to `removed` as it goes, so the list is right even after a failure.
fn prune_pack(
  folder: Path,
  original: LevelFile,
  entries: [pack.Entry],
  inputs: [Path],
  edit removed: List<Name>,
) {
  found = io.list(folder) catch e { fail Failure.prune_failed(e.unquoted()) }
  for name in prune.old_levels(found, entries.map(entry => entry.name)) {
    path = level_in(folder, name)
    is_kept = is_in_use(inputs, path) catch e {
      fail Failure.prune_failed("{path}: can't tell if it's safe to remove: {e.unquoted()}")
    }

    if is_kept { continue }
    can_go = holds_level_from(path, original) catch e {
      if e.reason is :missing { continue }  // Another run has removed it.
      fail Failure.prune_failed(e.unquoted())
    }

    if not can_go { continue }

    // A durable removal can fail once the file is gone, which would leave it out of `removed`.
    io.remove(path, durable: false) catch e { fail Failure.prune_failed(e.unquoted()) }
    removed.push(name)
  }

  io.sync(folder) catch e { fail Failure.prune_failed(e.unquoted()) }
}

// Whether the file is a level that could have been made from `original`.
fn holds_level_from(path: Path, original: LevelFile) -> Bool {
  // Any other file may be huge, so it's only read in full if it begins as such a level would.
  fixed_bytes = original.fixed_bytes()
  if io.open(path).read_exact(0, fixed_bytes.size) != fixed_bytes { return false }

  file = io.read(path)
  found = level_file.decode(file) catch _ { return false }
  prune.could_be_made_from(found, original)
}
