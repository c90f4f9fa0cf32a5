// The command `pack`: it saves a level for each split, and may then prune the old ones.
part of main

data PackInputs { level: Path, route: Path, splits: Path }

fn make_pack(inputs: PackInputs, folder: Path, should_prune: Bool) {
  // The pack is made from the level, the route and the splits that were read.
  claim before pack.make(original, taken, wanted) {
    is_level_in(inputs.level, original)
      and is_route_in(inputs.route, original.level.objects, taken)
      and any io.read_text(from, _) returned text {
        from == inputs.splits and splits.parse(text, original.level, taken) returned wanted
      }
  }

  // Nothing is written until every split has been accepted, or at all if the exit code is 1 or 2.
  claim before io.make_folders(_, _) { pack.make returned _ }
  claim if fails :bad_input(_) | :splits_refused(_) {
    io.save never called and io.make_folders never called and io.remove never called
  }

  // What's saved is one of the pack's levels, under its own name, and never goes over an input.
  claim before io.save(to, saved, _) {
    any pack.make(original, _, _) returned entries {
      any entry in entries {
        to == level_in(folder, entry.name) and saved == original.with_opening(entry.opening)
      }
    }
  }

  claim before io.save(to, _, _) { is_none_of(inputs, to) }

  // No level is saved until the names of all of them have been found not to be symbolic links.
  claim before io.save(_, _, _) {
    any pack.make returned entries {
      every entry in entries { is_no_link(level_in(folder, entry.name)) }
    }
  }

  // Nothing is removed until every level has been saved, and then only an old level of the
  // folder's.
  claim before io.list(_) {
    any pack.make returned entries { save_pack(folder, _, entries) returned _ }
  }

  claim before io.remove(gone, _) {
    any pack.make returned entries {
      any io.list(listed) returned found {
        listed == folder and any name: Name {
          gone == level_in(folder, name)
            and prune.has_level(found, name)
            and every entry in entries { prune.is_apart(name, entry.name, found) }
        }
      }
    }
  }

  // What's removed was read as a whole level that could have been made from the one that was given.
  claim before io.remove(gone, _) {
    any level_file.decode(given) returned original {
      was_read(inputs.level, given) and any level_file.decode(file) returned found {
        was_read(gone, file) and prune.could_have_been_made_from(found, original)
      }
    }
  }

  // An input is never lost, and nor is the explanation.
  claim before io.remove(gone, _) {
    is_none_of(inputs, gone) and io.is_same_file(standard_output(), gone) returned false
  }

  // Success means that every level was saved and explained.
  claim if succeeds {
    any pack.make returned entries { save_pack(folder, _, entries) returned _ }
  }

  claim if succeeds and not should_prune {
    any pack.make returned entries { io.printed() == pack.explanation(entries) }
  }

  claim if succeeds {
    any pack.make returned entries {
      any pack.report(reported, _) returned text { reported == entries and io.printed() == text }
    }
  }

  original = read_level(inputs.level)
  taken = read_route(inputs.route, original.level.objects)
  splits_text = read_text(inputs.splits)
  wanted = splits.parse(splits_text, original.level, taken) catch e {
    fail Failure.bad_input("{inputs.splits}: {e}")
  }

  spared = [inputs.level, inputs.route, inputs.splits]
  refuse_in_use(spared, folder)
  refuse_writing_in_place(folder)
  for at, split in wanted {
    invariant every done in wanted[..at] {
      is_no_link(level_in(folder, done.name)) and is_none_of(inputs, level_in(folder, done.name))
    }

    refuse_link(level_in(folder, split.name))
    refuse_in_use(spared, level_in(folder, split.name))
  }

  entries = pack.make(original, taken, wanted) catch e {
    fail Failure.splits_refused(e.messages.map(message => "{inputs.splits}: {message}"))
  }

  save_pack(folder, original, entries)
  var removed = List<Name>()
  if should_prune {
    prune_pack(folder, original, entries, spared, edit removed) catch failure {
      // What was saved and removed is still reported, if it can be.
      print(pack.report(entries, removed)) catch _ {}
      fail failure
    }
  }

  print(pack.report(entries, removed))
}

fn save_pack(folder: Path, original: LevelFile, entries: [pack.Entry]) {
  claim if succeeds {
    every entry in entries {
      any io.save(to, _, _) returned _ { to == level_in(folder, entry.name) }
    }
  }

  io.make_folders(folder) catch e { fail Failure.write_failed(e.unquoted()) }
  for at, entry in entries {
    invariant every done in entries[..at] {
      any io.save(to, _, _) returned _ { to == level_in(folder, done.name) }
    }

    save(level_in(folder, entry.name), original.with_opening(entry.opening))
  }
}

fn level_in(folder: Path, name: Str) -> Path { "{folder}/{file_names.of_level(name)}" }
