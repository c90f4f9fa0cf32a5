// The command line. This is the only module that reads or writes files.
import cli
import file_details
import io
import system
import ./explain
import ./game { Tick }
import ./geometry { Point }
import ./level { Degrees, Name, Object, Start }
import ./level_file { LevelFile }
import ./listing
import ./pack
import ./player
import ./practice
import ./prune
import ./route { Route }
import ./source
import ./splits

// Rewrites a level to begin partway through a route. FORMAT.md describes the files.
type Command =
  | make(level: cli.File, route: cli.File, MakeOptions)  // write a practice level
  // write a practice level for each split
  | pack(level: cli.File, route: cli.File, splits: cli.File, PackOptions)
  | build(source: cli.File, BuildOptions)  // turn a level's text source into a level file
  | show(level: cli.File)                  // print a level file as text source

data MakeOptions {
  start: Point,     // where the middle of the player's feet will be
  floor: Bool,      // drop straight down from there, to stand on the first wall or closed door
  facing: Facing?,  // which way the player will face; by default, as in the level (at most 359)
  tick: Tick?,      // how far into the route to begin; by default, at its last touch
  out: cli.File,    // the practice level to write
}

// cli would word the error for a plain Degrees by the range of a u16, or of an Int.
data Facing { degrees: Degrees }

Facing is Shown {
  fn text(self) -> Text { "{@degrees}" }
}

Facing is FromText {
  misfit = "has to be an integer from 0 to 359"

  fn read(text: Str) -> Facing? { Facing { degrees: try Degrees.of(try text.to_int()) } }
}

data PackOptions {
  out: cli.File,  // the folder to write each NAME.lvl in
  prune: Bool,    // then remove the others there that could have been made from LEVEL
}

data BuildOptions {
  out: cli.File,  // the level file to write
}

Command is cli.Cli

MakeOptions is cli.Cli {
  start as "--start X,Y,Z"
  facing as "--facing DEGREES"
  out as "-o --out FILE"
}

PackOptions is cli.Cli { out as "-o --out FOLDER" }
BuildOptions is cli.Cli { out as "-o --out FILE" }

data PackInputs { level: Path, route: Path, splits: Path }

// Each case holds what to tell the user.
type Failure =
  | start_refused(Text)
  | splits_refused(List<Text>)
  | bad_input(Text)
  | write_failed(Text)  // A level couldn't be saved, or output couldn't be printed.
  | prune_failed(Text)  // A pack's folder couldn't be listed, or an old level read or removed.

// Files are only written by `io.save`, which is all or nothing, apart from what
// `refuse_writing_in_place` rules out.
claim never uses files except [files.read, io.save, io.make_folders, io.remove, io.sync]

// Only `pack --prune` removes a file.
claim before io.remove(_, _) {
  any cli.read<Command> returned :pack(_, _, _, given) { given.prune }
}

fn main() -> u8 {
  // `make` gets its files and options from the command line.
  claim before make(level_path, route_path, options) {
    any cli.read<Command> returned :make(level_name, route_name, given) {
      level_path == level_name.path() and route_path == route_name.path() and options == given
    }
  }

  // So does `pack`.
  claim before make_pack(inputs, folder, should_prune) {
    any cli.read<Command> returned :pack(level_name, route_name, splits_name, given) {
      inputs.level == level_name.path()
        and inputs.route == route_name.path()
        and inputs.splits == splits_name.path()
        and folder == given.out.path()
        and should_prune == given.prune
    }
  }

  command = cli.read<Command>("practice") catch e { return cli.report(e) }
  run(command) catch failure {
    return match failure {
      :start_refused(message) => report(1, message)
      :splits_refused(messages) => {
        for message in messages { _ = report(1, message) }
        1
      }
      :bad_input(message) => report(2, message)
      :write_failed(message) | :prune_failed(message) => report(3, message)
    }
  }

  0
}

fn run(command: Command) {
  match command {
    :make(level_name, route_name, options) => make(level_name.path(), route_name.path(), options)
    :pack(level_name, route_name, splits_name, options) => make_pack(
      PackInputs { level: level_name.path(), route: route_name.path(), splits: splits_name.path() },
      options.out.path(),
      options.prune,
    )
    :build(source_name, options) => build(source_name.path(), options.out.path())
    :show(level_name) => show(level_name.path())
  }
}

fn make(level_path: Path, route_path: Path, options: MakeOptions) {
  // What's saved has the geometry of the level that was read, byte for byte.
  claim before io.save(_, saved, _) {
    any io.read(from, _) returned contents {
      from == level_path and level_file.same_geometry(saved, contents)
    }
  }

  // It's what `practice.make` made, goes where it was asked for, and never goes over an input.
  claim before io.save(to, saved, _) {
    any practice.make(_, _, _, _, _) returned made { saved == made.file }
      and to == options.out.path()
      and io.is_same_file(level_path, to) returned false
      and io.is_same_file(route_path, to) returned false
  }

  // What's played is the route that was read, on the level that was read, as the options ask.
  claim before practice.make(original, taken, tick, start, on_floor) {
    is_level_in(level_path, original)
      and is_route_in(route_path, original.level.objects, taken)
      and tick == (options.tick else taken.end())
      and start.position == options.start
      and start.facing == (options.facing?.degrees else original.level.opening.start.facing)
      and on_floor == options.floor
  }

  // The start is only refused by `practice.make`. Success means that the level was saved and
  // explained.
  claim if fails :start_refused(_) { practice.make failed _ }
  claim if succeeds {
    io.save returned _ and any practice.make(original, _, _, _, _) returned made {
      io.printed() == explain.text(original.level, made)
    }
  }

  out = options.out.path()
  refuse_in_use([level_path, route_path], out)
  refuse_writing_in_place(out)

  original = read_level(level_path)
  taken = read_route(route_path, original.level.objects)

  facing = options.facing?.degrees else original.level.opening.start.facing
  start = Start { position: options.start, facing }
  tick = options.tick else taken.end()
  made = practice.make(original, taken, tick, start, options.floor) catch e {
    fail Failure.start_refused("can't start at {start.position}: {e}")
  }

  save(out, made.file)
  print(explain.text(original.level, made))
}

fn make_pack(inputs: PackInputs, folder: Path, should_prune: Bool) {
  // The pack is made from the level, the route and the splits that were read.
  claim before pack.make(original, taken, wanted) {
    is_level_in(inputs.level, original)
      and is_route_in(inputs.route, original.level.objects, taken)
      and any io.read_text(from, _) returned text {
        from == inputs.splits and splits.parse(text, original.level, taken) returned wanted
      }
  }

  // Nothing is written until every split has been accepted, or at all if the exit code is 1 or 2.
  claim before io.make_folders(_, _) { pack.make returned _ }
  claim if fails :bad_input(_) | :splits_refused(_) {
    io.save never called and io.make_folders never called and io.remove never called
  }

  // What's saved is one of the pack's levels, under its own name, and never goes over an input.
  claim before io.save(to, saved, _) {
    any pack.make(original, _, _) returned entries {
      any entry in entries {
        to == level_in(folder, entry.name) and saved == original.with_opening(entry.opening)
      }
    }
  }

  claim before io.save(to, _, _) { is_none_of(inputs, to) }

  // No level is saved until the names of all of them have been found not to be symbolic links.
  claim before io.save(_, _, _) {
    any pack.make returned entries {
      every entry in entries { is_no_link(level_in(folder, entry.name)) }
    }
  }

  // Nothing is removed until every level has been saved, and then only an old level of the
  // folder's.
  claim before io.list(_) {
    any pack.make returned entries { save_pack(folder, _, entries) returned _ }
  }

  claim before io.remove(gone, _) {
    any pack.make returned entries {
      any io.list(listed) returned found {
        listed == folder and any name: Name {
          gone == level_in(folder, name)
            and prune.has_level(found, name)
            and every entry in entries { prune.is_apart(name, entry.name, found) }
        }
      }
    }
  }

  // What's removed was read as a whole level that could have been made from the one that was given,
  // and isn't a copy of that one.
  claim before io.remove(gone, _) {
    any level_file.decode(given) returned original {
      was_read(inputs.level, given) and any level_file.decode(file) returned found {
        was_read(gone, file) and file != given and prune.could_follow(found.level, original.level)
      }
    }
  }

  // An input is never lost, and nor is the explanation.
  claim before io.remove(gone, _) {
    is_none_of(inputs, gone) and io.is_same_file(standard_output(), gone) returned false
  }

  // Success means that every level was saved and explained.
  claim if succeeds {
    any pack.make returned entries { save_pack(folder, _, entries) returned _ }
  }

  claim if succeeds and not should_prune {
    any pack.make returned entries { io.printed() == pack.explanation(entries) }
  }

  claim if succeeds {
    any pack.make returned entries {
      any pack_report(reported, _) returned text { reported == entries and io.printed() == text }
    }
  }

  original = read_level(inputs.level)
  taken = read_route(inputs.route, original.level.objects)
  splits_text = read_text(inputs.splits)
  wanted = splits.parse(splits_text, original.level, taken) catch e {
    fail Failure.bad_input("{inputs.splits}: {e}")
  }

  spared = [inputs.level, inputs.route, inputs.splits]
  refuse_in_use(spared, folder)
  refuse_writing_in_place(folder)
  for at, split in wanted {
    invariant every done in wanted[..at] {
      is_no_link(level_in(folder, done.name)) and is_none_of(inputs, level_in(folder, done.name))
    }

    refuse_link(level_in(folder, split.name))
    refuse_in_use(spared, level_in(folder, split.name))
  }

  entries = pack.make(original, taken, wanted) catch e {
    fail Failure.splits_refused(e.messages.map(message => "{inputs.splits}: {message}"))
  }

  save_pack(folder, original, entries)
  var removed = List<Name>()
  if should_prune {
    prune_pack(folder, original, entries, spared, edit removed) catch failure {
      // What was saved and removed is still reported, if it can be.
      print(pack_report(entries, removed)) catch _ {}
      fail failure
    }
  }

  print(pack_report(entries, removed))
}

fn save_pack(folder: Path, original: LevelFile, entries: [pack.Entry]) {
  claim if succeeds {
    every entry in entries {
      any io.save(to, _, _) returned _ { to == level_in(folder, entry.name) }
    }
  }

  io.make_folders(folder) catch e { fail Failure.write_failed(e.unquoted()) }
  for at, entry in entries {
    invariant every done in entries[..at] {
      any io.save(to, _, _) returned _ { to == level_in(folder, done.name) }
    }

    save(level_in(folder, entry.name), original.with_opening(entry.opening))
  }
}

// Adds each level to `removed` as it goes, so the list is right even after a failure.
fn prune_pack(
  folder: Path,
  original: LevelFile,
  entries: [pack.Entry],
  inputs: [Path],
  edit removed: List<Name>,
) {
  found = io.list(folder) catch e { fail Failure.prune_failed(e.unquoted()) }
  for name in prune.old_levels(found, entries.map(entry => entry.name)) {
    path = level_in(folder, name)
    is_kept = is_in_use(inputs, path) catch e {
      fail Failure.prune_failed("{path}: can't tell if it's safe to remove: {e.unquoted()}")
    }

    if is_kept { continue }
    can_go = holds_level_from(path, original) catch e {
      if e.reason is :missing { continue }  // Another run has removed it.
      fail Failure.prune_failed(e.unquoted())
    }

    if not can_go { continue }

    // A durable removal can fail once the file is gone, which would leave it out of `removed`.
    io.remove(path, durable: false) catch e { fail Failure.prune_failed(e.unquoted()) }
    removed.push(name)
  }

  io.sync(folder) catch e { fail Failure.prune_failed(e.unquoted()) }
}

// Removing an input would lose the user's original, and removing standard output the explanation.
fn is_in_use(inputs: [Path], path: Path) -> Bool {
  input_at(inputs, path) is not none or is_standard_output(path)
}

// Whether the file is a level that could have been made from `original`.
fn holds_level_from(path: Path, original: LevelFile) -> Bool {
  // Any other file may be huge, so it's only read in full if it begins as such a level would.
  fixed_bytes = original.fixed_bytes()
  if io.open(path).read_exact(0, fixed_bytes.size) != fixed_bytes { return false }

  file = io.read(path)
  found = level_file.decode(file) catch _ { return false }
  found.bytes != original.bytes and prune.could_be_made_from(found.level, original.level)
}

fn pack_report(entries: [pack.Entry], removed: [Name]) -> Text {
  claim any pack.explanation(explained) returned text {
    explained == entries and result.starts_with(text)
  }

  if removed.is_empty() { return pack.explanation(entries) }
  pack.explanation(entries) + "\n" + removed.map(name => "Removed {name}.lvl.\n").join("")
}

fn level_in(folder: Path, name: Str) -> Path { "{folder}/{name}.lvl" }

fn refuse_link(path: Path) {
  found = file_details.metadata(path, follow: false) catch e {
    fail Failure.bad_input(e.unquoted())
  }

  if found?.kind == :link {
    fail Failure.bad_input("{path} is a symbolic link, so a level can't be saved there")
  }
}

fn refuse_in_use(inputs: [Path], out: Path) {
  refuse_input(inputs, out)
  refuse_standard_output(out)
}

spec fn is_none_of(inputs: PackInputs, out: Path) -> Bool {
  io.is_same_file(inputs.level, out) returned false
    and io.is_same_file(inputs.route, out) returned false
    and io.is_same_file(inputs.splits, out) returned false
}

spec fn is_no_link(path: Path) -> Bool {
  any file_details.metadata(looked_at, follow) returned found {
    looked_at == path and not follow and found?.kind != :link
  }
}

spec fn is_level_in(path: Path, original: LevelFile) -> Bool {
  any io.read(from, _) returned file { from == path and level_file.decode(file) returned original }
}

spec fn was_read(path: Path, file: [u8]) -> Bool {
  any io.read(from, _) returned contents { from == path and contents == file }
}

spec fn is_route_in(path: Path, objects: [Object], taken: Route) -> Bool {
  any io.read_text(from, _) returned text {
    from == path and route.parse(text, objects) returned taken
  }
}

fn build(source_path: Path, out: Path) {
  // What's saved is the source's level, and there's room at its start with its doors as they begin.
  claim before io.save(_, saved, _) {
    any io.read_text(from, _) returned text {
      from == source_path and any source.parse(parsed_text) returned parsed {
        parsed_text == text
          and level_file.encode(parsed) returned saved
          and player.has_room(parsed.opening.start.position, parsed, parsed.opening.statuses)
      }
    }
  }

  claim before io.save(to, _, _) {
    to == out and io.is_same_file(source_path, to) returned false
  }

  claim if succeeds { io.save returned _ }

  // The start is only refused if there's no room there.
  claim if fails :start_refused(_) {
    any source.parse(_) returned parsed {
      not player.has_room(parsed.opening.start.position, parsed, parsed.opening.statuses)
    }
  }

  refuse_input([source_path], out)
  refuse_writing_in_place(out)
  text = read_text(source_path)
  parsed = source.parse(text) catch e { fail Failure.bad_input("{source_path}: {e}") }
  position = parsed.opening.start.position
  _ = player.place(position, parsed, parsed.opening.statuses) catch e {
    fail Failure.start_refused("{source_path}: can't start at {position}: {e}")
  }

  file = level_file.encode(parsed) catch _ {
    fail Failure.bad_input("{source_path}: the level is too large for its format")
  }

  save(out, file)
}

fn show(path: Path) { print(listing.of(read_level(path).level)) }

fn refuse_input(inputs: [Path], out: Path) {
  found = input_at(inputs, out) catch e { fail Failure.bad_input(e.unquoted()) }
  if found is some(input) {
    fail Failure.bad_input("{input} is an input, so --out can't replace it")
  }
}

// Returns the first of the inputs that's the same file as `path`.
fn input_at(inputs: [Path], path: Path) -> Path? {
  claim if succeeds and result is none {
    every input in inputs { io.is_same_file(input, path) returned false }
  }

  for at, input in inputs {
    invariant every other in inputs[..at] { io.is_same_file(other, path) returned false }

    if io.is_same_file(input, path) { return input }
  }

  none
}

fn is_standard_output(path: Path) -> Bool { io.is_same_file(standard_output(), path) }

// The explanation would damage a level that shared its file or pipe. A device, such as /dev/null,
// keeps neither.
fn refuse_standard_output(out: Path) {
  found = io.stat(out) catch e { fail Failure.bad_input(e.unquoted()) }
  if found is not some(target) or target.kind is :char_device { return }
  is_same = is_standard_output(out) catch e { fail Failure.bad_input(e.unquoted()) }
  if is_same {
    fail Failure.bad_input(
      "{out} is standard output, where the explanation goes, so it can't be --out"
    )
  }
}

// `io.save` writes straight into whatever is spelled as being in /dev or /sys, other than /dev/shm.
// That suits a pipe or a device, but could leave a file with half a level.
fn refuse_writing_in_place(out: Path) {
  spelled = out.display()
  parts = spelled.split('/').filter(part => part != "" and part != ".")
  is_in_place =
    spelled.starts_with("/") and parts is ["dev" | "sys", ..] and parts is not ["dev", "shm", ..]
  if not is_in_place { return }

  found = io.stat(out) catch e { fail Failure.bad_input(e.unquoted()) }
  if found is some(target) and target.kind is :pipe | :socket | :char_device { return }
  fail Failure.bad_input(
    "{out} can't be saved safely by that name, so give --out its ordinary path"
  )
}

fn standard_output() -> Path { "/dev/stdout" }

fn read_level(path: Path) -> LevelFile {
  file = io.read(path) catch e { fail Failure.bad_input(e.unquoted()) }
  level_file.decode(file) catch e { fail Failure.bad_input("{path}: {e}") }
}

fn read_text(path: Path) -> Text {
  io.read_text(path) catch e { fail Failure.bad_input(e.unquoted()) }
}

fn read_route(path: Path, objects: [Object]) -> Route {
  text = read_text(path)
  route.parse(text, objects) catch e { fail Failure.bad_input("{path}: {e}") }
}

fn save(path: Path, file: [u8]) {
  io.save(path, file) catch e { fail Failure.write_failed(e.unquoted()) }
}

fn print(text: Str) {
  io.with_stdout(add => add(text)) catch e {
    fail Failure.write_failed("the output is incomplete: {e.text()}")
  }
}

fn report(exit_code: u8, message: Str) -> u8 {
  io.report(exit_code, "practice: {system.unquoted_line(message)}")
}
