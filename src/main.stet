// The command line, and the commands `make`, `build` and `show`. This module, with its parts, is
// the only one that reads or writes files.
import cli
import file_details
import io
import system
import ./explain
import ./file_names
import ./game { Tick }
import ./geometry { Point }
import ./level { Degrees, Name, Object, Start }
import ./level_file { LevelFile }
import ./listing
import ./pack
import ./player
import ./practice
import ./prune
import ./route { Route }
import ./source
import ./splits

part main/packing, main/pruning, main/checks, main/specs

// Rewrites a level to begin partway through a route. FORMAT.md describes the files.
type Command =
  | make(level: cli.File, route: cli.File, MakeOptions)  // write a practice level
  // write a practice level for each split
  | pack(level: cli.File, route: cli.File, splits: cli.File, PackOptions)
  | build(source: cli.File, BuildOptions)  // turn a level's text source into a level file
  | show(level: cli.File)                  // print a level file as text source

data MakeOptions {
  start: Point,     // where the middle of the player's feet will be
  floor: Bool,      // drop straight down from there, to stand on the first wall or closed door
  facing: Facing?,  // which way the player will face; by default, as in the level (at most 359)
  tick: Tick?,      // how far into the route to begin; by default, at its last touch
  out: cli.File,    // the practice level to write
}

// cli would word the error for a plain Degrees by the range of a u16, or of an Int.
data Facing { degrees: Degrees }

Facing is Shown {
  fn text(self) -> Text { "{@degrees}" }
}

Facing is FromText {
  misfit = "has to be an integer from 0 to {level.max_degrees}"

  fn read(text: Str) -> Facing? { Facing { degrees: try level.read_degrees(text) } }
}

data PackOptions {
  out: cli.File,  // the folder to write each NAME.lvl in
  prune: Bool,    // then remove the others there that could have been made from LEVEL
}

data BuildOptions {
  out: cli.File,  // the level file to write
}

Command is cli.Cli

MakeOptions is cli.Cli {
  start as "--start X,Y,Z"
  facing as "--facing DEGREES"
  out as "-o --out FILE"
}

PackOptions is cli.Cli { out as "-o --out FOLDER" }
BuildOptions is cli.Cli { out as "-o --out FILE" }

// Each case holds what to tell the user.
type Failure =
  | start_refused(Text)
  | splits_refused(List<Text>)
  | bad_input(Text)
  | write_failed(Text)  // A level couldn't be saved, or output couldn't be printed.
  | prune_failed(Text)  // A pack's folder couldn't be listed, or an old level read or removed.

// Files are only written by `io.save`, which is all or nothing, apart from what
// `refuse_writing_in_place` rules out.
claim never uses files except [files.read, io.save, io.make_folders, io.remove, io.sync]

// Only `pack --prune` removes a file.
claim before io.remove(_, _) {
  any cli.read<Command> returned :pack(_, _, _, given) { given.prune }
}

fn main() -> u8 {
  // `make` gets its files and options from the command line.
  claim before make(level_path, route_path, options) {
    any cli.read<Command> returned :make(level_name, route_name, given) {
      level_path == level_name.path() and route_path == route_name.path() and options == given
    }
  }

  // So does `pack`.
  claim before make_pack(inputs, folder, should_prune) {
    any cli.read<Command> returned :pack(level_name, route_name, splits_name, given) {
      inputs.level == level_name.path()
        and inputs.route == route_name.path()
        and inputs.splits == splits_name.path()
        and folder == given.out.path()
        and should_prune == given.prune
    }
  }

  command = cli.read<Command>("practice") catch e { return cli.report(e) }
  run(command) catch failure {
    return match failure {
      :start_refused(message) => report(1, message)
      :splits_refused(messages) => {
        for message in messages { _ = report(1, message) }
        1
      }
      :bad_input(message) => report(2, message)
      :write_failed(message) | :prune_failed(message) => report(3, message)
    }
  }

  0
}

fn run(command: Command) {
  match command {
    :make(level_name, route_name, options) => make(level_name.path(), route_name.path(), options)
    :pack(level_name, route_name, splits_name, options) => make_pack(
      PackInputs { level: level_name.path(), route: route_name.path(), splits: splits_name.path() },
      options.out.path(),
      options.prune,
    )
    :build(source_name, options) => build(source_name.path(), options.out.path())
    :show(level_name) => show(level_name.path())
  }
}

// ## The commands

fn make(level_path: Path, route_path: Path, options: MakeOptions) {
  // What's saved has the geometry of the level that was read, byte for byte.
  claim before io.save(_, saved, _) {
    any io.read(from, _) returned contents {
      from == level_path and level_file.same_geometry(saved, contents)
    }
  }

  // It's what `practice.make` made, goes where it was asked for, and never goes over an input.
  claim before io.save(to, saved, _) {
    any practice.make(_, _, _, _, _) returned made { saved == made.file }
      and to == options.out.path()
      and io.is_same_file(level_path, to) returned false
      and io.is_same_file(route_path, to) returned false
  }

  // What's played is the route that was read, on the level that was read, as the options ask.
  claim before practice.make(original, taken, tick, start, on_floor) {
    is_level_in(level_path, original)
      and is_route_in(route_path, original.level.objects, taken)
      and tick == (options.tick else taken.end())
      and start.position == options.start
      and start.facing == (options.facing?.degrees else original.level.opening.start.facing)
      and on_floor == options.floor
  }

  // The start is only refused by `practice.make`. Success means that the level was saved and
  // explained.
  claim if fails :start_refused(_) { practice.make failed _ }
  claim if succeeds {
    io.save returned _ and any practice.make(original, _, _, _, _) returned made {
      io.printed() == explain.text(original.level, made)
    }
  }

  out = options.out.path()
  refuse_in_use([level_path, route_path], out)
  refuse_writing_in_place(out)

  original = read_level(level_path)
  taken = read_route(route_path, original.level.objects)

  facing = options.facing?.degrees else original.level.opening.start.facing
  start = Start { position: options.start, facing }
  tick = options.tick else taken.end()
  made = practice.make(original, taken, tick, start, options.floor) catch e {
    fail Failure.start_refused("can't start at {start.position}: {e}")
  }

  save(out, made.file)
  print(explain.text(original.level, made))
}

fn build(source_path: Path, out: Path) {
  // What's saved is the source's level, and there's room at its start with its doors as they begin.
  claim before io.save(_, saved, _) {
    any io.read_text(from, _) returned text {
      from == source_path and any source.parse(parsed_text) returned parsed {
        parsed_text == text
          and level_file.encode(parsed) returned saved
          and player.has_room(parsed.opening.start.position, parsed, parsed.opening.statuses)
      }
    }
  }

  claim before io.save(to, _, _) {
    to == out and io.is_same_file(source_path, to) returned false
  }

  claim if succeeds { io.save returned _ }

  // The start is only refused if there's no room there.
  claim if fails :start_refused(_) {
    any source.parse(_) returned parsed {
      not player.has_room(parsed.opening.start.position, parsed, parsed.opening.statuses)
    }
  }

  refuse_input([source_path], out)
  refuse_writing_in_place(out)
  text = read_text(source_path)
  parsed = source.parse(text) catch e { fail Failure.bad_input("{source_path}: {e}") }
  position = parsed.opening.start.position
  _ = player.place(position, parsed, parsed.opening.statuses) catch e {
    fail Failure.start_refused("{source_path}: can't start at {position}: {e}")
  }

  file = level_file.encode(parsed) catch _ {
    fail Failure.bad_input("{source_path}: the level is too large for its format")
  }

  save(out, file)
}

fn show(path: Path) { print(listing.of(read_level(path).level)) }

// ## Reading and writing

fn read_level(path: Path) -> LevelFile {
  file = io.read(path) catch e { fail Failure.bad_input(e.unquoted()) }
  level_file.decode(file) catch e { fail Failure.bad_input("{path}: {e}") }
}

fn read_text(path: Path) -> Text {
  io.read_text(path) catch e { fail Failure.bad_input(e.unquoted()) }
}

fn read_route(path: Path, objects: [Object]) -> Route {
  text = read_text(path)
  route.parse(text, objects) catch e { fail Failure.bad_input("{path}: {e}") }
}

fn save(path: Path, file: [u8]) {
  io.save(path, file) catch e { fail Failure.write_failed(e.unquoted()) }
}

fn print(text: Str) {
  io.with_stdout(add => add(text)) catch e {
    fail Failure.write_failed("the output is incomplete: {e.text()}")
  }
}

fn report(exit_code: u8, message: Str) -> u8 {
  io.report(exit_code, "practice: {system.unquoted_line(message)}")
}
