// The command line. This is the only module that reads or writes files.
import cli
import io
import system
import ./level_file
import ./listing
import ./source

// Rewrites a level to begin partway through a route. FORMAT.md describes the files.
type Command =
  | build(source: cli.File, BuildOptions)  // turn a level's text source into a level file
  | show(level: cli.File)                  // print a level file as text source

data BuildOptions {
  out: cli.File,  // the level file to write
}

Command is cli.Cli
BuildOptions is cli.Cli { out as "-o --out FILE" }

// Each case holds the message for the user.
type Failure = bad_input(Text) | write_failed(Text)

fn main() -> u8 {
  command = cli.read<Command>("practice") catch e { return cli.report(e) }
  run(command) catch failure {
    return match failure {
      :bad_input(message) => report(2, message)
      :write_failed(message) => report(3, message)
    }
  }

  0
}

fn run(command: Command) {
  match command {
    :build(source_file, options) => build(source_file.path(), options.out.path())
    :show(level) => show(level.path())
  }
}

fn build(source_path: Path, out: Path) {
  refuse_to_overwrite(source_path, out)
  text = read_text(source_path)
  parsed = source.parse(text) catch e { fail Failure.bad_input("{source_path}: {e}") }
  file = level_file.encode(parsed) catch _ {
    fail Failure.bad_input("{source_path}: the level is too large for its format")
  }

  save(out, file)
}

fn show(path: Path) {
  file = read(path)
  decoded = level_file.decode(file) catch e { fail Failure.bad_input("{path}: {e}") }
  print(listing.of(decoded.level))
}

fn refuse_to_overwrite(input: Path, out: Path) {
  is_same = io.is_same_file(input, out) catch e { fail Failure.bad_input(e.unquoted()) }
  if is_same {
    fail Failure.bad_input("{input} is an input, so --out can't replace it")
  }
}

fn read(path: Path) -> List<u8> {
  io.read(path) catch e { fail Failure.bad_input(e.unquoted()) }
}

fn read_text(path: Path) -> Text {
  io.read_text(path) catch e { fail Failure.bad_input(e.unquoted()) }
}

fn save(path: Path, file: [u8]) {
  io.save(path, file) catch e { fail Failure.write_failed(e.unquoted()) }
}

fn print(text: Str) {
  io.with_stdout(add => add(text)) catch e {
    fail Failure.write_failed("the output is incomplete: {e.text()}")
  }
}

fn report(exit_code: u8, message: Str) -> u8 {
  io.report(exit_code, "practice: {system.unquoted_line(message)}")
}
