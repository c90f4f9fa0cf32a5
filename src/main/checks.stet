// The checks that are made before a file is replaced or removed.
part of main

// ## Before saving

// For a command that prints, as `make` and `pack` do.
fn refuse_in_use(inputs: [Path], out: Path) {
  refuse_input(inputs, out)
  refuse_standard_output(out)
}

fn refuse_input(inputs: [Path], out: Path) {
  found = input_at(inputs, out) catch e { fail Failure.bad_input(e.unquoted()) }
  if found is some(input) {
    fail Failure.bad_input("{input} is an input, so --out can't replace it")
  }
}

// The explanation would damage a level that shared its file or pipe. A device, such as /dev/null,
// keeps neither.
fn refuse_standard_output(out: Path) {
  found = io.stat(out) catch e { fail Failure.bad_input(e.unquoted()) }
  if found is not some(target) or target.kind is :char_device { return }
  is_same = is_standard_output(out) catch e { fail Failure.bad_input(e.unquoted()) }
  if is_same {
    fail Failure.bad_input(
      "{out} is standard output, where the explanation goes, so it can't be --out"
    )
  }
}

// `io.save` writes straight into whatever is spelled as being in /dev or /sys, other than /dev/shm.
// That suits a pipe or a device, but could leave a file with half a level.
fn refuse_writing_in_place(out: Path) {
  spelled = out.display()
  parts = spelled.split('/').filter(part => part != "" and part != ".")
  is_in_place =
    spelled.starts_with("/") and parts is ["dev" | "sys", ..] and parts is not ["dev", "shm", ..]
  if not is_in_place { return }

  found = io.stat(out) catch e { fail Failure.bad_input(e.unquoted()) }
  if found is some(target) and target.kind is :pipe | :socket | :char_device { return }
  fail Failure.bad_input(
    "{out} can't be saved safely by that name, so give --out its ordinary path"
  )
}

fn refuse_link(path: Path) {
  found = file_details.metadata(path, follow: false) catch e {
    fail Failure.bad_input(e.unquoted())
  }

  if found?.kind == :link {
    fail Failure.bad_input("{path} is a symbolic link, so a level can't be saved there")
  }
}

// ## The files that a run is using

// Removing an input would lose the user's original, and removing standard output the explanation.
fn is_in_use(inputs: [Path], path: Path) -> Bool {
  input_at(inputs, path) is not none or is_standard_output(path)
}

// Returns the first of the inputs that's the same file as `path`.
fn input_at(inputs: [Path], path: Path) -> Path? {
  claim if succeeds and result is none {
    every input in inputs { io.is_same_file(input, path) returned false }
  }

  for at, input in inputs {
    invariant every other in inputs[..at] { io.is_same_file(other, path) returned false }

    if io.is_same_file(input, path) { return input }
  }

  none
}

fn is_standard_output(path: Path) -> Bool { io.is_same_file(standard_output(), path) }

fn standard_output() -> Path { "/dev/stdout" }
