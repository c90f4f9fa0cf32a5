// These tests run the real main on a simulated machine.
import server/scenarios {
  CommandResult, check_all_or_nothing, read_file_bytes, run_command, write_file,
}

const foundry: [u8] = embed "../demo/foundry.txt"

// Runs a test's commands on a machine that has the demo level, as `source` and built as `level`.
fn with_tool(scene: fn()) {
  scenarios.run(main, autostart: false, files: [("source", foundry)], () => {
    expect run_command("build source -o level") == CommandResult {}
    scene()
  })
}

fn failed(exit_code: Int, message: Str) -> CommandResult {
  CommandResult { exit_code, stderr: "practice: {message}\n" }
}

test "build writes a level file" with scenarios {
  with_tool(() => {
    file = read_file_bytes("level") else panic("no level")
    expect level_file.decode(file).level.objects.size == 16
  })
}

test "build says what's wrong, and writes nothing" with scenarios {
  with_tool(() => {
    write_file("bad", "empty\nfire it\n")
    expect run_command("build bad -o out")
      == failed(2, "bad: line 2: there's no object called `it`")
    expect run_command("build missing -o out") == failed(2, "missing: no such file or folder")
    expect read_file_bytes("out") is none
    expect run_command("build source -o ./source")
      == failed(2, "source is an input, so --out can't replace it")
    expect run_command("build source -o no/out") == failed(3, "no/out: no such file or folder")
  })
}

test "whatever fails, build writes a whole level or nothing" with scenarios {
  with_tool(() => check_all_or_nothing("build source -o out"))
}

test "what show prints builds back to the same file" with scenarios {
  with_tool(() => {
    write_file("shown", run_command("show level").stdout)
    expect run_command("build shown -o again") == CommandResult {}
    expect read_file_bytes("again") == read_file_bytes("level")
    expect run_command("show source") == failed(2, "source: it isn't a level file")
  })
}
