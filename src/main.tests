// These tests run the real main on a simulated machine. Those of `pack` and `--prune` are in main/.
import random
import server/scenarios {
  CommandResult, check_all_or_nothing, read_file_bytes, run_command, write_file,
}

// A level's source, a route through it, and splits of that route.
data Sample { source: Str, route: Str, splits: Str = "" }

const foundry_source: Str = embed "../demo/foundry.txt"
const foundry_route: Str = embed "../demo/route.txt"
const foundry = Sample { source: foundry_source, route: foundry_route }

// Runs a test's commands on a machine that has just these files.
fn with_files(files: [(Str, [u8])], scene: fn()) {
  scenarios.run(main, autostart: false, files: files, scene)
}

// The machine has the sample's `source`, `route` and `splits`, and the source built as `level`.
fn with_level(sample: Sample, scene: fn()) {
  with_files(
    [("source", sample.source), ("route", sample.route), ("splits", sample.splits)],
    () => {
      expect run_command("build source -o level") == CommandResult {}
      scene()
    },
  )
}

fn bytes_of(path: Str) -> List<u8> { read_file_bytes(path) else panic("there's no {path}") }

fn failed(exit_code: Int, message: Str) -> CommandResult {
  CommandResult { exit_code, stderr: "practice: {message}\n" }
}

test "build writes a level file" with scenarios {
  with_level(foundry, () => {
    expect level_file.decode(bytes_of("level")).level.objects.size == 16
  })
}

test "build says what's wrong, and writes nothing" with scenarios {
  with_files([("bad", "empty\nfire it\n"), ("source", foundry.source)], () => {
    expect run_command("build bad -o out")
      == failed(2, "bad: line 2: there's no object called `it`")
    expect run_command("build missing -o out") == failed(2, "missing: no such file or folder")
    expect read_file_bytes("out") is none
    expect run_command("build source -o ./source")
      == failed(2, "source is an input, so --out can't replace it")
    expect run_command("build source -o no/out") == failed(3, "no/out: no such file or folder")
  })
}

test "build refuses a start inside a wall too" with scenarios {
  with_files([("rock", "solid\nstart 0,0,0 facing 0\n")], () => {
    expect run_command("build rock -o out") == failed(
      1,
      "rock: can't start at 0,0,0: the player's box, from -16,-16,0 to 16,16,56, would be inside a wall",
    )
    expect read_file_bytes("out") is none
  })
}

test "build judges the start by the doors as the level begins" with scenarios {
  with_files([], () => {
    doorway = "empty\nstart 0,0,0 facing 0\ndoor far 90,0,0 99,9,9\ndoor gate 0,0,0 9,9,9\n"
    write_file("closed", doorway + each("", "state far open"))
    expect run_command("build closed -o out") == failed(
      1,
      "closed: can't start at 0,0,0: the player's box, from -16,-16,0 to 16,16,56, would be inside the closed door gate",
    )
    expect read_file_bytes("out") is none

    write_file("open", doorway + "state gate open")
    expect run_command("build open -o out") == CommandResult {}
  })
}

test "whatever fails, build writes a whole level or nothing" with scenarios {
  with_files([("source", foundry.source)], () => check_all_or_nothing("build source -o out"))
}

test "what show prints builds back to the same file" with scenarios {
  with_level(foundry, () => {
    write_file("shown", run_command("show level").stdout)
    expect run_command("build shown -o again") == CommandResult {}
    expect read_file_bytes("again") == read_file_bytes("level")
    expect run_command("show source") == failed(2, "source: it isn't a level file")
  })
}

test "make saves the state that the route leaves" with scenarios {
  with_level(foundry, () => {
    expect run_command(
      "make level route --tick 1590 --start 1200,256,0 --facing 5 -o out"
    ).exit_code == 0
    expect run_command("show out").stdout.ends_with("""
      start 1200,256,0 facing 5
      state entrance spent
      state red_key taken
      state key_panel spent
      state gate open
      state north_valve spent
      state south_valve spent
      state valves spent
      state furnace_door open
      state armor taken
      state crusher open
      state shutter_button on
      state shutter open
      state secrets 1
      pending crusher_cycle 130
      pending shutter_timer 210

      """)
  })
}

test "by default, make plays the whole route and keeps the way that the player faces"
    with scenarios {
  with_level(foundry, () => {
    write_file("nothing", "")
    _ = run_command("make level nothing --start 64,64,0 --facing 90 -o turned")
    _ = run_command("make turned route --start 64,64,0 -o implicit")
    _ = run_command("make level route --start 64,64,0 --facing 90 --tick 1900 -o explicit")
    expect read_file_bytes("implicit") is some(file) and read_file_bytes("explicit") == file
  })
}

test "a route whose lines end in CR alone is played" with scenarios {
  with_level(foundry, () => {
    write_file("old_route", foundry.route.replace("\n", "\r"))
    expect run_command("make level old_route --tick 1590 --start 1200,256,0 -o out")
      == run_command("make level route --tick 1590 --start 1200,256,0 -o out")
  })
}

test "make refuses a bad start or a bad input, and leaves the output as it was" with scenarios {
  with_level(foundry, () => {
    write_file("out", "old")
    expect run_command("make level route --start -5,64,0 -o out") == failed(
      1,
      "can't start at -5,64,0: the player's box, from -21,48,0 to 11,80,56, would be inside a wall",
    )
    expect run_command("make level route --start 528,256,0 --tick 409 -o out").stderr
      .ends_with("would be inside the closed door gate\n")
    expect run_command("make route route --start 64,64,0 -o out")
      == failed(2, "route: it isn't a level file")
    expect run_command("make level source --start 64,64,0 -o out")
      == failed(2, "source: line 10: expected a tick and an object's name")
    bad_option = each("--start 1,2", "--start 64,64,0 --facing 360", "--start 64,64,0 --tick -1")
    expect run_command("make level route {bad_option} -o out").exit_code == 2
    expect read_file_bytes("out") == "old".bytes
  })
}

const bad_facing = failed(2, "--facing has to be an integer from 0 to 359 (see --help)")

fn make_facing(degrees: Str) -> CommandResult {
  run_command("make level route --start 64,64,0 --facing {degrees} -o out")
}

test "a --facing that's out of range is told the real limit" with scenarios {
  with_level(foundry, () => {
    expect make_facing(each("-90", "70000", "360")) == bad_facing
  })
}

test "a whole number of any size is either the facing, or is told the limit" (seed: u64)
    with scenarios {
  var rng = random.new(seed)
  with_level(foundry, () => {
    for digits in [1, 2, 3, 5, 10, 19, 20, 40] {
      number = ["", "-"][rng.below(2)] + List.filled_by(digits, _ => "{rng.below(10)}").join("")
      if number.to_int() is some(degrees) and 0 <= degrees <= 359 {
        expect make_facing(number).exit_code == 0
        expect run_command("show out").stdout.contains(" facing {degrees}\n")
      } else {
        expect make_facing(number) == bad_facing
      }
    }
  })
}

test "make never replaces its inputs" with scenarios {
  with_level(foundry, () => {
    input = each("level", "route")
    expect run_command("make level route --start 64,64,0 -o ./{input}")
      == failed(2, "{input} is an input, so --out can't replace it")
  })
}

test "whatever fails, make writes a whole level or nothing" with scenarios {
  with_level(foundry, () => check_all_or_nothing("make level route --start 64,64,0 -o out"))
}

test "an output that only looks like a device's is saved" with scenarios {
  with_level(foundry, () => {
    out = each("dev/out", "/devel/out", "/dev/shm/out", "/tmp/sys/out")
    write_file(out, "old")
    expect run_command("build source -o {out}") == CommandResult {}
    expect read_file_bytes(out) == read_file_bytes("level")
  })
}

// ## Cutting a level twice

// It's laid out as `show` prints it.
const mill_objects = """
  plane 0,0,1 0
    solid
  empty

  trigger plate 100,0,0 120,100,8 once
    fire pair
    fire clock
  switch lever 150,0,32 170,20,64
    fire pair
  counter pair 2
    open gate
  door gate 200,0,0 210,100,100
  delay clock 40
    toggle press
    fire clock
  door press 300,0,0 340,100,100
  delay fuse 100
    close gate


  """

const mill = Sample {
  source: "{mill_objects}start 50,50,0 facing 90\npending fuse 500\npending fuse 25",
  route: "10 plate\n20 plate\n30 lever\n95 lever\n",
}

test "a practice level can be cut again, and its events run on" with scenarios {
  with_level(mill, () => {
    expect run_command("make level route --tick 60 --start 320,50,0 -o mid") == CommandResult {
      stdout: """
        The practice level begins at tick 60 of the route.

        start          50,50,0 -> 320,50,0      as you asked
        trigger plate  ready -> spent           touched on tick 10 (route line 1)
        switch lever   off -> on                touched on tick 30 (route line 3)
        counter pair   0 of 2 -> 2 of 2, spent  by lever on tick 30 (route line 3)
        door gate      closed -> open           by pair on tick 30 (route line 3)
        door press     closed -> open           by clock on tick 50 (route line 1)
        delay fuse     25 ticks left -> gone    went off on tick 25
        delay fuse     500 ticks left -> 440    was already running
        delay clock    started, 30 ticks left   by clock on tick 50 (route line 1)

        Note: route line 2 did nothing, since plate was already spent.
        Note: left out 1 touch after tick 60.
        Note: the player starts in door press, which is open for now.

        """,
    }

    write_file("rest", "35 lever\n")
    expect run_command("make mid rest --start 356,50,0 --facing 0 -o late") == CommandResult {
      stdout: """
        The practice level begins at tick 35 of the route.

        start         320,50,0 -> 356,50,0    as you asked
        facing        90 -> 0                 as you asked
        switch lever  on -> off               touched on tick 35 (route line 1)
        door press    open -> closed          by clock on tick 30 (an event that the level had)
        delay clock   30 ticks left -> gone   went off on tick 30
        delay fuse    440 ticks left -> 405   was already running
        delay clock   started, 35 ticks left  by clock on tick 30 (an event that the level had)

        """,
    }

    opening = """
      start 356,50,0 facing 0
      state plate spent
      state pair spent
      state gate open
      pending clock 35
      pending fuse 405

      """
    expect run_command("show late") == CommandResult { stdout: mill_objects + opening }
  })
}

test "a door that closes on the very tick blocks the start" with scenarios {
  with_level(mill, () => {
    expect run_command("make level route --tick 90 --start 355,50,0 -o out") == failed(
      1,
      "can't start at 355,50,0: the player's box, from 339,34,0 to 371,66,56, would be inside the closed door press",
    )
  })
}

test "an empty route begins at tick 0, and changes none of the level's events" with scenarios {
  with_level(mill, () => {
    write_file("route", "# nothing yet\n")
    expect run_command("make level route --start 50,50,9 --floor -o out") == CommandResult {
      stdout: "The practice level begins at tick 0 of the route.\n\nNothing had to change.\n",
    }
  })
}

test "a tick that goes back is an error, even after --tick" with scenarios {
  with_level(mill, () => {
    write_file("route", "10 plate\n30 lever\n29 lever\n")
    expect run_command("make level route --tick 10 --start 50,50,0 -o out")
      == failed(2, "route: line 3: tick 29 is earlier than tick 30, on line 2")
  })
}

test "pack refuses two names that differ only in case" with scenarios {
  with_level(mill, () => {
    write_file("splits", "Gate after lever 250,50,0\ngate tick 0 50,50,0\n")
    expect run_command("pack level route splits -o pack")
      == failed(2, "splits: line 2: the name `gate` is already used on line 1, ignoring case")
  })
}

// ## The floor

const yard_source = """
  # No ground at all west of x = 0. A floor east of it, and a ramp from x = 400.
  plane 1,0,0 0
    empty
  plane 0,0,1 0
    solid
  plane -1,0,2 -400
    solid
  empty

  pickup key 20,200,0 40,220,20
  switch panel 60,200,32 80,220,64 needs key
    open hatch
    fire timer
  delay timer 50
    close hatch
  door hatch 100,0,100 200,100,101
  trigger mat 100,0,0 200,100,8 once

  start 50,50,0 facing 0
  """

const yard_splits = """
  # The yard
  late after panel:2 150,50,300 floor
  lid 1 before panel 150,50,300 floor facing 90
  ramp tick 120 501,50,2000000000 floor
  air after key 150,50,300 facing 180
  """

const yard = Sample {
  source: yard_source,
  route: "10 panel\n20 key\n100 panel\n300 panel\n",
  splits: yard_splits,
}

test "--floor drops through an open door, and the notes are about the landing place"
    with scenarios {
  with_level(yard, () => {
    expect run_command("make level route --tick 149 --start 150,50,90 --floor -o dropped")
      == CommandResult {
        stdout: """
          The practice level begins at tick 149 of the route.

          start         50,50,0 -> 150,50,0   dropped from 150,50,90
          pickup key    in place -> taken     touched on tick 20 (route line 2)
          switch panel  off -> on             touched on tick 100 (route line 3)
          door hatch    closed -> open        by panel on tick 100 (route line 3)
          delay timer   started, 1 tick left  by panel on tick 100 (route line 3)

          Note: route line 1 did nothing, since panel needs key.
          Note: left out 1 touch after tick 149.
          Note: the player starts in trigger mat, which isn't spent.

          """,
      }

    _ = run_command("make level route --tick 149 --start 150,50,0 -o placed")
    expect read_file_bytes("dropped") is some(file) and read_file_bytes("placed") == file
  })
}

test "--floor changes nothing for a start that's on the floor, or blocked" with scenarios {
  with_level(yard, () => {
    command =
      "make level route --tick 150 --start {each("150,50,101", "150,50,90", "501,50,58")} -o out"
    expect run_command("{command} --floor") == run_command(command)
  })
}

test "a drop onto the level's own start isn't a change" with scenarios {
  with_level(yard, () => {
    expect run_command("make level route --tick 0 --start 50,50,9 --floor -o out").stdout
      .contains("Nothing had to change.")
    expect read_file_bytes("out") == read_file_bytes("level")
  })
}

test "--floor refuses a start that has nothing under it" with scenarios {
  with_level(yard, () => {
    expect run_command("make level route --start -16,50,300 --floor -o out")
      == failed(1, "can't start at -16,50,300: there's no floor under the player")
    expect read_file_bytes("out") is none
  })
}
