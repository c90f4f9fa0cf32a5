// These tests run the real main on a simulated machine.
import file_details
import random { Rng }
import server/scenarios {
  CommandResult, check_all_or_nothing, read_file_bytes, run_command, set_disk_fault, write_file,
}
import ./samples

// A level's source, a route through it, and splits of that route.
data Sample { source: Str, route: Str, splits: Str = "" }

const foundry_source: Str = embed "../demo/foundry.txt"
const foundry_route: Str = embed "../demo/route.txt"
const foundry = Sample { source: foundry_source, route: foundry_route }

// Runs a test's commands on a machine that has just these files.
fn with_files(files: [(Str, [u8])], scene: fn()) {
  scenarios.run(main, autostart: false, files: files, scene)
}

// The machine has the sample's `source`, `route` and `splits`, and the source built as `level`.
fn with_level(sample: Sample, scene: fn()) {
  with_files(
    [("source", sample.source), ("route", sample.route), ("splits", sample.splits)],
    () => {
      expect run_command("build source -o level") == CommandResult {}
      scene()
    },
  )
}

fn bytes_of(path: Str) -> List<u8> { read_file_bytes(path) else panic("there's no {path}") }

fn failed(exit_code: Int, message: Str) -> CommandResult {
  CommandResult { exit_code, stderr: "practice: {message}\n" }
}

test "build writes a level file" with scenarios {
  with_level(foundry, () => {
    expect level_file.decode(bytes_of("level")).level.objects.size == 16
  })
}

test "build says what's wrong, and writes nothing" with scenarios {
  with_files([("bad", "empty\nfire it\n"), ("source", foundry.source)], () => {
    expect run_command("build bad -o out")
      == failed(2, "bad: line 2: there's no object called `it`")
    expect run_command("build missing -o out") == failed(2, "missing: no such file or folder")
    expect read_file_bytes("out") is none
    expect run_command("build source -o ./source")
      == failed(2, "source is an input, so --out can't replace it")
    expect run_command("build source -o no/out") == failed(3, "no/out: no such file or folder")
  })
}

test "build refuses a start inside a wall too" with scenarios {
  with_files([("rock", "solid\nstart 0,0,0 facing 0\n")], () => {
    expect run_command("build rock -o out") == failed(
      1,
      "rock: can't start at 0,0,0: the player's box, from -16,-16,0 to 16,16,56, would be inside a wall",
    )
    expect read_file_bytes("out") is none
  })
}

test "build judges the start by the doors as the level begins" with scenarios {
  with_files([], () => {
    doorway = "empty\nstart 0,0,0 facing 0\ndoor far 90,0,0 99,9,9\ndoor gate 0,0,0 9,9,9\n"
    write_file("closed", doorway + each("", "state far open"))
    expect run_command("build closed -o out") == failed(
      1,
      "closed: can't start at 0,0,0: the player's box, from -16,-16,0 to 16,16,56, would be inside the closed door gate",
    )
    expect read_file_bytes("out") is none

    write_file("open", doorway + "state gate open")
    expect run_command("build open -o out") == CommandResult {}
  })
}

test "whatever fails, build writes a whole level or nothing" with scenarios {
  with_files([("source", foundry.source)], () => check_all_or_nothing("build source -o out"))
}

test "what show prints builds back to the same file" with scenarios {
  with_level(foundry, () => {
    write_file("shown", run_command("show level").stdout)
    expect run_command("build shown -o again") == CommandResult {}
    expect read_file_bytes("again") == read_file_bytes("level")
    expect run_command("show source") == failed(2, "source: it isn't a level file")
  })
}

test "make saves the state that the route leaves" with scenarios {
  with_level(foundry, () => {
    expect run_command(
      "make level route --tick 1590 --start 1200,256,0 --facing 5 -o out"
    ).exit_code == 0
    expect run_command("show out").stdout.ends_with("""
      start 1200,256,0 facing 5
      state entrance spent
      state red_key taken
      state key_panel spent
      state gate open
      state north_valve spent
      state south_valve spent
      state valves spent
      state furnace_door open
      state armor taken
      state crusher open
      state shutter_button on
      state shutter open
      state secrets 1
      pending crusher_cycle 130
      pending shutter_timer 210

      """)
  })
}

test "by default, make plays the whole route and keeps the way that the player faces"
    with scenarios {
  with_level(foundry, () => {
    write_file("nothing", "")
    _ = run_command("make level nothing --start 64,64,0 --facing 90 -o turned")
    _ = run_command("make turned route --start 64,64,0 -o implicit")
    _ = run_command("make level route --start 64,64,0 --facing 90 --tick 1900 -o explicit")
    expect read_file_bytes("implicit") is some(file) and read_file_bytes("explicit") == file
  })
}

test "a route whose lines end in CR alone is played" with scenarios {
  with_level(foundry, () => {
    write_file("old_route", foundry.route.replace("\n", "\r"))
    expect run_command("make level old_route --tick 1590 --start 1200,256,0 -o out")
      == run_command("make level route --tick 1590 --start 1200,256,0 -o out")
  })
}

test "make refuses a bad start or a bad input, and leaves the output as it was" with scenarios {
  with_level(foundry, () => {
    write_file("out", "old")
    expect run_command("make level route --start -5,64,0 -o out") == failed(
      1,
      "can't start at -5,64,0: the player's box, from -21,48,0 to 11,80,56, would be inside a wall",
    )
    expect run_command("make level route --start 528,256,0 --tick 409 -o out").stderr
      .ends_with("would be inside the closed door gate\n")
    expect run_command("make route route --start 64,64,0 -o out")
      == failed(2, "route: it isn't a level file")
    expect run_command("make level source --start 64,64,0 -o out")
      == failed(2, "source: line 10: expected a tick and an object's name")
    bad_option = each("--start 1,2", "--start 64,64,0 --facing 360", "--start 64,64,0 --tick -1")
    expect run_command("make level route {bad_option} -o out").exit_code == 2
    expect read_file_bytes("out") == "old".bytes
  })
}

const bad_facing = failed(2, "--facing has to be an integer from 0 to 359 (see --help)")

fn make_facing(degrees: Str) -> CommandResult {
  run_command("make level route --start 64,64,0 --facing {degrees} -o out")
}

test "a --facing that's out of range is told the real limit" with scenarios {
  with_level(foundry, () => {
    expect make_facing(each("-90", "70000", "360")) == bad_facing
  })
}

test "a whole number of any size is either the facing, or is told the limit" (seed: u64)
    with scenarios {
  var rng = random.new(seed)
  with_level(foundry, () => {
    for digits in [1, 2, 3, 5, 10, 19, 20, 40] {
      number = ["", "-"][rng.below(2)] + List.filled_by(digits, _ => "{rng.below(10)}").join("")
      if number.to_int() is some(degrees) and 0 <= degrees <= 359 {
        expect make_facing(number).exit_code == 0
        expect run_command("show out").stdout.contains(" facing {degrees}\n")
      } else {
        expect make_facing(number) == bad_facing
      }
    }
  })
}

test "make never replaces its inputs" with scenarios {
  with_level(foundry, () => {
    input = each("level", "route")
    expect run_command("make level route --start 64,64,0 -o ./{input}")
      == failed(2, "{input} is an input, so --out can't replace it")
  })
}

test "whatever fails, make writes a whole level or nothing" with scenarios {
  with_level(foundry, () => check_all_or_nothing("make level route --start 64,64,0 -o out"))
}

test "an output that only looks like a device's is saved" with scenarios {
  with_level(foundry, () => {
    out = each("dev/out", "/devel/out", "/dev/shm/out", "/tmp/sys/out")
    write_file(out, "old")
    expect run_command("build source -o {out}") == CommandResult {}
    expect read_file_bytes(out) == read_file_bytes("level")
  })
}

// ## Cutting a level twice

// It's laid out as `show` prints it.
const mill_objects = """
  plane 0,0,1 0
    solid
  empty

  trigger plate 100,0,0 120,100,8 once
    fire pair
    fire clock
  switch lever 150,0,32 170,20,64
    fire pair
  counter pair 2
    open gate
  door gate 200,0,0 210,100,100
  delay clock 40
    toggle press
    fire clock
  door press 300,0,0 340,100,100
  delay fuse 100
    close gate


  """

const mill = Sample {
  source: "{mill_objects}start 50,50,0 facing 90\npending fuse 500\npending fuse 25",
  route: "10 plate\n20 plate\n30 lever\n95 lever\n",
}

test "a practice level can be cut again, and its events run on" with scenarios {
  with_level(mill, () => {
    expect run_command("make level route --tick 60 --start 320,50,0 -o mid") == CommandResult {
      stdout: """
        The practice level begins at tick 60 of the route.

        start          50,50,0 -> 320,50,0      as you asked
        trigger plate  ready -> spent           touched on tick 10 (route line 1)
        switch lever   off -> on                touched on tick 30 (route line 3)
        counter pair   0 of 2 -> 2 of 2, spent  by lever on tick 30 (route line 3)
        door gate      closed -> open           by pair on tick 30 (route line 3)
        door press     closed -> open           by clock on tick 50 (route line 1)
        delay fuse     25 ticks left -> gone    went off on tick 25
        delay fuse     500 ticks left -> 440    was already running
        delay clock    started, 30 ticks left   by clock on tick 50 (route line 1)

        Note: route line 2 did nothing, since plate was already spent.
        Note: left out 1 touch after tick 60.
        Note: the player starts in door press, which is open for now.

        """,
    }

    write_file("rest", "35 lever\n")
    expect run_command("make mid rest --start 356,50,0 --facing 0 -o late") == CommandResult {
      stdout: """
        The practice level begins at tick 35 of the route.

        start         320,50,0 -> 356,50,0    as you asked
        facing        90 -> 0                 as you asked
        switch lever  on -> off               touched on tick 35 (route line 1)
        door press    open -> closed          by clock on tick 30 (an event that the level had)
        delay clock   30 ticks left -> gone   went off on tick 30
        delay fuse    440 ticks left -> 405   was already running
        delay clock   started, 35 ticks left  by clock on tick 30 (an event that the level had)

        """,
    }

    opening = """
      start 356,50,0 facing 0
      state plate spent
      state pair spent
      state gate open
      pending clock 35
      pending fuse 405

      """
    expect run_command("show late") == CommandResult { stdout: mill_objects + opening }
  })
}

test "a door that closes on the very tick blocks the start" with scenarios {
  with_level(mill, () => {
    expect run_command("make level route --tick 90 --start 355,50,0 -o out") == failed(
      1,
      "can't start at 355,50,0: the player's box, from 339,34,0 to 371,66,56, would be inside the closed door press",
    )
  })
}

test "an empty route begins at tick 0, and changes none of the level's events" with scenarios {
  with_level(mill, () => {
    write_file("route", "# nothing yet\n")
    expect run_command("make level route --start 50,50,9 --floor -o out") == CommandResult {
      stdout: "The practice level begins at tick 0 of the route.\n\nNothing had to change.\n",
    }
  })
}

test "a tick that goes back is an error, even after --tick" with scenarios {
  with_level(mill, () => {
    write_file("route", "10 plate\n30 lever\n29 lever\n")
    expect run_command("make level route --tick 10 --start 50,50,0 -o out")
      == failed(2, "route: line 3: tick 29 is earlier than tick 30, on line 2")
  })
}

test "pack refuses two names that differ only in case" with scenarios {
  with_level(mill, () => {
    write_file("splits", "Gate after lever 250,50,0\ngate tick 0 50,50,0\n")
    expect run_command("pack level route splits -o pack")
      == failed(2, "splits: line 2: the name `gate` is already used on line 1, ignoring case")
  })
}

// ## The floor

const yard_source = """
  # No ground at all west of x = 0. A floor east of it, and a ramp from x = 400.
  plane 1,0,0 0
    empty
  plane 0,0,1 0
    solid
  plane -1,0,2 -400
    solid
  empty

  pickup key 20,200,0 40,220,20
  switch panel 60,200,32 80,220,64 needs key
    open hatch
    fire timer
  delay timer 50
    close hatch
  door hatch 100,0,100 200,100,101
  trigger mat 100,0,0 200,100,8 once

  start 50,50,0 facing 0
  """

const yard_splits = """
  # The yard
  late after panel:2 150,50,300 floor
  lid 1 before panel 150,50,300 floor facing 90
  ramp tick 120 501,50,2000000000 floor
  air after key 150,50,300 facing 180
  """

const yard = Sample {
  source: yard_source,
  route: "10 panel\n20 key\n100 panel\n300 panel\n",
  splits: yard_splits,
}

test "--floor drops through an open door, and the notes are about the landing place"
    with scenarios {
  with_level(yard, () => {
    expect run_command("make level route --tick 149 --start 150,50,90 --floor -o dropped")
      == CommandResult {
        stdout: """
          The practice level begins at tick 149 of the route.

          start         50,50,0 -> 150,50,0   dropped from 150,50,90
          pickup key    in place -> taken     touched on tick 20 (route line 2)
          switch panel  off -> on             touched on tick 100 (route line 3)
          door hatch    closed -> open        by panel on tick 100 (route line 3)
          delay timer   started, 1 tick left  by panel on tick 100 (route line 3)

          Note: route line 1 did nothing, since panel needs key.
          Note: left out 1 touch after tick 149.
          Note: the player starts in trigger mat, which isn't spent.

          """,
      }

    _ = run_command("make level route --tick 149 --start 150,50,0 -o placed")
    expect read_file_bytes("dropped") is some(file) and read_file_bytes("placed") == file
  })
}

test "--floor changes nothing for a start that's on the floor, or blocked" with scenarios {
  with_level(yard, () => {
    command =
      "make level route --tick 150 --start {each("150,50,101", "150,50,90", "501,50,58")} -o out"
    expect run_command("{command} --floor") == run_command(command)
  })
}

test "a drop onto the level's own start isn't a change" with scenarios {
  with_level(yard, () => {
    expect run_command("make level route --tick 0 --start 50,50,9 --floor -o out").stdout
      .contains("Nothing had to change.")
    expect read_file_bytes("out") == read_file_bytes("level")
  })
}

test "--floor refuses a start that has nothing under it" with scenarios {
  with_level(yard, () => {
    expect run_command("make level route --start -16,50,300 --floor -o out")
      == failed(1, "can't start at -16,50,300: there's no floor under the player")
    expect read_file_bytes("out") is none
  })
}

// ## Packs

fn run_pack(splits_text: Str, folder: Str = "pack") -> CommandResult {
  write_file("splits", splits_text)
  run_command("pack level route splits -o {folder}")
}

fn yard_pack() -> List<List<u8>?> {
  ["late", "lid", "ramp", "air"].map(name => read_file_bytes("pack/{name}.lvl"))
}

test "pack saves and explains a level for each split" with scenarios {
  with_level(yard, () => {
    expect run_pack(yard.splits) == CommandResult {
      stdout: """
        == late ==
        The practice level begins at tick 300 of the route.

        start        50,50,0 -> 150,50,0     dropped from 150,50,300
        pickup key   in place -> taken       touched on tick 20 (route line 2)
        door hatch   closed -> open          by panel on tick 300 (route line 4)
        delay timer  started, 50 ticks left  by panel on tick 300 (route line 4)

        Note: route line 1 did nothing, since panel needs key.
        Note: the player starts in trigger mat, which isn't spent.

        == lid ==
        The practice level begins at tick 99 of the route.

        start       50,50,0 -> 150,50,101  dropped from 150,50,300
        facing      0 -> 90                as you asked
        pickup key  in place -> taken      touched on tick 20 (route line 2)

        Note: route line 1 did nothing, since panel needs key.
        Note: left out 2 touches after tick 99.

        == ramp ==
        The practice level begins at tick 120 of the route.

        start         50,50,0 -> 501,50,59    dropped from 501,50,2000000000
        pickup key    in place -> taken       touched on tick 20 (route line 2)
        switch panel  off -> on               touched on tick 100 (route line 3)
        door hatch    closed -> open          by panel on tick 100 (route line 3)
        delay timer   started, 30 ticks left  by panel on tick 100 (route line 3)

        Note: route line 1 did nothing, since panel needs key.
        Note: left out 1 touch after tick 120.

        == air ==
        The practice level begins at tick 20 of the route.

        start       50,50,0 -> 150,50,300  as you asked
        facing      0 -> 180               as you asked
        pickup key  in place -> taken      touched on tick 20 (route line 2)

        Note: route line 1 did nothing, since panel needs key.
        Note: left out 2 touches after tick 20.

        """,
    }

    expect run_command("show pack/lid.lvl").stdout == """
      plane 1,0,0 0
        empty
      plane 0,0,1 0
        solid
      plane -1,0,2 -400
        solid
      empty

      pickup key 20,200,0 40,220,20
      switch panel 60,200,32 80,220,64 needs key
        open hatch
        fire timer
      delay timer 50
        close hatch
      door hatch 100,0,100 200,100,101
      trigger mat 100,0,0 200,100,8 once

      start 150,50,101 facing 90
      state key taken

      """
  })
}

test "pack replaces its own levels, and leaves other files alone" with scenarios {
  with_level(yard, () => {
    expect run_pack(yard.splits).exit_code == 0
    before = yard_pack()
    expect run_pack("lid tick 0 50,50,0").exit_code == 0
    expect yard_pack() == [before[0], read_file_bytes("level"), before[2], before[3]]
  })
}

test "each level and explanation is make's, whatever the other splits are" (seed: u64)
    with scenarios {
  var rng = random.new(seed)
  with_level(yard, () => {
    var splits_text = "", explanations = List<Text>()
    for id in 0..rng.between(1, 4) {
      (tick, lead) = (rng.below(400), rng.between(1, 100))
      whens: List<(Text, Int)> = [
        ("tick {tick}", tick),
        ("after key", 20),
        ("after panel:2", 300),
        ("{lead} before panel", 100 - lead),
      ]
      (when, at) = whens[rng.below(4)]
      point = "{rng.below(600)},50,{rng.between(110, 300)}"
      options = ["", " --floor"][rng.below(2)] + ["", " --facing {rng.below(360)}"][rng.below(2)]
      splits_text.add("s{id} {when} {point}{options.replace("--", "")}\n")
      made = run_command("make level route --tick {at} --start {point}{options} -o s{id}")
      explanations.push("== s{id} ==\n{made.stdout}")
    }

    expect run_pack(splits_text, "new/pack") == CommandResult { stdout: explanations.join("\n") }
    for id in 0..explanations.size {
      expect read_file_bytes("new/pack/s{id}.lvl") is some(file)
        and read_file_bytes("s{id}") == file
    }
  })
}

test "pack names every refused split, and leaves the old pack" with scenarios {
  with_level(yard, () => {
    _ = run_pack(yard.splits)
    before = yard_pack()
    refused = "lid tick 0 50,50,0\nburied tick 0 501,50,58 floor\nshut tick 150 150,50,90\nvoid tick 0 -16,50,9 floor"
    expect run_pack(refused) == CommandResult {
      exit_code: 1,
      stderr: """
        practice: splits: line 2: buried can't start at 501,50,58: the player's box, from 485,34,58 to 517,66,114, would be inside a wall
        practice: splits: line 3: shut can't start at 150,50,90: the player's box, from 134,34,90 to 166,66,146, would be inside the closed door hatch
        practice: splits: line 4: void can't start at -16,50,9: there's no floor under the player

        """,
    }

    expect yard_pack() == before
  })
}

test "bad input comes before a refused start, and leaves the old pack" with scenarios {
  with_level(yard, () => {
    _ = run_pack(yard.splits)
    before = yard_pack()
    expect run_pack("buried tick 0 501,50,58 floor\nthird after panel:3 50,50,0\n") == failed(
      2,
      "splits: line 2: there's no touch 3 of `panel`: the route has 2 that did something",
    )
    expect run_pack("# Nothing yet") == failed(2, "splits: there are no splits")
    expect yard_pack() == before
  })
}

test "a split's name that's too long to save is a bad line" with scenarios {
  with_level(yard, () => {
    name = "n".repeat(each(252..=256))
    expect run_pack("first tick 0 70,50,0\n{name} tick 0 70,50,0\n")
      == failed(2, "splits: line 2: a split's name is up to 251 letters, digits, _ and -")
    expect read_file_bytes("pack/first.lvl") is none
  })
}

test "a split's name can have 251 characters, and an object's 255" with scenarios {
  with_level(yard, () => {
    (split, object) = ("n".repeat(251), "k".repeat(255))
    write_file("source", yard.source.replace("key", object))
    write_file("route", "20 {object}")
    expect run_command("build source -o level") == CommandResult {}
    expect run_pack("{split} after {object} 70,50,0").exit_code == 0
    expect run_command("show pack/{split}.lvl").stdout.ends_with("state {object} taken\n")
  })
}

test "pack never replaces its inputs" with scenarios {
  with_level(yard, () => {
    _ = run_pack(yard.splits)
    write_file("splits", "late tick 0 50,50,0\nburied tick 0 50,50,-1\nlid tick 0 50,50,0")
    input = each("level", "route", "splits")
    write_file("pack/lid.lvl", bytes_of(input))
    before = yard_pack()
    expect run_command("pack {"level route splits".replace(input, "pack/lid.lvl")} -o ./pack")
      == failed(2, "pack/lid.lvl is an input, so --out can't replace it")
    expect run_command("pack level route splits -o {input}")
      == failed(2, "{input} is an input, so --out can't replace it")
    expect yard_pack() == before
  })
}

test "a link with a level's name comes before a refused start, and leaves the old pack"
    with scenarios {
  with_level(yard, () => {
    _ = run_pack(yard.splits)
    before = yard_pack()
    scenarios.main_host().run_function(() => file_details.make_symlink("lid.lvl", "pack/link.lvl"))
    expect run_pack("lid tick 0 50,50,0\nburied tick 0 50,50,-1\nlink tick 0 50,50,0")
      == failed(2, "pack/link.lvl is a symbolic link, so a level can't be saved there")
    expect yard_pack() == before
  })
}

test "if the disk fails, pack names the file, and each level is the old one or the new"
    with scenarios {
  with_level(yard, () => {
    _ = run_pack(yard.splits)
    new = yard_pack()
    for name in ["late", "lid", "ramp", "air"] { write_file("pack/{name}.lvl", "old") }
    set_disk_fault(:error_after(each(0..8)), checks_next_run: false)
    result = run_command("pack level route splits -o pack")
    expect result.exit_code == 3 and result.stdout == ""
    expect result.stderr.starts_with("practice: pack")
    for at, file in yard_pack() { expect file == "old".bytes or file == new[at] }
  })
}

test "whatever fails, pack replaces a level whole or not at all" with scenarios {
  with_level(yard, () => {
    _ = run_pack(yard.splits)
    write_file("splits", "lid tick 0 50,50,0")
    check_all_or_nothing("pack level route splits -o pack")
  })
}

// ## Pruning

const hall_source = """
  plane 0,0,1 0
  solid
  empty
  switch lever 100,0,32 120,20,64
  open gate
  pickup key 100,0,0 120,20,20
  open gate
  door gate 200,0,0 210,100,100
  start 50,50,0 facing 0

  """

const gate_split = "gate after lever 150,50,0\n"
const hall = Sample { source: hall_source, route: "30 lever\n", splits: gate_split }

const gate_explained = """
  == gate ==
  The practice level begins at tick 30 of the route.

  start         50,50,0 -> 150,50,0  as you asked
  switch lever  off -> on            touched on tick 30 (route line 1)
  door gate     closed -> open       by lever on tick 30 (route line 1)

  """

const drop_explained = """
  The practice level begins at tick 60 of the route.

  start         50,50,0 -> 300,50,0  dropped from 300,50,80
  switch lever  off -> on            touched on tick 30 (route line 1)
  door gate     closed -> open       by lever on tick 30 (route line 1)

  """

const prune_hall = "pack level route splits -o pack --prune"

// Each gets the bytes of `stale`, a practice level that no split asks for.
fn put_in_pack(names: [Str]) {
  expect run_command("make level route --start 400,50,0 -o stale").exit_code == 0
  for name in names { write_file("pack/{name}", bytes_of("stale")) }
}

fn is_in_pack(name: Str) -> Bool { read_file_bytes("pack/{name}") is not none }

// Gives the pack a second split, and returns what `pack` should print for the two.
fn set_second_split(name: Str) -> Text {
  write_file("splits", "{gate_split}{name} tick 60 300,50,80 floor\n")
  "{gate_explained}\n== {name} ==\n{drop_explained}"
}

test "--prune prints only the explanations if there's nothing to remove" with scenarios {
  with_level(hall, () => {
    explained = set_second_split("ramp")
    expect run_command(prune_hall) == CommandResult { stdout: explained }
  })
}

test "a renamed split's level stays until --prune, which saves the same levels" with scenarios {
  with_level(hall, () => {
    _ = set_second_split("ramp")
    expect run_command(prune_hall).exit_code == 0
    explained = set_second_split("slope")
    expect run_command("pack level route splits -o pack") == CommandResult { stdout: explained }
    expect is_in_pack("ramp.lvl")
    unpruned = ["gate", "slope"].map(name => bytes_of("pack/{name}.lvl"))

    expect run_command(prune_hall) == CommandResult { stdout: "{explained}\nRemoved ramp.lvl.\n" }
    expect run_command("show pack/ramp.lvl") == failed(2, "pack/ramp.lvl: no such file or folder")
    expect ["gate", "slope"].map(name => bytes_of("pack/{name}.lvl")) == unpruned
  })
}

test "--prune removes the level of a split that was dropped" with scenarios {
  with_level(hall, () => {
    _ = set_second_split("slope")
    expect run_command(prune_hall).exit_code == 0
    write_file("splits", gate_split)
    expect run_command("pack level route splits --prune --out pack")
      == CommandResult { stdout: "{gate_explained}\nRemoved slope.lvl.\n" }
  })
}

test "pack leaves files that aren't named like levels, or don't hold one" with scenarios {
  with_level(hall, () => {
    others = ["gate.LVL", "gate.lvl.bak", "my best.lvl", "notes.txt", "kept.lvl/deep.lvl"]
    put_in_pack(others + ["ramp.lvl"])
    write_file("pack/Zed.lvl", "not a level\n")
    write_file("pack/ramp-2.lvl", "")
    expect run_command("pack level route splits -o pack")
      == CommandResult { stdout: gate_explained }
    expect run_command(prune_hall)
      == CommandResult { stdout: "{gate_explained}\nRemoved ramp.lvl.\n" }
    for name in others { expect read_file_bytes("pack/{name}") == bytes_of("stale") }
    expect is_in_pack("Zed.lvl") and is_in_pack("ramp-2.lvl")
  })
}

test "--prune removes nothing if a split is refused or bad" with scenarios {
  with_level(hall, () => {
    expect run_command(prune_hall).exit_code == 0
    put_in_pack(["ramp.lvl"])
    write_file("refused", "shut tick 0 205,50,0\n")
    refused = run_command("pack level route refused -o pack --prune")
    expect refused.exit_code == 1 and refused.stdout == "" and refused.stderr.contains("shut")
    expect run_command("pack level route source -o pack --prune").exit_code == 2
    expect is_in_pack("gate.lvl") and is_in_pack("ramp.lvl")
  })
}

// Puts two originals in the pack's folder, hall.lvl and cave.lvl, with a file that's no level, and
// three levels that were made from hall.lvl by a route that takes the key.
fn mix_originals_into_pack() {
  write_file("pack/hall.lvl", bytes_of("level"))
  write_file("cave", hall.source.replace("0,0,1 0", "0,0,1 -10").replace("start 50", "start 60"))
  expect run_command("build cave -o pack/cave.lvl") == CommandResult {}
  write_file("pack/scrap.lvl", "not a level\n")

  write_file("route", "30 key\n")
  write_file("splits", "early tick 10 70,50,0\nmid after key 150,50,0\nlate tick 60 300,50,0")
  expect removed_by("pack pack/hall.lvl route splits -o pack --prune") == []
}

fn are_originals_kept() -> Bool {
  ["hall.lvl", "cave.lvl", "scrap.lvl"].all(name => is_in_pack(name))
}

// Runs a `pack` that has to succeed, and returns the names that it lists as removed.
fn removed_by(command: Str) -> List<Text> {
  result = run_command(command)
  expect result.exit_code == 0 and result.stderr == ""
  result.stdout.lines().filter_map(line => line.strip_prefix("Removed ")?.strip_suffix(".lvl."))
}

test "--prune from a practice level keeps its original, and the levels from before it"
    with scenarios {
  with_level(hall, () => {
    mix_originals_into_pack()
    write_file("route", "# nothing more\n")
    write_file("splits", "last tick 5 400,50,0\n")
    expect run_command("pack pack/mid.lvl route splits -o pack --prune") == CommandResult {
      stdout: """
        == last ==
        The practice level begins at tick 5 of the route.

        start  150,50,0 -> 400,50,0  as you asked

        Removed late.lvl.

        """,
    }

    expect are_originals_kept()
  })
}

test "--prune keeps a copy of the level that it was given" with scenarios {
  with_level(hall, () => {
    mix_originals_into_pack()
    write_file("splits", "new after key 150,50,0\n")
    expect removed_by(prune_hall) == ["early", "late", "mid"]
    expect are_originals_kept()  // hall.lvl is the copy.
  })
}

test "--prune works with the longest name and the largest facing that a split can have"
    with scenarios {
  with_level(hall, () => {
    longest = "n".repeat(251)
    put_in_pack(["a.lvl"])
    write_file("splits", "{longest} after lever 150,50,0 facing 359\n")
    expect removed_by(prune_hall) == ["a"]
    expect is_in_pack("{longest}.lvl")
  })
}

// A model of README.md's rule for what may be pruned, going by what `show` prints: a whole level
// with the given one's walls and objects, in which all that's spent or taken is still so, and that
// isn't a copy of it.
fn model_may_prune(path: Str, given: Str) -> Bool {
  (shown, shown_given) = (run_command("show {path}"), run_command("show {given}"))
  used_up = shown_given.stdout.lines()
    .filter(line => line.words().list() is ["state", _, "spent" | "taken"])
  shown.exit_code == 0
    and shown.stdout.cut_text("\nstart ").0 == shown_given.stdout.cut_text("\nstart ").0
    and used_up.all(line => shown.stdout.lines().has(line))
    and bytes_of(path) != bytes_of(given)
}

// Changes one thing about a level, or damages its file.
fn altered(edit rng: Rng, file: [u8]) -> List<u8> {
  whole = level_file.decode(file).level
  var tree = copy whole.tree, objects = copy whole.objects, damaged = copy file
  id = rng.below(objects.size)
  match rng.below(5) {
    0 => tree = geometry.Tree.of([:solid]) else panic("one leaf is a tree")
    1 => objects[id].name = "other"
    2 => _ = objects[id].links.pop()
    3 => return copy file[..rng.below(file.size)]
    else => {
      damaged[rng.below(file.size)] ^= 1
      return damaged
    }
  }

  level_file.encode(level.Level(tree, objects, whole.opening))
}

test "--prune removes just the old levels that could have been made from the given one" (seed: u64)
    with scenarios {
  var rng = random.new(seed)
  with_files([], () => {
    // A family of levels, each cut from an earlier one, and an altered copy of each.
    played = samples.random_level(edit rng)
    write_file("pack/cut0.lvl", level_file.encode(played))
    for id in 1..4 {
      write_file("route", samples.route_text(samples.random_touches(edit rng, played)))
      options = "--tick {rng.below(10)} --start {rng.between(100, 101)},0,0 -o pack/cut{id}.lvl"
      expect run_command("make pack/cut{rng.below(id)}.lvl route {options}").exit_code == 0
    }

    for id in 0..4 {
      write_file("pack/odd{id}.lvl", altered(edit rng, bytes_of("pack/cut{id}.lvl")))
    }

    names = ["cut", "odd"].flat_map(kind => List.filled_by(4, id => "{kind}{id}"))
    write_file("level", bytes_of("pack/cut{rng.below(4)}.lvl"))
    write_file("splits", "new tick 0 200,0,0")

    expected = names.filter(name => model_may_prune("pack/{name}.lvl", "level"))
    expect removed_by("pack level route splits -o pack --prune") == expected
    expect names.filter(name => not is_in_pack("{name}.lvl")) == expected
  })
}

test "--prune stops at an old level that it can't read" with scenarios {
  with_level(hall, () => {
    put_in_pack(["a.lvl", "b.lvl", "c.lvl"])
    scenarios.main_host().run_function(() => file_details.chmod("pack/b.lvl", 0o200))
    expect run_command(prune_hall) == CommandResult {
      ..failed(3, "pack/b.lvl: access is denied"),
      stdout: "{gate_explained}\nRemoved a.lvl.\n",
    }

    expect is_in_pack("b.lvl") and is_in_pack("c.lvl")
  })
}

test "--prune keeps a level that was saved over a file in another case" with scenarios {
  with_level(hall, () => {
    ignores_case = each(true, false)
    scenarios.main_host().edit_disk(disk => { disk.ignores_case = ignores_case })
    put_in_pack(["Gate.lvl", "ramp.lvl"])
    removed = if ignores_case { "" } else { "Removed Gate.lvl.\n" }
    expect run_command(prune_hall)
      == CommandResult { stdout: "{gate_explained}\n{removed}Removed ramp.lvl.\n" }
    expect run_command("show pack/gate.lvl").stdout.contains("start 150,50,0")
  })
}

test "--prune keeps an input that's named like an old level" with scenarios {
  with_level(hall, () => {
    input = each("level", "route", "splits")
    contents = bytes_of(input)
    write_file("pack/mine.lvl", contents)
    put_in_pack(["a.lvl", "z.lvl"])
    expect run_command(prune_hall.replace(input, "./pack/mine.lvl"))
      == CommandResult { stdout: "{gate_explained}\nRemoved a.lvl.\nRemoved z.lvl.\n" }
    expect read_file_bytes("pack/mine.lvl") == contents
  })
}

test "whichever call of the disk fails, --prune stops there and says what it did" with scenarios {
  with_level(hall, () => {
    old_levels = ["a.lvl", "b.lvl"]
    _ = run_command(prune_hall)
    new = read_file_bytes("pack/gate.lvl")
    var stops = List<(Int, Text)>()
    for calls_before in 0..100 {
      put_in_pack(old_levels + ["gate.lvl"])
      scenarios.main_host().edit_disk(disk => { disk.failing_calls = [calls_before] })
      result = run_command(prune_hall)
      scenarios.main_host().edit_disk(disk => { disk.failing_calls = [] })

      gone = old_levels.filter(name => not is_in_pack(name))
      if result.stdout == "" {  // It failed while reading or saving.
        expect result.exit_code is 2 | 3 and gone.is_empty()
        continue
      }

      expect read_file_bytes("pack/gate.lvl") == new
      expect gone == old_levels[..gone.size]
      expect result.stdout
        == gate_explained
          + ["", "\nRemoved a.lvl.\n", "\nRemoved a.lvl.\nRemoved b.lvl.\n"][gone.size]
      if result.exit_code == 0 {
        expect gone == old_levels
      } else {
        expect result.exit_code == 3
        stops.push_unique((gone.size, result.stderr.trim_prefix("practice: ").cut(':').0))
      }
    }

    // How many had gone, and what was named: at the listing, each removal and the last sync.
    expect stops == [(0, "pack"), (0, "pack/a.lvl"), (1, "pack/b.lvl"), (2, "pack")]
  })
}

test "--prune removes nothing unless every level was saved" with scenarios {
  with_level(hall, () => {
    write_file("splits", gate_split + "stuck tick 0 50,50,0\n")
    put_in_pack(["a.lvl", "stuck.lvl/notes.txt"])
    result = run_command(prune_hall)
    expect result.exit_code == 3 and result.stderr.starts_with("practice: pack/stuck.lvl: ")
    expect is_in_pack("gate.lvl") and is_in_pack("a.lvl")
  })
}

test "--prune works on a disk that can't sync a folder" with scenarios {
  with_level(hall, () => {
    put_in_pack(["a.lvl"])
    scenarios.main_host().edit_disk(disk => { disk.can_sync_folders = false })
    expect run_command(prune_hall) == CommandResult { stdout: "{gate_explained}\nRemoved a.lvl.\n" }
  })
}

test "two runs can prune the same pack at once" with scenarios {
  with_level(hall, () => {
    put_in_pack(["a.lvl", "b.lvl"])
    (first, second) = (scenarios.start_command(prune_hall), scenarios.start_command(prune_hall))
    expect first.wait_for_exit(10s) == 0 and second.wait_for_exit(10s) == 0
    expect is_in_pack("gate.lvl") and not is_in_pack("a.lvl") and not is_in_pack("b.lvl")
  })
}
