// These tests run the real main, with the set-up and the yard in ../main.tests.
import random
import server/scenarios {
  CommandResult, check_all_or_nothing, read_file_bytes, run_command, set_disk_fault, write_file,
}

fn run_pack(splits_text: Str, folder: Str = "pack") -> CommandResult {
  write_file("splits", splits_text)
  run_command("pack level route splits -o {folder}")
}

fn yard_pack() -> List<List<u8>?> {
  ["late", "lid", "ramp", "air"].map(name => read_file_bytes("pack/{name}.lvl"))
}

test "pack saves and explains a level for each split" with scenarios {
  with_level(yard, () => {
    expect run_pack(yard.splits) == CommandResult {
      stdout: """
        == late ==
        The practice level begins at tick 300 of the route.

        start        50,50,0 -> 150,50,0     dropped from 150,50,300
        pickup key   in place -> taken       touched on tick 20 (route line 2)
        door hatch   closed -> open          by panel on tick 300 (route line 4)
        delay timer  started, 50 ticks left  by panel on tick 300 (route line 4)

        Note: route line 1 did nothing, since panel needs key.
        Note: the player starts in trigger mat, which isn't spent.

        == lid ==
        The practice level begins at tick 99 of the route.

        start       50,50,0 -> 150,50,101  dropped from 150,50,300
        facing      0 -> 90                as you asked
        pickup key  in place -> taken      touched on tick 20 (route line 2)

        Note: route line 1 did nothing, since panel needs key.
        Note: left out 2 touches after tick 99.

        == ramp ==
        The practice level begins at tick 120 of the route.

        start         50,50,0 -> 501,50,59    dropped from 501,50,2000000000
        pickup key    in place -> taken       touched on tick 20 (route line 2)
        switch panel  off -> on               touched on tick 100 (route line 3)
        door hatch    closed -> open          by panel on tick 100 (route line 3)
        delay timer   started, 30 ticks left  by panel on tick 100 (route line 3)

        Note: route line 1 did nothing, since panel needs key.
        Note: left out 1 touch after tick 120.

        == air ==
        The practice level begins at tick 20 of the route.

        start       50,50,0 -> 150,50,300  as you asked
        facing      0 -> 180               as you asked
        pickup key  in place -> taken      touched on tick 20 (route line 2)

        Note: route line 1 did nothing, since panel needs key.
        Note: left out 2 touches after tick 20.

        """,
    }

    expect run_command("show pack/lid.lvl").stdout == """
      plane 1,0,0 0
        empty
      plane 0,0,1 0
        solid
      plane -1,0,2 -400
        solid
      empty

      pickup key 20,200,0 40,220,20
      switch panel 60,200,32 80,220,64 needs key
        open hatch
        fire timer
      delay timer 50
        close hatch
      door hatch 100,0,100 200,100,101
      trigger mat 100,0,0 200,100,8 once

      start 150,50,101 facing 90
      state key taken

      """
  })
}

test "pack replaces its own levels, and leaves other files alone" with scenarios {
  with_level(yard, () => {
    expect run_pack(yard.splits).exit_code == 0
    before = yard_pack()
    expect run_pack("lid tick 0 50,50,0").exit_code == 0
    expect yard_pack() == [before[0], read_file_bytes("level"), before[2], before[3]]
  })
}

test "each level and explanation is make's, whatever the other splits are" (seed: u64)
    with scenarios {
  var rng = random.new(seed)
  with_level(yard, () => {
    var splits_text = "", explanations = List<Text>()
    for id in 0..rng.between(1, 4) {
      (tick, lead) = (rng.below(400), rng.between(1, 100))
      whens: List<(Text, Int)> = [
        ("tick {tick}", tick),
        ("after key", 20),
        ("after panel:2", 300),
        ("{lead} before panel", 100 - lead),
      ]
      (when, at) = whens[rng.below(4)]
      point = "{rng.below(600)},50,{rng.between(110, 300)}"
      options = ["", " --floor"][rng.below(2)] + ["", " --facing {rng.below(360)}"][rng.below(2)]
      splits_text.add("s{id} {when} {point}{options.replace("--", "")}\n")
      made = run_command("make level route --tick {at} --start {point}{options} -o s{id}")
      explanations.push("== s{id} ==\n{made.stdout}")
    }

    expect run_pack(splits_text, "new/pack") == CommandResult { stdout: explanations.join("\n") }
    for id in 0..explanations.size {
      expect read_file_bytes("new/pack/s{id}.lvl") is some(file)
        and read_file_bytes("s{id}") == file
    }
  })
}

test "pack names every refused split, and leaves the old pack" with scenarios {
  with_level(yard, () => {
    _ = run_pack(yard.splits)
    before = yard_pack()
    refused = "lid tick 0 50,50,0\nburied tick 0 501,50,58 floor\nshut tick 150 150,50,90\nvoid tick 0 -16,50,9 floor"
    expect run_pack(refused) == CommandResult {
      exit_code: 1,
      stderr: """
        practice: splits: line 2: buried can't start at 501,50,58: the player's box, from 485,34,58 to 517,66,114, would be inside a wall
        practice: splits: line 3: shut can't start at 150,50,90: the player's box, from 134,34,90 to 166,66,146, would be inside the closed door hatch
        practice: splits: line 4: void can't start at -16,50,9: there's no floor under the player

        """,
    }

    expect yard_pack() == before
  })
}

test "bad input comes before a refused start, and leaves the old pack" with scenarios {
  with_level(yard, () => {
    _ = run_pack(yard.splits)
    before = yard_pack()
    expect run_pack("buried tick 0 501,50,58 floor\nthird after panel:3 50,50,0\n") == failed(
      2,
      "splits: line 2: there's no touch 3 of `panel`: the route has 2 that did something",
    )
    expect run_pack("# Nothing yet") == failed(2, "splits: there are no splits")
    expect yard_pack() == before
  })
}

test "a split's name that's too long to save is a bad line" with scenarios {
  with_level(yard, () => {
    name = "n".repeat(each(252..=256))
    expect run_pack("first tick 0 70,50,0\n{name} tick 0 70,50,0\n")
      == failed(2, "splits: line 2: a split's name is up to 251 letters, digits, _ and -")
    expect read_file_bytes("pack/first.lvl") is none
  })
}

test "a split's name can have 251 characters, and an object's 255" with scenarios {
  with_level(yard, () => {
    (split, object) = ("n".repeat(251), "k".repeat(255))
    write_file("source", yard.source.replace("key", object))
    write_file("route", "20 {object}")
    expect run_command("build source -o level") == CommandResult {}
    expect run_pack("{split} after {object} 70,50,0").exit_code == 0
    expect run_command("show pack/{split}.lvl").stdout.ends_with("state {object} taken\n")
  })
}

test "pack never replaces its inputs" with scenarios {
  with_level(yard, () => {
    _ = run_pack(yard.splits)
    write_file("splits", "late tick 0 50,50,0\nburied tick 0 50,50,-1\nlid tick 0 50,50,0")
    input = each("level", "route", "splits")
    write_file("pack/lid.lvl", bytes_of(input))
    before = yard_pack()
    expect run_command("pack {"level route splits".replace(input, "pack/lid.lvl")} -o ./pack")
      == failed(2, "pack/lid.lvl is an input, so --out can't replace it")
    expect run_command("pack level route splits -o {input}")
      == failed(2, "{input} is an input, so --out can't replace it")
    expect yard_pack() == before
  })
}

test "a link with a level's name comes before a refused start, and leaves the old pack"
    with scenarios {
  with_level(yard, () => {
    _ = run_pack(yard.splits)
    before = yard_pack()
    scenarios.main_host().run_function(() => file_details.make_symlink("lid.lvl", "pack/link.lvl"))
    expect run_pack("lid tick 0 50,50,0\nburied tick 0 50,50,-1\nlink tick 0 50,50,0")
      == failed(2, "pack/link.lvl is a symbolic link, so a level can't be saved there")
    expect yard_pack() == before
  })
}

test "if the disk fails, pack names the file, and each level is the old one or the new"
    with scenarios {
  with_level(yard, () => {
    _ = run_pack(yard.splits)
    new = yard_pack()
    for name in ["late", "lid", "ramp", "air"] { write_file("pack/{name}.lvl", "old") }
    set_disk_fault(:error_after(each(0..8)), checks_next_run: false)
    result = run_command("pack level route splits -o pack")
    expect result.exit_code == 3 and result.stdout == ""
    expect result.stderr.starts_with("practice: pack")
    for at, file in yard_pack() { expect file == "old".bytes or file == new[at] }
  })
}

test "whatever fails, pack replaces a level whole or not at all" with scenarios {
  with_level(yard, () => {
    _ = run_pack(yard.splits)
    write_file("splits", "lid tick 0 50,50,0")
    check_all_or_nothing("pack level route splits -o pack")
  })
}
