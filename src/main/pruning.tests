// These tests run the real main, with the set-up in ../main.tests.
import random { Rng }
import server/scenarios { CommandResult, read_file_bytes, run_command, write_file }
import ../samples

const hall_source = """
  plane 0,0,1 0
  solid
  empty
  switch lever 100,0,32 120,20,64
  open gate
  pickup key 100,0,0 120,20,20
  open gate
  door gate 200,0,0 210,100,100
  start 50,50,0 facing 0

  """

const gate_split = "gate after lever 150,50,0\n"
const hall = Sample { source: hall_source, route: "30 lever\n", splits: gate_split }

const gate_explained = """
  == gate ==
  The practice level begins at tick 30 of the route.

  start         50,50,0 -> 150,50,0  as you asked
  switch lever  off -> on            touched on tick 30 (route line 1)
  door gate     closed -> open       by lever on tick 30 (route line 1)

  """

const drop_explained = """
  The practice level begins at tick 60 of the route.

  start         50,50,0 -> 300,50,0  dropped from 300,50,80
  switch lever  off -> on            touched on tick 30 (route line 1)
  door gate     closed -> open       by lever on tick 30 (route line 1)

  """

const prune_hall = "pack level route splits -o pack --prune"

// Each gets the bytes of `stale`, a practice level that no split asks for.
fn put_in_pack(names: [Str]) {
  expect run_command("make level route --start 400,50,0 -o stale").exit_code == 0
  for name in names { write_file("pack/{name}", bytes_of("stale")) }
}

fn is_in_pack(name: Str) -> Bool { read_file_bytes("pack/{name}") is not none }

// Gives the pack a second split, and returns what `pack` should print for the two.
fn set_second_split(name: Str) -> Text {
  write_file("splits", "{gate_split}{name} tick 60 300,50,80 floor\n")
  "{gate_explained}\n== {name} ==\n{drop_explained}"
}

test "--prune prints only the explanations if there's nothing to remove" with scenarios {
  with_level(hall, () => {
    explained = set_second_split("ramp")
    expect run_command(prune_hall) == CommandResult { stdout: explained }
  })
}

test "a renamed split's level stays until --prune, which saves the same levels" with scenarios {
  with_level(hall, () => {
    _ = set_second_split("ramp")
    expect run_command(prune_hall).exit_code == 0
    explained = set_second_split("slope")
    expect run_command("pack level route splits -o pack") == CommandResult { stdout: explained }
    expect is_in_pack("ramp.lvl")
    unpruned = ["gate", "slope"].map(name => bytes_of("pack/{name}.lvl"))

    expect run_command(prune_hall) == CommandResult { stdout: "{explained}\nRemoved ramp.lvl.\n" }
    expect run_command("show pack/ramp.lvl") == failed(2, "pack/ramp.lvl: no such file or folder")
    expect ["gate", "slope"].map(name => bytes_of("pack/{name}.lvl")) == unpruned
  })
}

test "--prune removes the level of a split that was dropped" with scenarios {
  with_level(hall, () => {
    _ = set_second_split("slope")
    expect run_command(prune_hall).exit_code == 0
    write_file("splits", gate_split)
    expect run_command("pack level route splits --prune --out pack")
      == CommandResult { stdout: "{gate_explained}\nRemoved slope.lvl.\n" }
  })
}

test "pack leaves files that aren't named like levels, or don't hold one" with scenarios {
  with_level(hall, () => {
    others = ["gate.LVL", "gate.lvl.bak", "my best.lvl", "notes.txt", "kept.lvl/deep.lvl"]
    put_in_pack(others + ["ramp.lvl"])
    write_file("pack/Zed.lvl", "not a level\n")
    write_file("pack/ramp-2.lvl", "")
    expect run_command("pack level route splits -o pack")
      == CommandResult { stdout: gate_explained }
    expect run_command(prune_hall)
      == CommandResult { stdout: "{gate_explained}\nRemoved ramp.lvl.\n" }
    for name in others { expect read_file_bytes("pack/{name}") == bytes_of("stale") }
    expect is_in_pack("Zed.lvl") and is_in_pack("ramp-2.lvl")
  })
}

test "--prune removes nothing if a split is refused or bad" with scenarios {
  with_level(hall, () => {
    expect run_command(prune_hall).exit_code == 0
    put_in_pack(["ramp.lvl"])
    write_file("refused", "shut tick 0 205,50,0\n")
    refused = run_command("pack level route refused -o pack --prune")
    expect refused.exit_code == 1 and refused.stdout == "" and refused.stderr.contains("shut")
    expect run_command("pack level route source -o pack --prune").exit_code == 2
    expect is_in_pack("gate.lvl") and is_in_pack("ramp.lvl")
  })
}

// Puts two originals in the pack's folder, hall.lvl and cave.lvl, with a file that's no level, and
// three levels that were made from hall.lvl by a route that takes the key.
fn mix_originals_into_pack() {
  write_file("pack/hall.lvl", bytes_of("level"))
  write_file("cave", hall.source.replace("0,0,1 0", "0,0,1 -10").replace("start 50", "start 60"))
  expect run_command("build cave -o pack/cave.lvl") == CommandResult {}
  write_file("pack/scrap.lvl", "not a level\n")

  write_file("route", "30 key\n")
  write_file("splits", "early tick 10 70,50,0\nmid after key 150,50,0\nlate tick 60 300,50,0")
  expect removed_by("pack pack/hall.lvl route splits -o pack --prune") == []
}

fn are_originals_kept() -> Bool {
  ["hall.lvl", "cave.lvl", "scrap.lvl"].all(name => is_in_pack(name))
}

// Runs a `pack` that has to succeed, and returns the names that it lists as removed.
fn removed_by(command: Str) -> List<Text> {
  result = run_command(command)
  expect result.exit_code == 0 and result.stderr == ""
  result.stdout.lines().filter_map(line => line.strip_prefix("Removed ")?.strip_suffix(".lvl."))
}

test "--prune from a practice level keeps its original, and the levels from before it"
    with scenarios {
  with_level(hall, () => {
    mix_originals_into_pack()
    write_file("route", "# nothing more\n")
    write_file("splits", "last tick 5 400,50,0\n")
    expect run_command("pack pack/mid.lvl route splits -o pack --prune") == CommandResult {
      stdout: """
        == last ==
        The practice level begins at tick 5 of the route.

        start  150,50,0 -> 400,50,0  as you asked

        Removed late.lvl.

        """,
    }

    expect are_originals_kept()
  })
}

test "--prune keeps a copy of the level that it was given" with scenarios {
  with_level(hall, () => {
    mix_originals_into_pack()
    write_file("splits", "new after key 150,50,0\n")
    expect removed_by(prune_hall) == ["early", "late", "mid"]
    expect are_originals_kept()  // hall.lvl is the copy.
  })
}

test "--prune works with the longest name and the largest facing that a split can have"
    with scenarios {
  with_level(hall, () => {
    longest = "n".repeat(251)
    put_in_pack(["a.lvl"])
    write_file("splits", "{longest} after lever 150,50,0 facing 359\n")
    expect removed_by(prune_hall) == ["a"]
    expect is_in_pack("{longest}.lvl")
  })
}

// A model of README.md's rule for what may be pruned, going by what `show` prints: a whole level
// with the given one's walls and objects, in which all that's spent or taken is still so, and that
// isn't a copy of it.
fn model_may_prune(path: Str, given: Str) -> Bool {
  (shown, shown_given) = (run_command("show {path}"), run_command("show {given}"))
  used_up = shown_given.stdout.lines()
    .filter(line => line.words().list() is ["state", _, "spent" | "taken"])
  shown.exit_code == 0
    and shown.stdout.cut_text("\nstart ").0 == shown_given.stdout.cut_text("\nstart ").0
    and used_up.all(line => shown.stdout.lines().has(line))
    and bytes_of(path) != bytes_of(given)
}

// Changes one thing about a level, or damages its file.
fn altered(edit rng: Rng, file: [u8]) -> List<u8> {
  whole = level_file.decode(file).level
  var tree = copy whole.tree, objects = copy whole.objects, damaged = copy file
  id = rng.below(objects.size)
  match rng.below(5) {
    0 => tree = geometry.Tree.of([:solid]) else panic("one leaf is a tree")
    1 => objects[id].name = "other"
    2 => _ = objects[id].links.pop()
    3 => return copy file[..rng.below(file.size)]
    else => {
      damaged[rng.below(file.size)] ^= 1
      return damaged
    }
  }

  level_file.encode(level.Level(tree, objects, whole.opening))
}

test "--prune removes just the old levels that could have been made from the given one" (seed: u64)
    with scenarios {
  var rng = random.new(seed)
  with_files([], () => {
    // A family of levels, each cut from an earlier one, and an altered copy of each.
    played = samples.random_level(edit rng)
    write_file("pack/cut0.lvl", level_file.encode(played))
    for id in 1..4 {
      write_file("route", samples.route_text(samples.random_touches(edit rng, played)))
      options = "--tick {rng.below(10)} --start {rng.between(100, 101)},0,0 -o pack/cut{id}.lvl"
      expect run_command("make pack/cut{rng.below(id)}.lvl route {options}").exit_code == 0
    }

    for id in 0..4 {
      write_file("pack/odd{id}.lvl", altered(edit rng, bytes_of("pack/cut{id}.lvl")))
    }

    names = ["cut", "odd"].flat_map(kind => List.filled_by(4, id => "{kind}{id}"))
    write_file("level", bytes_of("pack/cut{rng.below(4)}.lvl"))
    write_file("splits", "new tick 0 200,0,0")

    expected = names.filter(name => model_may_prune("pack/{name}.lvl", "level"))
    expect removed_by("pack level route splits -o pack --prune") == expected
    expect names.filter(name => not is_in_pack("{name}.lvl")) == expected
  })
}

test "--prune stops at an old level that it can't read" with scenarios {
  with_level(hall, () => {
    put_in_pack(["a.lvl", "b.lvl", "c.lvl"])
    scenarios.main_host().run_function(() => file_details.chmod("pack/b.lvl", 0o200))
    expect run_command(prune_hall) == CommandResult {
      ..failed(3, "pack/b.lvl: access is denied"),
      stdout: "{gate_explained}\nRemoved a.lvl.\n",
    }

    expect is_in_pack("b.lvl") and is_in_pack("c.lvl")
  })
}

test "--prune keeps a level that was saved over a file in another case" with scenarios {
  with_level(hall, () => {
    ignores_case = each(true, false)
    scenarios.main_host().edit_disk(disk => { disk.ignores_case = ignores_case })
    put_in_pack(["Gate.lvl", "ramp.lvl"])
    removed = if ignores_case { "" } else { "Removed Gate.lvl.\n" }
    expect run_command(prune_hall)
      == CommandResult { stdout: "{gate_explained}\n{removed}Removed ramp.lvl.\n" }
    expect run_command("show pack/gate.lvl").stdout.contains("start 150,50,0")
  })
}

test "--prune keeps an input that's named like an old level" with scenarios {
  with_level(hall, () => {
    input = each("level", "route", "splits")
    contents = bytes_of(input)
    write_file("pack/mine.lvl", contents)
    put_in_pack(["a.lvl", "z.lvl"])
    expect run_command(prune_hall.replace(input, "./pack/mine.lvl"))
      == CommandResult { stdout: "{gate_explained}\nRemoved a.lvl.\nRemoved z.lvl.\n" }
    expect read_file_bytes("pack/mine.lvl") == contents
  })
}

test "whichever call of the disk fails, --prune stops there and says what it did" with scenarios {
  with_level(hall, () => {
    old_levels = ["a.lvl", "b.lvl"]
    _ = run_command(prune_hall)
    new = read_file_bytes("pack/gate.lvl")
    var stops = List<(Int, Text)>()
    for calls_before in 0..100 {
      put_in_pack(old_levels + ["gate.lvl"])
      scenarios.main_host().edit_disk(disk => { disk.failing_calls = [calls_before] })
      result = run_command(prune_hall)
      scenarios.main_host().edit_disk(disk => { disk.failing_calls = [] })

      gone = old_levels.filter(name => not is_in_pack(name))
      if result.stdout == "" {  // It failed while reading or saving.
        expect result.exit_code is 2 | 3 and gone.is_empty()
        continue
      }

      expect read_file_bytes("pack/gate.lvl") == new
      expect gone == old_levels[..gone.size]
      expect result.stdout
        == gate_explained
          + ["", "\nRemoved a.lvl.\n", "\nRemoved a.lvl.\nRemoved b.lvl.\n"][gone.size]
      if result.exit_code == 0 {
        expect gone == old_levels
      } else {
        expect result.exit_code == 3
        stops.push_unique((gone.size, result.stderr.trim_prefix("practice: ").cut(':').0))
      }
    }

    // How many had gone, and what was named: at the listing, each removal and the last sync.
    expect stops == [(0, "pack"), (0, "pack/a.lvl"), (1, "pack/b.lvl"), (2, "pack")]
  })
}

test "--prune removes nothing unless every level was saved" with scenarios {
  with_level(hall, () => {
    write_file("splits", gate_split + "stuck tick 0 50,50,0\n")
    put_in_pack(["a.lvl", "stuck.lvl/notes.txt"])
    result = run_command(prune_hall)
    expect result.exit_code == 3 and result.stderr.starts_with("practice: pack/stuck.lvl: ")
    expect is_in_pack("gate.lvl") and is_in_pack("a.lvl")
  })
}

test "--prune works on a disk that can't sync a folder" with scenarios {
  with_level(hall, () => {
    put_in_pack(["a.lvl"])
    scenarios.main_host().edit_disk(disk => { disk.can_sync_folders = false })
    expect run_command(prune_hall) == CommandResult { stdout: "{gate_explained}\nRemoved a.lvl.\n" }
  })
}

test "two runs can prune the same pack at once" with scenarios {
  with_level(hall, () => {
    put_in_pack(["a.lvl", "b.lvl"])
    (first, second) = (scenarios.start_command(prune_hall), scenarios.start_command(prune_hall))
    expect first.wait_for_exit(10s) == 0 and second.wait_for_exit(10s) == 0
    expect is_in_pack("gate.lvl") and not is_in_pack("a.lvl") and not is_in_pack("b.lvl")
  })
}
