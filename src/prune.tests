import io
import system { FileKind }
import ./samples { level_with }

fn listed(name: Str, kind: FileKind = :file) -> io.Entry {
  modified = system.FileTime.from_seconds(0)
  io.Entry { name, stat: io.Stat { kind, size: 0, modified, device: 0, inode: 0 } }
}

fn old_among(file_names: [Str], saved: [Name]) -> List<Name> {
  old_levels(file_names.map(name => listed(name)), saved)
}

test "a level is old if no split has its name" {
  expect old_among(["9_.lvl", "gate-2.lvl", "gate.lvl", "gates.lvl"], ["gate"])
    == ["9_", "gate-2", "gates"]
  expect old_among([], ["gate"]) == []
}

test "a file that isn't named like a level isn't one" {
  name = each("notes.txt", "a.LVL", "a.lvl.bak", "a.lvl.lvl", "my best.lvl", "é.lvl", ".lvl", "lvl")
  expect old_levels([listed(name)], []) == []
}

test "only an ordinary file is a level" {
  kind = each(FileKind.all)
  expect old_levels([listed("ramp.lvl", kind)], []).size == if kind is :file { 1 } else { 0 }
}

test "a split's name in another case is old, unless the split's level was saved there" {
  expect old_among(["Gate.lvl", "gate.lvl"], ["gate"]) == ["Gate"]
  expect old_among(["Gate.lvl", "Ramp.lvl"], ["gATE"]) == ["Ramp"]
}

test "a level could be made from one that has more left, but not from itself" {
  key = "pickup key 0,0,0 1,1,1\n"
  original = level_file.decode(level_file.encode(level_with(key)))
  later = level_file.decode(level_file.encode(level_with(key + "state key taken")))
  expect could_be_made_from(later, original)
  expect not could_be_made_from(original, later)
  expect not could_be_made_from(original, original)
}
