#!/bin/sh
# Tries `pack` with symbolic links in its folder. Only the built program is held to the limits in
# package.stet, which decide where a link may lead.
. "$(dirname "$0")/helpers.sh"

mkdir game
cp "$demo/route.txt" game/route
printf 'a tick 0 64,64,0\nb tick 40 64,64,0\n' > game/splits
expect_exit 0 "$PROGRAM" build "$demo/foundry.txt" -o game/level
expect_exit 0 "$PROGRAM" pack game/level game/route game/splits -o plain
cp out explanation
cp plain/b.lvl game/stale.lvl

# Begins again with a pack that has these files, each of them out of date.
new_pack() {
  rm -rf pack
  mkdir pack
  for file in "$@"; do cp game/stale.lvl "pack/$file"; done
}

describe_folder() { ls -Ail "$1"; find "$1" -type f -exec cksum {} + | sort; }
game=$(describe_folder game)

# ## A link to an input

# The pack is the same as it is with no links.
expect_plain_pack() {
  expect test ! -s err
  expect cmp explanation out
  expect cmp plain/a.lvl pack/a.lvl
  expect cmp plain/b.lvl pack/b.lvl
}

for input in level route splits; do
  for way in relative absolute chained folder/$input; do
    echo "Trying the $input as pack/$way."
    new_pack a.lvl
    ln -s ../game/$input pack/relative
    ln -s "$PWD/game/$input" pack/absolute
    ln -s relative pack/chained
    ln -s ../game pack/folder
    ln -s ../game/stale.lvl pack/stale.lvl
    inputs=$(echo game/level game/route game/splits | sed "s|game/$input|pack/$way|")
    expect_exit 0 "$PROGRAM" pack $inputs -o pack --prune
    expect_plain_pack
  done
done

echo "Trying a link that's named like a level, in the working folder."
new_pack
ln -s ../game/level pack/foundry.lvl
pack_here() { (cd pack && "$PROGRAM" pack foundry.lvl ../game/route ../game/splits -o .); }
expect_exit 0 pack_here
expect_plain_pack
expect_files pack a.lvl b.lvl foundry.lvl

# ## A link with a split's name

# It's bad input wherever it leads, and the old pack is untouched. That includes a link to a level
# that would be saved first, and to an old one, c.lvl, that would then be pruned.
refusal="practice: pack/b.lvl is a symbolic link, so a level can't be saved there"
for target in a.lvl b.lvl c.lvl nowhere . .. ../game/stale.lvl ../game/level ../game/nowhere \
  "$PWD/pack/a.lvl" "$PWD/game/splits" ../out /dev/null /dev/stdout; do
  for old_files in 'a.lvl c.lvl' c.lvl; do
    for option in '' --prune; do
      echo "Trying a link to $target, beside $old_files${option:+, with $option}."
      new_pack $old_files
      ln -s "$target" pack/b.lvl
      before=$(describe_folder pack)
      expect_exit 2 "$PROGRAM" pack game/level game/route game/splits -o pack $option
      expect test "$(cat out err)" = "$refusal"
      expect test "$(describe_folder pack)" = "$before"
    done
  done
done

test "$(describe_folder game)" = "$game" || fail "a file outside the folder changed"
