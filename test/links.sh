#!/bin/sh
# Tries `pack` with symbolic links in its folder. Only the built program is held to the limits in
# package.stet, which decide where a link may lead.
set -eu
demo=$(dirname "$0")/../demo

mkdir game
cp "$demo/route.txt" game/route
printf 'a tick 0 64,64,0\nb tick 40 64,64,0\n' > game/splits
"$PROGRAM" build "$demo/foundry.txt" -o game/level
"$PROGRAM" pack game/level game/route game/splits -o plain > explanation
cp plain/b.lvl game/stale.lvl

# Begins again with an old pack, whose a.lvl is out of date.
new_pack() {
  rm -rf pack
  mkdir pack
  cp game/stale.lvl pack/a.lvl
}

outside() { ls -Ail game; cksum game/*; }
complain() { echo "$1: $(cat err)"; failed=true; }
failed=false
game=$(outside)

# Each input is read wherever its links lead, and the pack is the same as without them.
for input in level route splits; do
  for way in relative absolute chained folder/$input; do
    new_pack
    ln -s ../game/$input pack/relative
    ln -s "$PWD/game/$input" pack/absolute
    ln -s relative pack/chained
    ln -s ../game pack/folder
    ln -s ../game/stale.lvl pack/stale.lvl
    inputs=$(echo game/level game/route game/splits | sed "s|game/$input|pack/$way|")
    "$PROGRAM" pack $inputs -o pack --prune > out 2> err && test ! -s err \
      && cmp explanation out && cmp plain/a.lvl pack/a.lvl && cmp plain/b.lvl pack/b.lvl \
      || complain "the $input as pack/$way"
  done
done

# A link with a level's name is bad input wherever it leads, and the old pack is untouched.
refusal="practice: pack/b.lvl is a symbolic link, so a level can't be saved there"
for target in a.lvl b.lvl nowhere . .. ../game/stale.lvl ../game/level ../game/nowhere \
  "$PWD/pack/a.lvl" "$PWD/game/splits" ../out /dev/null /dev/stdout; do
  new_pack
  ln -s "$target" pack/b.lvl
  before=$(ls -Ail pack)
  code=0
  "$PROGRAM" pack game/level game/route game/splits -o pack --prune > out 2> err || code=$?
  test $code = 2 && test "$(cat out err)" = "$refusal" \
    && test "$(ls -Ail pack)" = "$before" && cmp game/stale.lvl pack/a.lvl \
    || complain "a link to $target, with exit code $code"
done

test "$(outside)" = "$game" || complain "a file outside the folder changed"
if $failed; then exit 1; fi
