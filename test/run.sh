#!/bin/sh
# Tests the output and exit codes of the built program, $PROGRAM. It runs in an empty folder.
. "$(dirname "$0")/helpers.sh"

expect_exit 0 "$PROGRAM" build "$demo/foundry.txt" -o foundry.lvl
expect_exit 0 "$PROGRAM" make foundry.lvl "$demo/route.txt" --tick 1590 --start 1200,256,0 -o jump.lvl
diff "$demo/explanation.txt" out

# The geometry's size is in bytes 4 to 7, and the geometry follows it.
geometry_size=$(od -An -tu1 -j4 -N2 foundry.lvl | awk '{ print $1 + 256 * $2 }')
cmp -n $((8 + geometry_size)) foundry.lvl jump.lvl

expect_exit 1 "$PROGRAM" make foundry.lvl "$demo/route.txt" --start 1484,256,100 -o never.lvl
expect_text err 'inside a wall'
test ! -e never.lvl

pack() { "$PROGRAM" pack foundry.lvl "$demo/route.txt" "$@"; }

expect_exit 0 pack "$demo/splits.txt" -o packs/foundry
test "$(cd packs/foundry && echo *)" = 'crusher.lvl gate.lvl ledge.lvl ramp.lvl valve.lvl'
expect_text out '1484,256,110  dropped from 1484,256,300'
cmp jump.lvl packs/foundry/crusher.lvl

# A pack that's bad or refused doesn't even get its folder.
printf 'fine tick 0 64,64,0\nburied tick 0 1484,256,109 floor\n' > refused
printf 'fine tick 0 64,64,0\nagain after armor:2 64,64,0\n' > bad
expect_exit 1 pack refused -o never
expect_exit 2 pack bad -o never
test ! -e never

# No level goes through a link, to an input or to another level.
printf 'a tick 0 64,64,0\nb tick 40 64,64,0\n' > two
mkdir leaves linked
ln -s ../foundry.lvl leaves/b.lvl
expect_exit 2 pack two -o leaves
test ! -e leaves/a.lvl

ln -s a.lvl linked/b.lvl
expect_exit 2 pack two -o linked
test "$(cat err)" = "practice: linked/b.lvl is a symbolic link, so a level can't be saved there"
test ! -e linked/a.lvl

# An input may be a link in the folder.
mkdir beside
ln -s ../foundry.lvl beside/foundry.lvl
(cd beside && pack "$demo/splits.txt" -o . > ../out)
test "$(cd beside && echo *)" = 'crusher.lvl foundry.lvl gate.lvl ledge.lvl ramp.lvl valve.lvl'
cmp jump.lvl beside/crusher.lvl

# Pruning goes by a link to the folder, but leaves each link in it, and all that isn't a plain file.
mkdir -p old/empty.lvl old/full.lvl
for name in full.lvl/deep "$(printf '\377')" Z _ c c-2 -; do cp jump.lvl "old/$name.lvl"; done
mkfifo old/pipe.lvl
ln -s c.lvl old/inward.lvl
ln -s ../jump.lvl old/outward.lvl
ln -s nowhere old/broken.lvl
ln -s old to_old
expect_exit 0 pack two -o to_old --prune
test "$(tail -n 6 out)" = "$(echo; printf 'Removed %s.lvl.\n' - Z _ c-2 c)"
test "$(LC_ALL=C ls old | tr '\n' ' ')" = \
  "a.lvl b.lvl broken.lvl empty.lvl full.lvl inward.lvl outward.lvl pipe.lvl $(printf '\377').lvl "
test -f old/full.lvl/deep.lvl
test -f jump.lvl

# A split's level isn't saved through a link to an old one, where pruning would lose it.
mkdir renamed
cp jump.lvl renamed/c.lvl
ln -s c.lvl renamed/b.lvl
expect_exit 2 pack two -o renamed --prune
cmp jump.lvl renamed/c.lvl

# The original stays, even if it's given by a link, and so does the explanation.
mkdir home
cp foundry.lvl jump.lvl home
ln -s home/foundry.lvl original
(cd home && "$PROGRAM" pack ../original "$demo/route.txt" ../two -o . --prune > log.lvl)
test "$(cd home && echo *)" = 'a.lvl b.lvl foundry.lvl log.lvl'
test "$(grep Removed home/log.lvl)" = 'Removed jump.lvl.'

# So does an original that's piped in, and a file that's no level and wouldn't fit in memory.
truncate -s 100G home/huge.lvl
cat home/foundry.lvl | "$PROGRAM" pack /dev/stdin "$demo/route.txt" two -o home --prune > out
test "$(cd home && echo *)" = 'a.lvl b.lvl foundry.lvl huge.lvl log.lvl'
rm home/huge.lvl

expect_exit 0 "$PROGRAM" pack --help
expect_text out --prune

expect_exit 2 "$PROGRAM" build missing -o never.lvl
expect_text err 'no such file or folder'

expect_exit 0 "$PROGRAM" --help
expect_text out usage
