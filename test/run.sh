#!/bin/sh
# Tests the output and exit codes of the built program, $PROGRAM. It runs in an empty folder.
set -eu
demo=$(dirname "$0")/../demo

# Runs a command, saves what it prints in the files out and err, and checks its exit code.
expect_exit() {
  expected_code=$1
  shift
  code=0
  "$@" > out 2> err || code=$?
  if [ "$code" != "$expected_code" ]; then
    echo "$*: expected exit code $expected_code, but got $code: $(cat err)"
    exit 1
  fi
}

expect_text() {
  grep -qF -- "$2" "$1" || { echo "expected '$2' in $1, but got: $(cat "$1")"; exit 1; }
}

expect_exit 0 "$PROGRAM" build "$demo/foundry.txt" -o foundry.lvl
expect_exit 0 "$PROGRAM" make foundry.lvl "$demo/route.txt" --tick 1590 --start 1200,256,0 -o jump.lvl
diff "$demo/explanation.txt" out

# The geometry's size is in bytes 4 to 7, and the geometry follows it.
geometry_size=$(od -An -tu1 -j4 -N2 foundry.lvl | awk '{ print $1 + 256 * $2 }')
cmp -n $((8 + geometry_size)) foundry.lvl jump.lvl

expect_exit 1 "$PROGRAM" make foundry.lvl "$demo/route.txt" --start 1484,256,100 -o never.lvl
expect_text err 'inside a wall'
test ! -e never.lvl

ln -s foundry.lvl link.lvl
expect_exit 2 "$PROGRAM" make foundry.lvl "$demo/route.txt" --start 64,64,0 -o link.lvl
expect_text err 'is an input'

make_jump() { "$PROGRAM" make foundry.lvl "$demo/route.txt" --tick 1590 --start 1200,256,0 "$@"; }

# The explanation goes to standard output, so the level can't, by any name, in a file or a pipe.
ln -s /dev/stdout to_stdout
ln -s out to_out
ln out also_out
for name in /dev/stdout /dev/fd/1 to_stdout out to_out also_out; do
  expect_exit 2 make_jump -o $name
  expect_text err 'is standard output'
  test ! -s out
done

for name in /dev/stdout /dev/fd/1 to_stdout; do
  { make_jump -o $name 2> err || echo "exit code $?"; } | cat > out
  test "$(cat out)" = 'exit code 2'
  expect_text err 'is standard output'
done

# Both may be thrown away, and `build` prints nothing, so it can write to a pipe.
make_jump -o /dev/null > /dev/null
"$PROGRAM" build "$demo/foundry.txt" -o /dev/stdout | cmp - foundry.lvl

# A file that's named by its descriptor can't be replaced in one step, so it's refused.
cp jump.lvl old.lvl
expect_exit 2 prlimit --fsize=500 \
  "$PROGRAM" make foundry.lvl "$demo/route.txt" --start 64,256,0 -o /dev/fd/3 3<> old.lvl
expect_text err "/dev/fd/3 can't be saved safely"
cmp jump.lvl old.lvl
expect_exit 2 prlimit --fsize=500 "$PROGRAM" build "$demo/foundry.txt" -o /dev/stdout
test ! -s out
append_level() { "$PROGRAM" build "$demo/foundry.txt" -o /dev/stdout >> old.lvl; }
expect_exit 2 append_level
cmp jump.lvl old.lvl

pack() { "$PROGRAM" pack foundry.lvl "$demo/route.txt" "$@"; }

expect_exit 0 pack "$demo/splits.txt" -o packs/foundry
test "$(cd packs/foundry && echo *)" = 'crusher.lvl gate.lvl ledge.lvl ramp.lvl valve.lvl'
expect_text out '1484,256,110  dropped from 1484,256,300'
cmp jump.lvl packs/foundry/crusher.lvl

# A pack that's bad or refused doesn't even get its folder.
printf 'fine tick 0 64,64,0\nburied tick 0 1484,256,109 floor\n' > refused
printf 'fine tick 0 64,64,0\nagain after armor:2 64,64,0\n' > bad
expect_exit 1 pack refused -o never
expect_exit 2 pack bad -o never
test ! -e never

# No level goes to standard output, over an input, or through a link to another level.
printf 'a tick 0 64,64,0\nb tick 40 64,64,0\n' > two
mkdir same_out same_input leaves linked
ln out same_out/b.lvl
ln two same_input/b.lvl
ln -s ../foundry.lvl leaves/b.lvl
for folder in same_out same_input leaves; do
  expect_exit 2 pack two -o $folder
  test ! -e $folder/a.lvl
done

expect_exit 2 pack two -o /dev/stdout
expect_text err 'is standard output'
ln -s a.lvl linked/b.lvl
expect_exit 2 pack two -o linked
test "$(cat err)" = "practice: linked/b.lvl is a symbolic link, so a level can't be saved there"
test ! -e linked/a.lvl

# An input may be a link in the folder.
mkdir beside
ln -s ../foundry.lvl beside/foundry.lvl
(cd beside && pack "$demo/splits.txt" -o . > ../out)
test "$(cd beside && echo *)" = 'crusher.lvl foundry.lvl gate.lvl ledge.lvl ramp.lvl valve.lvl'
cmp jump.lvl beside/crusher.lvl

# Pruning goes by a link to the folder, but leaves each link in it, and all that isn't a plain file.
mkdir -p old/empty.lvl old/full.lvl
for name in full.lvl/deep "$(printf '\377')" Z _ c c-2 -; do cp jump.lvl "old/$name.lvl"; done
mkfifo old/pipe.lvl
ln -s c.lvl old/inward.lvl
ln -s ../jump.lvl old/outward.lvl
ln -s nowhere old/broken.lvl
ln -s old to_old
expect_exit 0 pack two -o to_old --prune
test "$(tail -n 6 out)" = "$(echo; printf 'Removed %s.lvl.\n' - Z _ c-2 c)"
test "$(LC_ALL=C ls old | tr '\n' ' ')" = \
  "a.lvl b.lvl broken.lvl empty.lvl full.lvl inward.lvl outward.lvl pipe.lvl $(printf '\377').lvl "
test -f old/full.lvl/deep.lvl
test -f jump.lvl

# A split's level isn't saved through a link to an old one, where pruning would lose it.
mkdir renamed
cp jump.lvl renamed/c.lvl
ln -s c.lvl renamed/b.lvl
expect_exit 2 pack two -o renamed --prune
cmp jump.lvl renamed/c.lvl

# The original stays, even if it's given by a link, and so does the explanation.
mkdir home
cp foundry.lvl jump.lvl home
ln -s home/foundry.lvl original
(cd home && "$PROGRAM" pack ../original "$demo/route.txt" ../two -o . --prune > log.lvl)
test "$(cd home && echo *)" = 'a.lvl b.lvl foundry.lvl log.lvl'
test "$(grep Removed home/log.lvl)" = 'Removed jump.lvl.'

# So does an original that's piped in, and a file that's no level and wouldn't fit in memory.
truncate -s 100G home/huge.lvl
cat home/foundry.lvl | "$PROGRAM" pack /dev/stdin "$demo/route.txt" two -o home --prune > out
test "$(cd home && echo *)" = 'a.lvl b.lvl foundry.lvl huge.lvl log.lvl'
rm home/huge.lvl

expect_exit 0 "$PROGRAM" pack --help
expect_text out --prune

expect_exit 2 "$PROGRAM" build missing -o never.lvl
expect_text err 'no such file or folder'

expect_exit 0 "$PROGRAM" --help
expect_text out usage
