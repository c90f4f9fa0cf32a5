#!/bin/sh
# Tries what --out may name. The simulated disk has no /dev/fd or /proc, so this needs the built
# program.
. "$(dirname "$0")/helpers.sh"

cp "$demo/foundry.txt" source
cp "$demo/route.txt" route
echo 'it tick 0 64,256,0 facing 5' > splits
printf 'a tick 0 64,64,0\nb tick 40 64,64,0\n' > two_splits
expect_exit 0 "$PROGRAM" build source -o level
expect_exit 0 "$PROGRAM" make level route --start 64,256,0 -o old

make_jump() { "$PROGRAM" make level route --tick 1590 --start 1200,256,0 "$@"; }

# ## An input

ln -s level to_level
expect_exit 2 make_jump -o to_level
expect_text err 'is an input'

mkdir has_input
ln two_splits has_input/b.lvl
expect_exit 2 "$PROGRAM" pack level route two_splits -o has_input
expect_files has_input b.lvl

# ## Standard output

# The explanation goes there, so the level can't, by any name, in a file or a pipe.
ln -s /dev/stdout to_stdout
ln -s out to_out
ln out also_out
for name in /dev/stdout /dev/fd/1 to_stdout out to_out also_out; do
  expect_exit 2 make_jump -o $name
  expect_text err 'is standard output'
  expect test ! -s out
done

for name in /dev/stdout /dev/fd/1 to_stdout; do
  { make_jump -o $name 2> err || echo "exit code $?"; } | cat > out
  expect test "$(cat out)" = 'exit code 2'
  expect_text err 'is standard output'
done

# Nor can a pack, or one of its levels.
expect_exit 2 "$PROGRAM" pack level route two_splits -o /dev/stdout
expect_text err 'is standard output'

mkdir has_out
ln out has_out/b.lvl
expect_exit 2 "$PROGRAM" pack level route two_splits -o has_out
expect_files has_out b.lvl

# Both may be thrown away, and `build` prints nothing, so it can write to a pipe.
expect make_jump -o /dev/null > /dev/null
"$PROGRAM" build source -o /dev/stdout | expect cmp - level

# ## A descriptor

# A file that's named by its descriptor can't be replaced in one step, so it's refused.
cp old opened
expect_exit 2 prlimit --fsize=500 \
  "$PROGRAM" make level route --start 64,64,0 -o /dev/fd/3 3<> opened
expect_text err "/dev/fd/3 can't be saved safely"
expect cmp old opened

expect_exit 2 prlimit --fsize=500 "$PROGRAM" build source -o /dev/stdout
expect test ! -s out

append_level() { "$PROGRAM" build source -o /dev/stdout >> opened; }
expect_exit 2 append_level
expect cmp old opened

# ## Any name at all

# Usage: expect_old_or_new STDOUT NEW ARGUMENT...
#
# Runs the program on a disk that fills up partway, and on one that doesn't. The old level,
# folder/it.lvl, is open as descriptors 0 and 3, and its folder as 4. Standard output is added to
# STDOUT. The level has to be the same as NEW if the run succeeds, and as it was otherwise.
expect_old_or_new() {
  stdout=$1 new=$2
  shift 2
  for limit in 500 100000; do
    cp old folder/it.lvl
    code=0
    prlimit --fsize=$limit "$PROGRAM" "$@" \
      0<> folder/it.lvl 3<> folder/it.lvl 4< folder >> "$stdout" 2> err || code=$?
    if [ $code = 0 ]; then expected=$new; else expected=old; fi
    cmp -s "$expected" folder/it.lvl && test "$(ls -A folder)" = it.lvl \
      || fail "$*, with room for $limit bytes, exited with $code and did damage"
  done
}

# Usage: try_file STDOUT NAME
try_file() {
  expect_old_or_new "$1" level build source -o "$2"
  expect_old_or_new "$1" turned make level route --tick 0 --start 64,256,0 --facing 5 -o "$2"
}

try_folder() {
  expect_old_or_new /dev/null turned pack level route splits -o "$1"
  try_file /dev/null "$1/it.lvl"
}

expect_exit 0 "$PROGRAM" make level route --tick 0 --start 64,256,0 --facing 5 -o turned
mkdir folder
ln -s folder/it.lvl to_file
ln -s /dev/fd/3 to_fd
ln -s /dev/fd/4 to_folder_fd
ln -s /dev to_dev

for name in folder to_folder_fd; do try_folder $name; done
for name in to_file to_fd /dev/stdin; do try_file /dev/null $name; done
for name in /dev/stdout /dev/fd/1 /proc/self/fd/1 folder/it.lvl; do
  try_file folder/it.lvl $name
done

for fds in /dev/fd //dev//fd /./dev/./fd /dev/shm/../fd /tmp/../dev/fd to_dev/fd /proc/self/fd; do
  for name in $fds/4 $fds/4/.; do try_folder $name; done
  for name in $fds/0 $fds/3; do try_file /dev/null $name; done
done
