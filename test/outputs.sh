#!/bin/sh
# However a command's output is named, the file is left as it was, or is the whole new level. The
# simulated disk has no /dev/fd or /proc, so this tries the names on the built program.
set -eu
demo=$(dirname "$0")/../demo

echo 'it tick 0 64,256,0 facing 5' > splits
"$PROGRAM" build "$demo/foundry.txt" -o build.new
"$PROGRAM" make build.new "$demo/route.txt" --tick 0 --start 64,256,0 --facing 5 -o make.new > log
"$PROGRAM" make build.new "$demo/route.txt" --start 64,256,0 -o old > log
cp make.new pack.new

mkdir folder
ln -s folder/it.lvl to_file
ln -s /dev/fd/3 to_fd
ln -s /dev/fd/4 to_folder_fd
ln -s /dev to_dev

run() {
  case $command in
    build) set -- build "$demo/foundry.txt" ;;
    make) set -- make build.new "$demo/route.txt" --tick 0 --start 64,256,0 --facing 5 ;;
    pack) set -- pack build.new "$demo/route.txt" splits ;;
  esac
  prlimit --fsize="$limit" "$PROGRAM" "$@" -o "$name"
}

# Runs `command` with the output `name`, on a disk that fills up partway and on one that doesn't.
# The old level is open as descriptors 0 and 3, and its folder as 4. The argument is where standard
# output is added.
try() {
  for limit in 500 100000; do
    cp old folder/it.lvl
    code=0
    run 0<> folder/it.lvl 3<> folder/it.lvl 4< folder >> "$1" 2> log || code=$?
    if [ $code = 0 ]; then expected=$command.new; else expected=old; fi
    if ! cmp -s $expected folder/it.lvl || [ "$(ls -A folder)" != it.lvl ]; then
      echo "$command -o $name, with room for $limit bytes, exited with $code and did damage"
      failed=true
    fi
  done
}

failed=false
folders="folder to_folder_fd"
files="to_file to_fd /dev/stdin"
for fds in /dev/fd //dev//fd /./dev/./fd /dev/shm/../fd /tmp/../dev/fd to_dev/fd /proc/self/fd; do
  folders="$folders $fds/4 $fds/4/."
  files="$files $fds/0 $fds/3"
done

for name in $folders; do
  command=pack
  try /dev/null
  files="$files $name/it.lvl"
done

for command in build make; do
  for name in $files; do try /dev/null; done
  for name in /dev/stdout /dev/fd/1 /proc/self/fd/1 folder/it.lvl; do try folder/it.lvl; done
done

if $failed; then exit 1; fi
