#!/bin/sh
# Tries `pack --prune` among the odd files that a real disk can have.
. "$(dirname "$0")/helpers.sh"

cp "$demo/route.txt" route
printf 'a tick 0 64,64,0\nb tick 40 64,64,0\n' > splits
expect_exit 0 "$PROGRAM" build "$demo/foundry.txt" -o level
expect_exit 0 "$PROGRAM" make level route --tick 1590 --start 1200,256,0 -o stale

# Pruning goes by a link to the folder, but leaves each link in it, and all that isn't a plain file.
not_utf8=$(printf '\377')
mkdir -p old/empty.lvl old/full.lvl
for name in full.lvl/deep "$not_utf8" Z _ c c-2 -; do cp stale "old/$name.lvl"; done
mkfifo old/pipe.lvl
ln -s c.lvl old/inward.lvl
ln -s ../stale old/outward.lvl
ln -s nowhere old/broken.lvl
ln -s old to_old
expect_exit 0 "$PROGRAM" pack level route splits -o to_old --prune
expect test "$(tail -n 6 out)" = "$(echo; printf 'Removed %s.lvl.\n' - Z _ c-2 c)"
expect_files old a.lvl b.lvl broken.lvl empty.lvl full.lvl inward.lvl outward.lvl pipe.lvl \
  "$not_utf8.lvl"
expect test -f old/full.lvl/deep.lvl
expect test -f stale

# The original stays, even if it's given by a link, and so does the explanation.
mkdir home
cp level home/foundry.lvl
cp stale home/stale.lvl
ln -s home/foundry.lvl original
(cd home && expect "$PROGRAM" pack ../original ../route ../splits -o . --prune > log.lvl)
expect_files home a.lvl b.lvl foundry.lvl log.lvl
expect test "$(grep Removed home/log.lvl)" = 'Removed stale.lvl.'

# So does an original that's piped in, and a file that's no level and wouldn't fit in memory.
truncate -s 100G home/huge.lvl
cat home/foundry.lvl | expect_exit 0 "$PROGRAM" pack /dev/stdin route splits -o home --prune
expect_files home a.lvl b.lvl foundry.lvl huge.lvl log.lvl
rm home/huge.lvl
