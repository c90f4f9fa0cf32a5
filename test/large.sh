#!/bin/sh
# Runs each command on a level that's far larger and deeper than a real one.
. "$(dirname "$0")/helpers.sh"
count=200000

# The tree is `count` planes deep. Then come 2,001 planes that all cut the player's box, and make a
# rounded ridge whose top is the line x = 0, z = 0. One touch runs down a chain of `count` counters,
# and starts a delay that goes off on every tick from then on.
awk -v count=$count 'BEGIN {
  for (i = 0; i < count; i++) print "plane 1,0,0", 1000000 - i
  for (i = -1000; i <= 1000; i++) print "plane " 2 * i ",0,1000", int(i * i / 100)
  print "solid"
  for (i = 0; i < count + 2001; i++) print "empty"
  print "trigger plate 0,0,500 1,1,501\nfire c0\nfire slow"
  for (i = 0; i < count; i++) print "counter c" i, 1 "\nfire c" i + 1
  print "delay c" count, 1 "\nfire c" count "\ntoggle gate"
  print "door gate 0,0,500 1,1,501\ndelay slow 4000000\nstart 0,0,100 facing 0"
}' > source
awk -v count=$count 'BEGIN { for (i = 0; i < count; i++) print i, "plate" }' > route

"$PROGRAM" build source -o level
"$PROGRAM" make level route --tick 3000001 --start 0,0,0 -o practice > explanation
expect test "$(grep -c '1 of 1, spent' explanation)" = $count

"$PROGRAM" show practice > listing
expect test "$(grep -c '^pending slow' listing)" = $count
expect grep -qx 'pending slow 999999' listing
expect grep -qx 'state gate open' listing
"$PROGRAM" build listing -o again
expect cmp practice again

expect_exit 1 "$PROGRAM" make level route --start 0,0,-20 -o never
expect_text err 'inside a wall'

# A drop from the highest start there is, down a shaft past `count` storeys.
awk -v count=$count 'BEGIN {
  for (i = 0; i < count; i++) print "plane 0,0,-1", 100 * i "\nplane 1,0,0 100\nempty\nsolid"
  print "solid\nstart 0,0,0 facing 0"
}' > source
"$PROGRAM" build source -o tower
timeout 60 "$PROGRAM" make tower /dev/null --start 0,0,2147483591 --floor -o practice > explanation
expect grep -q " 0,0,$((100 - 100 * count))  dropped from" explanation

# A pack of the first level. Playing on to the route's last touch would take minutes, and no split
# needs that, not even the one that's counted back from it.
echo 4294967295 plate >> route
cat > splits <<END
early 4291967294 before plate:$((count + 1)) 0,0,100 floor
first after plate 0,0,2000000000 floor facing 90
END
timeout 60 "$PROGRAM" pack level route splits -o pack > explanation
expect cmp again pack/early.lvl

# Prune some old levels of that size.
for name in a b c; do cp again pack/$name.lvl; done
timeout 60 "$PROGRAM" pack level route splits -o pack --prune > pruned
{ cat explanation; echo; printf 'Removed %s.lvl.\n' a b c; } | cmp - pruned
expect_files pack early.lvl first.lvl

# Prune a folder of 20,000 small ones. The shell's own printf writes each, which is quicker than cp.
printf 'empty\nstart 0,0,0 facing 0\n' > source
echo 'only tick 0 1,0,0' > splits
"$PROGRAM" build source -o room
"$PROGRAM" pack room /dev/null splits -o rooms > explanation
escaped=$(od -An -v -to1 rooms/only.lvl | tr -d '\n' | tr ' ' '\\')
awk 'BEGIN { for (i = 0; i < 20000; i++) print "rooms/old" i ".lvl" }' > old
while read -r file; do printf "$escaped" > "$file"; done < old
timeout 60 "$PROGRAM" pack room /dev/null splits -o rooms --prune > pruned
{ cat explanation; echo; LC_ALL=C sort old | sed 's|rooms/\(.*\)|Removed \1.|'; } | cmp - pruned
expect_files rooms only.lvl
