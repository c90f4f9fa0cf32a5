#!/bin/sh
# Runs each command on the demo, and checks what it prints and how it exits.
. "$(dirname "$0")/helpers.sh"

# ## build and make

expect_exit 0 "$PROGRAM" build "$demo/foundry.txt" -o level
expect_exit 2 "$PROGRAM" build missing -o never
expect_text err 'no such file or folder'

expect_exit 0 "$PROGRAM" make level "$demo/route.txt" --tick 1590 --start 1200,256,0 -o jump
expect diff "$demo/explanation.txt" out

# The geometry's size is in bytes 4 to 7, and the geometry follows it.
geometry_size=$(od -An -tu1 -j4 -N2 level | awk '{ print $1 + 256 * $2 }')
expect cmp -n $((8 + geometry_size)) level jump

expect_exit 1 "$PROGRAM" make level "$demo/route.txt" --start 1484,256,100 -o never
expect_text err 'inside a wall'
expect test ! -e never

# ## pack

expect_exit 0 "$PROGRAM" pack level "$demo/route.txt" "$demo/splits.txt" -o packs/foundry
expect_files packs/foundry crusher.lvl gate.lvl ledge.lvl ramp.lvl valve.lvl
expect_text out '1484,256,110  dropped from 1484,256,300'
expect cmp jump packs/foundry/crusher.lvl

# A pack that's bad or refused doesn't even get its folder.
printf 'fine tick 0 64,64,0\nburied tick 0 1484,256,109 floor\n' > refused
printf 'fine tick 0 64,64,0\nagain after armor:2 64,64,0\n' > bad
expect_exit 1 "$PROGRAM" pack level "$demo/route.txt" refused -o never
expect_exit 2 "$PROGRAM" pack level "$demo/route.txt" bad -o never
expect test ! -e never

# ## Help

expect_exit 0 "$PROGRAM" --help
expect_text out usage
expect_exit 0 "$PROGRAM" pack --help
expect_text out --prune
