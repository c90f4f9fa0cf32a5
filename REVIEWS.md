# Reviews

## 2027-01-09: independent review of explanations, chained levels and saving, of cc760ec
**Tried.** 3,000 random levels whose objects are named like keywords, some with ticks near the
largest. Each was cut up to four times, from the last practice level, with and without `--floor`.
Every row and note of the 11,274 explanations agreed with a model in another language. Each of the
2,742 whole chains ended in the same bytes as a single cut, and came back from `show` and `build`.
Also odd command lines, names that aren't UTF-8, a FOLDER reached by `..` or a link, a write that
fails partway, and 600 runs of `make`, four at once to one file, while their level was being
rewritten: each saved a whole, right level or refused the input as damaged. Levels with 200,000
links, events, counters or long names took under a second. A pack of 30 drops took under 2 s on
rough ground of 131,072 faces, and 10 s in a cave of 200,000. A disk that ignores case and real file
permissions still weren't tried.

### Bugs, since fixed
1. **A failed write leaves half a level, if `--out` names its file as `/dev/fd/N` or `/dev/stdout`.**
   This is a minor one, since few would save that way, and the failure is reported. With a practice
   level in old.lvl, and a size limit standing in for a full disk, run
   `prlimit --fsize=500 tmp/main make foundry.lvl route.txt --start 64,256,0 -o /dev/fd/3 3<>old.lvl`.
   It should leave the old level or the whole new one (rule 7, and README.md on a failing disk), as
   `-o old.lvl` does. It exited with 3, and left 500 bytes that `show` calls damaged, so the old
   level was lost. `build foundry.txt -o /dev/stdout > x.lvl` left 500 bytes too.

### Put to the owner, who has since decided that it stays, with a warning in README.md
- **Working from a practice level can overwrite its original, with no warning** (rule 7). With
  jump.lvl made from foundry.lvl, `make jump.lvl … -o foundry.lvl` replaced the original. So did
  `pack jump.lvl … -o .` with a split called `foundry`, without `--prune`. NOTES.md allows it, since
  only the run's own inputs are spared. `make` and `pack` could ask for a flag before they replace a
  level in which nothing has happened yet.

## 2027-01-09: independent review of floors, packs and pruning, of 98de45f
**Tried.** 6,000 random levels, routes, splits and old folders through the built `pack`, against an
exact model in another language. 1,886 packs were accepted, with 4,417 levels and 3,363 drops, and
the rest were bad or refused. The saved bytes, landing places, bad lines, refusals and pruned files
all agreed, and so did `make`'s files and explanations. Also odd folders, names and splits, links,
pipes, a closed or full standard output, a failed save, a failed removal, 64 kills, two runs at
once, and 5,000 splits. A disk that ignores case and real file permissions weren't tried.

### Bugs, since fixed
1. **`pack` refuses an input that's reached by a symbolic link in FOLDER.** This is a minor one, and
   nothing is lost. In a folder that has the demo's route and splits, link to the game's level with
   `ln -s ../game/foundry.lvl .`, and run `pack foundry.lvl route.txt splits.txt -o .`. It should
   write the five levels: the inputs are good, no split is called `foundry`, and NOTES.md only rules
   out a link that has a level's name. `make` reads that link, and so does `pack` with `-o pack`. It
   exited with 2, said "foundry.lvl: access is denied", and told the user to edit package.stet. So
   it does for a linked route, or one in a linked folder, with or without `--prune`.

### Put to the owner, who has since had the first and the last changed, and let the others stay
- **`--prune` can remove an original level for good.** It spares only this run's own LEVEL. With
  `-o . --prune`, a second original, `hall.lvl`, was removed. So was `foundry.lvl` when LEVEL was a
  practice level made from it, and when it was piped in as `cat foundry.lvl | … pack /dev/stdin …`.
  Each was listed, and the exit code was 0. That's the ticket's rule, and README.md warns of it, but
  an original can't be made again. `--prune` could refuse a FOLDER that holds one of its inputs,
  which would cover the first two cases and settle the open question in NOTES.md.
- **An original that's piped in can be overwritten too** (rule 7).
  `cat foundry.lvl | … make /dev/stdin … -o foundry.lvl` replaced it. The program can't tell where a
  pipe's bytes came from, so it could only refuse a level from a pipe.
- **A drop onto a finely cut boulder is slow, though standing on it is instant.** Take a ball of
  radius 32 on a floor, with 200,000 faces listed from the top down. `--start 0,0,65` takes 0.02 s,
  and `--start 0,0,1000 --floor` takes 87 s to land there. A ball of radius 16 and 20,000 faces takes
  3 s. It's the second slow case in README.md, but the last review thought it unlikely to matter
  because standing on a boulder is quick, and that doesn't hold for a drop.
- **A pack's memory grows with each split.** On a level of 200,000 pickups that the route takes,
  `make` needs 120 MB, 20 splits 490 MB, and 100 splits 2.5 GB. 5,000 splits of the demo need 21 MB.
- **A split's name of 252 to 255 characters is accepted, but NAME.lvl is too long for the disk.**
  With a new FOLDER, `pack` saves the levels before it and exits with 3. With an existing one, it
  exits with 2, and names no line. It could be a bad line.

## 2027-01-09: independent review, of f9e35e5
**Tried.** 4,000 random levels and routes through the built program, against a model in another
language: the saved bytes, each row's cause, `show` and back, and 1,648 cuts, some between two
touches on a tick. All agreed. 4,000 damaged levels with right checksums, and two minutes of
generated tests, gave no panic. Also pipes, links, devices, a full disk, odd names, encodings and
line endings, the largest numbers, and trees of many planes that cross the player's box.

### Bugs, all since fixed
1. **A small level can use up all memory.** Its source is `plane 30000,0,0 D` for D from 400000
   down by ones, 10,000 times, then `empty`, and then a floor (`plane 0,0,1 0`, `solid`, `empty`)
   in front of each. `make --start 0,0,0` should need a few MB for this 240 KB level. It took 8.6 GB
   and 10 s, and with 20,000 planes the system killed it. A ball of 5,000 faces over a floor took
   2.6 GB.
2. **A route whose lines end in CR alone is ignored.** With demo/route.txt saved that way,
   `make --tick 1590` should play it or refuse it. It exited with 0, and wrote a level in which
   nothing had happened. In a source, `# doors`, CR, `door d 0,0,0 9,9,9` lost the door.
3. **`make` writes a damaged level if `--out` is standard output.** `make … -o /dev/stdout > x`
   should leave a whole level or fail (NOTES.md, rule 7). It exited with 0, and `show x` says that
   the checksum is wrong. So it does through a pipe. `make … -o x > x` exited with 0 and lost the
   explanation (rule 6).

### Put to the owner, who has since decided that each stays as it is
- **A looping delay is played one event at a time.** A 1-tick loop took 11 s to `--tick 200000000`,
  so it would take 4 minutes to the largest tick. The demo takes 2 s to get there, and a real run is
  far shorter. Skipping whole cycles would help some levels, and needs new proofs of the game.
- **Judging a start takes time that grows with the square of the planes that cross the box.** A ball
  of 20,000 faces that fits inside it takes 5 s, and bug 1's level with 60,000 planes takes 54 s.
  Standing on a boulder of 200,000 faces takes under 2 s, so a real level is unlikely to be slow.
- **A start in an open door is allowed, even if it closes on the next tick.** With the demo, the route
  `5 shutter_button`, `--tick 304` and `--start 1800,256,96`, there's only a note that the door "is
  open for now". It could be refused instead.
- **A route is taken on trust.** `6 gold_bar` is accepted, though two closed doors are in the way. So
  a line that's forgotten gives a state that no player could reach, with no warning.
- **A source can have an event that's further off than its delay's ticks.** With `delay t 5` and
  `pending t 9`, a signal on tick 4 joins that event, so `t` fires once and not twice. `build` could
  refuse such a line instead.
