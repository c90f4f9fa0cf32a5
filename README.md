# Practice Level Maker

`practice` is for speedrunners who want to practice a late jump without replaying the ten minutes
before it. It rewrites a level of an invented game so that it begins partway through a run, with the
doors, switches, pickups and timers as your route would leave them, and it explains each change.
[FORMAT.md](FORMAT.md) describes the game and its files, and [NOTES.md](NOTES.md) has the finer
rules.

## Making a practice level
Run `stet build`, which writes the program to tmp/main. You then need a level and a route. The
command `build` turns a level's text source into a level file, and `show` turns it back. A route is
a text file that says what you touched, and on which tick of the game's clock.

```console
$ tmp/main build demo/foundry.txt -o tmp/foundry.lvl
$ cat demo/route.txt
# A run of the Foundry: the tick, and what was touched.
40    entrance
260   red_key
410   key_panel
700   north_valve
1150  south_valve
1290  armor
1500  shutter_button
1900  gold_bar
```

The command `make` plays the route and writes the practice level. This one begins on tick 500, just
past the first gate.

```console
$ tmp/main make tmp/foundry.lvl demo/route.txt --tick 500 --start 600,256,0 -o tmp/gate.lvl
The practice level begins at tick 500 of the route.

start                64,256,0 -> 600,256,0    as you asked
trigger entrance     ready -> spent           touched on tick 40 (route line 2)
pickup red_key       in place -> taken        touched on tick 260 (route line 3)
switch key_panel     off -> spent             touched on tick 410 (route line 4)
door gate            closed -> open           by key_panel on tick 410 (route line 4)
door crusher         closed -> open           by crusher_cycle on tick 460 (route line 2)
delay crusher_cycle  started, 100 ticks left  by crusher_cycle on tick 460 (route line 2)

Note: left out 5 touches after tick 500.
```

- `--start X,Y,Z` is the middle of the player's feet. The player's box is 32 by 32, and 56 high. It
  may touch a wall or a closed door, but a start that overlaps one is refused.
- `--floor` drops the player from there onto the first wall or closed door below, if there is one,
  and refuses the start if there isn't.
- `--tick N` begins the level just after that tick, and leaves out later touches. By default, it's
  the tick of the last touch.
- `--facing DEGREES`, from 0 to 359, turns the player, who otherwise faces as in the original.

**`-o`, or `--out`, replaces a file without asking, even an original level.** Only the run's own
inputs, and the file that the explanation goes to, are spared. So you can overwrite the level that
your input was made from, or was piped in from.

The exit code is 1 for a start that's refused, 2 for a bad command line or input, and 3 if output
couldn't be written or a pack couldn't be pruned.

## Making a pack of levels
`pack LEVEL ROUTE SPLITS -o FOLDER` makes a level for each part of a run. Each line of SPLITS has [a
name, a time and a start](FORMAT.md#splits). Each level is saved as FOLDER/NAME.lvl, and is just
what `make` would write. If any split is bad or refused, nothing is written.

```console
$ cat demo/splits.txt
# The parts of a run of the Foundry: a name, when it begins, and where.
gate     after key_panel         480,256,100   floor
valve    200 before south_valve  768,256,0     facing 270
crusher  tick 1590               1200,256,0
ramp     tick 1700               1484,256,300  floor
ledge    120 before gold_bar     1850,256,200  floor facing 45
$ tmp/main pack tmp/foundry.lvl demo/route.txt demo/splits.txt -o tmp/pack > tmp/explanations.txt
$ echo tmp/pack/*
tmp/pack/crusher.lvl tmp/pack/gate.lvl tmp/pack/ledge.lvl tmp/pack/ramp.lvl tmp/pack/valve.lvl
```

As with `make`, **a split replaces any file of its name, even an original level.**

A split that you rename or drop leaves its old level behind. With `--prune`, `pack` removes and
lists each NAME.lvl in FOLDER that no split has, if it could have been made from LEVEL. That means
that it's a whole level with LEVEL's geometry, objects and links, that all that's spent or taken in
LEVEL is so in it too, and that it isn't a byte-for-byte copy of LEVEL. A file doesn't say where it
came from, so that rule has limits:
- **Pruning can remove an original,** if LEVEL is a practice level made from it in which nothing
  more has been spent or taken. It can also remove one that differs from LEVEL only in its start,
  states or events, and any level that you made from LEVEL with `make`.
- **A stale level stays** if it was made before LEVEL's geometry, objects or links were edited, if
  it has something left that's spent or taken in LEVEL, if it's damaged, or if it's a copy of LEVEL.

## What's proved
The proofs begin from the level's walls and objects as they were read, and from the words on each
line of a route or a file of splits. `stet prove --list-claims` prints their exact terms.

- **`make` does what you asked.** It plays your route, line for line, up to your tick, and saves
  your start and facing. The geometry is the original's, byte for byte, and the start, states and
  events are saved in bytes that read back the same.
- **A start is judged exactly,** however thin or slanted a wall is. It's accepted just if the
  player's box fits the game's coordinates and overlaps no wall or closed door. With `--floor`, it
  also needs a floor, and you land at the last clear height on the way down. `build` judges a
  level's own start too.
- **The states and events are the ones that the game's rules give.** What was spent stays spent, a
  one-time object that you used is spent, and what was neither touched nor signaled is as it was.
  Each event goes off once, on its own tick, or is saved with exactly the ticks that it has left.
- **Playing on from a practice level** gives the same states and events as playing the whole route
  from the original. The proof leaves out a cut between two touches on one tick.
- **Each level of a pack** is what the code behind `make` gives for its line of SPLITS alone, and no
  two have the same name, even ignoring case. A pack that succeeds has saved them all, and one
  that's bad or refused changes no file.
- **A file is saved or removed only after a check that it isn't an input.** A pack also checks first
  that none of its levels' names is a symbolic link.
- **Only `--prune` removes a file,** apart from the temporary ones that saving uses, and only once
  every level is saved. What it removes was listed as an ordinary file in FOLDER with no split's
  name, isn't standard output, and could have been made from LEVEL. Going by file names, it's never
  a level that was just saved, even on a disk that ignores case.

The proofs don't limit time or memory. Checking a start always ends without a crash, and a drop
always ends. Elsewhere they cover only runs that finish: indexes, sums and a few preconditions are
checked as the program runs, and it stops if one fails.

## What's only tested
`stet test --scripts` runs the tests, which cover the rest.
- The proofs' rules of the game (src/rules.stet) are compared with a second model of FORMAT.md.
- A level file's tree, objects and checksum are read and written correctly, its start, states and
  events are found, and damage is refused. A practice level keeps the same objects and links.
- Text is split into lines and words, and points, options and sources are read correctly. Good input
  is accepted, even through a symbolic link, and a split's name becomes the right path.
- `make` and `pack` write the same file and explanation for a split. Playing on from a practice
  level gives the same file as the whole route does, even from between two touches on one tick.
- The explanation accounts for every change and names its cause. `show`, the notes, the messages and
  the exit codes are right.
- A crash or a failing disk leaves the old output or the whole new one, and a level never shares a
  file or a pipe with the explanation.
- Pruning removes every old level that it should, lists them in order, and stops at a failure.

## Time and memory
A level with 200,000 planes, objects and touches usually takes under a second, and `--prune` removes
200,000 old levels of the demo in about 7 seconds. Three cases cost much more:
- A looping delay and a huge `--tick` can take minutes, since some 20 million events go off in a
  second.
- Tens of thousands of planes that all pass through the player's box can take minutes too. Time
  grows at least with the square of their number, and 20,000 take a few seconds. `--floor`
  multiplies that by up to some 64, if those planes are in the way of the drop.
- A pack's memory grows with each split. On a level of 200,000 pickups that the route takes, `make`
  needs about 120 MB, 20 splits need 500 MB, and 100 need 2.5 GB. For the demo, 5,000 splits need
  about 21 MB.
