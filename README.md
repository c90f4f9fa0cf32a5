# Practice Level Maker

`practice` rewrites a level of an invented game so that it begins partway through. You give it the
route that you ran, as the ticks on which you touched things, and a new place to start. It works out
the doors, switches, pickups, counters and running delays, writes a practice level, and explains
each change. [FORMAT.md](FORMAT.md) has the game's rules and its files.

## Try it
Build the program with `stet build`, which writes tmp/main. Then practice the demo level's last jump:

    tmp/main build demo/foundry.txt -o tmp/foundry.lvl
    tmp/main make tmp/foundry.lvl demo/route.txt --tick 1590 --start 1200,256,0 -o tmp/jump.lvl
    tmp/main show tmp/jump.lvl

`build` turns a level's text source into a level file, and `show` turns it back. `make` prints this,
with more rows between:

    The practice level begins at tick 1590 of the route.

    start                  64,256,0 -> 1200,256,0   as you asked
    trigger entrance       ready -> spent           touched on tick 40 (route line 2)
    door gate              closed -> open           by key_panel on tick 410 (route line 4)
    counter secrets        0 of 2 -> 1 of 2         by armor on tick 1290 (route line 7)
    delay crusher_cycle    started, 130 ticks left  by crusher_cycle on tick 1580 (route line 2)
    delay shutter_timer    started, 210 ticks left  by shutter_button on tick 1500 (route line 8)

- `--start X,Y,Z` is the middle of the player's feet. The player's box is 32 by 32, and 56 high. It
  may touch a wall or a closed door, but not overlap one.
- `--floor` drops the player straight down from there, by whole units, until one more would put the
  box in a wall, or in a door that's closed at that tick. Nothing is touched on the way. The given
  point has to be clear, and a start with no floor under it is refused.
- `--tick N` begins the level just after all that happens on that tick, and leaves out later
  touches. So one route serves for every part of a run. It's the tick of the last touch by default.
- `--facing DEGREES` turns the player, who otherwise faces as in the original.

The exit code is 1 for a start that's refused, 2 for a bad command line or input, and 3 if output
couldn't be written, or a pack couldn't be pruned.

## A pack of levels
`pack LEVEL ROUTE SPLITS --out FOLDER` makes a level for every part of a run. Each line of SPLITS
has a name, a time and a start. A time can follow the route, so the splits needn't change with it:

    gate     after key_panel         480,256,100   floor
    valve    200 before south_valve  768,256,0     facing 270
    ramp     tick 1700               1484,256,300  floor

Those are from the demo's splits:

    tmp/main pack tmp/foundry.lvl demo/route.txt demo/splits.txt -o tmp/pack

[FORMAT.md](FORMAT.md#splits) has the details. Each level is saved as FOLDER/NAME.lvl, and is just
what `make` would write. The folder is created if it's missing, and without `--prune` its other files
are left alone. Then each level's explanation is printed, under the line `== NAME ==`.

Nothing is written if any split is bad (exit code 2, with the first bad line) or refused (1, with
every refused split). If writing fails (3), each file is as it was, or is the whole new level.

### Clearing out old levels
A split that's renamed or dropped leaves its level behind. With `--prune`, once every split's level
is saved, `pack` removes the old ones in byte order of their file names, and lists them after the
last explanation:

    Removed ramp.lvl.
    Removed valve.lvl.

- An old level is an ordinary file directly in FOLDER, called NAME.lvl, where NAME is spelled like a
  split's name but no split has it. Case matters, and what the file holds doesn't. **So any other
  level that you keep there is removed too,** even one from `make` or `build`.
- All else stays, such as `gate.LVL`, `gate.lvl.bak`, `my best.lvl`, symbolic links and folders. So
  do this run's LEVEL, ROUTE and SPLITS, and the file that its output goes to, whatever their names.
- If FOLDER can't be listed or an old level can't be removed, `pack` stops there, names it and exits
  with 3. The new levels stay.

## What's proved
**The files**
- `make` plays the route that it read on the level that it read, to the `--tick` that was given or
  else the last touch. It saves the `--start` that was given, or with `--floor` its landing place,
  and the `--facing`, in the `--out` file.
- If a route is accepted, each of its lines becomes one touch, with that line's tick and object.
  Splitting the text into lines and words is only tested.
- The file that `make` saves has the geometry of the file that it read, byte for byte. That it has
  the same objects and links is only tested.
- The start, states and events are saved in bytes that read back as the same ones, and the states
  and events are ones that the level can have. Finding those bytes in the file, and its checksum,
  are only tested.
- `make`, `pack` and `build` save only after finding that the output isn't one of their inputs.

**The start**
- Without `--floor`, `make` accepts a start just if the player's box fits the game's coordinates and
  shares no volume with a wall, or with a door that the route leaves closed. So a blocked start is
  refused, and a clear one isn't. That holds for any tree of planes, however thin or slanted a wall
  is.
- With `--floor`, there's room in that sense at every whole height from the given point straight
  down to the saved one, and none a unit lower. The start is refused just if the given point is
  blocked, or there's room all the way to the lowest coordinate.
- `build` judges the level's own start in the same way, with the doors as they begin.
- A refusal's reason is true, and judging a point always ends, with no overflow or panic. A drop
  always ends too, and says "no floor" only if there's none.

**The pack**
- If splits are accepted, each of their lines becomes one split, with that line's name, tick, point,
  `floor` and facing, and no two names match. A touch is counted just if its object wasn't spent and
  the player had any pickup that it needs. That those are the touches for which `make` has no note
  is only tested.
- Each file that `pack` saves is NAME.lvl in its folder, and has what the code behind `make` gives
  for that split alone, from the level and the route that were read. If `pack` succeeds, it has
  saved every split's level. Comparing the two commands' files and output is a test.
- `pack` saves no file, removes none and creates no folder if it finds bad input or refuses a split.

**Pruning**
- Only `pack --prune` removes a file. That leaves out the hidden temporary file that a save writes
  first, which it clears away, as it does one that an interrupted save left.
- Nothing is removed until every split's level has been saved. What's removed is NAME.lvl in FOLDER,
  was listed there as an ordinary file, and was found not to be an input or standard output.
- That NAME is never a split's. If it's a split's in another case, then the two files were listed
  separately. So a level that was just saved stays, even on a disk that ignores case.
- Every other level in the listing is picked as old. That each is then removed, their order and the
  `Removed` lines are only tested.
- What `pack --prune` prints when it succeeds begins with the explanations that `pack` prints.

**The states and events**
- The practice level has just the states and pending events that the game's rules give. That
  includes the order in which waiting counters fire, and in which delays go off on the same tick.
  The proof takes the rules from src/rules.stet, which restates FORMAT.md a tick and a signal at a
  time. That those two agree is only tested.
- What was spent or taken in the original is still so. A one-time object is spent if the route
  touched it while the player had any pickup that it needs. Touching or signaling something that's
  spent changes nothing.
- A trigger, switch or pickup that wasn't touched, or only without its pickup, is as it was. So is a
  door or a counter that got no signal.
- Every event was either in the original, or was started by a signal exactly its delay's ticks
  before it's due. Each has gone off once, on its own tick, if that has come. Otherwise it's pending
  in the practice level, with exactly the ticks that it had left.
- Playing the rest of the route from a practice level gives the same states and events as playing
  all of it from the original (src/resume.stet). That the files are the same too is only tested, and
  so is a cut between two touches on one tick.

The proofs are about runs that finish, and don't limit time or memory. Apart from judging a point,
they don't rule out a panic: indexes, sums and a few preconditions are checked at run time.

## What's only tested
- That the rules in src/rules.stet are FORMAT.md's. The game is compared with a second model, on
  random levels and on random races between counters and delays, and with cases worked by hand.
- Reading and writing a level file's tree and objects, and refusing damaged files. The proofs about
  walls and play start from the level as it was read.
- That a good level, route or file of splits is accepted, and that `pack` names the first bad line
  or every refused split.
- Reading a level's source and the options' text, `show`, the messages and the exit codes.
- The explanation accounts for every changed state and event, and names what caused each.
- A crash or a failing disk leaves the old output or the whole new one, and neither `make` nor
  `pack` will put a level and the explanation in the same file or pipe.
- Pruning stops at the first failure, names the folder or the file, and lists what it had removed.

## Speed
A level with 200,000 planes, objects and touches usually takes under a second. Two things can make it
take minutes:
- A looping delay and a huge `--tick`, since some 20 million events go off in a second.
- Tens of thousands of planes that all pass through the player's box. Time grows at least with the
  square of their number, and 20,000 take a few seconds.

A drop tests up to some 64 stretches of the player's path, however far it goes. That's instant in
the demo, and takes about 2 seconds past 200,000 storeys. It multiplies the second slow case, if
those planes are in the way. `pack` reads its inputs once, and plays the route only as far as each
split. `--prune` removes 200,000 old levels in about 6 seconds.
