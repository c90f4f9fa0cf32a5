# Practice Level Maker

`practice` rewrites a level of an invented game so that it begins partway through. You give it the
route that you ran, as the ticks on which you touched things, and a new place to start. It works out
the doors, switches, pickups, counters and running delays, writes a practice level, and explains
each change. [FORMAT.md](FORMAT.md) has the game's rules and its files.

## Try it
Build the program with `stet build`, which writes tmp/main. Then practice the demo level's last jump:

    tmp/main build demo/foundry.txt -o tmp/foundry.lvl
    tmp/main make tmp/foundry.lvl demo/route.txt --tick 1590 --start 1200,256,0 -o tmp/jump.lvl
    tmp/main show tmp/jump.lvl

`build` turns a level's text source into a level file, and `show` turns it back. `make` prints this,
with more rows between:

    The practice level begins at tick 1590 of the route.

    start                  64,256,0 -> 1200,256,0   as you asked
    trigger entrance       ready -> spent           touched on tick 40 (route line 2)
    door gate              closed -> open           by key_panel on tick 410 (route line 4)
    counter secrets        0 of 2 -> 1 of 2         by armor on tick 1290 (route line 7)
    delay crusher_cycle    started, 130 ticks left  by crusher_cycle on tick 1580 (route line 2)
    delay shutter_timer    started, 210 ticks left  by shutter_button on tick 1500 (route line 8)

- `--start X,Y,Z` is the middle of the player's feet. The player's box is 32 by 32, and 56 high. It
  may touch a wall or a closed door, but not overlap one.
- `--floor` drops the player straight down from there, by whole units, until one more would put the
  box in a wall, or in a door that's closed at that tick. Nothing is touched on the way. The given
  point has to be clear, and a start with no floor under it is refused.
- `--tick N` begins the level just after all that happens on that tick, and leaves out later
  touches. So one route serves for every part of a run. It's the tick of the last touch by default.
- `--facing DEGREES`, from 0 to 359, turns the player, who otherwise faces as in the original.

`--out` replaces a file that's there, unless it's one of the run's inputs or the explanation goes to
it. **That file could be an original level,** even the one that LEVEL was made from or piped in
from, and nothing warns you. Give a file by its ordinary path: as /dev/stdout or /dev/fd/3 it
couldn't be replaced in one step, so it's refused. /dev/null works, and so does
`build -o /dev/stdout` into a pipe.

The exit code is 1 for a start that's refused, 2 for a bad command line or input, and 3 if output
couldn't be written, or a pack couldn't be pruned.

## A pack of levels
`pack LEVEL ROUTE SPLITS --out FOLDER` makes a level for every part of a run. Each line of SPLITS
has a name, a time and a start. A time can follow the route, so the splits needn't change with it:

    gate     after key_panel         480,256,100   floor
    valve    200 before south_valve  768,256,0     facing 270
    ramp     tick 1700               1484,256,300  floor

Those are from the demo's splits:

    tmp/main pack tmp/foundry.lvl demo/route.txt demo/splits.txt -o tmp/pack

[FORMAT.md](FORMAT.md#splits) has the details. Each level is saved as FOLDER/NAME.lvl, and is just
what `make` would write. The folder is created if it's missing, and without `--prune` its other
files are left alone. Then each level's explanation is printed, under the line `== NAME ==`. As with
`--out`, **a split replaces any file of its name, even an original level,** unless it's one of the
run's inputs or the explanation goes to it.

Nothing is written if any split is bad (exit code 2, with the first bad line), if its
FOLDER/NAME.lvl is a symbolic link (2), or if it's refused (1, with every refused split). If writing
fails (3), each file is as it was, or is the whole new level. The inputs are read wherever their
links lead, but nothing is written or removed outside FOLDER.

### Clearing out old levels
A split that's renamed or dropped leaves its level behind. With `--prune`, once every split's level
is saved, `pack` removes the old ones in byte order of their file names, and lists them after the
last explanation:

    Removed ramp.lvl.
    Removed valve.lvl.

- An old level is an ordinary file directly in FOLDER, called NAME.lvl, where NAME is spelled like a
  split's name but no split has it. Case matters.
- It's removed only if it could have been made from LEVEL. That means that it's a whole level with
  LEVEL's geometry, objects and links, that all that's spent or taken in LEVEL is so in it too, and
  that it isn't a byte-for-byte copy of LEVEL.
- All else stays, with nothing printed: other levels, files that are no levels, `gate.LVL`,
  `gate.lvl.bak`, `my best.lvl`, symbolic links and folders. So do this run's LEVEL, ROUTE and
  SPLITS, and the file that its output goes to, whatever their names.
- If FOLDER can't be listed, or an old level can't be read or removed, `pack` stops there, names it
  and exits with 3. The new levels stay.

A level's file doesn't say where it came from, so that rule has limits:
- **An original can still be removed,** if LEVEL is a practice level made from it in which nothing
  more has been spent or taken. So can one that differs from LEVEL only in its start, states or
  events, unless it has something left that's spent or taken in LEVEL. A level that you made from
  LEVEL with `make` is removed too.
- **A stale level stays** if it was made before LEVEL's geometry, objects or links were edited, if
  it has something left that's spent or taken in LEVEL, if it's damaged, or if it's the same as
  LEVEL byte for byte.

## What's proved
These proofs start from the level's walls and objects as they were read, and from the words on each
line of a route or a file of splits. Getting that far is [only tested](#whats-only-tested).

**The files**
- `make` plays your route on your level, up to `--tick` or else the last touch. It saves your
  `--start` (or with `--floor`, where you land) and your `--facing` in the `--out` file.
- If a route is accepted, each of its lines becomes one touch, with that line's tick and object.
- A practice level has the original's geometry, byte for byte. That it has the same objects and
  links is only tested.
- A practice level's start, states and events are saved in bytes that read back as the same ones,
  and the states and events are ones that the level can have.
- `make`, `pack` and `build` save only after checking that the output isn't one of their input
  files. They can't tell which file a pipe was filled from.

**The start**
- Without `--floor`, `make` accepts a start if it's clear, and refuses it if it isn't. Clear means
  that the player's box fits the game's coordinates, and overlaps no wall and no door that the route
  leaves closed. That holds however thin or slanted a wall is.
- With `--floor`, every whole height from the given point down to the saved one is clear, and one
  unit lower isn't. The start is refused only if the given point isn't clear, or if the way is clear
  right down to the lowest coordinate, which is what "no floor" means.
- `build` judges the level's own start in the same way, with the doors as they begin.
- The check of a point gives a true reason for refusing it. That you're shown that reason is only
  tested.

**The pack**
- If splits are accepted, each of their lines becomes one split, with that line's name, tick, point,
  `floor` and facing, and no two names match, even ignoring case. Each NAME.lvl fits in 255 bytes.
- `after` and `before` count each touch of an object, except when it was spent or the player lacked
  a pickup that it needs. That `make` has a note for just those touches is only tested.
- Each level is what the code behind `make` gives for that split alone, and is saved under that
  split's name. That the two commands write the same file and explanation is only tested.
- If `pack` succeeds, it has saved every split's level.
- If `pack` finds bad input or refuses a split, it saves nothing, removes nothing and creates no
  folder.
- No level is saved until every split's FOLDER/NAME.lvl has been checked not to be a symbolic link.

**Pruning**
- Only `pack --prune` removes a file, apart from the hidden temporary files that saving uses.
- Nothing is removed until every split's level has been saved.
- Only an old level is removed: an ordinary file in FOLDER, with a level's name that no split has.
  It's first checked not to be an input file or standard output.
- What's removed was read as a whole level with LEVEL's walls, objects and links, in which all
  that's spent or taken in LEVEL is so too, and its bytes weren't LEVEL's.
- A level that was just saved stays, even on a disk that ignores case. The proof goes by file names.
- No old level is overlooked when they're picked out. That each is then removed if it could have
  been made from LEVEL, their order and the `Removed` lines are only tested.
- When `pack --prune` succeeds, its output begins with the explanations that `pack` prints.

**The states and events**
- The practice level has just the states and pending events that the game's rules give. That
  includes the order in which waiting counters fire, and in which delays go off on the same tick.
- What was spent or taken in the original is still so. A one-time object is spent if the route
  touched it while the player had any pickup that it needs. Touching or signaling something that's
  spent changes nothing.
- A trigger, switch or pickup that wasn't touched, or only without its pickup, is as it was. So is a
  door or a counter that got no signal.
- Every event was either in the original, or was started by a signal exactly its delay's ticks
  before it's due. Each has gone off once, on its own tick, if that has come. Otherwise it's pending
  in the practice level, with exactly the ticks that it had left.
- Playing the rest of the route from a practice level gives the same states and events as playing
  all of it from the original (src/resume.stet). That the files are the same too is only tested, and
  so is a cut between two touches on one tick.

The proofs don't limit time or memory. Checking a point always ends without a crash, and a drop
always ends. Elsewhere they cover only runs that finish: indexes, sums and a few preconditions are
checked as the program runs, and it stops if one fails.

## What's only tested
- That the game's rules in the proofs (src/rules.stet) are FORMAT.md's. The game is compared with a
  second model, on random levels and on random races between counters and delays, and with cases
  worked by hand.
- Reading and writing a level file's tree, objects and checksum, finding where its start, states and
  events begin, and refusing damaged files.
- Splitting text into lines and words, and reading a point's `X,Y,Z`, the options and a level's
  source.
- Turning a split's name into the path FOLDER/NAME.lvl, for saving and for pruning.
- That a good level, route or file of splits is accepted, and that `pack` names the first bad line
  or every refused split.
- That an input is read through any symbolic link.
- `show`, the messages and the exit codes.
- The explanation accounts for every changed state and event, and names what caused each.
- A crash or a failing disk leaves the old output or the whole new one, however it's named. Neither
  `make` nor `pack` will put a level and the explanation in the same file or pipe.
- Pruning stops at the first failure, names the folder or the file, and lists what it had removed.

## Speed
A level with 200,000 planes, objects and touches usually takes under a second. Two things can make it
take minutes:
- A looping delay and a huge `--tick`, since some 20 million events go off in a second.
- Tens of thousands of planes that all pass through the player's box. Time grows at least with the
  square of their number, and 20,000 take a few seconds.

A drop tests up to some 64 stretches of the player's path, however far it goes. That's instant in
the demo, and takes about 2 seconds past 200,000 storeys. It multiplies the second slow case, if
those planes are in the way. `pack` reads its inputs once, and plays the route only as far as each
split. `--prune` reads and removes 200,000 old levels of the demo in about 7 seconds.
