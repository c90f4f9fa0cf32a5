# Practice Level Maker

`practice` rewrites a level of an invented game so that it begins partway through. You give it the
route that you ran, as the ticks on which you touched things, and a new place to start. It works out
the doors, switches, pickups, counters and running delays, writes a practice level, and explains
each change. [FORMAT.md](FORMAT.md) has the game's rules and its files.

## Try it
Build the program with `stet build`, which writes tmp/main. Then practice the demo level's last jump:

    tmp/main build demo/foundry.txt -o tmp/foundry.lvl
    tmp/main make tmp/foundry.lvl demo/route.txt --tick 1590 --start 1200,256,0 -o tmp/jump.lvl
    tmp/main show tmp/jump.lvl

`build` turns a level's text source into a level file, and `show` turns it back. `make` prints this,
with more rows between:

    The practice level begins at tick 1590 of the route.

    start                  64,256,0 -> 1200,256,0   as you asked
    trigger entrance       ready -> spent           touched on tick 40 (route line 2)
    door gate              closed -> open           by key_panel on tick 410 (route line 4)
    counter secrets        0 of 2 -> 1 of 2         by armor on tick 1290 (route line 7)
    delay crusher_cycle    started, 130 ticks left  by crusher_cycle on tick 1580 (route line 2)
    delay shutter_timer    started, 210 ticks left  by shutter_button on tick 1500 (route line 8)

- `--start X,Y,Z` is the middle of the player's feet. The player's box is 32 by 32, and 56 high. It
  may touch a wall or a closed door, but not overlap one.
- `--tick N` begins the level just after all that happens on that tick, and leaves out later touches.
  So one route serves for every part of a run. It's the tick of the last touch by default.
- `--facing DEGREES` turns the player, who otherwise faces as in the original.

The exit code is 1 for a start that's refused, 2 for a bad command line or input, and 3 if output
couldn't be written.

## What's proved
- The file that `make` saves has the geometry of the file that it read, byte for byte.
- What was spent or taken in the original is still so in the practice level. Any one-time object is
  spent once it has been touched, unless the player lacked its pickup. Touching or signaling
  something that's spent changes nothing.
- A signaled delay gets an event exactly its own number of ticks away, and no event is lost or moved
  before it's due. The practice level has just the game's pending events, each with exactly the
  ticks that it had left. That includes those that the original began with.
- The start, states and events are saved in bytes that read back as the same ones. Finding those
  bytes in the file, and its checksum, are only tested.
- A start is accepted only if the player's box is clear of every closed door, and the search for
  walls finds none in it. That search is only tested.
- `make` saves only after finding that the output isn't the original level's file.

## What's only tested
- The search for walls, which uses exact integers, is compared with a different exact method, on
  random trees. That also tests that a clear start isn't refused.
- What signals do to doors and counters, and in what order, is compared with a model that plays one
  tick at a time, on random levels.
- Playing on from a practice level gives the same file as playing the whole route from the original.
- The explanation accounts for every changed state and event.
- Reading the text files and the options, and refusing damaged level files.
- A crash or a failing disk leaves the old output or the whole new one.

A level with 200,000 planes, objects and touches takes under a second. Time grows with the events
that go off, at some 20 million a second, so a looping delay and a huge `--tick` can take minutes.
