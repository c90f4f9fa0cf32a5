# Reviews

## 2027-01-09: independent review, of f9e35e5
**Tried.** 4,000 random levels and routes through the built program, against a model in another
language: the saved bytes, each row's cause, `show` and back, and 1,648 cuts, some between two
touches on a tick. All agreed. 4,000 damaged levels with right checksums, and two minutes of
generated tests, gave no panic. Also pipes, links, devices, a full disk, odd names, encodings and
line endings, the largest numbers, and trees of many planes that cross the player's box.

### Bugs, all since fixed
1. **A small level can use up all memory.** Its source is `plane 30000,0,0 D` for D from 400000
   down by ones, 10,000 times, then `empty`, and then a floor (`plane 0,0,1 0`, `solid`, `empty`)
   in front of each. `make --start 0,0,0` should need a few MB for this 240 KB level. It took 8.6 GB
   and 10 s, and with 20,000 planes the system killed it. A ball of 5,000 faces over a floor took
   2.6 GB.
2. **A route whose lines end in CR alone is ignored.** With demo/route.txt saved that way,
   `make --tick 1590` should play it or refuse it. It exited with 0, and wrote a level in which
   nothing had happened. In a source, `# doors`, CR, `door d 0,0,0 9,9,9` lost the door.
3. **`make` writes a damaged level if `--out` is standard output.** `make … -o /dev/stdout > x`
   should leave a whole level or fail (NOTES.md, rule 7). It exited with 0, and `show x` says that
   the checksum is wrong. So it does through a pipe. `make … -o x > x` exited with 0 and lost the
   explanation (rule 6).

### Put to the owner, who has since decided that each stays as it is
- **A looping delay is played one event at a time.** A 1-tick loop took 11 s to `--tick 200000000`,
  so it would take 4 minutes to the largest tick. The demo takes 2 s to get there, and a real run is
  far shorter. Skipping whole cycles would help some levels, and needs new proofs of the game.
- **Judging a start takes time that grows with the square of the planes that cross the box.** A ball
  of 20,000 faces that fits inside it takes 5 s, and bug 1's level with 60,000 planes takes 54 s.
  Standing on a boulder of 200,000 faces takes under 2 s, so a real level is unlikely to be slow.
- **A start in an open door is allowed, even if it closes on the next tick.** With the demo, the route
  `5 shutter_button`, `--tick 304` and `--start 1800,256,96`, there's only a note that the door "is
  open for now". It could be refused instead.
- **A route is taken on trust.** `6 gold_bar` is accepted, though two closed doors are in the way. So
  a line that's forgotten gives a state that no player could reach, with no warning.
- **A source can have an event that's further off than its delay's ticks.** With `delay t 5` and
  `pending t 9`, a signal on tick 4 joins that event, so `t` fires once and not twice. `build` could
  refuse such a line instead.
