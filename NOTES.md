# Notes

## Open questions
- **Should an error go unprinted if standard error is the output file?** With
  `-o /dev/stderr 2>> x.lvl`, the run is refused and no level is written, but the message is added
  to x.lvl, like any other that's sent there. Keeping rule 14 even then would mean failing silently.

## Rules that must always hold
1. My practice level has the original's geometry, byte for byte.
2. I never start inside a wall or a closed door, and am never told that I would when I wouldn't.
3. A one-time trigger that's spent stays spent, and never fires again.
4. An event that's still pending goes off after exactly the ticks that it had left.
5. Playing on from the practice level is the same as playing on from that point of my route.
6. Every change that was made to the level is explained to me.
7. My original level is never overwritten, and I never get half of a practice level.
8. Each level in my pack is byte for byte what `make` writes for that tick, start and facing,
   whatever the other splits are.
9. With the floor asked for, I stand on the first thing under my start. I never fall through
   anything, however thin, and never hang in the air.
10. If any split is bad or refused, or its level's name is a link, my old pack is untouched.
11. Pruning never removes a level that this run has just saved.
12. Without `--prune`, no file is ever removed.
13. Pruning removes only levels that could have been made from the level that I gave.
14. However I name the output file, it's left as it was, or is the whole new level.

## Other rules
FORMAT.md has the game's own rules and the layout of each file.
- A closed door is a wall, and is judged as the route leaves it.
- A route is taken on trust, even if it has a touch behind a closed door.
- An event may have more ticks left than its delay takes. A signal that comes due on the same tick
  joins that event, so the delay fires once.
- A touch that does nothing, since its object is spent or needs a pickup, gets a note and isn't an
  error. An unknown name, a tick that goes back, or a door, counter or delay in a route is an error,
  even after `--tick`.
- A start inside an unspent trigger, a pickup that's in place or an open door is allowed, with a
  note, even if the door is about to close.
- A start may be in mid-air, unless the floor is asked for. One whose box would reach past the
  32-bit coordinates is refused.
- A drop that reaches the lowest coordinate has no floor, even if a wall begins just there.
- A drop that ends on the level's own start changes nothing, so the explanation has no row for it.
- `build` refuses a blocked start, as `make` does.
- The explanation lists how the two levels differ, so a door that opened and closed again isn't in
  it. Each row names the last thing that changed the object, and the route's line that led to that.
- `--out` replaces a file that's there, unless it's one of the inputs. `make` also refuses the file
  or pipe that its standard output goes to.
- `pack` refuses those too, as its folder or as any of its levels.
- An `--out` in /dev or /sys, other than /dev/shm, is refused unless it's a pipe, a socket or a
  character device. That includes one that doesn't exist yet, and a pack's folder.
- Of several symbolic links that have splits' names, `pack` names the first. A bad line comes before
  it, and a refused start after.
- In a split, `floor` comes before `facing`.
- `pack` saves its levels in the order given, and stops at the first that can't be written.
- Levels are saved, and old ones removed, before anything is printed. That stays done even if
  printing fails.
- `--prune` knows an input or standard output by any name, so a hard link to one stays too.
- `--prune` compares only what's spent or taken, and a counter that has fired is spent. It doesn't
  ask whether a route could lead to an old level's doors, counts or events.
- An old level that's gone by the time that `--prune` reads it isn't an error, and isn't listed.
- On a disk that ignores case, the split `gate` may be saved in an existing `Gate.lvl`, which then
  stays (rule 11). Where they're two files, `Gate.lvl` is an old level.
- If pruning fails, the new levels are still explained (rule 6), and the old ones that were removed
  by then are still listed. If printing fails too, the error is the one from pruning.
