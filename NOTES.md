# Notes

## Rules that must always hold
1. My practice level has the original's geometry, byte for byte.
2. I never start inside a wall or a closed door, and am never told that I would when I wouldn't.
3. With the floor asked for, I stand on the first thing under my start. I never fall through
   anything, however thin, and never hang in the air.
4. Playing on from the practice level is the same as playing on from that point of my route. So a
   one-time trigger that's spent never fires again, and an event that's still pending goes off after
   exactly the ticks that it had left.
5. Every change that was made to the level is explained to me.
6. A run never overwrites its own inputs, and never leaves half of a level. However I name the
   output file, it's left as it was, or is the whole new level. The one exception is that an error
   is always printed, even if I sent standard error to that file.
7. Each level in my pack is byte for byte what `make` writes for that tick, start and facing,
   whatever the other splits are.
8. If any split is bad or refused, or its level's name is a link, my old pack is untouched.
9. A file is removed only by `--prune`, only if it could have been made from the level that I gave,
   and never if this run has just saved it.

## Other rules
FORMAT.md has the game's own rules and the layout of each file.

**Routes and starts**
- A route is taken on trust, even if it has a touch behind a closed door.
- A touch that does nothing, since its object is spent or needs a pickup, gets a note and isn't an
  error. An unknown name, a tick that goes back, or a door, counter or delay in a route is an error,
  even after `--tick`.
- An event may have more ticks left than its delay takes. A signal that comes due on the same tick
  joins that event, so the delay fires once.
- A start inside an unspent trigger, a pickup that's in place or an open door is allowed, with a
  note, even if the door is about to close.
- A drop that reaches the lowest coordinate has no floor, even if a wall begins just there.
- The explanation lists how the two levels differ. So it has no row for a door that opened and
  closed again, or for a drop that ends on the level's own start. Each row names the last thing that
  changed the object, and the route's line that led to that.

**Saving**
- A pack's folder is refused if it's one of the inputs or standard output, as each of its levels is.
- An `--out` in /dev or /sys, other than /dev/shm, is refused unless it's a pipe, a socket or a
  character device. That includes one that doesn't exist yet, and a pack's folder.
- Of several symbolic links that have splits' names, `pack` names the first. A bad line comes before
  it, and a refused start after.
- `pack` saves its levels in the order given, and stops at the first that can't be written.
- Levels are saved, and old ones removed, before anything is printed. That stays done even if
  printing fails.

**Pruning**
- `--prune` compares only what's spent or taken, and a counter that has fired is spent. It doesn't
  ask whether a route could lead to an old level's doors, counts or events.
- A hard link to an input or to standard output stays, as that file does.
- An old level that's gone by the time that `--prune` reads it isn't an error, and isn't listed.
- On a disk that ignores case, the split `gate` may be saved in an existing `Gate.lvl`, which then
  stays. Where they're two files, `Gate.lvl` is an old level.
- If pruning fails, the new levels are still explained, and the old ones that were removed by then
  are still listed. If printing fails too, the error is the one from pruning.
