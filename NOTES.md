# Notes

## Rules that must always hold
1. My practice level has the original's geometry, byte for byte.
2. I never start inside a wall or a closed door, and am never told that I would when I wouldn't.
3. With the floor asked for, I stand on the first thing under my start. I never fall through
   anything, however thin, and never hang in the air.
4. Playing on from the practice level is the same as playing on from that point of my route. So a
   one-time trigger that's spent stays spent and never fires again, and an event that's still
   pending goes off after exactly the ticks that it had left.
5. Every change that was made to the level is explained to me.
6. A run never overwrites its own inputs, and never leaves half of a level. However I name the
   output file, it's left as it was, or is the whole new level. The one exception is that an error
   is always printed, even if I sent standard error to that file.
7. Each level in my pack is byte for byte what `make` writes for that tick, start and facing,
   whatever the other splits are.
8. If any split is bad or refused, or its level's name is a link, my old pack is untouched.
9. A file is removed only by `--prune`, only if it could have been made from the level that I gave,
   and never if this run has just saved it.

## Other rules
FORMAT.md has the game's own rules and the layout of each file.

**Routes and starts**
- A route is taken on trust, even if it has a touch behind a closed door.
- A touch that does nothing, since its object is spent or needs a pickup, gets a note and isn't an
  error. An unknown name, a tick that goes back, or a door, counter or delay in a route is an error,
  even after `--tick`.
- An event may have more ticks left than its delay takes. A signal that comes due on the same tick
  joins that event, so the delay fires once.
- A start inside an unspent trigger, a pickup that's in place or an open door is allowed, with a
  note, even if the door is about to close.
- A door is judged as the route leaves it, or by `build` as the level begins. Without `--floor`, a
  start may be in mid-air.
- A drop has to begin where there's room, goes by whole units, and touches nothing on the way. One
  that reaches the lowest coordinate has no floor, even if a wall begins just there.
- The explanation lists how the two levels differ. So it has no row for a door that opened and
  closed again, or for a drop that ends on the level's own start. Each row names the last thing that
  changed the object, and the route's line that led to that.

**Saving**
- `make` and `pack` refuse an output that's the pipe or file that standard output goes to, though
  not a device such as /dev/null. A pack's folder is checked in that way, and against the inputs, as
  each of its levels is.
- An `--out` in /dev or /sys, other than /dev/shm, is refused unless it's a pipe, a socket or a
  character device. That includes one that doesn't exist yet, and a pack's folder. So a file can't
  be named as /dev/fd/3, but `build -o /dev/stdout` works into a pipe.
- `pack` creates its folder if it's missing. It reads its inputs wherever their links lead, but
  writes and removes nothing outside the folder.
- `pack` names the first bad line, or else the first level whose name is a symbolic link, and exits
  with 2. Failing those, it names every split that's refused.
- `pack` saves its levels in the order given, and stops at the first that can't be written. It
  prints each explanation under the line `== NAME ==`.
- Levels are saved, and old ones removed, before anything is printed. That stays done even if
  printing fails.

**Pruning**
- An old level is an ordinary file directly in the folder, called NAME.lvl, where NAME is spelled
  like a split's name but no split has it. All else stays, with nothing printed: `gate.LVL`,
  `gate.lvl.bak`, `my best.lvl`, symbolic links and folders.
- Old levels are removed in byte order of their file names. Each is listed after the last
  explanation, as `Removed NAME.lvl.`
- `--prune` compares only what's spent or taken, and a counter that has fired is spent. It doesn't
  ask whether a route could lead to an old level's doors, counts or events.
- The run's inputs and the file that its output goes to stay, by any name, even a hard link's.
- An old level that's gone by the time that `--prune` reads it isn't an error, and isn't listed.
- On a disk that ignores case, the split `gate` may be saved in an existing `Gate.lvl`, which then
  stays. Where they're two files, `Gate.lvl` is an old level.
- If the folder can't be listed, or an old level can't be read or removed, `pack` stops there and
  names it. The new levels stay and are explained, and the old ones that were removed by then are
  listed. If printing fails too, the error is the one from pruning.
