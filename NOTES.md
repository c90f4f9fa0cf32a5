# Notes

## Open questions
- SPEC.md invents the game without giving its format or its rules, so both are our own.
- Is a closed door a wall? We say that it is, and judge it as the route leaves it.
- Should a route be checked for whether a player could really run it? We don't, since the game has
  no rules for movement. A touch behind a closed door is taken on trust.
- Should a start be refused if it's in an open door that's about to close? We allow it, with a note.
- Should a level be refused if an event has more ticks left than its delay takes? We allow it. A
  signal that comes due on the same tick joins that event, so the delay fires once.

## Rules that must always hold
1. My practice level has the original's geometry, byte for byte.
2. I never start inside a wall or a closed door, and am never told that I would when I wouldn't.
3. A one-time trigger that's spent stays spent, and never fires again.
4. An event that's still pending goes off after exactly the ticks that it had left.
5. Playing on from the practice level is the same as playing on from that point of my route.
6. Every change that was made to the level is explained to me.
7. My original level is never overwritten, and I never get half of a practice level.

## Other rules
FORMAT.md has the game's own rules and the layout of each file.
- A touch that does nothing, since its object is spent or needs a pickup, gets a note and isn't an
  error. An unknown name, a tick that goes back, or a door, counter or delay in a route is an error,
  even after `--tick`.
- A start inside an unspent trigger, a pickup that's in place or an open door is allowed, with a note.
- A start may be in mid-air. One whose box would reach past the 32-bit coordinates is refused.
- `build` refuses a blocked start, as `make` does.
- The explanation lists how the two levels differ, so a door that opened and closed again isn't in it.
  Each row names the last thing that changed the object, and the route's line that led to that.
- `--out` replaces a file that's there, unless it's one of the inputs. `make` also refuses the file
  or pipe that its standard output goes to.
- The level is saved before the explanation is printed, so it's kept even if printing fails.
