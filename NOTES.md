# Notes

## Open questions
- SPEC.md invents the game without giving its format or its rules, so both are our own.
- Is a closed door a wall? We say that it is, and judge it as the route leaves it.
- Should a route be checked for whether a player could really run it? We don't, since the game has
  no rules for movement. A touch behind a closed door is taken on trust.

## Rules that must always hold
1. My practice level has the original's geometry, byte for byte.
2. I never start inside a wall or a closed door, and a start that's clear of them is never refused.
3. A one-time trigger that's spent stays spent, and never fires again.
4. An event that's still pending goes off after exactly the ticks that it had left.
5. Playing on from the practice level is the same as playing on from that point of my route.
6. Every change that was made to the level is explained to me.
7. My original level is never overwritten, and I never get half of a practice level.
