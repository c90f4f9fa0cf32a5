# The game and its files

## How the game plays
Time is counted in ticks, from 0 as the level begins. When an object *fires*, it sends a signal
down each of its links, in order.

| Object | What it does |
|-|-|
| trigger | Fires when the player touches it. If it's `once`, it's then spent. |
| switch | Fires when the player presses it, and flips between off and on. If it's `once`, it's spent instead. |
| pickup | Fires when the player takes it. The player carries it from then on, in a practice level too. |
| door | Is opened, closed or toggled by a signal. While it's closed, its area is solid. |
| counter | Counts `fire` signals. At its goal it fires, and is spent. |
| delay | Fires a fixed number of ticks after each `fire` signal, so it can have several events pending. Signals on the same tick make one event. |

- Touching something that's spent does nothing. Nor does touching a trigger or a switch without the
  pickup that it `needs`.
- A counter that reaches its goal fires after the objects that are already firing or waiting to.
- On each tick, the delays that are due go off first, in the order of the level's objects, and then
  the player's touches happen. Each runs its whole course before the next.

## The level file
Numbers are little-endian. A *point* is three i32s (x, y, z, with z up). An *area* is two points,
the first lower than the second on every axis. An *id* is a u32 position in the list of objects.

| Part | Bytes |
|-|-|
| magic | `PLV1` |
| geometry | a u32 size, and then a tree |
| objects | a u32 size, and then objects until that size is used up |
| opening | the start, a status for each object, and then pending events up to the checksum |
| checksum | the u32 CRC-32 (as in zip) of all that comes before it |

| Record | Bytes |
|-|-|
| tree | 0 for empty, 1 for solid, or 2, a plane, the tree behind it and the tree in front of it |
| plane | i16 a, b and c, not all zero, and i32 d. In front of it, ax + by + cz > d |
| object | a u8 size and a name, a kind, a u32 count and that many links |
| kind | 0 trigger or 1 switch, and a sensor; 2 pickup or 3 door, and an area; 4 counter and a u32 goal; 5 delay and its u32 ticks |
| sensor | an area, u8 flags (1 once, 2 needs a pickup), and the pickup's id if it needs one |
| link | 0 open, 1 close, 2 toggle or 3 fire, and the target's id |
| start | a point, and the u16 degrees that the player faces, under 360 |
| status | 0 idle, 1 on or open, 2 and a u32 count that's under the goal, or 3 spent or taken |
| pending event | the u32 ticks left and a delay's id. They're sorted by both, with no repeats |

Goals, counts and ticks are at least 1. Names are unique, and are made of ASCII letters, digits,
`_` and `-`.

## A level's source
This is the text that `practice build` turns into a level file. Indentation and blank lines mean
nothing, and `#` begins a comment. A line ends with LF, CR LF or CR. A point is written `X,Y,Z`.
demo/foundry.txt is an example.

| Line | Meaning |
|-|-|
| `plane A,B,C D`, `solid`, `empty` | The tree, in the same order as in the file |
| `trigger NAME LOW HIGH [once] [needs PICKUP]` | A trigger, between two points |
| `switch NAME LOW HIGH [once] [needs PICKUP]` | A switch |
| `pickup NAME LOW HIGH`, `door NAME LOW HIGH` | A pickup, or a door |
| `counter NAME GOAL`, `delay NAME TICKS` | A counter, or a delay |
| `open DOOR`, `close DOOR`, `toggle DOOR`, `fire NAME` | A link of the object above it |
| `start POINT facing DEGREES` | Where the player begins |
| `state NAME STATE` | An object that doesn't begin idle, but `on`, `open`, `spent`, `taken` or at a count |
| `pending DELAY TICKS` | An event that's pending as the level begins |

## A route
A route is text too, with the same comments and line endings. Each line is `TICK NAME`, and says
that the player touched that trigger, switch or pickup on that tick. Ticks go from 0 to 4294967295,
and never back. They count from the beginning of the level that the route is used with, even if
that's a practice level.

## Splits
This is the text that tells `practice pack` which levels to make. It has a route's comments and line
endings, and at least one split. Each line is a split, in any order of time:

    NAME WHEN X,Y,Z [floor] [facing DEGREES]

NAME is spelled like an object's name, but has at most 251 characters, so that NAME.lvl can be
saved. No two may match, even ignoring case. The point, `floor` and `facing` mean what `make`'s
`--start`, `--floor` and `--facing` do. WHEN gives the `--tick`:

| WHEN | The tick |
|-|-|
| `tick N` | N |
| `after OBJECT` | That of the route's first touch of the object |
| `N before OBJECT` | N ticks earlier than that. N is at least 1, and the tick can't be before 0 |

`OBJECT:2` means its second touch, and so on from 1. A touch that did nothing, because the object
was spent or needed a pickup, isn't counted.
