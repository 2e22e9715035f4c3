# doorways

A Stet package that works out which rooms of a 3D space may be visible, so that a building viewer or
an indoor game can skip the rest, and that follows a viewer from room to room. You describe rooms,
either convex or from a floor plan, joined by portals: flat convex openings that can be shut. From the
eye, it clips each portal against the viewing pyramid, and goes on through whatever remains.

Add it to your project with `stet add PATH/TO/doorways local/doorways`.

```stet
import local/doorways { Space, View, point }

fn main() {
  var space = Space()
  hall = space.add_box(point(0.0, 0.0, 0.0), point(4.0, 4.0, 3.0))
  study = space.add_box(point(4.0, 0.0, 0.0), point(8.0, 4.0, 3.0))
  door = space.add_portal(hall, study, [
    point(4.0, 1.5, 0.0), point(4.0, 2.5, 0.0), point(4.0, 2.5, 2.0), point(4.0, 1.5, 2.0),
  ])

  var viewer = space.viewer_at(point(1.0, 2.0, 1.6)) else panic("that's in the hall")
  view = View(forward: point(1.0, 0.0, 0.0), up: point(0.0, 0.0, 1.0), angle: 1.2, aspect: 1.5)

  sight = space.look(viewer, view)
  Console.print("{sight.rooms().size} rooms to draw")  // 2 rooms to draw

  // A desk in the study's corner is behind the wall.
  Console.print("{sight.might_show(point(5.0, 3.2, 0.0), point(6.0, 4.0, 0.8))}")  // false

  _ = space.move(edit viewer, point(6.0, 2.0, 1.6))
  Console.print("{viewer.room == study}")  // true

  space.set_open(door, false)
  Console.print("{space.move(edit viewer, point(1.0, 2.0, 1.6)) is :arrived}")  // false
}
```

demo/main.stet is a longer walk, which prints the openings too. `stet run demo/main.stet` runs it.

## Calls

| Call | What it does |
|-|-|
| `Space(tolerance: 1e-4)` | Makes an empty space. Things that are within the tolerance count as touching. |
| `space.add_box(corner, opposite)` | Adds a room that lines up with the axes. |
| `space.add_prism(floor, rise)` | Adds a room with any convex floor. |
| `space.add_room(faces)` | Adds any convex room, from the corners of its faces. |
| `space.add_floor_plan(outline, holes, rise)` | Adds a room with any flat floor, and any pillars or shafts in it. |
| `space.add_doorway(one, other, corners, thickest)` | Adds an open portal in a surface of `one`, and a recess from there through a thick wall to `other`. |
| `space.add_portal(one, other, corners)` | Adds an open portal in the wall between two rooms. |
| `space.set_open(portal, is_open)`, `is_open(portal)` | Opens or shuts a portal, and says which it is. |
| `space.viewer_at(position)`, `room_at(position)` | Places a viewer, or finds a room, by trying every room. |
| `space.viewer_in(room, position)` | Places a viewer in a room that you name. Use this for a position that's on a wall or a floor between two rooms. |
| `space.move(edit viewer, to, clearance: 0.0)` | Moves in a straight line, and keeps the clearance free ahead. It returns `:arrived`, `:stopped_by_wall` or `:stopped_by_portal(id)`. |
| `View(forward, up, angle, aspect)` | Makes a pyramid. The angle is vertical and in radians, and the aspect is width over height. |
| `space.look(viewer, view)` | Returns a `Sight`. |
| `sight.rooms()`, `reaches(room)` | The rooms that may be visible, starting with the viewer's own. |
| `sight.openings_into(room)` | The clipped openings into a room. Each has its `portal`, `from`, `into` and `outline`, which is `:clipped(corners)`, or `:around_eye` if the eye is in that doorway. |
| `sight.might_show(corner, opposite)` | Tests an axis-aligned box. False means that it's hidden, and true that it may not be. |
| `sight.might_show_in(room, corner, opposite)` | The same, and quicker, for the part of the box that's in one room. |

Corners may come in any order, except in a floor plan, and any axis may be up. A bad shape, position,
clearance or view fails with a `Problem` that says why, and changes nothing.
`Int(id)` numbers rooms, and portals, from 0 in the order they were added.
Use an id or a viewer only with its own space: with another it may panic, or name the wrong room.
Add each door once. One that's added twice is two portals: each gives its own openings, and has to be shut.

Several rooms may hold a position that's on a wall or a floor. If it's in the doorway of a portal of any
of them, open or shut, `room_at` and `viewer_at` keep only the rooms that have such a portal. Of those
that are left, they choose the one that it's deepest inside, and then the first that was added. That
can't settle a position on a plain floor between two storeys, or one where a doorway above meets a
doorway below: either may be put in the storey that you didn't mean. Name the room with `viewer_in`.

## Stopping short of a wall

A plain move that's stopped leaves the eye on the wall, where a near plane would cut the wall away. Give
it a clearance, which is a distance to keep free ahead, along the line of the move.

```stet
import local/doorways { Space, point }

fn main() {
  var space = Space()
  _ = space.add_box(point(0.0, 0.0, 0.0), point(4.0, 4.0, 3.0))
  var viewer = space.viewer_at(point(1.0, 1.0, 1.6)) else panic("that's in the room")

  moved = space.move(edit viewer, point(3.8, 1.0, 1.6), clearance: 0.5)
  Console.print("{moved} at x = {viewer.position.x}")  // stopped_by_wall at x = 3.5
}
```

The line is carried on past the target by the clearance. If a plain move to that farther point would
arrive, you go to your target. Otherwise you're told what would stop that move, and end the clearance back
from there. If you began nearer than that, this backs you away, perhaps into another room.

- A wall or a shut portal behind you ends the backing, so in a tight spot you touch it, and get less than
  the clearance.
- A wall beside you doesn't count. If you come up to one at a shallow angle, you end much nearer to it than
  the clearance.
- A move to where you already are arrives.
- A clearance that's negative, infinite or NaN fails with `:bad_clearance`, and one that puts the farther
  point out of range with `:out_of_range`.

## Floor plans and thick walls

```text
8 +-----+ +-----------+
  |     | |  office   |
  |  #  | +--| |------+    # is a pillar, and | | is the doorway's recess.
4 |     +----| |------+
  |       hall        |
0 +-------------------+
  0     4             12
```

```stet
import local/doorways { Point, Space, point }

fn on_floor(corners: [(F64, F64)]) -> List<Point> { corners.map(((x, y)) => point(x, y, 0.0)) }

fn main() {
  var space = Space()
  outline = on_floor([(0.0, 0.0), (12.0, 0.0), (12.0, 4.0), (4.0, 4.0), (4.0, 8.0), (0.0, 8.0)])
  pillar = on_floor([(1.7, 5.0), (2.3, 5.0), (2.3, 5.6), (1.7, 5.6)])
  hall = space.add_floor_plan(outline, [pillar], point(0.0, 0.0, 3.0))
  office = space.add_box(point(4.2, 4.2, 0.0), point(12.0, 8.0, 3.0))

  // The door is in the office's wall, which may be up to 0.5 thick.
  door = [point(7.0, 4.2, 0.0), point(8.0, 4.2, 0.0), point(8.0, 4.2, 2.1), point(7.0, 4.2, 2.1)]
  _ = space.add_doorway(office, hall, door, 0.5)
  Console.print("{space.room_at(point(7.5, 4.1, 1.0)) == hall}")  // true

  var viewer = space.viewer_at(point(2.0, 1.0, 1.6)) else panic("that's in the hall")
  Console.print("{space.move(edit viewer, point(2.0, 7.0, 1.6))}")  // stopped_by_wall
}
```

A floor plan is one room in every answer. Its inner corners and pillars hide and stop as any wall does,
so a move within it may not arrive. A hole isn't part of it, and another room may stand there. A sight
line may leave it and come back, so even the viewer's own room may have openings. One portal may give
several openings, which together cover what's seen of it.

A doorway's portal stands, and shuts, at the corners that you gave. Its recess becomes part of the second
room. Where the rooms touch, it's just a portal.

**For a corridor's doors, name the office first, and the corridor second.** The recesses are then the
corridor's, and a look along it ends on their sides. The other way round, that look lists every office
whose recess it can see into, though it sees no more of them.

The limits:
- An outline's corners, and a hole's, come in order, either way round. They may repeat, or lie on a
  straight run. No outline or hole may cross or touch itself or another, and each hole has to be inside
  the floor. Touching means within the tolerance.
- The floor is flat, and the ceiling is the floor moved by the rise. Holes go all the way up.
- A portal is convex, and all of it has to be in one flat wall, the floor or the ceiling.
- A recess runs square to the first room's surface. All of it has to land on one flat surface of the
  second, within `thickest`. It mustn't touch another recess of either room, and its sides take no
  portals.
- A recess may run through a third room, or through another wing of the first. That isn't refused, since
  rooms may overlap, and only the second room ends it.
- A recess's floor, away from its portal, is like any floor between storeys, so name the room there.
- Where a recess lies along another wall of its room, a position on that wall may be placed on either
  side. To restore a viewer there, keep the viewer itself.
- There's no limit on corners, holes or recesses, but see Speed.

## Speed

`look` and `move` only visit the rooms that they reach. `look` takes about 2 to 4 µs for each opening
that it returns. In 100,000 rooms with doors, a view of 35 rooms took 0.07 ms. Open space that's cut
into many small rooms is the worst case, since every cut splits the view: 100 by 100 rooms with no
walls gave 490,000 openings in a second. So keep rooms as large as they can be. A move with a
clearance does the work of two plain moves, or rarely three.

A car park with 20 by 20 pillars is added in about 1 ms, and a look across it takes 0.3 ms, at any
angle. With 100 by 100 pillars, those are 0.12 s and 14 ms. Placing or moving in a floor plan tries each
of its walls, and so does each beam that comes into it. Adding or looking can take the square of the
number of walls, if most are long and lie behind each other, like a comb's. bench/main.stet measures the
grids and the car parks.

In a large floor plan, a generous `thickest` makes a doorway slow to add, and thousands of recesses make
each opening cost more.

## What's proved

These rules hold in a space of any size. The proofs stop at the geometry, so these are only tested: the
view's shape, what clipping leaves of a portal, where a room's walls are and what they hide, which way a
portal faces, whether a line would have to turn back to take it, whether a position is in a doorway, and
the direction of a move's line.

So two rules that you'll rely on are only tested: that a room in clear sight is never left out, and that you
can't see or walk through a wall.

Looking:
- Shutting a portal never adds a room.
- `look` and `move` always end, whatever rings the rooms form. That puts no limit on their time or memory.
- The viewer's own room is always listed. Every other room that's listed has an opening into it.
- An opening's portal is open, and joins its `from` to its `into`. Both of those rooms are listed.
- The search skips nothing. Each part of the view that reaches a room is tried against all of that room's
  portals, and just the rooms that it reaches are listed. It follows as many portals in a row as there are
  rooms, or as there are portals if that's more and some room isn't convex.
- The box test is given every part of the view that the search found. Its answer is only tested.
- An eye in an open doorway of the viewer's room sees both rooms, if the picture's center, a corner or
  the middle of a side points across it by more than 1e-12 radians.
- If every portal out of a group of rooms is shut, a viewer inside it neither sees another room nor
  moves into one.

Building and placing:
- A new portal or doorway is open, joins the two rooms that you named, and leaves the other portals as
  they were.
- A floor plan adds just one room, with the next number, and no portal. A doorway adds just one portal,
  with the next number, and no room.
- A portal, a doorway or a floor plan that's refused changes nothing.
- Placing or moving a viewer leaves them in the room that they're said to be in, because that's checked on
  every call. In a convex room or a recess, they're at most the tolerance behind any wall. That the check is
  right for a floor plan is only tested.
- Adding a doorway never leaves a viewer outside their room.
- A position that's in a room always gets a viewer.
- `viewer_at` puts a viewer in the room that `room_at` gives. If the position is in just one doorway, and
  either of that portal's rooms holds it, the room is one of those two.
- Opening or shutting a portal never changes which room a position is in.

Moving, where the farther point is the one that's the clearance past the target:
- A move that says `:arrived` ends exactly at its target.
- In a convex room with no recess, a move arrives if its target and its farther point are in that room.
  Whether any other move arrives, where a plain one stops and which room it ends in are only tested.
- A move fails if its target or its farther point is out of range, or its clearance is negative, infinite
  or NaN, and for no other reason. It then changes nothing.
- A move only blames a portal that's shut. After a plain move, the portal is one of the viewer's room's,
  and they're in its doorway.
- If plain moves to the target and to the farther point would both arrive, a clearance changes nothing.
- If a plain move to the farther point would be stopped, a move with the clearance gives the same
  answer. It ends the clearance back from that stop, so long as a plain move can get there. A viewer who's
  already within a tenth of the tolerance of that end stays still.

Apart from ending, these are about calls that return. That nothing panics is only tested.

## What's only tested

- Good rooms, portals and doorways are accepted, and bad ones are refused.
- A room with a clear sight line into it is never omitted, and one of its openings surrounds the line.
- That holds for an eye in an open doorway, even on its edge or corner.
- An eye that's just behind a wall, within the tolerance, still sees past the next corner.
- A look along a wall doesn't go round and round among its windows, and sees nothing through the wall.
- Of the rooms that are left to choose from, a position is in the deepest, and then the first.
- Every opening is in view, and a sight line leads through it, or all but does. So walls hide rooms,
  apart from the one case in NOTES.md.
- A box with a visible point is never called hidden.
- A viewer passes through open portals, is stopped by the wall around them, and is told whether it was
  a wall or a shut portal that stopped them.
- A viewer who's stopped in a doorway, and isn't past its wall, is in the room that they came from.
- A viewer who slides along a wall, past an open door, stays on their own side.
- A viewer who backs away passes through open portals, and stops at a wall or a shut portal behind them.
- A viewer who moves up against a wall or a ceiling doesn't come out in a doorway on its far side.
- Inner corners, pillars and the sides of recesses hide and stop what's behind them, however thin they are.
- No answer depends on where an outline starts, or which way it runs.
- Each margin in NOTES.md follows the space's tolerance.

| In tests/ | What it tries |
|-|-|
| sight_lines.tests | Compares with a plain model that follows single sight lines through random buildings. Those are grids of cubes or tetrahedra, and houses of boxes or prisms with thick walls, round windows and walls that several rooms share. They may be sheared, far from the origin or rounded to F32. |
| far_and_shallow.tests | Portals at the far end of the range, at 1e-11 radians to the line of sight, and 5,000 in a row. Gaps down to the limit in NOTES.md. Views of any shape, from a doorway. |
| cut_up.tests | Random buildings with floor plans, holes, hatches and thick walls. Each is also cut into convex cells, and compared with the model's lines through those, and with what the package sees of them. Eyes are on walls, corners and doorways too. |
| clearance_lines.tests | Moves with a clearance in those buildings, compared with the model's lines ahead and behind, moves that hug their walls, and stops on the edges of doors. |
| window_walls.tests | Eyes on long walls with many windows, in buildings that may be rough, lean or be at map coordinates. |
| corners.tests | Eyes within the tolerance of the walls of round, rough or jagged floors, and of recesses, compared with a plain model. |
| sharp_and_thin.tests | Star-shaped floors, the car park, walls that are barely thicker than the tolerance, and recesses at any angle. |
| faces.tests | Rooms whose walls are cut into strips and triangles. The faces may overlap or be rounded to F32, and a wall may be missing or dented. |
| rough.tests | Portals and rooms that are barely wider than the tolerance, bent portals, and open halls whose cuts don't line up. |
| placing.tests | Eyes on the corners and edges of doors, in random buildings whose rooms are added in any order, and moves up to those doors from behind. |
| round.tests | Windows with up to 300 sides, and a room with 65. |
| tolerance.tests | Each margin from both sides, at four tolerances. Scaling a building and its tolerance together, from about 1e-30 to 1e30, changes no answer. |
| The others | Examples, including a view with thousands of openings and a room with 300 doors. |

test/car_park.stet checks the car park's times, and test/galleries.stet those of looks along 80 windows.
