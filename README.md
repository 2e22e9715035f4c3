# doorways

This Stet package works out which rooms of a 3D building may be visible from where a viewer stands, so
that a building viewer or an indoor game can skip drawing the rest. It also follows the viewer from room
to room, and stops them at walls.

You describe the building as rooms that are joined by *portals*. A portal is a flat convex opening, such
as a door, a window or a hatch, and it can be shut. The package narrows the view through each open portal
that it meets, and goes on with whatever is left.

## Finding what to draw

Add the package to your project with `stet add PATH/TO/doorways local/doorways`. This program builds two
rooms, looks from one into the other, and walks through the door. Its comments show what it prints.

```stet
import local/doorways { Space, View, point }

fn main() {
  // Describe the building once.
  var space = Space()
  hall = space.add_box(point(0.0, 0.0, 0.0), point(4.0, 4.0, 3.0))
  study = space.add_box(point(4.0, 0.0, 0.0), point(8.0, 4.0, 3.0))
  door = space.add_portal(hall, study, [
    point(4.0, 1.5, 0.0), point(4.0, 2.5, 0.0), point(4.0, 2.5, 2.0), point(4.0, 1.5, 2.0),
  ])

  // Place a viewer once, and keep them.
  var viewer = space.viewer_at(point(1.0, 2.0, 1.6)) else panic("that's in the hall")

  // Look in each frame.
  view = View(forward: point(1.0, 0.0, 0.0), up: point(0.0, 0.0, 1.0), angle: 1.2, aspect: 1.5)
  sight = space.look(viewer, view)
  Console.print("{sight.rooms().size} rooms to draw")  // 2 rooms to draw

  // A desk in the study's corner is behind the wall.
  Console.print("{sight.might_show(point(5.0, 3.2, 0.0), point(6.0, 4.0, 0.8))}")  // false

  // Walk into the study, and shut the door.
  _ = space.move(edit viewer, point(6.0, 2.0, 1.6))
  Console.print("{viewer.room == study}")  // true

  space.set_open(door, false)
  Console.print("{space.move(edit viewer, point(1.0, 2.0, 1.6)) is :arrived}")  // false
}
```

A *view* is the pyramid that the camera takes in. Its angle is vertical and in radians, its aspect is
width over height, and it has no near or far plane. A look returns a *sight*, which tells you three things:

- `sight.rooms()` lists the rooms to draw, starting with the viewer's own.
- `sight.openings_into(room)` gives the parts of portals that a room is seen through, which you can clip
  your drawing to.
- `sight.might_show(corner, opposite)` tests an object's box. False means that it's hidden, and true that
  it may not be.

A sight doesn't change when its space does, so look again after a door opens or shuts. For a longer walk
that prints the openings too, run `stet run demo/main.stet`.

## Describing a building

A room can be a box, a prism, any other convex shape, or a floor plan with inner corners and pillars.
Any axis may be up, corners may come in any order except in a floor plan, and rooms may overlap. Things
that are within the space's *tolerance* of each other count as touching. The default of 1e-4 suits a
building that's measured in meters.

A bad shape, position, clearance or view fails with a `Problem` that says why, and changes nothing.

Add each door once. One that's added twice is two portals, so each gives its own openings and has to be
shut. `Int(id)` numbers rooms, and portals, from 0 in the order they were added. Use an id or a viewer
only with its own space, since with another it may panic or name the wrong room.

## Moving

`space.move` takes a viewer in a straight line, through any open portals. It returns `:arrived`,
`:stopped_by_wall` or `:stopped_by_portal(id)`. A viewer is a point, and doesn't slide along what stops
them.

A *plain* move stops where the viewer touches a wall or a shut portal, and there a near plane would cut
that away. To avoid this, give the move a *clearance*, which is a distance to keep free ahead, along its
line.

```stet
import local/doorways { Space, point }

fn main() {
  var space = Space()
  _ = space.add_box(point(0.0, 0.0, 0.0), point(4.0, 4.0, 3.0))
  var viewer = space.viewer_at(point(1.0, 1.0, 1.6)) else panic("that's in the room")

  moved = space.move(edit viewer, point(3.8, 1.0, 1.6), clearance: 0.5)
  Console.print("{moved} at x = {viewer.position.x}")  // stopped_by_wall at x = 3.5
}
```

The line is carried on past the target by the clearance, to what we call the *farther point*. If a plain
move to that point would arrive, you go to your target. Otherwise you're told what would stop that move,
whatever is behind you, and you end the clearance back from there. If you began nearer than that, this
backs you away, perhaps into another room.

- A wall or a shut portal behind you ends the backing, so in a tight spot you touch it, and get less than
  the clearance.
- A wall beside you doesn't count. If you come up to one at a shallow angle, you end much nearer to it than
  the clearance.
- A move to where you already are arrives.
- A clearance that's negative, infinite or NaN fails with `:bad_clearance`, and one that puts the farther
  point out of range with `:out_of_range`.

## Floor plans and thick walls

`add_floor_plan` adds a room that needn't be convex. `add_doorway` joins two rooms that have a thick wall
between them. It adds a portal in the first room's wall, and a *recess* that runs from there to the second.

```text
8 +-----+ +-----------+
  |     | |  office   |
  |  #  | +--| |------+    # is a pillar, and | | is the doorway's recess.
4 |     +----| |------+
  |       hall        |
0 +-------------------+
  0     4             12
```

```stet
import local/doorways { Point, Space, point }

fn on_floor(corners: [(F64, F64)]) -> List<Point> { corners.map(((x, y)) => point(x, y, 0.0)) }

fn main() {
  var space = Space()
  outline = on_floor([(0.0, 0.0), (12.0, 0.0), (12.0, 4.0), (4.0, 4.0), (4.0, 8.0), (0.0, 8.0)])
  pillar = on_floor([(1.7, 5.0), (2.3, 5.0), (2.3, 5.6), (1.7, 5.6)])
  hall = space.add_floor_plan(outline, [pillar], point(0.0, 0.0, 3.0))
  office = space.add_box(point(4.2, 4.2, 0.0), point(12.0, 8.0, 3.0))

  // The door is in the office's wall, which may be up to 0.5 thick.
  door = [point(7.0, 4.2, 0.0), point(8.0, 4.2, 0.0), point(8.0, 4.2, 2.1), point(7.0, 4.2, 2.1)]
  _ = space.add_doorway(office, hall, door, 0.5)
  Console.print("{space.room_at(point(7.5, 4.1, 1.0)) == hall}")  // true

  var viewer = space.viewer_at(point(2.0, 1.0, 1.6)) else panic("that's in the hall")
  Console.print("{space.move(edit viewer, point(2.0, 7.0, 1.6))}")  // stopped_by_wall
}
```

A floor plan is one room in every answer. Its inner corners and pillars hide and stop as any wall does,
so a move within it may not arrive. A hole isn't part of it, and another room may stand there. A sight
line may leave it and come back, so even the viewer's own room may have openings. One portal may give
several openings, which together cover what's seen of it.

A doorway's portal stands, and shuts, at the corners that you gave. Its recess becomes part of the second
room. Where the rooms touch, it's just a portal.

**For a corridor's doors, name the office first, and the corridor second.** The recesses are then the
corridor's, and a look along it ends on their sides. The other way round, that look lists every office
whose recess it can see into, though it sees no more of them.

Floor plans and doorways have these limits:
- An outline's corners, and a hole's, come in order, either way round. They may repeat, or lie on a
  straight run. No outline or hole may cross or touch itself or another, and each hole has to be inside
  the floor.
- The floor is flat, and the ceiling is the floor moved by the rise. Holes go all the way up.
- A portal is convex, and all of it has to be in one flat wall, the floor or the ceiling.
- A recess runs square to the first room's surface. All of it has to land on one flat surface of the
  second, within `thickest`. It mustn't touch another recess of either room, and its sides take no
  portals.
- A recess may run through a third room, or through another wing of the first. That isn't refused, since
  only the second room ends it.
- There's no limit on corners, holes or recesses, but see Speed.

## Placing a viewer on a wall or a floor

Several rooms may hold a position that's on a wall or a floor. If it's in the doorway of a portal of any
of them, open or shut, `room_at` and `viewer_at` keep only the rooms that have such a portal. Of those
that are left, they choose the one that it's deepest inside, and then the first that was added.

That can't settle a position on a plain floor between two storeys, on a recess's floor away from its
portal, or where a doorway above meets a doorway below. Any of those may be put in the storey that you
didn't mean, so name the room with `viewer_in`.

Where a recess lies along another wall of its room, a position on that wall may be placed on either side.
To restore a viewer there, keep the viewer itself.

## All the calls

| Call | What it does |
|-|-|
| `Space(tolerance: 1e-4)` | Makes an empty space. Things that are within the tolerance count as touching. |
| `space.add_box(corner, opposite)` | Adds a room that lines up with the axes. |
| `space.add_prism(floor, rise)` | Adds a room with any convex floor. |
| `space.add_room(faces)` | Adds any convex room, from the corners of its faces. |
| `space.add_floor_plan(outline, holes, rise)` | Adds a room with any flat floor, and any pillars or shafts in it. |
| `space.add_doorway(one, other, corners, thickest)` | Adds an open portal in a surface of `one`, and a recess from there through a thick wall to `other`. |
| `space.add_portal(one, other, corners)` | Adds an open portal in the wall between two rooms. |
| `space.set_open(portal, is_open)`, `is_open(portal)` | Opens or shuts a portal, and says which it is. |
| `space.viewer_at(position)`, `room_at(position)` | Places a viewer, or finds a room, by trying every room. |
| `space.viewer_in(room, position)` | Places a viewer in a room that you name. Use this for a position that's on a wall or a floor between two rooms. |
| `space.move(edit viewer, to, clearance: 0.0)` | Moves in a straight line, and keeps the clearance free ahead. |
| `View(forward, up, angle, aspect)` | Makes a viewing pyramid. |
| `space.look(viewer, view)` | Returns a `Sight`. |
| `sight.rooms()`, `reaches(room)` | Lists the rooms that may be visible, or says whether one is among them. |
| `sight.openings_into(room)` | Gives the clipped openings into a room. Each has its `portal`, `from`, `into` and `outline`, which is `:clipped(corners)`, or `:around_eye` if the eye is in that doorway. |
| `sight.might_show(corner, opposite)` | Tests an axis-aligned box. False means that it's hidden, and true that it may not be. |
| `sight.might_show_in(room, corner, opposite)` | Does the same, more quickly, for the part of the box that's in one room. |

## Speed

`look` and `move` only visit the rooms that they reach. `look` takes about 2 to 4 µs for each opening
that it returns. In 100,000 rooms with doors, a view of 35 rooms took 0.07 ms. A move with a clearance
does the work of two plain moves, or rarely three.

Keep rooms as large as they can be. Open space that's cut into many small rooms is the worst case, since
every cut splits the view, and `look` has no limit on its work. With no walls, 100 by 100 rooms gave
490,000 openings in a second, and 25 by 25 by 25 rooms gave 5 million in 8 seconds.

A look from right up against a rough wall can give extra openings, if that wall is made of several faces
or has alcoves. The view may then cross the wall more than once, and the number of those openings may
depend on rooms that the look can't reach.

A car park with 20 by 20 pillars is added in about 1 ms, and a look across it takes 0.3 ms, at any
angle. With 100 by 100 pillars, those are 0.12 s and 14 ms. Placing or moving in a floor plan tries each
of its walls, and so does each part of the view that comes into it. Adding or looking can take the square
of the number of walls, if most are long and lie behind each other, like a comb's. In a large floor plan,
a generous `thickest` makes a doorway slow to add, and thousands of recesses make each opening cost more.

bench/main.stet measures the grids and the car parks.

## What's proved

The proofs hold in a space of any size, but they stop at the geometry. **So two rules that you'll rely on
are only tested: that a room in clear sight is never left out, and that you can't see or walk through a
wall.** Apart from ending, the proofs are about calls that return.

**Looking.** `look` and `move` always end, whatever rings the rooms form, though that puts no limit on
their time or memory. Shutting a portal never adds a room. If every portal out of a group of rooms is
shut, a viewer inside it neither sees another room nor moves into one. An eye in an open doorway of the
viewer's room sees both rooms, if the picture's center, a corner or the middle of a side points across it
by more than 1e-12 radians.

The viewer's own room is always listed, and every other room that's listed has an opening into it. An
opening's portal is open, and joins two rooms that are both listed. Each part of the view that reaches a
room is tried against all of that room's portals, and is given to the box test, and just the rooms that
it reaches are listed. The search follows as many portals in a row as there are rooms, or as there are
portals if that's more and some room isn't convex.

**Building.** A new portal or doorway is open, joins the two rooms that you named, and leaves the other
portals as they were. A floor plan adds just one room, and a doorway just one portal, each with the next
number. Adding a doorway never leaves a viewer outside their room. A portal, a doorway or a floor plan
that's refused changes nothing.

**Placing.** A position that's in a room always gets a viewer, in the room that `room_at` gives. Opening
or shutting a portal never changes which room that is. If the position is in just one doorway, and either
of that portal's rooms holds it, the room is one of those two. Placing or moving a viewer leaves them in
the room that they're said to be in, because that's checked on every call. In a convex room or a recess,
they're then at most the tolerance behind any wall.

**Moving.** A move that says `:arrived` ends exactly at its target. In a convex room with no recess, a
move arrives if its target and its farther point are in that room. A move only blames a portal that's
shut, and after a plain move, the viewer is in that portal's doorway and one of its rooms. A move fails
just if its target or its farther point is out of range, or its clearance is negative, infinite or NaN,
and it then changes nothing.

If plain moves to the target and to the farther point would both arrive, a clearance changes nothing. If
a plain move to the farther point would be stopped, a move with the clearance gives the same answer, and
ends the clearance back from that stop, so long as a plain move can get there. A viewer who's already
within a tenth of the tolerance of that end stays still.

## What's only tested

All of the geometry is only tested. That's the view's shape, what clipping leaves of a portal, where a
room's walls are and what they hide, which way a portal faces, whether a line would have to turn back to
take it, whether a position is in a doorway or a floor plan, and the direction of a move's line. It's also
only tested that nothing panics, and that good shapes are accepted and bad ones refused.

**Looking.** A room with a clear sight line into it is listed, one of its openings surrounds the line, and
a box with a visible point isn't called hidden. That holds from the edge of a doorway, and from just
behind a wall. Every opening is in view, and a sight line leads through it, or all but does. So walls,
inner corners, pillars and recesses hide what's behind them, apart from the one case in NOTES.md. A look
along a flat wall doesn't go round and round among its windows.

**Moving and placing.** A viewer passes through open portals, forward or backing away. They're stopped by
walls and shut portals, and are told which it was. One who stops in a doorway, slides past it or comes up
to it from behind a wall stays on their own side. Of the rooms that a position could be placed in, it gets
the deepest, and then the first. No answer depends on where an outline starts or which way it runs, and
each margin follows the space's tolerance.

The tests compare the package with a plain model that follows single lines through random buildings, which
may lean, be far from the origin or be rounded to F32. `stet test --scripts` runs them, and also checks the
times of the car park and of looks along 80 windows. NOTES.md has the finer rules, such as each margin.
