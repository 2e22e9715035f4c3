# Reviews

Bugs 1, 2 and 4 to 6 below have been fixed. Bug 3 and the owner's questions were settled as the package
behaves, and README.md gives those limits.

## 2027-01-09, at 05011ed

I compared the package with a ray tracer of my own, in over 30,000 random buildings: floor plans that
rise along any axis, lean or overlap, with hatches and slanted recesses, near the origin, at map
coordinates and rounded to F32. That was over 2 million looks and 10 million moves, with and without a
clearance, from open space, walls and doorways. I also tried moves and looks between round-numbered
corners and edges, portals that are added twice, and large car parks. I saw no room or box wrongly left
out, and no panic. The tolerance was always the default.

### Bugs

Bugs 1 and 2 use the same building. A position (x, y, z) in it is turned about the z axis, and then moved
to map coordinates, which are well within range: (500000 + x cos t - y sin t, 5000000 + x sin t + y cos t,
z). Directions are turned too.
- With n windows, let w = 4 + 2n. There are three floor plans, at a = 0, 4 and 8. Each is the rectangle from
  (a, 0) to (a + 4, w), with a pillar from (a + 1, w - 2) to (a + 2, w - 1), and rises by (0, 0, 3).
- The first two are joined by n round windows. Window j, from 0, has the 12 corners
  (4, 3 + 2j + 0.7 sin(k tau / 12), 1.5 + 0.7 cos(k tau / 12)). The last two are joined by a door at x = 8.
- The view is along (1, 1, 0), with z up, an angle of 1.2 and an aspect of 1.5.

**1. After a move is stopped by a wall that has windows, `look` can take minutes and gigabytes.**
- Input: n = 40 and t = 50 degrees. The door has y from 3 to 4 and z from 0 to 2. Move from (1, 1, 1.6)
  toward (6, 1, 1.6), which is stopped by the wall, and look.
- Right: an answer at once, since there are 3 rooms and 41 portals, and the windows are edge-on. The same
  building at the origin takes 0.02 ms. After a move with a clearance of 0.5, the look takes 0.3 ms, and
  gives 40 openings.
- Seen: no answer after 166 s, when I ended it at 4.9 GB. At 40 degrees it returned 445,607 openings in
  10 s. Of the whole angles from 1 to 89, 17 took over 2 s. The last digits of the corners decide which.

**2. From such a wall, `look` can list a room that's behind solid wall.**
- Input: n = 4 and t = 12 degrees, and the building leans: x + z / 4 takes the place of x, in the rise too.
  The door has y from 2 to 12 and z from 0 to 3. Move from (1, 6, 1) toward (6, 6, 1), which is stopped by
  the wall between two windows, and look.
- Right: the third room isn't listed, by rule 6. Every line to its door goes through the wall at the eye.
  The eye is in no doorway, so the one exception in NOTES.md doesn't apply. At the origin, only the first
  room is listed.
- Seen: all three rooms, and an opening along the door's edge at y = 12. It's rare: I saw it at 3 of
  about 1,000 such stops. In a random building at the same coordinates, whole portals showed through a solid floor.

**3. Portals that are added twice give repeated openings, which can double from room to room.** An importer
that lists each room's own doors would add them twice, and NOTES.md lets portals overlap.
- Input: boxes from (4i, 0, 0) to (4i + 4, 4, 3), for i = 0, 1 and 2. Add the door at x = 4, with y from 1.5
  to 2.5 and z from 0 to 2, once from each side. The whole wall at x = 8 is one portal. Look along x from
  (1, 2, 1.6).
- Right: one opening into the third room. NOTES.md says "Routes that reach a room with the very same
  pyramid give only one opening."
- Seen: two identical ones. It's slow only if the edges of many portals bound the view at once. Take 101
  boxes that are 1 long, joined by square windows of radius 1, each twisted 3.6 degrees from the last.
  From the middle of the first, a look along them gave 100 openings in 14 ms. With each window added
  twice, it gave 364,921 in 10 s.

**4. A move that's stopped on a door's threshold or jamb leaves the viewer in the far room.**
- Input: the ticket's hall, study and open door. Move from (3, 2, 1) toward (5, 2, -1).
- Right: stopped at (4, 2, 0), in the hall. NOTES.md says that "a viewer who stops in a doorway stays in
  the room that they came from, unless they're past its wall". A move to (4, 2, 0) itself does stay there.
- Seen: stopped at (4, 2, 0), in the study. Shut the door, and they can't get back to (3, 2, 1). Or slide
  to (4, 3.5, 1), and they're on the study's side of the solid wall. A jamb does the same, if the study's
  side wall is flush with it.

### For the owner to decide

README.md or NOTES.md allows each of these, or says nothing. I saw each.
- **Saving and restoring a viewer can put them through a wall, if a recess lies along it.** Take README.md's
  L-shaped hall, an office from (4, 4.5) to (12, 8), and its doorway at y = 4.5, with x from 4 to 5. A move
  from (2, 4.25) toward (4.5, 4.25) is stopped at x = 4. After `viewer_in(viewer.room, viewer.position)`,
  the same move arrived, at 49 of the 90 angles that I turned the building by.
- **A door that was added twice has to be shut twice.** With only one of the two shut, it's seen and walked
  through, and nothing warns of the second.
- **`viewer_at` on an upper floor gives the storey below,** if that was added first. That's where a game that
  tracks feet would place everyone.
- **A clearance doesn't always keep the near plane off a wall.** With 0.5, a move in the hall from (3.9, 1)
  toward (4.1, 3) ends 0.05 from the wall. One from (3.9, 0.1) toward (4, 0.15) backs onto the wall behind,
  which is the open question in NOTES.md.
- **A generous `thickest` is slow in a large floor plan,** and README.md doesn't say so. Among 100 by 100
  pillars, a doorway takes 3 ms with 0.5, and 1.1 s with 1000. Among 20 by 20 it takes 2 ms at worst.

## 2027-01-09, a second look, at 37faf1c

The code hasn't changed, so the bugs above stand. I looked where that review didn't, at tolerances from 1e-9
to 0.03. I compared looks and moves with a tracer of my own in about 7,000 buildings, most with every corner
moved by a fraction of the tolerance, and slid along the walls of 18,000 curved or rough floor plans. I also
tried domes of up to 16,000 faces, outlines of 100,000 corners, towers with 6,400 windows, doors with
portholes, empty and extreme arguments, the demo and README.md's examples. I saw no panic. The tracer
disagreed with the package in under 1 in 500 of the moves that it judged. I only examined a sample of those,
which ran along a frame's edge or through its corner, where either answer is allowed.

### Bugs

Each view has z up, an angle of 1.2 and an aspect of 1.5. The tolerance is the default unless it's given.

**5. From an open doorway, `look` can take minutes and gigabytes, in convex rooms that were saved as F32s.**
It resembles bug 1, but needs no floor plan, no map coordinates and no stopped move, so try both after a fix.
- Input: turn each position and direction by 30 degrees about the z axis, and then round each corner of the
  prisms and the portals to F32.
  - Add two prisms, on the rectangles from (0, 0) to (4, 164) and from (4, 0) to (8, 164), that rise by (0, 0, 3).
  - Join them by a door at x = 4, with y from 0.5 to 1.5 and z from 0 to 2, and then by 80 of bug 1's round windows.
  - Add 20 boxes that aren't turned and have no portals, from (i, 0, 10) to (i + 1, 1, 11), for i from 0.
  - Place a viewer in the door, at (4, 1, 1.6), and look along (1, 1, 0).
- Right: an answer at once, since only 2 rooms and 81 portals can be reached. README.md says that "`look` and
  `move` only visit the rooms that they reach", so the boxes should make no difference. Without them it takes
  2 ms. From (3.99, 1, 1.6) it takes 0.1 ms, and with corners that aren't rounded, 0.01 ms.
- Seen: 3,473,767 openings, in 142 s and 3.1 GB. With 40 windows, in rooms 84 long, eight angles took from 0.6
  to 9 s. It also happens after a move is stopped by that wall, and with corners rounded to millimeters and a
  tolerance of 0.005. Forty square windows gave up to 18,000 openings, in 0.14 s.

**6. In a floor plan, a viewer who's up against a wall, near a corner, can lose a room that's in plain view.**
Boxes are wrongly hidden too.
- Input: a hall has the outline (0, 0), (4, 0), (8, 1), (8, 8), (0, 8) and a pillar from (1, 6) to (2, 7), and
  rises by (0, 0, 3). A study is a box from (8, 1, 0) to (12, 8, 3). Their door is at x = 8, with y from 1.3 to
  2.2 and z from 0 to 2. Move from (2, 2, 1.6) to (3.99985, -0.00009, 1.6), which arrives, and look along x.
- Right: both rooms are listed, and the box from (6.9, 1.2, 1) to (7.1, 1.4, 1.2) might show, by rules 1 and 5.
  The eye is within the tolerance of the wall, which counts as touching it, and no inner corner is in view.
  Those are the answers from y = 0. They're also the answers from this very spot if the pillar, which is
  behind the viewer, is left out.
- Seen: only the hall is listed, and the box is hidden. Yet a move straight to (10, 2.5, 1.6) arrives in the study.
- It happens beside a pillar's corner too, and the wider the tolerance, the more often. I walked 1,000 times into a
  16-sided pillar of radius 0.5, in plain steps of 0.02 until one was stopped, and looked past it. With a
  tolerance of 0.01, 333 of the walks ended with open space wrongly hidden, as much as 44 degrees out from the
  pillar's face, which is as far as I tried. With 0.001 it was 6, and with the default, none.

### For the owner to decide
- **Should a thick doorway's whole threshold count as its doorway?** Take a lounge from (0, 0, 0) to (8.3, 4, 3),
  and above it a landing from (0, 0, 3) to (4, 4, 6) and a bedroom from (4.3, 0, 3) to (8.3, 4, 6). Add a doorway
  from the landing at x = 4, with y from 1.5 to 2.5 and z from 3 to 5. `viewer_at` (4.15, 2, 3) is in the lounge,
  sees only that, and can't step up. Rule 8 was written against that fault, but NOTES.md's doorway is only what's
  within twice the tolerance of the portal.
- **An opening can cost far more than README.md's 2 to 4 µs,** if a room has thousands of recesses. I made the
  outdoors a floor plan, with a 40-storey tower as its hole and 6,400 windows as doorways. A look at the tower
  gave 2,296 openings in 0.3 s, which is 140 µs each.
