# Reviews

## 2027-01-09, at 05011ed

I compared the package with a ray tracer of my own, in over 30,000 random buildings: floor plans that
rise along any axis, lean or overlap, with hatches and slanted recesses, near the origin, at map
coordinates and rounded to F32. That was over 2 million looks and 10 million moves, with and without a
clearance, from open space, walls and doorways. I also tried moves and looks between round-numbered
corners and edges, portals that are added twice, and large car parks. I saw no room or box wrongly left
out, and no panic. The tolerance was always the default.

### Bugs

Bugs 1 and 2 use the same building. A position (x, y, z) in it is turned about the z axis, and then moved
to map coordinates, which are well within range: (500000 + x cos t - y sin t, 5000000 + x sin t + y cos t,
z). Directions are turned too.
- With n windows, let w = 4 + 2n. There are three floor plans, at a = 0, 4 and 8. Each is the rectangle from
  (a, 0) to (a + 4, w), with a pillar from (a + 1, w - 2) to (a + 2, w - 1), and rises by (0, 0, 3).
- The first two are joined by n round windows. Window j, from 0, has the 12 corners
  (4, 3 + 2j + 0.7 sin(k tau / 12), 1.5 + 0.7 cos(k tau / 12)). The last two are joined by a door at x = 8.
- The view is along (1, 1, 0), with z up, an angle of 1.2 and an aspect of 1.5.

**1. After a move is stopped by a wall that has windows, `look` can take minutes and gigabytes.**
- Input: n = 40 and t = 50 degrees. The door has y from 3 to 4 and z from 0 to 2. Move from (1, 1, 1.6)
  toward (6, 1, 1.6), which is stopped by the wall, and look.
- Right: an answer at once, since there are 3 rooms and 41 portals, and the windows are edge-on. The same
  building at the origin takes 0.02 ms. After a move with a clearance of 0.5, the look takes 0.3 ms, and
  gives 40 openings.
- Seen: no answer after 166 s, when I ended it at 4.9 GB. At 40 degrees it returned 445,607 openings in
  10 s. Of the whole angles from 1 to 89, 17 took over 2 s. The last digits of the corners decide which.

**2. From such a wall, `look` can list a room that's behind solid wall.**
- Input: n = 4 and t = 12 degrees, and the building leans: x + z / 4 takes the place of x, in the rise too.
  The door has y from 2 to 12 and z from 0 to 3. Move from (1, 6, 1) toward (6, 6, 1), which is stopped by
  the wall between two windows, and look.
- Right: the third room isn't listed, by rule 6. Every line to its door goes through the wall at the eye.
  The eye is in no doorway, so the one exception in NOTES.md doesn't apply. At the origin, only the first
  room is listed.
- Seen: all three rooms, and an opening along the door's edge at y = 12. It's rare: I saw it at 3 of
  about 1,000 such stops. In a random building at the same coordinates, whole portals showed through a solid floor.

**3. Portals that are added twice give repeated openings, which can double from room to room.** An importer
that lists each room's own doors would add them twice, and NOTES.md lets portals overlap.
- Input: boxes from (4i, 0, 0) to (4i + 4, 4, 3), for i = 0, 1 and 2. Add the door at x = 4, with y from 1.5
  to 2.5 and z from 0 to 2, once from each side. The whole wall at x = 8 is one portal. Look along x from
  (1, 2, 1.6).
- Right: one opening into the third room. NOTES.md says "Routes that reach a room with the very same
  pyramid give only one opening."
- Seen: two identical ones. It's slow only if the edges of many portals bound the view at once. Take 101
  boxes that are 1 long, joined by square windows of radius 1, each twisted 3.6 degrees from the last.
  From the middle of the first, a look along them gave 100 openings in 14 ms. With each window added
  twice, it gave 364,921 in 10 s.

**4. A move that's stopped on a door's threshold or jamb leaves the viewer in the far room.**
- Input: the ticket's hall, study and open door. Move from (3, 2, 1) toward (5, 2, -1).
- Right: stopped at (4, 2, 0), in the hall. NOTES.md says that "a viewer who stops in a doorway stays in
  the room that they came from, unless they're past its wall". A move to (4, 2, 0) itself does stay there.
- Seen: stopped at (4, 2, 0), in the study. Shut the door, and they can't get back to (3, 2, 1). Or slide
  to (4, 3.5, 1), and they're on the study's side of the solid wall. A jamb does the same, if the study's
  side wall is flush with it.

### For the owner to decide

README.md or NOTES.md allows each of these, or says nothing. I saw each.
- **Saving and restoring a viewer can put them through a wall, if a recess lies along it.** Take README.md's
  L-shaped hall, an office from (4, 4.5) to (12, 8), and its doorway at y = 4.5, with x from 4 to 5. A move
  from (2, 4.25) toward (4.5, 4.25) is stopped at x = 4. After `viewer_in(viewer.room, viewer.position)`,
  the same move arrived, at 49 of the 90 angles that I turned the building by.
- **A door that was added twice has to be shut twice.** With only one of the two shut, it's seen and walked
  through, and nothing warns of the second.
- **`viewer_at` on an upper floor gives the storey below,** if that was added first. That's where a game that
  tracks feet would place everyone.
- **A clearance doesn't always keep the near plane off a wall.** With 0.5, a move in the hall from (3.9, 1)
  toward (4.1, 3) ends 0.05 from the wall. One from (3.9, 0.1) toward (4, 0.15) backs onto the wall behind,
  which is the open question in NOTES.md.
- **A generous `thickest` is slow in a large floor plan,** and README.md doesn't say so. Among 100 by 100
  pillars, a doorway takes 3 ms with 0.5, and 1.1 s with 1000. Among 20 by 20 it takes 2 ms at worst.
