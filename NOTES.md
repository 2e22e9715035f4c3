# Notes

## Open questions
There are none.

## Rules that must always hold
They hold in every kind of room, and with any clearance.

- Wherever my room holds me, even up against a wall, all that's in clear sight is shown. A room that I
  have a clear sight line into is never left out, and an object that I can see any part of is never said
  to be hidden. I can't walk through a solid wall or a shut portal, or see through one, apart from the
  one case under Looking.
- Shutting a portal never shows me a room that I couldn't see before.
- Looking and moving always end, even where rooms form a ring.
- A look from a wall or a doorway isn't slowed by rooms that it can't reach, and doesn't go round and
  round among that wall's windows. Each face of a room, and each length between alcoves, is a wall for this.
- In an open doorway of my room, even on its threshold or jamb, I see both of its rooms if my view points
  into both. If I'm placed in an open doorway, that's so whichever order the rooms were added in, unless
  I'm in another doorway too.
- I'm always in the room that I'm said to be in.
- Opening or shutting a portal never changes which room a position is in.
- Placing and moving stay apart. If I move up against a ceiling or a wall, I never come out in a doorway
  on its far side.
- If I stop in a doorway, I'm in the room that I came from, unless I'm past its wall by a twentieth of
  the tolerance. If I slide along the wall, at a slope under 1 in 100, I have to be past it by the whole
  tolerance.
- A move that says it arrived ends exactly at my target.
- A move with no clearance, or with 0, is a plain move.
- A room is one room in every answer. I never get a room or a portal that I didn't add.
- Beyond the tolerance, which rooms are listed and where a move ends don't depend on where an outline
  starts or which way it runs.

## Other rules

### Looking
- A line that only grazes a frame, or an inner corner's edge, isn't a clear sight line. A line is clear if
  it misses all of those, and the sides of the view, by more than 1e-12 times the distance from the eye to
  the portals' corners. That takes the portals and floor plans as the space stores them: flat, tidied and
  rounded to F64.
- A line that crosses one flat wall twice isn't a clear sight line, even if two rough portals in it are
  tilted so as to let it. Here too, each face and each length between alcoves is a wall.
- An eye that's behind a wall, within the tolerance, touches it. A line is still clear if it comes out of
  that wall without going deeper, even past a corner or a recess's rim. An eye within the tolerance of an
  inner corner sees round it.
- A portal's frame doesn't give way to such an eye, whose lines have to go through each portal as from any
  other. So from just behind a side wall, a few tolerances before an arch that's flush with it, the lines
  that are still in that wall at the arch are hidden.
- SPEC.md's "when its view allows" means that the viewer's own room is always listed, and that the room
  across the doorway is listed if any part of the view points across, or the eye is already past the
  portal's plane.
- A room that's behind a solid wall may be listed, in one case. A doorway that the eye is in doesn't
  narrow the view. So if it's just behind a wall, and the room before it is seen by some other way, the
  room beyond it may be listed too. Clipping it could hide a room that's in sight, in a rough building.
- A box that's outside every room is hidden. One with a NaN has no bounds along that axis.

### Placing
- A room holds a viewer who's as far behind each of its walls as the tolerance. So it reaches past a sharp
  edge as far as is within the tolerance of both walls, and of the room's axis-aligned bounds. Where a roof
  meets a floor at 5 degrees, along a diagonal, that's about 25 times the tolerance.
- A position within twice the tolerance of a portal is in its doorway, for placing, looking and moving.
- A doorway's margin is wider than a room's. A position in it that neither of the portal's rooms holds
  isn't placed in that doorway, so one that's 1.5 tolerances under a threshold is in the room below.
- Two viewers are equal if their rooms and positions are.

### Moving
- A viewer who aims past a sharp corner stops at its tip.
- A plain move is stopped by a shut portal of the room that it ends in, if it ends in that doorway, and its
  target is behind the wall that the portal is in. Any other stop is by a wall, even if they slid past a
  shut portal.
- A move that ends where several of the rooms on its way hold the viewer leaves them in the one that
  they're deepest inside, or the first of those that it reached. Doorways aren't preferred.

### Clearance
- A viewer goes straight to their end, and not up to the wall and back.
- A line that slides through a doorway counts as through if the plain move to the farther point does. So
  a move may arrive where a plain one to its target would have been stopped on the near side.
- A line may run through a doorway's margin, where no room on its way holds the end. A viewer always has to
  be in their room, so they stop where a plain move to that end would, and aren't said to have arrived.
- A bad clearance is refused even for a move to where the viewer already is. That move has no farther
  point, so no other clearance is too large for it.
- A target that differs from the position at all gives a line, even if it's within the tolerance.

### Rooms and portals
- The tolerance is from 1e-30 to 1e30. A corner, or a move's target, is refused if a coordinate is
  over 1e12 times the tolerance, since an F64 couldn't then keep to it.
- A portal's corners may be off its plane by the tolerance, and are moved onto it. Its doorway's
  margin grows by as much as they moved.
- A portal is refused if it's turned 60 degrees or more from its wall, which only a tiny one can be.
- A room's faces may repeat or overlap.
- A face or a portal is too thin if its corners are all within the tolerance of the line between two
  that are far apart. One such face gets its whole room refused.
- Portals may overlap. An open one lets the view through even where a shut one covers it.

### Floor plans
- A corner that's within the tolerance of the one before, or of a straight run, is dropped. The run is
  then one wall, and a portal may span it. Touching is judged after that, in the floor's plane.
- A hole's corners have to be within the tolerance of the outline's plane. A hole that's too thin gets its
  room refused, and so does one inside another hole.
- A convex outline with no holes gives a room like one from `add_prism`. Any other reaches only about
  the tolerance past the tip of a sharp corner.
- A move may cut an inner corner, or slide along a pillar, so long as the room holds it all the way.
- A plan with a very thin solid part is accepted. Where two walls that face opposite ways are under three
  tolerances apart, a viewer may be only a third of that gap behind either, all along it. Near the tip of
  a sharp inner corner, they may be a third of the way through it.
- A portal in a floor or a ceiling is refused if a hole is inside it.

### Doorways through thick walls
- The thickness is measured from each corner of the opening, square to the first room's surface, and may
  be over the limit by the tolerance. The limit may be 0 or infinite, but not negative or NaN.
- A recess may taper to nothing at one edge. The doorway is refused if the second room reaches past the
  opening, or into the recess, by more than the tolerance.
- A recess may lie along another wall of its room, which stays solid.
- A recess's open end isn't a wall, for how deep a position is, and the end that has the portal is.
- Only recesses keep each other away. One may open where a portal already is, and the other way round.
  One that's part of a third room doesn't count, even if its portal is in one of the two.
