# Notes

## Open questions
None.

## Rules that must always hold
1. A room that I have a clear sight line into is never left out.
2. Shutting a portal never shows me a room that I couldn't see before.
3. Looking and moving always end, even where rooms form a ring.
4. Standing exactly in an open doorway of my room, I see into both rooms if my view points into both.
5. An object that I can see any part of is never said to be hidden.
6. I can't see or walk through a solid wall or a shut portal.
7. I'm always in the room that I'm said to be in.
8. Placed in an open doorway, even on its threshold or jamb, I see both of its rooms if my view points
   into both, whichever order the rooms were added in, unless I'm in another doorway too.
9. Opening or shutting a portal never changes which room a position is in.
10. Placing and moving stay apart. If I move up against a ceiling or a wall, I never come out in a
    doorway on its far side.

## Other rules
- A line that only grazes a frame isn't a clear sight line. A line is clear if it misses every frame,
  and the sides of the view, by more than 1e-12 times the distance from the eye to the portals' corners.
  That takes the portals as the space stores them, flat and rounded to F64.
- "When its view allows" means that the viewer's own room is always listed, and that the room across the
  doorway is listed if any part of the view points across, or the eye is already past the portal's plane.
- A viewer moves in a straight line, and a wall or a shut portal stops them where they touch it. They're
  a point, and don't slide.
- A room that's behind a solid wall may be listed, in one case. A doorway that the eye is in doesn't
  narrow the view. So if it's just behind a wall, and the room before it is seen by some other way, the
  room beyond it may be listed too. Clipping it could hide a room that's in sight, in a rough building.
- A room reaches past a sharp edge as far as is within the tolerance of both walls, and of the room's
  axis-aligned bounds. Where a roof meets a floor at 5 degrees, along a diagonal, that's about 25 times
  the tolerance.
- `look` has no limit on its work, since it would have to give up exact openings. Open space that's cut
  into 25 by 25 by 25 rooms gives 5 million openings, in 8 seconds.
- A position within twice the tolerance of a portal is in its doorway, for placing, looking and moving.
- A viewer may be as far behind each wall of their room as the tolerance.
- A viewer who aims past a sharp corner stops at its tip.
- A viewer who stops in a doorway stays in the room that they came from, unless they're past its wall
  by a twentieth of the tolerance. One who slides along the wall, at a slope under 1 in 100, has to be
  past it by the whole tolerance.
- A move is stopped by a shut portal if it ends in that doorway, and its target is behind the wall
  that the portal is in. Any other stop is by a wall, even if they slid past a shut portal on the way.
- A doorway's margin is wider than a room's. A position in it that neither of the portal's rooms holds
  isn't placed in that doorway, so one that's 1.5 tolerances under a threshold is in the room below.
- A move that ends where several of the rooms on its way hold the viewer leaves them in the one that
  they're deepest inside, or the first of those that it reached. Doorways aren't preferred.
- The tolerance is from 1e-30 to 1e30. A corner, or a move's target, is refused if a coordinate is
  over 1e12 times the tolerance, since an F64 couldn't then keep to it.
- A portal's corners may be off its plane by the tolerance, and are moved onto it. Its doorway's
  margin grows by as much as they moved.
- A portal is refused if it's turned 60 degrees or more from its wall, which only a tiny one can be.
- A room's faces may repeat or overlap.
- A face or a portal is too thin if its corners are all within the tolerance of the line between two
  that are far apart. One such face gets its whole room refused.
- Rooms may overlap, and so may portals. An open portal lets the view through even where a shut one
  covers it. Routes that reach a room with the very same pyramid give only one opening.
- The pyramid has no near or far plane.
- A box that's outside every room is hidden. One with a NaN has no bounds along that axis.
- A `Sight` doesn't change when its space does.
