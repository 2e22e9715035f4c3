# Notes

## Open questions
- **Is a line that only grazes a frame a clear sight line?** We say no. A line is clear if it misses
  every frame, and the sides of the view, by more than rounding can blur.
- **What does "when its view allows" leave out?** We say that the viewer's own room is always listed,
  and that the room across the doorway is listed if any part of the view points into it.
- **How does a viewer get from room to room?** We say in a straight line, and that a wall or a shut
  portal stops them.

## Rules that must always hold
1. A room that I have a clear sight line into is never left out.
2. Shutting a portal never shows me a room that I couldn't see before.
3. Looking and moving always end, even where rooms form a ring.
4. Standing exactly in an open doorway, I see into both rooms if my view points into both.
5. An object that I can see any part of is never said to be hidden.
6. I can't see or walk through a solid wall or a shut portal.
7. I'm always in the room that I'm said to be in.
