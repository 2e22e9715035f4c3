// Follows the line of a move from room to room, through open portals and the mouths of recesses.

import ./geometry/basics { Plane, Point, Tolerance }
import ./geometry/body { pierced_walls }
import ./geometry/passage { DeadEnd, dead_end_in }
import ./geometry/segment { Segment }
import ./geometry/shape { Part }
import ./layout { Layout, PortalId, RoomId }

// One stay of a segment in one part of a room.
pub data Leg {
  room: RoomId,
  part: Part,

  // How much of the segment comes before it.
  start: F64,

  // Where the walls of a floor plan end it. A convex room's can't come between two of its points.
  dead_end: DeadEnd?,

  // How the segment came into the room, unless it started there.
  entrance: Entrance?,
}

// A portal, and the number of the leg that leaves by it.
pub data Entrance { portal: PortalId, leg: Size }

fn Leg.new(
  layout: Layout,
  segment: Segment,
  room: RoomId,
  part: Part,
  start: F64,
  entrance: Entrance?,
) -> Leg {
  dead_end = match layout.body_of(room, part) {
    :convex(_) => none
    :plan(shape) => dead_end_in(shape, segment, start, layout.tolerance)
  }

  Leg { room, part, start, dead_end, entrance }
}

// What tells two legs apart. A segment can come back to a floor plan, so there the way in counts.
data Visit { room: RoomId, part: Part, by: Gate? }
type Gate = portal(PortalId) | mouth(Size)

fn Visit.new(layout: Layout, room: RoomId, part: Part, by: Gate) -> Visit {
  Visit { room, part, by: if layout.body_of(room, part) is :plan(_) { by } else { none } }
}

// The legs of a segment. Where it touches the frames of several portals at once, as it does at a
// corner, each is followed, since some may lead nowhere.
pub fn legs_along(
  layout: Layout,
  shut: Set<PortalId>,
  first_room: RoomId,
  first_part: Part,
  segment: Segment,
) -> List<Leg> {
  claim result.size > 0 and result[0].room == first_room and result[0].part == first_part
  claim if layout.body_of(first_room, first_part) is :convex(_) { result[0].dead_end is none }
  claim every group: Set<RoomId> {
    if layout.is_sealed(shut, group) and group.has(first_room) {
      every leg in result { group.has(leg.room) }
    }
  }

  var legs: List<Leg> = [Leg(layout, segment, first_room, first_part, 0.0, none)]
  first = Visit { room: first_room, part: first_part, by: none }
  var visits = Set<Visit>()  // The first is left out, since most moves have no other.

  // A portal adds at most a visit to each room, one to its recess and one from that to the body.
  for at in 0..layout.rooms.size + 4 * layout.portals.size {
    invariant every group: Set<RoomId> {
      if layout.is_sealed(shut, group) and group.has(first_room) {
        every each_leg in legs { group.has(each_leg.room) }
      }
    }

    if at >= legs.size { break }

    leg = copy legs[at]
    for id in layout.rooms[leg.room].portals {
      if leg.may_use(layout, shut, id) and leg.passes_portal(layout, segment, id) is some(start) {
        room = layout.portals[id].room_beyond(leg.room)
        part = layout.portals[id].part_in(room)
        visit = Visit(layout, room, part, :portal(id))
        if visit != first and visits.put(visit) {
          legs.push(Leg(layout, segment, room, part, start, Entrance { portal: id, leg: at }))
        }
      }
    }

    for number in 0..layout.rooms[leg.room].shape.recesses.size {
      if leg.meets_mouth(layout, segment, number) is some(start) {
        part = if leg.part is :body { Part.recess(number) } else { Part.body }
        visit = Visit(layout, leg.room, part, :mouth(number))
        if visit != first and visits.put(visit) {
          legs.push(Leg(layout, segment, leg.room, part, start, leg.entrance))
        }
      }
    }
  }

  legs
}

// Of the legs that get to the segment's end, returns the one whose room it's deepest inside.
pub fn arrival(layout: Layout, legs: [Leg], end: Point) -> Leg? {
  arrivals = legs.filter(leg => leg.dead_end is none and layout.part_holds(leg.room, leg.part, end))
  arrivals.max_by(leg => layout.depth(leg.room, end))
}

pub fn Leg.may_use(self, layout: Layout, shut: Set<PortalId>, portal: PortalId) -> Bool {
  not shut.has(portal) and layout.portals[portal].part_in(@room) == @part
}

// How much of the segment comes before it's in a recess's mouth, if the leg gets there. It needn't
// pass through, since it's in the same room either way.
fn Leg.meets_mouth(self, layout: Layout, segment: Segment, recess: Size) -> F64? {
  if @part != :body and @part != :recess(recess) { return none }

  threshold = layout.rooms[@room].shape.recesses[recess].threshold
  span = try segment.span_within(threshold, layout.tolerance, @start)
  if @dead_end is some(dead_end) and dead_end.fraction < span.start { none } else { span.start }
}

// How much of the segment comes before it leaves a room by a portal, if it does. Rough rooms don't
// quite line up, so it may already be past the portal where the leg starts.
fn Leg.passes_portal(self, layout: Layout, segment: Segment, portal: PortalId) -> F64? {
  fraction = max(@start, @crossing(layout, segment, portal) else 0.0)
  spot = segment.at(fraction)
  if not layout.is_in_doorway(portal, spot) or @ends_before(layout, segment, portal, fraction) {
    return none
  }

  if @is_through(layout, segment, portal, spot, segment.to) { fraction } else { none }
}

// Whether the segment gets through the wall that a portal is in, if it's at the portal at `spot`,
// and goes no farther than `end`.
pub inline fn Leg.is_through(
  self,
  layout: Layout,
  segment: Segment,
  portal: PortalId,
  spot: Point,
  end: Point,
) -> Bool {
  layout.any_wall_around(portal, @room, wall => {
    depth = wall.depth(spot)
    if depth < -layout.tolerance { return true }

    // If it never crosses a crooked portal's plane, it may only meet the wall farther along.
    is_past(segment, wall, end, layout.tolerance)
      and (depth <= 0.0 or @crossing(layout, segment, portal) is not none)
  })
}

// How much of the segment comes before it passes out through a portal's plane, if it does.
fn Leg.crossing(self, layout: Layout, segment: Segment, portal: PortalId) -> F64? {
  segment.fraction_before(layout.portals[portal].plane_facing(@room))
}

// Whether another wall ends the leg before it meets a portal. The portal's own doesn't count, since
// the portal may be farther behind that than the room holds.
fn Leg.ends_before(self, layout: Layout, segment: Segment, id: PortalId, fraction: F64) -> Bool {
  dead_end = @dead_end else return false
  :plan(shape) = layout.body_of(@room, @part) else panic("only a floor plan has a dead end")
  if fraction <= dead_end.fraction { return false }

  (portal, end) = (layout.portals[id], segment.at(dead_end.fraction))
  inward = portal.plane_facing(@room).normal
  pierced_walls(shape, portal.outline.corners, inward, layout.tolerance)
    .all(wall => { shape.walls[wall].distance(end) > 2.0 * layout.tolerance })
}

// Whether a point of the segment is behind a wall by more than rounding would explain. A segment
// that slides along the wall is allowed the whole tolerance, since its error grows with its length.
fn is_past(segment: Segment, wall: Plane, point: Point, tolerance: Tolerance) -> Bool {
  (start, end) = (wall.depth(segment.from), wall.depth(segment.to))
  is_sliding = start - end <= (segment.to - segment.from).length() / 100.0
  wall.depth(point) < if is_sliding { -tolerance } else { -tolerance / 20.0 }
}
