// Where walls stop a move that doesn't arrive, and which room that leaves it in.

import ./geometry/basics { Bounds, Plane, Tolerance }
import ./geometry/extrusion { Extrusion }
import ./geometry/polyhedron { Polyhedron }
import ./geometry/segment { Segment }
import ./layout { Layout, PortalId }
import ./legs { Leg, is_past }

// The number of the leg that a viewer is in, if this one stops them at a fraction. A leg is there
// because the target is past a portal, but they may be stopped in its doorway, or just short.
pub fn leg_ending_at(
  layout: Layout,
  segment: Segment,
  legs: [Leg],
  stopper: Size,
  fraction: F64,
) -> Size {
  position = segment.at(fraction)
  var last = stopper, at = stopper
  for _ in legs {
    entrance = legs[at].entrance else break
    if fraction >= legs[at].start and not layout.is_in_doorway(entrance.portal, position) { break }

    at = entrance.leg
    is_through = layout.any_wall_around(entrance.portal, legs[at].room, wall => {
      is_past(segment, wall, position, layout.tolerance)
    })

    if not is_through { last = at }
  }

  last
}

// The fractions at which a room might stop the segment. At a shallow angle, it can come into an
// open doorway and meet another wall before it's through, so the doorway's own wall mustn't stop
// it.
pub fn stops_of(leg: Leg, layout: Layout, shut: Set<PortalId>, segment: Segment) -> List<F64> {
  doors = layout.rooms[leg.room].portals.filter(id => leg.may_use(layout, shut, id))
  match layout.body_of(leg.room, leg.part) {
    :convex(shape) => stops_in_convex(leg, layout, segment, shape, doors)
    :plan(shape) => stops_in_plan(leg, layout, segment, shape, doors)
  }
}

fn stops_in_convex(
  leg: Leg,
  layout: Layout,
  segment: Segment,
  shape: Polyhedron,
  doors: [PortalId],
) -> List<F64> {
  var stops: List<F64> = [fraction_within(segment, shape.walls, shape.bounds, layout.tolerance)]
  for id in doors {
    around = layout.walls_around(id, leg.room)
    others = shape.walls.filter(wall => not around.has(wall))
    fraction = fraction_before_walls(segment, others, layout.tolerance)
    if layout.is_in_doorway(id, segment.at(fraction)) { stops.push(fraction) }
  }

  stops
}

fn stops_in_plan(
  leg: Leg,
  layout: Layout,
  segment: Segment,
  shape: Extrusion,
  doors: [PortalId],
) -> List<F64> {
  within = fraction_within(segment, [shape.floor, shape.ceiling], shape.bounds, layout.tolerance)
  dead_end = leg.dead_end else return [within]
  stops = if within <= dead_end.fraction { dead_end.stops + [within] } else { copy dead_end.stops }
  stops.filter(stop => {
    stop == stops.min() or doors.any(id => layout.is_in_doorway(id, segment.at(stop)))
  })
}

// How much of the segment comes before it passes one of these walls. It may slide along a wall, so
// one that it stays within the tolerance of doesn't count.
fn fraction_before_walls(segment: Segment, walls: [Plane], tolerance: Tolerance) -> F64 {
  var before = 1.0
  for wall in walls {
    if wall.depth(segment.to) < -tolerance and segment.fraction_before(wall) is some(fraction) {
      before = min(before, fraction)
    }
  }

  before
}

// How much of the segment comes before it leaves a room by one of these walls, or by its bounds.
fn fraction_within(segment: Segment, walls: [Plane], bounds: Bounds, tolerance: Tolerance) -> F64 {
  var within = fraction_before_walls(segment, walls, tolerance)

  // Past a sharp corner, it can be near every wall and yet outside the room's bounds. It stops a
  // little short of those, so that rounding leaves it inside.
  for side in bounds.sides() {
    short = Plane { ..side, point: side.point + side.normal * (tolerance / 2.0) }
    if side.depth(segment.to) < 0.0 and segment.fraction_before(short) is some(fraction) {
      within = min(within, fraction)
    }
  }

  within
}
