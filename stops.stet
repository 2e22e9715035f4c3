// Where walls stop a move that doesn't arrive, and which room that leaves it in.

import ./geometry/basics { Bounds, Plane, Point, Tolerance }
import ./geometry/body { is_around }
import ./geometry/extrusion { Extrusion }
import ./geometry/polyhedron { Polyhedron }
import ./geometry/segment { Segment }
import ./geometry/shape { Part }
import ./layout { Layout, PortalId, RoomId }
import ./legs { Entrance, Leg }

// Where a move is stopped, and the part of a room that the viewer is then in.
pub data Stop { room: RoomId, part: Part, position: Point }

// A move ends at the farthest wall that it reaches. It's none if no room holds a viewer at any.
pub fn farthest_stop(layout: Layout, shut: Set<PortalId>, segment: Segment, legs: [Leg]) -> Stop? {
  claim if result is some(stop) {
    layout.part_holds(stop.room, stop.part, stop.position)
      and any leg in legs { leg.room == stop.room }
  }

  var found: Stop? = none, farthest = 0.0
  for leg in legs {
    for fraction in stops_of(leg, layout, shut, segment) {
      if fraction >= farthest and stop_at(layout, segment, legs, leg, fraction) is some(stop) {
        (found, farthest) = (stop, fraction)
      }
    }
  }

  found
}

// A leg is there because the target is through a portal, but its walls may stop the viewer before
// they are. They're then in the leg before the first portal that they aren't through.
fn stop_at(layout: Layout, segment: Segment, legs: [Leg], leg: Leg, fraction: F64) -> Stop? {
  position = segment.at(fraction)
  stop = try stop_in(layout, leg, position)
  unpassed = entrances_at(layout, segment, legs, leg, fraction).last_where(entrance => {
    not legs[entrance.leg].is_through(layout, segment, entrance.portal, position, position)
  })

  if unpassed is some(entrance) { stop_in(layout, legs[entrance.leg], position) } else { stop }
}

fn stop_in(layout: Layout, leg: Leg, position: Point) -> Stop? {
  if not layout.part_holds(leg.room, leg.part, position) { return none }

  Stop { room: leg.room, part: leg.part, position }
}

// Goes back from a leg, for as long as a fraction of the segment is in the doorway of an entrance,
// or short of it. There are several where rooms meet at a corner, and the earliest comes last.
fn entrances_at(
  layout: Layout,
  segment: Segment,
  legs: [Leg],
  last: Leg,
  fraction: F64,
) -> List<Entrance> {
  var found = List<Entrance>(), leg: read Leg = last
  for _ in legs {
    entrance = leg.entrance else break
    if fraction >= leg.start and not layout.is_in_doorway(entrance.portal, segment.at(fraction)) {
      break
    }

    found.push(entrance)
    leg = legs[entrance.leg]
  }

  found
}

// The fractions at which a room might stop the segment. At a shallow angle, it can come into an
// open doorway and meet another wall before it's through, so the doorway's own wall mustn't stop
// it.
fn stops_of(leg: Leg, layout: Layout, shut: Set<PortalId>, segment: Segment) -> List<F64> {
  doors = layout.rooms[leg.room].portals.filter(id => leg.may_use(layout, shut, id))
  match layout.body_of(leg.room, leg.part) {
    :convex(shape) => stops_in_convex(leg, layout, segment, shape, doors)
    :plan(shape) => stops_in_plan(leg, layout, segment, shape, doors)
  }
}

fn stops_in_convex(
  leg: Leg,
  layout: Layout,
  segment: Segment,
  shape: Polyhedron,
  doors: [PortalId],
) -> List<F64> {
  var stops: List<F64> = [fraction_within(segment, shape.walls, shape.bounds, layout.tolerance)]
  for id in doors {
    portal = layout.portals[id]
    inward = portal.plane_facing(leg.room).normal
    others = shape.walls.filter(wall => {
      not is_around(wall, portal.outline.corners, inward, layout.tolerance)
    })

    fraction = fraction_before_walls(segment, others, layout.tolerance)
    if layout.is_in_doorway(id, segment.at(fraction)) { stops.push(fraction) }
  }

  stops
}

fn stops_in_plan(
  leg: Leg,
  layout: Layout,
  segment: Segment,
  shape: Extrusion,
  doors: [PortalId],
) -> List<F64> {
  within = fraction_within(segment, [shape.floor, shape.ceiling], shape.bounds, layout.tolerance)
  dead_end = leg.dead_end else return [within]
  stops = if within <= dead_end.fraction { dead_end.stops + [within] } else { copy dead_end.stops }
  stops.filter(stop => {
    stop == stops.min() or doors.any(id => layout.is_in_doorway(id, segment.at(stop)))
  })
}

// How much of the segment comes before it passes one of these walls. It may slide along a wall, so
// one that it stays within the tolerance of doesn't count.
fn fraction_before_walls(segment: Segment, walls: [Plane], tolerance: Tolerance) -> F64 {
  var before = 1.0
  for wall in walls {
    if wall.depth(segment.to) < -tolerance and segment.fraction_before(wall) is some(fraction) {
      before = min(before, fraction)
    }
  }

  before
}

// How much of the segment comes before it leaves a room by one of these walls, or by its bounds.
fn fraction_within(segment: Segment, walls: [Plane], bounds: Bounds, tolerance: Tolerance) -> F64 {
  var within = fraction_before_walls(segment, walls, tolerance)

  // Past a sharp corner, it can be near every wall and yet outside the room's bounds. It stops a
  // little short of those, so that rounding leaves it inside.
  for side in bounds.sides() {
    short = Plane { ..side, point: side.point + side.normal * (tolerance / 2.0) }
    if side.depth(segment.to) < 0.0 and segment.fraction_before(short) is some(fraction) {
      within = min(within, fraction)
    }
  }

  within
}
