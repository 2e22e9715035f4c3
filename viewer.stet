// Someone in a space, and the room that they're in.

import ./geometry/basics { Bounds, Plane, Point, Tolerance }
import ./geometry/body { pierced_walls }
import ./geometry/extrusion { Extrusion }
import ./geometry/passage { Exit, exit_from }
import ./geometry/polyhedron { Polyhedron }
import ./geometry/segment { Segment }
import ./geometry/shape { Part }
import ./layout { Layout, PortalId, RoomId }

// Use a viewer only with the space that it came from.
pub type Viewer {
  pub readonly room: RoomId,
  pub readonly position: Point,

  // A recess may lie along another wall of its room, and the position alone wouldn't say which side
  // of that they're on.
  internal readonly part: Part,
}

pub Viewer is Equal {
  fn equals(self, other: Viewer) -> Bool { @room == other.room and @position == other.position }
}

internal fn Viewer.place(layout: Layout, room: RoomId, position: Point) -> Viewer? {
  claim (result is not none) == layout.holds(room, position)
  claim if result is some(viewer) {
    viewer.room == room
      and layout.part_holds(room, viewer.part, position)
      and identical(viewer.position, position)
  }

  if not layout.bounds[Int(room)].holds(position) { return none }

  Viewer { room, position, part: try layout.rooms[room].shape.part_at(position, layout.tolerance) }
}

// How a move ended.
pub type Move = arrived | stopped_by_wall | stopped_by_portal(PortalId)

// Moves straight toward a position, as far as walls and shut portals allow.
internal fn Viewer.move(edit self, layout: Layout, shut: Set<PortalId>, to: Point) -> Move {
  claim identical(self, old self) or layout.part_holds(@room, @part, @position)
  claim if result is :arrived { identical(@position, to) }
  claim if layout.is_convex(old @room) and layout.part_holds(old @room, old @part, to) {
    result is :arrived
  }

  claim if result is :stopped_by_portal(id) {
    shut.has(id) and layout.rooms[@room].portals.has(id) and layout.is_in_doorway(id, @position)
  }

  claim every group: Set<RoomId> {
    if layout.is_sealed(shut, group) and group.has(old @room) { group.has(@room) }
  }

  segment = Segment { from: @position, to }
  legs = legs_along(layout, shut, @room, @part, segment)
  arrivals = legs.filter(leg => leg.exit is none and layout.part_holds(leg.room, leg.part, to))
  if arrivals.max_by(leg => layout.depth(leg.room, to)) is some(leg) {
    self = Viewer { room: leg.room, position: to, part: leg.part }
    return :arrived
  }

  // The move ends at the farthest wall that it reaches.
  var farthest = 0.0
  for at, leg in legs {
    for fraction in leg.stops(layout, shut, segment) {
      position = segment.at(fraction)
      if fraction < farthest or not layout.part_holds(leg.room, leg.part, position) { continue }

      last = leg_ending_at(layout, segment, legs, at, fraction)
      (room, part) = (legs[last].room, legs[last].part)
      if last == at or layout.part_holds(room, part, position) {
        self = Viewer { room, position, part }
        farthest = fraction
      }
    }
  }

  portals = layout.rooms[@room].portals
  match portals.first_where(id => shut.has(id) and @is_up_against(layout, id, to)) {
    some(id) => :stopped_by_portal(id)
    none => :stopped_by_wall
  }
}

// Moves toward a position, and keeps `ahead` free, which is a step along the line of the move.
internal fn Viewer.move_keeping_clear(
  edit self,
  layout: Layout,
  shut: Set<PortalId>,
  to: Point,
  ahead: Point,
) -> Move {
  var scout = copy self
  scouted = scout.move(layout, shut, to + ahead)
  end = if scouted is :arrived { to } else { scout.position - ahead }
  way = end - @position

  // One who keeps pushing at a wall stays still. Rounding could point so short a step any way, and
  // take them through a doorway that's beside them.
  if scouted is not :arrived and way.length() < layout.tolerance / 10.0 { return scouted }

  // This may back them away, through a portal or up against whatever is behind them.
  moved = @move(layout, shut, end)
  if moved is :arrived { return scouted }

  // A line that slides through a doorway may not be far enough past the wall, by the end, to count
  // as through. The scout's was, so it can come back to the end from the other side.
  if way.dot(ahead) > 0.0 and scout.move(layout, shut, end) is :arrived {
    self = scout
    return scouted
  }

  if scouted is :arrived { moved } else { scouted }
}

// Whether the viewer touches a portal, and the target is behind the wall that it's in. Where their
// path crosses the portal's plane says little, since they may be sliding along it.
fn Viewer.is_up_against(self, layout: Layout, portal: PortalId, to: Point) -> Bool {
  layout.is_in_doorway(portal, @position)
    and layout.any_wall_around(portal, @room, wall => wall.depth(to) < -layout.tolerance)
}

// One stay of a segment in one part of a room.
data Leg {
  room: RoomId,
  part: Part,

  // How much of the segment comes before it.
  entry: F64,

  // Where the walls of a floor plan end it. A convex room's can't come between two of its points.
  exit: Exit?,

  // How the segment came into the room, unless it started there.
  entrance: Entrance?,
}

// A portal, and the number of the leg that leaves by it.
data Entrance { portal: PortalId, leg: Size }

fn Leg.new(
  layout: Layout,
  segment: Segment,
  room: RoomId,
  part: Part,
  entry: F64,
  entrance: Entrance?,
) -> Leg {
  exit = match layout.body_of(room, part) {
    :convex(_) => none
    :plan(shape) => exit_from(shape, segment, entry, layout.tolerance)
  }

  Leg { room, part, entry, exit, entrance }
}

// The number of the leg that a viewer is in, if this one stops them at a fraction. A leg is there
// because the target is past a portal, but they may be stopped in its doorway, or just short.
fn leg_ending_at(
  layout: Layout,
  segment: Segment,
  legs: [Leg],
  stopper: Size,
  fraction: F64,
) -> Size {
  position = segment.at(fraction)
  var last = stopper, at = stopper
  for _ in legs {
    entrance = legs[at].entrance else break
    if fraction >= legs[at].entry and not layout.is_in_doorway(entrance.portal, position) { break }

    at = entrance.leg
    is_through = layout.any_wall_around(entrance.portal, legs[at].room, wall => {
      is_past(segment, wall, position, layout.tolerance)
    })

    if not is_through { last = at }
  }

  last
}

// What tells two legs apart. A segment can come back to a floor plan, so there the way in counts.
data Visit { room: RoomId, part: Part, by: Gate? }
type Gate = portal(PortalId) | mouth(Size)

fn Visit.new(layout: Layout, room: RoomId, part: Part, by: Gate) -> Visit {
  Visit { room, part, by: if layout.body_of(room, part) is :plan(_) { by } else { none } }
}

// The legs of a segment. Where it touches the frames of several portals at once, as it does at a
// corner, each is followed, since some may lead nowhere.
fn legs_along(
  layout: Layout,
  shut: Set<PortalId>,
  start: RoomId,
  start_part: Part,
  segment: Segment,
) -> List<Leg> {
  claim result.size > 0 and result[0].room == start and result[0].part == start_part
  claim if layout.body_of(start, start_part) is :convex(_) { result[0].exit is none }
  claim every group: Set<RoomId> {
    if layout.is_sealed(shut, group) and group.has(start) {
      every leg in result { group.has(leg.room) }
    }
  }

  var legs: List<Leg> = [Leg(layout, segment, start, start_part, 0.0, none)]
  first = Visit { room: start, part: start_part, by: none }
  var visits = Set<Visit>()  // The first is left out, since most moves have no other.

  // A portal adds at most a visit to each room, one to its recess and one from that to the body.
  for at in 0..layout.rooms.size + 4 * layout.portals.size {
    invariant every group: Set<RoomId> {
      if layout.is_sealed(shut, group) and group.has(start) {
        every each_leg in legs { group.has(each_leg.room) }
      }
    }

    if at >= legs.size { break }

    leg = copy legs[at]
    for id in layout.rooms[leg.room].portals {
      if leg.may_use(layout, shut, id) and leg.exit_by(layout, segment, id) is some(exit) {
        room = layout.portals[id].room_beyond(leg.room)
        part = layout.portals[id].part_in(room)
        visit = Visit(layout, room, part, :portal(id))
        if visit != first and visits.put(visit) {
          legs.push(Leg(layout, segment, room, part, exit, Entrance { portal: id, leg: at }))
        }
      }
    }

    for number in 0..layout.rooms[leg.room].shape.recesses.size {
      if leg.meets_mouth(layout, segment, number) is some(exit) {
        part = if leg.part is :body { Part.recess(number) } else { Part.body }
        visit = Visit(layout, leg.room, part, :mouth(number))
        if visit != first and visits.put(visit) {
          legs.push(Leg(layout, segment, leg.room, part, exit, leg.entrance))
        }
      }
    }
  }

  legs
}

fn Leg.may_use(self, layout: Layout, shut: Set<PortalId>, portal: PortalId) -> Bool {
  not shut.has(portal) and layout.portals[portal].part_in(@room) == @part
}

// How much of the segment comes before it's in a recess's mouth, if the leg gets there. It needn't
// pass through, since it's in the same room either way.
fn Leg.meets_mouth(self, layout: Layout, segment: Segment, recess: Size) -> F64? {
  if @part != :body and @part != :recess(recess) { return none }

  threshold = layout.rooms[@room].shape.recesses[recess].threshold
  span = try segment.span_within(threshold, layout.tolerance, @entry)
  if @exit is some(exit) and exit.fraction < span.start { none } else { span.start }
}

// How much of the segment comes before it leaves a room by a portal, if it does. Rough rooms don't
// quite line up, so it may already be past the portal at `entry`, where it comes into the room.
fn Leg.exit_by(self, layout: Layout, segment: Segment, portal: PortalId) -> F64? {
  crossing = segment.fraction_before(layout.portals[portal].plane_facing(@room))
  exit = max(@entry, crossing else 0.0)
  spot = segment.at(exit)
  if not layout.is_in_doorway(portal, spot) or @ends_before(layout, segment, portal, exit) {
    return none
  }

  is_through = layout.any_wall_around(portal, @room, wall => {
    is_crossing = crossing is not none or wall.depth(spot) <= 0.0
    wall.depth(spot) < -layout.tolerance
      or (is_crossing and is_past(segment, wall, segment.to, layout.tolerance))
  })

  if is_through { exit } else { none }
}

// Whether another wall ends the leg before it meets a portal. The portal's own doesn't count, since
// the portal may be farther behind that than the room holds.
fn Leg.ends_before(self, layout: Layout, segment: Segment, id: PortalId, fraction: F64) -> Bool {
  exit = @exit else return false
  :plan(shape) = layout.body_of(@room, @part) else panic("only a floor plan has an exit")
  if fraction <= exit.fraction { return false }

  (portal, end) = (layout.portals[id], segment.at(exit.fraction))
  inward = portal.plane_facing(@room).normal
  pierced_walls(shape, portal.outline.corners, inward, layout.tolerance)
    .all(wall => { shape.walls[wall].distance(end) > 2.0 * layout.tolerance })
}

// Whether a point of the segment is behind a wall by more than rounding would explain. A segment
// that slides along the wall is allowed the whole tolerance, since its error grows with its length.
fn is_past(segment: Segment, wall: Plane, point: Point, tolerance: Tolerance) -> Bool {
  (start, end) = (wall.depth(segment.from), wall.depth(segment.to))
  is_sliding = start - end <= (segment.to - segment.from).length() / 100.0
  wall.depth(point) < if is_sliding { -tolerance } else { -tolerance / 20.0 }
}

// The fractions at which a room might stop the segment. At a shallow angle, it can come into an
// open doorway and meet another wall before it's through, so the doorway's own wall mustn't stop
// it.
fn Leg.stops(self, layout: Layout, shut: Set<PortalId>, segment: Segment) -> List<F64> {
  doors = layout.rooms[@room].portals.filter(id => @may_use(layout, shut, id))
  match layout.body_of(@room, @part) {
    :convex(shape) => @stops_in_convex(layout, segment, shape, doors)
    :plan(shape) => @stops_in_plan(layout, segment, shape, doors)
  }
}

fn Leg.stops_in_convex(
  self,
  layout: Layout,
  segment: Segment,
  shape: Polyhedron,
  doors: [PortalId],
) -> List<F64> {
  var stops: List<F64> = [fraction_within(segment, shape.walls, shape.bounds, layout.tolerance)]
  for id in doors {
    around = layout.walls_around(id, @room)
    others = shape.walls.filter(wall => not around.has(wall))
    fraction = fraction_before_walls(segment, others, layout.tolerance)
    if layout.is_in_doorway(id, segment.at(fraction)) { stops.push(fraction) }
  }

  stops
}

fn Leg.stops_in_plan(
  self,
  layout: Layout,
  segment: Segment,
  shape: Extrusion,
  doors: [PortalId],
) -> List<F64> {
  within = fraction_within(segment, [shape.floor, shape.ceiling], shape.bounds, layout.tolerance)
  exit = @exit else return [within]
  stops = if within <= exit.fraction { exit.stops + [within] } else { copy exit.stops }
  stops.filter(stop => {
    stop == stops.min() or doors.any(id => layout.is_in_doorway(id, segment.at(stop)))
  })
}

// How much of the segment comes before it passes one of these walls. It may slide along a wall, so
// one that it stays within the tolerance of doesn't count.
fn fraction_before_walls(segment: Segment, walls: [Plane], tolerance: Tolerance) -> F64 {
  var before = 1.0
  for wall in walls {
    if wall.depth(segment.to) < -tolerance and segment.fraction_before(wall) is some(fraction) {
      before = min(before, fraction)
    }
  }

  before
}

// How much of the segment comes before it leaves a room by one of these walls, or by its bounds.
fn fraction_within(segment: Segment, walls: [Plane], bounds: Bounds, tolerance: Tolerance) -> F64 {
  var within = fraction_before_walls(segment, walls, tolerance)

  // Past a sharp corner, it can be near every wall and yet outside the room's bounds. It stops a
  // little short of those, so that rounding leaves it inside.
  for side in bounds.sides() {
    short = Plane { ..side, point: side.point + side.normal * (tolerance / 2.0) }
    if side.depth(segment.to) < 0.0 and segment.fraction_before(short) is some(fraction) {
      within = min(within, fraction)
    }
  }

  within
}
