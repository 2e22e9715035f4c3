// Someone in a space, and the room that they're in.

import ./geometry/basics { Point }
import ./geometry/segment { Segment }
import ./geometry/shape { Part }
import ./layout { Layout, PortalId, RoomId }
import ./legs { arrival, legs_along }
import ./stops { farthest_stop }

// Use a viewer only with the space that it came from.
pub type Viewer {
  pub readonly room: RoomId,
  pub readonly position: Point,

  // A recess may lie along another wall of its room, and the position alone wouldn't say which side
  // of that they're on.
  internal readonly part: Part,
}

pub Viewer is Equal {
  fn equals(self, other: Viewer) -> Bool { @room == other.room and @position == other.position }
}

internal fn Viewer.place(layout: Layout, room: RoomId, position: Point) -> Viewer? {
  claim (result is not none) == layout.holds(room, position)
  claim if result is some(viewer) {
    viewer.room == room
      and layout.part_holds(room, viewer.part, position)
      and identical(viewer.position, position)
  }

  if not layout.bounds[Int(room)].holds(position) { return none }

  Viewer { room, position, part: try layout.rooms[room].shape.part_at(position, layout.tolerance) }
}

// How a move ended.
pub type Move = arrived | stopped_by_wall | stopped_by_portal(PortalId)

// Moves straight toward a position, as far as walls and shut portals allow.
internal fn Viewer.move(edit self, layout: Layout, shut: Set<PortalId>, to: Point) -> Move {
  claim identical(self, old self) or layout.part_holds(@room, @part, @position)
  claim if result is :arrived { identical(@position, to) }
  claim if layout.is_convex(old @room) and layout.part_holds(old @room, old @part, to) {
    result is :arrived
  }

  claim if result is :stopped_by_portal(id) {
    shut.has(id) and layout.rooms[@room].portals.has(id) and layout.is_in_doorway(id, @position)
  }

  claim every group: Set<RoomId> {
    if layout.is_sealed(shut, group) and group.has(old @room) { group.has(@room) }
  }

  segment = Segment { from: @position, to }
  legs = legs_along(layout, shut, @room, @part, segment)
  if arrival(layout, legs, to) is some(leg) {
    self = Viewer { room: leg.room, position: to, part: leg.part }
    return :arrived
  }

  if farthest_stop(layout, shut, segment, legs) is some(stop) {
    self = Viewer { room: stop.room, position: stop.position, part: stop.part }
  }

  @blame(layout, shut, to)
}

// Moves toward a position, and keeps `ahead` free, which is a step along the line of the move.
internal fn Viewer.move_keeping_clear(
  edit self,
  layout: Layout,
  shut: Set<PortalId>,
  to: Point,
  ahead: Point,
) -> Move {
  var scout = copy self
  scouted = scout.move(layout, shut, to + ahead)
  end = if scouted is :arrived { to } else { scout.position - ahead }
  way = end - @position

  // One who keeps pushing at a wall stays still. Rounding could point so short a step any way, and
  // take them through a doorway that's beside them.
  if scouted is not :arrived and way.length() < layout.tolerance / 10.0 { return scouted }

  // This may back them away, through a portal or up against whatever is behind them.
  moved = @move(layout, shut, end)
  if moved is :arrived { return scouted }

  // A line that slides through a doorway may not be far enough past the wall, by the end, to count
  // as through. The scout's was, so it can come back to the end from the other side.
  if way.dot(ahead) > 0.0 and scout.move(layout, shut, end) is :arrived {
    self = scout
    return scouted
  }

  if scouted is :arrived { moved } else { scouted }
}

// What keeps a viewer who's been stopped from their target.
fn Viewer.blame(self, layout: Layout, shut: Set<PortalId>, to: Point) -> Move {
  portals = layout.rooms[@room].portals
  match portals.first_where(id => shut.has(id) and @is_up_against(layout, id, to)) {
    some(id) => :stopped_by_portal(id)
    none => :stopped_by_wall
  }
}

// Whether the viewer touches a portal, and the target is behind the wall that it's in. Where their
// path crosses the portal's plane says little, since they may be sliding along it.
fn Viewer.is_up_against(self, layout: Layout, portal: PortalId, to: Point) -> Bool {
  layout.is_in_doorway(portal, @position)
    and layout.any_wall_around(portal, @room, wall => wall.depth(to) < -layout.tolerance)
}
